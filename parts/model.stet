// A first-order lag that's driven by the applied output, and can be read with or without a delay.
//
// Its level is in the output's units: it's the applied output after the lag has smoothed it. One
// history of levels serves every delay, so trying or adopting another needs no second simulation.
import ./numbers { Value, between, closed_in, part_way }

pub type Tick = Duration where it > 0s
pub type Span = Duration where it >= 0s

pub type Model {
  tick: Tick,
  time_constant: Span,
  // Where the process would be now if it had no delay.
  pub readonly level: Value,
  // The level at the start of each recent tick, newest first.
  history: Deque<Value>,
  // How much of the current tick has passed.
  phase: Span,
} where history.size > 0 and phase < tick

// Starts at rest, as if the output had always been applied.
pub fn Model.new(tick: Tick, time_constant: Span, max_delay: Size, applied: Value) -> Model {
  claim result.rests_at(applied) and result.is_for(tick, time_constant, max_delay)

  history = Deque.of(List<Value>.filled(max_delay + 1, applied))
  Model { tick, time_constant, level: applied, history, phase: 0s }
}

// Runs the model for a time in which one output was applied. That needn't be a whole number of
// ticks, and the work is limited by the history's size however long it is.
pub fn Model.advance(edit self, elapsed: Span, applied: Value) {
  claim @follows(old self, elapsed, applied)
  claim min(old @level, applied) <= @level <= max(old @level, applied)

  since_tick_began = @phase.micros() + elapsed.micros()
  ticks_begun = since_tick_began / @tick.micros()
  phase = since_tick_began % @tick.micros() * 1us

  fresh = min(ticks_begun, @history.size)
  for age in reverse 0..fresh {
    invariant @history.size == old @history.size
    invariant every index, level in @history.items() {
      if index < fresh - age {
        identical(level, (old self).lagged(elapsed - phase - @tick * (age + index), applied))
      } else {
        identical(level, old @history.items()[index - (fresh - age)])
      }
    }

    @history.push_front(@level_after(elapsed - phase - @tick * age, applied))
    @history.pop_back()
  }

  @level = @level_after(elapsed, applied)
  @phase = phase
}

// Returns what the level will be if an output is applied from now for some time.
pub fn Model.level_after(self, elapsed: Span, applied: Value) -> Value {
  claim identical(result, @lagged(elapsed, applied))

  between(@level, applied, closed_in(elapsed.float_seconds(), @time_constant.float_seconds()))
}

// Returns the level as it was some ticks ago, which is where a process with that delay is now.
pub fn Model.delayed(self, ticks: Size) -> Value {
  require ticks < @history.size
  claim identical(result, @level_before(ticks))

  if ticks == 0 { return @level }
  between(@history[ticks], @history[ticks - 1], F64(@phase.micros()) / F64(@tick.micros()))
}

// The claims are written in terms of these definitions.

pub spec fn Model.is_for(self, tick: Duration, time_constant: Duration, max_delay: Int) -> Bool {
  @tick == tick and @time_constant == time_constant and @history.size == max_delay + 1
}

// Says that this is what an earlier model became when one output was applied for some time. Each
// tick that began meanwhile has the lag's level at its start, and the older ones have moved back.
pub spec fn Model.follows(self, earlier: Model, elapsed: Duration, applied: Value) -> Bool {
  ticks_begun = (earlier.phase.micros() + elapsed.micros()) / @tick.micros()
  @is_for(earlier.tick, earlier.time_constant, earlier.history.size - 1)
    and @phase.micros() == (earlier.phase.micros() + elapsed.micros()) % @tick.micros()
    and identical(@level, earlier.lagged(elapsed, applied))
    and every age, level in @history.items() {
      if age < ticks_begun {
        identical(level, earlier.lagged(elapsed - @phase - @tick * age, applied))
      } else {
        identical(level, earlier.history.items()[age - ticks_begun])
      }
    }
}

// A lag closes 1 - exp(-elapsed / time_constant) of the gap between its level and its input.
spec fn Model.lagged(self, elapsed: Duration, applied: Value) -> F64 {
  constant = @time_constant.float_seconds()
  closed = if constant == 0.0 { 1.0 } else { -(-elapsed.float_seconds() / constant).expm1() }
  part_way(@level, applied, closed)
}

// The level some ticks ago is on a straight line between the starts of two ticks.
pub spec fn Model.level_before(self, ticks: Int) -> F64 {
  claim -1e18 <= result <= 1e18

  starts = @history.items()
  if not (0 < ticks < starts.size) { return @level }
  part_way(starts[ticks], starts[ticks - 1], F64(@phase.micros()) / F64(@tick.micros()))
}

// Says that the level has been the same for as long as any delay can look back.
pub spec fn Model.rests_at(self, level: F64) -> Bool {
  @level == level and every earlier in @history.items() { earlier == level }
}
