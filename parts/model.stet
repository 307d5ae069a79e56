// A first-order lag that's driven by the applied output, and can be read with or without a delay.
//
// Its level is in the output's units: it's the applied output after the lag has smoothed it. One
// history of levels serves every delay, so trying or adopting another needs no second simulation.
import ./numbers { Value, between, closed_in }

pub type Tick = Duration where it > 0s
pub type Span = Duration where it >= 0s

pub type Model {
  tick: Tick,
  time_constant: Span,
  // Where the process would be now if it had no delay.
  pub readonly level: Value,
  // The level at the start of each recent tick, newest first.
  history: Deque<Value>,
  // How much of the current tick has passed.
  phase: Span,
} where history.size > 0 and phase < tick

// Starts at rest, as if the output had always been applied.
pub fn Model.new(tick: Tick, time_constant: Span, max_delay: Size, applied: Value) -> Model {
  claim result.rests_at(applied)

  history = Deque.of(List<Value>.filled(max_delay + 1, applied))
  Model { tick, time_constant, level: applied, history, phase: 0s }
}

// Runs the model for a time in which one output was applied. That needn't be a whole number of
// ticks, and the work is limited by the history's size however long it is.
pub fn Model.advance(edit self, elapsed: Span, applied: Value) {
  since_tick_began = @phase.micros() + elapsed.micros()
  ticks_begun = since_tick_began / @tick.micros()
  phase = since_tick_began % @tick.micros() * 1us

  for age in reverse 0..min(ticks_begun, @history.size) {
    @history.push_front(@level_after(elapsed - phase - @tick * age, applied))
    @history.pop_back()
  }

  @level = @level_after(elapsed, applied)
  @phase = phase
}

// Returns what the level will be if an output is applied from now for some time.
pub fn Model.level_after(self, elapsed: Span, applied: Value) -> Value {
  between(@level, applied, closed_in(elapsed.float_seconds(), @time_constant.float_seconds()))
}

// Returns the level as it was some ticks ago, which is where a process with that delay is now.
pub fn Model.delayed(self, ticks: Size) -> Value {
  require ticks < @history.size

  if ticks == 0 { return @level }
  between(@history[ticks], @history[ticks - 1], F64(@phase.micros()) / F64(@tick.micros()))
}

// Says that the level has been the same for as long as any delay can look back.
pub spec fn Model.rests_at(self, level: F64) -> Bool {
  @level == level and every earlier in @history.items() { earlier == level }
}
