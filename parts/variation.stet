// Notices when the applied output has varied enough to reveal the delay.
import ./model { Span }
import ./numbers { Value }

// An output, and the time of the reading that reported it.
pub data Applied { output: F64, until: Duration }

// The lowest and highest outputs since some time.
type Extent { low: Value, high: Value, opened: Duration }

fn Extent.new(now: Duration, applied: Value) -> Extent {
  Extent { low: applied, high: applied, opened: now }
}

fn Extent.include(edit self, applied: Value) {
  if applied < @low { @low = applied }
  if applied > @high { @high = applied }
}

fn Extent.covers(self, enough: F64) -> Bool { @high - @low >= enough }

// Says that its ends are outputs that were applied since it opened, and it's still short of enough.
spec fn Extent.falls_short(self, outputs: [Applied], enough: F64) -> Bool {
  outputs.any(applied => identical(applied.output, @low) and applied.until >= @opened)
    and outputs.any(applied => identical(applied.output, @high) and applied.until >= @opened)
    and (@low == @high or (@low < @high and not (@high - @low >= enough)))
}

pub type Variation {
  // The range that the output has to cover, and how long that then counts for.
  pub readonly enough: F64,
  pub readonly window: Span,
  // An extent is only kept for one window, so that a slow creep doesn't add up to a change. Two of
  // them overlap, so that a change within half a window is never split.
  older: Extent,
  newer: Extent,
  // When the latest reading was taken, and so when the next one's output takes effect.
  pub readonly latest: Duration,
  // When the last output that covered enough took effect.
  varied_at: Duration? = none,
  // Every output so far, for the claims to refer to. It isn't stored.
  pub readonly outputs: ProofOnly<List<Applied>>,
}
  claim @outputs.size > 0 and @outputs[@outputs.size - 1].until == @latest
  claim @older.opened <= @newer.opened <= @latest and @latest - @older.opened <= @window
  claim @older.falls_short(@outputs, @enough) and @newer.falls_short(@outputs, @enough)
  claim if @varied_at is some(time) { changes_at(@outputs, time, @enough, @window) }

// Says that an output took effect at this time, and differed by enough from one that was in force
// at most a window before.
pub spec fn changes_at(outputs: [Applied], time: Duration, enough: F64, window: Duration) -> Bool {
  any later in 1..outputs.size {
    outputs[later - 1].until == time and any earlier in 0..later {
      time - outputs[earlier].until <= window
        and are_apart(outputs[later].output, outputs[earlier].output, enough)
    }
  }
}

spec fn are_apart(one: F64, other: F64, enough: F64) -> Bool {
  one - other >= enough or other - one >= enough
}

pub spec fn Variation.latest_output(self) -> F64 { @outputs[@outputs.size - 1].output }

pub fn Variation.new(enough: F64, window: Span, now: Duration, applied: Value) -> Variation {
  Variation {
    enough,
    window,
    older: Extent(now, applied),
    newer: Extent(now, applied),
    latest: now,
    outputs: proof_only([Applied { output: applied, until: now }]),
  }
}

// Forgets every change so far, and goes on from the latest output with another window.
pub fn Variation.restart(edit self, window: Span, applied: Value) {
  proved require identical(applied, @latest_output())
  claim @window == window

  @window = window
  @older = Extent(@latest, applied)
  @newer = @older
  @varied_at = none
}

// Takes in the output that was applied from the latest reading until now.
pub fn Variation.add(edit self, now: Duration, applied: Value) {
  proved require now >= @latest
  claim identical(@outputs, old @outputs + [Applied { output: applied, until: now }])
  claim @latest == now

  @outputs = proof_only(@outputs + [Applied { output: applied, until: now }])
  @older.include(applied)
  @newer.include(applied)

  // A change is dated from when it took effect. If it were dated from the reading that reports it,
  // one from before a long silence would count as recent.
  has_varied = @older.covers(@enough) or @newer.covers(@enough)
  prove if @older.covers(@enough) {
    are_apart(applied, old @older.low, @enough) or are_apart(applied, old @older.high, @enough)
  }

  prove if @newer.covers(@enough) {
    are_apart(applied, old @newer.low, @enough) or are_apart(applied, old @newer.high, @enough)
  }

  prove if has_varied { changes_at(@outputs, @latest, @enough, @window) }
  if has_varied { @varied_at = @latest }
  @latest = now

  if has_varied or now - @newer.opened >= @window {
    @older = Extent(now, applied)
    @newer = Extent(now, applied)
  } else if now - @older.opened >= @window or now - @newer.opened >= @window / 2 {
    @older = @newer
    @newer = Extent(now, applied)
  }
}

pub fn Variation.is_recent(self, now: Duration) -> Bool {
  claim if result {
    any time: Duration {
      now - time <= @window and changes_at(@outputs, time, @enough, @window)
    }
  }

  @varied_at is some(time) and now - time <= @window
}
