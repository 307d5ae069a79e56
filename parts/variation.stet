// Notices when the applied output has varied enough to reveal the delay.
import ./numbers { Value }

pub type Variation {
  // The range that the output has to cover, and how long that then counts for.
  pub readonly enough: F64,
  pub readonly window: Duration,
  // The range that the output has covered since `opened`.
  pub readonly low: Value,
  pub readonly high: Value,
  opened: Duration,
  // When the latest reading was taken, and so when the next one's output takes effect.
  pub readonly latest: Duration,
  // When the last output that covered enough took effect.
  pub readonly varied_at: Duration? = none,
}

pub fn Variation.new(enough: F64, window: Duration, now: Duration, applied: Value) -> Variation {
  Variation { enough, window, low: applied, high: applied, opened: now, latest: now }
}

// Takes in the output that was applied from the latest reading until now.
pub fn Variation.add(edit self, now: Duration, applied: Value) {
  claim if @varied_at != old @varied_at {
    @varied_at == old @latest and max(old @high, applied) - min(old @low, applied) >= @enough
  }

  if applied < @low { @low = applied }
  if applied > @high { @high = applied }

  // A change is dated from when it took effect. If it were dated from the reading that reports it,
  // one from before a long silence would count as recent.
  has_varied = @high - @low >= @enough
  if has_varied { @varied_at = @latest }
  @latest = now

  // A range is only kept for one window, so that a slow creep doesn't add up to a change.
  if has_varied or now - @opened >= @window {
    @low = applied
    @high = applied
    @opened = now
  }
}

pub fn Variation.is_recent(self, now: Duration) -> Bool {
  @varied_at is some(time) and now - time <= @window
}
