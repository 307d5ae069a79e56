// How far apart some events have been, as a guide to when the next will come.
import ./model { Span, Tick }

pub type Spacing {
  // The gap that the user said to expect.
  tick: Tick,
  pub readonly latest: Span,
  // As much of the latest gap as could be expected, so that one outage isn't taken for a new rate.
  pub readonly recurring: Span,
}

pub fn Spacing.new(tick: Tick) -> Spacing { Spacing { tick, latest: tick, recurring: tick } }

pub fn Spacing.add(edit self, gap: Span) {
  claim @latest == gap

  @recurring = min(gap, max(@tick, @latest))
  @latest = gap
}
