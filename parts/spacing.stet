// How far apart some events have been, as a guide to when the next will come.
import ./model { Span, Tick }

pub type Spacing {
  // The gap that the user said to expect.
  tick: Tick,
  pub readonly latest: Span,
  // As much of the latest gap as could be expected, so that one outage isn't taken for a new rate.
  pub readonly recurring: Span,
  // The longest gap that's still likely.
  pub readonly longest: Span,
}

pub fn Spacing.new(tick: Tick) -> Spacing {
  Spacing { tick, latest: tick, recurring: tick, longest: tick }
}

pub fn Spacing.after(self, gap: Span) -> Spacing {
  claim result.latest == gap and result.recurring <= gap <= result.longest

  Spacing {
    tick: @tick,
    latest: gap,
    recurring: min(gap, @longest),
    longest: longest_after(gap, @longest, @tick),
  }
}

// Returns how long the gap that's under way is likely to be, once it has lasted some time.
pub fn Spacing.expected(self, so_far: Duration) -> Span {
  if so_far < @latest { @latest } else { @longest }
}

// Returns the longest gap that's likely, after one more. An earlier one is forgotten at the rate
// that time passes. That's slow enough that if it does come again, it can't undo all the progress
// that was made in between.
pub fn longest_after(gap: Span, longest: Span, tick: Tick) -> Span {
  max(max(gap, tick), longest - gap)
}
