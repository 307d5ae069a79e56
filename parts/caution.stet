// How little to trust the model, from 0 when it fits to 1 when it doesn't.
import ./numbers { Share, between, closed_in, part_way }

// Caution comes quickly and goes slowly. These are its time constants, in horizons.
const rise_time = 0.25
const fall_time = 1.0

// A long silence says nothing for the model, so one measurement removes at most this much caution.
const max_fall = 0.1

// A misfit up to the first of these calls for no caution, and one from the second on for all of it.
const good_misfit = 0.05
const poor_misfit = 0.55

pub type Caution {
  pub readonly level: Share = 1.0,
  // What the last clear response or swing called for. Any model fits a process that's at rest, so
  // without this a bad one would be trusted again each time that softening had calmed the loop.
  lasting: Share = 1.0,
}

// Starts at full caution, since no response has borne the model out yet.
pub fn Caution.new() -> Caution { Caution {} }

// The level is left to fall at its own pace, so that the output isn't jolted.
pub fn Caution.clear_lasting(edit self) { @lasting = 0.0 }

pub fn fits_well(misfit: F64) -> Bool { misfit <= good_misfit }

// Takes in the fit after some time, in horizons. `is_clear_response` says that the process has
// answered the output, so that a misfit is the model's fault and not a disturbance's. `spacing` is
// how many horizons apart the measurements keep coming.
pub fn Caution.update(
  edit self,
  horizons: F64,
  misfit: Share,
  is_clear_response: Bool,
  is_swinging: Bool,
  spacing: F64,
) {
  claim @follows(old self, misfit, is_clear_response, is_swinging, spacing)

  called_for = ((misfit - good_misfit) / (poor_misfit - good_misfit)).clamp(0.0, 1.0)
  if is_clear_response { @lasting = called_for }

  // A swing's own misfit calls for just the caution that keeps it going, so it gets all there is.
  if is_swinging { @lasting = 1.0 }

  goal = max(called_for, @lasting)
  step = if goal > @level {
    closed_in(horizons, rise_time)
  } else {
    min(max_fall, closed_in(horizons, fall_time))
  }

  // Measurements over half a horizon apart may not test the model, and those over a whole one
  // can't.
  least = (2.0 * spacing - 1.0).clamp(0.0, 1.0)
  proof keeps_most(@level, goal, step)
  @level = max(least, between(@level, goal, step))
}

// Says that this has moved from an earlier state toward what a misfit calls for, or what the last
// clear response or swing did if that's more, and has lost at most a tenth of its level. But it's
// never less than the spacing of the measurements calls for.
pub spec fn Caution.follows(
  self,
  earlier: Caution,
  misfit: F64,
  is_clear_response: Bool,
  is_swinging: Bool,
  spacing: F64,
) -> Bool {
  called_for = ((misfit - good_misfit) / (poor_misfit - good_misfit)).clamp(0.0, 1.0)
  goal = max(called_for, @lasting)
  least = (2.0 * spacing - 1.0).clamp(0.0, 1.0)
  lasting = if is_swinging { 1.0 } else if is_clear_response { called_for } else { earlier.lasting }
  @lasting == lasting
    and max(least, min(earlier.level, goal)) <= @level <= max(least, max(earlier.level, goal))
    and @level >= 0.9 * earlier.level - 1e-12
}

proof fn keeps_most(level: F64, goal: F64, step: F64) {
  require 0.0 <= level <= 1.0, 0.0 <= goal <= 1.0, 0.0 <= step <= 1.0
  claim if step <= 0.1 { part_way(level, goal, step) >= 0.9 * level - 1e-12 }

  prove if step <= 0.1 { level + (goal - level) * step >= 0.9 * level - 1e-12 }
}

// Two floats can be equal without being the same, as 0.0 and -0.0 are.
pub proof fn same_misfit(
  later: Caution,
  earlier: Caution,
  one: F64,
  other: F64,
  is_clear_response: Bool,
  is_swinging: Bool,
  spacing: F64,
) {
  require one == other, later.follows(earlier, one, is_clear_response, is_swinging, spacing)
  claim later.follows(earlier, other, is_clear_response, is_swinging, spacing)

  prove identical(one - good_misfit, other - good_misfit)
}
