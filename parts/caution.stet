// How little to trust the model, from 0 when it fits to 1 when it doesn't.
import ./numbers { Share, between, closed_in }

// Caution comes quickly and goes slowly. These are its time constants, in horizons.
const rise_time = 0.25
const fall_time = 1.0

// A long silence says nothing for the model, so one measurement removes at most this much caution.
const max_fall = 0.1

// A misfit up to the first of these calls for no caution, and one from the second on for all of it.
const good_misfit = 0.05
const poor_misfit = 0.55

pub type Caution {
  pub readonly level: Share = 1.0,
  // What the last clear response called for. Any model fits a process that's at rest, so without
  // this a bad one would be trusted again each time that softening had calmed the loop.
  at_last_test: Share = 1.0,
}

// Starts at full caution, since nothing has tested the model yet.
pub fn Caution.new() -> Caution { Caution {} }

// Takes in the fit after some time, in horizons. `is_test` says that the process has responded
// clearly to the output, so that a misfit is the model's fault and not a disturbance's.
pub fn Caution.update(edit self, horizons: F64, misfit: Share, is_test: Bool) {
  called_for = ((misfit - good_misfit) / (poor_misfit - good_misfit)).clamp(0.0, 1.0)
  if is_test { @at_last_test = called_for }

  goal = max(called_for, @at_last_test)
  step = if goal > @level {
    closed_in(horizons, rise_time)
  } else {
    min(max_fall, closed_in(horizons, fall_time))
  }

  @level = between(@level, goal, step)
}
