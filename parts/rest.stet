// Notices when the process has come to rest under an output that's held.
//
// The hold is cut into stretches, and the process rests once two in a row have about the same mean.
import ./samples { mean, noise_in }
import ./settings as setup { ValidSettings }

// A stretch needs this many measurements, or noise couldn't be told from movement.
const stretch_count = 3

// Two means may differ by this share of the hold's movement, plus this many standard errors.
const max_drift = 0.02
const noise_margin = 2.0

// The real gain may be this many times smaller than the declared one.
const max_gain_error = 5.0

pub type Rest {
  stretch_time: Duration,
  // The measurement when the hold began, and the least movement from it to judge a drift by.
  origin: F64,
  least_movement: F64,
  // When the latest stretch began, and its measurements and those of the one before.
  opened: Duration,
  latest: List<F64> = [],
  earlier: List<F64> = [],
  is_first: Bool = true,
}

// Starts to watch one hold of a test that has this step.
pub fn Rest.new(settings: ValidSettings, step: F64, now: Duration, measured: F64) -> Rest {
  Rest {
    stretch_time: setup.horizon(settings) + settings.time_constant,
    origin: measured,
    least_movement: (settings.gain * step).abs() / max_gain_error,
    opened: now,
  }
}

// Takes in a measurement. If it shows a rest, returns how many measurements that has lasted for.
pub fn Rest.add(edit self, now: Duration, measured: F64) -> Int? {
  @latest.push(measured - @origin)
  if now - @opened < @stretch_time or @latest.size < stretch_count { return none }
  if not @earlier.is_empty() and @is_level() { return @earlier.size + @latest.size }

  // The first stretch is left out, since the process may only have been waiting for the delay.
  ended = replace(edit @latest, [])
  if not @is_first { @earlier = ended }
  @is_first = false
  @opened = now
  none
}

fn Rest.is_level(self) -> Bool {
  movement = max(mean(@latest).abs(), @least_movement)
  error = noise_in(@earlier + @latest) * (1.0 / F64(@earlier.size) + 1.0 / F64(@latest.size)).sqrt()
  (mean(@latest) - mean(@earlier)).abs() <= max_drift * movement + noise_margin * error
}
