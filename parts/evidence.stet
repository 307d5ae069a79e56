// Compares every candidate delay with the recent measurements.
//
// The measurement and each candidate's version of it go through the same band-pass filter, which
// takes out the offset, slow drift and fast noise. They're filtered at the same moments, so the
// right candidate still matches when readings are uneven or missing. Running means of their
// products stand in for a stored history, so a reading costs a few operations for each candidate.
import ./model { Model }
import ./numbers { Share, Value, closed_in }

// The filter's two time constants and the means' memory, in horizons. A faster filter is better at
// telling a response from a disturbance that overlaps it, but lets more noise through.
const noise_cutoff = 0.06
const drift_cutoff = 0.2
const memory = 2.0

// Each candidate is scaled to fit, so that a wrong gain isn't mistaken for a wrong delay. The scale
// is limited, or a candidate that had barely moved could be stretched to match a disturbance.
const max_scale = 4.0

// The best candidate counts only if it leaves less than this share of the movement unexplained.
const max_unexplained = 0.1

// A candidate rivals the best if its error is at most this many times as large. The rivals have to
// lie within `max_spread` horizons of each other.
const rival_ratio = 2.0
const max_spread = 0.3

// A delay is ruled out once its error is this many times the best one's. A disturbance that
// overlaps a response often gives a wrong delay a smaller lead than this.
const ruled_out_ratio = 4.0

type BandPass { fast: F64, slow: F64 }

fn BandPass.new(value: F64) -> BandPass { BandPass { fast: value, slow: value } }

fn BandPass.filter(edit self, value: F64, fast_share: Share, slow_share: Share) -> F64 {
  @fast += (value - @fast) * fast_share
  @slow += (@fast - @slow) * slow_share
  @fast - @slow
}

type Candidate {
  band: BandPass,
  // The mean square of the movement that it predicted.
  power: F64 = 0.0,
  // The mean product of that movement and the measured one.
  agreement: F64 = 0.0,
  // The mean square of how far that movement is from the previous candidate's.
  apart: F64 = 0.0,
}

// What the evidence needs to know about the process.
pub data Scales {
  gain: F64,
  // About how long it takes to see what an output did, in seconds and in ticks.
  horizon: F64,
  horizon_ticks: F64,
  // A movement with a smaller mean square than this is too faint to learn from.
  faint_power: F64,
}

pub type Evidence {
  scales: Scales,
  pub readonly min_delay: Size,
  candidates: List<Candidate>,
  band: BandPass,
  // The mean square of the measured movement.
  power: F64 = 0.0,
}

pub spec fn Evidence.max_delay(self) -> Int { @min_delay + @candidates.size - 1 }

// Says that no movement has been seen or predicted, and that none will be while the measurement and
// the model's version of it keep these values.
pub spec fn Evidence.rests_at(self, measured: F64, modeled: F64) -> Bool {
  @band.fast == measured
    and @band.slow == measured
    and @power == 0.0
    and every candidate in @candidates {
      candidate.band.fast == modeled
        and candidate.band.slow == modeled
        and candidate.power == 0.0
        and candidate.agreement == 0.0
        and candidate.apart == 0.0
    }
}

pub fn Evidence.new(
  scales: Scales,
  min_delay: Size,
  max_delay: Size,
  measured: Value,
  applied: Value,
) -> Evidence {
  require min_delay <= max_delay
  claim result.min_delay == min_delay and result.max_delay() == max_delay

  at_rest = Candidate { band: BandPass(scales.gain * applied) }
  candidates = List.filled(max_delay - min_delay + 1, at_rest)
  Evidence { scales, min_delay, candidates, band: BandPass(measured) }
}

// Starts each candidate from its own level in a model that may be moving, so that none sees a jump.
pub fn Evidence.start_from(edit self, model: Model) {
  claim @min_delay == old @min_delay and @max_delay() == (old self).max_delay()

  for index, edit candidate in @candidates {
    candidate.band = BandPass(@scales.gain * model.delayed(@min_delay + index))
  }
}

// Adds a measurement that was taken some seconds after the one before it.
pub fn Evidence.add(edit self, seconds: F64, measured: Value, model: Model) {
  claim @min_delay == old @min_delay and @max_delay() == (old self).max_delay()

  fast_share = closed_in(seconds, noise_cutoff * @scales.horizon)
  slow_share = closed_in(seconds, drift_cutoff * @scales.horizon)
  weight = closed_in(seconds, memory * @scales.horizon)

  seen = @band.filter(measured, fast_share, slow_share)
  @power += (seen * seen - @power) * weight
  var sooner = 0.0
  for index, edit candidate in @candidates {
    modeled = @scales.gain * model.delayed(@min_delay + index)
    expected = candidate.band.filter(modeled, fast_share, slow_share)
    candidate.power += (expected * expected - candidate.power) * weight
    candidate.agreement += (expected * seen - candidate.agreement) * weight
    candidate.apart += ((expected - sooner) * (expected - sooner) - candidate.apart) * weight
    sooner = expected
  }
}

// Returns the delay that the measurements point to, or none if they don't single one out.
pub fn Evidence.best_delay(self) -> Size? {
  claim if result is some(delay) { @min_delay <= delay <= @max_delay() }

  errors = @candidates.map(candidate => @least_error(candidate))
  best = try errors.find_min_by(error => error)
  if @candidates[best].power <= @scales.faint_power { return none }
  if errors[best] >= max_unexplained * @power { return none }

  bar = rival_ratio * errors[best] + @rounding()
  first = try errors.find_where(error => error <= bar)
  last = try errors.find_last_where(error => error <= bar)

  // A ramp fits every delay, and a repeating input fits several that are a period apart.
  if F64(last - first) > max_spread * @scales.horizon_ticks { return none }
  if errors[first..last].any(error => error > bar) { return none }
  @min_delay + best
}

// Returns true if the delay that was found is so much better that another must be wrong.
pub fn Evidence.rules_out(self, delay: Size, found: Size) -> Bool {
  candidate = @candidate(delay)
  best = @candidate(found)

  // An early movement may be a disturbance, with the real response still to come. So a longer delay
  // stands until it has predicted a movement of its own.
  if delay > found and candidate.power < 0.5 * best.power { return false }

  // A wrong time constant can shift a delay's fit past an end of the range, where it isn't seen as
  // a rival of one that's a period off.
  if delay < found and @dips_at(0, 1) { return false }
  if delay > found and @dips_at(@candidates.size - 1, @candidates.size - 2) { return false }

  bar = ruled_out_ratio * @least_error(best) + @rounding()
  @least_error(candidate) > bar and not @has_hidden_rival(found - @min_delay, bar)
}

// Returns true if a candidate explains the movement, and does so better than its neighbor.
fn Evidence.dips_at(self, index: Size, neighbor: Size) -> Bool {
  error = @least_error(@candidates[index])
  error < max_unexplained * @power and error < @least_error(@candidates[neighbor])
}

// Returns true if the error dips again away from the best candidate, and gets down to `bar` between
// two ticks. Under a repeating input, the best may just have had the luck to fall on a whole one.
fn Evidence.has_hidden_rival(self, best: Size, bar: F64) -> Bool {
  errors = @candidates.map(candidate => @least_error(candidate))
  for index, error in errors {
    (before, after) = (max(0, index - 1), min(index + 1, errors.size - 1))
    if index == best or error > min(errors[before], errors[after]) { continue }
    for start in before..after {
      if @has_rival_after(start, bar) { return true }
    }
  }

  false
}

// A delay between a candidate's and the next predicts a blend of their movements.
fn Evidence.has_rival_after(self, index: Size, bar: F64) -> Bool {
  (one, other) = (@candidates[index], @candidates[index + 1])

  // These are the weights of the best blend, by least squares.
  overlap = (one.power + other.power - other.apart) / 2.0
  for_one = one.agreement * other.power - other.agreement * overlap
  for_other = other.agreement * one.power - one.agreement * overlap
  if for_one <= 0.0 or for_other <= 0.0 { return false }

  share = for_other / (for_one + for_other)
  rest = 1.0 - share
  blend = Candidate {
    ..one,
    power: rest * one.power + share * other.power - rest * share * other.apart,
    agreement: rest * one.agreement + share * other.agreement,
  }

  @least_error(blend) <= bar
}

// Returns the share of the recent movement that the model gets wrong with a delay, at the gain that
// the user gave. A faint error, such as noise at rest, counts for little.
pub fn Evidence.misfit(self, delay: Size) -> Share {
  candidate = @candidate(delay)
  error = @error(candidate, 1.0)
  movement = max(@power, candidate.power) + 4.0 * @scales.faint_power
  if error == 0.0 { 0.0 } else { min(1.0, error / movement) }
}

fn Evidence.candidate(self, delay: Size) -> Candidate { @candidates[delay - @min_delay] }

// Returns the mean square of the difference between the measured movement and a scaled candidate's.
fn Evidence.error(self, candidate: Candidate, scale: F64) -> F64 {
  max(0.0, @power - 2.0 * scale * candidate.agreement + scale * scale * candidate.power)
}

// Returns a candidate's error at the scale that suits it best.
fn Evidence.least_error(self, candidate: Candidate) -> F64 {
  if candidate.power <= 0.0 { return @power }
  @error(candidate, (candidate.agreement / candidate.power).clamp(1.0 / max_scale, max_scale))
}

// Returns a margin that keeps rounding from deciding between candidates that all fit exactly.
fn Evidence.rounding(self) -> F64 { 1e-9 * @power }
