// Compares every candidate delay with the recent measurements.
//
// The measurement and each candidate's version of it go through the same band-pass filter, which
// takes out the offset, slow drift and fast noise. They're filtered at the same moments, so the
// right candidate still matches when readings are uneven or missing. Running means of their
// products stand in for a stored history, so a reading costs a few operations for each candidate.
import ./model { Model }
import ./numbers { Share, Value, closed_in }

// The filter's two time constants and the means' memory, in horizons. A faster filter is better at
// telling a response from a disturbance that overlaps it, but lets more noise through.
const noise_cutoff = 0.06
const drift_cutoff = 0.2
const memory = 2.0

// Each candidate is scaled to fit, so that a wrong gain isn't mistaken for a wrong delay. The scale
// is limited, or a candidate that had barely moved could be stretched to match a disturbance.
const max_scale = 4.0

// The best candidate counts only if it leaves less than this share of the movement unexplained.
const max_unexplained = 0.1

// A candidate ties with the best if its error is at most this many times as large. The best only
// stands out if those that tie lie side by side, within `max_spread` horizons.
const tie_ratio = 2.0
const max_spread = 0.3

// A delay rivals the best if its error is at most this many times as large, and then the one in use
// stays. A disturbance that overlaps a response often gives a wrong delay a smaller lead than this.
const rival_ratio = 4.0

// A delay has had its chance to show once it has predicted this share of the best one's power.
const shown_share = 0.5

// In a misfit, this many times a faint movement's power is added to the real one's. So a faint
// error, such as noise at rest, counts for little.
const misfit_floor = 4.0

type BandPass { fast: F64, slow: F64 }

fn BandPass.new(value: F64) -> BandPass { BandPass { fast: value, slow: value } }

fn BandPass.filter(edit self, value: F64, weights: Weights) -> F64 {
  @fast += (value - @fast) * weights.fast
  @slow += (@fast - @slow) * weights.slow
  @fast - @slow
}

type Candidate {
  band: BandPass,
  // The mean square of the movement that it predicted.
  power: F64 = 0.0,
  // The mean product of that movement and the measured one.
  agreement: F64 = 0.0,
}

// How far one measurement moves the filter's two levels, and the running means.
data Weights { fast: Share, slow: Share, mean: Share }

// Takes in the model's version of a measurement, and the movement that was seen. Returns the
// movement that this candidate predicted.
fn Candidate.add(edit self, modeled: F64, seen: F64, weights: Weights) -> F64 {
  expected = @band.filter(modeled, weights)
  @power += (expected * expected - @power) * weights.mean
  @agreement += (expected * seen - @agreement) * weights.mean
  expected
}

// What the evidence needs to know about the process.
pub data Scales {
  gain: F64,
  // About how long it takes to see what an output did, in seconds and in ticks.
  horizon: F64,
  horizon_ticks: F64,
  // A movement with a smaller mean square than this is too faint to learn from.
  faint_power: F64,
}

pub type Evidence {
  scales: Scales,
  pub readonly min_delay: Size,
  // There's one for each delay. Only the pub methods take delays, and the others take indexes.
  candidates: List<Candidate>,
  // For each pair of neighbors, the mean square of the difference between their movements.
  apart: List<F64>,
  band: BandPass,
  // The mean square of the measured movement.
  power: F64 = 0.0,
} where apart.size == candidates.size - 1

pub spec fn Evidence.max_delay(self) -> Int { @min_delay + @candidates.size - 1 }

// Says that no movement has been seen or predicted, and that none will be while the measurement and
// the model's version of it keep these values.
pub spec fn Evidence.rests_at(self, measured: F64, modeled: F64) -> Bool {
  @band.fast == measured
    and @band.slow == measured
    and @power == 0.0
    and @apart.all(apart => apart == 0.0)
    and every candidate in @candidates {
      candidate.band.fast == modeled
        and candidate.band.slow == modeled
        and candidate.power == 0.0
        and candidate.agreement == 0.0
    }
}

pub fn Evidence.new(
  scales: Scales,
  min_delay: Size,
  max_delay: Size,
  measured: Value,
  applied: Value,
) -> Evidence {
  require min_delay <= max_delay
  claim result.min_delay == min_delay and result.max_delay() == max_delay

  at_rest = Candidate { band: BandPass(scales.gain * applied) }
  candidates = List.filled(max_delay - min_delay + 1, at_rest)
  apart = List.filled(max_delay - min_delay, 0.0)
  Evidence { scales, min_delay, candidates, apart, band: BandPass(measured) }
}

// Starts each candidate from its own level in a model that may be moving, so that none sees a jump.
pub fn Evidence.start_from(edit self, model: Model) {
  claim @min_delay == old @min_delay and @max_delay() == (old self).max_delay()

  for index, edit candidate in @candidates {
    candidate.band = BandPass(@scales.gain * model.delayed(@min_delay + index))
  }
}

// Adds a measurement that was taken some seconds after the one before it. Most of a reading's time
// is spent here, and it's slower without `simd`.
pub simd fn Evidence.add(edit self, seconds: F64, measured: Value, model: Model) {
  claim @min_delay == old @min_delay and @max_delay() == (old self).max_delay()

  weights = Weights {
    fast: closed_in(seconds, noise_cutoff * @scales.horizon),
    slow: closed_in(seconds, drift_cutoff * @scales.horizon),
    mean: closed_in(seconds, memory * @scales.horizon),
  }

  seen = @band.filter(measured, weights)
  @power += (seen * seen - @power) * weights.mean
  var sooner = @candidates[0].add(@scales.gain * model.delayed(@min_delay), seen, weights)
  for index, edit apart in @apart {
    modeled = @scales.gain * model.delayed(@min_delay + index + 1)
    later = @candidates[index + 1].add(modeled, seen, weights)
    apart += ((later - sooner) * (later - sooner) - apart) * weights.mean
    sooner = later
  }
}

// Returns the delay that the measurements point to, or none if they don't single one out.
pub fn Evidence.best_delay(self) -> Size? {
  claim if result is some(delay) { @min_delay <= delay <= @max_delay() }

  errors = @candidates.map(candidate => @least_error(candidate))
  best = try errors.find_min_by(error => error)
  if @candidates[best].power <= @scales.faint_power { return none }
  if errors[best] >= max_unexplained * @power { return none }

  bar = @bar(tie_ratio, errors[best])
  first = try errors.find_where(error => error <= bar)
  last = try errors.find_last_where(error => error <= bar)

  // A ramp fits every delay, and a repeating input fits several that are a period apart.
  if F64(last - first) > max_spread * @scales.horizon_ticks { return none }
  if errors[first..last].any(error => error > bar) { return none }
  @min_delay + best
}

// Returns true if the best delay is so much better that the one in use must be wrong.
pub fn Evidence.rules_out(self, delay: Size, best_delay: Size) -> Bool {
  (in_use, best) = (@index_of(delay), @index_of(best_delay))
  @has_had_its_chance(in_use, best) and not @has_rival(best, in_use)
}

// An early movement may be a disturbance, with the real response still to come. So a longer delay
// stands until it has predicted a movement of its own.
fn Evidence.has_had_its_chance(self, in_use: Size, best: Size) -> Bool {
  in_use <= best or @candidates[in_use].power >= shown_share * @candidates[best].power
}

// The best's rival can be the candidate in use, or a delay that has no candidate. Under a repeating
// input the real delay may be one of those, and the best a period off.
fn Evidence.has_rival(self, best: Size, in_use: Size) -> Bool {
  bar = @bar(rival_ratio, @least_error(@candidates[best]))
  @least_error(@candidates[in_use]) <= bar
    or @may_have_rival_past_end(best, in_use)
    or @has_rival_between_ticks(best, bar)
}

// A wrong time constant can shift a delay's fit past the end of the range, where its error can't be
// measured. So a rival is supposed if the fit is good at the end on that side, and still improving.
fn Evidence.may_have_rival_past_end(self, best: Size, in_use: Size) -> Bool {
  last = @candidates.size - 1
  (end, neighbor) = if in_use < best { (0, 1) } else { (last, last - 1) }
  error = @least_error(@candidates[end])
  error < max_unexplained * @power and error < @least_error(@candidates[neighbor])
}

// This looks on both sides of each candidate where the error dips, apart from the best.
fn Evidence.has_rival_between_ticks(self, best: Size, bar: F64) -> Bool {
  errors = @candidates.map(candidate => @least_error(candidate))
  for index, error in errors {
    (before, after) = (max(0, index - 1), min(index + 1, errors.size - 1))
    if index == best or error > min(errors[before], errors[after]) { continue }
    for start in before..after {
      if @blend_after(start) is some(blend) and @least_error(blend) <= bar { return true }
    }
  }

  false
}

// A delay between a candidate's and the next predicts a blend of their movements. This returns the
// blend that fits best, or none if one of the two is better by itself.
fn Evidence.blend_after(self, index: Size) -> Candidate? {
  (one, other, apart) = (@candidates[index], @candidates[index + 1], @apart[index])

  // These are the weights of the best blend, by least squares.
  overlap = (one.power + other.power - apart) / 2.0
  for_one = one.agreement * other.power - other.agreement * overlap
  for_other = other.agreement * one.power - one.agreement * overlap
  if for_one <= 0.0 or for_other <= 0.0 { return none }

  share = for_other / (for_one + for_other)
  rest = 1.0 - share
  Candidate {
    ..one,
    power: rest * one.power + share * other.power - rest * share * apart,
    agreement: rest * one.agreement + share * other.agreement,
  }
}

// Returns the share of the recent movement that the model gets wrong with a delay, at the gain that
// the user gave.
pub fn Evidence.misfit(self, delay: Size) -> Share {
  candidate = @candidates[@index_of(delay)]
  error = @error(candidate, 1.0)
  movement = max(@power, candidate.power) + misfit_floor * @scales.faint_power
  if error == 0.0 { 0.0 } else { min(1.0, error / movement) }
}

fn Evidence.index_of(self, delay: Size) -> Size { delay - @min_delay }

// Returns the mean square of the difference between the measured movement and a scaled candidate's.
fn Evidence.error(self, candidate: Candidate, scale: F64) -> F64 {
  max(0.0, @power - 2.0 * scale * candidate.agreement + scale * scale * candidate.power)
}

// Returns a candidate's error at the scale that suits it best.
fn Evidence.least_error(self, candidate: Candidate) -> F64 {
  if candidate.power <= 0.0 { return @power }
  @error(candidate, (candidate.agreement / candidate.power).clamp(1.0 / max_scale, max_scale))
}

// Returns the most error that's within some ratio of the best one. Its margin keeps rounding from
// deciding between candidates that all fit exactly.
fn Evidence.bar(self, ratio: F64, best_error: F64) -> F64 { ratio * best_error + 1e-9 * @power }
