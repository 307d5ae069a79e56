// Decides what a finished step test has shown.
import ./fit { Fit, Point, Trace }
import ./samples { mean, noise_in, steady_noise_in }
import ./settings as setup { Settings, ValidSettings }
import ./variation { Applied }

// Rounding can leave a step that's just a revealing change a little short of one.
const least_applied = 1.0 - 1e-9

// Readings are averaged over slices of time, this many to a declared time constant. Finer detail
// would only make a slow process slow to fit.
const slices_per_lag = 100

// A response is faint up to this share of a revealing change's declared effect, or up to this many
// deviations of the noise.
const faint_share = 0.05
const faint_deviations = 10.0

// A run of measurements may miss the lag by this share of the response on average, plus this many
// standard errors.
const max_miss = 0.04
const noise_margin = 4.0

// The measurements are cut into at least this many runs.
const least_runs = 16

// What a step test measured. Each can be used as a setting.
pub data Findings {
  gain: F64,
  time_constant: Duration,
  // This is in ticks.
  delay: Int,
}

// Says why a step test has no findings. With the first four, it gave up.
pub table NoFindings | reason: Str {
  canceled           | "the test was canceled"
  left_band          | "the measurement left the band"
  out_of_time        | "the time limit was reached"
  no_measurement     | "there was no measurement for over a horizon"
  not_applied        | "the applied output didn't make a revealing change, out and back"
  too_faint          | "the response was too faint"
  wrong_sign         | "the response went against the sign of the declared gain"
  poor_fit           | "the response doesn't fit a lag with a delay in the range"
  differs_back       | "the response was different on the way back"
}

pub NoFindings is Shown {
  fn text(self) -> Text { @reason }
}

pub data Measurement { at: Duration, value: F64 }

pub data Recording {
  // What was applied, from the reading at which the test started.
  outputs: List<Applied>,
  // Which of those was the last before the step.
  before_step: Size = 0,
  // What was measured from the first rest on, and how much of that came before the step's end.
  measurements: List<Measurement> = [],
  before_return: Size = 0,
}

pub fn Recording.findings(self, settings: ValidSettings) -> Findings fails NoFindings {
  claim if succeeds { has_step(@outputs, setup.revealing_change(settings)) }
  claim if succeeds { result.suit(settings) }

  if not @is_revealing(setup.revealing_change(settings)) { fail :not_applied }

  // Delays beyond the range are tried too, or one near its end would pass for them.
  trace = @trace(@measurements.size, settings)
  longest = 2.0 * F64(settings.max_delay + 1)
  best = trace.best_fit(0.0, longest)
  if not fits(best, trace, settings) {
    way_out = @trace(@before_return, settings)
    if fits(way_out.best_fit(0.0, longest), way_out, settings) { fail :differs_back }
    fail :poor_fit
  }

  if best.response <= faint_response(best, settings) { fail :too_faint }
  fit = within_range(best, trace, settings) else fail :poor_fit
  if (fit.gain > 0.0) != (settings.gain > 0.0) { fail :wrong_sign }

  seconds = fit.time_constant * settings.tick.float_seconds()
  findings = Findings {
    gain: fit.gain,
    time_constant: Duration.from_float_seconds(seconds) else fail :poor_fit,
    delay: fit.delay.round().to_int(settings.min_delay, settings.max_delay)
      else panic("the fit's delay is out of range"),
  }

  // A gain can be too large or too small to be a setting.
  if setup.first_bad(findings.applied_to(settings)) is not none { fail :poor_fit }
  findings
}

// Says that two of these outputs differ by enough, but for rounding.
pub spec fn has_step(outputs: [Applied], enough: F64) -> Bool {
  any one in outputs {
    any other in outputs { are_a_step(one, other, enough) }
  }
}

pub spec fn are_a_step(one: Applied, other: Applied, enough: F64) -> Bool {
  (one.output - other.output).abs() >= (1.0 - 1e-9) * enough
}

// Says that these could be settings, with a gain of the declared sign and a delay in the range.
pub spec fn Findings.suit(self, settings: Settings) -> Bool {
  1e-18 <= @gain.abs() <= 1e18
    and (@gain > 0.0) == (settings.gain > 0.0)
    and @time_constant >= 0s
    and settings.min_delay <= @delay <= settings.max_delay
}

pub fn Findings.applied_to(self, settings: Settings) -> Settings {
  Settings { ..settings, gain: @gain, time_constant: @time_constant }
}

fn Recording.is_revealing(self, revealing_change: F64) -> Bool {
  before = @outputs[@before_step].output
  after = @outputs[@outputs.size - 1].output
  enough = least_applied * revealing_change
  step_ended = @measurements[@before_return - 1].at
  @outputs[@before_step..].any(applied => {
    applied.until <= step_ended
      and (applied.output - before).abs() >= enough
      and (applied.output - after).abs() >= enough
  })
}

// Returns the recording up to some measurement, in ticks since the start.
fn Recording.trace(self, count: Size, settings: ValidSettings) -> Trace {
  start = @outputs[0].until
  width = max(1us, settings.time_constant / slices_per_lag)
  var measurements = List<Point>()
  for slice in @measurements[..count].chunks_by(taken => (taken.at - start) / width) {
    times = slice.map(taken => in_ticks(taken.at - start, settings.tick))
    measurements.push(Point { at: mean(times), value: mean(slice.map(taken => taken.value)) })
  }

  Trace { changes: @changes(width, settings.tick), measurements }
}

// Returns the mean output in each slice of time, relative to the base.
fn Recording.changes(self, width: Duration, tick: Duration) -> List<Point> {
  base = @outputs[0]
  var changes = List<Point>(), opened = base.until, level = 0.0
  for index in 1..@outputs.size {
    (previous, next) = (@outputs[index - 1], @outputs[index])
    share = (next.until - previous.until).float_seconds() / (next.until - opened).float_seconds()
    level += (next.output - base.output - level) * share
    if next.until - opened >= width or index == @outputs.size - 1 {
      changes.push(Point { at: in_ticks(opened - base.until, tick), value: level })
      opened = next.until
    }
  }

  changes.dedup_by(change => change.value)
  changes
}

fn in_ticks(time: Duration, tick: Duration) -> F64 { F64(time.micros()) / F64(tick.micros()) }

// Returns true if a lag stays near the measurements over runs of a time constant, of two, of four
// and so on. Shorter runs aren't judged, since a real response rounds off the corner where it
// begins.
fn fits(fit: Fit, trace: Trace, settings: ValidSettings) -> Bool {
  allowed = max_miss * max(fit.response, faint_response(fit, settings))
  noise = steady_noise_in(fit.misses)  // A misfit mustn't excuse itself by passing for noise.

  // The time constant of a poor fit may be as long as the whole trace, and one run would show
  // nothing.
  most = fit.misses.size.ceil_div(least_runs)
  var length = (fit.time_constant / trace.mean_gap()).round().to_int_clamped(1, most)
  while length < fit.misses.size {
    for run in fit.misses.chunks(length) {
      if mean(run).abs() > allowed + noise_margin * noise / F64(run.size).sqrt() { return false }
    }

    length *= 2
  }

  true
}

fn faint_response(fit: Fit, settings: ValidSettings) -> F64 {
  declared = settings.gain.abs() * setup.revealing_change(settings)
  max(faint_share * declared, faint_deviations * noise_in(fit.misses))
}

// Returns the best fit whose delay is in the range, if only noise could have made another better.
fn within_range(best: Fit, trace: Trace, settings: ValidSettings) -> Fit? {
  (shortest, longest) = (F64(settings.min_delay), F64(settings.max_delay))
  if shortest <= best.delay.round() <= longest { return best }

  // Without noise, there's still the search's own imprecision.
  noise = max(noise_in(best.misses), 0.001 * best.response)
  inside = trace.best_fit(shortest, longest)
  if inside.error() - best.error() <= (noise_margin * noise).powi(2) { inside } else { none }
}
