// Notices when the loop keeps swinging.
//
// The misfit can't show that. It lingers long after one large disturbance, it fades as caution
// calms a swing, and it discounts what happens between measurements. So two rules watch the model
// and its error directly, each over its own stretches of time, and either one makes a swing:
// - `Unrest` counts the stretches in which the error goes back and forth.
// - `Chase` counts those in which the model goes back and forth while the output makes whole moves,
//   each as far as the largest move allows.
import ./numbers { Share, closed_in }

// The length of a stretch, in horizons. It has to hold a whole period of the slowest swing, so a
// gap between measurements counts as at most one horizon.
const stretch_time = 6.0

// It takes this many stretches to make a swing, by either rule. That's more than a disturbance's
// coming and going can cause.
const stretches_needed = 4

// The time constant of the filter that takes out noise, in horizons.
const noise_cutoff = 0.06

// A value has to go back and forth by this many times the measurement's mean step, which noise
// and a sensor's last digit seldom do. But that bar stays within these multiples of a faint
// movement. The lower is where a misfit starts to hold a swing down, and the upper lets sparse
// measurements show one.
const noise_margin = 5.0
const lowest_bar = 1.5
const highest_bar = 5.0

// A swing only feeds itself if the error is at least as large as the model's own movement. An error
// under this share of it is just a slightly wrong model following its target, and isn't unrest.
const harmless_share = 0.5

// Unrest is forgotten only after this many calm stretches, since a swing can come in bursts.
const calm_needed = 16

// A chase has whole moves for at least this share of a stretch. They make each correction late, so
// that even a slight error can feed a swing, and a much smaller share is harmless.
const whole_move_share = 0.2
const harmless_share_in_chase = 0.02

pub type Swing {
  // The size of a movement that's too faint to learn from.
  faint: F64,
  unrest: Unrest,
  chase: Chase,
}

// A measurement, and the model's version of it.
pub type Sample {
  measured: F64,
  modeled: F64,
  // How many horizons it counts for, and how far it moves the filter.
  horizons: F64,
  weight: Share,
}

// `gap` is how many horizons it came after the last one.
pub fn Sample.new(gap: F64, measured: F64, modeled: F64) -> Sample {
  Sample { measured, modeled, horizons: min(gap, 1.0), weight: closed_in(gap, noise_cutoff) }
}

// Starts from a measurement, and the model's version of it.
pub fn Swing.new(faint: F64, measured: F64, modeled: F64) -> Swing {
  stretch = Stretch(measured, modeled)
  Swing { faint, unrest: Unrest { stretch }, chase: Chase { stretch } }
}

// `is_good_response` says that the process has responded clearly, and that the model fits that
// well. `is_whole_move` says that the latest output was a largest move from the one before.
pub fn Swing.after(self, sample: Sample, is_good_response: Bool, is_whole_move: Bool) -> Swing {
  Swing {
    faint: @faint,
    unrest: @unrest.after(sample, is_good_response, @faint),
    chase: @chase.after(sample, is_whole_move, @faint),
  }
}

pub fn Swing.is_under_way(self) -> Bool { @unrest.is_swing() or @chase.is_swing() }

// Counts the restless stretches that aren't forgotten, and the calm ones since the last of them.
type Unrest { stretch: Stretch, restless: Int = 0, calm: Int = 0 }

fn Unrest.after(self, sample: Sample, is_good_response: Bool, faint: F64) -> Unrest {
  // What came before a good response no longer counts against the model.
  if is_good_response {
    return Unrest { stretch: Stretch(sample.measured, sample.modeled) }
  }

  later = Unrest { ..self, stretch: @stretch.after(sample) }
  if not later.stretch.is_over() { return later }

  stretch = later.stretch.next()
  if later.is_restless(faint) { return Unrest { stretch, restless: @restless + 1 } }
  calm = @calm + 1
  Unrest { stretch, restless: if calm < calm_needed { @restless } else { 0 }, calm }
}

fn Unrest.is_restless(self, faint: F64) -> Bool {
  movement = @stretch.modeled.high - @stretch.modeled.low
  @stretch.error.both_ways() > max(@stretch.bar(faint), harmless_share * movement)
}

fn Unrest.is_swing(self) -> Bool { @restless >= stretches_needed and @calm == 0 }

// A chase can look like one good response after another, so those don't clear it.
type Chase {
  stretch: Stretch,
  // For how many of that stretch's horizons the output made whole moves.
  whole_move_time: F64 = 0.0,
  // The stretches in a row in which it chased the process to and fro.
  count: Int = 0,
}

fn Chase.after(self, sample: Sample, is_whole_move: Bool, faint: F64) -> Chase {
  var later = Chase { ..self, stretch: @stretch.after(sample) }
  if is_whole_move { later.whole_move_time += sample.horizons }
  if not later.stretch.is_over() { return later }

  count = if later.is_chasing(faint) { @count + 1 } else { 0 }
  Chase { stretch: later.stretch.next(), count }
}

fn Chase.is_chasing(self, faint: F64) -> Bool {
  movement = @stretch.modeled.both_ways()
  @whole_move_time >= whole_move_share * @stretch.horizons
    and movement > @stretch.bar(faint)
    and @stretch.error.both_ways() > harmless_share_in_chase * movement
}

fn Chase.is_swing(self) -> Bool { @count >= stretches_needed }

type Stretch {
  error: Travel,
  modeled: Travel,
  // The latest measurement, how far it has gone in all, and in how many steps.
  measured: F64,
  distance: F64 = 0.0,
  steps: Int = 0,
  // How long it has lasted.
  horizons: F64 = 0.0,
}

fn Stretch.new(measured: F64, modeled: F64) -> Stretch {
  Stretch { error: Travel(measured - modeled), modeled: Travel(modeled), measured }
}

fn Stretch.after(self, sample: Sample) -> Stretch {
  Stretch {
    error: @error.toward(sample.measured - sample.modeled, sample.weight),
    modeled: @modeled.toward(sample.modeled, sample.weight),
    measured: sample.measured,
    distance: @distance + (sample.measured - @measured).abs(),
    steps: if sample.measured == @measured { @steps } else { @steps + 1 },
    horizons: @horizons + sample.horizons,
  }
}

fn Stretch.is_over(self) -> Bool { @horizons >= stretch_time }

fn Stretch.next(self) -> Stretch {
  Stretch { error: Travel(@error.value), modeled: Travel(@modeled.value), measured: @measured }
}

fn Stretch.bar(self, faint: F64) -> F64 {
  mean_step = if @steps == 0 { 0.0 } else { @distance / F64(@steps) }
  (noise_margin * mean_step).clamp(lowest_bar * faint, highest_bar * faint)
}

// A filtered value, and the furthest that it has gone each way.
type Travel { value: F64, low: F64, high: F64, rise: F64 = 0.0, fall: F64 = 0.0 }

fn Travel.new(value: F64) -> Travel { Travel { value, low: value, high: value } }

fn Travel.toward(self, latest: F64, share: Share) -> Travel {
  value = @value + (latest - @value) * share
  Travel {
    value,
    low: min(@low, value),
    high: max(@high, value),
    rise: max(@rise, value - @low),
    fall: max(@fall, @high - value),
  }
}

fn Travel.both_ways(self) -> F64 { min(@rise, @fall) }
