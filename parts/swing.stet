// Notices when the model's error keeps going back and forth.
//
// The misfit can't show that. It lingers long after one large disturbance, it fades as caution
// calms a swing, and it discounts what happens between measurements. So this watches the error
// itself, one stretch of time after another.
import ./numbers { Share, closed_in }

// The length of a stretch, in horizons. It has to hold a whole period of the slowest swing, so a
// gap between measurements counts as at most one horizon.
const stretch_time = 6.0

// It takes this many restless stretches to make a swing, which is more than a disturbance's coming
// and going can cause. They're forgotten only after a long calm, since a swing can come in bursts.
const restless_needed = 4
const calm_needed = 16

// The time constant of the filter that takes out noise, in horizons.
const noise_cutoff = 0.06

// The error has to go back and forth by this many times the measurement's mean step, which noise
// and a sensor's last digit seldom do. But that bar stays within these multiples of a faint
// movement. The lower is where a misfit starts to hold a swing down, and the upper lets sparse
// measurements show one.
const noise_margin = 5.0
const lowest_bar = 1.5
const highest_bar = 5.0

// A swing only feeds itself if the error is at least as large as the model's own movement. An error
// under this share of it is just a slightly wrong model following its target.
const harmless_share = 0.5

// A filtered value, and the furthest that it has gone each way.
type Travel { value: F64, low: F64, high: F64, rise: F64 = 0.0, fall: F64 = 0.0 }

fn Travel.new(value: F64) -> Travel { Travel { value, low: value, high: value } }

fn Travel.toward(self, latest: F64, share: Share) -> Travel {
  value = @value + (latest - @value) * share
  Travel {
    value,
    low: min(@low, value),
    high: max(@high, value),
    rise: max(@rise, value - @low),
    fall: max(@fall, @high - value),
  }
}

type Stretch {
  error: Travel,
  modeled: Travel,
  // The latest measurement, how far it has gone in all, and in how many steps.
  measured: F64,
  distance: F64 = 0.0,
  steps: Int = 0,
  horizons: F64 = 0.0,
}

fn Stretch.after(self, horizons: F64, measured: F64, modeled: F64) -> Stretch {
  share = closed_in(horizons, noise_cutoff)
  Stretch {
    error: @error.toward(measured - modeled, share),
    modeled: @modeled.toward(modeled, share),
    measured,
    distance: @distance + (measured - @measured).abs(),
    steps: if measured == @measured { @steps } else { @steps + 1 },
    horizons: @horizons + min(horizons, 1.0),
  }
}

fn Stretch.next(self) -> Stretch {
  Stretch { error: Travel(@error.value), modeled: Travel(@modeled.value), measured: @measured }
}

fn Stretch.is_restless(self, faint: F64) -> Bool {
  mean_step = if @steps == 0 { 0.0 } else { @distance / F64(@steps) }
  bar = (noise_margin * mean_step).clamp(lowest_bar * faint, highest_bar * faint)
  min(@error.rise, @error.fall) > max(bar, harmless_share * (@modeled.high - @modeled.low))
}

pub type Swing {
  // The size of a movement that's too faint to learn from.
  faint: F64,
  stretch: Stretch,
  // The restless stretches that aren't forgotten, and the calm ones since the last of them.
  restless: Int = 0,
  calm: Int = 0,
}

// Starts from a measurement, and the model's version of it.
pub fn Swing.new(faint: F64, measured: F64, modeled: F64) -> Swing {
  error = measured - modeled
  stretch = Stretch { error: Travel(error), modeled: Travel(modeled), measured }
  Swing { faint, stretch }
}

// Takes in a measurement that came some horizons after the last one. `is_cleared` says that the
// model has just passed a test, so that what came before is no longer held against it.
pub fn Swing.after(self, horizons: F64, measured: F64, modeled: F64, is_cleared: Bool) -> Swing {
  if is_cleared { return Swing(@faint, measured, modeled) }

  stretch = @stretch.after(horizons, measured, modeled)
  if stretch.horizons < stretch_time { return Swing { ..self, stretch } }
  if stretch.is_restless(@faint) {
    return Swing { ..self, stretch: stretch.next(), restless: @restless + 1, calm: 0 }
  }

  calm = @calm + 1
  restless = if calm < calm_needed { @restless } else { 0 }
  Swing { ..self, stretch: stretch.next(), restless, calm }
}

pub fn Swing.is_under_way(self) -> Bool { @restless >= restless_needed and @calm == 0 }
