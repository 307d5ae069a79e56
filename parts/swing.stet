// Notices when the model's error keeps going back and forth.
//
// The misfit can't show that. It lingers long after one large disturbance, it fades as caution
// calms a swing, and it discounts what happens between measurements. So this watches the error
// itself, one stretch of time after another.
import ./numbers { Share, closed_in }

// The length of a stretch, in horizons. It has to hold a whole period of the slowest swing, so a
// gap between measurements counts as at most one horizon.
const stretch_time = 6.0

// It takes this many restless stretches to make a swing, which is more than a disturbance's coming
// and going can cause. They're forgotten only after a long calm, since a swing can come in bursts.
const restless_needed = 4
const calm_needed = 16

// The time constant of the filter that takes out noise, in horizons.
const noise_cutoff = 0.06

// The error has to go back and forth by this many times the measurement's mean step, which noise
// and a sensor's last digit seldom do. But that bar stays within these multiples of a faint
// movement. The lower is where a misfit starts to hold a swing down, and the upper lets sparse
// measurements show one.
const noise_margin = 5.0
const lowest_bar = 1.5
const highest_bar = 5.0

// A swing only feeds itself if the error is at least as large as the model's own movement. An error
// under this share of it is just a slightly wrong model following its target.
const harmless_share = 0.5

// But a largest move makes each correction late, and then even a slight error can feed a swing. So
// if the output is held back for this share of a stretch, it's the model's own movement that has to
// pass the bar. Only an error under this share of that is harmless.
const held_share = 0.2
const harmless_when_held = 0.02

// A filtered value, and the furthest that it has gone each way.
type Travel { value: F64, low: F64, high: F64, rise: F64 = 0.0, fall: F64 = 0.0 }

fn Travel.new(value: F64) -> Travel { Travel { value, low: value, high: value } }

fn Travel.toward(self, latest: F64, share: Share) -> Travel {
  value = @value + (latest - @value) * share
  Travel {
    value,
    low: min(@low, value),
    high: max(@high, value),
    rise: max(@rise, value - @low),
    fall: max(@fall, @high - value),
  }
}

fn Travel.both_ways(self) -> F64 { min(@rise, @fall) }

type Stretch {
  error: Travel,
  modeled: Travel,
  // The latest measurement, how far it has gone in all, and in how many steps.
  measured: F64,
  distance: F64 = 0.0,
  steps: Int = 0,
  // How long it has lasted, and for how much of that the largest move held the output back.
  horizons: F64 = 0.0,
  horizons_held: F64 = 0.0,
}

fn Stretch.new(measured: F64, modeled: F64) -> Stretch {
  Stretch { error: Travel(measured - modeled), modeled: Travel(modeled), measured }
}

fn Stretch.after(self, horizons: F64, measured: F64, modeled: F64, is_held: Bool) -> Stretch {
  share = closed_in(horizons, noise_cutoff)
  Stretch {
    error: @error.toward(measured - modeled, share),
    modeled: @modeled.toward(modeled, share),
    measured,
    distance: @distance + (measured - @measured).abs(),
    steps: if measured == @measured { @steps } else { @steps + 1 },
    horizons: @horizons + min(horizons, 1.0),
    horizons_held: if is_held { @horizons_held + min(horizons, 1.0) } else { @horizons_held },
  }
}

fn Stretch.next(self) -> Stretch {
  Stretch { error: Travel(@error.value), modeled: Travel(@modeled.value), measured: @measured }
}

fn Stretch.bar(self, faint: F64) -> F64 {
  mean_step = if @steps == 0 { 0.0 } else { @distance / F64(@steps) }
  (noise_margin * mean_step).clamp(lowest_bar * faint, highest_bar * faint)
}

fn Stretch.is_restless(self, faint: F64) -> Bool {
  @error.both_ways() > max(@bar(faint), harmless_share * (@modeled.high - @modeled.low))
}

fn Stretch.is_chasing(self, faint: F64) -> Bool {
  @horizons_held >= held_share * @horizons
    and @modeled.both_ways() > @bar(faint)
    and @error.both_ways() > harmless_when_held * @modeled.both_ways()
}

// The stretches in a row in which an output that was held back chased the process to and fro. Such
// a swing can look like one clear response after another, so no good fit clears these.
type Chase { stretch: Stretch, count: Int = 0 }

// Takes in its stretch as a measurement has left it.
fn Chase.after(self, stretch: Stretch, faint: F64) -> Chase {
  if stretch.horizons < stretch_time { return Chase { ..self, stretch } }
  Chase { stretch: stretch.next(), count: if stretch.is_chasing(faint) { @count + 1 } else { 0 } }
}

pub type Swing {
  // The size of a movement that's too faint to learn from.
  faint: F64,
  stretch: Stretch,
  // The restless stretches that aren't forgotten, and the calm ones since the last of them.
  restless: Int = 0,
  calm: Int = 0,
  chase: Chase,
}

// Starts from a measurement, and the model's version of it.
pub fn Swing.new(faint: F64, measured: F64, modeled: F64) -> Swing {
  stretch = Stretch(measured, modeled)
  Swing { faint, stretch, chase: Chase { stretch } }
}

// Takes in a measurement that came some horizons after the last one. `is_cleared` says that the
// model has just passed a test, so that what came before is no longer held against it. `is_held`
// says that the latest output was a whole largest move from the one before.
pub fn Swing.after(
  self,
  horizons: F64,
  measured: F64,
  modeled: F64,
  is_cleared: Bool,
  is_held: Bool = false,
) -> Swing {
  chase = @chase.after(@chase.stretch.after(horizons, measured, modeled, is_held), @faint)
  if is_cleared {
    return Swing { faint: @faint, stretch: Stretch(measured, modeled), chase }
  }

  stretch = @stretch.after(horizons, measured, modeled, is_held)
  if stretch.horizons < stretch_time { return Swing { ..self, stretch, chase } }
  if stretch.is_restless(@faint) {
    return Swing { ..self, stretch: stretch.next(), restless: @restless + 1, calm: 0, chase }
  }

  calm = @calm + 1
  restless = if calm < calm_needed { @restless } else { 0 }
  Swing { ..self, stretch: stretch.next(), restless, calm, chase }
}

pub fn Swing.is_under_way(self) -> Bool {
  (@restless >= restless_needed and @calm == 0) or @chase.count >= restless_needed
}
