// Decides which delay to use, and how far to trust the model.
import ./caution { Caution, fits_well, same_misfit }
import ./evidence { Evidence, Scales }
import ./handover { Handover, fade_step }
import ./model { Model, Span }
import ./numbers { Value, part_way, starts_at_from }
import ./settings as setup { ValidSettings }
import ./spacing { Spacing }
import ./swing { Sample, Swing }
import ./variation { Variation }

// A best delay is confirmed once it has stood for this many horizons and this many measurements. A
// disturbance can look like a response for a while, but seldom for that long.
const confirm_time = 1.0
const confirm_count = 3

// A best delay still stands if it has wandered by up to a tick plus this many horizons.
const max_wander = 0.05

// A run of measurements that agree on the best delay, and the delay that the first of them gave.
type Streak { delay: Size, seconds: F64 = 0.0, count: Int = 1 }

pub type Estimator {
  scales: Scales,
  pub readonly evidence: Evidence,
  pub readonly variation: Variation,
  pub readonly handover: Handover,
  pub readonly caution: Caution,
  pub readonly swing: Swing,
  streak: Streak? = none,
  pub readonly measured_at: Duration,
  pub readonly measurements: Spacing,
}
  claim @evidence.min_delay <= @handover.from <= @evidence.max_delay()
  claim @evidence.min_delay <= @handover.to <= @evidence.max_delay()

pub fn Estimator.new(
  settings: ValidSettings,
  now: Duration,
  measured: Value,
  applied: Value,
) -> Estimator {
  scales = scales_for(settings)
  Estimator {
    scales,
    evidence: Evidence(scales, settings.min_delay, settings.max_delay, measured, applied),
    variation: Variation(setup.revealing_change(settings), revealing_time(settings), now, applied),
    handover: Handover(setup.starting_delay(settings)),
    caution: Caution(),
    swing: Swing(scales.faint_power.sqrt(), measured, settings.gain * applied),
    measured_at: now,
    measurements: Spacing(settings.tick),
  }
}

// Starts to learn afresh, with a model and a delay that a step test has borne out. The model is as
// it was at the latest measurement.
pub fn Estimator.restart(
  edit self,
  settings: ValidSettings,
  delay: Size,
  measured: Value,
  applied: Value,
  model: Model,
) {
  require settings.min_delay <= delay <= settings.max_delay
  proved require identical(applied, @variation.latest_output())

  @scales = scales_for(settings)
  @evidence = Evidence(@scales, settings.min_delay, settings.max_delay, measured, applied)
  @evidence.start_from(model)
  @variation.restart(revealing_time(settings), applied)
  @handover = Handover(delay)
  @caution.clear_lasting()
  @swing = Swing(@scales.faint_power.sqrt(), measured, settings.gain * model.delayed(delay))
  @streak = none
}

// A change takes up to a horizon to show, and then stays in the evidence for about two more.
fn revealing_time(settings: ValidSettings) -> Duration { setup.horizon(settings) * 3 }

fn scales_for(settings: ValidSettings) -> Scales {
  horizon = setup.horizon(settings).float_seconds()

  // A movement is faint if it's a twentieth of what a revealing change would do in about one
  // horizon.
  reach = horizon / (horizon + settings.time_constant.float_seconds())
  faint = 0.05 * settings.gain * setup.revealing_change(settings) * reach
  Scales {
    gain: settings.gain,
    horizon,
    horizon_ticks: horizon / settings.tick.float_seconds(),
    faint_power: faint * faint,
  }
}

// Takes in a reading, once the model has been run up to it. `is_whole_move` says that its output
// went as far as the largest move allows.
pub fn Estimator.observe(
  edit self,
  now: Duration,
  measurement: Value?,
  applied: Value,
  model: Model,
  is_whole_move: Bool,
) {
  proved require now >= @variation.latest
  claim @handover.follows(old @handover)
  claim if measurement is none {
    identical(@handover, old @handover)
      and identical(@caution, old @caution)
      and identical(@swing, old @swing)
  } else {
    @caution.follows(
      old @caution,
      @faded_misfit(),
      @is_confirmed(),
      @swing.is_under_way(),
      @spacing(),
    )
  }

  // A swing is judged by the same fade, as it stood before this reading.
  claim if measurement is some(measured) {
    fade = old @handover
    level = part_way(model.level_before(fade.from), model.level_before(fade.to), fade.share)
    gap = @measurements.latest.float_seconds() / @scales.horizon
    seen = Sample(gap, measured, @scales.gain * level)
    is_good = @is_confirmed() and fits_well(@faded_misfit())
    identical(@swing, (old @swing).after(seen, is_good, is_whole_move))
  }

  @variation.add(now, applied)
  measured = measurement else return
  @measurements = @measurements.after(now - @measured_at)
  @measured_at = now
  seconds = @measurements.latest.float_seconds()
  horizons = seconds / @scales.horizon
  modeled = @scales.gain * @handover.blend(delay => model.delayed(delay))

  @evidence.add(seconds, measured, model)
  @handover.advance(fade_step(seconds, @scales.horizon))

  best = if @variation.is_recent(now) { @evidence.best_delay() } else { none }
  @streak = if best is some(delay) { @streak_with(delay, seconds) } else { none }

  // The misfit fades along with the delay, or adopting one would jolt the output by way of caution.
  misfit = @handover.blend(delay => @evidence.misfit(delay))
  is_good_response = @is_confirmed() and fits_well(misfit)
  @swing = @swing.after(Sample(horizons, measured, modeled), is_good_response, is_whole_move)
  @caution.update(horizons, misfit, @is_confirmed(), @swing.is_under_way(), @spacing())

  if best is some(delay) and @is_confirmed() and @evidence.rules_out(@handover.to, delay) {
    spec before = @handover
    @handover.offer(delay)

    // A fade starts wholly on the old delay, so the misfit that caution was given still stands.
    prove if before.share == 1.0 { part_way(misfit, @evidence.misfit(delay), 0.0) == misfit } by {
      starts_at_from(misfit, @evidence.misfit(delay))
    }

    proof same_misfit(
      @caution,
      old @caution,
      misfit,
      @faded_misfit(),
      @is_confirmed(),
      @swing.is_under_way(),
      @spacing(),
    )
  }
}

// How poorly the old delay and the new one fit, in their shares of the fade.
pub spec fn Estimator.faded_misfit(self) -> F64 {
  part_way(@evidence.misfit(@handover.from), @evidence.misfit(@handover.to), @handover.share)
}

// Returns how many horizons apart the measurements keep coming.
pub fn Estimator.spacing(self) -> F64 { @measurements.recurring.float_seconds() / @scales.horizon }

// Returns how long the gap between measurements that's under way is likely to be.
pub fn Estimator.expected_gap(self, now: Duration) -> Span {
  @measurements.expected(now - @measured_at)
}

fn Estimator.streak_with(self, best: Size, seconds: F64) -> Streak {
  wander = 1.0 + max_wander * @scales.horizon_ticks
  if @streak is some(streak) and F64((best - streak.delay).abs()) <= wander {
    return Streak {
      ..streak,
      seconds: streak.seconds + seconds,
      count: min(streak.count + 1, confirm_count),
    }
  }

  Streak { delay: best }
}

// Returns true if the measurements have singled out one delay for long enough to be believed.
pub fn Estimator.is_confirmed(self) -> Bool {
  @streak is some(streak)
    and streak.count >= confirm_count
    and streak.seconds >= confirm_time * @scales.horizon
}
