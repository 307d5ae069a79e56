// How the loop behaves when readings or measurements don't come once a tick.
import smith { Settings }
import ./rig { Plant, Rig, Row, peak, trusting_rig, usual }

fn is_on_target(rows: [Row], target: F64) -> Bool {
  rows.all(row => row.value.is_near(target, 0.1))
}

test "twenty readings a tick don't make a quick process overshoot" {
  settings = Settings { ..usual, tick: 20s, time_constant: 0s }
  var rig = Rig.new(settings, Plant { lag: 0s, delay: 800s })
  expect peak(rig.steer(35.0, 10_000s, period: 1s)) < 35.5
  expect rig.value.is_near(35.0, 0.1)
}

test "a reading every ten ticks doesn't make a quick process ten times slower" {
  var rig = Rig.new(Settings { ..usual, time_constant: 0s }, Plant { lag: 0s })
  rig.steer(35.0, 800s, period: 10s)
  expect rig.value.is_near(35.0, 0.1)
}

type Period = Int where 1 <= it <= 30

test "a response that's slower than the lag takes the same time at any steady rate of readings" (
  tick: Period,
  period: Period,
  lag: u8,
  response: u8,
) {
  settings = Settings {
    ..usual,
    tick: 1s * tick,
    time_constant: 1s * Int(lag),
    max_delay: 400,
    initial_delay: 400,
    response_time: 1s * Int(response),
    revealing_change: 1000.0,  // No move is this large, so it stays at full caution.
  }

  // Two readings show it the rate. The real delay and the guess are longer than the whole run.
  var rig = Rig.new(settings, Plant { delay: 400s })
  rig.steer(20.0, 2s * period, 1s * period)
  rig.steer(30.0, 10s * period, 1s * period)

  softened = Int(response) + 2 * (400 * tick + max(tick, period))
  left = 10.0 * (-F64(10 * period) / F64(softened)).exp()
  expect rig.controller.predicted().is_near(30.0 - left, 1e-9)
}

test "readings that come in pairs don't make a right model swing" {
  var rig = trusting_rig(lag: 20s, response_time: 5s)
  rig.steer_unevenly(35.0, 1000s, [1s, 20s])
  expect is_on_target(rig.steer_unevenly(35.0, 1000s, [1s, 20s]), 35.0)
}

// Some events a second apart, and then a gap.
data Burst { count: Count, gap: Gap }
type Count = Int where 0 <= it <= 12
type Gap = Int where 1 <= it <= 200

fn gaps_of(bursts: [Burst]) -> List<Int> {
  bursts.flat_map(burst => List<Int>.filled(burst.count, 1) + [burst.gap])
}

fn in_seconds(gaps: [Int]) -> List<Duration> { gaps.map(gap => 1s * gap) }

test "a right model settles however its readings are spaced" (
  lag: u8,
  response: u8,
  bursts: [Burst; 2],
) {
  var rig = trusting_rig(1s * Int(lag), response_time: 100ms * Int(response))
  rig.steer_unevenly(35.0, 15_000s, in_seconds(gaps_of(bursts)))
  expect is_on_target(rig.steer_unevenly(35.0, 1000s, in_seconds(gaps_of(bursts))), 35.0)
}

test "two time constants after an outage, it steers as briskly as before" {
  var rig = trusting_rig(lag: 20s, response_time: 5s)
  brisk = rig.controller.output(25.0)
  rig.apply(0.0, each(100s, 50_000s))
  rig.hold(0.0, 40s)
  expect rig.controller.output(25.0).is_near(brisk, 1e-6)
}

// Returns a rig that stays at full caution, since no move is large enough for a clear response.
fn cautious_rig(lag: Int, gain: F64) -> Rig {
  settings = Settings {
    ..usual,
    time_constant: 1s * lag,
    max_delay: 4,
    initial_delay: 3,
    revealing_change: 1000.0,
  }

  Rig.new(settings, Plant { gain, lag: 1s * lag, delay: 3s })
}

test "caution steadies a wrong gain when only one reading in forty has a measurement" {
  var rig = cautious_rig(lag: 20, gain: 1.5)
  rig.steer_between_measurements(35.0, 2000s, [40])
  expect is_on_target(rig.steer_between_measurements(35.0, 1000s, [40]), 35.0)
}

test "full caution steadies a wrong gain however its measurements are spaced" (
  lag: u8,
  bursts: [Burst; 2],
) {
  gaps = gaps_of(bursts)
  for gain in [0.25, 1.5] {
    var held = cautious_rig(Int(lag), gain), steered = cautious_rig(Int(lag), gain)
    held.steer_unevenly(35.0, 15_000s, in_seconds(gaps))
    expect is_on_target(held.steer_unevenly(35.0, 1000s, in_seconds(gaps)), 35.0)
    steered.steer_between_measurements(35.0, 15_000s, gaps)
    expect is_on_target(steered.steer_between_measurements(35.0, 1000s, gaps), 35.0)
  }
}

test "once the sensor is back, a silence leaves a cautious push as it was" {
  var rig = cautious_rig(lag: 20, gain: 0.5)
  usual_output = rig.controller.output(25.0)
  for _ in 0..5000 { rig.apply(0.0, is_measured: false) }
  rig.hold(0.0, 2s)
  expect rig.controller.output(25.0).is_near(usual_output, 1e-6)
}

test "a trusted model is doubted once its measurements are too sparse to check it" {
  var rig = trusting_rig(lag: 20s)
  rig.plant.gain = 1.5
  rig.steer(35.0, 3000s, period: 100s)
  expect is_on_target(rig.steer(35.0, 1000s, period: 100s), 35.0)
}

// No horizon here is over 105 s.
type LongGap = Int where 150 <= it <= 400

test "a trusted model that goes wrong settles, if long gaps keep coming" (
  lag: u8,
  burst: Burst,
  long: LongGap,
) {
  gaps = gaps_of([burst]) + [long]
  var held = trusting_rig(1s * Int(lag))
  held.plant.gain = 1.5
  var steered = copy held
  held.steer_unevenly(35.0, 15_000s, in_seconds(gaps))
  expect is_on_target(held.steer_unevenly(35.0, 1000s, in_seconds(gaps)), 35.0)
  steered.steer_between_measurements(35.0, 15_000s, gaps)
  expect is_on_target(steered.steer_between_measurements(35.0, 1000s, gaps), 35.0)
}

test "a burst of readings doesn't repeat the cautious push that a long gap called for" {
  gaps = gaps_of([Burst { count: 9, gap: 7 }]) + [350]
  var rig = trusting_rig(lag: 2s)
  rig.plant.gain = 1.5
  rig.steer_unevenly(35.0, 15_000s, in_seconds(gaps))
  expect is_on_target(rig.steer_unevenly(35.0, 1000s, in_seconds(gaps)), 35.0)
}

test "one outage doesn't cost a right model its trust" {
  var rig = trusting_rig(lag: 20s)
  rig.apply(30.0, each(30s, 100s, 50_000s))
  for _ in 0..100 {
    expect rig.controller.caution() < 1e-6
    rig.hold(30.0, 1s)
  }
}

test "sparse measurements call for no caution at half a horizon, and all of it at a whole one" {
  // The horizon is 48 s.
  (period, caution) = each((24s, 0.0), (36s, 0.5), (48s, 1.0), (500s, 1.0))
  var rig = trusting_rig(lag: 28s)
  rig.steer(20.0, period * 2, period)
  expect rig.controller.caution().is_near(caution, 1e-6)

  rig.steer(20.0, 48s * 3)
  expect rig.controller.caution() < 0.05
}
