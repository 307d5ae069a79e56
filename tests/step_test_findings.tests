// What a step test finds.
import smith { NoFindings, Settings, TestPlan, TestStatus }
import ./heater { guessed, heater, right, with_gain }
import ./rig { Plant, Rig }
import ./step_test_rig { are_close, are_fair, findings, finish, finish_hold, tested, usual_test }

test "the findings are close with a step down" {
  var rig = Rig.new(guessed, heater)
  rig.controller.start_test(TestPlan { ..usual_test, step: -10.0 })
  finish(edit rig)
  expect are_close(findings(rig), heater)
}

test "the findings are close though the declared gain and time constant are five times off" {
  settings = Settings { ..right, gain: each(0.12, 0.2, 3.0), time_constant: each(12s, 5m) }
  expect are_close(findings(tested(settings, heater)), heater)
}

test "the findings are fair with noise" {
  expect are_fair(
    findings(tested(guessed, Plant { ..heater, noise: 0.2 }, seed: each(1..=20))),
    heater,
  )
}

test "the findings are fair with a measurement only every 12 ticks" {
  expect are_fair(findings(tested(guessed, heater, gap: 12)), heater)
}

test "the findings go by what a clamping or rounding actuator really gave" {
  plant = each(Plant { ..heater, ceiling: 56.0 }, Plant { ..heater, actuator: :rounds_to(7.0) })
  settings = Settings { ..guessed, actuator_allowance: each(0.0, 4.0) }
  expect are_close(findings(tested(settings, plant)), heater)
}

const unmeasurable: List<(Plant, NoFindings)> = [
  (Plant { ..heater, ceiling: 53.0 }, :not_applied),
  (with_gain(0.0), :too_faint),
  (with_gain(-0.6), :wrong_sign),
  (Plant { ..heater, delay: 5s * 90 }, :poor_fit),
]

test "a test with no findings says why" {
  (plant, reason) = each(unmeasurable)
  expect tested(guessed, plant).controller.test_status() == :no_findings(reason)
}

test "a load that comes during a test leaves fair findings or none" {
  // The rig's load has no delay, so it first shows this many ticks after the step.
  ticks = each(20, 50, 150, 312)
  var rig = Rig.new(guessed, heater)
  rig.controller.start_test(usual_test)
  finish_hold(edit rig)
  rig.steer(45.0, 5s * (ticks - 1))
  rig.plant.load = each(-5.0, -1.0, -0.5, 0.75)
  finish(edit rig)
  expect rig.controller.test_status() is :no_findings(_) or are_fair(findings(rig), heater)
}

test "a load isn't taken for noise when measurements are few" {
  var rig = Rig.new(right, heater)
  rig.controller.start_test(usual_test)
  rig.steer_between_measurements(45.0, 200s * each(9, 10, 11, 12), [40])
  rig.plant.load = each(-2.0, -1.5, 1.5, 2.0)
  finish(edit rig, gap: 40)
  expect rig.controller.test_status() is :no_findings(_)
}

test "a test waits out a movement that was on its way when it started" {
  var rig = Rig.new(guessed, heater)
  rig.steer(48.0, each(5s, 200s, 600s))
  rig.controller.start_test(TestPlan { ..usual_test, band: 20.0 })
  finish(edit rig)
  expect are_close(findings(rig), heater)
}

type Lag = Int where 5 <= it <= 200
type Delay = Int where 12 <= it <= 60

// A guess is off by five to the power of a tenth of this.
type Error = Int where -10 <= it <= 10

fn off_by(error: Error) -> F64 { 5.0.pow(F64(error) / 10.0) }

test "any lag with a delay in the range is measured closely, from any guess within five times" (
  lag: Lag,
  delay: Delay,
  gain_error: Error,
  lag_error: Error,
  is_cooler: Bool,
) {
  set_time_limit(120s)
  plant = Plant {
    ..with_gain(if is_cooler { -0.6 } else { 0.6 }),
    lag: 1s * lag,
    delay: 5s * delay,
  }

  time_constant = Duration.from_float_seconds(F64(lag) * off_by(lag_error)) else panic("too long")
  var rig =
    Rig.new(Settings { ..right, gain: plant.gain * off_by(gain_error), time_constant }, plant)
  rig.controller.start_test(TestPlan { ..usual_test, time_limit: 6h })
  finish(edit rig, gap: lag.ceil_div(10))
  expect are_close(findings(rig), plant)
}

// Returns what a test finds of a heater whose lag is declared rightly, with readings these gaps
// apart.
fn found_for(real: Plant, gaps: [Duration] = [5s]) -> TestStatus {
  var rig = Rig.new(Settings { ..right, time_constant: real.lag }, real)
  rig.controller.start_test(usual_test)
  while rig.controller.test_status() is :running { rig.steer_unevenly(45.0, 1m, gaps) }
  rig.controller.test_status()
}

fn is_quick_heater(status: TestStatus, delay: Int) -> Bool {
  status is :found(found)
    and (found.delay - delay).abs() <= 1
    and found.gain.is_near(0.6, 0.02 * 0.6)
    and found.time_constant <= 6s
}

test "a quick process has findings though its delay ends just before a reading" {
  (delay, ticks) = each((119.8s, 24), (179.9s, 36), (239.9s, 48))
  expect is_quick_heater(found_for(Plant { ..heater, lag: 1s, delay }), ticks)
}

type Milliseconds = Int where 0 <= it <= 3000
type Halvings = Int where 0 <= it <= 6
type InnerDelay = Int where 13 <= it <= 59

// A delay's distance from a whole tick is drawn by halving, since the nearest are the hardest.
test "any quick lag has findings, wherever its delay falls between ticks" (
  lag: Milliseconds,
  ticks: InnerDelay,
  offset: i8,
  halvings: Halvings,
) {
  set_time_limit(120s)
  for side in [-1, 1] {
    delay = 5s * ticks + 2.5s * (side * Int(offset)) / (128 << halvings)
    expect is_quick_heater(found_for(Plant { ..heater, lag: 1ms * lag, delay }), ticks)
  }
}

test "a quick process has findings though its response begins between two close readings" {
  real = each(
    Plant { ..heater, lag: 1ms, delay: 239.99356s },
    Plant { ..heater, lag: 10ms, delay: 239.99031s },
  )
  expect is_quick_heater(found_for(real, [10ms, 4990ms]), 48)
}

test "a quick process has findings at both ends of the range" {
  (delay, ticks) = each((60s, 12), (60.1s, 12), (299.9s, 60), (300s, 60))
  expect is_quick_heater(found_for(Plant { ..heater, lag: each(100ms, 1s), delay }), ticks)
}
