// Where a heater ends up when its actuator only has a few steps.
import smith { Settings, TestPlan }
import ./heater { heater, right, trained, with_gain }
import ./rig { Plant, Rig, mean, worst_miss }

// Returns the mean from 12 to 24 hours, with an allowance of one step.
fn mean_at(target: F64, step: F64, response_time: Duration? = none) -> F64 {
  settings = Settings { ..right, actuator_allowance: step, response_time }
  var rig = Rig.new(settings, Plant { ..heater, actuator: :rounds_to(step) })
  rig.steer(target, 12h)
  mean(rig.steer(target, 12h))
}

test "an on-off heater's mean is on target" {
  target = each(20.0, 28.0, 45.0, 60.0, 70.0)
  expect mean_at(target, step: 100.0).is_near(target, 1.2)
}

test "an on-off heater's mean is on target with a long response time" {
  expect mean_at(70.0, step: 100.0, response_time: 10m).is_near(70.0, 1.2)
}

test "the mean is on target in an actuator's lowest and highest step" {
  (step, target) = each((25.0, 17.0), (25.0, 73.0), (10.0, 16.0), (10.0, 74.0))
  expect mean_at(target, step).is_near(target, 0.02 * 0.6 * step)
}

test "a clamp and a target out of reach leave nothing to work off" {
  var rig = trained(Settings { ..right, actuator_allowance: 5.0 }, heater)
  rig.plant.ceiling = 80.0
  rig.steer(1000.0, 2h)
  rig.plant.ceiling = 100.0
  rows = rig.steer(45.0, 2h)
  expect rows.all(row => row.value >= 44.5)
  expect worst_miss(rows[11m / 5s - 1..], 45.0) <= 0.5
}

type Step = Int where 2 <= it <= 100
type Percent = Int where 0 <= it <= 100
type GainPercent = Int where 75 <= it <= 130

// A target whose output is `depth` percent of a step inside the lowest or the highest one.
data Place { is_high: Bool, depth: Percent }

// The lag is in seconds, and the response time in threes of them.
data Loop { lag: u8, response: u8?, gain_percent: GainPercent }

// Returns how far the mean is from its target, as a share of one step's effect.
fn share_missed(step: F64, place: Place, drawn: Loop) -> F64 {
  gain = 0.006 * F64(drawn.gain_percent)
  plant = Plant { ..with_gain(gain), lag: 1s * Int(drawn.lag), actuator: :rounds_to(step) }
  highest = min(plant.actuator.gives(100.0), 100.0)
  depth = min(step, highest) * F64(place.depth) / 100.0
  target = 45.0 + gain * ((if place.is_high { highest - depth } else { depth }) - 50.0)
  settings = Settings {
    ..right,
    time_constant: plant.lag,
    response_time: drawn.response.map(count => 3s * Int(count)),
    actuator_allowance: step / 2.0,
  }

  var rig = Rig.new(settings, plant)
  rig.steer(target, 12h)
  (mean(rig.steer(target, 4h)) - target).abs() / (gain * step)
}

test "whatever an actuator rounds to, the mean is on any target that it can reach" (
  step: Step,
  place: Place,
  drawn: Loop,
) {
  set_time_limit(120s)
  for size in [F64(step), 100.0] { expect share_missed(size, place, drawn) <= 0.02 }
}

test "the mean is on target though the highest step falls short of the limit" {
  brisk = Loop { lag: 11, response: 0, gain_percent: 75 }
  expect share_missed(12.0, Place { is_high: true, depth: 4 }, brisk) <= 0.02
}

test "once a clamp has ended, nothing more is made up for it" {
  plant = Plant { ..heater, lag: each(0s, 1m), ceiling: 80.0 }
  settings = Settings { ..right, time_constant: plant.lag, actuator_allowance: 100.0 }
  var rig = trained(settings, plant)
  rig.steer(70.0, each(4m, 2h))
  expect rig.controller.output(70.0) == 100.0

  rig.plant.ceiling = 100.0
  rig.steer(70.0, 5s)
  expect rig.controller.output(70.0) < 100.0
}

test "a target that was out of reach doesn't keep an on-off heater on" {
  settings = Settings { ..right, actuator_allowance: 100.0 }
  var rig = trained(settings, Plant { ..heater, actuator: :rounds_to(100.0) })
  rig.steer(45.0, each(0s, 5s))
  rig.steer(1000.0, each(4m, 2h))
  expect rig.steer(45.0, 10s).any(row => row.applied == 0.0)

  // One tick on or off moves the heater by 2.5 degrees.
  expect worst_miss(rig.steer(45.0, 2h)[12m / 5s..], 45.0) <= 2.5 + 0.5
}

test "an on-off heater gives a step test's outputs on average, and is measured closely" {
  settings = Settings { ..right, actuator_allowance: 100.0 }
  var rig = Rig.new(settings, Plant { ..heater, actuator: :rounds_to(100.0) })
  rig.apply(0.0, 1h)
  rig.controller.start_test(TestPlan { step: 20.0, band: 20.0, time_limit: 3h })
  while rig.controller.output(45.0) == 0.0 { rig.apply(0.0) }
  expect rig.steer(each(-1000.0, 1000.0), 500s).count(row => row.applied == 100.0) == 20

  rig.steer(45.0, 3h)
  expect rig.controller.test_status() is :found(found) and found.gain.is_near(0.6, 0.012)
}

test "an on-off heater learns a delay that has changed, and its mean stays on target" {
  settings = Settings { ..right, actuator_allowance: 100.0 }
  var rig = trained(settings, Plant { ..heater, actuator: :rounds_to(100.0) })
  expect rig.controller.delay() == 48

  rig.plant.delay = 120s
  rig.steer(28.0, 10m)
  expect rig.controller.delay() == 24
  rig.steer(28.0, 2h - 10m)
  expect mean(rig.steer(28.0, 2h)).is_near(28.0, 0.1)
}
