// A heater at the far end of a pipe, which is read every 5 s for hours on end.
import smith { Settings }
import ./rig { Actuator, Plant, Rig, Row, peak, worst_miss }

const settings = Settings {
  tick: 5s,
  gain: 0.6,
  time_constant: 1m,
  min_delay: 12,
  max_delay: 60,
  min_output: 0.0,
  max_output: 100.0,
}

const heater = Plant { ambient: 15.0, gain: 0.6, lag: 60s, delay: 5s * 48 }

// Steers with a reading each tick, and with measurements these many ticks apart.
fn heat(edit rig: Rig, target: F64, time: Duration, gaps: [Int] = [1]) -> ignorable List<Row> {
  rig.steer_between_measurements(target, time, gaps)
}

// Returns a heater at 45, whose controller has found the delay and trusts its model.
fn trusted_heater(actuator_allowance: F64 = 0.0) -> Rig {
  var rig = Rig.new(Settings { ..settings, actuator_allowance }, heater)
  for (target, time) in [(50.0, 1h), (30.0, 1h), (45.0, 2h)] { heat(edit rig, target, time) }
  expect rig.controller.delay() == 48 and rig.controller.caution() < 0.01
  rig
}

test "a heater with half the gain is treated with some caution, and not all of it" {
  var rig = Rig.new(settings, Plant { ..heater, gain: 0.3 })
  heat(edit rig, 40.0, 1h)
  expect 0.2 <= rig.controller.caution() <= 0.45
}

test "a heater reaches its target with an inexact actuator" {
  actuator: Actuator = each(:rounds_to(5.0), :scales_by(0.9))
  var rig = Rig.new(Settings { ..settings, actuator_allowance: 10.0 }, Plant { ..heater, actuator })
  heat(edit rig, 50.0, 5h)
  expect worst_miss(heat(edit rig, 50.0, 1h), 50.0) <= 0.3
}

test "two hours of clamping build nothing up" {
  var rig = trusted_heater(actuator_allowance: 5.0)
  rig.plant.ceiling = 40.0
  expect peak(heat(edit rig, 50.0, 2h)) <= 50.5
  rig.plant.ceiling = 100.0
  expect peak(heat(edit rig, 50.0, 1h)) <= 50.5
  expect rig.value.is_near(50.0, 0.05)
}

test "an allowance changes no output for an exact actuator" {
  expect trusted_heater(actuator_allowance: 10.0).sent == trusted_heater().sent
}

// Returns a trusted heater 12 hours after it changed, while its target stayed at 45.
fn changed_heater(gain: F64, delay: Int, gaps: [Int] = [1]) -> Rig {
  var rig = trusted_heater()
  rig.plant = Plant { ..heater, gain, delay: 5s * delay }
  heat(edit rig, 45.0, 12h, gaps)
  rig
}

test "a heater that changes at a steady target stops swinging" {
  (gain, delay) = each((1.8, 48), (1.8, 60), (1.2, 24))
  var rig = changed_heater(gain, delay)
  expect worst_miss(heat(edit rig, 45.0, 12h), 45.0) <= 0.1
}

const sparse: List<(List<Int>, Int)> = [([30], 48), ([5, 34], 48), ([36], 60)]

test "a heater that changes stops swinging, though most readings have no measurement" {
  (gaps, delay) = each(sparse)
  var rig = changed_heater(1.8, delay, gaps)
  expect worst_miss(heat(edit rig, 45.0, 12h, gaps), 45.0) <= 0.1
}

test "a heater that has swung is trusted again once its responses fit" {
  var rig = changed_heater(1.8, 48)
  heat(edit rig, 45.0, 12h)
  rig.plant = heater
  for target in [45.0, 30.0, 50.0, 30.0] { heat(edit rig, target, 2h) }
  expect rig.controller.caution() < 0.05
}

test "a load that stays costs a good model no lasting trust" {
  var rig = trusted_heater()
  rig.plant.load = -20.0
  heat(edit rig, 45.0, 3h)
  expect rig.value.is_near(45.0, 0.05)
  expect rig.controller.delay() == 48 and rig.controller.caution() < 0.05
}
