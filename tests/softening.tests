import smith { Settings }
import ./heater { cold_heater, right }
import ./rig { Plant, Rig, peak, trusting_rig, usual }

test "it stays cautious until a clear response has borne the model out" {
  var rig = Rig.new(usual, Plant {})
  rig.hold(0.0, 2000s)
  expect rig.controller.caution() == 1.0
  rig.steer(45.0, 500s)
  expect rig.controller.caution() < 0.01
}

test "a poor fit softens the response to the same error" {
  var rig = trusting_rig()
  brisk = rig.controller.output(25.0)

  rig.plant.gain = 1.5
  rig.hold(30.0, 100s)
  rig.hold(0.0, 1000s)
  expect 0.0 < rig.controller.output(25.0) < brisk / 3.0
}

test "a response that never comes softens it" {
  var rig = trusting_rig()
  rig.plant.gain = 0.0
  rig.hold(30.0, 70s)
  expect rig.controller.caution() > 0.9
}

test "a disturbance softens the response only for a while" {
  var rig = trusting_rig()
  rig.plant.load = -20.0
  rig.steer(20.0, 40s)
  expect rig.controller.caution() > 0.8
  rig.steer(20.0, 1000s)
  expect rig.controller.caution() < 0.01
}

test "one reading after a long silence doesn't restore trust" {
  var rig = trusting_rig()
  rig.plant.load = -20.0
  rig.hold(0.0, 60s)
  rig.apply(0.0, 5000s)
  expect rig.controller.caution() > 0.8
}

test "the first move doesn't overshoot much, however wrong the first guess at the delay" {
  var rig =
    Rig.new(Settings { ..usual, initial_delay: each(2, 40) }, Plant { delay: each(2s, 20s, 40s) })
  expect peak(rig.steer(45.0, 1000s)) < 45.0 + 0.1 * 25.0
  expect rig.value.is_near(45.0, 0.01)
}

test "when a trusted model goes wrong, the loop settles and stays settled" {
  var rig = trusting_rig()
  rig.plant = Plant { gain: each(0.25, 0.5, 1.5), delay: each(2s, 40s), lag: each(10s, 20s, 40s) }
  rig.steer(35.0, 3000s)
  expect rig.steer(35.0, 3000s).all(row => row.value.is_near(35.0, 0.5))
}

test "a model that goes wrong at a steady target settles there, and at the next one" {
  var rig = trusting_rig()
  rig.steer(35.0, 3000s)
  rig.plant = Plant { gain: 1.5, delay: 40s }
  rig.steer(35.0, 3000s)
  expect rig.steer(35.0, 3000s).all(row => row.value.is_near(35.0, 0.01))

  rig.steer(60.0, 3000s)
  expect rig.steer(60.0, 3000s).all(row => row.value.is_near(60.0, 0.01))
}

test "after one wild measurement, it settles and learns again" {
  var rig = trusting_rig()
  rig.plant.noise = each(1e3, 1e15)
  rig.steer(35.0, 1s)
  rig.plant = Plant { delay: 10s }
  rig.steer(35.0, 8000s)
  expect rig.value.is_near(35.0, 0.01)
  rig.steer(50.0, 1000s)
  expect rig.controller.delay() == 10 and rig.controller.caution() < 0.05
}

test "caution steadies a wrong gain even when readings are much further apart than any delay" {
  lag = each(2, 20, 100)
  settings = Settings { ..usual, time_constant: 1s * lag, max_delay: 4, initial_delay: 3 }
  var rig = Rig.new(settings, Plant { gain: each(0.25, 1.0, 1.5), lag: 1s * lag, delay: 3s })
  period = each(10s, 40s, 100s, 300s)
  rig.steer(35.0, 2000s + period * 100, period)
  expect rig.steer(35.0, period * 20, period).all(row => row.value.is_near(35.0, 0.5))
}

test "a heater with half the gain is treated with some caution, and not all of it" {
  var rig = Rig.new(right, Plant { ..cold_heater, gain: 0.3 })
  rig.steer(40.0, 1h)
  expect 0.2 <= rig.controller.caution() <= 0.45
}
