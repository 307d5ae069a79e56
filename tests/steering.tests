import smith { Controller, Reading, Settings }
import ./rig { Plant, Rig, peak, usual }

test "with the right model, it reaches the target without overshoot" {
  lag = each(0, 2, 20, 100)
  var rig = Rig.new(Settings { ..usual, time_constant: 1s * lag }, Plant { lag: 1s * lag })
  expect peak(rig.steer(45.0, 1000s)) <= 45.0 + 1e-9
  expect rig.value.is_near(45.0, 0.01)
}

test "once it trusts the model, it approaches the target at the response time" {
  var rig = Rig.new(Settings { ..usual, response_time: 10s }, Plant {})
  rig.hold(30.0, 100s)
  rig.hold(0.0, 1000s)
  rig.steer(30.0, 25s + 10s)
  expect rig.value.is_near(20.0 + 6.32, 0.01)
}

test "the default response time is a quarter of the lag and the longest wait" {
  var rig = Rig.new(Settings { ..usual, max_delay: 39 }, Plant {})
  rig.hold(30.0, 100s)
  rig.hold(0.0, 1000s)
  rig.steer(30.0, 25s + (20s + 40s) / 4)
  expect rig.value.is_near(20.0 + 6.32, 0.01)
}

test "full caution adds twice the longest wait to the response time" {
  // The first 46 s are too few for a clear response, and the prediction shows where they lead.
  var rig = Rig.new(Settings { ..usual, response_time: 10s }, Plant {})
  rig.steer(30.0, (10s + 41s * 2) / 2)
  expect rig.controller.predicted().is_near(30.0 - 10.0 * (-0.5).exp(), 1e-9)
}

test "the prediction is what the process shows one delay later" {
  var rig = Rig.new(usual, Plant {})
  rig.steer(45.0, each(1s, 10s, 40s))
  predicted = rig.controller.predicted()
  rig.hold(each(0.0, 100.0), 25s)
  expect rig.value.is_near(predicted, 1e-9)
}

test "a negative gain steers the other way" {
  var rig = Rig.new(Settings { ..usual, gain: -0.5 }, Plant { gain: -0.5 })
  expect rig.steer(5.0, 1000s).all(row => row.value >= 5.0 - 1e-9)
  expect rig.value.is_near(5.0, 0.01)
}

test "a steady disturbance leaves no offset" {
  var rig = Rig.new(usual, Plant {})
  rig.steer(45.0, 500s)
  rig.plant.load = -20.0
  rig.steer(45.0, 1000s)
  expect rig.value.is_near(45.0, 0.01)
}

test "with no allowance, an actuator that always gives a little too much leaves a steady offset" {
  var rig = Rig.new(usual, Plant {})
  for _ in 0..1000 { rig.apply(rig.controller.output(45.0) + 2.0) }
  settled = rig.value
  for _ in 0..1000 { rig.apply(rig.controller.output(45.0) + 2.0) }
  expect 45.1 < settled < 46.0 and rig.value.is_near(settled, 1e-3)
}

test "an actuator that clamps the output doesn't wind the controller up" {
  var rig = Rig.new(usual, Plant { ceiling: 40.0 })
  rig.steer(60.0, 2000s)
  expect rig.controller.predicted().is_near(40.0, 1e-6)
  expect rig.controller.output(35.0) < 40.0
  expect rig.steer(35.0, 500s).all(row => row.value >= 35.0 - 1e-9)
  expect rig.value.is_near(35.0, 0.01)
}

test "the model follows an override that's beyond the output's limits" {
  var rig = Rig.new(usual, Plant { ceiling: 5000.0 })
  rig.hold(each(-80.0, 5000.0), 30s)
  predicted = rig.controller.predicted()
  rig.hold(0.0, 25s)
  expect rig.value.is_near(predicted, 1e-9)
}

test "it takes over from manual control without a bump" {
  var rig = Rig.new(usual, Plant {})
  rig.hold(60.0, 500s)
  expect rig.controller.output(rig.value).is_near(60.0, 1e-6)
}

test "readings that are many ticks apart don't make it oscillate" {
  var rig = Rig.new(Settings { ..usual, response_time: 1s }, Plant {})
  rig.hold(30.0, 100s)
  rig.hold(0.0, 1000s)
  expect rig.steer(25.0, 2000s, period: 10s)
    .last_items(20)
    .all(row => row.value.is_near(25.0, 0.01))
}

test "while the sensor is silent, it steers by the model" {
  var controller = Controller.new(usual, Reading { at: 0s, measured: 20.0, applied: 0.0 })
  for second in 1..=2000 {
    controller.observe(Reading {
      at: 1s * second,
      measured: none,
      applied: controller.output(45.0),
    })
  }

  expect controller.output(45.0).is_near(50.0, 1e-3)
}
