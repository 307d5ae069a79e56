import smith { Controller, Reading, Settings }
import ./heater { heater, right, trained }
import ./rig { Plant, Rig, peak, usual }

test "it takes over a running process without disturbing it" {
  running_at = each(0.0, 35.0, 100.0)
  var rig = Rig.new(usual, Plant { running_at })
  target = rig.value
  expect rig.controller.predicted() == target
  expect rig.controller.output(target) == running_at
  expect rig.steer(target, 300s).all(row => row.applied.is_near(running_at, 1e-9))
  expect rig.controller.delay() == 25 and rig.controller.caution() == 1.0
}

test "it takes over a process that's running outside its limits at the nearest of them" {
  (running_at, nearest) = each((-30.0, 0.0), (140.0, 100.0))
  rig = Rig.new(usual, Plant { running_at })
  expect rig.controller.predicted() == rig.value
  expect rig.controller.output(rig.value) == nearest
}

test "it steers and learns on a running process just as on an idle one" {
  running_at = each(-40.0, 60.0, 5000.0)
  delay = each(2, 12, 40)
  var idle = Rig.new(usual, Plant { delay: 1s * delay })
  var running = Rig.new(
    Settings { ..usual, min_output: running_at, max_output: running_at + 100.0 },
    Plant { delay: 1s * delay, running_at, ceiling: running_at + 100.0 },
  )

  offset = running.value - idle.value
  for _ in 0..300 {
    expected = idle.apply(idle.controller.output(45.0))
    row = running.apply(running.controller.output(45.0 + offset))
    expect row.applied.is_near(expected.applied + running_at, 1e-6)
    expect row.delay == expected.delay
  }

  expect running.controller.delay() == delay
}

test "the output that a process was running at isn't a revealing change" {
  var rig = Rig.new(usual, Plant { delay: 8s, running_at: 50.0 })
  expect rig.hold(each(45.1, 54.9), 300s).all(row => row.delay == 25)
}

test "the first guess at the delay is the middle of the range, unless it's given" {
  first = Reading { at: 0s, measured: 20.0, applied: 0.0 }
  expect Controller.new(Settings { ..usual, initial_delay: none }, first).delay() == 21
  expect Controller.new(Settings { ..usual, initial_delay: 7 }, first).delay() == 7
}

test "a restart during a response can teach a wrong delay, until the next change of target" {
  var rig = trained(right, heater)
  rig.steer(60.0, 2m - 5s)
  latest = rig.run(rig.controller.output(60.0))
  rig.controller = Controller.new(Settings { ..right, initial_delay: 48 }, latest)
  expect peak(rig.steer(60.0, 6h)).is_near(61.88, 0.01)
  expect rig.value.is_near(60.0, 0.01)
  expect rig.controller.delay() == 23 and rig.controller.caution().is_near(1.0, 1e-9)

  rig.steer(45.0, 2h)
  expect rig.controller.delay() == 48 and rig.controller.caution() < 0.01
}
