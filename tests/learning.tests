import random
import smith { Controller, Reading, Settings }
import ./rig { Plant, Rig, usual }

test "one step by hand reveals any delay in the range, and no other is adopted on the way" {
  delay = each(2..=40)
  start = each(2, 25, 40)
  var rig = Rig.new(Settings { ..usual, initial_delay: start }, Plant { delay: 1s * delay })
  rows = rig.hold(30.0, 150s)
  expect rows.first_items(delay).all(row => row.delay == start)
  expect rows.all(row => row.delay == start or row.delay == delay)
  expect rig.controller.delay() == delay
}

test "a step of just the revealing change is enough, however fast or slow the process" {
  lag = each(0, 5, 40, 200, 5000)
  delay = each(2, 12, 40)
  var rig = Rig.new(
    Settings { ..usual, time_constant: 1s * lag },
    Plant { lag: 1s * lag, delay: 1s * delay },
  )
  rig.hold(5.0, 150s + 1s * lag)
  expect rig.controller.delay() == delay
}

test "it finds the delay while it steers through noise, with a gain that's off" {
  delay = each(4, 15, 38)
  plant = Plant { delay: 1s * delay, gain: each(0.35, 0.5, 0.65), noise: 0.1 }
  var rig = Rig.new(usual, plant, seed: each(1..=3))
  for target in [45.0, 30.0, 45.0] { rig.steer(target, 500s) }
  expect rig.controller.delay() == delay
  expect rig.value.is_near(45.0, 0.3)
}

test "it finds the delay with a real gain from a quarter to four times the given one" {
  delay = each(2, 12, 40)
  var rig = Rig.new(usual, Plant { delay: 1s * delay, gain: each(0.125, 2.0) })
  rig.hold(30.0, 150s)
  expect rig.controller.delay() == delay
}

test "a pulse that was applied while the sensor was silent still reveals the delay" {
  var controller = Controller.new(usual, Reading { at: 0s, measured: 20.0, applied: 0.0 })
  var plant = Rig.new(usual, Plant { delay: 35s })
  for second in 1..=150 {
    row = plant.apply(if second <= 10 { 30.0 } else { 0.0 })
    measured = if second <= 20 { none } else { some(row.value) }
    controller.observe(Reading { at: 1s * second, measured, applied: row.applied })
  }

  expect controller.delay() == 35
}

test "it follows a delay that changes" {
  var rig = Rig.new(usual, Plant {})
  for (delay, target) in [(25, 45.0), (12, 30.0), (35, 45.0)] {
    rig.plant.delay = 1s * delay
    rig.steer(target, 800s)
    expect rig.controller.delay() == delay
  }
}

test "a real delay outside the range gives the nearest end of it" {
  (delay, nearest) = each((0, 2), (43, 40))
  var rig = Rig.new(usual, Plant { delay: 1s * delay })
  rig.hold(30.0, 200s)
  expect rig.controller.delay() == nearest
}

test "the delay stays until the output varies by the revealing change" {
  var rig = Rig.new(Settings { ..usual, revealing_change: 10.0 }, Plant { delay: 8s })
  for _ in 0..10 {
    rig.hold(9.9, 100s)
    rig.hold(0.0, 100s)
  }

  expect rig.controller.delay() == 25
  rig.hold(10.0, 100s)
  expect rig.controller.delay() == 8
}

test "a step that a slow actuator spreads over a few seconds reveals the delay, whenever it comes" {
  var rig = Rig.new(usual, Plant { delay: 8s })
  rig.hold(0.0, each(100s, 134s, 272s))
  for output in 1..=7 { rig.hold(F64(output), 1s) }
  rig.hold(7.0, 200s)
  expect rig.controller.delay() == 8
}

test "it's the applied output that has to vary, and not the one that's asked for" {
  var rig = Rig.new(usual, Plant { delay: 8s, ceiling: 3.0 })
  for target in [60.0, 10.0, 60.0] { expect rig.steer(target, 300s).all(row => row.delay == 25) }
}

test "the revealing change is 5% of the output's range, unless it's given" {
  var rig = Rig.new(Settings { ..usual, min_output: -60.0 }, Plant { delay: 8s })
  expect rig.hold(7.9, 300s).all(row => row.delay == 25)
  rig.hold(16.0, 300s)
  expect rig.controller.delay() == 8
}

test "a step that's applied beyond the output's limits reveals the delay" {
  var rig = Rig.new(usual, Plant { delay: 8s })
  rig.hold(-30.0, 150s)
  expect rig.controller.delay() == 8
}

test "noise and disturbances don't lure it from the right delay" {
  seed = each(1..=10)
  var rig = Rig.new(usual, Plant { noise: 0.2 }, seed), rng = random.new(seed)
  expect rig.steer(45.0, 200s).all(row => row.delay == 25)
  for _ in 0..15 {
    expect rig.steer(45.0, 1s * rng.between(20, 400)).all(row => row.delay == 25)
    rig.plant.load = 40.0 * rng.float() - 20.0
  }
}

// One as large as the correction can look just like another gain with another delay.
test "a disturbance that overlaps a response seldom misleads it, and never for good" {
  seed = each(9, 21, 64)
  var misled = 0, tried = 0
  for load in [-20.0, -10.0, -5.0, 5.0, 12.0, 20.0] {
    for start in List.filled_by(18, n => 1 + 4 * n) + [20, 31, 40] {
      var rig = Rig.new(usual, Plant { noise: 0.2 }, seed)
      rig.steer(45.0, 1s * start)
      rig.plant.load = load
      tried += 1
      if rig.steer(45.0, 800s).any(row => row.delay != 25) { misled += 1 }
      expect rig.value.is_near(45.0, 0.5)
      rig.steer(28.0, 400s)
      expect rig.controller.delay() == 25
    }
  }

  // About one in seven of these misleads it. This catches a change that makes that worse.
  expect misled * 6 <= tried
}

test "a disturbance while a step is on its way isn't taken for an early response" {
  var rig = Rig.new(Settings { ..usual, initial_delay: 40 }, Plant { delay: 40s })
  rig.hold(30.0, each(2s, 6s, 12s))
  rig.plant.load = 30.0
  expect rig.hold(30.0, 300s).all(row => row.delay == 40)
}

test "it finds the delay from uneven readings, some of which have no measurement" {
  var controller = Controller.new(usual, Reading { at: 0s, measured: 20.0, applied: 0.0 })
  var rng = random.new(each(1..=10)), now = 0s
  while now < 150s {
    now += 1ms * rng.between(100, 3000)

    // This is the exact response to a step of 30 at the start, with a delay of 11 s.
    response = 35.0 - 15.0 * (-max(0.0, now.float_seconds() - 11.0) / 20.0).exp()
    measured = if rng.chance(0.2) { none } else { some(response) }
    controller.observe(Reading { at: now, measured, applied: 30.0 })
  }

  expect controller.delay() == 11
}

test "a step whose response fell in a long silence teaches it nothing" {
  var rig = Rig.new(usual, Plant { delay: 8s, noise: 0.1 })
  rig.apply(30.0, each(150s, 5000s))
  expect rig.hold(30.0, 200s).all(row => row.delay == 25)
}

test "a step that's long past doesn't let a small one change the delay" {
  var rig = Rig.new(usual, Plant { delay: 8s })
  rig.apply(30.0, each(150s, 5000s))
  expect rig.hold(32.0, 300s).all(row => row.delay == 25)
  rig.hold(37.0, 300s)
  expect rig.controller.delay() == 8
}

test "it finds the delay from readings that are up to half a horizon apart" {
  delay = each(2, 12, 30, 40)
  var rig = Rig.new(usual, Plant { delay: 1s * delay })
  rig.hold(30.0, 200s, period: each(2s, 10s, 23s))
  expect rig.controller.delay() == delay
}

test "adopting a delay doesn't jolt the output" {
  // The twins get the same readings, but their ranges hold only the old delay or the new one.
  settings = Settings { ..usual, initial_delay: 40 }
  var rig = Rig.new(settings, Plant { delay: 3s })
  var before = Rig.new(Settings { ..settings, min_delay: 40 }, rig.plant)
  var after = Rig.new(Settings { ..usual, min_delay: 3, max_delay: 3, initial_delay: 3 }, rig.plant)

  // How far the prediction is from the old delay's to the new one's, from the adoption on.
  var shares = List<F64>()
  for _ in 0..100 {
    rig.hold(30.0, 1s)
    before.hold(30.0, 1s)
    after.hold(30.0, 1s)
    if rig.controller.delay() == 3 {
      start = before.controller.predicted()
      shares.push((rig.controller.predicted() - start) / (after.controller.predicted() - start))
    }

    if shares.size <= 1 {
      expect rig.controller.output(40.0) == before.controller.output(40.0)
    }
  }

  expect shares[0] == 0.0 and shares[shares.size - 1].is_near(1.0, 1e-9)
  for index in 1..shares.size { expect shares[index].is_near(shares[index - 1], 0.05) }
}

// The old delay's response is still in the evidence, which can leave the estimate a tick off.
test "a delay that changes soon after a step is found exactly within a few more" {
  var rig = Rig.new(usual, Plant { delay: 40s })
  period = each(130s, 170s, 250s)
  rig.hold(50.0, period)
  rig.plant.delay = each(2s, 10s, 20s)
  for output in [20.0, 70.0, 30.0, 60.0] { rig.hold(output, period) }
  expect rig.controller.delay() == rig.plant.delay / rig.tick
}
