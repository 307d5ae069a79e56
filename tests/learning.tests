import random
import smith { Controller, Reading, Settings }
import ./rig { Plant, Rig, usual }

test "one step by hand reveals any delay in the range, and no other is adopted on the way" {
  delay = each(2..=40)
  start = each(2, 25, 40)
  var rig = Rig.new(Settings { ..usual, initial_delay: start }, Plant { delay })
  rows = rig.hold(30.0, 150)
  expect rows.first_items(delay).all(row => row.delay == start)
  expect rows.all(row => row.delay == start or row.delay == delay)
  expect rig.controller.delay() == delay
}

test "it finds the delay while it steers through noise, with a gain that's off" {
  delay = each(4, 15, 38)
  plant = Plant { delay, gain: each(0.35, 0.5, 0.65), noise: 0.1 }
  var rig = Rig.new(usual, plant, seed: each(1..=3))
  for target in [45.0, 30.0, 45.0] { rig.steer(target, 500) }
  expect rig.controller.delay() == delay
  expect rig.value.is_near(45.0, 0.3)
}

test "it follows a delay that changes" {
  var rig = Rig.new(usual, Plant {})
  for (delay, target) in [(25, 45.0), (12, 30.0), (35, 45.0)] {
    rig.plant.delay = delay
    rig.steer(target, 800)
    expect rig.controller.delay() == delay
  }
}

test "a real delay outside the range gives the nearest end of it" {
  (delay, nearest) = each((0, 2), (43, 40))
  var rig = Rig.new(usual, Plant { delay })
  rig.hold(30.0, 200)
  expect rig.controller.delay() == nearest
}

test "the delay stays until the output varies by the revealing change" {
  var rig = Rig.new(Settings { ..usual, revealing_change: 10.0 }, Plant { delay: 8 })
  for _ in 0..10 {
    rig.hold(9.9, 100)
    rig.hold(0.0, 100)
  }

  expect rig.controller.delay() == 25
  rig.hold(10.0, 100)
  expect rig.controller.delay() == 8
}

test "it's the applied output that has to vary, and not the one that's asked for" {
  var rig = Rig.new(usual, Plant { delay: 8, ceiling: 3.0 })
  for target in [60.0, 10.0, 60.0] { expect rig.steer(target, 300).all(row => row.delay == 25) }
}

test "noise and disturbances don't lure it from the right delay" {
  seed = each(1..=10)
  var rig = Rig.new(usual, Plant { noise: 0.2 }, seed), rng = random.new(seed)
  expect rig.steer(45.0, 200).all(row => row.delay == 25)
  for _ in 0..15 {
    expect rig.steer(45.0, rng.between(20, 400)).all(row => row.delay == 25)
    rig.plant.load = 40.0 * rng.float() - 20.0
  }
}

// Such a disturbance can look just like a larger gain with a slightly different delay.
test "a disturbance in the middle of a response misleads it a little, until the next clean one" {
  var rig = Rig.new(usual, Plant { noise: 0.2 }, seed: each(9, 21, 64))
  rig.steer(45.0, each(20, 31, 40))
  rig.plant.load = each(-10.0, 12.0)
  expect rig.steer(45.0, 800).all(row => (row.delay - 25).abs() <= 2)
  rig.steer(28.0, 400)
  expect rig.controller.delay() == 25
}

test "a disturbance while a step is on its way isn't taken for an early response" {
  var rig = Rig.new(Settings { ..usual, initial_delay: 40 }, Plant { delay: 40 })
  rig.hold(30.0, each(2, 6, 12))
  rig.plant.load = 30.0
  expect rig.hold(30.0, 300).all(row => row.delay == 40)
}

test "it finds the delay from uneven readings, some of which have no measurement" {
  var controller = Controller.new(usual, Reading { at: 0s, measured: 20.0, applied: 0.0 })
  var rng = random.new(each(1..=10)), now = 0s
  while now < 150s {
    now += 1ms * rng.between(100, 3000)

    // This is the exact response to a step of 30 at the start, with a delay of 11 s.
    response = 35.0 - 15.0 * (-max(0.0, now.float_seconds() - 11.0) / 20.0).exp()
    measured = if rng.chance(0.2) { none } else { some(response) }
    controller.observe(Reading { at: now, measured, applied: 30.0 })
  }

  expect controller.delay() == 11
}

test "a step whose response fell in a long silence teaches it nothing" {
  var rig = Rig.new(usual, Plant { delay: 8, noise: 0.1 })
  _ = rig.apply(30.0, seconds: each(150, 5000))
  expect rig.hold(30.0, 200).all(row => row.delay == 25)
}

test "adopting a delay doesn't jolt the output" {
  // The twin gets the same readings, but may never change its delay.
  settings = Settings { ..usual, initial_delay: 40 }
  var rig = Rig.new(settings, Plant { delay: 3 })
  var twin = Rig.new(Settings { ..settings, revealing_change: 1000.0 }, rig.plant)
  var gaps = List<F64>()
  for second in 0..100 {
    // The second step is still on its way when the delay changes.
    output = if second < 42 { 30.0 } else { 0.0 }
    rig.hold(output, 1)
    twin.hold(output, 1)
    gap = rig.controller.predicted() - twin.controller.predicted()
    if rig.controller.delay() == 3 { gaps.push(gap) }
    if gaps.size <= 1 {
      expect rig.controller.output(40.0) == twin.controller.output(40.0)
    }
  }

  // The two delays can disagree by the whole step of 15, and the fade takes 23 readings.
  expect gaps.any(gap => gap.abs() > 3.0)
  for index in 1..gaps.size { expect gaps[index].is_near(gaps[index - 1], 15.0 / 23.0) }
}
