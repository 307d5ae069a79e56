// What accepting a step test's findings does.
import smith { Reading, Settings, TestPlan }
import ./heater { guessed, heater, right, trained }
import ./rig { Rig, peak, worst_miss }
import ./step_test_rig { are_close, findings, finish, tested, usual_test }

// Returns the guessed heater, half an hour after its findings were accepted.
fn retuned() -> Rig {
  var rig = tested(guessed, heater)
  rig.controller.accept_findings()
  rig.steer(45.0, 30m)
  rig
}

test "with its findings accepted, the guessed heater reaches a new target in minutes" {
  var rig = retuned()
  expect rig.controller.caution() < 0.05
  rows = rig.steer(55.0, 3h)
  expect peak(rows) <= 55.5
  expect worst_miss(rows[11m / 5s - 1..], 55.0) <= 0.5
}

test "findings can be accepted hours later, while the heater is moving, but only once" {
  var rig = tested(guessed, heater)
  rig.steer(45.0, 2h)
  rig.steer(55.0, 5m)
  before = rig.controller
  rig.controller.accept_findings()
  expect rig.controller.output(55.0) == before.output(55.0)
  expect rig.controller.predicted() == before.predicted()
  expect rig.controller.test_status() == before.test_status()

  rig.steer(55.0, 1h)
  expect worst_miss(rig.steer(55.0, 6h), 55.0) <= 0.1
  expect rig.controller.accept_findings() fails :already_accepted
}

test "there's nothing to accept before a test, or once another has started" {
  var untested = Rig.new(guessed, heater)
  expect untested.controller.accept_findings() fails :no_findings

  var rig = tested(guessed, heater)
  rig.controller.start_test(usual_test)
  expect rig.controller.accept_findings() fails :no_findings
  rig.controller.cancel_test()
  expect rig.controller.accept_findings() fails :no_findings
}

test "a test wins back the trust that a swing cost" {
  var rig = trained(right, heater)
  rig.plant.gain = 1.8
  rig.steer(45.0, 24h)
  expect rig.controller.caution() > 0.999 and rig.value.is_near(45.0, 0.01)

  rig.controller.start_test(TestPlan { step: 5.0, band: 12.0, time_limit: 3h })
  finish(edit rig)
  expect are_close(findings(rig), rig.plant)
  rig.controller.accept_findings()
  rig.steer(45.0, 1h)
  expect rig.controller.caution() < 0.05
  expect worst_miss(rig.steer(45.0, 24h), 45.0) <= 0.1
}

test "after accepting, it still learns the delay" {
  var rig = retuned()
  rig.plant.delay = 5s * 30
  rig.steer(55.0, 2h)
  expect rig.controller.delay() == 30
}

test "after accepting, it still turns cautious if the model goes wrong" {
  var rig = retuned()
  rig.plant.gain = 1.8
  rig.steer(45.0, 12h)
  expect rig.controller.caution() > 0.99
  expect worst_miss(rig.steer(45.0, 12h), 45.0) <= 0.1
}

test "once the fade is over, it steers like a controller that was declared with the findings" {
  response_time: Duration? = each(none, 3m)
  settings = Settings { ..guessed, time_constant: 5m, response_time, revealing_change: 7.0 }
  var rig = tested(settings, heater)
  found = findings(rig)
  declared = Settings {
    ..settings,
    gain: found.gain,
    time_constant: found.time_constant,
    initial_delay: found.delay,
  }

  var twin = tested(declared, heater)
  rig.controller.accept_findings()
  rig.steer(45.0, 3h)
  twin.steer(45.0, 3h)

  // A new delay is learned at the pace of the horizon.
  rig.plant.delay = 5s * 40
  twin.plant.delay = 5s * 40
  expected = twin.steer(50.0, 1h)
  for index, row in rig.steer(50.0, 1h) {
    expect row.applied.is_near(expected[index].applied, 1e-4) and row.delay == expected[index].delay
  }

  expect rig.controller.delay() == 40
}

test "the new model knows what's on its way, even if it's accepted while the sensor is silent" {
  var rig = tested(guessed, heater)
  rig.hold(70.0, each(20s, 200s, 260s), period: 1s)
  for _ in 0..each(0, 15) { rig.apply(70.0, is_measured: false) }
  rig.controller.accept_findings()

  // From the end of the silence, caution falls for a horizon of 320 s with no misfit to hold it up.
  rig.hold(70.0, 1s, period: 1s)
  level = rig.controller.caution()
  rig.hold(70.0, 160s, period: 1s)
  predicted = rig.controller.predicted()
  rig.hold(70.0, 160s, period: 1s)
  expect rig.controller.caution().is_near(0.368 * level, 0.002)
  rig.hold(70.0, 80s, period: 1s)
  expect rig.value.is_near(predicted, 0.02)
}

test "findings fade in over half a horizon, and at least ten measurements" {
  (gap, steps) = each((1, 32.0), (2, 16.0), (12, 10.0))

  // By hand, the two models disagree about what's on its way for as long as the output rises.
  var rig = tested(Settings { ..guessed, min_delay: 48, initial_delay: 48 }, heater)
  var before = copy rig.controller, after = copy rig.controller
  after.accept_findings()
  var measurements = 0
  for tick in 1..=400 {
    is_measured = tick % gap == 0
    row = rig.apply(50.0 + 0.1 * F64(tick), is_measured: is_measured)
    measured = if is_measured { some(row.value) } else { none }
    reading = Reading { at: rig.now, measured, applied: row.applied }
    before.observe(reading)
    after.observe(reading)
    if tick == 200 { rig.controller.accept_findings() }
    if tick <= 200 { continue }

    if is_measured { measurements += 1 }
    share =
      (rig.controller.predicted() - before.predicted()) / (after.predicted() - before.predicted())
    expect share.is_near(min(1.0, F64(measurements) / steps), 1e-3)
  }
}

test "no reading of the fade moves the output by more than a little of its effect" {
  var rig = tested(guessed, heater), twin = copy rig
  rig.controller.accept_findings()
  var gaps: List<F64> = [0.0]
  for _ in 0..40 {
    rig.apply(50.0)
    twin.apply(50.0)
    gaps.push(rig.controller.output(55.0) - twin.controller.output(55.0))
  }

  expect gaps[40] > 1.0
  for index in 1..gaps.size { expect gaps[index].is_near(gaps[index - 1], 0.1 * gaps[40]) }
}

test "a test that starts during a fade leaves it alone, and has findings of its own" {
  var rig = tested(guessed, heater)
  rig.controller.accept_findings()
  var twin = copy rig
  rig.controller.start_test(usual_test)
  for row in rig.steer(55.0, 1m) { twin.apply(row.applied) }
  rig.controller.cancel_test()
  expect rig.controller.output(55.0) == twin.controller.output(55.0)

  rig.controller.start_test(usual_test)
  finish(edit rig)
  expect are_close(findings(rig), heater)
  rig.controller.accept_findings()
}

test "a test's first hold waits for a fade to end" {
  var waiting = tested(right, heater), prompt = copy waiting
  waiting.controller.accept_findings()
  waiting.controller.start_test(usual_test)
  prompt.controller.start_test(usual_test)
  expect finish(edit prompt, gap: 30).find_where(row => row.applied == 60.0) == 9 * 30

  // Ten tenths round to just under 1, so the hold counts from the eleventh measurement.
  expect finish(edit waiting, gap: 30).find_where(row => row.applied == 60.0) == 19 * 30
}

test "accepting clears a swing that's still being counted" {
  var rig = retuned()
  rig.plant.gain = 1.8
  for _ in 0..12 {
    rig.plant.load = if rig.plant.load == 0.0 { 5.0 } else { 0.0 }
    rig.hold(20.0, 900s, period: 1s)
  }

  rig.controller.start_test(TestPlan { step: 5.0, band: 20.0, time_limit: 3h })
  finish(edit rig)
  rig.controller.accept_findings()

  // One more restless stretch would otherwise bring lasting caution straight back.
  rig.plant.load = 5.0
  rig.steer(51.0, 5m)
  rig.plant.load = 0.0
  rig.steer(51.0, 4h)
  expect rig.controller.caution() < 0.05
}
