// How a step test starts, runs and gives up.
import smith { BadTest, Controller, NoFindings, Reading, Settings, TestPlan }
import ./heater { guessed, heater, with_gain }
import ./rig { Plant, Rig }
import ./step_test_rig { are_close, findings, finish, finish_hold, tested, usual_test }

fn started(plan: TestPlan = usual_test, plant: Plant = heater) -> Rig {
  var rig = Rig.new(guessed, plant)
  rig.controller.start_test(plan)
  rig
}

test "the usual test asks for 50, 60 and 50, and has close findings within 90 minutes" {
  var rig = started()
  var outputs = finish(edit rig).map(row => row.applied)
  expect 5s * outputs.size <= 90m
  outputs.dedup()
  expect outputs == [50.0, 60.0, 50.0]
  expect are_close(findings(rig), heater)
}

test "a test ignores the target, but still refuses an unusable one" {
  expect started().controller.output(each(-1e18, 0.0, 90.0)) == 50.0
  expect started().controller.output(F64.nan()) fails :target
}

test "the actuator is made up for during a test" {
  settings = Settings { ..guessed, actuator_allowance: 10.0 }
  var rig = Rig.new(settings, Plant { ..heater, actuator: :scales_by(0.9) })
  rig.controller.start_test(TestPlan { ..usual_test, step: 5.0 })
  rows = finish(edit rig)
  expect rows[100].applied.is_near(50.0, 1e-9) and rows[300].applied.is_near(55.0, 1e-9)
  expect are_close(findings(rig), heater)
}

const refused: List<(TestPlan, BadTest)> = [
  (TestPlan { ..usual_test, step: 4.0 }, :small_step),
  (TestPlan { ..usual_test, step: -4.0 }, :small_step),
  (TestPlan { ..usual_test, step: 51.0 }, :output_range),
  (TestPlan { ..usual_test, step: -51.0 }, :output_range),
  (TestPlan { ..usual_test, step: F64.nan() }, :step),
  (TestPlan { ..usual_test, band: 0.0 }, :band),
  (TestPlan { ..usual_test, band: F64.nan() }, :band),
  (TestPlan { ..usual_test, band: F64.infinity() }, :band),
  (TestPlan { ..usual_test, time_limit: 0s }, :time_limit),
]

test "a start that's refused changes nothing, not even the last findings" {
  var rig = each(Rig.new(guessed, heater), tested(guessed, heater))
  before = rig.controller
  for (plan, reason) in refused {
    expect rig.controller.start_test(plan) fails refusal and refusal == reason
    expect rig.controller.test_status() == before.test_status()
    expect rig.controller.output(50.0) == before.output(50.0)
  }

  if before.test_status() is :found(_) { rig.controller.accept_findings() }
}

test "a base outside the limits is refused, though the step would bring it inside" {
  var rig = Rig.new(guessed, Plant { ..heater, running_at: -1.0 })
  expect rig.controller.start_test(usual_test) fails :output_range
  expect rig.controller.test_status() is :never_run
}

test "steps of 5 and 50 do start" {
  plan = TestPlan { ..usual_test, step: each(5.0, 50.0, -5.0, -50.0) }
  expect started(plan).controller.test_status() is :running
}

test "a second start is refused, and the first test goes on" {
  var rig = started()
  finish_hold(edit rig)
  var untroubled = copy rig
  expect rig.controller.start_test(TestPlan { ..usual_test, step: -10.0 }) fails :running
  expect finish(edit rig) == finish(edit untroubled)
}

test "a test that leaves its band takes its step back, and holds the base for a horizon" {
  var rig = started(plant: with_gain(1.8))
  finish_hold(edit rig)
  rows = finish(edit rig)
  expect rows[55].value.is_near(53.76, 0.005)
  expect rows.map(row => row.applied) == List.filled(56, 60.0) + List.filled(62, 50.0)
  expect rig.controller.test_status() == :no_findings(:left_band)
  expect rig.controller.accept_findings() fails :no_findings
}

test "a test whose step is off ends at once at its time limit" {
  var rig = started(TestPlan { ..usual_test, time_limit: 5m })
  expect finish(edit rig).size == 60
  expect rig.controller.test_status() == :no_findings(:out_of_time)
}

test "the time limit outranks the last rest" {
  var whole = started()
  var rig = started(TestPlan { ..usual_test, time_limit: 5s * finish(edit whole).size })
  finish(edit rig)
  expect rig.controller.test_status() == :no_findings(:out_of_time)
}

test "a cancel ends a test at once, unless its step is on" {
  (holds, left) = each((0, 0), (1, 62), (2, 0))
  var rig = started()
  for _ in 0..holds { finish_hold(edit rig) }
  rig.steer(45.0, 100s)
  for _ in 0..each(1, 2) { rig.controller.cancel_test() }
  expect finish(edit rig).map(row => row.applied) == List.filled(left, 50.0)
  expect rig.controller.test_status() == :no_findings(:canceled)
}

test "a cancel after a test leaves its findings" {
  var rig = tested(guessed, heater)
  rig.controller.cancel_test()
  expect are_close(findings(rig), heater)
}

test "a test gives up at the 63rd reading after a measurement, even if that one has its own" {
  var rig = started()
  expect finish(edit rig, gap: each(63, 1000)).size == 63
  expect rig.controller.test_status() == :no_findings(:no_measurement)
}

test "a silence from before the start counts" {
  var rig = Rig.new(guessed, heater)
  rig.apply(50.0, 5s * 60, is_measured: false)
  rig.controller.start_test(usual_test)
  expect finish(edit rig, gap: 1000).size == 3
}

test "however a test ends, the controller is as if its outputs had been applied by hand" {
  ending: NoFindings? = each(none, :canceled, :left_band, :out_of_time, :no_measurement)
  var rig = started(TestPlan {
    step: 10.0,
    band: if ending == :left_band { 3.0 } else { 8.0 },
    time_limit: if ending == :out_of_time { 5m } else { 3h },
  })

  var twin = Controller.new(guessed, Reading { at: 0s, measured: 45.0, applied: 50.0 })
  for tick in 1..=1000 {
    if ending == :canceled and tick == 270 { rig.controller.cancel_test() }
    is_measured = not (ending == :no_measurement and 270 <= tick < 350)
    row = rig.apply(rig.controller.output(47.0), is_measured: is_measured)
    measured = if is_measured { some(row.value) } else { none }
    twin.observe(Reading { at: 5s * tick, measured, applied: row.applied })

    expect rig.controller.predicted() == twin.predicted() and rig.controller.delay() == twin.delay()
    expect rig.controller.caution() == twin.caution()
    expect rig.controller.test_status() is :running
      or rig.controller.output(47.0) == twin.output(47.0)
  }

  status = rig.controller.test_status()
  expect if ending is some(reason) { status == :no_findings(reason) } else { status is :found(_) }
}

test "the band lies on each side of the latest measurement, and includes its edges" {
  side = each(1.0, -1.0)
  var controller = Controller.new(guessed, Reading { at: 0s, measured: 0.0, applied: 0.0 })
  controller.observe(Reading { at: 5s, measured: 45.0, applied: 20.0 })
  controller.observe(Reading { at: 10s, measured: none, applied: 50.0 })
  controller.start_test(usual_test)
  controller.observe(Reading { at: 15s, measured: 45.0 + side * 8.0, applied: 70.0 })
  expect controller.test_status() is :running and controller.output(0.0) == 50.0
  controller.observe(Reading { at: 4h, measured: 45.0 + side * 8.01, applied: 50.0 })
  expect controller.test_status() == :no_findings(:left_band)
}
