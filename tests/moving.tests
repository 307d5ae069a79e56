// How far the output moves at once.
import smith { Controller, Reading, Settings, TestPlan }
import ./rig { Plant, Rig, Row, peak, worst_miss }
import ./stepping { are_close, findings, finish, finish_hold, heater, right, usual_test }

const gentle = Settings { ..right, largest_move: 2.0 }
const allowing = Settings { ..right, largest_move: 0.5, actuator_allowance: 2.0 }
const first = Reading { at: 0s, measured: 45.0, applied: 50.0 }

fn heat(edit rig: Rig, target: F64, time: Duration) -> ignorable List<Row> {
  rig.steer(target, time.seconds(), period: 5)
}

// Returns a heater at 45, whose controller has found the delay.
fn trained(settings: Settings) -> Rig {
  var rig = Rig.new(settings, heater)
  for (target, time) in [(50.0, 1h), (30.0, 1h), (45.0, 2h)] { heat(edit rig, target, time) }
  expect rig.controller.delay() == 48
  rig
}

test "the output goes one move toward a far target, however often it's asked for" {
  controller = Controller.new(gentle, first)
  for _ in 0..3 {
    expect controller.output(1000.0) == 52.0
    expect controller.output(-1000.0) == 48.0
    expect controller.output(45.0) == 50.0
  }
}

test "a smaller move is as it would be without the setting" {
  output = Controller.new(gentle, first).output(46.0)
  expect output == Controller.new(right, first).output(46.0) and output.is_near(50.148, 0.001)
}

test "a move stops at the output's limits" {
  (applied, target, limit) = each((99.0, 1000.0, 100.0), (1.0, -1000.0, 0.0))
  expect Controller.new(gentle, Reading { ..first, applied }).output(target) == limit
}

test "the trained heater climbs to a new target a move at a time, and doesn't overshoot" {
  var rig = trained(gentle)
  rows = heat(edit rig, 65.0, 3h)
  for index, output in [52.0, 54.0, 56.0, 58.0, 60.0] {
    expect rows[index].applied.is_near(output, 0.001)
  }

  expect peak(rows) <= 65.1
  expect worst_miss(rows[11m / 5s - 1..], 65.0) <= 0.5
}

// Gives the controller one reading whose measurement is 850, while the heater stays at rest.
fn misread(edit rig: Rig) {
  applied = rig.controller.output(45.0)
  var misled = copy rig.controller
  _ = rig.apply(applied, 5)
  misled.observe(Reading { at: 1s * rig.inputs.size, measured: 850.0, applied })
  rig.controller = misled
}

test "one wild measurement costs one move, and hardly stirs the heater" {
  var rig = trained(gentle), unlimited = trained(right)
  misread(edit rig)
  misread(edit unlimited)
  expect rig.controller.output(45.0).is_near(48.0, 0.001)
  expect unlimited.controller.output(45.0) == 0.0
  expect worst_miss(heat(edit rig, 45.0, 6h), 45.0) <= 0.2
}

test "a move counts from what was applied by hand, and doesn't grow with time" {
  var controller = Controller.new(gentle, first)
  controller.observe(Reading { at: 5s, measured: 45.0, applied: 20.0 })
  expect controller.output(45.0) == 22.0
  controller.observe(Reading { at: 65s, measured: none, applied: 20.0 })
  expect controller.output(45.0) == 22.0
}

test "what's made up is added after the move" {
  var controller = Controller.new(allowing, first)
  controller.observe(Reading { at: 5s, measured: 45.0, applied: 50.0, asked: 51.0 })
  expect controller.output(1000.0) == 51.5 and controller.output(-1000.0) == 50.5
}

test "a weak actuator still climbs, though it falls short by more than a move" {
  var rig = Rig.new(allowing, Plant { ..heater, actuator: :scales_by(0.98) })
  expect worst_miss(heat(edit rig, 55.0, 6h)[44m / 5s - 1..], 55.0) <= 0.1
}

test "the limits come first when an override is over a move outside them" {
  (applied, target, output) =
    each((140.0, -1000.0, 100.0), (101.0, -1000.0, 99.0), (-30.0, 1000.0, 0.0), (-1.0, 1000.0, 1.0))
  expect Controller.new(gentle, Reading { ..first, applied }).output(target) == output
}

test "a step test still asks only for its base and base plus step" {
  var rig = Rig.new(gentle, heater)
  rig.controller.start_test(usual_test)
  var outputs = finish(edit rig).map(row => row.applied)
  outputs.dedup()
  expect outputs == [50.0, 60.0, 50.0] and are_close(findings(rig), heater)
}

test "a test that gives up takes its whole step back at once, and then moves are limited again" {
  var rig = Rig.new(gentle, heater)
  rig.controller.start_test(TestPlan { ..usual_test, band: 3.0 })
  finish_hold(edit rig)
  finish_hold(edit rig)
  expect finish(edit rig).map(row => row.applied) == List.filled(64, 50.0)
  expect rig.controller.test_status() == :no_findings(:left_band)
  expect rig.controller.output(1000.0) == 52.0
}
