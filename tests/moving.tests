// How far the output moves at once.
import smith { Controller, Reading, Settings, TestPlan }
import ./heater { guessed, heater, right, trained, with_gain }
import ./rig { Plant, Rig, peak, usual, worst_miss }
import ./step_test_rig { are_close, findings, finish, finish_hold, tested, usual_test }

const gentle = Settings { ..right, largest_move: 2.0 }
const allowing = Settings { ..right, largest_move: 0.5, actuator_allowance: 2.0 }
const first = Reading { at: 0s, measured: 45.0, applied: 50.0 }

// Returns a heater at 45, whose controller has found the delay.
fn with_delay_found(settings: Settings) -> Rig {
  rig = trained(settings, heater)
  expect rig.controller.delay() == 48
  rig
}

test "the output goes one move toward a far target, however often it's asked for" {
  controller = Controller.new(gentle, first)
  for _ in 0..3 {
    expect controller.output(1000.0) == 52.0
    expect controller.output(-1000.0) == 48.0
    expect controller.output(45.0) == 50.0
  }
}

test "a smaller move is as it would be without the setting" {
  output = Controller.new(gentle, first).output(46.0)
  expect output == Controller.new(right, first).output(46.0) and output.is_near(50.148, 0.001)
}

test "a move stops at the output's limits" {
  (applied, target, limit) = each((99.0, 1000.0, 100.0), (1.0, -1000.0, 0.0))
  expect Controller.new(gentle, Reading { ..first, applied }).output(target) == limit
}

test "the trained heater climbs to a new target a move at a time, and doesn't overshoot" {
  var rig = with_delay_found(gentle)
  rows = rig.steer(65.0, 3h)
  for index, output in [52.0, 54.0, 56.0, 58.0, 60.0] {
    expect rows[index].applied.is_near(output, 0.001)
  }

  expect peak(rows) <= 65.1
  expect worst_miss(rows[11m / 5s - 1..], 65.0) <= 0.5
}

// Gives the controller one reading whose measurement is 850, while the heater stays at rest.
fn misread(edit rig: Rig) {
  reading = rig.run(rig.controller.output(45.0))
  rig.report(Reading { ..reading, measured: 850.0, asked: none })
}

test "one wild measurement costs one move, and hardly stirs the heater" {
  var rig = with_delay_found(gentle), unlimited = with_delay_found(right)
  misread(edit rig)
  misread(edit unlimited)
  expect rig.controller.output(45.0).is_near(48.0, 0.001)
  expect unlimited.controller.output(45.0) == 0.0
  expect worst_miss(rig.steer(45.0, 6h), 45.0) <= 0.2
}

test "a move counts from what was applied by hand, and doesn't grow with time" {
  var controller = Controller.new(gentle, first)
  controller.observe(Reading { at: 5s, measured: 45.0, applied: 20.0 })
  expect controller.output(45.0) == 22.0
  controller.observe(Reading { at: 65s, measured: none, applied: 20.0 })
  expect controller.output(45.0) == 22.0
}

test "what's made up is added after the move" {
  var controller = Controller.new(allowing, first)
  controller.observe(Reading { at: 5s, measured: 45.0, applied: 50.0, asked: 51.0 })
  expect controller.output(1000.0) == 51.5 and controller.output(-1000.0) == 50.5
}

test "a weak actuator still climbs, though it falls short by more than a move" {
  var rig = Rig.new(allowing, Plant { ..heater, actuator: :scales_by(0.98) })
  expect worst_miss(rig.steer(55.0, 6h)[44m / 5s - 1..], 55.0) <= 0.1
}

test "the limits come first when an override is over a move outside them" {
  (applied, target, output) =
    each((140.0, -1000.0, 100.0), (101.0, -1000.0, 99.0), (-30.0, 1000.0, 0.0), (-1.0, 1000.0, 1.0))
  expect Controller.new(gentle, Reading { ..first, applied }).output(target) == output
}

test "a step test still asks only for its base and base plus step" {
  var rig = Rig.new(gentle, heater)
  rig.controller.start_test(usual_test)
  var outputs = finish(edit rig).map(row => row.applied)
  outputs.dedup()
  expect outputs == [50.0, 60.0, 50.0] and are_close(findings(rig), heater)
}

test "a test that gives up takes its whole step back at once, and then moves are limited again" {
  var rig = Rig.new(gentle, heater)
  rig.controller.start_test(TestPlan { ..usual_test, band: 3.0 })
  finish_hold(edit rig)
  finish_hold(edit rig)
  expect finish(edit rig).map(row => row.applied) == List.filled(64, 50.0)
  expect rig.controller.test_status() == :no_findings(:left_band)
  expect rig.controller.output(1000.0) == 52.0
}

test "accepted findings fade in a move at a time, with no jolt" {
  var rig = tested(Settings { ..guessed, largest_move: 2.0 }, heater)
  rig.steer(65.0, 10s)
  before = rig.controller.output(65.0)
  rig.controller.accept_findings()
  expect rig.controller.output(65.0) == before

  rows = rig.steer(1000.0, 100s)
  for index in 1..rows.size { expect rows[index].applied == rows[index - 1].applied + 2.0 }
}

type Halves = u8 where it > 0

data Report { wait: Halves, measured: i8?, applied: i8, asked: i8?, target: i8 }

test "whatever is reported, a largest move only holds the output back" (
  halves: Halves,
  allowance: u8,
  reports: List<Report>,
) {
  move = F64(halves) / 2.0
  var free = Controller.new(right, first), now = 0s
  var misses = List<F64>(), at_limit: F64? = none
  var limited = Controller.new(
    Settings { ..right, largest_move: move, actuator_allowance: F64(allowance) },
    first,
  )
  for report in reports {
    now += 500ms * Int(report.wait)
    (applied, asked) = (F64(report.applied), report.asked.map(output => F64(output)))
    reading = Reading {
      at: now,
      measured: report.measured.map(value => F64(value)),
      applied,
      asked,
    }

    free.observe(reading)
    limited.observe(reading)

    wanted = free.output(F64(report.target))
    is_near = (wanted - applied).abs() <= move
    moved = if is_near {
      wanted
    } else if wanted > applied {
      applied + move
    } else {
      applied - move
    }

    make_up = ((asked else applied) - applied).clamp(-F64(allowance), F64(allowance))
    misses.push(make_up)

    // Earlier misses can be made up too, from a reading at a limit until the actuator moves.
    is_at_limit = asked is some(output)
      and (at_limit == applied or [output, applied].any(it => not (0.0 < it < 100.0)))
    at_limit = if is_at_limit { applied } else { none }
    counted = misses.last_items(if is_at_limit { misses.size } else { 1 })
    expected = counted.map(miss => (moved.clamp(0.0, 100.0) + miss).clamp(0.0, 100.0))
    given = limited.output(F64(report.target))
    expect expected.any(low => low - 1e-12 <= given) and expected.any(high => given <= high + 1e-12)
    expect limited.predicted() == free.predicted() and limited.caution() == free.caution()
  }
}

type Tenths = Int where 1 <= it <= 100
type Target = Int where 25 <= it <= 65

test "with the right model, it settles whatever the largest move" (
  tenths: Tenths,
  lag: u8,
  target: Target,
) {
  settings = Settings { ..usual, time_constant: 1s * Int(lag), largest_move: F64(tenths) / 10.0 }
  var rig = Rig.new(settings, Plant { lag: settings.time_constant })
  rig.steer(F64(target), 4000s)
  expect worst_miss(rig.steer(F64(target), 500s), F64(target)) <= 0.01
}

test "too small a move reaches the target, but never reveals the delay" {
  var rig = Rig.new(Settings { ..right, largest_move: 0.02 }, heater)
  expect rig.steer(55.0, 6h).all(row => row.delay == 36)
  expect rig.value.is_near(55.0, 0.01)
}

test "with no allowance, an actuator that falls short by more than a move drifts away" {
  settings = Settings { ..allowing, actuator_allowance: 0.0 }
  var rig = Rig.new(settings, Plant { ..heater, actuator: :scales_by(0.98) })
  rig.steer(55.0, 3h)
  expect rig.value.is_near(29.7, 0.01)
}

test "an actuator that rounds reaches its target with a largest move of its step" {
  (step, target) = (each(1.0, 5.0), each(31.0, 50.0))
  settings = Settings { ..right, largest_move: step, actuator_allowance: step / 2.0 }
  var rig = Rig.new(settings, Plant { ..heater, actuator: :rounds_to(step) })
  rig.steer(target, 5h)
  expect worst_miss(rig.steer(target, 1h), target) <= 0.3
}

test "a cooler is measured, and then goes to a new target a move at a time" {
  var rig = tested(Settings { ..guessed, gain: -1.5, largest_move: 2.0 }, with_gain(-0.6))
  expect findings(rig).gain.is_near(-0.6, 0.01) and findings(rig).delay == 48
  rig.controller.accept_findings()
  rig.steer(45.0, 30m)

  rows = rig.steer(35.0, 6h)
  for index, output in [52.0, 54.0, 56.0, 58.0] { expect rows[index].applied.is_near(output, 0.01) }
  expect rows.all(row => row.value >= 34.9)
  expect worst_miss(rows[10m / 5s - 1..], 35.0) <= 0.5
}
