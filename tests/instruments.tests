// What a faulty clock, sensor or power meter does. README.md lists these as limits.
import smith { BadInput, Reading, Settings }
import ./heater { heater, right, trained }
import ./rig { Rig, peak, worst_miss }
import ./step_test_rig { usual_test }

test "one reading that's dated far ahead gets the true ones refused, and freezes the output" {
  var rig = trained(right, heater)
  rig.steer(65.0, 1m)
  misdated = rig.run(rig.controller.output(65.0))
  rig.report(Reading { ..misdated, at: misdated.at + 24h })
  for _ in 0..1h / 5s {
    reading = rig.run(rig.controller.output(65.0))
    expect rig.report(reading) fails BadInput.at
    expect rig.controller.output(65.0).is_near(99.81, 0.01)
  }
}

test "a frozen sensor drives the output to its limit, and leaves no caution" {
  var rig = trained(right, heater)
  for tick in 1..=8h / 5s {
    reading = rig.run(rig.controller.output(45.0))
    expect rig.report(Reading { ..reading, measured: 44.0 }).delay == 48
    if 5s * tick >= 5h { expect rig.controller.output(45.0) == 100.0 }
  }

  expect rig.controller.caution() < 0.01
}

// A largest move, the next output and the heater's peak.
const after_wild_applied: List<(F64?, F64, F64)> = [(none, 54.0, 46.63), (2.0, 100.0, 59.19)]

test "one wild applied output is believed, and wears off within half an hour" {
  (largest_move, next, highest) = each(after_wild_applied)
  var rig = trained(Settings { ..right, largest_move }, heater)
  reading = rig.run(50.0)
  rig.report(Reading { ..reading, applied: 200.0, asked: none })
  expect rig.controller.output(45.0).is_near(next, 0.01)

  rows = rig.steer(45.0, 6h)
  expect peak(rows).is_near(highest, 0.01)
  expect worst_miss(rows[30m / 5s - 1..], 45.0) <= 0.5
}

// Returns a heater that was tested with a sensor that only has a new value at each whole minute.
// The other readings repeat that value, or else have no measurement.
fn tested_with_slow_sensor(repeats: Bool) -> Rig {
  var rig = Rig.new(right, heater), shown: F64? = 45.0
  rig.controller.start_test(usual_test)
  while rig.controller.test_status() is :running {
    reading = rig.run(rig.controller.output(45.0))
    is_new = reading.at.seconds() % 60 == 0
    if is_new { shown = reading.measured }
    rig.report(Reading { ..reading, measured: if is_new or repeats { shown } else { none } })
  }

  rig
}

test "a step test blames the process for a sensor that repeats an old value" {
  expect tested_with_slow_sensor(repeats: true).controller.test_status() == :no_findings(:poor_fit)
}

test "a step test has findings if those readings have no measurement instead" {
  expect tested_with_slow_sensor(repeats: false).controller.test_status() is :found(found)
    and found.gain.is_near(0.6, 0.01)
    and 59s <= found.time_constant <= 61s
    and found.delay == 48
}
