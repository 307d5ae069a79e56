// What an adoption does to the prediction and the output, for the whole of its fade.
import smith { Reading, Settings }
import ./rig { Plant, Rig, usual }

// The limits are wide, since an output that was held at one of them would hide a jolt.
const roomy = Settings { ..usual, min_output: -1000.0, max_output: 1000.0, revealing_change: 5.0 }

// One reading, beside a twin that got the same readings and never left the old delay of 40 ticks.
// `share` is how far the prediction has gone from that twin's toward the new delay's.
data Compared { share: F64, output_gap: F64 }

// Steers toward a target that keeps rising, so that much is still on its way when the real delay is
// adopted. Returns the readings from the adoption on.
fn after_adopting(delay: Int, period: Int = 1) -> List<Compared> {
  plant = Plant { delay: 1s * delay, ceiling: 1000.0 }
  var rig = Rig.new(Settings { ..roomy, initial_delay: 40 }, plant)
  var before = Rig.new(Settings { ..roomy, min_delay: 40, initial_delay: 40 }, plant)
  var after =
    Rig.new(Settings { ..roomy, min_delay: delay, max_delay: delay, initial_delay: delay }, plant)

  var rows = List<Compared>()
  for second in 0..150 by period {
    target = 60.0 + 0.2 * F64(second)
    applied = rig.apply(rig.controller.output(target), 1s * period).applied
    before.apply(applied, 1s * period)
    after.apply(applied, 1s * period)
    if rig.controller.delay() == 40 { continue }

    start = before.controller.predicted()
    rows.push(Compared {
      share: (rig.controller.predicted() - start) / (after.controller.predicted() - start),
      output_gap: rig.controller.output(target) - before.controller.output(target),
    })
  }

  rows
}

test "a fade takes half a horizon, and at least ten measurements" {
  // The horizon is 46 s.
  (period, steps) = each((1, 23.0), (2, 11.5), (3, 10.0), (6, 10.0))
  rows = after_adopting(3, period)
  expect F64(rows.size) > steps
  for index, row in rows { expect row.share.is_near(min(1.0, F64(index) / steps), 1e-9) }
}

test "while it steers, no reading of a fade moves the output by more than a little of its effect" {
  rows = after_adopting(each(3, 12), period: each(1, 2))
  effect = rows.first_items(30).map(row => row.output_gap.abs()).max() else panic("no adoption")
  expect effect > 1.0

  var previous = 0.0
  for row in rows.first_items(30) {
    expect row.output_gap.is_near(previous, 0.1 * effect)
    previous = row.output_gap
  }
}

test "a fade waits while the sensor is silent" {
  settings = Settings { ..usual, initial_delay: 40 }
  var rig = Rig.new(settings, Plant { delay: 3s })
  var before = Rig.new(Settings { ..settings, min_delay: 40 }, rig.plant)
  while rig.controller.delay() == 40 and rig.now < 100s {
    rig.hold(30.0, 1s)
    before.hold(30.0, 1s)
  }

  expect rig.controller.delay() == 3
  for second in 1..=50 {
    silent = Reading { at: rig.now + 1s * second, measured: none, applied: 60.0 }
    rig.controller.observe(silent)
    before.controller.observe(silent)
    expect rig.controller.output(60.0) == before.controller.output(60.0)
  }
}
