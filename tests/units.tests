// These show that nothing depends on the units or the origin of time, outputs or measurements, by
// giving a twin the same readings in other ones.
import smith { Controller, Reading, Settings, TestPlan }
import ./rig { Plant, Rig, usual }

// What one of the rig's seconds, outputs and measurements is worth, and where each starts from.
data Units {
  second: Duration = 1s,
  start: Duration = 0s,
  output: F64 = 1.0,
  output_zero: F64 = 0.0,
  measure: F64 = 1.0,
  measure_zero: F64 = 0.0,
}

const other_units: List<Units> = [
  Units { second: 1ms },
  Units { second: 1h },
  Units { start: 24h * 20_000 },
  Units { start: -24h },
  Units { output: 1e-6 },
  Units { output: 1e6 },
  Units { output_zero: -250.0 },
  Units { measure: 1e-6 },
  Units { measure: -1e6 },
  Units { measure_zero: 273.15 },
]

fn Units.settings(self, settings: Settings) -> Settings {
  Settings {
    ..settings,
    tick: @second * settings.tick.seconds(),
    gain: settings.gain * @measure / @output,
    time_constant: @second * settings.time_constant.seconds(),
    min_output: @output_zero + @output * settings.min_output,
    max_output: @output_zero + @output * settings.max_output,
  }
}

fn Units.reading(self, seconds: Int, measured: F64, applied: F64) -> Reading {
  Reading {
    at: @start + @second * seconds,
    measured: @measure_zero + @measure * measured,
    applied: @output_zero + @output * applied,
  }
}

test "it steers, learns and softens the same way in any units, and from any origin" {
  units = each(other_units)
  var rig = Rig.new(usual, Plant { delay: 10s, gain: 0.6 })
  var twin = Controller.new(units.settings(usual), units.reading(0, 20.0, 0.0))

  // The real delay changes with each target. A slight load moves the very first reading, so that
  // its time matters, and a larger one comes with the last target.
  for (target, delay, load) in [(45.0, 10, 0.2), (30.0, 35, 0.0), (50.0, 18, -5.0)] {
    rig.plant = Plant { ..rig.plant, delay: 1s * delay, load }
    for _ in 0..600 {
      output = rig.controller.output(target)
      converted = twin.output(units.measure_zero + units.measure * target)
      expect ((converted - units.output_zero) / units.output).is_near(output, 1e-6)

      row = rig.apply(output)
      twin.observe(units.reading(rig.now.seconds(), row.value, row.applied))
      expect twin.delay() == row.delay
      expect twin.caution().is_near(rig.controller.caution(), 1e-6)
    }

    expect twin.delay() == delay
  }
}

test "a step test finds the same in any units, and from any origin" {
  units = each(other_units)
  var rig = Rig.new(usual, Plant { delay: 10s, gain: 0.6, lag: 30s })
  var twin = Controller.new(units.settings(usual), units.reading(0, 20.0, 0.0))
  rig.controller.start_test(TestPlan { step: 10.0, band: 8.0, time_limit: 1h })
  twin.start_test(TestPlan {
    step: 10.0 * units.output,
    band: 8.0 * units.measure.abs(),
    time_limit: units.second * 3600,
  })

  while rig.controller.test_status() is :running {
    expect twin.test_status() is :running
    row = rig.apply(rig.controller.output(20.0))
    twin.observe(units.reading(rig.now.seconds(), row.value, row.applied))
  }

  :found(found) = twin.test_status() else panic("no findings")
  expect (found.gain * units.output / units.measure).is_near(0.6, 1e-4)
  expect (found.time_constant.float_seconds() / units.second.float_seconds()).is_near(30.0, 0.03)
  expect found.delay == 10
}
