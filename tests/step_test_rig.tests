// Ways to run a step test on the heater, and to judge its findings.
import smith { Findings, Settings, TestPlan }
import ./rig { Plant, Rig, Row }

pub const usual_test = TestPlan { step: 10.0, band: 8.0, time_limit: 3h }

// Runs the test that's under way to its end, with a measurement each `gap` ticks.
pub fn finish(edit rig: Rig, gap: Int = 1) -> ignorable List<Row> {
  var rows = List<Row>()
  while rig.controller.test_status() is :running {
    rows.push(rig.apply(rig.controller.output(45.0), is_measured: (rows.size + 1) % gap == 0))
  }

  rows
}

// Returns a rig whose usual test has ended.
pub fn tested(settings: Settings, plant: Plant, gap: Int = 1, seed: Int = 1) -> Rig {
  var rig = Rig.new(settings, plant, seed)
  rig.controller.start_test(usual_test)
  finish(edit rig, gap)
  rig
}

// Runs the test that's under way until it asks for another output.
pub fn finish_hold(edit rig: Rig) {
  held = rig.controller.output(45.0)
  while rig.controller.output(45.0) == held {
    expect rig.controller.test_status() is :running
    rig.apply(held)
  }
}

pub fn findings(rig: Rig) -> Findings {
  :found(found) = rig.controller.test_status() else panic("{rig.controller.test_status()}")
  found
}

pub fn are_close(found: Findings, plant: Plant) -> Bool { are_within(found, plant, 0.02, 0.1, 1) }

pub fn are_fair(found: Findings, plant: Plant) -> Bool { are_within(found, plant, 0.05, 0.25, 3) }

fn are_within(found: Findings, plant: Plant, gain: F64, lag: F64, ticks: Int) -> Bool {
  real_lag = plant.lag.float_seconds()
  found.gain.is_near(plant.gain, gain * plant.gain.abs())
    and found.time_constant.float_seconds().is_near(real_lag, lag * real_lag)
    and (5s * found.delay - plant.delay).abs() <= 5s * ticks
}
