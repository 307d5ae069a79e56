// How the loop behaves when the actuator doesn't give just what it's asked for.
import smith { Controller, Reading, Settings }
import ./heater { cold_heater, right, trusted_heater }
import ./rig { Actuator, Plant, Rig, mean, peak, usual, worst_miss }

test "a quick process reaches its target with an inexact actuator" {
  actuator: Actuator = each(:rounds_to(1.0), :scales_by(0.98), :adds(-1.0))
  settings = Settings {
    ..usual,
    time_constant: 0s,
    min_delay: 0,
    initial_delay: none,
    actuator_allowance: 2.0,
  }

  var rig = Rig.new(settings, Plant { lag: 0s, actuator })
  rig.steer(35.0, 3000s)
  expect mean(rig.steer(35.0, 1000s)).is_near(35.0, 0.05)
}

test "an actuator with whole steps comes to rest on a target that one of them gives" {
  lag = each(0, 2, 20)
  settings = Settings { ..usual, time_constant: 1s * lag, actuator_allowance: 0.5 }
  var rig = Rig.new(settings, Plant { lag: 1s * lag, actuator: :rounds_to(1.0) })
  rig.steer(35.0, 1000s)
  expect rig.value.is_near(35.0, 0.01)
}

type Step = Int where 1 <= it <= 5
type Bias = Int where -10 <= it <= 10
type Period = Int where 1 <= it <= 10
type Target = Int where 30 <= it <= 60

test "it reaches the target with any actuator that's within the allowance" (
  lag: u8,
  period: Period,
  target: Target,
  step: Step,
  bias: Bias,
) {
  allowed: List<(Actuator, F64)> = [
    (:rounds_to(F64(step)), F64(step) / 2.0),
    (:scales_by(1.0 + F64(bias) / 100.0), F64(bias.abs())),
    (:adds(F64(bias)), F64(bias.abs())),
  ]

  for (actuator, actuator_allowance) in allowed {
    settings = Settings { ..usual, time_constant: 1s * Int(lag), actuator_allowance }
    var rig = Rig.new(settings, Plant { lag: settings.time_constant, actuator })
    rig.steer(F64(target), 3000s, 1s * period)
    expect mean(rig.steer(F64(target), 6000s, 1s * period)).is_near(F64(target), 0.05)
  }
}

test "with uneven readings, a bias is still canceled, and rounding misses by under a step" (
  lag: u8,
  target: Target,
  gaps: [Period; 2],
) {
  settings = Settings { ..usual, time_constant: 1s * Int(lag), actuator_allowance: 10.0 }
  var biased = Rig.new(settings, Plant { lag: settings.time_constant, actuator: :scales_by(0.9) })
  var rounded = Rig.new(settings, Plant { lag: settings.time_constant, actuator: :rounds_to(3.0) })
  goal = F64(target)
  pattern = gaps.map(gap => 1s * gap)
  expect worst_miss(biased.steer_unevenly(goal, 5000s, pattern).last_items(100), goal) < 0.01
  expect mean(rounded.steer_unevenly(goal, 5000s, pattern).last_items(100)).is_near(goal, 0.5 * 3.0)
}

data Report { measured: i8, applied: i8, asked: i8?, target: i8 }

test "whatever is reported, an allowance changes only the output, and by no more than itself" (
  allowance: u8,
  reports: List<Report>,
) {
  first = Reading { at: 0s, measured: 20.0, applied: 0.0 }
  var plain = Controller.new(usual, first)
  var allowing = Controller.new(Settings { ..usual, actuator_allowance: F64(allowance) }, first)
  for index, report in reports {
    reading = Reading {
      at: 1s * (index + 1),
      measured: F64(report.measured),
      applied: F64(report.applied),
      asked: report.asked.map(asked => F64(asked)),
    }

    plain.observe(reading)
    allowing.observe(reading)
    target = F64(report.target)
    expect allowing.output(target).is_near(plain.output(target), F64(allowance) + 1e-12)
    expect allowing.predicted() == plain.predicted() and allowing.caution() == plain.caution()
  }
}

test "it takes over a process that's running on a weak actuator without disturbing it" {
  first = Reading { at: 0s, measured: 42.5, applied: 45.0, asked: 50.0 }
  expect Controller.new(Settings { ..usual, actuator_allowance: 10.0 }, first).output(42.5) == 50.0
}

test "a heater reaches its target with an inexact actuator" {
  actuator: Actuator = each(:rounds_to(5.0), :scales_by(0.9))
  var rig =
    Rig.new(Settings { ..right, actuator_allowance: 10.0 }, Plant { ..cold_heater, actuator })
  rig.steer(50.0, 5h)
  expect worst_miss(rig.steer(50.0, 1h), 50.0) <= 0.3
}

test "two hours of clamping build nothing up" {
  var rig = trusted_heater(actuator_allowance: 5.0)
  rig.plant.ceiling = 40.0
  expect peak(rig.steer(50.0, 2h)) <= 50.5
  rig.plant.ceiling = 100.0
  expect peak(rig.steer(50.0, 1h)) <= 50.5
  expect rig.value.is_near(50.0, 0.05)
}

test "an allowance changes no output for an exact actuator" {
  expect trusted_heater(actuator_allowance: 10.0).sent == trusted_heater().sent
}
