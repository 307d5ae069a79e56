// How the loop behaves when the actuator doesn't give just what it's asked for.
import smith { Settings }
import ./rig { Actuator, Plant, Rig, mean, usual }

test "a quick process reaches its target with an inexact actuator" {
  actuator: Actuator = each(:rounds_to(1.0), :scales_by(0.98), :adds(-1.0))
  settings = Settings {
    ..usual,
    time_constant: 0s,
    min_delay: 0,
    initial_delay: none,
    actuator_allowance: 2.0,
  }

  var rig = Rig.new(settings, Plant { lag: 0.0, actuator })
  rig.steer(35.0, 3000)
  expect mean(rig.steer(35.0, 1000)).is_near(35.0, 0.05)
}

type Step = Int where 1 <= it <= 5
type Bias = Int where -10 <= it <= 10
type Period = Int where 1 <= it <= 10
type Target = Int where 30 <= it <= 60

test "it reaches the target with any actuator that's within the allowance" (
  lag: u8,
  period: Period,
  target: Target,
  step: Step,
  bias: Bias,
) {
  allowed: List<(Actuator, F64)> = [
    (:rounds_to(F64(step)), F64(step) / 2.0),
    (:scales_by(1.0 + F64(bias) / 100.0), F64(bias.abs())),
    (:adds(F64(bias)), F64(bias.abs())),
  ]

  for (actuator, actuator_allowance) in allowed {
    settings = Settings { ..usual, time_constant: 1s * Int(lag), actuator_allowance }
    var rig = Rig.new(settings, Plant { lag: F64(lag), actuator })
    rig.steer(F64(target), 3000, period)
    expect mean(rig.steer(F64(target), 6000, period)).is_near(F64(target), 0.05)
  }
}
