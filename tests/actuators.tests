// How the loop behaves when the actuator doesn't give just what it's asked for.
import smith { Settings }
import ./rig { Actuator, Plant, Rig, mean, usual }

test "a quick process reaches its target with an inexact actuator" {
  actuator: Actuator = each(:rounds_to(1.0), :scales_by(0.98), :adds(-1.0))
  settings = Settings {
    ..usual,
    time_constant: 0s,
    min_delay: 0,
    initial_delay: none,
    actuator_allowance: 2.0,
  }

  var rig = Rig.new(settings, Plant { lag: 0.0, actuator })
  rig.steer(35.0, 3000)
  expect mean(rig.steer(35.0, 1000)).is_near(35.0, 0.05)
}
