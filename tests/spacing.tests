// How the loop behaves when readings or measurements don't come once a tick.
import smith { Settings }
import ./rig { Plant, Rig, peak, usual }

test "twenty readings a tick don't make a quick process overshoot" {
  settings = Settings { ..usual, tick: 20s, time_constant: 0s }
  var rig = Rig.new(settings, Plant { lag: 0.0, delay: 800 })
  expect peak(rig.steer(35.0, 10_000)) < 35.5
  expect rig.value.is_near(35.0, 0.1)
}

test "a reading every ten ticks doesn't make a quick process ten times slower" {
  var rig = Rig.new(Settings { ..usual, time_constant: 0s }, Plant { lag: 0.0 })
  rig.steer(35.0, 800, period: 10)
  expect rig.value.is_near(35.0, 0.1)
}
