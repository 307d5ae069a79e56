// How a quick process is steered when some of its readings come close together.
import smith { Settings }
import ./fine_rig { Heater, trained }
import ./rig { peak, worst_miss }
import ./stepping { right }

test "readings in close pairs don't slow a quick process, or make it overshoot" {
  (lag, one, other) = each((100ms, 1ms, 4999ms), (100ms, 4999ms, 1ms), (1s, 4990ms, 10ms))
  var rig = trained(Settings { ..right, time_constant: lag }, Heater { lag })
  expect peak(rig.steer(55.0, 14m, [one, other])) <= 55.5
  expect rig.value >= 54.5 and worst_miss(rig.steer(55.0, 3h, [one, other]), 55.0) <= 0.5
}
