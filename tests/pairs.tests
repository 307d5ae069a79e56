// How a quick process is steered when some of its readings come close together.
import smith { Settings }
import ./heater { heater, right, trained }
import ./rig { Plant, peak, worst_miss }

test "readings in close pairs don't slow a quick process, or make it overshoot" {
  (lag, one, other) = each((100ms, 1ms, 4999ms), (100ms, 4999ms, 1ms), (1s, 4990ms, 10ms))
  var rig = trained(Settings { ..right, time_constant: lag }, Plant { ..heater, lag })
  expect peak(rig.steer_unevenly(55.0, 14m, [one, other])) <= 55.5
  expect rig.value >= 54.5 and worst_miss(rig.steer_unevenly(55.0, 3h, [one, other]), 55.0) <= 0.5
}

// Times are drawn by doubling, so that each is tried far above and below the others.
type LagDoublings = Int where 0 <= it <= 20
type GapDoublings = Int where 0 <= it <= 13
type CloseGaps = List<GapDoublings> where it.size <= 4
type Ticks = Int where 1 <= it <= 3
type Minutes = Int where 2 <= it <= 10

test "a right model approaches at the response time, however close some of its readings come" (
  lag_doublings: LagDoublings,
  close: CloseGaps,
  period: Ticks,
  response: Minutes,
  is_long_first: Bool,
) {
  set_time_limit(120s)
  var gaps = close.map(doublings => 100us * (1 << doublings))
  long = 5s * period - 1us * gaps.sum(gap => gap.micros())
  gaps.push(long)
  if is_long_first { gaps.reverse() }

  plant = Plant { ..heater, lag: 100us * (1 << lag_doublings) }
  response_time = 1m * response
  var rig = trained(Settings { ..right, time_constant: plant.lag, response_time }, plant)

  // A rise of 10 has made 63% of its way in one response time. It can be a little slower, since a
  // gap of over a tick is partly forgotten during the close ones.
  pace = max(long, 5s).float_seconds() / (5.0 * F64(period))
  rig.steer_unevenly(55.0, plant.delay + response_time, gaps)
  expect 55.0 - 10.0 * (-pace).exp() - 1.0 <= rig.value <= 51.3 + 1.0
  expect peak(rig.steer_unevenly(55.0, response_time * 6, gaps)) <= 55.2
  expect rig.value.is_near(55.0, 0.2)
}
