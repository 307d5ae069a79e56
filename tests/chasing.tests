// Swings that a largest move keeps going, by making each correction late.
import smith { Settings }
import ./fine_rig { FineRig, Heater }
import ./rig { worst_miss }
import ./stepping { right }

const brisk = Settings { ..right, time_constant: 20m, response_time: 15s, largest_move: 0.5 }
const strong = Heater { gain: 0.78, lag: 20m }

// Returns a heater that has had targets of 50 and 40, and then 55 for two days.
fn after_two_days(settings: Settings, heater: Heater) -> FineRig {
  var rig = FineRig(settings, heater)
  for (target, time) in [(50.0, 12h), (40.0, 12h), (55.0, 48h)] { rig.steer(target, time) }
  rig
}

const swinging: List<(Settings, Heater)> = [
  (brisk, strong),
  (Settings { ..brisk, response_time: 5s }, strong),
  (
    Settings { ..right, time_constant: 1h, response_time: 30s, largest_move: 0.2 },
    Heater { ..strong, lag: 1h },
  ),
  (Settings { ..brisk, response_time: 5s }, Heater { lag: 16m }),
]

test "a slightly wrong model settles with a largest move and a short response time" {
  (settings, heater) = each(swinging)
  var rig = after_two_days(settings, heater)
  expect worst_miss(rig.steer(55.0, 24h), 55.0) <= 0.1
}

test "without a largest move, it settles and stays trusted" {
  var rig = after_two_days(Settings { ..brisk, largest_move: none }, strong)
  expect worst_miss(rig.steer(55.0, 24h), 55.0) <= 0.1
  expect rig.controller.caution() < 0.05
}

type GainPercent = Int where 100 <= it <= 150
type LagPercent = Int where 80 <= it <= 100
type Minutes = Int where 10 <= it <= 60
type Seconds = Int where 5 <= it <= 30
type Twentieths = Int where 1 <= it <= 20

test "no slightly wrong model is left swinging, whatever its largest move and response time" (
  gain: GainPercent,
  lag: LagPercent,
  declared_lag: Minutes,
  response: Seconds,
  move: Twentieths,
  is_weak: Bool,
) {
  set_time_limit(120s)
  settings = Settings {
    ..right,
    time_constant: 1m * declared_lag,
    response_time: 1s * response,
    largest_move: F64(move) / 20.0,
    actuator_allowance: 2.0,
  }

  heater = Heater {
    gain: 0.006 * F64(gain),
    lag: settings.time_constant * lag / 100,
    actuator: if is_weak { :scales_by(0.98) } else { :exact },
  }

  var rig = after_two_days(settings, heater)
  expect worst_miss(rig.steer(55.0, 6h), 55.0) <= 0.1
}
