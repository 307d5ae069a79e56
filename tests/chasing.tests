// Swings that a largest move keeps going, by making each correction late.
import smith { Settings }
import ./heater { heater, right, trained, with_gain }
import ./rig { Plant, Rig, worst_miss }

const brisk = Settings { ..right, time_constant: 20m, response_time: 15s, largest_move: 0.5 }
const strong = Plant { ..with_gain(0.78), lag: 20m }

// Returns a heater that has had targets of 50 and 40, and then 55 for two days.
fn after_two_days(settings: Settings, plant: Plant) -> Rig {
  var rig = Rig.new(settings, plant)
  for (target, time) in [(50.0, 12h), (40.0, 12h), (55.0, 48h)] { rig.steer(target, time) }
  rig
}

const swinging: List<(Settings, Plant)> = [
  (brisk, strong),
  (Settings { ..brisk, response_time: 5s }, strong),
  (
    Settings { ..right, time_constant: 1h, response_time: 30s, largest_move: 0.2 },
    Plant { ..strong, lag: 1h },
  ),
  (Settings { ..brisk, response_time: 5s }, Plant { ..heater, lag: 16m }),
]

test "a slightly wrong model settles with a largest move and a short response time" {
  (settings, plant) = each(swinging)
  var rig = after_two_days(settings, plant)
  expect worst_miss(rig.steer(55.0, 24h), 55.0) <= 0.1
}

test "without a largest move, it settles and stays trusted" {
  var rig = after_two_days(Settings { ..brisk, largest_move: none }, strong)
  expect worst_miss(rig.steer(55.0, 24h), 55.0) <= 0.1
  expect rig.controller.caution() < 0.05
}

type GainPercent = Int where 100 <= it <= 150
type LagPercent = Int where 80 <= it <= 100
type Minutes = Int where 10 <= it <= 60
type Seconds = Int where 5 <= it <= 30
type Twentieths = Int where 1 <= it <= 20

test "no slightly wrong model is left swinging, whatever its largest move and response time" (
  gain: GainPercent,
  lag: LagPercent,
  declared_lag: Minutes,
  response: Seconds,
  move: Twentieths,
  is_weak: Bool,
) {
  set_time_limit(120s)
  settings = Settings {
    ..right,
    time_constant: 1m * declared_lag,
    response_time: 1s * response,
    largest_move: F64(move) / 20.0,
    actuator_allowance: 2.0,
  }

  plant = Plant {
    ..with_gain(0.006 * F64(gain)),
    lag: settings.time_constant * lag / 100,
    actuator: if is_weak { :scales_by(0.98) } else { :exact },
  }

  var rig = after_two_days(settings, plant)
  expect worst_miss(rig.steer(55.0, 6h), 55.0) <= 0.1
}

// Moves the target back and forth for a day, holding each for some time. Returns the most caution.
fn most_caution(edit rig: Rig, time: Duration) -> F64 {
  var most = 0.0
  for count in 0..24h / time {
    rig.steer(if count % 2 == 0 { 50.0 } else { 40.0 }, time)
    most = max(most, rig.controller.caution())
  }

  most
}

const gentle = Settings { ..right, largest_move: 0.2 }

test "changes of target aren't taken for a swing, if the model is right or they leave time to rest" {
  (gain, time) = each((0.6, 10m), (0.66, 1h))
  var rig = trained(gentle, with_gain(gain))
  expect most_caution(edit rig, time) < 0.01
}

test "changes that keep the output held back are, until a response after they've ended" {
  var rig = trained(gentle, with_gain(0.66))
  expect most_caution(edit rig, 10m) > 0.99
  for target in [40.0, 50.0] { rig.steer(target, 2h) }
  expect rig.controller.caution() < 0.01
}

test "an actuator that switches by a largest move isn't taken to be held back" {
  settings = Settings { ..right, actuator_allowance: 100.0, largest_move: 100.0 }
  var rig = Rig.new(settings, Plant { ..with_gain(0.66), actuator: :rounds_to(100.0) })
  rig.steer(22.0, 24h)
  expect rig.controller.caution() < 0.01
}
