// What leaves lasting caution while the target stays put, and what doesn't.
import smith { Settings }
import ./heater { cold_heater, trusted_heater }
import ./rig { Plant, Rig, usual, worst_miss }

// Returns a rig that holds 35, with a model that it trusts.
fn steady_rig(lag: Int, seed: Int = 1, largest_move: F64? = none) -> Rig {
  settings = Settings { ..usual, time_constant: 1s * lag, largest_move }
  var rig = Rig.new(settings, Plant { lag: 1s * lag }, seed)
  rig.hold(30.0, 3000s)
  expect rig.controller.caution() < 1e-6
  rig
}

// Full caution settles any of these gains, from half to three times the model's, at any delay.
type GainPercent = Int where 50 <= it <= 300
type Delay = Int where 2 <= it <= 40

// Some measurements a second apart, and then two gaps.
data Pattern { count: u8, gaps: (Gap, Gap) }
type Gap = Int where 1 <= it <= 300

fn Pattern.list(self) -> List<Int> { List<Int>.filled(Int(@count), 1) + [@gaps.0, @gaps.1] }

// README.md lets an error of 25% of a revealing change's effect remain, and the process can miss by
// that much each way.
const small_swing = 0.25 * 5.0 * usual.gain

// Returns true if the process stays near 35 for two of six long spells. A swing that grows
// slowly is ended late, so this limits how long one lasts, whenever it comes.
fn settles(edit rig: Rig, gaps: [Int]) -> Bool {
  rig.steer_between_measurements(35.0, 10_000s, gaps)
  var calm = 0
  for _ in 0..6 {
    rows = rig.steer_between_measurements(35.0, 5000s, gaps)
    if worst_miss(rows, 35.0) <= small_swing { calm += 1 }
    if calm == 2 { return true }
  }

  false
}

test "no trusted model that goes wrong is left swinging, however its measurements are spaced" (
  lag: u8,
  gain: GainPercent,
  delay: Delay,
  pattern: Pattern,
) {
  set_time_limit(120s)
  for percent in [gain, 300] {
    var rig = steady_rig(Int(lag))
    rig.plant = Plant { ..rig.plant, gain: 0.005 * F64(percent), delay: 1s * delay }
    expect settles(edit rig, pattern.list())
  }
}

test "a largest move leaves no trusted model swinging either" {
  var rig = steady_rig(each(0, 20, 250), largest_move: each(0.02, 0.2, 2.0))
  rig.plant = Plant { ..rig.plant, gain: 1.5, delay: each(4s, 25s, 40s) }
  expect settles(edit rig, [each(1, 8)])
}

// The second of these dies away by itself, and keeps coming back.
test "a quick swing is ended though a gap keeps interrupting its measurements" {
  (delay, count, gaps) = each((4, 12, (1, 12)), (17, 3, (40, 19)))
  var rig = steady_rig(0)
  rig.plant = Plant { ..rig.plant, gain: 1.5, delay: 1s * delay }
  expect settles(edit rig, List<Int>.filled(count, 1) + [gaps.0, gaps.1])
}

test "a swing that's barely large enough to count stays small, and is ended at last" {
  var rig = steady_rig(2)
  rig.plant = Plant { ..rig.plant, gain: 1.5, delay: 4s }
  gaps = [1, 1, 8, 19]
  rig.steer_between_measurements(35.0, 2000s, gaps)
  expect worst_miss(rig.steer_between_measurements(35.0, 40_000s, gaps), 35.0) <= small_swing
  expect rig.value.is_near(35.0, 0.01)
}

test "one disturbance costs a good model no lasting trust, whatever its size, pace and length" (
  lag: u8,
  load: i16,
  ramp: u8,
  length: u8?,
  pattern: Pattern,
) {
  var rig = steady_rig(Int(lag))
  for _ in 0..=ramp {
    rig.plant.load += F64(load) / F64(Int(ramp) + 1)
    rig.steer(35.0, 10s)
  }

  if length is some(tens) {
    rig.steer_between_measurements(35.0, 10s * Int(tens), pattern.list())
    rig.plant.load = 0.0
  }

  rig.steer_between_measurements(35.0, 3000s, pattern.list())
  rig.steer(35.0, 6000s)
  expect rig.controller.caution() < 0.01
}

test "slight noise costs a good model no lasting trust, even with a disturbance" {
  var rig = steady_rig(20, seed: each(1..=3))
  gap = each(1, 3, 10, 20)
  rig.plant = Plant { noise: 0.08, load: -20.0 }
  rig.steer_between_measurements(35.0, 30_000s, [gap])
  expect rig.controller.caution() < 0.2
}

// Returns a trusted heater 12 hours after it changed, while its target stayed at 45.
fn changed_heater(gain: F64, delay: Int, gaps: [Int] = [1]) -> Rig {
  var rig = trusted_heater()
  rig.plant = Plant { ..cold_heater, gain, delay: 5s * delay }
  rig.steer_between_measurements(45.0, 12h, gaps)
  rig
}

test "a heater that changes at a steady target stops swinging" {
  (gain, delay) = each((1.8, 48), (1.8, 60), (1.2, 24))
  var rig = changed_heater(gain, delay)
  expect worst_miss(rig.steer(45.0, 12h), 45.0) <= 0.1
}

const sparse: List<(List<Int>, Int)> = [([30], 48), ([5, 34], 48), ([36], 60)]

test "a heater that changes stops swinging, though most readings have no measurement" {
  (gaps, delay) = each(sparse)
  var rig = changed_heater(1.8, delay, gaps)
  expect worst_miss(rig.steer_between_measurements(45.0, 12h, gaps), 45.0) <= 0.1
}

test "a heater that has swung is trusted again once its responses fit" {
  var rig = changed_heater(1.8, 48)
  rig.steer(45.0, 12h)
  rig.plant = cold_heater
  for target in [45.0, 30.0, 50.0, 30.0] { rig.steer(target, 2h) }
  expect rig.controller.caution() < 0.05
}

test "a load that stays costs a good model no lasting trust" {
  var rig = trusted_heater()
  rig.plant.load = -20.0
  rig.steer(45.0, 3h)
  expect rig.value.is_near(45.0, 0.05)
  expect rig.controller.delay() == 48 and rig.controller.caution() < 0.05
}
