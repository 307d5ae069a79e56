import random
import ./settings { Settings }

// The horizon is 30 s, and so a stretch is 110 s.
const usual = Settings {
  tick: 1s,
  gain: 1.0,
  time_constant: 80s,
  max_delay: 9,
  min_output: 0.0,
  max_output: 100.0,
}

// Returns the second at which a process is seen to rest after a step of 10, if that's within 3,000.
fn rests_at(value_at: fn(F64) -> F64, gap: Int = 1) -> Int? {
  var rest = Rest(usual, 10.0, 0s, value_at(0.0))
  for second in gap..3000 by gap {
    if rest.add(1s * second, value_at(F64(second))) is not none { return second }
  }

  none
}

test "a still process rests after three stretches, each of at least three measurements" {
  expect rests_at(_ => 45.0) == 330
  expect rests_at(_ => 45.0, gap: 100) == 900
}

test "a drift is judged against a fifth of the step's declared effect" {
  expect rests_at(second => 45.0 + 0.039 * second / 110.0) == 330
  expect rests_at(second => 45.0 - 0.041 * second / 110.0) is none
}

test "a lag is nearly done when it rests, though its gain and pace are five times off" {
  effect = each(2.0, 10.0, -50.0)
  lag = each(16.0, 80.0, 400.0)
  second = rests_at(at => 45.0 + effect * (1.0 - (-at / lag).exp())) else panic("no rest")
  expect (-F64(second) / lag).exp() < 0.06
  expect F64(second) <= 440.0 + 3.0 * lag
}

test "noise doesn't keep a still process from resting" {
  var rng = random.new(each(1..=20))
  expect rests_at(_ => 45.0 + 5.0 * rng.normal()) is some(second) and second <= 550
}
