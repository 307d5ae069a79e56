import smith { BadInput, BadSetting, Controller, Reading, Settings }
import ./rig { usual }

const first = Reading { at: 10s, measured: 20.0, applied: 0.0 }
const unusable: List<F64> = [F64.nan(), F64.infinity(), -F64.infinity(), 1.1e18]

fn start(settings: Settings) -> Controller { Controller.new(settings, first) }

expect start(Settings { ..usual, tick: 0s }) fails BadSetting.tick
expect start(Settings { ..usual, gain: 0.0 }) fails BadSetting.gain
expect start(Settings { ..usual, gain: each(9e-19, -9e-19) }) fails BadSetting.gain
expect start(Settings { ..usual, time_constant: -1s }) fails BadSetting.time_constant
expect start(Settings { ..usual, min_delay: -1 }) fails BadSetting.delay_range
expect start(Settings { ..usual, min_delay: 41 }) fails BadSetting.delay_range
expect start(Settings { ..usual, initial_delay: 1 }) fails BadSetting.initial_delay
expect start(Settings { ..usual, initial_delay: 41 }) fails BadSetting.initial_delay
expect start(Settings { ..usual, min_output: 100.0 }) fails BadSetting.output_range
expect start(Settings { ..usual, response_time: -1s }) fails BadSetting.response_time
expect start(Settings { ..usual, revealing_change: 0.0 }) fails BadSetting.revealing_change
expect start(Settings { ..usual, actuator_allowance: -1.0 }) fails BadSetting.actuator_allowance
expect Controller.new(usual, Reading { ..first, measured: none }) fails BadInput.measured
expect "{BadSetting.tick}" == "tick must be longer than 0s"
expect "{BadSetting.largest_move}" == "largest_move must be above 0 and at most 1e18"
expect "{BadInput.at}" == "a reading must be later than the one before it"

// A user's `match` may list every case, and wouldn't compile with one more.
expect BadSetting.all.size == 10 and BadInput.all.size == 5

test "a number that can't be used is refused wherever it's given" {
  bad = each(unusable)
  expect start(Settings { ..usual, gain: bad }) fails BadSetting.gain
  expect start(Settings { ..usual, min_output: bad }) fails BadSetting.output_range
  expect start(Settings { ..usual, max_output: bad }) fails BadSetting.output_range
  expect start(Settings { ..usual, revealing_change: bad }) fails BadSetting.revealing_change
  expect start(Settings { ..usual, actuator_allowance: bad }) fails BadSetting.actuator_allowance
  expect start(Settings { ..usual, largest_move: bad }) fails BadSetting.largest_move
  expect Controller.new(usual, Reading { ..first, measured: bad }) fails BadInput.measured
  expect Controller.new(usual, Reading { ..first, applied: bad }) fails BadInput.applied
  expect Controller.new(usual, Reading { ..first, asked: bad }) fails BadInput.asked
  expect start(usual).output(bad) fails BadInput.target
}

test "a largest move has to be above 0 and at most 1e18" {
  (bad, good) = each((0.0, 0.001), (-1.0, 2.0), (2e18, 1e18))
  expect start(Settings { ..usual, largest_move: bad }) fails BadSetting.largest_move
  expect start(Settings { ..usual, largest_move: good }).output(20.0) == 0.0
}

test "a refused reading changes nothing" {
  var controller = start(usual)
  next = Reading { at: 11s, measured: 21.0, applied: 50.0 }
  bad = each(unusable)
  expect controller.observe(Reading { ..next, at: each(9s, 10s) }) fails :at
  expect controller.observe(Reading { ..next, measured: bad }) fails :measured
  expect controller.observe(Reading { ..next, applied: bad }) fails :applied
  expect controller.observe(Reading { ..next, asked: bad }) fails :asked

  var untroubled = start(usual)
  controller.observe(next)
  untroubled.observe(next)
  expect controller.output(30.0) == untroubled.output(30.0)
}
