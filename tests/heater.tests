// The heater that many of the tests share. It's at the far end of a pipe, and is read every 5 s.
import smith { Settings }
import ./rig { Plant, Rig }

// It starts at rest at 45.
pub const heater = Plant { ambient: 15.0, gain: 0.6, lag: 1m, delay: 4m, running_at: 50.0 }

pub const cold_heater = Plant { ..heater, running_at: 0.0 }

// These declare its real gain and time constant. Its delay is 48 of their ticks.
pub const right = Settings {
  tick: 5s,
  gain: 0.6,
  time_constant: 1m,
  min_delay: 12,
  max_delay: 60,
  min_output: 0.0,
  max_output: 100.0,
}

// These get both wrong. Their horizon is 62 ticks.
pub const guessed = Settings { ..right, gain: 1.5, time_constant: 20s }

// Returns a heater with another gain, which still rests at 45.
pub fn with_gain(gain: F64) -> Plant { Plant { ..heater, gain, ambient: 45.0 - 50.0 * gain } }

// Returns a heater that's back at 45, after changes of target that reveal its delay.
pub fn trained(settings: Settings, plant: Plant) -> Rig {
  var rig = Rig.new(settings, plant)
  for (target, time) in [(50.0, 1h), (30.0, 1h), (45.0, 2h)] { rig.steer(target, time) }
  rig
}

// Returns a heater that was cold and is now at 45, whose controller has found the delay and
// trusts its model.
pub fn trusted_heater(actuator_allowance: F64 = 0.0) -> Rig {
  rig = trained(Settings { ..right, actuator_allowance }, cold_heater)
  expect rig.controller.delay() == 48 and rig.controller.caution() < 0.01
  rig
}
