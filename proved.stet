// A law about a whole run of readings. This file is only here for its proof, and the package's
// users can't import it.
import ./smith { Controller, Reading, Settings, enough_to_reveal }

// Whatever is measured, and for however long, the delay never changes while all the applied outputs
// are closer together than the revealing change.
pub fn delay_changes(settings: Settings, readings: [Reading]) -> Bool {
  require readings.size > 0
  claim if succeeds and is_quiet(readings, enough_to_reveal(settings)) { not result }

  var controller = Controller.new(settings, readings[0])
  start = controller.delay()
  for index in 1..readings.size {
    invariant controller.has_settings(settings) and controller.delay() == start
    invariant every applied in controller.outputs() {
      readings.any(reading => identical(reading.applied, applied.output))
    }

    controller.observe(readings[index]) catch _ {}

    // A revealing change takes two outputs that are far enough apart, and there are none.
    prove if is_quiet(readings, enough_to_reveal(settings)) {
      every one in controller.outputs() {
        every other in controller.outputs() {
          one.output - other.output < enough_to_reveal(settings)
        }
      }
    }

    if controller.delay() != start { return true }
  }

  false
}

spec fn is_quiet(readings: [Reading], enough: F64) -> Bool {
  every one in readings {
    every other in readings { one.applied - other.applied < enough }
  }
}
