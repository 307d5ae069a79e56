// A simulated process in a loop with a controller. It shares no code with the package's model.
import random
import smith { Controller, Reading, Settings }

pub const usual = Settings {
  tick: 1s,
  gain: 0.5,
  time_constant: 20s,
  min_delay: 2,
  max_delay: 40,
  initial_delay: 25,
  min_output: 0.0,
  max_output: 100.0,
}

// What an actuator does to what it's asked for. One that adds never gives less than 0.
pub type Actuator = exact | rounds_to(F64) | scales_by(F64) | adds(F64)

pub fn Actuator.gives(self, asked: F64) -> F64 {
  match self {
    :exact => asked
    :rounds_to(step) => (asked / step).round() * step
    :scales_by(factor) => asked * factor
    :adds(offset) => max(0.0, asked + offset)
  }
}

// A process, whose times are in seconds.
pub data Plant {
  // Where it rests with no output.
  ambient: F64 = 20.0,
  gain: F64 = 0.5,
  lag: F64 = 20.0,
  delay: Int = 25,
  // A disturbance, which adds to the output where the controller can't see it.
  load: F64 = 0.0,
  noise: F64 = 0.0,
  actuator: Actuator = :exact,
  // The actuator clamps the output to this.
  ceiling: F64 = 100.0,
  // The output that it had settled at before the first reading.
  running_at: F64 = 0.0,
}

// What happened in one second.
pub data Row { value: F64, applied: F64, delay: Int }

pub data Rig {
  plant: Plant,
  controller: Controller,
  rng: random.Rng,
  value: F64,
  inputs: List<F64> = [],
}

pub fn Rig.new(settings: Settings, plant: Plant, seed: Int = 1) -> Rig {
  value = plant.ambient + plant.gain * plant.running_at
  first = Reading { at: 0s, measured: value, applied: plant.running_at }
  Rig { plant, controller: Controller.new(settings, first), rng: random.new(seed), value }
}

// Asks for an output for some seconds, and then gives the controller one reading.
pub fn Rig.apply(edit self, output: F64, seconds: Int = 1, is_measured: Bool = true) -> Row {
  applied = min(@plant.actuator.gives(output), @plant.ceiling)
  for _ in 0..seconds {
    @inputs.push(applied)
    arriving = @inputs.get(@inputs.size - 1 - @plant.delay) else @plant.running_at
    kept = (-1.0 / @plant.lag).exp()
    @value =
      kept * @value + (1.0 - kept) * (@plant.ambient + @plant.gain * (arriving + @plant.load))
  }

  measured = if is_measured { some(@value + @plant.noise * @rng.normal()) } else { none }
  @controller.observe(Reading { at: 1s * @inputs.size, measured, applied, asked: output })
  Row { value: @value, applied, delay: @controller.delay() }
}

// Holds an output by hand, with a reading each second.
pub fn Rig.hold(edit self, output: F64, seconds: Int) -> ignorable List<Row> {
  var rows = List<Row>()
  for _ in 0..seconds { rows.push(@apply(output)) }
  rows
}

// Lets the controller steer, with a reading each `period` seconds.
pub fn Rig.steer(edit self, target: F64, seconds: Int, period: Int = 1) -> ignorable List<Row> {
  var rows = List<Row>()
  for _ in 0..seconds / period { rows.push(@apply(@controller.output(target), period)) }
  rows
}

// Lets the controller steer, with readings that are these many seconds apart, over and over.
pub fn Rig.steer_unevenly(
  edit self,
  target: F64,
  seconds: Int,
  gaps: [Int],
) -> ignorable List<Row> {
  var rows = List<Row>()
  for _ in 0..seconds.ceil_div(gaps.sum()) {
    for gap in gaps { rows.push(@apply(@controller.output(target), gap)) }
  }

  rows
}

// Lets the controller steer with a reading each `period` seconds, but with measurements these many
// readings apart.
pub fn Rig.steer_between_measurements(
  edit self,
  target: F64,
  seconds: Int,
  gaps: [Int],
  period: Int = 1,
) -> ignorable List<Row> {
  var rows = List<Row>()
  for _ in 0..seconds.ceil_div(gaps.sum() * period) {
    for gap in gaps {
      for count in 1..=gap {
        rows.push(@apply(@controller.output(target), period, is_measured: count == gap))
      }
    }
  }

  rows
}

pub fn peak(rows: [Row]) -> F64 { rows.map(row => row.value).max() else panic("no rows") }

pub fn mean(rows: [Row]) -> F64 { rows.sum(row => row.value) / F64(rows.size) }

// Returns the furthest that the process was from a target.
pub fn worst_miss(rows: [Row], target: F64) -> F64 {
  rows.map(row => (row.value - target).abs()).max() else panic("no rows")
}
