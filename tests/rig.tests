// A simulated process in a loop with a controller. It shares no code with the package's model.
import random
import smith { Controller, Reading, Settings }

pub const usual = Settings {
  tick: 1s,
  gain: 0.5,
  time_constant: 20s,
  min_delay: 2,
  max_delay: 40,
  initial_delay: 25,
  min_output: 0.0,
  max_output: 100.0,
}

// What an actuator does to what it's asked for. One that adds never gives less than 0.
pub type Actuator = exact | rounds_to(F64) | scales_by(F64) | adds(F64)

pub fn Actuator.gives(self, asked: F64) -> F64 {
  match self {
    :exact => asked
    :rounds_to(step) => (asked / step).round() * step
    :scales_by(factor) => asked * factor
    :adds(offset) => max(0.0, asked + offset)
  }
}

// A process with one lag and a delay, which needn't be a whole number of ticks.
pub data Plant {
  // Where it rests with no output.
  ambient: F64 = 20.0,
  gain: F64 = 0.5,
  lag: Duration = 20s,
  delay: Duration = 25s,
  // A disturbance, which adds to the output where the controller can't see it.
  load: F64 = 0.0,
  noise: F64 = 0.0,
  actuator: Actuator = :exact,
  // The actuator clamps the output to this.
  ceiling: F64 = 100.0,
  // The output that it had settled at before the first reading.
  running_at: F64 = 0.0,
}

// The process's true value at a reading, the output before it, and the estimated delay after it.
pub data Row { value: F64, applied: F64, delay: Int }

// An output, and when it was first applied.
pub data Sent { at: Duration, output: F64 }

pub data Rig {
  plant: Plant,
  controller: Controller,
  // The time between readings, unless a call gives another.
  tick: Duration,
  rng: random.Rng,
  now: Duration = 0s,
  value: F64,
  // Every output so far, and how many of them have reached the process.
  sent: List<Sent> = [],
  arrived: Size = 0,
}

pub fn Rig.new(settings: Settings, plant: Plant, seed: Int = 1) -> Rig {
  value = plant.ambient + plant.gain * plant.running_at
  first = Reading { at: 0s, measured: value, applied: plant.running_at }
  controller = Controller.new(settings, first)
  Rig { plant, controller, tick: settings.tick, rng: random.new(seed), value }
}

// Returns a rig whose controller has seen its model fit, and whose process is at rest again.
pub fn trusting_rig(lag: Duration = 20s, response_time: Duration? = none) -> Rig {
  var rig = Rig.new(Settings { ..usual, time_constant: lag, response_time }, Plant { lag })
  rig.hold(30.0, 300s)
  rig.hold(0.0, 2000s)
  expect rig.controller.caution() < 1e-6
  rig
}

// Asks for an output for some time, and then gives the controller one reading.
pub fn Rig.apply(
  edit self,
  asked: F64,
  time: Duration? = none,
  is_measured: Bool = true,
) -> ignorable Row {
  reading = @run(asked, time, is_measured)
  @report(reading)
}

// Asks for an output for some time, and returns a reading that the controller hasn't seen yet.
pub fn Rig.run(edit self, asked: F64, time: Duration? = none, is_measured: Bool = true) -> Reading {
  applied = min(@plant.actuator.gives(asked), @plant.ceiling)
  @sent.push(Sent { at: @now, output: applied })

  // If a test has lengthened the delay, some outputs arrive again.
  while @arrived > 0 and @sent[@arrived - 1].at + @plant.delay > @now { @arrived -= 1 }

  end = @now + (time else @tick)
  while @sent.get(@arrived) is some(next) and next.at + @plant.delay < end {
    @run_until(next.at + @plant.delay)
    @arrived += 1
  }

  @run_until(end)
  measured = if is_measured { some(@value + @plant.noise * @rng.normal()) } else { none }
  Reading { at: end, measured, applied, asked }
}

fn Rig.run_until(edit self, time: Duration) {
  if time <= @now { return }
  arriving = if @arrived == 0 { @plant.running_at } else { @sent[@arrived - 1].output }
  resting = @plant.ambient + @plant.gain * (arriving + @plant.load)
  kept = (-(time - @now).float_seconds() / @plant.lag.float_seconds()).exp()
  @value = resting + kept * (@value - resting)
  @now = time
}

pub fn Rig.report(edit self, reading: Reading) -> ignorable Row {
  @controller.observe(reading)
  Row { value: @value, applied: reading.applied, delay: @controller.delay() }
}

// Holds an output by hand, for as many whole periods between readings as fit in the time.
pub fn Rig.hold(
  edit self,
  output: F64,
  time: Duration,
  period: Duration? = none,
) -> ignorable List<Row> {
  var rows = List<Row>()
  for _ in 0..time / (period else @tick) { rows.push(@apply(output, period)) }
  rows
}

// Lets the controller steer, for as many whole periods between readings as fit in the time.
pub fn Rig.steer(
  edit self,
  target: F64,
  time: Duration,
  period: Duration? = none,
) -> ignorable List<Row> {
  var rows = List<Row>()
  for _ in 0..time / (period else @tick) { rows.push(@apply(@controller.output(target), period)) }
  rows
}

// Lets the controller steer with readings that are these gaps apart. The whole pattern is repeated
// until the time has passed.
pub fn Rig.steer_unevenly(
  edit self,
  target: F64,
  time: Duration,
  gaps: [Duration],
) -> ignorable List<Row> {
  var rows = List<Row>()
  end = @now + time
  while @now < end {
    for gap in gaps { rows.push(@apply(@controller.output(target), gap)) }
  }

  rows
}

// Does the same with a reading each tick, but with measurements that are these many ticks apart.
pub fn Rig.steer_between_measurements(
  edit self,
  target: F64,
  time: Duration,
  gaps: [Int],
) -> ignorable List<Row> {
  var rows = List<Row>()
  end = @now + time
  while @now < end {
    for gap in gaps {
      for count in 1..=gap {
        rows.push(@apply(@controller.output(target), is_measured: count == gap))
      }
    }
  }

  rows
}

pub fn peak(rows: [Row]) -> F64 { rows.map(row => row.value).max() else panic("no rows") }

pub fn mean(rows: [Row]) -> F64 { rows.sum(row => row.value) / F64(rows.size) }

// Returns the furthest that the process was from a target.
pub fn worst_miss(rows: [Row], target: F64) -> F64 {
  rows.map(row => (row.value - target).abs()).max() else panic("no rows")
}
