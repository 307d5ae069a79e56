// A simulated heater whose delay and readings can fall at any microsecond, where rig.tests only has
// whole seconds. It shares no code with the package's model.
import random
import smith { Controller, Reading, Settings }
import ./rig { Actuator, Row }

pub data Heater {
  gain: F64 = 0.6,
  lag: Duration = 1m,
  delay: Duration = 4m,
  noise: F64 = 0.0,
  actuator: Actuator = :exact,
  // The actuator clamps the output to this.
  ceiling: F64 = 100.0,
}

// An output, and when it was first applied.
data Sent { at: Duration, output: F64 }

pub data FineRig {
  heater: Heater,
  controller: Controller,
  rng: random.Rng,
  now: Duration = 0s,
  value: F64 = 45.0,
  // The output that's reaching the heater, and those that are still on their way.
  arriving: F64 = 50.0,
  pipe: Deque<Sent>,
}

// Whatever its gain, the heater starts at rest at 45, with an output of 50.
pub fn FineRig.new(settings: Settings, heater: Heater) -> FineRig {
  controller = Controller.new(settings, Reading { at: 0s, measured: 45.0, applied: 50.0 })
  FineRig { heater, controller, rng: random.new(1), pipe: Deque() }
}

// Returns a heater that's back at 45, after changes of target that reveal its delay.
pub fn trained(settings: Settings, heater: Heater) -> FineRig {
  var rig = FineRig(settings, heater)
  for (target, time) in [(50.0, 1h), (30.0, 1h), (45.0, 2h)] { rig.steer(target, time) }
  rig
}

// Asks for an output for some time, and then gives the controller one reading.
pub fn FineRig.apply(edit self, asked: F64, time: Duration = 5s) -> ignorable Row {
  reading = @run(asked, time)
  @report(reading)
}

// Asks for an output for some time, and returns a reading that the controller hasn't seen yet.
pub fn FineRig.run(edit self, asked: F64, time: Duration = 5s) -> Reading {
  applied = min(@heater.actuator.gives(asked), @heater.ceiling)
  @pipe.push_back(Sent { at: @now, output: applied })
  end = @now + time
  while @pipe.first() is some(sent) and sent.at + @heater.delay < end {
    @run_until(sent.at + @heater.delay)
    @arriving = sent.output
    @pipe.pop_front()
  }

  @run_until(end)
  measured = @value + @heater.noise * @rng.normal()
  Reading { at: end, measured, applied, asked }
}

pub fn FineRig.report(edit self, reading: Reading) -> ignorable Row {
  @controller.observe(reading)
  Row { value: @value, applied: reading.applied, delay: @controller.delay() }
}

fn FineRig.run_until(edit self, time: Duration) {
  if time <= @now { return }
  resting = 45.0 + @heater.gain * (@arriving - 50.0)
  kept = (-(time - @now).float_seconds() / @heater.lag.float_seconds()).exp()
  @value = resting + kept * (@value - resting)
  @now = time
}

// Lets the controller steer, with readings that are these gaps apart, over and over.
pub fn FineRig.steer(
  edit self,
  target: F64,
  time: Duration,
  gaps: [Duration] = [5s],
) -> ignorable List<Row> {
  var rows = List<Row>()
  end = @now + time
  while @now < end {
    rows.push(@apply(@controller.output(target), gaps[rows.size % gaps.size]))
  }

  rows
}
