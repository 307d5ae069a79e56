import random

const usual = Settings {
  tick: 1s,
  gain: 1.5,
  time_constant: 4s,
  min_delay: 12,
  max_delay: 60,
  min_output: 0.0,
  max_output: 100.0,
}

// How a process answers one change of its input. Its times are in seconds.
data Answer {
  gain: F64 = 0.6,
  lag: F64 = 12.0,
  delay: F64 = 48.0,
  second_lag: F64 = 0.0,
  // How fast it rings, in radians a second.
  ringing: F64 = 0.0,
}

fn Answer.after(self, seconds: Int) -> F64 {
  time = F64(seconds) - @delay
  if time <= 0.0 { return 0.0 }
  left = @lag * (-time / @lag).exp() - @second_lag * (-time / @second_lag).exp()
  @gain * (1.0 - left / (@lag - @second_lag) * (@ringing * time).cos())
}

// Returns the recording of three holds, which end at 130 s, 400 s and 670 s.
fn record(
  out: Answer,
  back: Answer? = none,
  outputs: (F64, F64, F64) = (50.0, 60.0, 50.0),
  noise: F64 = 0.0,
  seed: Int = 1,
) -> Recording {
  (first, stepped, last) = outputs
  var recording = Recording { outputs: [], before_step: 130, before_return: 401 }
  var rng = random.new(seed)
  for second in 0..=670 {
    output = if second <= 130 { first } else if second <= 400 { stepped } else { last }
    moved = (stepped - first) * out.after(second - 130)
      + (last - stepped) * (back else out).after(second - 400)
    recording.outputs.push(Applied { output, until: 1s * second })
    recording.measurements.push(Measurement {
      at: 1s * second,
      value: moved + noise * rng.normal(),
    })
  }

  recording
}

fn is_fair(found: Findings, real: Answer) -> Bool {
  (found.gain / real.gain).is_near(1.0, 0.05)
    and (found.time_constant.float_seconds() / real.lag).is_near(1.0, 0.25)
    and F64(found.delay).is_near(real.delay, 3.0)
}

test "a process that's nearly a lag has findings" {
  real = each(Answer {}, Answer { second_lag: 3.0 }, Answer { lag: 1.0, delay: 30.5 })
  expect is_fair(record(real).findings(usual), real)
}

test "a step counts if a revealing change was applied both ways, but for rounding" {
  expect 30.3 + 5.0 - 30.3 < 5.0
  expect is_fair(record(Answer {}, outputs: (30.3, 30.3 + 5.0, 30.3)).findings(usual), Answer {})

  outputs = each((50.0, 54.99, 50.0), (50.0, 60.0, 56.0), (56.0, 60.0, 50.0), (60.0, 60.0, 60.0))
  expect record(Answer {}, outputs: outputs).findings(usual) fails :not_applied
}

test "an override after the step doesn't stand in for it" {
  var recording = record(Answer {}, outputs: (50.0, 53.0, 50.0))
  recording.outputs[660].output = 100.0
  expect recording.findings(usual) fails :not_applied
}

test "a response is too faint up to a twentieth of a revealing change's, or ten times the noise" {
  expect record(Answer { gain: 0.0 }, noise: each(0.0, 0.2)).findings(usual) fails :too_faint
  expect record(Answer { gain: 0.037 }).findings(usual) fails :too_faint
  expect record(Answer { gain: 0.038 }).findings(usual).delay == 48
  expect record(Answer {}, noise: 0.7).findings(usual) fails :too_faint
  expect is_fair(record(Answer {}, noise: 0.5).findings(usual), Answer {})
}

test "a response has to go the declared way" {
  cooler = Settings { ..usual, gain: -1.5 }
  expect record(Answer { gain: -0.6 }).findings(usual) fails :wrong_sign
  expect record(Answer {}).findings(cooler) fails :wrong_sign
  expect record(Answer { gain: -0.6 }).findings(cooler).gain.is_near(-0.6, 0.001)
}

test "a delay that's even a tick outside the range doesn't fit, and nor does ringing" {
  real = each(Answer { delay: 11.0 }, Answer { delay: 61.0 }, Answer { lag: 20.0, ringing: 0.1 })
  expect record(real).findings(usual) fails :poor_fit
}

test "noise doesn't push a delay out of the range" {
  narrow = Settings { ..usual, min_delay: 48, max_delay: 48 }
  recording = record(Answer { lag: 50.0 }, noise: 0.4, seed: each(1..=10))
  expect recording.findings(narrow).delay == 48
}

test "another gain, time constant or delay on the way back leaves no findings" {
  back =
    each(Answer { gain: 0.54 }, Answer { gain: 0.0 }, Answer { lag: 18.0 }, Answer { delay: 52.0 })
  expect record(Answer {}, back).findings(usual) fails :differs_back
}

test "a gain that couldn't be a setting isn't offered as one" {
  expect record(Answer { gain: 1e19 }).findings(usual) fails :poor_fit
}

test "the readings of a slow process are averaged, and still show its delay" {
  slow = Settings { ..usual, time_constant: 500s }
  recording = record(Answer { lag: 100.0 })
  expect recording.trace(671, slow).measurements.size == 135

  found = recording.findings(slow)
  expect found.delay == 48 and found.time_constant.float_seconds().is_near(100.0, 0.1)
}

test "a slice's outputs count for as long as each was applied" {
  reports: List<(Int, F64)> = [(10, 50.0), (11, 58.0), (14, 54.0), (19, 55.0), (20, 50.0)]
  outputs = reports.map(((second, output)) => Applied { output, until: 1s * second })
  expect Recording { outputs }.changes(4s, 1s)
    == [Point { at: 0.0, value: 5.0 }, Point { at: 9.0, value: 0.0 }]
}
