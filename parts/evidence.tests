import math { tau }

// Runs a process with no lag, and returns what the evidence finds at the end. The
// candidates run from 2 to 30 ticks.
fn finding_for(input: fn(Int) -> F64, measure: fn(Int) -> F64, seconds: Int = 90) -> Size? {
  scales = Scales { gain: 1.0, horizon: 31.0, horizon_ticks: 31.0, faint_power: 0.25 }
  var model = Model.new(1s, 0s, 30, input(0))
  var evidence = Evidence.new(scales, 2, 30, measure(0), input(0))
  for second in 1..=seconds {
    model.advance(1s, input(second))
    evidence.add(1.0, measure(second), model)
  }

  evidence.finding()
}

fn step(second: Int) -> F64 {
  if second >= 40 { 20.0 } else { 0.0 }
}

fn wave(second: Int) -> F64 { 40.0 * (tau * F64(second) / 12.0).sin() }

test "a step reveals the delay, whatever the offset and despite a wrong gain" {
  delay = each(2..=30)
  gain = each(0.4, 1.0, 3.0)
  found = finding_for(step, second => 1000.0 + gain * step(second - delay))
  expect found == delay
}

test "a step that hasn't shown yet reveals nothing" {
  expect finding_for(step, second => step(second - 30), seconds: 69) is none
}

test "a faint step reveals nothing" {
  expect finding_for(second => step(second) / 20.0, second => step(second - 9) / 20.0) is none
}

test "a disturbance reveals nothing" { expect finding_for(_ => 5.0, step) is none }

test "a response in the wrong direction reveals nothing" {
  expect finding_for(step, second => -step(second - 9)) is none
}

test "a steady ramp reveals nothing" {
  expect finding_for(second => F64(second), second => F64(second - 9), seconds: 3000) is none
}

test "a steady wave, which fits delays that are a period apart, reveals nothing" {
  expect finding_for(wave, second => wave(second - 17), seconds: 3000) is none
}
