import math { tau }

// Runs a process with no lag, and returns the best delay at the end. The candidates run
// from 2 to 30 ticks.
fn best_delay_for(input: fn(Int) -> F64, measure: fn(Int) -> F64, seconds: Int = 90) -> Size? {
  scales = Scales { gain: 1.0, horizon: 31.0, horizon_ticks: 31.0, faint_power: 0.25 }
  var model = Model.new(1s, 0s, 30, input(0))
  var evidence = Evidence.new(scales, 2, 30, measure(0), input(0))
  for second in 1..=seconds {
    model.advance(1s, input(second))
    evidence.add(1.0, measure(second), model)
  }

  evidence.best_delay()
}

fn step(second: Int) -> F64 {
  if second >= 40 { 20.0 } else { 0.0 }
}

fn wave(second: Int) -> F64 { 40.0 * (tau * F64(second) / 12.0).sin() }

test "a step reveals the delay, whatever the offset and despite a wrong gain" {
  delay = each(2..=30)
  gain = each(0.4, 1.0, 3.0)
  found = best_delay_for(step, second => 1000.0 + gain * step(second - delay))
  expect found == delay
}

test "a step that hasn't shown yet reveals nothing" {
  expect best_delay_for(step, second => step(second - 30), seconds: 69) is none
}

test "a faint step reveals nothing" {
  expect best_delay_for(second => step(second) / 20.0, second => step(second - 9) / 20.0) is none
}

test "a disturbance reveals nothing" { expect best_delay_for(_ => 5.0, step) is none }

test "a response in the wrong direction reveals nothing" {
  expect best_delay_for(step, second => -step(second - 9)) is none
}

test "a steady ramp reveals nothing" {
  expect best_delay_for(second => F64(second), second => F64(second - 9), seconds: 3000) is none
}

test "a steady wave, which fits delays that are a period apart, reveals nothing" {
  expect best_delay_for(wave, second => wave(second - 17), seconds: 3000) is none
}

// Returns evidence in which the measured movement has a power of 100, and so does each candidate's.
// They run from 2 ticks up, and have these errors at their best scales.
fn with_errors(errors: [F64]) -> Evidence {
  Evidence {
    scales: Scales { gain: 1.0, horizon: 31.0, horizon_ticks: 31.0, faint_power: 0.25 },
    min_delay: 2,
    candidates: errors.map(error => Candidate {
      band: BandPass(0.0),
      power: 100.0,
      agreement: 10.0 * (100.0 - error).sqrt(),
    }),
    apart: List.filled(errors.size - 1, 0.0),
    band: BandPass(0.0),
    power: 100.0,
  }
}

test "the best delay counts only if it explains nine tenths of the movement" {
  expect with_errors([50.0, 9.9, 50.0]).best_delay() == 3
  expect with_errors([50.0, 10.1, 50.0]).best_delay() is none
}

test "two delays that fit about equally well, with a worse one between them, reveal nothing" {
  expect with_errors([1.0, 50.0, 1.9]).best_delay() is none
  expect with_errors([1.0, 50.0, 2.1]).best_delay() == 2
  expect with_errors([1.0, 1.5, 1.9]).best_delay() == 2
}

test "rounding doesn't choose between delays that fit exactly" {
  evidence = with_errors([0.0, 50.0, 1e-10])
  expect evidence.best_delay() is none and not evidence.rules_out(4, best_delay: 2)
}

test "a delay is ruled out once the best one has under a quarter of its error" {
  evidence = with_errors([4.1, 3.9, 1.0, 3.9, 4.1])
  expect evidence.rules_out(each(2, 6), best_delay: 4)
  expect not evidence.rules_out(each(3, 4, 5), best_delay: 4)
}

test "a longer delay isn't ruled out before it has predicted a movement of its own" {
  var evidence = with_errors([50.0, 1.0, 50.0])
  for index in [0, 2] {
    evidence.candidates[index] = Candidate { band: BandPass(0.0), power: 49.0 }
  }

  expect evidence.rules_out(2, best_delay: 3)
  expect not evidence.rules_out(4, best_delay: 3)
}

test "a response that's far from the given gain reveals nothing" {
  gain = each(0.1, 10.0)
  expect best_delay_for(step, second => gain * step(second - 9)) is none
}

test "a misfit is measured against the larger of the two movements" (measured: i8, predicted: i8) {
  scales = Scales { gain: 1.0, horizon: 31.0, horizon_ticks: 31.0, faint_power: 0.0 }
  var model = Model.new(1s, 0s, 0, 0.0)
  var evidence = Evidence.new(scales, 0, 0, 0.0, 0.0)
  for _ in 0..20 {
    model.advance(1s, F64(predicted))
    evidence.add(1.0, F64(measured), model)
  }

  larger = max(F64(measured).abs(), F64(predicted).abs())
  missed = if larger == 0.0 { 0.0 } else { (F64(measured) - F64(predicted)) / larger }
  expect evidence.misfit(0).is_near(min(1.0, missed * missed), 1e-9)
}
