import math { tau }

// Takes in a measurement that came with neither a good response nor a whole move.
fn Swing.after_plain(self, horizons: F64, measured: F64, modeled: F64) -> Swing {
  @after(Sample(horizons, measured, modeled), is_good_response: false, is_whole_move: false)
}

// Runs one stretch, in which the error makes a whole wave of some height, and so does the model.
fn with_wave(swing: Swing, height: F64, modeled_height: F64 = 0.0, steps: Int = 96) -> Swing {
  var later = swing
  for step in 1..=steps {
    wave = (1.0 - (tau * F64(step) / F64(steps)).cos()) / 2.0
    modeled = modeled_height * wave
    later = later.after_plain(6.0 / F64(steps), modeled + height * wave, modeled)
  }

  later
}

// Runs a restless stretch for each `~`, and a calm one for each `_`.
fn after_stretches(stretches: Str) -> Swing {
  var swing = Swing(1.0, 0.0, 0.0)
  for stretch in stretches.chars {
    swing = with_wave(swing, if stretch == '~' { 10.0 } else { 0.0 })
  }

  swing
}

expect after_stretches(each("~~~~", "~___~___~___~", "~~~~___~")).is_under_way()
expect not after_stretches(each("~~~", "~~~~_")).is_under_way()
expect after_stretches("~~~" + "_".repeat(15) + "~").is_under_way()
expect not after_stretches("~~~" + "_".repeat(16) + "~~~").is_under_way()

test "a good response clears the count" {
  sample = Sample(0.1, 0.0, 0.0)
  cleared = after_stretches("~~~~").after(sample, is_good_response: true, is_whole_move: false)
  expect not cleared.is_under_way() and not with_wave(cleared, 10.0).is_under_way()
}

fn counts(height: F64, modeled_height: F64 = 0.0, steps: Int = 96) -> Bool {
  with_wave(Swing(1.0, 0.0, 0.0), height, modeled_height, steps).unrest.restless == 1
}

expect counts(1.6) and not counts(1.4)
expect counts(5.1, steps: 6) and not counts(4.9, steps: 6)
expect counts(10.0, modeled_height: 19.0) and not counts(10.0, modeled_height: 21.0)

test "a sensor whose last digit keeps changing isn't a swing" {
  var swing = Swing(1.0, 0.0, 0.0)
  for step in 0..1000 { swing = swing.after_plain(0.02, F64(step / 50 % 2 * 4), 0.0) }

  expect swing.unrest.restless == 0
}

test "a swing shows though each outage is longer than a stretch" {
  var swing = Swing(1.0, 0.0, 0.0)
  for step in 0..24 { swing = swing.after_plain(10.0, F64(step % 2 * 10), 0.0) }

  expect swing.is_under_way()
}

// The error's change, and the 64ths of a horizon that it took.
data Move { size: u8, time: u8 }

test "an error that goes out and comes back is never a swing" (out: List<Move>, back: List<Move>) {
  var swing = Swing(1.0, 0.0, 0.0), error = 0.0
  for index, move in out + back {
    error += if index < out.size { F64(move.size) } else { -F64(move.size) }
    swing = swing.after_plain(F64(move.time) / 64.0, error, 0.0)
    expect swing.unrest.restless <= 1
  }
}

// Runs a stretch for each of these shares of time for which the output makes whole moves. In each,
// the model makes a wave of some height and keeps fitting well, with an error of a share of that.
fn is_chased(held_shares: [F64], height: F64 = 10.0, error: F64 = 0.1) -> Bool {
  var swing = Swing(1.0, 0.0, 0.0)
  for share in held_shares {
    for step in 1..=96 {
      modeled = height * (1.0 - (tau * F64(step) / 96.0).cos()) / 2.0
      sample = Sample(6.0 / 96.0, modeled * (1.0 + error), modeled)
      swing = swing.after(sample, is_good_response: true, is_whole_move: F64(step) <= share * 96.0)
    }
  }

  swing.is_under_way()
}

expect is_chased([1.0; 4]) and not is_chased([1.0; 3])
expect not is_chased([1.0, 1.0, 1.0, 0.0, 1.0, 1.0, 1.0])
expect is_chased([0.21; 4]) and not is_chased([0.19; 4])
expect is_chased([1.0; 4], height: 1.6) and not is_chased([1.0; 4], height: 1.4)
expect is_chased([1.0; 4], error: 0.021) and not is_chased([1.0; 4], error: 0.019)
