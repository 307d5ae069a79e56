test "a step shows at once without the delay, and that many ticks later with it" {
  var model = Model.new(1s, 10s, 3, 0.0)
  for _ in 0..3 { model.advance(1s, 100.0) }
  expect model.level.is_near(25.918, 0.001)
  expect model.delayed(3) == 0.0

  model.advance(1s, 100.0)
  expect model.delayed(3).is_near(9.516, 0.001)
}

test "a process with no lag is a pure delay" {
  var model = Model.new(1s, 0s, 2, 1.0)
  for applied in [2.0, 3.0, 4.0] { model.advance(1s, applied) }
  expect [model.delayed(0), model.delayed(1), model.delayed(2)] == [4.0, 3.0, 2.0]
}

test "a gap of a thousand years is crossed at once" {
  var model = Model.new(1us, 10s, 3, 0.0)
  model.advance(24h * 365_000, 7.0)
  expect model.level == 7.0 and model.delayed(3) == 7.0
}

// The lag's response is the sum of its responses to each earlier change of the output.
fn exact_level(changes: [(Duration, F64)], at: Duration) -> F64 {
  var level = 0.0
  for (start, change) in changes {
    if start < at {
      level += change * (1.0 - (-(at - start).float_seconds() / 20.0).exp())
    }
  }

  level
}

test "uneven steps follow the lag's formula" (steps: List<(u8, u8)>) {
  var model = Model.new(1s, 20s, 5, 0.0), changes = List<(Duration, F64)>()
  var now = 0s, previous = 0.0
  for (tenths, output) in steps {
    applied = F64(output)
    changes.push((now, applied - previous))
    previous = applied
    now += 100ms * Int(tenths)
    model.advance(100ms * Int(tenths), applied)

    // Between ticks the history is a straight line, which misses a corner by at most a quarter of
    // the change of slope.
    tolerance = if now.ms() % 1000 == 0 { 1e-9 } else { 2.0 * 255.0 / 20.0 / 4.0 }
    expect model.level.is_near(exact_level(changes, now), 1e-9)
    for ticks in 0..=5 {
      expect model.delayed(ticks).is_near(exact_level(changes, now - 1s * ticks), tolerance)
    }
  }
}

test "between ticks, the delayed level is from the same part of an earlier tick" {
  var model = Model.new(1s, 20s, 5, 0.0)
  model.advance(7.3s, 100.0)
  expect model.delayed(5).is_near(exact_level([(0s, 100.0)], 2.3s), 0.03)
}

test "one long step leaves the same history as many short ones" {
  seconds = each(1, 299, 300, 301, 1000)
  var long = Model.new(1s, 200s, 300, 10.0), short = Model.new(1s, 200s, 300, 10.0)
  long.advance(1s * seconds, 90.0)
  for _ in 0..seconds { short.advance(1s, 90.0) }
  for ticks in 0..=300 {
    expect long.delayed(ticks).is_near(short.delayed(ticks), 1e-9)
  }
}
