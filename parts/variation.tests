// Applies one output each second, and returns whether there's been enough recent variation.
fn is_revealing(outputs: [F64]) -> Bool {
  var variation = Variation.new(5.0, 10s, 0s, 0.0)
  for index, output in outputs { variation.add(1s * (index + 1), output) }
  variation.is_recent(1s * outputs.size)
}

expect not is_revealing([])
expect not is_revealing([4.9, 0.0, 4.9])
expect is_revealing([5.0]) and is_revealing([-5.0])
expect is_revealing([3.0, -3.0])

test "a step counts for one window from when it took effect" {
  expect is_revealing(List.filled(10, 5.0))
  expect not is_revealing(List.filled(11, 5.0))
}

test "a step counts wherever it falls in the window" {
  expect is_revealing(List.filled(each(0..25), 0.0) + [5.0])
}

test "a slow creep doesn't count" {
  expect not is_revealing(List.filled_by(each(1..60), second => 0.4 * F64(second)))
}

test "a creep that covers enough within a window counts" {
  expect is_revealing(List.filled_by(10, second => 0.5 * F64(second + 1)))
}

type Gap = Int where 1 <= it <= 12
type Nudge = Int where -3 <= it <= 3

test "every change that's made within half a window counts" (steps: List<(Gap, Nudge)>) {
  var variation = Variation.new(5.0, 20s, 0s, 0.0)
  var outputs = List<Applied>(), now = 0s, output = 0.0
  for (gap, nudge) in steps {
    outputs.push(Applied { output, until: now })
    output += F64(nudge)
    is_enough =
      outputs.any(earlier => now - earlier.until <= 10s and (output - earlier.output).abs() >= 5.0)

    // A change that's part of one that has just been counted may keep that one's date.
    variation.add(now + 1s * gap, output)
    if is_enough {
      expect variation.varied_at is some(time) and now - time <= 10s
    }

    now += 1s * gap
  }
}
