// The ranges of the package's numbers, and the arithmetic that its filters share.

// Within this size, the controller's products and squares can't overflow to infinity or NaN.
pub const largest_value = 1e18

// A measurement, a target or an output.
pub type Value = F64 where -largest_value <= it <= largest_value

// A part of the way from one thing to another.
pub type Share = F64 where 0.0 <= it <= 1.0

// Returns the value that's a share of the way from one value to another.
pub fn between(from: Value, to: Value, share: Share) -> Value {
  claim identical(result, part_way(from, to, share))
  claim min(from, to) <= result <= max(from, to)
  claim if share == 0.0 { result == from }
  claim if share == 1.0 { result == to }

  // Rounding could otherwise stop just short of the end, or go just past it.
  if share == 1.0 { return to }
  (from + (to - from) * share).clamp(min(from, to), max(from, to))
}

// The claims' own version of `between`.
pub spec fn part_way(from: Value, to: Value, share: F64) -> F64 {
  if share == 1.0 {
    to
  } else {
    (from + (to - from) * share).clamp(min(from, to), max(from, to))
  }
}

pub proof fn starts_at_from(from: Value, to: Value) { claim part_way(from, to, 0.0) == from }

// Rounding doesn't change which of two sums is larger.
pub proof fn keeps_order(low: F64, low_added: F64, high: F64, high_added: F64) {
  require -1e18 <= low <= high <= 1e18, -1e18 <= low_added <= high_added <= 1e18
  claim low + low_added <= high + high_added
}

// Returns the share of a gap that a first-order lag closes in some time. Both are in one unit.
pub fn closed_in(elapsed: F64, time_constant: F64) -> Share {
  require elapsed >= 0.0, time_constant >= 0.0

  if time_constant == 0.0 { 1.0 } else { -(-elapsed / time_constant).expm1() }
}

expect between(10.0, 20.0, 0.25) == 12.5
expect between(1e18, 1.0, 1.0) == 1.0
expect closed_in(0.0, 5.0) == 0.0
expect closed_in(5.0, 5.0).is_near(0.632, 0.001)
expect closed_in(1.0, 0.0) == 1.0
