// Statistics of a series of numbers.

pub fn mean(values: [F64]) -> F64 { values.sum() / F64(values.size) }

// Returns the deviation of the noise in a series. It goes by how far each value is from the line
// between its neighbors, so that a smooth movement counts for little.
pub fn noise_in(values: [F64]) -> F64 {
  // A bend has 1 + 4 + 1 times the variance of one value.
  (mean(bends(values).map(bend => bend * bend)) / 6.0).sqrt()
}

// Returns the same, but isn't misled by a few jumps. The median bend of normal noise is 1.65
// deviations, so it's seldom the smaller of the two for that.
pub fn steady_noise_in(values: [F64]) -> F64 {
  sizes = bends(values).sorted_by(bend => bend)
  min(noise_in(values), sizes[sizes.size / 2])
}

fn bends(values: [F64]) -> List<F64> {
  require values.size >= 3

  List.filled_by(values.size - 2, at => (values[at] - 2.0 * values[at + 1] + values[at + 2]).abs())
}
