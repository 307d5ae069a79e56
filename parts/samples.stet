// Statistics of a series of numbers.

pub fn mean(values: [F64]) -> F64 { values.sum() / F64(values.size) }

// Returns the deviation of the noise in a series. It goes by how far each value is from the line
// between its neighbors, so that a smooth movement counts for little.
pub fn noise_in(values: [F64]) -> F64 {
  require values.size >= 3

  var total = 0.0
  for index in 2..values.size {
    bend = values[index] - 2.0 * values[index - 1] + values[index - 2]
    total += bend * bend
  }

  // A bend has 1 + 4 + 1 times the variance of one value.
  (total / (6.0 * F64(values.size - 2))).sqrt()
}
