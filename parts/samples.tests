import random

expect mean([1.0, 2.0, 6.0]) == 3.0
expect noise_in([1.0, 3.0, 5.0, 7.0]) == 0.0
expect steady_noise_in([1.0, 1.0, 1.0, 1.0, 9.0, 9.0, 9.0]) == 0.0

test "noise is told from the ramp that it rides on" {
  var rng = random.new(1), values = List<F64>()
  for index in 0..5000 { values.push(F64(index) + 0.2 * rng.normal()) }
  expect noise_in(values).is_near(0.2, 0.01) and steady_noise_in(values) == noise_in(values)
}
