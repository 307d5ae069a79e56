// Returns the level after a clear response with this misfit, and then a long time at rest.
fn settled(misfit: Share) -> F64 {
  var caution = Caution()
  caution.update(1.0, misfit, is_clear_response: true, is_swinging: false, spacing: 0.0)
  for _ in 0..300 {
    caution.update(1.0, 0.0, is_clear_response: false, is_swinging: false, spacing: 0.0)
  }

  caution.level
}

expect settled(0.05).is_near(0.0, 1e-9)
expect settled(0.3).is_near(0.5, 1e-9)
expect settled(0.55) == 1.0

test "caution rises within a quarter of a horizon, and takes a whole one to fall" {
  var caution = Caution()
  for _ in 0..100 {
    caution.update(0.01, 0.0, is_clear_response: true, is_swinging: false, spacing: 0.0)
  }

  expect caution.level.is_near(0.368, 0.001)

  caution.level = 0.0
  for _ in 0..25 {
    caution.update(0.01, 1.0, is_clear_response: false, is_swinging: false, spacing: 0.0)
  }

  expect caution.level.is_near(0.632, 0.001)
}
