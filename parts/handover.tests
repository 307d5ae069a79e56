fn blended(handover: Handover) -> F64 { handover.blend(delay => F64(delay)) }

test "a fade starts at the old delay, and ends at the new one" {
  var handover = Handover.new(10)
  handover.offer(30)
  expect blended(handover) == 10.0
  handover.advance(0.05)
  expect blended(handover) == 11.0
  for _ in 0..20 { handover.advance(0.05) }
  expect blended(handover) == 30.0
}

test "no offer moves the blend, and no step moves it more than a tenth" (steps: List<(u8, u8)>) {
  var handover = Handover.new(0)
  for (delay, step) in steps {
    before = blended(handover)
    handover.offer(delay)
    expect blended(handover) == before
    handover.advance(F64(step) / 255.0)
    expect blended(handover).is_near(before, 0.1 * F64((handover.to - handover.from).abs()) + 1e-9)
  }
}
