// Returns the trace of a step of 10 from tick 100 to tick 400, by the lag's own formula.
// `unsettled` is what's left of an earlier movement at tick 0.
fn pulse(gain: F64, lag: F64, delay: F64, gap: Int = 1, unsettled: F64 = 0.0) -> Trace {
  measurements = List.filled_by(700 / gap, index => {
    at = F64(index * gap)
    level = 10.0 * (risen(at - 100.0 - delay, lag) - risen(at - 400.0 - delay, lag))
    Point { at, value: 45.0 + gain * level + unsettled * (1.0 - risen(at, lag)) }
  })

  changes: List<Point> = [Point { at: 100.0, value: 10.0 }, Point { at: 400.0, value: 0.0 }]
  Trace { changes, measurements }
}

fn risen(time: F64, lag: F64) -> F64 {
  if time <= 0.0 { 0.0 } else { 1.0 - (-time / lag).exp() }
}

test "a lag is recovered, even from sparse measurements or a start that hadn't settled" {
  (gain, lag, delay) = each((0.6, 12.0, 48.0), (-3.0, 150.0, 0.0), (0.01, 5.0, 17.4))
  (gap, unsettled) = each((1, 0.0), (12, 0.0), (5, 2.0))
  found = pulse(gain, lag, delay, gap, unsettled).best_fit(0.0, 120.0)
  expect (found.gain / gain).is_near(1.0, 0.001)
  expect (found.time_constant / lag).is_near(1.0, 0.01)
  expect found.delay.is_near(delay, 0.1)
}

test "a pure delay gets no time constant, and the whole delay of those that fit" {
  delay = each(0.0, 1.0, 37.0, 120.0)
  found = pulse(0.6, 0.0, delay).best_fit(0.0, 120.0)
  expect found.time_constant == 0.0 and found.delay == delay and found.response.is_near(6.0, 1e-9)
}

test "the delay stays in its range" {
  expect pulse(0.6, 12.0, 48.0, gap: 5).best_fit(10.0, 41.0).delay == 41.0
  expect pulse(0.6, 12.0, 48.0, gap: 5).best_fit(55.0, each(55.0, 70.0)).delay == 55.0
}

expect pulse(0.0, 12.0, 48.0, gap: 10).best_fit(0.0, 120.0).response == 0.0
