type Seconds = u16 where it > 0

fn settings_for(tick: Seconds, lag: u16, response: u16?, max_delay: u8) -> Settings {
  Settings {
    tick: 1s * Int(tick),
    gain: 1.0,
    time_constant: 1s * Int(lag),
    response_time: response.map(seconds => 1s * Int(seconds)),
    max_delay,
    min_output: 0.0,
    max_output: 1.0,
  }
}

// Returns the push after one interval between readings.
fn push_after(settings: Settings, caution: numbers.Share, interval: Duration) -> F64 {
  first = Reading { at: 0s, measured: 0.0, applied: 0.0 }
  var controller = Controller.new(settings, first)
  controller.observe(Reading { ..first, at: interval })
  controller.timing.push(settings, caution)
}

test "more caution always means a softer push, and never none at all" (
  tick: Seconds,
  lag: u16,
  response: u16?,
  max_delay: u8,
  interval: Seconds,
) {
  settings = settings_for(tick, lag, response, max_delay)
  pushes =
    List.filled_by(11, tenths => push_after(settings, F64(tenths) / 10.0, 1s * Int(interval)))
  for index in 1..pushes.size { expect 0.0 < pushes[index] <= pushes[index - 1] }
  expect pushes[10] < pushes[0]
}

test "full caution softens the push when readings are 73 ticks apart" {
  settings = settings_for(tick: 1, lag: 10, response: 0, max_delay: 0)
  expect push_after(settings, 1.0, 73s) < 0.5 * push_after(settings, 0.0, 73s)
}

test "neither an early reading nor one outage makes it push harder" (
  tick: Seconds,
  lag: u16,
  response: u16?,
  interval: Seconds,
) {
  settings = settings_for(tick, lag, response, 3)
  expect push_after(settings, 0.0, 1s * Int(interval)) <= push_after(settings, 0.0, settings.tick)
}
