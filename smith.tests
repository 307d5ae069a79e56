type Seconds = u16 where it > 0

fn settings_for(tick: Seconds, lag: u16, response: u16?, max_delay: u8) -> Settings {
  Settings {
    tick: 1s * Int(tick),
    gain: 1.0,
    time_constant: 1s * Int(lag),
    response_time: response.map(seconds => 1s * Int(seconds)),
    max_delay,
    min_output: 0.0,
    max_output: 1.0,
  }
}

test "more caution always means a softer push, and never none at all" (
  tick: Seconds,
  lag: u16,
  response: u16?,
  max_delay: u8,
  interval: Seconds,
) {
  settings = settings_for(tick, lag, response, max_delay)
  pushes = List.filled_by(11, tenths => push(settings, F64(tenths) / 10.0, 1s * Int(interval)))
  for index in 1..pushes.size { expect 0.0 < pushes[index] <= pushes[index - 1] }
  expect pushes[10] < pushes[0]
}

test "full caution softens the push when readings are 73 ticks apart" {
  settings = settings_for(tick: 1, lag: 10, response: 0, max_delay: 0)
  expect push(settings, 1.0, 73s) < 0.5 * push(settings, 0.0, 73s)
}

test "readings that are sparser or denser than a tick never make it push harder" (
  tick: Seconds,
  lag: u16,
  response: u16?,
  interval: Seconds,
) {
  settings = settings_for(tick, lag, response, 3)
  usual_push = push(settings, 0.0, settings.tick)
  actual = push(settings, 0.0, 1s * Int(interval))
  expect if interval <= tick { actual == usual_push } else { actual <= usual_push }
}
