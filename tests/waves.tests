// A steady wave can't tell apart delays that differ by whole periods.
import math { tau }
import smith { Settings }
import ./heater { heater, right, trained }
import ./rig { Plant, Rig, Row, peak }

// A sine wave in the target, or else in an output that's applied by hand.
data Wave { period: Duration, height: F64, middle: F64 = 0.0, is_by_hand: Bool = false }

fn follow(edit rig: Rig, wave: Wave, time: Duration = 2h) -> ignorable List<Row> {
  var rows = List<Row>()
  for tick in 0..time / 5s {
    offset = wave.middle + wave.height * (tau * 5.0 * F64(tick) / wave.period.float_seconds()).sin()
    asked = if wave.is_by_hand { 50.0 + offset } else { rig.controller.output(45.0 + offset) }
    rows.push(rig.apply(asked))
  }

  rows
}

fn keeps_delay_near(rows: [Row], delay: Int) -> Bool {
  rows.all(row => (row.delay - delay).abs() <= 1)
}

test "a wave in the target leaves the delay, and the next rise doesn't overshoot" {
  var rig = trained(right, Plant { ..heater, delay: 242s })
  expect rig.controller.delay() == 48
  expect keeps_delay_near(follow(edit rig, Wave { period: 152s, height: 10.0 }), 48)
  expect peak(rig.steer(60.0, 2h)) <= 60.3
}

test "a wave that's applied by hand leaves the delay" {
  var rig = trained(right, Plant { ..heater, delay: 142s })
  expect keeps_delay_near(
    follow(edit rig, Wave { period: 98s, height: 20.0, is_by_hand: true }),
    28,
  )
}

test "after a wave, a step still reveals a delay that has changed by a period" {
  var rig = trained(right, Plant { ..heater, delay: 242s })
  follow(edit rig, Wave { period: 152s, height: 10.0 })
  rig.steer(45.0, 1h)
  rig.plant.delay = 90s
  rig.steer(60.0, 20m)
  expect rig.controller.delay() == 18
}

type DelayTenths = Int where 600 <= it <= 3000
type PeriodTenths = Int where 150 <= it <= 2400

test "no steady wave moves a right delay, wherever that and its period fall between ticks" (
  delay: DelayTenths,
  period: PeriodTenths,
  lag: u8,
  is_by_hand: Bool,
  is_noisy: Bool,
) {
  set_time_limit(120s)
  plant = Plant { ..heater, delay: 100ms * delay, lag: 1s * Int(lag) }
  var rig = trained(Settings { ..right, time_constant: plant.lag }, plant)
  found = rig.controller.delay()
  expect (5s * found - plant.delay).abs() < 5s

  if is_noisy { rig.plant.noise = 0.05 }
  wave = Wave { period: 100ms * period, height: 20.0, is_by_hand }
  expect keeps_delay_near(follow(edit rig, wave), found)
  expect keeps_delay_near(rig.steer(45.0, 30m), found)
}

test "a wave leaves a delay at an end of the range, though a wrong lag shifts its fit past that" {
  (delay, lag) = each((60s, 45s), (300s, 80s))
  var rig = trained(right, Plant { ..heater, delay, lag })
  expect keeps_delay_near(follow(edit rig, Wave { period: 230s, height: 20.0 }), delay / 5s)
}

test "a step on top of a wave still reveals a delay that has changed by a period" {
  var rig = trained(right, Plant { ..heater, delay: 242s })
  wave = Wave { period: 150s, height: 20.0, is_by_hand: true }
  follow(edit rig, wave)
  rig.plant.delay = 92s
  follow(edit rig, wave)
  follow(edit rig, Wave { ..wave, middle: 10.0 }, 20m)
  expect rig.controller.delay() == 18
}
