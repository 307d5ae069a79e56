const relay = Settings {
  tick: 1s,
  gain: 1.0,
  time_constant: 0s,
  max_delay: 0,
  min_output: 0.0,
  max_output: 100.0,
  actuator_allowance: 100.0,
}

// This calls for an output that equals the target.
const direct = Steering { level: 0.0, push: 1.0, measured: 0.0, gain: 1.0, on_its_way: 0.0 }

// A relay gives 100 for 60, and is then asked for 0 for some readings.
fn off_for(readings: Int) -> MakeUp {
  var make_up = MakeUp(relay, 60.0, 100.0)
  for _ in 0..readings { make_up.observe(relay, 0.0, 0.0, direct) }
  make_up
}

test "readings at a limit pay a miss off by what they were short of the aim, and no further" {
  expect off_for(3).amount(each(Aim.target(10.0), Aim.test_output(10.0))) == -10.0
  expect off_for(5).amount(:target(10.0)) == 0.0
}

test "a target out of reach adds nothing to a miss, which is forgotten after 64 readings" {
  expect off_for(64).amount(:target(-1000.0)) == -40.0
  expect off_for(each(65, 200)).amount(:target(-1000.0)) == 0.0
}

const forgetting: List<(F64?, F64)> = [(none, 0.0), (20.0, 20.0), (0.0, 40.0)]

test "a miss is forgotten by a reading that has no asked, leaves the limit or misses by as much" {
  (asked, applied) = each(forgetting)
  var make_up = off_for(1)
  make_up.observe(relay, asked, applied, direct)
  make_up.observe(relay, 0.0, 0.0, direct)
  expect make_up.amount(:target(0.0)) == 0.0
}
