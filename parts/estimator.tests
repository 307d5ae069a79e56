import ./settings { Settings }

// The horizon is 46 s.
const usual = Settings {
  tick: 1s,
  gain: 1.0,
  time_constant: 20s,
  max_delay: 40,
  min_output: 0.0,
  max_output: 100.0,
}

// An estimator that watches a step of 30, which began at 0 s.
type Watcher { delay: Int, seconds: Int = 0, model: Model, estimator: Estimator }

fn Watcher.new(delay: Int, guess: Int = 40) -> Watcher {
  estimator = Estimator(Settings { ..usual, initial_delay: guess }, 0s, 0.0, 0.0)
  Watcher { delay, model: Model(1s, 20s, 40, 0.0), estimator }
}

fn Watcher.read_after(edit self, seconds: Int) {
  @seconds += seconds
  measured = 30.0 - 30.0 * (-F64(max(0, @seconds - @delay)) / 20.0).exp()
  @model.advance(1s * seconds, 30.0)
  @estimator.observe(1s * @seconds, measured, 30.0, @model, is_whole_move: false)
}

test "a new delay's better fit earns trust only as it fades in" {
  // The twin is put back on the old delay after each reading, and differs in nothing else.
  var watcher = Watcher(each(3, 12, 25, 32)), twin = copy watcher
  var trust_gained = 0.0
  for _ in 0..150 {
    watcher.read_after(1)
    twin.read_after(1)
    twin.estimator.handover = Handover(40)

    // A share of the fade calls for at most twice that share less caution, and a second closes less
    // than a 46th of the gap. At the adoption itself, the share is 0.
    fade = watcher.estimator.handover
    share = if fade.to == 40 { 0.0 } else { fade.share }
    gained = twin.estimator.caution.level - watcher.estimator.caution.level
    expect gained - trust_gained <= 2.0 * share / 46.0
    expect share > 0.0 or gained == 0.0
    trust_gained = gained
  }

  expect watcher.estimator.handover.to == watcher.delay and trust_gained > 0.05
}

// Returns a watcher at the reading where the evidence first points to its delay.
fn at_first_best_delay(delay: Int, guess: Int) -> Watcher {
  var watcher = Watcher(delay, guess)
  while watcher.estimator.evidence.best_delay() is none and watcher.seconds < 100 {
    watcher.read_after(1)
  }

  expect watcher.estimator.evidence.best_delay() == delay
  watcher
}

test "a best delay is adopted once it has stood for a horizon" {
  var watcher = at_first_best_delay(each(3, 12, 25), guess: 0)
  for _ in 0..45 { watcher.read_after(1) }
  expect watcher.estimator.handover.to == 0
  watcher.read_after(1)
  expect watcher.estimator.handover.to == watcher.delay
}

test "a best delay isn't adopted before its third measurement, however long it has stood" {
  // It first gathers enough evidence to outlast a silence, and then starts to count again.
  var watcher = at_first_best_delay(each(3, 12), guess: 0)
  for _ in 0..20 { watcher.read_after(1) }
  watcher.estimator.streak = none

  watcher.read_after(1)
  watcher.read_after(50)
  expect watcher.estimator.streak == Streak { delay: watcher.delay, seconds: 50.0, count: 2 }
  expect watcher.estimator.handover.to == 0
  watcher.read_after(1)
  expect watcher.estimator.handover.to == watcher.delay
}

test "a confirmed best delay waits until the current delay has had its chance to show" {
  var watcher = at_first_best_delay(3, guess: 40)
  for _ in 0..46 { watcher.read_after(1) }
  expect watcher.estimator.is_confirmed() and watcher.estimator.handover.to == 40
  for _ in 0..10 { watcher.read_after(1) }
  expect watcher.estimator.handover.to == 3
}

test "a best delay that wanders a little still stands, and one that jumps starts again" {
  var estimator = Estimator(usual, 0s, 0.0, 0.0)
  estimator.streak = Streak { delay: 20, seconds: 30.0, count: 3 }
  expect estimator.streak_with(each(17, 20, 23), 1.0)
    == Streak { delay: 20, seconds: 31.0, count: 3 }
  jumped = each(16, 24)
  expect estimator.streak_with(jumped, 1.0) == Streak { delay: jumped }
}
