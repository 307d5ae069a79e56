import ./settings { Settings }

// The horizon is 46 s.
const usual = Settings {
  tick: 1s,
  gain: 1.0,
  time_constant: 20s,
  max_delay: 40,
  initial_delay: 40,
  min_output: 0.0,
  max_output: 100.0,
}

// An estimator that watches a step of 30, which began at 0 s.
type Watcher { delay: Int, seconds: Int = 0, model: Model, estimator: Estimator }

fn Watcher.new(delay: Int) -> Watcher {
  Watcher { delay, model: Model(1s, 20s, 40, 0.0), estimator: Estimator(usual, 0s, 0.0, 0.0) }
}

fn Watcher.read_after(edit self, seconds: Int) {
  @seconds += seconds
  measured = 30.0 - 30.0 * (-F64(max(0, @seconds - @delay)) / 20.0).exp()
  @model.advance(1s * seconds, 30.0)
  @estimator.observe(1s * @seconds, measured, 30.0, @model)
}

test "a new delay's better fit earns trust only as it fades in" {
  // The twin is put back on the old delay after each reading, and differs in nothing else.
  var watcher = Watcher(each(3, 12, 25, 32)), twin = copy watcher
  var trust_gained = 0.0
  for _ in 0..150 {
    watcher.read_after(1)
    twin.read_after(1)
    twin.estimator.handover = Handover(40)

    // A share of the fade calls for at most twice that share less caution, and a second closes less
    // than a 46th of the gap. At the adoption itself, the share is 0.
    fade = watcher.estimator.handover
    share = if fade.to == 40 { 0.0 } else { fade.share }
    gained = twin.estimator.caution.level - watcher.estimator.caution.level
    expect gained - trust_gained <= 2.0 * share / 46.0
    expect share > 0.0 or gained == 0.0
    trust_gained = gained
  }

  expect watcher.estimator.handover.to == watcher.delay and trust_gained > 0.05
}
