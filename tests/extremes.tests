import smith { Controller, Reading, Settings, TestPlan }

const numbers: List<F64> = [0.0, 5e-324, 1e-160, -1e-18, 1.0, -1.0, 37.5, 100.0, 1e18, -1e18]
const gains: List<F64> = [1e-18, -1e-18, 0.5, -3.0, 1e18, -1e18]
const forever = Duration.from_seconds(Int.max_value())
const spans: List<Duration> = [1us, 3us, 400ms, 1s, 7s, 24h, forever]

fn pick<T: Copy>(choices: [T], choice: u8) -> T { choices[Int(choice) % choices.size] }

// Each field picks from one of the lists above. A step is repeated, to give the evidence time.
data Setup {
  tick: u8,
  gain: u8,
  lag: u8?,
  response: u8?,
  limit: u8,
  allowance: u8,
  move: u8?,
  delays: (u8, u8),
}

data Step { wait: u8, measured: u8?, applied: u8, asked: u8?, target: u8, repeats: u8 }

fn settings_for(setup: Setup) -> Settings {
  min_delay = Int(setup.delays.0) % 4
  Settings {
    tick: pick(spans, setup.tick),
    gain: pick(gains, setup.gain),
    time_constant: setup.lag.map(choice => pick(spans, choice)) else 0s,
    response_time: setup.response.map(choice => pick(spans, choice)) else 0s,
    min_delay,
    max_delay: min_delay + Int(setup.delays.1) % 8,
    min_output: 0.0,
    max_output: pick([5e-324, 1e-160, 1.0, 100.0, 1e18], setup.limit),
    actuator_allowance: pick(numbers, setup.allowance).abs(),
    largest_move: setup.move.map(choice => pick([5e-324, 1e-160, 1.0, 100.0, 1e18], choice)),
  }
}

test "no accepted input makes it panic or leave its limits" (setup: Setup, steps: List<Step>) {
  settings = settings_for(setup)
  var now = -forever
  var controller = Controller.new(settings, Reading { at: now, measured: 0.0, applied: 0.0 })
  for step in steps {
    for _ in 0..=Int(step.repeats) % 8 {
      if now == forever { return }
      now += pick(spans, step.wait)
      measured = step.measured.map(choice => pick(numbers, choice))
      asked = step.asked.map(choice => pick(numbers, choice))
      applied = pick(numbers, step.applied)
      controller.observe(Reading { at: now, measured, applied, asked })

      expect 0.0 <= controller.output(pick(numbers, step.target)) <= settings.max_output
      expect settings.min_delay <= controller.delay() <= settings.max_delay
      expect controller.predicted().is_finite()
    }
  }
}

// The process answers at once, with a gain that may be nothing like the declared one.
test "no step test makes it panic or leave its limits, nor do its findings" (
  setup: Setup,
  gain: u8?,
  glitch: (u8, u8, u8)?,
) {
  set_time_limit(120s)
  declared = settings_for(setup)
  settings = Settings { ..declared, time_constant: min(declared.time_constant, declared.tick * 2) }
  real_gain = gain.map(choice => pick(gains, choice)) else settings.gain
  var now = -forever
  var controller = Controller.new(settings, Reading { at: now, measured: 0.0, applied: 0.0 })
  controller.start_test(TestPlan { step: settings.max_output, band: 1e18, time_limit: forever })
  for index in 0..150 {
    if now == forever { return }
    now += settings.tick
    asked = controller.output(1.0)
    expect 0.0 <= asked <= settings.max_output and controller.predicted().is_finite()

    controller.observe(
      if glitch is some((at, measured, applied)) and Int(at) == index {
        Reading { at: now, measured: pick(numbers, measured), applied: pick(numbers, applied) }
      } else {
        Reading { at: now, measured: (real_gain * asked).clamp(-1e18, 1e18), applied: asked }
      }
    )

    controller.accept_findings() catch _ {}
  }
}
