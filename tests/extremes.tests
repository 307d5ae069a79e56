import smith { Controller, Reading, Settings }

const numbers: List<F64> = [0.0, 5e-324, 1e-160, -1e-18, 1.0, -1.0, 37.5, 100.0, 1e18, -1e18]
const gains: List<F64> = [1e-18, -1e-18, 0.5, -3.0, 1e18, -1e18]
const forever = Duration.from_seconds(Int.max_value())
const spans: List<Duration> = [1us, 3us, 400ms, 1s, 7s, 24h, forever]

fn pick<T: Copy>(choices: [T], choice: u8) -> T { choices[Int(choice) % choices.size] }

// Each field picks from one of the lists above. A step is repeated, to give the evidence time.
data Setup {
  tick: u8,
  gain: u8,
  lag: u8?,
  response: u8?,
  limit: u8,
  allowance: u8,
  delays: (u8, u8),
}

data Step { wait: u8, measured: u8?, applied: u8, asked: u8?, target: u8, repeats: u8 }

fn settings_for(setup: Setup) -> Settings {
  min_delay = Int(setup.delays.0) % 4
  Settings {
    tick: pick(spans, setup.tick),
    gain: pick(gains, setup.gain),
    time_constant: setup.lag.map(choice => pick(spans, choice)) else 0s,
    response_time: setup.response.map(choice => pick(spans, choice)) else 0s,
    min_delay,
    max_delay: min_delay + Int(setup.delays.1) % 8,
    min_output: 0.0,
    max_output: pick([5e-324, 1e-160, 1.0, 100.0, 1e18], setup.limit),
    actuator_allowance: pick(numbers, setup.allowance).abs(),
  }
}

test "no accepted input makes it panic or leave its limits" (setup: Setup, steps: List<Step>) {
  settings = settings_for(setup)
  var now = -forever
  var controller = Controller.new(settings, Reading { at: now, measured: 0.0, applied: 0.0 })
  for step in steps {
    for _ in 0..=Int(step.repeats) % 8 {
      if now == forever { return }
      now += pick(spans, step.wait)
      measured = step.measured.map(choice => pick(numbers, choice))
      asked = step.asked.map(choice => pick(numbers, choice))
      applied = pick(numbers, step.applied)
      controller.observe(Reading { at: now, measured, applied, asked })

      expect 0.0 <= controller.output(pick(numbers, step.target)) <= settings.max_output
      expect settings.min_delay <= controller.delay() <= settings.max_delay
      expect controller.predicted().is_finite()
    }
  }
}
