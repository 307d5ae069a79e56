// The claims in smith.stet and proved.stet are written in terms of these definitions. They call
// none of the code that they judge, so that one slip can't change both. The claims do call the code
// for the push, its timing and how much of a remembered miss is left, so those are only tested.
part of smith

spec fn is_usable(number: F64) -> Bool { -1e18 <= number <= 1e18 }

spec fn are_usable(settings: Settings) -> Bool {
  settings.tick > 0s
    and settings.time_constant >= 0s
    and (settings.response_time else 0s) >= 0s
    and is_usable(settings.gain)
    and settings.gain.abs() >= 1e-18
    and settings.min_delay >= 0
    and settings.min_delay <= (settings.initial_delay else settings.min_delay) <= settings.max_delay
    and -1e18 <= settings.min_output < settings.max_output <= 1e18
    and 0.0 < (settings.revealing_change else 1.0) <= 1e18
    and 0.0 <= settings.actuator_allowance <= 1e18
    and 0.0 < (settings.largest_move else 1.0) <= 1e18
}

spec fn can_test(plan: TestPlan, base: F64, settings: Settings) -> Bool {
  is_usable(plan.step)
    and plan.step.abs() >= enough_to_reveal(settings)
    and 0.0 < plan.band <= 1e18
    and plan.time_limit > 0s
    and settings.min_output <= base <= settings.max_output
    and settings.min_output <= base + plan.step <= settings.max_output
}

// Says that two controllers differ in nothing but their tests and findings.
spec fn Controller.steers_as(self, other: Controller) -> Bool {
  identical(self, Controller { ..other, step_test: @step_test, standby: @standby })
}

// Says that two outputs that were reported from some time on differ by a revealing change.
spec fn has_step_since(settings: Settings, outputs: [Applied], since: Duration) -> Bool {
  any one in outputs {
    any other in outputs {
      one.until >= since
        and other.until >= since
        and are_a_step(one, other, enough_to_reveal(settings))
    }
  }
}

// What the actuator fell short by in a reading, as far as the user allowed for.
spec fn owed(reading: Reading, settings: Settings) -> F64 {
  missing = (reading.asked else reading.applied) - reading.applied
  missing.clamp(-settings.actuator_allowance, settings.actuator_allowance)
}

spec fn Controller.owes_nothing(self) -> Bool {
  @make_up.latest == 0.0 and @make_up.earlier() == 0.0
}

// Where one move gets to from the applied output, on the way to the one that's wanted.
spec fn moved_toward(wanted: F64, applied: F64, settings: Settings) -> F64 {
  goal = wanted.clamp(settings.min_output, settings.max_output)
  move = settings.largest_move else return goal
  if goal > applied + move {
    max(applied + move, settings.min_output)
  } else if goal < applied - move {
    min(applied - move, settings.max_output)
  } else {
    goal
  }
}

// An output is within the limits both before and after it's made up.
spec fn made_up(wanted: F64, make_up: F64, settings: Settings) -> F64 {
  plain = wanted.clamp(settings.min_output, settings.max_output)
  (plain + make_up).clamp(settings.min_output, settings.max_output)
}

// The part of the model's level that the latest measurement could show, going by the old delay and
// the new one in their shares of the fade.
spec fn Controller.faded_level(self) -> F64 {
  fade = @estimator.handover
  part_way(
    @model_measured.level_before(fade.from),
    @model_measured.level_before(fade.to),
    fade.share,
  )
}

internal spec fn Controller.has_settings(self, settings: Settings) -> Bool {
  identical(@settings(), settings)
}

// The applied output of each reading that was accepted, from the first on.
internal spec fn Controller.outputs(self) -> [Applied] { @estimator.variation.outputs }

// Says that a revealing change took effect at most three horizons before a time.
spec fn is_revealed(settings: Settings, outputs: [Applied], now: Duration) -> Bool {
  window = three_horizons(settings)
  any time: Duration {
    now - time <= window and changes_at(outputs, time, enough_to_reveal(settings), window)
  }
}

spec fn three_horizons(settings: Settings) -> Duration {
  (settings.tick * settings.max_delay + settings.tick + settings.time_constant / 4) * 3
}

internal spec fn enough_to_reveal(settings: Settings) -> F64 {
  settings.revealing_change else ((settings.max_output - settings.min_output) / 20.0)
}
