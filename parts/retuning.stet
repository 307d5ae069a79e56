// The two models that can run beside the one in charge: one whose findings may yet be accepted, and
// one that they're replacing. Both follow the applied output, so they know what's on its way.
import ./findings { Findings }
import ./handover { Handover, fade_step, further }
import ./model { Model, Span }
import ./numbers { Share, Value }
import ./settings { ValidSettings }
import ./variation { Applied }

pub type Standby {
  pub readonly findings: Findings,
  pub readonly model: Model,
  // The model as it was at the latest measurement.
  pub readonly model_measured: Model,
}

// Runs the model that a test found over that test's outputs, the last of which had a measurement.
pub fn Standby.new(findings: Findings, settings: ValidSettings, outputs: [Applied]) -> Standby {
  var model =
    Model.new(settings.tick, findings.time_constant, settings.max_delay, outputs[0].output)
  for index in 1..outputs.size {
    model.advance(outputs[index].until - outputs[index - 1].until, outputs[index].output)
  }

  Standby { findings, model_measured: model, model }
}

pub fn Standby.observe(edit self, interval: Span, applied: Value, is_measured: Bool) {
  @model.advance(interval, applied)
  if is_measured { @model_measured = @model }
}

// It keeps the delay and the caution that it had, since the new model's fit says nothing for it.
pub data Outgoing {
  settings: ValidSettings,
  model: Model,
  delays: Handover,
  caution: Share,
  level_measured: Value,
  // How much of the output the new model has taken over.
  replaced: Share = 0.0,
}

// Takes note of a measurement that came some seconds after the last, once the model is up to date.
pub fn Outgoing.fade(edit self, seconds: F64, horizon: F64) {
  @level_measured = @delays.blend(delay => @model.delayed(delay))
  @replaced = further(@replaced, fade_step(seconds, horizon))
}
