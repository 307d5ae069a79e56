// The two models that can run beside the one in charge: one whose findings may yet be accepted, and
// one that they're replacing. Both follow the applied output, so they know what's on its way.
import ./findings { Findings }
import ./handover { Handover, further }
import ./model { Model, Span }
import ./numbers { Share, Value, part_way }
import ./predictor { Predictor }
import ./settings { Settings, ValidSettings }
import ./variation { Applied }

pub type Standby {
  pub readonly findings: Findings,
  pub readonly model: Model,
  // The model as it was at the latest measurement.
  pub readonly model_measured: Model,
}

pub spec fn Standby.is_for(self, settings: Settings) -> Bool {
  @model.is_for(settings.tick, @findings.time_constant, settings.max_delay)
}

// Runs the model that a test found over that test's outputs, the last of which had a measurement.
pub fn Standby.new(findings: Findings, settings: ValidSettings, outputs: [Applied]) -> Standby {
  claim identical(result.findings, findings) and result.is_for(settings)

  var model =
    Model.new(settings.tick, findings.time_constant, settings.max_delay, outputs[0].output)
  for index in 1..outputs.size {
    model.advance(outputs[index].until - outputs[index - 1].until, outputs[index].output)
  }

  Standby { findings, model_measured: model, model }
}

pub fn Standby.observe(edit self, interval: Span, applied: Value, is_measured: Bool) {
  claim @model.follows(old @model, interval, applied)
  claim identical(@model_measured, if is_measured { @model } else { old @model_measured })

  @model.advance(interval, applied)
  if is_measured { @model_measured = @model }
}

// It keeps the delay and the caution that it had, since the new model's fit says nothing for it.
pub data Outgoing {
  predictor: Predictor,
  delays: Handover,
  caution: Share,
  // How much of the output the new model has taken over.
  replaced: Share = 0.0,
}

// `due` is how much of the fade is due, if the reading has a measurement.
pub fn Outgoing.observe(edit self, interval: Span, applied: Value, due: Share?) {
  claim @follows(old self, interval, applied, due is not none)

  @predictor.model.advance(interval, applied)
  step = due else return
  @predictor.note_measurement(@delays)
  @replaced = further(@replaced, step)
}

// Says that this has followed the applied output, and that only a measurement has taken any of its
// share, and then at most a tenth of the whole.
pub spec fn Outgoing.follows(
  self,
  earlier: Outgoing,
  interval: Duration,
  applied: Value,
  is_measured: Bool,
) -> Bool {
  model = @predictor.model
  identical(@predictor.settings, earlier.predictor.settings)
    and identical(@delays, earlier.delays)
    and identical(@caution, earlier.caution)
    and model.follows(earlier.predictor.model, interval, applied)
    and if is_measured {
      earlier.replaced <= @replaced <= earlier.replaced + 0.1
        and @predictor.level_measured == part_way(
          model.level_before(@delays.from),
          model.level_before(@delays.to),
          @delays.share,
        )
    } else {
      @replaced == earlier.replaced
        and @predictor.level_measured == earlier.predictor.level_measured
    }
}
