// Steers by one model: works out where the process will end up, and what output that calls for.
import ./handover { Handover }
import ./model { Model }
import ./numbers { Share, Value }
import ./push { Timing }
import ./settings { ValidSettings }

pub data Predictor {
  settings: ValidSettings,
  model: Model,
  // The model's delayed level at the latest measurement, which is as much as that could show.
  level_measured: Value,
}

// Starts at rest, with nothing on its way.
pub fn Predictor.new(settings: ValidSettings, applied: Value) -> Predictor {
  model = Model.new(settings.tick, settings.time_constant, settings.max_delay, applied)
  Predictor { settings, model, level_measured: applied }
}

// Notes that the process has just been measured, and is taken to have these delays.
pub fn Predictor.note_measurement(edit self, delays: Handover) {
  @level_measured = delays.blend(delay => @model.delayed(delay))
}

// Returns the corrections that the latest measurement couldn't show yet, in the output's units.
fn Predictor.on_its_way(self) -> F64 { @model.level - @level_measured }

// Returns what the latest measurement will be once those have arrived.
pub fn Predictor.predicted(self, measured: Value) -> F64 {
  measured + @settings.gain * @on_its_way()
}

// Returns the output that this model calls for, within the limits.
pub fn Predictor.output(
  self,
  target: Value,
  measured: Value,
  caution: Share,
  timing: Timing,
) -> F64 {
  claim @settings.min_output <= result <= @settings.max_output
  claim result == @called_for(target, measured, timing.push(@settings, caution), @level_measured)
  claim if (target - measured) / @settings.gain == @model.level - @level_measured {
    result == @model.level.clamp(@settings.min_output, @settings.max_output)
  }

  wanted = @steering(measured, caution, timing).toward(target)
  wanted.clamp(@settings.min_output, @settings.max_output)
}

pub fn Predictor.steering(self, measured: Value, caution: Share, timing: Timing) -> Steering {
  Steering {
    level: @model.level,
    push: timing.push(@settings, caution),
    measured,
    gain: @settings.gain,
    on_its_way: @on_its_way(),
  }
}

// The control law as it stands at one reading. It can be kept, and given a target later.
pub data Steering { level: F64, push: F64, measured: F64, gain: F64, on_its_way: F64 }

// This is a PI controller whose integral term is the model's level. That only follows what was
// applied, so it can't wind up.
pub fn Steering.toward(self, target: F64) -> F64 {
  @level + @push * ((target - @measured) / @gain - @on_its_way)
}

// The claims' own version of `output`, for a measurement that showed the model at some level.
pub spec fn Predictor.called_for(self, target: F64, measured: F64, push: F64, shown: F64) -> F64 {
  remaining = (target - measured) / @settings.gain - (@model.level - shown)
  (@model.level + push * remaining).clamp(@settings.min_output, @settings.max_output)
}

// The claims' own version of `predicted`.
pub spec fn Predictor.foreseen(self, measured: F64, shown: F64) -> F64 {
  measured + @settings.gain * (@model.level - shown)
}
