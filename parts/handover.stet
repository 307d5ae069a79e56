// The delay in use, and the fade from the one before it.
//
// Two delays disagree about how much of a correction is still on its way, so switching between them
// at once would jolt the output.
import ./numbers { Share, Value, between }

// How many horizons a fade takes.
const fade_time = 0.5

// However long it's been since the last measurement, a fade takes at least ten of them.
const max_step = 0.1

pub type Handover { pub readonly from: Size, pub readonly to: Size, pub readonly share: Share }

pub fn Handover.new(delay: Size) -> Handover { Handover { from: delay, to: delay, share: 1.0 } }

// Starts to fade to another delay. It does nothing while a fade is under way, since dropping that
// one would be a jump.
pub fn Handover.offer(edit self, delay: Size) {
  if @share == 1.0 { self = Handover { from: @to, to: delay, share: 0.0 } }
}

pub fn Handover.advance(edit self, step: Share) {
  claim @from == old @from and @to == old @to
  claim old @share <= @share <= old @share + 0.1
  claim @share == min(1.0, old @share + min(step, 0.1))

  @share = further(@share, step)
}

// Returns how much of a fade is due in some time. That and the horizon are in seconds.
pub fn fade_step(seconds: F64, horizon: F64) -> Share { min(1.0, seconds / (fade_time * horizon)) }

// Returns how far a fade has come after one more measurement.
pub fn further(share: Share, step: Share) -> Share { min(1.0, share + min(step, max_step)) }

// Blends what the two delays give for something.
pub fn Handover.blend(self, value_for: fn(Size) -> Value) -> Value {
  between(value_for(@from), value_for(@to), @share)
}

// Says that this is at most a tenth of a fade beyond an earlier state. A new fade starts from
// nothing, at the delay that the last one had all but reached.
pub spec fn Handover.follows(self, earlier: Handover) -> Bool {
  if @from == earlier.from
      and @to == earlier.to
      and earlier.share <= @share <= earlier.share + 0.1 {
    return true
  }

  @from == earlier.to and @share == 0.0 and earlier.share + 0.1 >= 1.0
}
