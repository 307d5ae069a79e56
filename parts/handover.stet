// The delay in use, and the fade from the one before it.
//
// Two delays disagree about how much of a correction is still on its way, so switching between them
// at once would jolt the output.
import ./numbers { Share, Value, between }

// However long it's been since the last measurement, a fade takes at least ten of them.
const max_step = 0.1

pub type Handover { pub readonly from: Size, pub readonly to: Size, pub readonly share: Share }

pub fn Handover.new(delay: Size) -> Handover { Handover { from: delay, to: delay, share: 1.0 } }

// Starts to fade to another delay. It does nothing while a fade is under way, since dropping that
// one would be a jump.
pub fn Handover.offer(edit self, delay: Size) {
  if @share == 1.0 { self = Handover { from: @to, to: delay, share: 0.0 } }
}

pub fn Handover.advance(edit self, step: Share) { @share = min(1.0, @share + min(step, max_step)) }

// Blends what the two delays give for something.
pub fn Handover.blend(self, value_for: fn(Size) -> Value) -> Value {
  between(value_for(@from), value_for(@to), @share)
}
