// What the next output adds, for what the actuator has missed.
//
// What was asked for included the last make-up. So the latest miss is usually enough: it cancels a
// bias, and carries whatever is rounded off until that adds up to a step. But at a limit there's no
// room to add it, and it has to be remembered until outputs short of that limit have paid it off.
// How far short they were depends on the target, which a reading doesn't give. So the readings at
// the limit are kept, and what they paid is worked out when an output is asked for.
import ./numbers { Value }
import ./predictor { Steering }
import ./settings { Settings, ValidSettings }

// A miss is forgotten after this many readings at a limit. If half a step isn't paid by then, the
// limit itself is within a hundredth of a step of what's wanted.
const max_kept = 64

// Each switch of a coarse actuator can make the controller want more than the limit for a while.
// That's paid off first, up to this many times the miss, so that a hard push builds nothing up.
const max_backlog = 4.0

// What the output goes by: the user's target, or the output that a step test asks for.
pub type Aim = target(F64) | test_output(F64)

type Limit = lowest | highest

// Returns how far an amount goes toward this limit.
fn Limit.outward(self, amount: F64) -> F64 {
  if self is :highest { amount } else { -amount }
}

fn limit_at(output: F64, settings: ValidSettings) -> Limit? {
  if output <= settings.min_output { return :lowest }
  if output >= settings.max_output { :highest } else { none }
}

// A reading at a limit, and the steering that its output came from.
type Kept {
  steering: Steering,
  applied: Value,
  // What the actuator missed by in this reading, and in the one before.
  missed: Value,
  missed_before: Value,
}

pub type MakeUp {
  // What the actuator missed by in the latest reading, and the limit that it was at.
  pub readonly latest: Value,
  limit: Limit? = none,
  // The readings since it reached that limit. The miss from before the first of them is remembered
  // for as long as they're kept.
  kept: List<Kept> = [],
}
  claim if @kept.first() is some(first) { first.missed_before != 0.0 }

fn MakeUp.remembered(self) -> Value? { @kept.first()?.missed_before }

pub fn MakeUp.new(settings: ValidSettings, asked: Value?, applied: Value) -> MakeUp {
  MakeUp { latest: miss(settings, asked, applied) }
}

fn miss(settings: ValidSettings, asked: Value?, applied: Value) -> Value {
  ((asked else applied) - applied).clamp(-settings.actuator_allowance, settings.actuator_allowance)
}

// Takes in a reading, and the steering as it was before it.
pub fn MakeUp.observe(
  edit self,
  settings: ValidSettings,
  asked: Value?,
  applied: Value,
  steering: Steering,
) {
  claim identical(@latest, miss(settings, asked, applied))
  claim if (asked else applied) == applied or settings.actuator_allowance == 0.0 { @latest == 0.0 }
  claim @follows(old self, settings, asked, applied)

  missed = miss(settings, asked, applied)
  limit = @limit_in(settings, asked, applied)
  unpaid = if limit == @limit { @remembered() } else { @latest }
  if limit != @limit { @kept.clear() }

  // An actuator that's still missing by as much is clamped or weak, and the latest miss covers it.
  if limit is some(reached)
      and unpaid is some(earlier)
      and reached.outward(earlier) > max(0.0, reached.outward(missed))
      and @kept.size < max_kept {
    @kept.push(Kept { steering, applied, missed, missed_before: @latest })
  } else {
    @kept.clear()
  }

  @limit = limit
  @latest = missed
}

// Returns the limit that a reading is at, if it says what was asked.
fn MakeUp.limit_in(self, settings: ValidSettings, asked: Value?, applied: Value) -> Limit? {
  reached = limit_at(try asked, settings) else limit_at(applied, settings)

  // An actuator's last step may fall short of the limit, and then it counts while that's held.
  if reached is none and @kept.last()?.applied == applied { @limit } else { reached }
}

// Returns what to add to the next output, taking the aim to have been the same while at a limit.
pub fn MakeUp.amount(self, aim: Aim) -> Value {
  claim min(@latest, @earlier()) <= result <= max(@latest, @earlier())
  claim if @earlier() == 0.0 { identical(result, @latest) }

  limit = @limit else return @latest
  earlier = @remembered() else return @latest

  owed = limit.outward(earlier)
  var unpaid = owed
  for kept in @kept {
    wanted = match aim {
      :target(target) => kept.steering.toward(target)
      :test_output(output) => output
    }

    unpaid += limit.outward(wanted - kept.applied)
    unpaid = unpaid.clamp(limit.outward(kept.missed), max_backlog * owed)
  }

  limit.outward(unpaid).clamp(min(@latest, earlier), max(@latest, earlier))
}

// The earlier miss that can still be made up, which is nothing if none is remembered.
pub spec fn MakeUp.earlier(self) -> F64 { @kept.first()?.missed_before else 0.0 }

// Says that a miss is only remembered through a reading that says what was asked. If that or the
// applied output is at a limit, it's the previous reading's miss or the one remembered already.
// Otherwise it's the latter, and the applied output hasn't changed.
pub spec fn MakeUp.follows(
  self,
  previous: MakeUp,
  settings: Settings,
  asked: F64?,
  applied: F64,
) -> Bool {
  earlier = @kept.first()?.missed_before else return true
  output = asked else return false
  if @kept.last()?.applied != applied { return false }
  if min(output, applied) <= settings.min_output or max(output, applied) >= settings.max_output {
    earlier == previous.latest or earlier == previous.earlier()
  } else {
    earlier == previous.earlier() and previous.kept.last()?.applied == applied
  }
}
