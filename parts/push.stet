// How hard to push on a shortfall, so that the prediction closes in at the response time.
//
// That depends on how long the output will be held, which is only known afterwards. So the push is
// sized for the holds that the readings so far make likely.
import ./model { Span, Tick }
import ./numbers { Share, closed_in }
import ./settings as setup { ValidSettings }
import ./spacing { Spacing, longest_after }

// The slowest lag that a Duration can hold closes about 1e-18 of a gap in the shortest tick.
pub type Push = F64 where 0.0 <= it <= 1e19

// What the times of the readings say about the next output.
pub type Timing {
  readings: Spacing,
  // The longest that it's likely to be held, as far as that matters to the lag.
  longest_hold: Span,
  // How much longer than its hold it's likely to go unmeasured.
  silence: Span = 0s,
  // What early readings have left undone of a push.
  unfinished: Unfinished = Unfinished {},
}

pub fn Timing.new(tick: Tick) -> Timing { Timing { readings: Spacing(tick), longest_hold: tick } }

// Takes in a reading that came an interval after the last one. `measurement_gap` is how long the
// gap between measurements that's under way is likely to be.
pub fn Timing.after(
  self,
  interval: Span,
  measurement_gap: Span,
  settings: ValidSettings,
) -> Timing {
  readings = @readings.after(interval)

  // A lag has all but finished after two time constants, so an outage counts for no more than that.
  remembered = min(@longest_hold, settings.time_constant * 2)
  Timing {
    readings,
    longest_hold: longest_after(interval, remembered, settings.tick),
    silence: max(0s, measurement_gap - interval),
    unfinished: @unfinished.after(readings, settings.time_constant),
  }
}

// Returns the push, raised toward an earlier one as far as that was cut short. Otherwise each long
// hold after a close pair of readings would only get the slight push that suits their gap.
pub fn Timing.push(self, settings: ValidSettings, caution: Share) -> Push {
  fresh = @safe_push(settings, caution, @readings.recurring)
  if @unfinished.hold <= @readings.recurring { return fresh }

  meant = @safe_push(settings, caution, @unfinished.hold)
  fresh + @unfinished.share * max(0.0, meant - fresh)
}

// A push can overshoot if it's held for longer than it was meant for, and also if it's repeated
// sooner. So this returns the softer of the two that suit the shortest and longest likely holds.
fn Timing.safe_push(self, settings: ValidSettings, caution: Share, shortest_hold: Span) -> Push {
  soonest = @exact_push(settings, caution, shortest_hold)
  if @longest_hold <= shortest_hold { return soonest }
  min(soonest, @exact_push(settings, caution, @longest_hold))
}

// Returns the push that suits a hold of just this length.
fn Timing.exact_push(self, settings: ValidSettings, caution: Share, hold: Span) -> F64 {
  response = setup.response_seconds(settings, caution, hold + @silence)
  lag = settings.time_constant.float_seconds()
  closed_in(hold.float_seconds(), response) / closed_in(hold.float_seconds(), lag)
}

// A push that was meant for a hold of some length, and the share of it that the lag has yet to
// follow.
type Unfinished { hold: Span = 0s, share: Share = 1.0 }

// Takes in the latest gap between readings. The push for that takes over once it covers more time.
fn Unfinished.after(self, readings: Spacing, time_constant: Span) -> Unfinished {
  if readings.recurring >= @hold { return Unfinished { hold: readings.recurring } }

  followed = closed_in(readings.latest.float_seconds(), time_constant.float_seconds())
  share = @share * (1.0 - followed)
  if share * @hold.float_seconds() > readings.recurring.float_seconds() {
    Unfinished { hold: @hold, share }
  } else {
    Unfinished { hold: readings.recurring }
  }
}
