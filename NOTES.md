# Notes

## Rules that must always hold
1. The model follows the output that I really applied, and never the one that was asked for.
2. The delay is a whole number of ticks, within the range that I declared.
3. The delay changes only after my applied output has varied enough to reveal it.
4. Adopting a delay never jolts my output.
5. The output is always a number within my limits.
6. A correction that's still on its way isn't made again, and a poor fit makes the response softer.
7. A reading that's refused changes nothing.
8. What's added for my actuator never exceeds what I declared, and asking for an output changes nothing.
9. With or without a largest move, a loop that would settle at full caution isn't left swinging,
   within the limits that README.md gives.
10. One disturbance or one outage costs a good model no lasting trust.
11. A test asks only for its base or base plus step, apart from what's made up. Its step never
    outlasts a reading past my time limit or outside my band.
12. The gain and time constant change only when I accept findings, which come only from a revealing
    change that was really applied.
13. Accepting findings never jolts my output.
14. Until I accept findings, a test leaves the controller as if I'd applied its outputs by hand.
15. Apart from what's made up, the output is never further than my largest move from the latest
    applied output. It gives way only to rules 5 and 11: an output that was applied further than that
    outside my limits is followed by the nearest limit, and a running test asks for its own outputs.
16. A steady wave never costs me a delay that's right.
17. A step test isn't held back by the largest move. A step of 10 is one jump, even with a move of 2.
18. The output's limits come before the largest move. After an override at 140, with a limit of 100
    and a move of 2, the next output is 100.

## Other rules
- A bad `asked` is refused as `BadInput.asked`.
- The largest move is added to the applied output, or taken from it, as floats. So a move can be
  over by that sum's rounding, and a largest move that's lost in the rounding moves nothing.
- Once a test has ended, the largest move applies again, from whatever was last applied.
- A revealing change is 5% of the output's range, unless the user gives it.
- The model keeps one level for each tick. With readings between ticks and a lag of a few ticks or
  less, the estimate can be off by about the gap between measurements.
- In choosing a delay, movement between two measurements is discounted, by about nine tenths at half
  a horizon, so that outages don't lure it.
- A misfit is measured against the larger of the measured movement and the predicted one.
- The applied output may lie outside the output's limits, as under an override. The model follows it.
- The first reading's `asked` is made up for like any other's.
- A reading is at a limit if its `asked` is at or beyond one, or else if its `applied` is. An
  actuator whose last step falls short of the limit counts as still there while it holds that step.
- What a remembered miss still calls for is worked out as if the target that's given had stood since
  the limit was reached. During a step test, the output that it holds stands in for that.
- A revealing change counts for three horizons from when it took effect, which is at the reading
  before the one that reports it. So readings over half a horizon apart may not reveal the delay.
- A change that's made within a horizon and a half always counts. A slower one may not.
- A delay is adopted once there has been a clear best for a horizon and three measurements, and its
  error is under a quarter of the current one's. The best may wander meanwhile by a tick and a
  twentieth of a horizon. Delays that fit equally well, as under a ramp or a steady wave, change
  nothing. That goes for one between two ticks too.
- A delay isn't dropped while the fit gets better again at the end of the range on its side of the
  best, and explains nine tenths of the movement there.
- A shorter delay isn't adopted until the current one has had its chance to show.
- The delay is still found if the real gain is from a quarter to four times the given one.
- A fade to a new delay takes half a horizon, and at least ten measurements. `delay()` gives the new
  delay from its start, and no other is adopted until its end.
- If measurements are more than a tick apart, caution allows for the longer wait, and softens more.
- A long gap is remembered for as long as it lasted, and another within that time counts as recurring.
- A recurring gap between measurements sets the least caution: none at half a horizon, and all of it
  at a whole one.
- After a long gap between readings, the push is sized for another. That wears off in the length of
  the gap, or in two time constants if that's sooner.
- If a reading comes before the lag has followed a push, the next push takes up what's left of it.
- Caution that a clear response or a swing called for stays until another clear response fits better.
  One that calls for no caution also clears the count toward a swing, but not toward one that the
  largest move holds back.
- An output counts as a whole move if it's within a tenth of one. That goes by `asked`, or `applied`
  if there's none, less the previous reading's miss.
- A large disturbance that overlaps a response can mislead the estimate, until the next clean step.
- One wild measurement is believed: it moves the output, and keeps the controller cautious until it
  has faded from the evidence.
- The size of `gain` is from 1e-18 to 1e18, so that no arithmetic overflows.
- `max_delay` has no limit but memory, and one that doesn't fit ends the program.

### The step test
- A test starts, and is canceled, at the time of the latest reading. A silence that began before the
  start counts toward giving up.
- A measurement on the band's edge is inside it.
- If one reading gives several reasons to give up, the band comes first, then the time limit, then
  the silence. Any of them outranks a rest at that reading.
- A test gives up only once, so neither a cancel nor a reading cuts its last horizon short or changes
  its reason. A cancel with no test running does nothing.
- An unusable target is still refused during a test.
- Findings need a revealing change to have been applied both ways, out and back. It may fall short by
  a billionth, so that rounding doesn't spoil a step of just that size.
- Findings can still be seen once they're accepted. A start that's refused doesn't withdraw them.
- Accepted findings take the place of the declared gain and time constant, in later tests too.
- They fade into the output and the prediction over half of the new horizon, and at least ten
  measurements. `delay()` gives their delay at once. No hold of a new test ends during that fade.
- Accepting starts the learning afresh: only a revealing change after it can move the delay again.
  Caution falls from where it was, at its usual pace.
