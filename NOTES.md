# Notes

## Rules that must always hold
1. The model follows the output that I really applied, even outside my limits, and never the one
   that was asked for.
2. The delay is a whole number of ticks, within the range that I declared.
3. The delay changes only after my applied output has varied enough to reveal it. A steady wave
   never costs me a delay that's right.
4. Neither adopting a delay nor accepting findings ever jolts my output.
5. The output is always a number within my limits.
6. A correction that's still on its way isn't made again, and a poor fit makes the response softer.
7. A reading that's refused changes nothing, and neither does asking for an output.
8. What's added for my actuator never exceeds what I declared.
9. With or without a largest move, a loop that would settle at full caution isn't left swinging,
   within the limits that README.md gives.
10. One disturbance or one outage costs a good model no lasting trust.
11. A step test asks only for its base or base plus step, apart from what's made up. Its step never
    outlasts a reading past my time limit or outside my band.
12. The gain and time constant change only when I accept findings, which come only from a revealing
    change that was really applied. Until then, a step test leaves the controller as if I'd applied
    its outputs by hand.
13. Apart from what's made up, the output is never further than my largest move from the latest
    applied output. This gives way only to rules 5 and 11. So with a move of 2 and a limit of 100,
    an override at 140 is followed by 100, and a test's step of 10 is one jump.

## Other rules

### Inputs and outputs
- The size of `gain` is from 1e-18 to 1e18, so that no arithmetic overflows.
- A bad `asked` is refused as `BadInput.asked`.
- The largest move is added to the applied output, or taken from it, as floats. So a move can be
  over by that sum's rounding, and a largest move that's lost in the rounding moves nothing.
- After a long gap between readings, the push is sized for another. That wears off in the length of
  the gap, or in two time constants if that's sooner.
- If a reading comes before the lag has followed a push, the next push takes up what's left of it.
- A reading is at a limit if its `asked` is at or beyond one, or else if its `applied` is. An
  actuator whose last step falls short of the limit counts as still there while it holds that step.
- What a remembered miss still calls for is worked out as if the target that's given had stood since
  the limit was reached. During a step test, the test's own output stands in for that.

### Learning the delay
- A revealing change takes effect at the reading before the one that reports it. So readings over
  half a horizon apart may not reveal the delay. One that's made within a horizon and a half always
  counts, and a slower one may not.
- The delay is found with a real gain from a quarter to four times the given one.
- In choosing a delay, movement between two measurements is discounted, by about nine tenths at half
  a horizon, so that outages don't lure it.
- A delay is adopted once there has been a clear best for a horizon and three measurements, and its
  error is under a quarter of the current one's. The best may wander meanwhile by a tick and a
  twentieth of a horizon. Delays that fit equally well, as under a ramp, change nothing. That goes
  for one between two ticks too.
- The current delay isn't dropped for a shorter one until it has had its chance to show. Nor is it
  dropped while the fit gets better again at the end of the range on its side of the best, and
  explains nine tenths of the movement there.
- A fade to a new delay takes half a horizon, and at least ten measurements. `delay()` gives the new
  delay from its start, and no other is adopted until its end.

### Caution
- If measurements are more than a tick apart, caution allows for the longer wait, and softens more.
- A long gap is remembered for as long as it lasted, and another within that time counts as
  recurring.
- Caution that a clear response called for stays until another fits better. One that calls for no
  caution also clears the count toward a swing, but not toward one that the largest move keeps going.
- An output counts as a whole move if it's within a tenth of one. That goes by `asked`, or `applied`
  if there's none, less the previous reading's miss.

### The step test
- A test starts, and is canceled, at the time of the latest reading. A silence that began before the
  start counts toward giving up.
- If one reading gives several reasons to give up, the band comes first, then the time limit, then
  the silence. Any of them outranks a rest at that reading.
- A test gives up only once, so neither a cancel nor a reading cuts its last horizon short or changes
  its reason. A cancel with no test running does nothing.
- Once findings are accepted, `delay()` gives their delay at once, and `test_status()` goes on
  showing them. Later tests go by their gain and time constant, and end no hold during their fade.
- Accepting starts the learning afresh: only a revealing change after it can move the delay again.
  Caution falls from where it was, at its usual pace.
