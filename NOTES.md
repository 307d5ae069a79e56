# Notes

## Open questions
- SPEC.md asks for "a simple model", and only says that the delay is estimated. So the model is a
  first-order lag whose gain and time constant the user gives, and those two are never adjusted.
- SPEC.md doesn't say how much variation is "enough". It's the setting `revealing_change`, which is
  5% of the output's range unless the user gives it.
- SPEC.md doesn't say how far apart measurements may be. If they're over a horizon apart, the fit
  can't be judged, so rule 6's softening doesn't happen: a model that was trusted stays trusted, and
  the loop can swing if the real gain has since doubled. Should such a gap restore full caution? That
  would slow a good model after each outage, so for now README.md says to set `tick` to the spacing.

## Rules that must always hold
1. The model follows the output that I really applied, and never the one that was asked for.
2. The delay is a whole number of ticks, within the range that I declared.
3. The delay changes only after my applied output has varied enough to reveal it.
4. Adopting a delay never jolts my output.
5. The output is always a number within my limits.
6. A correction that's still on its way isn't made again, and a poor fit makes the response softer.
7. A reading that's refused changes nothing.

## Other rules
- The applied output may lie outside the output's limits, as under an override. The model follows it.
- An actuator that always gives a little more or less than it's asked for leaves a steady offset,
  since there's no integral of the error apart from the model.
- A revealing change counts for three horizons from when it took effect, which is at the reading
  before the one that reports it. So readings over half a horizon apart may not reveal the delay.
- A delay is adopted once it has been the clear best for a horizon and three measurements, and its
  error is under a quarter of the current one's. Delays that fit equally well, as under a ramp or a
  steady wave, change nothing.
- A shorter delay isn't adopted until the current one has had its chance to show.
- The delay is still found if the real gain is from a quarter to four times the given one.
- A fade to a new delay takes half a horizon, and at least ten measurements. `delay()` gives the new
  delay from its start, and no other is adopted until its end.
- If readings are more than a tick apart, caution allows for the longer wait, and softens more.
- Caution that a clear response called for stays until another clear response fits better.
- One wild measurement is believed: it moves the output, and keeps the controller cautious until it
  has faded from the evidence.
- The size of `gain` is from 1e-18 to 1e18, so that no arithmetic overflows.
- `max_delay` has no limit but memory, and one that doesn't fit ends the program.
