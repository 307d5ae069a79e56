# Notes

## Open questions
- SPEC.md asks for "a simple model", and only says that the delay is estimated. So the model is a
  first-order lag whose gain and time constant the user gives, and those two are never adjusted.
- SPEC.md doesn't say how much variation is "enough". It's the setting `revealing_change`, which is
  5% of the output's range unless the user gives it.

## Rules that must always hold
1. The model follows the output that I really applied, and never the one that was asked for.
2. The delay is a whole number of ticks, within the range that I declared.
3. The delay changes only after my applied output has varied enough to reveal it.
4. Adopting a delay never jolts my output.
5. The output is always a number within my limits.
6. A correction that's still on its way isn't made again, and a poor fit makes the response softer.
7. A reading that's refused changes nothing.
