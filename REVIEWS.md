# Reviews

## 2027-01-07, at 168576d
I ran the package against a separately written simulation, with fractional delays, jitter, noise,
coarse sensors, and actuators that round, fall short or act late. That was 6,000 step tests of known
processes with guesses off by up to five times, over 30,000 loops with right and wrong models,
mostly with a largest move, and 3,000 runs at extreme scales with tests started, canceled and
accepted at random. I also timed readings and fits. Nothing panicked. Among those 6,000 tests, none
that had findings was far off. With the default response time, no loop was left swinging.

*The heater* is TICKET.md's: a tick of 5 s, outputs from 0 to 100, delays from 12 to 60, a gain of
0.6, a lag of 60 s and a real delay of 48, at rest at 45 with an output of 50.

### Bugs
**1. With a largest move and a short response time, a slightly wrong model swings for good, and is
still trusted.**
- *Input.* The heater with a lag of 20 minutes, declared rightly, a `response_time` of 15 s and a
  `largest_move` of 0.5. Its real gain is 0.78, and 0.6 is declared. Steer to 50 for 12 hours, to 40
  for 12 hours, and then to 55. For tests/rig.tests, that's
  `Plant { ..heater, gain: 0.78, ambient: 6.0, lag: 1200.0 }` and `period: 5`.
- *Right answer.* It settles at 55, by rule 9 of NOTES.md. It does without the largest move, and
  also with it at full caution's response time of 625 s. README.md's limits don't cover this swing.
  The model's error spans 0.9, where 0.3 is enough to count, and some 200 measurements trace each
  cycle, so it's neither small nor quick.
- *What it did.* On the tenth day the heater still goes from 53.0 to 57.0, and the output from 38 to
  88, 87 times a day. `caution()` is 0.005, and the delay is right.
- *Others like it.* With a response time of 5 s, the same process swings by 7.1 degrees. With a lag
  of an hour, a response time of 30 s and a move of 0.2, it swings by 1.4. A right gain with a real
  lag of 16 minutes (5 s, move 0.5) swings by 5.7.

**2. A step test can refuse an exact process whose lag is shorter than a tick.**
- *Input.* The heater with a lag of 1 s, declared rightly, a real delay of 239.9 s and no noise.
  Test it with a step of 10, a band of 8 and a limit of 3 hours.
- *Right answer.* A gain of 0.6, a delay of about 48 and a time constant within a tick of 1 s, as
  it finds for delays of 239.5 s and 240 s. The process is one lag with a delay in the range, and
  is the same both ways.
- *What it did.* `differs_back`, three times running. It gave no findings for 30 of 2,000 exact
  processes with random delays and lags from 0.5 to 5 s.

**3. Readings get twenty times slower once a process has stood idle for days** (minor).
- *Input.* The heater's settings with delays from 0 to 200, and a constant measurement of 15. Switch
  the applied output between 0 and 1 every 500 readings for 50,000 readings, and then hold it at 0.
- *Right answer.* About 10 ns a reading for each tick of `max_delay`, as README.md says.
- *What it did.* 8 ns at first, 110 over the next 50,000 readings, and 170 or more from then on.

### For the owner to decide
README.md or NOTES.md names each of these, or the rules that lead to it. I tried them on the heater.
1. **A wild measurement just before the sensor fails is believed for as long as it's silent.** After
   one of -800 and then only `measured: none`, the output went to 100 and stayed for all six hours.
   The heater sat at 75 with a target of 45, and caution at 0.06. A largest move of 2 only slowed
   the climb. Should a long silence limit the output, or at least be reported?
2. **A step test ignores the largest move,** though the ticket's "must hold" has no exception. With
   a move of 2, a step of 40 went on and came off in one jump each. After one reading at 0 by hand
   during a test, the next output was 50.
3. **A test's band doesn't bound the process.** That step of 40, with a band of 3, took the heater
   from 45 to 68.6. Should a step be refused if its declared effect is far beyond the band?
4. **The limits outrank the largest move.** After an override at 140, the next output was 100.
5. **A small move can overshoot, or lose the target, with no warning.** A lag of 20 minutes, a
   response time of a minute and a move of 0.2 overshot a rise of 10 by 2.9. With a move of 0.5, no
   allowance and an actuator that gives 98%, a target of 55 ended at 29.7.
6. **The first long gap can overshoot.** With a lag of 20 minutes, a gap of 30 minutes just as the
   target went from 45 to 53 took the heater to 64.7.
7. **A coarse sensor can spoil a test whose delay is near an end of the range.** With a lag of 20
   minutes, a real delay of 12 and a sensor that rounds to 0.25, a test ran for six and a half hours
   and ended in `poor_fit`. A delay of 13 did too, with a sensor that rounds to 0.5.
8. **A `max_delay` that doesn't fit in memory ends the program,** as 1e15 did, and isn't refused.

A disturbance that overlapped a response misled the delay in 2 of 16 tries, as README.md says. The
controller turned cautious and still settled.
