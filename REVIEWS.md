# Reviews
Bugs 1, 2, 4, 5 and 6 have since been fixed. The owner has decided that nothing else here needs a
change to the program.

## 2027-01-07, at 168576d
I ran the package against a separately written simulation, with fractional delays, jitter, noise,
coarse sensors, and actuators that round, fall short or act late. That was 6,000 step tests of known
processes with guesses off by up to five times, over 30,000 loops with right and wrong models,
mostly with a largest move, and 3,000 runs at extreme scales with tests started, canceled and
accepted at random. I also timed readings and fits. Nothing panicked. Among those 6,000 tests, none
that had findings was far off. With the default response time, no loop was left swinging.

*The heater* is TICKET.md's: a tick of 5 s, outputs from 0 to 100, delays from 12 to 60, a gain of
0.6, a lag of 60 s and a real delay of 48, at rest at 45 with an output of 50.

### Bugs
**1. With a largest move and a short response time, a slightly wrong model swings for good, and is
still trusted.**
- *Input.* The heater with a lag of 20 minutes, declared rightly, a `response_time` of 15 s and a
  `largest_move` of 0.5. Its real gain is 0.78, and 0.6 is declared. Steer to 50 for 12 hours, to 40
  for 12 hours, and then to 55. For tests/rig.tests, that's
  `Plant { ..heater, gain: 0.78, ambient: 6.0, lag: 1200.0 }` and `period: 5`.
- *Right answer.* It settles at 55, by rule 9 of NOTES.md. It does without the largest move, and
  also with it at full caution's response time of 625 s. README.md's limits don't cover this swing.
  The model's error spans 0.9, where 0.3 is enough to count, and some 200 measurements trace each
  cycle, so it's neither small nor quick.
- *What it did.* On the tenth day the heater still goes from 53.0 to 57.0, and the output from 38 to
  88, 87 times a day. `caution()` is 0.005, and the delay is right.
- *Others like it.* With a response time of 5 s, the same process swings by 7.1 degrees. With a lag
  of an hour, a response time of 30 s and a move of 0.2, it swings by 1.4. A right gain with a real
  lag of 16 minutes (5 s, move 0.5) swings by 5.7.

**2. A step test can refuse an exact process whose lag is shorter than a tick.**
- *Input.* The heater with a lag of 1 s, declared rightly, a real delay of 239.9 s and no noise.
  Test it with a step of 10, a band of 8 and a limit of 3 hours.
- *Right answer.* A gain of 0.6, a delay of about 48 and a time constant within a tick of 1 s, as
  it finds for delays of 239.5 s and 240 s. The process is one lag with a delay in the range, and
  is the same both ways.
- *What it did.* `differs_back`, three times running. It gave no findings for 30 of 2,000 exact
  processes with random delays and lags from 0.5 to 5 s.

**3. Readings get twenty times slower once a process has stood idle for days** (minor).
- *Input.* The heater's settings with delays from 0 to 200, and a constant measurement of 15. Switch
  the applied output between 0 and 1 every 500 readings for 50,000 readings, and then hold it at 0.
- *Right answer.* About 10 ns a reading for each tick of `max_delay`, as README.md says.
- *What it did.* 8 ns at first, 110 over the next 50,000 readings, and 170 or more from then on.

### For the owner to decide
README.md or NOTES.md names each of these, or the rules that lead to it. I tried them on the heater.
1. **A wild measurement just before the sensor fails is believed for as long as it's silent.** After
   one of -800 and then only `measured: none`, the output went to 100 and stayed for all six hours.
   The heater sat at 75 with a target of 45, and caution at 0.06. A largest move of 2 only slowed
   the climb. Should a long silence limit the output, or at least be reported?
2. **A step test ignores the largest move,** though the ticket's "must hold" has no exception. With
   a move of 2, a step of 40 went on and came off in one jump each. After one reading at 0 by hand
   during a test, the next output was 50.
3. **A test's band doesn't bound the process.** That step of 40, with a band of 3, took the heater
   from 45 to 68.6. Should a step be refused if its declared effect is far beyond the band?
4. **The limits outrank the largest move.** After an override at 140, the next output was 100.
5. **A small move can overshoot, or lose the target, with no warning.** A lag of 20 minutes, a
   response time of a minute and a move of 0.2 overshot a rise of 10 by 2.9. With a move of 0.5, no
   allowance and an actuator that gives 98%, a target of 55 ended at 29.7.
6. **The first long gap can overshoot.** With a lag of 20 minutes, a gap of 30 minutes just as the
   target went from 45 to 53 took the heater to 64.7.
7. **A coarse sensor can spoil a test whose delay is near an end of the range.** With a lag of 20
   minutes, a real delay of 12 and a sensor that rounds to 0.25, a test ran for six and a half hours
   and ended in `poor_fit`. A delay of 13 did too, with a sensor that rounds to 0.5.
8. **A `max_delay` that doesn't fit in memory ends the program,** as 1e15 did, and isn't refused.

A disturbance that overlapped a response misled the delay in 2 of 16 tries, as README.md says. The
controller turned cautious and still settled.

## 2027-01-08, at e3de01d
I looked where the review above didn't, with a simulation of my own: coarse and on-off actuators at
targets across their range, waves in the target, the output and the load, readings in pairs, sensors
that freeze, repeat or filter, a wrong clock, a restart and stale findings. Bugs 4 and 5 show in
tests/rig.tests's simulation too. The numbers go on from the review above, which I didn't retry.

These held, with delay ranges up to 200, lags from 0 to two hours and both signs of gain:
- In 19,000 single disturbances and outages, a right model never lost its delay or its trust for good.
- In 3,000 steps by hand, with a quarter to four times the gain, the delay was always found.
- Of 3,000 models that went wrong at a steady target, none stayed trusted with a swing over 0.9.

Nothing panicked. The package installs as README.md says, and both of its examples compile.

*The trained heater* is the heater after targets of 50 and 30 for an hour each, and 45 for two.

### Bugs
**4. An actuator that rounds misses the target for good in its lowest and highest step. An on-off
heater misses by many degrees.**
- *Input.* The heater with an actuator that rounds to 0 or 100, an `actuator_allowance` of 100, and
  `asked` with each reading. Steer to 28 for 24 hours, with a reading each tick. For tests/rig.tests,
  that's `actuator: :rounds_to(100.0)` and `period: 5`.
- *Right answer.* A mean of 28, which takes the heater being on for 22% of the ticks. README.md says
  of an actuator that rounds, "With even readings the mean is on target".
- *What it did.* Over the last 12 hours the mean was 35.0, and the heater was never under 33.3.
  `caution()` was 0, and the delay was right.
- *Others like it.* A target of 60 gave 55. With a `response_time` of 10 minutes, 70 gave 55 too.
  With steps of 25, 17 gave 18.75, and with steps of 10, 16 gave 16.5. Targets that need an output at
  least a step from both limits were met exactly.

**5. A steady wave makes it drop the right delay for one that's a period off, and trust that fully.**
- *Input.* The trained heater with a real delay of 242 s, for which it has found 48. Then give it the
  target `45 + 10 * sin(2π * t / 152 s)` for two hours, and then 60.
- *Right answer.* The delay stays 48. NOTES.md says, "Delays that fit equally well, as under a ramp
  or a steady wave, change nothing." It does stay with a period of 150 s, or a real delay of 240 s,
  and the heater then peaks at 60.0.
- *What it did.* After 63 minutes `delay()` became 18, and `caution()` stayed 0. The rise to 60 then
  overshot to 64.4, before the delay was put right.
- *Others like it.* With random real delays in the range, periods from one to four minutes and noise
  of 0.05, the delay ended over 3 ticks off in 61 of 300 runs. It did in 62 of 300 with a sine applied
  by hand, and in none of 600 with square waves.

**6. Readings in close pairs make a quick process up to 17 times slower** (minor).
- *Input.* The trained heater with a lag of 0.1 s, declared rightly. Steer to 55 with two readings
  each tick, 1 ms apart, and a new output after each.
- *Right answer.* Within 0.5 of 55 in about 8 minutes, as with one reading a tick, or with those
  pairs and a lag of 0 s or 60 s. README.md says that readings needn't be evenly spaced, and that a
  model that fits approaches the target at the response time.
- *What it did.* It took 132 minutes, with `caution()` at 0. With a lag of 1 s and pairs 10 ms apart,
  it took 22.

### For the owner to decide
README.md or NOTES.md gives the rules that lead to each of these. I tried them on the heater.

9. **One reading with a time far ahead locks out the true ones, and freezes the output.** During a
   rise to 65, one was dated a day ahead. Every reading of the next six hours was refused, and
   `output` kept giving 96.6, so a caller that skips refusals held the heater at 73. Only a new
   controller ends that early. Should README.md say so, or a huge gap be refused?
10. **A frozen sensor drives the output to its limit, with little warning.** Stuck at 44 with a target
    of 45, it took the heater to 75 within six hours. Caution was 0.28 on the way, and 0 from then
    on. Should a response that never comes be reported?
11. **One wild `applied` is believed.** A single 65535, as from a failed power meter, took the heater
    from 45 to 75. Should one that's far outside the limits be refused?
12. **Ordinary sensors can spoil a step test, and its reason blames the process.** These all ended in
    `poor_fit` or `differs_back`. The findings that were given were close.
    - A sensor that repeats its last value and updates each minute, even without noise. README.md
      doesn't say to pass `measured: none` for a repeat.
    - Noise of 0.2 that's smoothed over a minute, in 93 of 100 tests. White noise of 0.2 spoiled none.
    - One measurement that's 3 degrees off, in 73 of 170.
13. **A restart during a response can teach a wrong delay.** A new controller that was started two
    minutes into a rise to 60, with the right `initial_delay` of 48, adopted 23. It stayed cautious,
    and overshot by 1.9. README.md asks for a settled process, but a restart can't choose its time.
14. **A test's last `observe` can hold up a fast loop.** With a lag of 1 s it took 0.6 s at 10 readings
    a second, and 6 s at 100. README.md's figures don't mention the rate of readings.
