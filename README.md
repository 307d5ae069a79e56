# smith
This package steers a process whose response arrives late, such as a heater at the far end of a long pipe. An ordinary controller keeps pushing while it waits, and then overshoots. This one is a Smith predictor, which steers by where the process will be once its earlier corrections have arrived.

You tell it how strongly and how quickly the process responds, and a range for the delay. It finds the delay as it runs, and it acts more gently while its model fits poorly. If you ask, it can also measure the process with a step test. It suits a process that settles when its input is steady, and not one that keeps rising, like a tank with no drain.

## Steering a process
Add the package to your project with `stet add PATH/TO/THIS/FOLDER control/smith`. It reads no clock and touches no device. Your program asks it for an output, applies that output, and then tells it what happened.

This program warms a simulated heater from 15 to 50 degrees. Save it as src/main.stet, and run it with `stet run src/main.stet`.

```stet
import control/smith { Controller, Reading, Settings }

// This stands in for your own heater. Its power takes four minutes, or 48 ticks, to show.
type Heater { temperature: F64 = 15.0, powers: List<F64> = [] }

fn Heater.run_for_a_tick(edit self, power: F64) {
  @powers.push(power)
  arriving = @powers.get(@powers.size - 1 - 48) else 0.0
  @temperature += (15.0 + 0.6 * arriving - @temperature) * 0.08
}

fn main() {
  settings = Settings {
    tick: 5s,  // There's a reading this often.
    gain: 0.6,  // Each 1% of power adds 0.6 degrees in the end,
    time_constant: 1m,  // and 63% of that comes within a minute of its first showing.
    min_delay: 12,  // The delay is from 12 to 60 ticks.
    max_delay: 60,
    min_output: 0.0,
    max_output: 100.0,
    actuator_allowance: 2.0,  // Make up for a heater that misses by up to 2% of full power.
  }

  var heater = Heater {}
  first = Reading { at: 0s, measured: heater.temperature, applied: 0.0 }
  var controller = Controller.new(settings, first)
  for tick in 1..=40m / settings.tick {
    asked = controller.output(50.0)
    applied = asked.round()  // This heater only gives whole percents.
    heater.run_for_a_tick(applied)

    at = settings.tick * tick
    controller.observe(Reading { at, measured: heater.temperature, applied, asked })
    if tick % 60 == 0 {
      degrees = heater.temperature.to_fixed(1)
      Console.print("minute {at / 1m}: {degrees} degrees, delay {controller.delay()} ticks")
    }
  }
}
```

It finds the delay, and reaches the target:

```text
minute 5: 17.9 degrees, delay 36 ticks
minute 10: 29.6 degrees, delay 48 ticks
minute 15: 37.5 degrees, delay 48 ticks
minute 20: 44.1 degrees, delay 48 ticks
minute 25: 48.6 degrees, delay 48 ticks
minute 30: 49.8 degrees, delay 48 ticks
minute 35: 50.0 degrees, delay 48 ticks
minute 40: 50.0 degrees, delay 48 ticks
```

With a real process, wait for a tick in each pass of the loop, and take `at` from `Clock.monotonic()`, less its value at the start. Always report the output that was really applied. Read [the limits](#limits) before you connect real equipment, because the controller believes your instruments.

For a longer example, run `stet run demo/main.stet` in this folder. It steers a pipe whose delay halves partway through, and draws a chart.

## What's proved
These rules are proved for every call that returns. [The last section](#more-on-the-proofs-and-tests) has the details.
- The output is always a number within your limits.
- The model follows the output that you really applied, and not the one that was asked for.
- If the corrections that are on their way will just reach the target, they aren't made again. This leaves out a step test, and the time in which its findings fade in.
- The delay is a whole number of ticks within your range. Unless you accept a step test's findings, it changes only after the applied output has varied enough to reveal it.
- A new delay fades in gradually, and accepting findings doesn't move the output.
- What's added for an inexact actuator is never more than you allowed.
- Apart from that addition, the output keeps to any largest move that you set. Only your output limits and a step test come before it.
- A step test asks only for the output that it started from, with or without its step, apart from that same addition. It takes the step off when you cancel it, or when a reading leaves your band or reaches your time limit.
- The gain and the time constant change only when you accept findings.
- A reading or a step test that's refused changes nothing.

## What's only tested
**It isn't proved that the process settles,** or that it stays within any bounds. The proofs would still hold if the controller never learned anything. These things are only tested, mostly against a simulated process:
- The process reaches its target without much overshoot, even with an inexact actuator or uneven readings.
- The controller finds the right delay.
- A poor fit makes the response softer, and a model that goes wrong isn't left swinging.
- A step test measures the process accurately, or says why it couldn't.
- Extreme inputs don't make it panic.

## Calls and settings
| Call | What it does |
|-|-|
| `Controller.new(settings, first)` | Starts from a first reading of a process that has settled, at any output. It fails with `BadSetting` or `BadInput`. |
| `observe(reading)` | Takes in a time, a measurement, the output that was really applied **since the last reading**, and optionally the one that was `asked` for. It fails with `BadInput` for a time that isn't later, or a number that's NaN or over 1e18 in size. |
| `output(target)` | Returns the output to apply next. It changes nothing, and refuses such a number too, even during a step test. |
| `predicted()` | The measurement that's expected one delay from now. |
| `delay()` | The estimated delay, in ticks. |
| `caution()` | How much the response is softened, from 0 to 1. |
| `start_test(plan)` | Starts a step test. It fails with `BadTest`, and then changes nothing. |
| `cancel_test()` | Makes a running test give up. |
| `test_status()` | `:never_run`, `:running`, `:found(findings)` or `:no_findings(reason)`. |
| `accept_findings()` | Steers by the latest test's findings. It fails with `BadAcceptance` if there are none, or they were accepted already. |

Readings needn't be evenly spaced. If the sensor gives nothing, pass `measured: none`, and the controller steers by its model. Keep calling `observe` under manual control, so that it can take over smoothly.

No real actuator is exact, and one that rounds or is biased can keep the process far from its target. So declare an `actuator_allowance`, **and** say with each reading, from the first on, what you `asked` for. The next output then adds what was missing, up to the allowance. One that rounds needs at least half its step, so give an on-off heater half its range or more. Leave `asked` out under manual control.

Usually only the latest reading counts. But a limit of the output leaves no room to add a miss, so the one from just before it is remembered, until it's paid off. It's forgotten when a reading leaves that limit, misses by as much again or has no `asked`, and after 64 readings at most. So a clamp, an override or a target out of reach builds nothing up.

Five settings are optional:

| Setting | What it is | Default |
|-|-|-|
| `initial_delay` | The first guess at the delay | The middle of the range |
| `response_time` | The time constant of the approach to the target, when the model fits | A quarter of `time_constant + (max_delay + 1) * tick` |
| `revealing_change` | How far the applied output has to vary before the delay may change. Its effect should stand well clear of the noise | 5% of the output's range |
| `actuator_allowance` | How far the actuator can be from what's asked, in the output's units. A negative or unusable one is refused as `BadSetting.actuator_allowance` | 0, which makes up for nothing |
| `largest_move` | How far each output may be from the latest applied one, in the output's units. Unless it's above 0 and at most 1e18, it's refused as `BadSetting.largest_move` | None, so any distance |

Learning is paced by the *horizon*, which is `(max_delay + 1) * tick + time_constant / 4`, so a narrow range learns sooner. It's 320 s for the heater above.

## Limiting each move
If large jumps are hard on your process, give a `largest_move`. When the controller wants more than that, up or down, it goes that far. It counts from what was really applied, including by hand and in the first reading. It doesn't grow with the time between readings, or with how often you ask. What's made up for your actuator is added afterwards, so that a weak one can still climb.

Two things come before it:
- **A step test isn't held back.** Its step goes on and comes off in one jump, and it returns to its own output at once after an override. So choose a step that your process can take.
- **The output's limits.** If what was applied is over a move outside them, the output jumps to the nearest.

It has limits of its own:
- **Too small a move slows the response, and may never reveal the delay.** The heater above, once trained, goes from 45 to 65 in about 10 minutes with a move of 2, and about 30 with 0.1. With 0.02 it never learns its delay. The output also comes back no faster than it went, so a hard push on a slow process can overshoot.
- **An inexact actuator needs its allowance,** and `asked` with each reading, or it can drift away from the target. Each move starts from what it really gave, so one that falls short by more than a move loses ground with every reading.
- **One that rounds needs a largest move of at least its step,** or it can settle beside the target.

## Measuring the process
At a steady target the controller learns nothing. A step test measures the gain, the time constant and the delay, even if your guesses at the first two are each off by five times.

```stet
import control/smith { Controller, Reading, TestPlan }

// `start` is the time that the controller's readings are counted from. You supply
// `read_thermometer`, and `set_heater`, which returns the power that was really given.
fn measure(edit controller: Controller, start: MonotonicTime) {
  // Add 10% of power, but give up if that moves the heater by over 8 degrees.
  controller.start_test(TestPlan { step: 10.0, band: 8.0, time_limit: 3h })
  while controller.test_status() is :running {
    asked = controller.output(50.0)  // The test ignores the target.
    applied = set_heater(asked)
    _ = Timer.sleep(5s)
    controller.observe(Reading { at: Clock.monotonic() - start, measured: read_thermometer(), applied, asked })
  }

  match controller.test_status() {
    :found(found) => {
      Console.print("gain {found.gain}, time constant {found.time_constant}, delay {found.delay} ticks")
      controller.accept_findings()
    }
    :no_findings(reason) => Console.print("no findings: {reason}")
    :never_run | :running => {}
  }
}
```

The *base* is the latest applied output. The test holds the base, then base plus step, then the base, each until the process rests. That takes about an hour for the heater. The step may be up or down. It has to be at least `revealing_change`, and both outputs have to be within your limits.

**It gives up** if you cancel it, or at the first reading that's further than `band` from the measurement at the start, reaches the time limit, or comes over a horizon after the previous measurement. If its step is on, it takes that back at once, and holds the base for one last horizon. Otherwise it ends at once. **What's already on its way can carry the process past the band,** so leave room for the step's whole effect.

After any test, steering resumes as if you'd applied those outputs by hand. You can accept findings once, at any time until another test starts. They fade in over half a horizon and at least ten measurements, and lasting caution goes. The horizon and the default response time follow them. To keep them across a restart, give them as `gain`, `time_constant` and `initial_delay`.

**The rule for rest.** A hold is cut into stretches, each of a horizon plus the declared time constant, and at least three measurements. The first is ignored. The process rests once the means of two in a row differ by at most 2% of the hold's movement, plus two standard errors of the noise. That movement counts as at least a fifth of the step's declared effect.
- A test takes at least nine stretches, so too long a declared time constant slows it. With 5 minutes, the heater's takes about two hours.
- A lag that's five times slower than declared can have 6% of its move left, and more with noise. The fit allows for that.
- A process that keeps drifting may never rest, and one that swings within a stretch can seem to.

**The rule for fit.** One lag with a delay is fitted to the whole test, by least squares, from what was really applied. The measurements are then cut into runs of about one time constant, of two, of four and so on. In each run, the mean miss has to be within 4% of the response, plus four standard errors of the noise.
- A small second lag passes, such as one of a quarter of the time constant. Marked ringing doesn't.
- For the heater, the way back is refused if it has 10% less gain, half as much time constant again, or 4 more ticks of delay. Smaller differences can be averaged, so a small load can shift the gain by about 5%. One that comes and goes with the step can't be told from the response.
- With measurements over a time constant apart, the delay and the time constant can each be off by about that gap. The response can be off by the sensor's resolution.

| A test that ran to its end has no findings if | `NoFindings` |
|-|-|
| The applied output didn't make a revealing change, both out and back. A clamped step serves if it did | `not_applied` |
| The response is at most ten times the noise's deviation, or a twentieth of a revealing change's declared effect | `too_faint` |
| It goes against the declared gain's sign | `wrong_sign` |
| The way out doesn't fit, a delay outside your range fits clearly better, or the gain couldn't be a setting | `poor_fit` |
| The way out fits by itself, but the whole test doesn't | `differs_back` |

A delay of over twice your longest can also show as `differs_back` or `too_faint`.

## Limits

### Faulty instruments and restarts
- **One reading that's dated far ahead gets the true ones refused,** and so freezes the output. Make a new controller.
- **A faulty sensor can drive the output to its limit with little caution.** A frozen sensor does that, and so can a wild measurement just before a silence. A wild `applied` is believed too. You have to check your own instruments.
- **Any wild measurement is believed.** It moves the output, and keeps the controller cautious until later measurements have outweighed it.
- **A step test can blame the process for its sensor,** if that rounds coarsely, smooths its noise, gives an outlier or repeats an old value. In place of a repeated value, pass `measured: none`.
- **A restart during a response can teach a wrong delay,** since a new controller takes the process to have settled.

### Learning and steering
- **It starts at full caution,** which adds twice the longest delay to the response time. It speeds up once it has seen a clear response that fits.
- **It learns from changes of target, and from steps by hand,** a horizon or two after the response begins. Disturbances alone seldom teach it anything, and soften it for a few horizons.
- **A steady wave teaches it nothing,** if delays in your range differ by a whole period of it. The delay stays until something else reveals it, such as a step.
- **A large disturbance that overlaps a response can mislead it,** since that can look like another gain with another delay. That happens in about one in seven of the tests' overlaps. The next clean step puts it right.
- **It learns best with a measurement at least every fifth of a horizon.** At half a horizon it needs a step of several times `revealing_change`, and can overlook a poor fit. If the gaps keep being longer it turns cautious, and fully so at a whole horizon. The estimate can be off by about the gap between measurements.
- **It can't foresee the first long gap.** An output that's held much longer than usual can overshoot, so set `tick` to how often you really take a reading.
- **The model keeps one level for each tick.** So with a lag of under a tick and readings between ticks, a `response_time` of only a few ticks can overshoot or hesitate.
- **An actuator that rounds keeps switching between steps,** if the target lies between them. With even readings the mean is within 2% of one step's effect, wherever the limits can reach, and with uneven ones it's within a step.
  - With a lag of under a tick, it can take hours to leave a step that's only just off target. The model also can't follow such a process's switches within a tick, and the mean can then be off by a tenth of a step. So set `tick` to how often you switch.
  - If its last step falls well short of your limit, a `response_time` of under a tick can leave a little over 2%.
  - With noise and a `response_time` of one tick, it can miss a target that's right at its limit by over 2% of a step.
- **With an on-off heater, one step may not reveal a changed delay.** A step of 10 degrees missed it in 62 of 240 tries, though the mean stayed on target.
- **A wrong time constant shifts the estimate** toward the delay that best makes up for it.

### Time and memory
- **Each tick of `max_delay` costs about 60 bytes, and 10 ns a reading** (bench/main.stet). Readings can get twenty times slower once a process has stood quite still for days.
- **A `max_delay` that's too large for memory ends the program.**
- **A step test does its fit in its last `observe`.** That call takes under a tenth of a second for the heater, and up to about a millisecond for each tick of a large `max_delay`. It took 0.6 s at 10 readings a second, and 6 s at 100. Until then, the test keeps about 32 bytes for each reading.

### When a trusted model goes wrong
**If the model's error keeps going back and forth, caution becomes full, and stays so until a clear response fits better.** The error is the measurement less the model's version of it. It has to both rise and fall in each of four stretches of six horizons, and these are only forgotten after sixteen calm ones in a row. One disturbance or one outage doesn't do that, however large it is. The rule has these limits, with figures for the heater above:
- **It takes 24 horizons** (two hours) from when the swing is large enough to count, and a gap between measurements counts as one horizon at most. A swing that grows slowly can take a day or more to reach that size.
- **A small swing can remain.** Take the effect that a `revealing_change` has in a horizon (2.5 degrees). An error counts from 7.5% of that, lowest to highest (0.2), if some twenty measurements trace each cycle. With fewer, or with noise, it needs up to 25% (0.6). The process itself can swing by about twice its error. A small `largest_move` can hold a swing below that size, so that it's never ended.
- **A very quick swing is partly taken for noise,** and can stay several times larger. That takes a `response_time` far below the default.
- **Other things can leave it cautious:** repeated disturbances, a sensor whose noise or resolution spans that 25%, or frequent changes of target with a real gain over one and a half times yours. For such a sensor, raise `revealing_change`.
- **Trust only returns with a clear response,** such as to a change of target, or by accepting a test's findings. Measurements over half a horizon apart may never show one.

A `largest_move` makes each correction late, so that even a slightly wrong model can swing. **So caution also becomes full if the output keeps being held back while the model goes back and forth.** That takes four stretches in a row, however well the model fits meanwhile. In each, the output makes whole moves for a fifth of the time, the model's version of the measurement both rises and falls by the size above, and the error does by over 2% of that. This rule has the same limits, and these:
- **It can't tell such a swing from one that you ask for.** A target that keeps the output at its largest move, to and fro for 24 horizons, makes it cautious until a later response, unless the model is right to within 2%. So can noise, with a very short `response_time`.
- **It only knows the move that you declared.** If your actuator can only change so fast by itself, give that as `largest_move`.
- **Full caution isn't always enough.** With a small move, a slow process that moves about four times as fast as its model can keep swinging.

## More on the proofs and tests

### Proved
Times are taken to differ by under 36,000 years, where a Duration ends. The *plain output* is the output before anything is made up for your actuator.
- **The start** is accepted exactly when the settings and the first reading are usable. The prediction starts at the first measurement. With that as the target, the plain output is the one that was already applied, or the nearest limit.
- **The model** is a first-order lag with your time constant, driven by the applied output that you reported. Nothing else moves it, until accepted findings replace it, and it never passes that output. A delay reads its level from that many ticks ago, on a straight line between ticks.
- **Unless you accept findings, the delay changes only within three horizons of a revealing change.** That's when an applied output took effect that differs by `revealing_change` from one in force at most three horizons earlier. If no two outputs differ that much, no reading changes the delay, whatever is measured (proved.stet).
- **An adopted delay fades in.** Its share is 0 at the reading of the adoption, and grows by at most a tenth with each reading. At every point, the model blends the old delay and the new one in those shares, in what it predicts and what it calls for.
- **Caution follows the same fade,** both in the misfit that it goes by and in the error that shows a swing. The delay reaches the output only through that fade and through caution.
- **Caution falls by at most a tenth** of its level with each measurement. It moves only toward what the misfit calls for, or toward its lasting level if that's higher, or up to what the gaps between measurements call for. A swing makes the lasting level full, and only a clear response or accepted findings lower it. That a swing gets noticed isn't proved.
- **A correction isn't made twice.** If what's on its way will just reach the target, the plain output is the model's level, as far as your limits and any largest move allow. This leaves out a running test, and the fade of its findings.
- **The largest move.** Outside a test, the plain output is within one move of the latest applied output, but for rounding. It's what the controller wants if that's in reach, and otherwise a whole move toward it. If the applied output is over a move outside your limits, it's the nearest limit. With no largest move, it's always what the controller wants.
- **What's made up** is never more than your allowance. It's the latest reading's miss, which is `asked` less `applied`, cut to the allowance. From a reading that has either of those at or beyond a limit, until the applied output changes, it can also lie between that and one earlier miss. The output is the plain output plus what's made up, within your limits. Nothing is made up if there's no allowance, the latest reading has no `asked`, or the actuator has always been exact.
- **A reading is refused** exactly when its time isn't later or a number is unusable, and then it changes nothing.
- **A test is refused** exactly when a number is unusable, the band or limit isn't positive, the step is under a revealing change, either output is outside your limits, or a test is running. Then nothing changes.
- **A test asks only for its base, or base plus step,** apart from what's made up. It stops asking for its step after a cancel, or any reading that's outside the band or reaches the time limit, and never asks for it again. Starting or canceling a test leaves the model, the delay and caution as they were.
- **The gain and time constant change only when you accept findings.** That takes over all three findings and no other setting, and can be done once for each test.
- **Findings are usable settings,** with a gain of the declared sign and a delay in your range. There are none unless two applied outputs, from the base on, differed by `revealing_change`, less a billionth for rounding.
- **Accepting doesn't move the output,** for any target, or caution. The new model's share of the output and the prediction starts at 0, and grows by at most a tenth with each measurement. Both models follow the applied output meanwhile.

The output's limits rely on the controller's own gain being finite, which is checked on every call. So are the ranges of its shares and indexes. It isn't proved that those checks never panic.

### Only tested
The proofs take several things as the code works them out: the misfit, what counts as a swing or a clear response, the gaps to expect and the strength of the push. The tests cover those, and show the following.
- The right delay is found, on the evidence that NOTES.md asks for, and its fade ends on time. A steady wave doesn't move it, wherever it falls between ticks.
- Over a whole fade, the output itself moves only a little with each reading.
- A misfit is measured against the larger of the measured and predicted movements.
- At the default response time, a trusted model that goes wrong isn't left swinging, with up to three times the gain, any delay in the range and generated gaps between measurements. One disturbance, or slight noise, leaves no lasting caution.
- A poor fit raises caution, and more caution gives a softer push.
- With the right gain, the loop settles without windup or much overshoot. Settling after a change of target is tested with a real gain from half to three times the model's, and a time constant from half to twice.
- With a largest move and the default response time, a right model still settles, and one that goes wrong isn't left swinging. Nor is a slow process with a response time of one to six ticks, up to half as much gain again and a lag up to a fifth shorter. For the same readings, a largest move doesn't change the prediction, and changes caution only by its rule for swings.
- The target is reached with an actuator that rounds, scales or adds, within the allowance. That includes an on-off one, and so how much of a remembered miss is made up, and when it's forgotten.
- Under generated patterns of readings and measurements, a right model settles, and so does a wrong gain at full caution. With readings in close pairs or bursts, a right model keeps its response time.
- A change of output that's large and quick enough always counts as revealing.
- A test gives up no sooner than it should, says the right reason, and holds the base for just one last horizon. Until its findings are accepted, the controller matches one that had the same readings and no test.
- The rules for rest and fit, and so whether there are findings and how good they are. For the heater they're within 2% in gain, 10% in time constant and a tick in delay. With noise of 0.2 they're within 5%, 25% and 3 ticks. An exact lag of under a tick has findings wherever its delay falls between ticks.
- An accepted model starts out knowing what's on its way, and lasting caution goes. The delay is still learned after that, and caution still returns.
- It behaves the same in any units, from any origin of time, and on a process that's already running.
