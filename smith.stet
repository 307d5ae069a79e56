// A Smith predictor: a controller for a process whose response arrives late.
//
// Give a Controller each reading with `observe`, and ask it what to apply with `output`. It reads
// no clock and touches no device, so the same code can run a plant, a simulation or a recorded log.

pub module

part definitions, proofs/lemmas

import ./parts/estimator { Estimator }
import ./parts/findings as results { are_a_step }
import ./parts/handover { fade_step }
import ./parts/make_up as making_up { Aim, MakeUp }
import ./parts/model { Model }
import ./parts/numbers { Value, between, keeps_order, part_way }
import ./parts/predictor { Predictor }
import ./parts/push { Push, Timing }
import ./parts/retuning { Outgoing, Standby }
import ./parts/settings as setup { ValidSettings }
import ./parts/step_test { StepTest }
import ./parts/variation { Applied, changes_at }

pub type Settings = setup.Settings
pub type BadSetting = setup.BadSetting
pub type TestPlan = step_test.TestPlan
pub type BadTest = step_test.BadTest
pub type TestStatus = step_test.TestStatus
pub type Findings = results.Findings
pub type NoFindings = results.NoFindings

// What was true of the process at one time.
pub data Reading {
  // The time since any fixed origin, such as the start of your program.
  at: Duration,
  // The measurement, or none if the sensor gave nothing this time.
  measured: F64?,
  // The output that was really in force from the previous reading until this one, after any
  // clamping or override. If it varied, give its mean.
  applied: F64,
  // What the actuator was asked for over that time, so that the next output can make up the
  // difference. Leave it out under manual control.
  asked: F64? = none,
}

// Says why a reading or a target was refused.
pub table BadInput | rule: Str {
  at               | "a reading must be later than the one before it"
  measured         | "the measurement must be a number of at most 1e18 in size"
  applied          | "the applied output must be a number of at most 1e18 in size"
  target           | "the target must be a number of at most 1e18 in size"
  asked            | "the output that was asked for must be a number of at most 1e18 in size"
}

pub BadInput is Shown {
  fn text(self) -> Text { @rule }
}

// Says why findings couldn't be accepted.
pub table BadAcceptance | rule: Str {
  no_findings           | "the latest test has no findings, or there hasn't been one"
  already_accepted      | "findings can only be accepted once"
}

pub BadAcceptance is Shown {
  fn text(self) -> Text { @rule }
}

pub type Controller {
  // The model in charge, and what's been learned of its delay and its fit.
  predictor: Predictor,
  estimator: Estimator,
  // The latest reading's time and applied output, and how far apart the readings have been.
  now: Duration,
  applied: Value,
  timing: Timing,
  // The latest measurement.
  measured: Value,
  // The model as it was then, for the claims to refer to. It isn't stored.
  model_measured: ProofOnly<Model>,
  // What the next output adds, for what the actuator has missed.
  make_up: MakeUp,
  // The step test that's running, or else the last one.
  step_test: StepTest? = none,
  // The model that it found, until that's accepted, and then the old one until it has faded out.
  standby: Standby? = none,
  outgoing: Outgoing? = none,
}
  claim -@settings().actuator_allowance <= @make_up.latest <= @settings().actuator_allowance
  claim -@settings().actuator_allowance <= @make_up.earlier() <= @settings().actuator_allowance
  claim @predictor.level_measured == @faded_level()
  claim @predictor.model.is_for(@settings().tick, @settings().time_constant, @settings().max_delay)
  claim @estimator.evidence.min_delay == @settings().min_delay
  claim @estimator.evidence.max_delay() == @settings().max_delay
  claim identical(@estimator.variation.enough, enough_to_reveal(@settings()))
  claim @estimator.variation.window == three_horizons(@settings())
  claim @estimator.variation.latest == @now
  claim @estimator.measured_at <= @now
  claim identical(@applied, @estimator.variation.latest_output())
  claim if @step_test is some(latest) {
    @settings().min_output <= latest.base <= @settings().max_output
      and @settings().min_output <= latest.base + latest.plan.step <= @settings().max_output
  }
  // A step never outlasts a reading that reaches the time limit, or is outside the band.
  claim if @step_test is some(latest) and latest.is_measuring() {
    @now - latest.started < latest.plan.time_limit and latest.has_in_band(@measured)
  }
  // A test records what was really applied, and has findings only if that made a step.
  claim if @step_test is some(latest) and latest.is_measuring() {
    latest.started <= @now and every recorded in latest.recording.outputs {
      recorded.until >= latest.started and @outputs().any(applied => identical(applied, recorded))
    }
  }
  claim if @step_test is some(latest) and latest.stage is :found(findings) {
    findings.suit(@settings()) and has_step_since(@settings(), @outputs(), latest.started)
  }
  claim if @outgoing is some(fading) {
    fading.replaced < 1.0
      and identical(fading.predictor.settings.min_output, @settings().min_output)
      and identical(fading.predictor.settings.max_output, @settings().max_output)
  }
  claim if @standby is some(standby) {
    standby.is_for(@settings())
      and @outgoing is none
      and @step_test is some(latest)
      and latest.has_found(standby.findings)
  }

// Starts from a first reading, which needs a measurement. Its output is taken to have been applied
// for long enough that the process is at rest.
pub fn Controller.new(settings: Settings, first: Reading) -> Controller
    fails BadSetting | BadInput {
  claim succeeds
    == (are_usable(settings)
      and is_usable(first.measured else F64.nan())
      and is_usable(first.applied)
      and is_usable(first.asked else 0.0))
  claim if succeeds {
    identical(result.settings(), settings)
      and result.now == first.at
      and identical(result.outputs(), [Applied { output: first.applied, until: first.at }])
  }

  // Whatever output the process was running at, nothing is on its way, and holding the process
  // where it is takes that same output, once the actuator is made up for.
  claim if succeeds and first.measured is some(measured) {
    result.predictor.model.rests_at(first.applied)
      and result.estimator.evidence.rests_at(measured, settings.gain * first.applied)
      and result.predicted() == measured
  }

  claim if succeeds
      and first.measured is some(measured)
      and result.output(measured) returns output {
    output == made_up(first.applied, owed(first, settings), settings)
  }

  claim if succeeds {
    result.make_up.latest == owed(first, settings) and result.make_up.earlier() == 0.0
  }

  claim if succeeds { result.step_test is none and result.outgoing is none }

  if setup.first_bad(settings) is some(bad) { fail bad }
  measured = checked_measurement(first) else fail BadInput.measured
  applied = Value.of(first.applied) else fail BadInput.applied
  asked = checked_asked(first)

  predictor = Predictor(settings, applied)
  controller = Controller {
    model_measured: proof_only(predictor.model),
    predictor,
    estimator: Estimator(settings, first.at, measured, applied),
    now: first.at,
    applied,
    timing: Timing(settings.tick),
    measured,
    make_up: MakeUp(settings, asked, applied),
  }

  prove controller.predictor.model.level - applied == 0.0
  prove measured + settings.gain * (controller.predictor.model.level - controller.faded_level())
    == measured
  prove (measured - measured) / settings.gain == 0.0
  prove identical(controller.predictor.model.level, first.applied)
  proof needs_no_move(applied, controller.make_up.latest, settings)
  controller
}

fn Controller.settings(self) -> read ValidSettings { @predictor.settings }

// Takes in the next reading. Call it under manual control too, so that the model keeps up. A
// reading that's refused changes nothing.
pub fn Controller.observe(edit self, reading: Reading) fails BadInput {
  claim succeeds
    == (reading.at > old @now
      and is_usable(reading.applied)
      and is_usable(reading.asked else 0.0)
      and is_usable(reading.measured else 0.0))
  claim if fails { identical(self, old self) }
  claim identical(@settings(), (old self).settings())

  // The timing that the push and caution allow for comes from the readings' times alone.
  claim if succeeds {
    gap = @estimator.measurements.expected(@now - @estimator.measured_at)
    if (old @timing).after(reading.at - old @now, gap, @settings()) returns timing {
      identical(@timing, timing)
    }
  }

  spec gaps = old @estimator.measurements
  claim if succeeds and reading.measured is not none {
    @estimator.measured_at == reading.at
      and @estimator.measurements == gaps.after(reading.at - old @estimator.measured_at)
  } else {
    @estimator.measured_at == old @estimator.measured_at and @estimator.measurements == gaps
  }

  // The model is driven by the applied output alone.
  claim if succeeds {
    @predictor.model.follows(old @predictor.model, reading.at - old @now, reading.applied)
  }

  // Only the latest reading is made up for, and at a limit one earlier one, so nothing can build
  // up. Nothing is made up without an allowance or `asked`, or for an actuator that has stayed
  // exact.
  claim if succeeds {
    @make_up.latest == owed(reading, @settings())
      and @make_up.follows(old @make_up, @settings(), reading.asked, reading.applied)
  }

  spec stays_exact = (old self).owes_nothing() and reading.asked == reading.applied
  claim if succeeds
      and (stays_exact or reading.asked is none or @settings().actuator_allowance == 0.0) {
    @owes_nothing()
  }

  // The delay changes only within three horizons of a revealing change.
  spec reported = Applied { output: reading.applied, until: reading.at }
  claim if succeeds {
    @now == reading.at and identical(@outputs(), (old self).outputs() + [reported])
  }

  claim if @delay() != (old self).delay() { is_revealed(@settings(), @outputs(), reading.at) }

  // When it does, the prediction still comes wholly from the old delay. The new one then fades in
  // by at most a tenth with each reading.
  claim if @delay() != (old self).delay() {
    @faded_level() == @predictor.model.level_before((old self).delay())
  }

  claim @estimator.handover.follows(old @estimator.handover)

  // Caution goes by the same fade, and nothing but a measurement moves it.
  claim if succeeds and reading.measured is not none {
    @estimator.caution.follows(
      old @estimator.caution,
      @estimator.faded_misfit(),
      @estimator.is_confirmed(),
      @estimator.swing.is_under_way(),
      @estimator.spacing(),
    )
  } else {
    @caution() == (old self).caution()
  }

  claim @caution() >= 0.9 * (old self).caution() - 1e-12

  // The prediction starts from the latest measurement, and the model as it was then.
  claim if succeeds and reading.measured is some(measured) {
    @measured == measured and identical(@model_measured, @predictor.model)
  } else {
    @measured == old @measured and identical(@model_measured, old @model_measured)
  }

  // A reading starts no test, and never brings back a step that was taken off.
  claim if old @step_test is some(earlier) {
    @step_test is some(later) and later.follows(earlier)
  } else {
    @step_test is none
  }

  // Findings stay on offer, with a model that follows the applied output too.
  claim if succeeds and old @standby is some(earlier) {
    @standby is some(later)
      and identical(later.findings, earlier.findings)
      and later.model.follows(earlier.model, reading.at - old @now, reading.applied)
  }

  claim if @test_status() is :found(_) and old @standby is none {
    (@standby is none) == ((old self).test_status() is :found(_))
  }

  // Accepted findings fade in by at most a tenth with each measurement.
  claim if old @outgoing is none { @outgoing is none }
  claim if succeeds and old @outgoing is some(earlier) {
    if @outgoing is some(later) {
      later.follows(earlier, reading.at - old @now, reading.applied, reading.measured is not none)
    } else {
      reading.measured is not none and earlier.replaced + 0.1 >= 1.0
    }
  }

  if reading.at <= @now { fail :at }
  measurement = checked_measurement(reading)
  applied = Value.of(reading.applied) else fail :applied
  asked = checked_asked(reading)

  settings = @predictor.settings
  is_whole_move = @is_whole_move(asked else applied)
  if settings.actuator_allowance > 0.0 {
    steering = @predictor.steering(@measured, @estimator.caution.level, @timing)
    @make_up.observe(settings, asked, applied, steering)
  }

  interval = reading.at - @now
  silence = reading.at - @estimator.measured_at
  @now = reading.at
  @applied = applied
  @predictor.model.advance(interval, applied)
  @estimator.observe(@now, measurement, applied, @predictor.model, is_whole_move)
  @timing = @timing.after(interval, @estimator.expected_gap(@now), settings)
  if measurement is some(measured) {
    @measured = measured
    @model_measured = proof_only(@predictor.model)
    @predictor.note_measurement(@estimator.handover)
  }

  if edit @standby is some(standby) { standby.observe(interval, applied, measurement is not none) }
  if edit @outgoing is some(outgoing) {
    due = fade_step(silence.float_seconds(), setup.horizon(settings).float_seconds())
    outgoing.observe(interval, applied, if measurement is none { none } else { due })
    if outgoing.replaced == 1.0 { @outgoing = none }
  }

  // A test waits for that fade to end, since accepting its findings would otherwise cut it short.
  edit running = @step_test else return
  latest = Applied { output: applied, until: @now }
  found = running.observe(settings, latest, measurement, silence, may_proceed: @outgoing is none)
  if found is not none { @standby = found }
}

fn checked_measurement(reading: Reading) -> Value? fails BadInput {
  measured = try reading.measured
  Value.of(measured) else fail :measured
}

fn checked_asked(reading: Reading) -> Value? fails BadInput {
  asked = try reading.asked
  Value.of(asked) else fail :asked
}

// Returns true if the next output, apart from what's made up, went just as far as the largest move
// allows. It may be a tenth off, since a reading needn't report it exactly.
fn Controller.is_whole_move(self, output: Value) -> Bool {
  move = @settings().largest_move else return false
  0.9 * move <= (output - @make_up.latest - @applied).abs() <= 1.1 * move
}

// Returns the output to apply until the next reading. Asking changes nothing, so you're free to
// apply something else.
pub fn Controller.output(self, target: F64) -> F64 fails BadInput {
  claim succeeds == is_usable(target)
  claim if succeeds { @settings().min_output <= result <= @settings().max_output }

  // It's the plain output but for what's made up, and that's never more than the allowance.
  spec allowance = @settings().actuator_allowance
  claim if succeeds {
    result == made_up(@plain_output(target), @make_up.amount(@aim(target)), @settings())
  }

  claim if succeeds {
    @plain_output(target) + -allowance <= result <= @plain_output(target) + allowance
  }

  claim if succeeds and @owes_nothing() { result == @plain_output(target) }

  // Outside a test, the plain output is never over a move from the latest applied one, unless that
  // was so far outside the limits that it has to jump to the nearest.
  claim if succeeds and @test_status() is not :running and @settings().largest_move is some(move) {
    min(@applied - move, @settings().max_output)
      <= @plain_output(target)
      <= max(@applied + move, @settings().min_output)
  }

  // If what's on its way will just reach the target, it isn't sent again. The output goes to the
  // model's level, or as near as one move gets.
  spec is_on_its_way = @test_status() is not :running
    and @outgoing is none
    and (target - @measured) / @settings().gain
      == @predictor.model.level - @predictor.level_measured
  spec holding = moved_toward(@predictor.model.level, @applied, @settings())
  claim if succeeds and is_on_its_way {
    result == made_up(holding, @make_up.amount(@aim(target)), @settings())
  }

  goal = Value.of(target) else fail :target
  plain = @plain_output(goal)
  make_up = @make_up.amount(@aim(goal))
  proof keeps_order(plain, -allowance, plain, make_up)
  proof keeps_order(plain, make_up, plain, allowance)
  prove if is_on_its_way {
    made_up(plain, make_up, @settings()) == made_up(holding, make_up, @settings())
  } by {
    same_made_up(plain, holding, make_up, @settings())
  }

  (plain + make_up).clamp(@settings().min_output, @settings().max_output)
}

fn Controller.aim(self, target: F64) -> Aim {
  if @step_test?.output() is some(output) { :test_output(output) } else { :target(target) }
}

// Returns the output that an exact actuator should be asked for.
fn Controller.plain_output(self, target: Value) -> F64 {
  claim @settings().min_output <= result <= @settings().max_output

  // A test asks only for its base, or base plus step, however far away that is. Otherwise the
  // output goes as far toward what's wanted as it may.
  claim if @step_test is some(latest) and @test_status() is :running {
    result == if latest.stage is :step_on { latest.base + latest.plan.step } else { latest.base }
  } else {
    result == moved_toward(@wanted_output(target), @applied, @settings())
  }

  if @step_test?.output() is some(output) { return output }
  wanted = @wanted_output(target)
  move = @settings().largest_move else return wanted

  // The limits come last, since an override can leave the applied output over a move outside them.
  wanted
    .clamp(@applied - move, @applied + move)
    .clamp(@settings().min_output, @settings().max_output)
}

// Returns the output that the models call for in their shares, however far away that is.
fn Controller.wanted_output(self, target: Value) -> F64 {
  claim @settings().min_output <= result <= @settings().max_output

  // The delays reach the output only through the fade, and through caution.
  spec own = @predictor.output(target, @measured, @estimator.caution.level, @timing)
  spec strength = @timing.push(@settings(), @estimator.caution.level)
  claim own == @predictor.called_for(target, @measured, strength, @faded_level()) by {
    same_called_for(@predictor, target, @measured, strength, @faded_level())
  }

  claim if @outgoing is some(fading) {
    other = fading.predictor.output(target, @measured, fading.caution, @timing)
    result == part_way(other, own, fading.replaced)
  } else {
    result == own
  }

  wanted = @predictor.output(target, @measured, @estimator.caution.level, @timing)
  outgoing = @outgoing else return wanted
  earlier = outgoing.predictor.output(target, @measured, outgoing.caution, @timing)
  between(earlier, wanted, outgoing.replaced)
}

// Returns the measurement that's expected once the delay has passed: the latest one, plus the
// corrections that are still on their way.
pub fn Controller.predicted(self) -> F64 {
  claim if @outgoing is some(fading) {
    own = @predictor.foreseen(@measured, @predictor.level_measured)
    other = fading.predictor.foreseen(@measured, fading.predictor.level_measured)
    result == other + (own - other) * fading.replaced
  } else {
    result == @predictor.foreseen(@measured, @faded_level())
  }

  expected = @predictor.predicted(@measured)
  outgoing = @outgoing else return expected
  earlier = outgoing.predictor.predicted(@measured)
  earlier + (expected - earlier) * outgoing.replaced
}

// Returns the estimated delay in ticks.
pub fn Controller.delay(self) -> Int {
  claim @settings().min_delay <= result <= @settings().max_delay

  @estimator.handover.to
}

// Returns how much the response is being softened, from 0 when the model fits to 1 when it fits
// poorly, hasn't met a clear response yet, or is measured too seldom to tell.
pub fn Controller.caution(self) -> F64 { @estimator.caution.level }

// Starts a step test, which measures the gain, the time constant and the delay. Carry on with
// `observe` and `output`, which ignores the target until the test has ended.
pub fn Controller.start_test(edit self, plan: TestPlan) fails BadTest {
  claim succeeds
    == ((old self).test_status() is not :running and can_test(plan, @applied, @settings()))
  claim if fails { identical(self, old self) }
  claim @steers_as(old self)
  claim if succeeds {
    @step_test is some(latest)
      and latest.stage is :before_step
      and identical(
        (latest.plan, latest.started, latest.base, latest.center),
        (plan, @now, @applied, @measured),
      )
  }

  if @test_status() is :running { fail :running }
  @step_test = StepTest(plan, @settings(), @now, @measured, @applied)
  @standby = none
}

// Makes a running test give up. If its step is on, it still holds the base for one last horizon.
pub fn Controller.cancel_test(edit self) {
  claim @steers_as(old self) and identical(@standby, old @standby)
  claim if old @step_test is some(earlier) {
    @step_test is some(later) and later.follows(earlier) and not later.is_measuring()
  } else {
    @step_test is none
  }

  if edit @step_test is some(running) { running.give_up(:canceled, @now) }
}

pub fn Controller.test_status(self) -> TestStatus { @step_test?.status() else :never_run }

// Steers by the latest test's findings from now on. They fade in, so this doesn't move the output.
pub fn Controller.accept_findings(edit self) fails BadAcceptance {
  claim succeeds == (old @standby is not none)
  claim @standby is none and identical(@step_test, old @step_test)
  claim if fails { identical(self, old self) }
  claim if succeeds {
    @test_status() is :found(findings)
      and identical(@settings(), Settings {
        ..(old self).settings(),
        gain: findings.gain,
        time_constant: findings.time_constant,
      })
      and @delay() == findings.delay
  }

  claim if old @standby is some(offered) { identical(@predictor.model, offered.model) }
  claim identical(@outputs(), (old self).outputs()) and identical(@timing, old @timing)

  // Nothing is jolted, whatever the target.
  claim if succeeds { @outgoing is some(fading) and fading.replaced == 0.0 }
  claim every target: Value {
    if (old self).output(target) returns before and @output(target) returns after {
      after == before
    }
  }

  claim @caution() == (old self).caution()

  if @test_status() is not :found(_) { fail :no_findings }
  standby = @standby.take() else fail :already_accepted

  @outgoing = Outgoing {
    predictor: @predictor,
    delays: @estimator.handover,
    caution: @estimator.caution.level,
  }

  delay = standby.findings.delay
  settings = standby.findings.applied_to(@predictor.settings)
  level_measured = standby.model_measured.delayed(delay)
  @estimator.restart(settings, delay, @measured, @applied, standby.model_measured)
  @model_measured = proof_only(standby.model_measured)
  @predictor = Predictor { settings, model: standby.model, level_measured }

  prove every target: Value {
    if (old self).output(target) returns before and @output(target) returns after {
      after == before
    }
  } by {
    starts_unmoved(old self, self, target)
  }
}
