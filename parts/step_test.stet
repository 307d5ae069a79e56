// Runs a step test: holds the base, then base plus step, then the base, each until the process
// rests.
import ./findings { Findings, Measurement, NoFindings, Recording, has_step }
import ./numbers { Value, largest_value }
import ./rest { Rest }
import ./retuning { Standby }
import ./settings as setup { ValidSettings }
import ./variation { Applied }

// The step test that the user asks for.
pub data TestPlan {
  // How far to move the output from the latest applied one, up or down.
  step: F64,
  // How far the measurement may go on each side of the latest one, before the test gives up.
  band: F64,
  // How long after the latest reading the test gives up.
  time_limit: Duration,
}

// Says why a step test wasn't started.
pub table BadTest | rule: Str {
  running         | "a test is already running"
  step            | "the step must be a number of at most 1e18 in size"
  band            | "the band must be above 0 and at most 1e18"
  time_limit      | "the time limit must be longer than 0s"
  small_step      | "the step must be at least a revealing change"
  output_range    | "the latest applied output must be within the limits, with and without the step"
}

pub BadTest is Shown {
  fn text(self) -> Text { @rule }
}

// Says whether a step test is running, or else how the last one ended.
pub type TestStatus = never_run | running | found(Findings) | no_findings(NoFindings)

pub type Stage =
  | before_step
  | step_on
  | after_step
  | giving_up(NoFindings, Duration)
  | found(Findings)
  | no_findings(NoFindings)

pub type StepTest {
  pub readonly plan: TestPlan,
  // The latest reading's time and applied output at the start, and the middle of the band.
  pub readonly started: Duration,
  pub readonly base: Value,
  pub readonly center: Value,
  pub readonly stage: Stage = :before_step,
  rest: Rest,
  pub readonly recording: Recording,
}
  claim @plan.band > 0.0

pub fn StepTest.new(
  plan: TestPlan,
  settings: ValidSettings,
  now: Duration,
  measured: Value,
  base: Value,
) -> StepTest fails BadTest {
  // Each test is written so that NaN fails it.
  if not (plan.step.abs() <= largest_value) { fail :step }
  if not (0.0 < plan.band <= largest_value) { fail :band }
  if plan.time_limit <= 0s { fail :time_limit }
  if plan.step.abs() < setup.revealing_change(settings) { fail :small_step }
  if not (settings.min_output <= base <= settings.max_output) { fail :output_range }
  if not (settings.min_output <= base + plan.step <= settings.max_output) { fail :output_range }

  StepTest {
    plan,
    started: now,
    base,
    center: measured,
    rest: Rest(settings, plan.step, now, measured),
    recording: Recording { outputs: [Applied { output: base, until: now }] },
  }
}

pub fn StepTest.status(self) -> TestStatus {
  match @stage {
    :before_step | :step_on | :after_step | :giving_up(_, _) => :running
    :found(findings) => :found(findings)
    :no_findings(reason) => :no_findings(reason)
  }
}

// Returns the output that the test holds, or none once it has ended.
pub fn StepTest.output(self) -> F64? {
  match @stage {
    :step_on => @base + @plan.step
    :before_step | :after_step | :giving_up(_, _) => @base
    :found(_) | :no_findings(_) => none
  }
}

// Takes in a reading, which came some time after the previous measurement. No hold ends unless
// `may_proceed`. If the reading ends the test with findings, this returns their model.
pub fn StepTest.observe(
  edit self,
  settings: ValidSettings,
  applied: Applied,
  measurement: Value?,
  silence: Duration,
  may_proceed: Bool,
) -> Standby? {
  claim @follows(old self)
  claim if @is_measuring() {
    applied.until - @started < @plan.time_limit
      and (if measurement is some(value) { @has_in_band(value) })
      and silence <= setup.horizon(settings)
      and identical(@recording.outputs, old @recording.outputs + [applied])
  }

  // Findings come only from a step among the outputs that were applied.
  claim if result is some(standby) {
    may_proceed
      and (old self).is_measuring()
      and @has_found(standby.findings)
      and standby.findings.suit(settings)
      and standby.is_for(settings)
      and has_step(old @recording.outputs + [applied], setup.revealing_change(settings))
  } else {
    if @stage is :found(_) or old @stage is :found(_) { identical(@stage, old @stage) }
  }

  now = applied.until
  if @status() is not :running { return none }
  if @stage is :giving_up(reason, since) {
    if now - since >= setup.horizon(settings) { @end(:no_findings(reason)) }
    return none
  }

  if measurement is some(value) and (value - @center).abs() > @plan.band {
    @give_up(:left_band, now)
  } else if now - @started >= @plan.time_limit {
    @give_up(:out_of_time, now)
  } else if silence > setup.horizon(settings) {
    @give_up(:no_measurement, now)
  } else {
    @recording.outputs.push(applied)
    if may_proceed and measurement is some(value) {
      return @measure(settings, Measurement { at: now, value })
    }
  }

  none
}

// A test that has already given up, or ended, stays as it is.
pub fn StepTest.give_up(edit self, reason: NoFindings, now: Duration) {
  match @stage {
    :step_on => @stage = :giving_up(reason, now)
    :before_step | :after_step => @end(:no_findings(reason))
    :giving_up(_, _) | :found(_) | :no_findings(_) => {}
  }
}

// Records a measurement, and ends the hold if it shows a rest.
fn StepTest.measure(edit self, settings: ValidSettings, taken: Measurement) -> Standby? {
  @recording.measurements.push(taken)
  resting = try @rest.add(taken.at, taken.value)
  @rest = Rest(settings, @plan.step, taken.at, taken.value)

  count = @recording.measurements.size
  if @stage is :before_step {
    // Before it rested, the process may have been answering outputs from before the test.
    @recording.measurements.remove_range(0, count - resting)
    @recording.before_step = @recording.outputs.size - 1
    @stage = :step_on
  } else if @stage is :step_on {
    @recording.before_return = count
    @stage = :after_step
  } else {
    return @conclude(settings)
  }

  none
}

fn StepTest.conclude(edit self, settings: ValidSettings) -> Standby? {
  findings = @recording.findings(settings) catch reason {
    @end(:no_findings(reason))
    return none
  }

  standby = Standby(findings, settings, @recording.outputs)
  @end(:found(findings))
  standby
}

fn StepTest.end(edit self, stage: Stage) {
  @stage = stage
  @recording = Recording { outputs: [] }  // This frees its memory.
}

// The claims are written in terms of these definitions.

// Says that it has neither ended nor given up.
pub spec fn StepTest.is_measuring(self) -> Bool { @stage is :before_step | :step_on | :after_step }

pub spec fn StepTest.has_in_band(self, measured: F64) -> Bool {
  (measured - @center).abs() <= @plan.band
}

pub spec fn StepTest.has_found(self, findings: Findings) -> Bool {
  @stage is :found(found) and identical(found, findings)
}

// Says that this is the same test as an earlier one, and hasn't gone back to an earlier stage.
pub spec fn StepTest.follows(self, earlier: StepTest) -> Bool {
  identical(
    (@plan, @started, @base, @center),
    (earlier.plan, earlier.started, earlier.base, earlier.center),
  ) and progress(@stage) >= progress(earlier.stage)
}

spec fn progress(stage: Stage) -> Int {
  match stage {
    :before_step => 0
    :step_on => 1
    :after_step => 2
    :giving_up(_, _) => 3
    :found(_) | :no_findings(_) => 4
  }
}
