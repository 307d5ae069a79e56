// What the user says about the process, and the checks on it.
import ./numbers { Share, largest_value }

// A description of the process, and of how to steer it.
pub data Settings {
  // The unit of the delay, and about how often you'll take a reading.
  tick: Duration,
  // How far the measurement moves in the end for each unit of output. It's negative if more output
  // lowers the measurement.
  gain: F64,
  // How long the measurement takes to make 63% of that move, once it has begun. It may be 0s.
  time_constant: Duration,
  // The range that the delay lies in, in ticks. Time and memory grow in step with `max_delay`.
  min_delay: Int = 0,
  max_delay: Int,
  // The delay to start with, in ticks. The default is the middle of the range.
  initial_delay: Int? = none,
  // The limits of the output that the controller asks for.
  min_output: F64,
  max_output: F64,
  // The time constant with which to approach the target when the model fits. The default is a
  // quarter of `time_constant + (max_delay + 1) * tick`.
  response_time: Duration? = none,
  // How far the applied output has to vary before the delay may change. Choose a change whose
  // effect stands well clear of the noise. The default is 5% of the output's range.
  revealing_change: F64? = none,
  // How far the actuator can be from what's asked of it, in the output's units. The output makes up
  // for that much, if each reading says what was `asked`.
  actuator_allowance: F64 = 0.0,
  // How far each output may be from the latest applied one, before the actuator is made up for. The
  // output's limits come first, and a step test isn't held back. The default is any distance.
  largest_move: F64? = none,
}

// Names the setting that can't be used, and says what it has to be. Users may match on every case,
// so a new one would stop their programs from compiling.
pub table BadSetting | rule: Str {
  tick               | "tick must be longer than 0s"
  gain               | "gain must be from 1e-18 to 1e18 in size"
  time_constant      | "time_constant can't be negative"
  delay_range        | "min_delay must be from 0 to max_delay"
  initial_delay      | "initial_delay must be from min_delay to max_delay"
  output_range       | "min_output must be below max_output, and neither can be over 1e18 in size"
  response_time      | "response_time can't be negative"
  revealing_change   | "revealing_change must be above 0 and at most 1e18"
  actuator_allowance | "actuator_allowance must be from 0 to 1e18"
  largest_move       | "largest_move must be above 0 and at most 1e18"
}

pub BadSetting is Shown {
  fn text(self) -> Text { @rule }
}

// Returns the first setting that can't be used. Each test is written so that NaN fails it.
pub fn first_bad(settings: Settings) -> BadSetting? {
  if settings.tick <= 0s { return :tick }
  if not (1e-18 <= settings.gain.abs() <= largest_value) { return :gain }
  if settings.time_constant < 0s { return :time_constant }
  if not (0 <= settings.min_delay <= settings.max_delay) { return :delay_range }
  if settings.initial_delay is some(delay)
      and not (settings.min_delay <= delay <= settings.max_delay) {
    return :initial_delay
  }

  if not (-largest_value <= settings.min_output < settings.max_output <= largest_value) {
    return :output_range
  }

  if not (0.0 <= settings.actuator_allowance <= largest_value) { return :actuator_allowance }
  if settings.response_time is some(time) and time < 0s { return :response_time }
  if settings.revealing_change is some(change) and not (0.0 < change <= largest_value) {
    return :revealing_change
  }

  if settings.largest_move is some(move) and not (0.0 < move <= largest_value) {
    return :largest_move
  }

  none
}

pub type ValidSettings = Settings where first_bad(it) is none

pub fn starting_delay(settings: ValidSettings) -> Int {
  claim settings.min_delay <= result <= settings.max_delay

  settings.initial_delay else (settings.min_delay + (settings.max_delay - settings.min_delay) / 2)
}

// Returns the longest that an output can take to show in a reading. That's a tick more
// than the longest delay, since a reading only comes at the end of one.
pub fn longest_wait(settings: ValidSettings) -> Duration {
  settings.tick * settings.max_delay + settings.tick
}

// Returns the response time in seconds. Full caution adds twice the longest wait, which keeps the
// loop stable with any delay in the range, even if the real gain is up to three times the model's.
// If the gap between measurements is over a tick, the wait is that much longer.
pub fn response_seconds(settings: ValidSettings, caution: Share, gap: Duration) -> F64 {
  when_trusted = settings.response_time else ((settings.time_constant + longest_wait(settings)) / 4)
  wait = settings.tick * settings.max_delay + max(settings.tick, gap)
  when_trusted.float_seconds() + caution * 2.0 * wait.float_seconds()
}

pub fn revealing_change(settings: ValidSettings) -> F64 {
  settings.revealing_change else ((settings.max_output - settings.min_output) / 20.0)
}

// Returns about how long it takes to see what an output did. Everything that the controller learns
// is paced by this.
pub fn horizon(settings: ValidSettings) -> Duration {
  longest_wait(settings) + settings.time_constant / 4
}
