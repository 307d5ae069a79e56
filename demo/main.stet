// Holds the temperature at the far end of a long hot-water pipe. The controller is told only that
// the delay is from 1 to 5 minutes. It's really 4, and 2 once the flow is turned up.
import smith { Controller, Reading, Settings }

const tick = 5s
const inlet_temperature = 15.0

// This stands in for the real heater and thermometer.
type Pipe { delay: Int = 48, temperature: F64 = inlet_temperature, powers: List<F64> = [] }

// Runs the heater for a tick, and returns the power that it really gave, which is at most 80%.
fn Pipe.heat(edit self, requested: F64) -> F64 {
  power = min(requested, 80.0)
  @powers.push(power)
  arriving = @powers.get(@powers.size - 1 - @delay) else 0.0
  @temperature += (inlet_temperature + 0.6 * arriving - @temperature) * 0.08
  power
}

// The target changes every half hour.
const targets = [50.0, 30.0, 58.0, 35.0, 50.0]

fn main() {
  var pipe = Pipe {}
  settings = Settings {
    tick,
    gain: 0.6,  // Each 1% of power adds 0.6 degrees.
    time_constant: 1m,
    min_delay: 1m / tick,
    max_delay: 5m / tick,
    min_output: 0.0,
    max_output: 100.0,
  }

  var controller =
    Controller.new(settings, Reading { at: 0s, measured: pipe.temperature, applied: 0.0 })

  Console.print("minute  real delay  estimate  caution  power  temperature (*) and target (|)")
  for count in 1..=30m * targets.size / tick {
    now = tick * count
    if now == 55m { pipe.delay = 24 }

    target = targets[(now - tick) / 30m]
    applied = pipe.heat(controller.output(target))
    controller.observe(Reading { at: now, measured: pipe.temperature, applied })

    if count % (3m / tick) == 0 {
      columns = [
        "{now / 1m}".pad_start(6),
        "{tick * pipe.delay}".pad_start(10),
        "{tick * controller.delay()}".pad_start(8),
        controller.caution().to_fixed(2).pad_start(7),
        "{applied.to_fixed(0)}%".pad_start(5),
        pipe.temperature.to_fixed(1),
        plot(pipe.temperature, target),
      ]

      Console.print(columns.join("  "))
    }
  }
}

// Draws one line of a chart, with a column for each degree.
fn plot(temperature: F64, target: F64) -> Text {
  var line = ""
  for degrees in 15..=70 {
    column = F64(degrees)
    line.add(if temperature.round() == column { "*" } else if target == column { "|" } else { " " })
  }

  line.trim_end()
}
