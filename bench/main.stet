// Times a reading and an output, for delay ranges of several sizes.
import smith { Controller, Reading, Settings }

fn main() {
  for (max_delay, readings) in [(100, 200_000), (10_000, 50_000), (1_000_000, 500)] {
    settings = Settings {
      tick: 1s,
      gain: 1.0,
      time_constant: 0s,
      max_delay,
      min_output: 0.0,
      max_output: 1.0,
    }

    var controller = Controller.new(settings, Reading { at: 0s, measured: 0.0, applied: 0.0 })
    var outputs = List<F64>()
    delay = max_delay / 3

    started = Clock.monotonic()
    for second in 1..=readings {
      // The target keeps moving, since comparing the candidates is the slowest part.
      applied = controller.output(F64(1 - second / (2 * max_delay) % 2))
      outputs.push(applied)
      measured = outputs.get(outputs.size - 1 - delay) else 0.0
      controller.observe(Reading { at: 1s * second, measured, applied })
    }

    micros = F64((Clock.monotonic() - started).micros()) / F64(readings)
    Console.print(
      "max_delay {max_delay}: {micros.to_fixed(1)} us a reading, delay {controller.delay()}"
    )
  }
}
