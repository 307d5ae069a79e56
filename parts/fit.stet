// Finds the lag and delay that best explain some measurements, by least squares.
//
// The delay and the time constant are searched for, and the gain follows from each pair of them.
// Times are in ticks. The delay needn't be whole, since rounding it would bend the time constant.
import ./numbers { closed_in }
import ./samples { mean }

// A search tries about this many places across its range, and then closes in on the best.
const first_tries = 4.0

// The delay is found to this part of a tick. It's a power of two, so that whole delays are tried.
const delay_precision = 1.0 / 32.0

// The time constant is found to about this part of itself, or better.
const lag_precision = 1.0 / 1024.0

// An error of this share of the measurements' own is too slight to prefer one search's fit for.
const slight_error = 1e-7

pub data Point { at: F64, value: F64 }

// What a process did. Its input is 0 until the first change, and then what the latest one says.
pub data Trace { changes: List<Point>, measurements: List<Point> } where measurements.size >= 3

pub fn Trace.mean_gap(self) -> F64 {
  last = @measurements.size - 1
  (@measurements[last].at - @measurements[0].at) / F64(last)
}

pub data Fit {
  gain: F64,
  time_constant: F64,
  delay: F64,
  // How far the input moved the lag, from its lowest to its highest.
  response: F64,
  // Each measurement less the lag's version of it.
  misses: List<F64>,
}

pub fn Fit.error(self) -> F64 { dot(@misses, @misses) }

// Returns the lag that fits best, of those with a delay in this range.
pub fn Trace.best_fit(self, shortest: F64, longest: F64) -> Fit {
  // Fits that are exact but for rounding count as equal, so that the simplest of them wins.
  moves = centered(@measurements.map(point => point.value))
  exact = 1e-14 * dot(moves, moves)

  // The time constant runs from 0 to the trace's length, in steps that grow with it. They
  // end up under half a tick, since the delay would make up for any error that's left.
  count = F64(@measurements.size)
  precision = min(lag_precision, 0.25 / (count * @mean_gap()))
  best = search(shortest, longest, delay_precision, exact, delay => {
    search(0.0, count.ln(), precision, exact, size => @fit(@mean_gap() * size.expm1(), delay))
  })

  slight = slight_error * dot(moves, moves)
  if best.time_constant >= @mean_gap() or best.error() <= slight { return best }

  // With so short a time constant, all the delays between two measurements fit almost alike, and
  // the search can't tell which way to go. It can if the time constant is fixed first.
  low = max(shortest, (best.delay - 2.0 * @mean_gap()).floor())
  high = min(longest, (best.delay + 2.0 * @mean_gap()).ceil())
  quick = search(0.0, 1.0, precision, exact, share => {
    time_constant = share * @mean_gap()
    search(
      low,
      high,
      delay_precision_for(time_constant),
      exact,
      delay => @fit(time_constant, delay),
    )
  })

  if quick.error() + slight < best.error() { quick } else { best }
}

// A time constant of under a tick needs the delay found to the same part of itself.
fn delay_precision_for(time_constant: F64) -> F64 {
  var precision = delay_precision
  while 0.0 < delay_precision * time_constant < precision { precision /= 2.0 }
  precision
}

// Returns the best fit for a number from `low` to `high`, or the lowest number's of those that tie.
fn search(low: F64, high: F64, precision: F64, exact: F64, fit_at: fn(F64) -> Fit) -> Fit {
  var step = precision
  while step * 2.0 * first_tries <= high - low { step *= 2.0 }

  var best = fit_at(low), best_at = low, last_tie = low, places = List<F64>()
  while low + step * F64(places.size) < high { places.push(low + step * F64(places.size + 1)) }
  while step >= precision {
    for place in places.filter(place => low <= place <= high) {
      tried = fit_at(place)
      gained = max(best.error(), exact) - max(tried.error(), exact)
      if gained > 0.0 or (gained == 0.0 and place > last_tie) { last_tie = place }
      if gained > 0.0 or (gained == 0.0 and place < best_at) {
        best = tried
        best_at = place
      }
    }

    // A better fit may lie just past either end of those that tie.
    step /= 2.0
    places = [best_at - step, best_at + step]
    if last_tie > best_at { places.push(last_tie + step) }
  }

  best
}

fn Trace.fit(self, time_constant: F64, delay: F64) -> Fit {
  // The process has an offset, and may not quite have finished an earlier movement. Whatever those
  // two could explain is taken out of both sides.
  start = @measurements[0].at
  settling = centered(@levels([Point { at: start, value: 1.0 }], time_constant, 0.0))
  levels = @levels(@changes, time_constant, delay)
  travel = (levels.max() else panic("no levels")) - (levels.min() else panic("no levels"))
  expected = unexplained(centered(levels), settling)
  seen = unexplained(centered(@measurements.map(point => point.value)), settling)

  gain = best_scale(seen, expected)
  misses = unexplained(seen, expected)
  Fit { gain, time_constant, delay, response: gain.abs() * travel, misses }
}

// Returns a lag's level at each measurement, under these changes of its input.
fn Trace.levels(self, changes: [Point], time_constant: F64, delay: F64) -> List<F64> {
  var levels = List<F64>(), arrived = 0
  levels.reserve(@measurements.size)

  // The latest change that has arrived, and the level when it did.
  var input = Point { at: -F64.infinity(), value: 0.0 }, level = 0.0
  for measurement in @measurements {
    at = measurement.at - delay
    while changes.get(arrived) is some(change) and change.at < at {
      level = level_at(change.at, level, input, time_constant)
      input = change
      arrived += 1
    }

    levels.push(level_at(at, level, input, time_constant))
  }

  levels
}

fn level_at(at: F64, level: F64, input: Point, time_constant: F64) -> F64 {
  level + (input.value - level) * closed_in(at - input.at, time_constant)
}

fn centered(take values: List<F64>) -> List<F64> {
  middle = mean(values)
  for edit value in values { value -= middle }
  values
}

// Returns the multiple of a shape that comes closest to some values.
fn best_scale(values: [F64], shape: [F64]) -> F64 {
  power = dot(shape, shape)
  if power == 0.0 { 0.0 } else { dot(values, shape) / power }
}

// Returns what that multiple leaves of them.
fn unexplained(take values: List<F64>, shape: [F64]) -> List<F64> {
  scale = best_scale(values, shape)
  for index, edit value in values { value -= scale * shape[index] }
  values
}

fn dot(one: [F64], other: [F64]) -> F64 {
  var total = 0.0
  for index, value in one { total += value * other[index] }
  total
}
