// Finds the lag and delay that best explain some measurements, by least squares.
//
// The delay and the time constant are searched for, and the gain follows from each pair of them.
// Times are in ticks. The delay needn't be whole, since rounding it would bend the time constant.
import ./numbers { closed_in }
import ./samples { mean }

// A search tries about this many places across its range, and then closes in on the best.
const first_tries = 4.0

// The delay is found to this part of a tick. It's a power of two, so that whole delays are tried.
const delay_precision = 1.0 / 32.0

// The time constant is found to about this part of itself, or better.
const lag_precision = 1.0 / 1024.0

// These errors are shares of the measurements' own movement. Fits that are exact but for rounding
// tie, so that the simplest of them wins. A slight error is too little for a second search to win
// by.
const exact_error = 1e-14
const slight_error = 1e-7

pub data Point { at: F64, value: F64 }

// What a process did. Its input is 0 until the first change, and then what the latest one says.
pub data Trace { changes: List<Point>, measurements: List<Point> } where measurements.size >= 3

pub fn Trace.mean_gap(self) -> F64 {
  last = @measurements.size - 1
  (@measurements[last].at - @measurements[0].at) / F64(last)
}

pub data Fit {
  gain: F64,
  time_constant: F64,
  delay: F64,
  // How far the input moved the lag, from its lowest to its highest.
  response: F64,
  // Each measurement less the lag's version of it.
  misses: List<F64>,
}

pub fn Fit.error(self) -> F64 { dot(@misses, @misses) }

// Returns the lag that fits best, of those with a delay in this range.
pub fn Trace.best_fit(self, shortest: F64, longest: F64) -> Fit {
  moves = centered(@measurements.map(point => point.value))
  movement = dot(moves, moves)
  (exact, slight) = (exact_error * movement, slight_error * movement)
  best = @fit_any_lag(shortest, longest, exact)
  if best.time_constant >= @mean_gap() or best.error() <= slight { return best }

  // With so short a time constant, all the delays between two measurements fit almost alike, and
  // that search can't tell which way to go. So the delays near its answer get another.
  low = max(shortest, (best.delay - 2.0 * @mean_gap()).floor())
  high = min(longest, (best.delay + 2.0 * @mean_gap()).ceil())
  quick = @fit_quick_lag(low, high, exact)
  if quick.error() + slight < best.error() { quick } else { best }
}

// Searches the delays, and for each one the time constants from 0 to the trace's length. Those are
// tried in steps that grow with them.
fn Trace.fit_any_lag(self, shortest: F64, longest: F64, exact: F64) -> Fit {
  delays = Search { low: shortest, high: longest, precision: delay_precision, exact }
  sizes = Search { low: 0.0, high: F64(@measurements.size).ln(), precision: @lag_step(), exact }
  delays.best(delay => sizes.best(size => @fit(@mean_gap() * size.expm1(), delay)))
}

// Searches the time constants up to one gap between measurements, and for each one the delays.
fn Trace.fit_quick_lag(self, shortest: F64, longest: F64, exact: F64) -> Fit {
  shares = Search { low: 0.0, high: 1.0, precision: @lag_step(), exact }
  shares.best(share => {
    time_constant = share * @mean_gap()
    precision = delay_precision_for(time_constant)
    delays = Search { low: shortest, high: longest, precision, exact }
    delays.best(delay => @fit(time_constant, delay))
  })
}

// Returns the last step of a search for the time constant. It comes to under half a tick, since the
// delay would make up for any error that's left.
fn Trace.lag_step(self) -> F64 {
  min(lag_precision, 0.25 / (F64(@measurements.size) * @mean_gap()))
}

// A time constant of under a tick needs the delay found to the same part of itself.
fn delay_precision_for(time_constant: F64) -> F64 {
  var precision = delay_precision
  while 0.0 < delay_precision * time_constant < precision { precision /= 2.0 }
  precision
}

// A search for a number from `low` to `high`. Any error up to `exact` is as good as none.
data Search { low: F64, high: F64, precision: F64, exact: F64 }

// Returns the best fit, or the lowest number's of those that tie.
fn Search.best(self, fit_at: fn(F64) -> Fit) -> Fit {
  var step = @precision
  while step * 2.0 * first_tries <= @high - @low { step *= 2.0 }

  var tie = Tie(@low, fit_at(@low)), places = List<F64>()
  while @low + step * F64(places.size) < @high { places.push(@low + step * F64(places.size + 1)) }
  while step >= @precision {
    for place in places.filter(place => @low <= place <= @high) {
      tie.consider(place, fit_at(place), @exact)
    }

    // A better fit may lie just past either end of those that tie.
    step /= 2.0
    places = [tie.lowest - step, tie.lowest + step]
    if tie.highest > tie.lowest { places.push(tie.highest + step) }
  }

  tie.fit
}

// The lowest and highest of the places that tie for the best fit so far, and the lowest one's fit.
type Tie { lowest: F64, highest: F64, fit: Fit }

fn Tie.new(place: F64, take fit: Fit) -> Tie { Tie { lowest: place, highest: place, fit } }

// A better fit starts a new tie, and one that's just as good widens this one.
fn Tie.consider(edit self, place: F64, take fit: Fit, exact: F64) {
  gained = max(@fit.error(), exact) - max(fit.error(), exact)
  if gained > 0.0 {
    self = Tie(place, fit)
  } else if gained == 0.0 {
    @highest = max(@highest, place)
    if place < @lowest { self = Tie { lowest: place, highest: @highest, fit } }
  }
}

fn Trace.fit(self, time_constant: F64, delay: F64) -> Fit {
  // The process has an offset, and may not quite have finished an earlier movement. Whatever those
  // two could explain is taken out of both sides.
  start = @measurements[0].at
  settling = centered(@levels([Point { at: start, value: 1.0 }], time_constant, 0.0))
  levels = @levels(@changes, time_constant, delay)
  travel = (levels.max() else panic("no levels")) - (levels.min() else panic("no levels"))
  expected = unexplained(centered(levels), settling)
  seen = unexplained(centered(@measurements.map(point => point.value)), settling)

  gain = best_scale(seen, expected)
  misses = unexplained(seen, expected)
  Fit { gain, time_constant, delay, response: gain.abs() * travel, misses }
}

// Returns a lag's level at each measurement, under these changes of its input.
fn Trace.levels(self, changes: [Point], time_constant: F64, delay: F64) -> List<F64> {
  var levels = List<F64>(), arrived = 0
  levels.reserve(@measurements.size)

  // The latest change that has arrived, and the level when it did.
  var input = Point { at: -F64.infinity(), value: 0.0 }, level = 0.0
  for measurement in @measurements {
    at = measurement.at - delay
    while changes.get(arrived) is some(change) and change.at < at {
      level = level_at(change.at, level, input, time_constant)
      input = change
      arrived += 1
    }

    levels.push(level_at(at, level, input, time_constant))
  }

  levels
}

fn level_at(at: F64, level: F64, input: Point, time_constant: F64) -> F64 {
  level + (input.value - level) * closed_in(at - input.at, time_constant)
}

fn centered(take values: List<F64>) -> List<F64> {
  middle = mean(values)
  for edit value in values { value -= middle }
  values
}

// Returns the multiple of a shape that comes closest to some values.
fn best_scale(values: [F64], shape: [F64]) -> F64 {
  power = dot(shape, shape)
  if power == 0.0 { 0.0 } else { dot(values, shape) / power }
}

// Returns what that multiple leaves of them.
fn unexplained(take values: List<F64>, shape: [F64]) -> List<F64> {
  scale = best_scale(values, shape)
  for index, edit value in values { value -= scale * shape[index] }
  values
}

fn dot(one: [F64], other: [F64]) -> F64 {
  var total = 0.0
  for index, value in one { total += value * other[index] }
  total
}
