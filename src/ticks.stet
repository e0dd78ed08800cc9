// Notices clocks whose readings are cut to a coarse unit, such as whole milliseconds. An even drift
// then looks like a staircase, whose treads would pass for floors or for standing queues.

import ./line { Point, difference }
import ./options { Nanoseconds, Options }

// Timings can't tell a larger tick from a route that changes by round amounts, so the caller has to
// vouch for one by its smallest step.
const largest_unannounced = 1_000_000

const second = 1_000_000_000

type Parts = Int where 1 <= it <= second

// Many clocks tick 1024 times a second, or some other power of two up to this. That needn't be a
// whole number of nanoseconds, and a reading may then be cut to microseconds.
const binary_parts = 1 << 13
const coarsest_reading = 1000

// Returns the coarser clock's tick, or 0 if rounding doesn't show in our delays.
pub fn shown(ours: [Point], theirs: [Point], options: Options) -> Nanoseconds {
  largest = max(options.min_step, largest_unannounced)
  tick = max(receivers_tick(ours, largest), receivers_tick(theirs, largest))
  if tick > 1 and (any at in 3..ours.size { is_rounded(ours[at - 3..at + 1], F64(tick)) }) {
    tick
  } else {
    0
  }
}

// Probes may be sent on a schedule of round times, but they only arrive at those if the clock is
// coarse. Returns 0 if the unit is too large to be a tick.
fn receivers_tick(points: [Point], largest: Int) -> Nanoseconds {
  whole = common_unit(points, second, 0)
  binary = common_unit(points, binary_parts, coarsest_reading)
  if max(whole, binary) > largest { return 0 }

  // A reading that's cut again can be out by a little more than its tick.
  if binary > whole { binary.checked_add(coarsest_reading) else 0 } else { whole }
}

// Returns the longest time that divides every gap between arrivals, if each is within `slack` of a
// whole number of these parts of a second. Otherwise returns 0.
fn common_unit(points: [Point], parts: Parts, slack: Nanoseconds) -> Nanoseconds {
  var count: Nanoseconds = 0
  for i in 1..points.size {
    gap = (points[i].arrival() - points[i - 1].arrival()).abs()
    nearest = (gap * parts + second / 2) / second
    if (nearest * second - gap * parts).abs() > i128(slack) * parts { return 0 }
    count = (Int.of(nearest) else return 0).gcd(count)
    if count == 1 and slack == 0 { break }
  }

  Int.of(i128(count) * second / parts) else 0
}

// Returns whether four delays slip by about a tick and then turn back, as no corner of a ramp does.
fn is_rounded(points: [Point], tick: F64) -> Bool {
  require points.size == 4

  middle = difference(points[1].delay, points[2].delay)
  slip = middle - difference(points[0].delay, points[1].delay)
  turn = difference(points[2].delay, points[3].delay) - middle
  (slip.abs() - tick).abs() < tick / 2.0 and slip * turn < -tick * tick / 2.0
}
