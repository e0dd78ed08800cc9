// Notices clocks whose readings are cut to a coarse unit, such as whole milliseconds. An even drift
// then looks like a staircase, whose treads would pass for floors or for standing queues.

import ./line { Point, difference }
import ./options { Nanoseconds, Options }

// Timings can't tell a larger tick from a route that changes by round amounts, so the caller has to
// vouch for one by its smallest step.
const largest_unannounced = 1_000_000

// Returns the coarser clock's tick, or 0 if rounding doesn't show in our delays.
pub fn shown(ours: [Point], theirs: [Point], options: Options) -> Nanoseconds {
  largest = max(options.min_step, largest_unannounced)
  tick = max(receivers_tick(ours, largest), receivers_tick(theirs, largest))
  if tick > 1 and (any at in 3..ours.size { is_rounded(ours[at - 3..at + 1], F64(tick)) }) {
    tick
  } else {
    0
  }
}

// Probes may be sent on a schedule of round times, but they only arrive at those if the clock is
// coarse. Returns 0 if the unit is too large to be a tick.
fn receivers_tick(points: [Point], largest: Int) -> Nanoseconds {
  var unit: Nanoseconds = 0
  for i in 1..points.size {
    gap = Int.of((points[i].arrival() - points[i - 1].arrival()).abs()) else return 0
    unit = gap.gcd(unit)
    if unit == 1 { break }
  }

  if unit <= largest { unit } else { 0 }
}

// Returns whether four delays slip by about a tick and then turn back, as no corner of a ramp does.
fn is_rounded(points: [Point], tick: F64) -> Bool {
  require points.size == 4

  middle = difference(points[1].delay, points[2].delay)
  slip = middle - difference(points[0].delay, points[1].delay)
  turn = difference(points[2].delay, points[3].delay) - middle
  (slip.abs() - tick).abs() < tick / 2.0 and slip * turn < -tick * tick / 2.0
}
