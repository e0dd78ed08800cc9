// Follows the floor of a direction that may be idle, through small changes in the clocks' rate.

import ./direction { Direction }
import ./halves
import ./line { Drift, Line, Overflow, Point, are_ordinary, difference, gentle_change, unit_drift }
import ./piece { Piece, end_of, keep_to, share_out }
import ./plateau { step_sides }
import ./slews

// The floor is read from the lowest of this many points, unless it could move by a step among them.
const points_per_low = 16

// Returns pieces that bend with the floor, unless its drift changes by too much in all, or doesn't
// change. `usual` is one of its drifts.
pub fn pieces(direction: Direction, usual: Drift) -> List<Piece>? fails Overflow {
  require direction.points.size > 0
  proved require usual.abs() <= direction.limit
  claim if direction.is_ordinary() { succeeds }
  claim if succeeds and result is some(found) {
    share_out(found, direction.points.size) and keep_to(found, direction.limit)
  }

  level = Line { time: direction.points[0].time, delay: 0, drift: usual }
  steps = steps_of(direction, level)
  var found = List<Piece>(), changes = Changes {}
  for i, step in steps {
    invariant share_out(found, if i == 0 { 0 } else { end_of(steps, i - 1, direction.points.size) })

    lows = lows_of(direction, step.from, end_of(steps, i, direction.points.size), level)
    if lows.size < 2 {
      found.push(step)
      continue
    }

    var first = 0
    while first + 1 < lows.size {
      invariant share_out(found, if first == 0 { step.from } else { lows[first].index })
      decreases lows.size - first

      leg = slews.first_leg(lows[first..], F64(direction.resolution.steadiness))
      drift = line.fit(leg, direction.limit).drift
      length = max(difference(leg[0].time, leg[leg.size - 1].time), 1.0)
      changes.add(F64(drift), F64(direction.resolution.band()) / length * F64(unit_drift))
      if changes.total > F64(gentle_change) { return none }
      found.push(
        if first == 0 {
          Piece { ..step, drift }
        } else {
          Piece { from: leg[0].index, drift, is_bend: true }
        }
      )
      first += leg.size - 1
    }
  }

  if changes.total > 0.0 { found } else { none }
}

// Returns a piece from the first point, and one from each step. A straight floor that a curve has
// left behind also ends in a shift, but the delays don't move there.
fn steps_of(direction: Direction, level: Line) -> List<Piece> {
  require direction.points.size > 0
  claim share_out(result, direction.points.size)
  claim every step in result { step.drift == level.drift }

  band = direction.resolution.band()
  var steps: List<Piece> = [Piece { from: 0, drift: level.drift }]
  for i in 1..direction.pieces.size {
    invariant share_out(steps, end_of(direction.pieces, i - 1, direction.points.size))

    each = direction.pieces[i]
    moved = halves.change_of_level(direction.points, each.from, each.from, step_sides, level)
    if min(i128(direction.segments[i].shift).abs(), moved.abs()) > band {
      steps.push(Piece { ..each, drift: level.drift })
    }
  }

  steps
}

// Returns points that are on the floor, from `from` up to `to`, with their positions as their
// indexes. Each is the lowest of a few, and isn't too far above another for a wandering floor to
// reach it.
fn lows_of(direction: Direction, from: Size, to: Size, level: Line) -> List<Point> {
  require from <= to <= direction.points.size
  claim go_up(result, from, to)
  claim if direction.is_ordinary() { are_ordinary(result, direction.limit) }

  (points, step) = (direction.points, direction.resolution.step)
  var lows = List<Point>(), at = from
  while at < to {
    invariant if direction.is_ordinary() { are_ordinary(lows, direction.limit) }
    decreases to - at

    first = points[at]
    var low = Point { ..first, index: at }
    end = min(at + points_per_low, to)
    at += 1
    while at < end and reach(first, points[at]) <= step {
      invariant from <= low.index < at <= end and go_up(lows, from, low.index)
      invariant low.time == points[low.index].time and low.delay == points[low.index].delay

      if level.height(points[at]) < level.height(low) { low = Point { ..points[at], index: at } }
      at += 1
    }

    if lows.last() is some(last) and is_far_above(low, last, level) { continue }
    while lows.last() is some(last) and is_far_above(last, low, level) { _ = lows.pop() }
    lows.push(low)
  }

  lows
}

spec fn go_up(lows: [Point], from: Int, to: Int) -> Bool {
  every i in 0..lows.size {
    from <= lows[i].index < to and every j in 0..i { lows[j].index < lows[i].index }
  }
}

fn is_far_above(point: Point, other: Point, level: Line) -> Bool {
  level.height(point) - level.height(other) > 2 * reach(point, other)
}

// Returns how far a wandering floor can leave a line between two points.
fn reach(one: Point, other: Point) -> i128 {
  line.drift_between(gentle_change, one.time, other.time).abs()
}

// The least that a drift can have changed in all, and the range that it's then in.
data Changes { total: F64 = 0.0, least: F64 = -F64.infinity(), most: F64 = F64.infinity() }

// Takes in the next drift, which is only known to within some doubt.
fn Changes.add(edit self, drift: F64, doubt: F64) {
  (low, high) = (drift - doubt, drift + doubt)
  @total += max(max(low - @most, @least - high), 0.0)
  (@least, @most) = (min(max(@least, low), high), max(min(@most, high), low))
}

// Returns whether a direction keeps to a straight floor where the other's bends, which shows that
// to be a slow queue. `trips` are the round trips that its points make with the bent floor.
pub fn is_denied_by(direction: Direction, trips: [F64]) -> Bool {
  require trips.size == direction.points.size

  (points, resolution) = (direction.points, direction.resolution)
  for i, segment in direction.segments {
    // The lowest of every few points, for as long as those have all been close to the floor.
    var lows = List<Size>()
    end = end_of(direction.pieces, i, points.size)
    for from in direction.pieces[i].from..end by points_per_low {
      few = points[from..min(from + points_per_low, end)]
      if few.find_min_by(point => segment.floor.height(point)) is some(at)
          and segment.floor.height(few[at]) <= resolution.steadiness {
        lows.push(from + at)
        continue
      }

      if strays(points, trips, lows) > F64(resolution.band()) { return true }
      lows.clear()
    }

    if strays(points, trips, lows) > F64(resolution.band()) { return true }
  }

  false
}

// Returns how far the round trips at some points stray from their chord.
fn strays(points: [Point], trips: [F64], places: [Size]) -> F64 {
  require trips.size == points.size
  proved require every at in places { at < points.size }

  [first, .., last] = places else return 0.0
  slope = (trips[last] - trips[first]) / max(difference(points[first].time, points[last].time), 1.0)
  var most = 0.0
  for at in places {
    most = max(
      most,
      (trips[at] - trips[first] - slope * difference(points[first].time, points[at].time)).abs(),
    )
  }

  most
}
