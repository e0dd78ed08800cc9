// Finds the steps that no route could make. A route's delay is part of the round trip, so it can't
// change by more than the round trip on the step's slower side.

import ./direction { Direction }
import ./line { Line, Point, Wide, drift_between }

// Our level at some time is read from this many points on each side of it.
const level_sides = 32

// A reset can leave the two directions out of order by this many points.
const misplaced = 16

// Returns whether our segment with this index begins with a step that's too large for a route.
pub fn is_too_large(ours: Direction, index: Size, theirs: Direction) -> Bool {
  require index < ours.segments.size
  proved require ours.faces(theirs)
  claim if result { index > 0 and theirs.points.size > 0 }

  if not ours.has_step(index) or theirs.points.is_empty() { return false }
  if ours.pieces[index].is_clocks { return true }
  (at, shift) = (ours.pieces[index].from, ours.segments[index].shift)
  (start, end) = ours.around(index)
  (from, to) = if shift > 0 { (at, end) } else { (start, at) }
  (first, last) = during(ours, from, to, theirs) else return false

  (before, after) = (ours.segments[index - 1].floor, ours.segments[index].floor)
  (high, low, time, nearest) = if shift > 0 {
    (after, before, ours.points[at].time, first)
  } else {
    (before, after, ours.points[at - 1].time, last)
  }

  limit = i128(shift).abs() - doubt(ours, index)
  drifts = [low.drift, -theirs.pieces[theirs.piece_at(nearest)].drift]
  for k in first..last + 1 {
    // Their probe's arrival was timed by the clock that sends ours.
    (arrival, delay) = (Int(theirs.points[k].arrival()), theirs.points[k].delay)

    // Our level may be a queue that drains, so its own slope can't be all that shortens the round
    // trip.
    if drifts.all(drift => high.at(time) + drift_between(drift, time, arrival) + delay >= limit) {
      continue
    }

    // A round trip that's far below 0 is made across some other step.
    place = (theirs.ranks[k] - from).clamp(0, to - from)
    trip = high.round_trip(theirs.points[k]) + lift(high, ours.points[from..to], place)
    if trip.abs() < limit { return true }
  }

  false
}

// Returns how far a shift has to exceed the round trip. That's the smallest step, but congestion
// can raise that far more than is needed, if the points beside the step bear out its lower floor.
fn doubt(direction: Direction, index: Size) -> i128 {
  require 0 < index < direction.segments.size

  (at, shift) = (direction.pieces[index].from, direction.segments[index].shift)
  (floor, time, beside) = if shift > 0 {
    (
      direction.segments[index - 1].floor,
      direction.points[at - 1].time,
      direction.points_in(index - 1).last_items(level_sides),
    )
  } else {
    (
      direction.segments[index].floor,
      direction.points[at].time,
      direction.points_in(index).first_items(level_sides),
    )
  }

  // It takes more to make a step of a shift that would otherwise pass for noise.
  spare = i128(shift).abs() / if direction.segments[index].cause is :drift_change { 4 } else { 32 }

  // A noisy path's drift can't be trusted, so each point is allowed the fastest.
  var least: i128 = direction.resolution.step
  for point in beside {
    height = point.delay + drift_between(direction.limit, point.time, time).abs() - floor.at(time)
    least = min(least, height + spare)
  }

  max(least, direction.resolution.quiet_step)
}

// Returns how far above the floor the points may be at this place with no queueing. Congestion can
// hide a clock's move, so the floor only counts as far as both sides come down to it.
fn lift(floor: Line, points: [Point], place: Size) -> i128 {
  require points.size > 0, place <= points.size

  before = points[..max(place, 1)].last_items(level_sides)
  after = points[min(place, points.size - 1)..].first_items(level_sides)
  max(floor.clearance(before), floor.clearance(after))
}

// Returns the first and last of their points that met the same clocks as ours from `from` up to
// `to`. The two directions pass a clock up to a round trip apart, so those near either end are only
// taken if there are no others.
pub fn during(ours: Direction, from: Size, to: Size, theirs: Direction) -> (Size, Size)? {
  require from < to <= ours.points.size
  proved require ours.faces(theirs)
  claim if result is some((first, last)) { first <= last < theirs.points.size }

  (opening, closing) = (ours.points[from], ours.points[to - 1])
  start = max(ours.ranks[from] - misplaced, 0)
  near = theirs.points[start..min(ours.ranks[to - 1] + misplaced, theirs.points.size)]
  central = try near.max_by(point => inset(point, opening, closing))
  round_trip = (i128(ours.points[(from + to) / 2].delay) + central.delay).abs()
  (most, slack) = (inset(central, opening, closing), i128(ours.max_round_trip))
  least = if most < 0 { -slack } else { min(most, min(2 * round_trip, slack)) }
  first = try near.find_where(point => inset(point, opening, closing) >= least)
  more = try near[first..].find_last_where(point => inset(point, opening, closing) >= least)
  (start + first, start + first + more)
}

// Returns how much time a point had to spare in coming between two opposite ones, at both hosts.
fn inset(point: Point, opening: Point, closing: Point) -> i128 {
  since = min(point.time - opening.arrival(), point.arrival() - opening.time)
  until = min(closing.arrival() - point.time, closing.time - point.arrival())
  min(since, until)
}
