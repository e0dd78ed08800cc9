// A probe's queueing is part of any round trip that it makes with a probe from the other direction,
// and the clocks' offset isn't. That puts a *ceiling* on its queueing, with no need to see a floor.

import ./line { Line, Point, Wide, difference }
import ./options { Nanoseconds, Options }
import ./plateau { quiet_step }
import ./timeline { moment }

// A round trip is tried with up to this many of their points on each side. The nearest may have
// been queued, or come from the other side of a reset, since a clock that's set back repeats its
// moments.
const partners = 16

// A leap is this many times the ceilings of this many points on each side. Beside a smaller reset,
// a queued probe could pass for one from the other side.
const leap_to_ceiling = 3.0
const leap_sides = 32

// Returns the longest that each of our points can have queued. That's infinite if they have none.
pub fn of(ours: [Point], theirs: [Point], options: Options) -> List<F64> {
  claim result.size == ours.size

  sorted = theirs.sorted_by(moment)
  places = ours.map(point => sorted.partition_point(other => moment(other) < moment(point)))
  shortest = shortest_trip(ours, sorted, places)
  List.filled_by(ours.size, i => ceiling(ours[i], sorted, places[i], shortest, options))
}

fn round_trip(ours: Point, theirs: Point) -> F64 { F64(i128(ours.delay) + theirs.delay) }

// Returns the round trip with no queueing, or 0 if there's no telling.
fn shortest_trip(ours: [Point], theirs: [Point], places: [Int]) -> F64 {
  require places.size == ours.size

  var shortest: F64? = none
  for i, place in places {
    if not 0 < place < theirs.size { continue }

    // A slew or a reset may shorten one of these, but seldom both.
    trip = max(round_trip(ours[i], theirs[place - 1]), round_trip(ours[i], theirs[place]))
    if trip >= 0.0 { shortest = min(trip, shortest else trip) }
  }

  shortest else 0.0
}

fn ceiling(point: Point, theirs: [Point], place: Int, shortest: F64, options: Options) -> F64 {
  require 0 <= place <= theirs.size

  var least = F64.infinity()
  for side in [1, -1] {
    for k in 0..partners {
      other = theirs.get(if side > 0 { place + k } else { place - 1 - k }) else break
      drift = most_drift(point, other, options)
      if drift >= least { break }

      // The whole trip is a bound too, in case resets have spoiled every sight of the shortest.
      trip = round_trip(point, other)
      least = min(least, min((trip - shortest).abs(), trip.abs()) + drift)
    }
  }

  least
}

// Returns the most that the clocks can drift apart between two probes.
fn most_drift(one: Point, other: Point, options: Options) -> F64 {
  difference(moment(one), moment(other)).abs() * F64(options.max_drift_ppm) / 1e6
}

// Returns how many of the points the floor gives more queueing than they can have had.
pub fn broken_by(floor: Line, points: [Point], ceilings: [F64], tolerance: Wide) -> Size {
  require ceilings.size == points.size

  var count: Size = 0
  for i, point in points {
    if F64(floor.height(point) - tolerance) > ceilings[i] { count += 1 }
  }

  count
}

// The indexes rise, and each has a point before it.
pub spec fn are_cuts(cuts: [Size], count: Int) -> Bool {
  every i in 0..cuts.size {
    0 < cuts[i] < count and every j in 0..i { cuts[j] < cuts[i] }
  }
}

// Returns the points that come just after a *leap*. That's a jump in the delays which the round
// trip doesn't show. It can't be a queue or a route, so a clock was reset.
pub fn leaps(points: [Point], ceilings: [F64], tick: Nanoseconds, options: Options) -> List<Size> {
  require ceilings.size == points.size
  claim are_cuts(result, points.size)

  var found = List<Size>()
  for at in 1..points.size {
    jump = lasting_jump(points, at, options) - F64(quiet_step(tick, options))
    around = ceilings[max(at - leap_sides, 0)..min(at + leap_sides, points.size)]
    if around.all(each => jump > leap_to_ceiling * each) { found.push(at) }
  }

  found
}

// Returns how far the delays jump at this point, beyond any drift. A jump that the next probe
// undoes is likelier a queue, unless it's so large that one probe must have overtaken another at a
// reset.
fn lasting_jump(points: [Point], at: Size, options: Options) -> F64 {
  require 0 < at < points.size

  (before, after) = (points[at - 1], points[at])
  var jump = difference(before.delay, after.delay).abs()
  if jump <= F64(options.max_round_trip) {
    (earlier, later) = (points[max(at - 2, 0)], points[min(at + 1, points.size - 1)])
    jump = min(jump, difference(earlier.delay, after.delay).abs())
    jump = min(jump, difference(before.delay, later.delay).abs())
  }

  jump - most_drift(before, after, options)
}
