// Finds the points at which the path is quiet both ways. The round trip is level there, so whatever
// moves one direction's delay moves the other's as much in the opposite sense, and is the clocks.

import ./line { Point, difference }
import ./options { Options }
import ./timeline { moment }

// A run begins where this many round trips are level, apart from a quarter of them.
const opening = 16

// A run goes on past this many points in a row that aren't level.
const most_missed = 7

// It goes on past this many if the other direction has hardly a probe among them, since a corner in
// that gap spoils all of their round trips.
const most_missed_in_a_gap = 24

// A slope is measured across this many points.
const baseline = 4

// Each of our delays, plus what the other direction's was at the same moment.
pub type RoundTrips { ours: [Point], theirs: [Point], ranks: [Size], trips: List<F64> }
  where ranks.size == ours.size
    and (trips.size == 0 or (trips.size == ours.size and theirs.size >= 2))

pub spec fn RoundTrips.count(self) -> Int { @ours.size }

// `ranks` has the number of their points that came before each of ours.
pub fn RoundTrips.new(ours: [Point], theirs: [Point], ranks: [Size]) -> RoundTrips {
  require ranks.size == ours.size
  claim result.count() == ours.size

  count = if theirs.size < 2 { 0 } else { ours.size }
  trips = List.filled_by(count, i => round_trip(ours[i], theirs, ranks[i]))
  RoundTrips { ours, theirs, ranks, trips }
}

// Takes their delay from the line through their point `next` and the one before. At either end of
// their points, it's the nearest such line.
fn round_trip(point: Point, theirs: [Point], next: Int) -> F64 {
  require theirs.size >= 2

  at = next.clamp(1, theirs.size - 1)
  (before, after) = (theirs[at - 1], theirs[at])
  gap = difference(moment(before), moment(after))
  share = if gap == 0.0 { 0.0 } else { difference(moment(before), moment(point)) / gap }
  F64(point.delay) + F64(before.delay) + share * difference(before.delay, after.delay)
}

// Returns how widely the round trips in a window spread, apart from the highest and lowest eighth.
pub fn RoundTrips.spread(self, from: Size, to: Size) -> Int? {
  proved require from < to <= @count()

  if @trips.is_empty() { return none }
  sorted = @trips[from..to].sorted_by(trip => trip)
  (sorted[sorted.size - 1 - sorted.size / 8] - sorted[sorted.size / 8]).to_int()
}

// The positions of the points whose round trips are at one level, and how far they are from it on
// average.
pub data Run { positions: List<Size>, scatter: F64 }

// There are some positions, they rise, and they're all from `from` up to `to`.
pub spec fn Run.lies_in(self, from: Int, to: Int) -> Bool {
  @positions.size > 0 and every i in 0..@positions.size {
    from <= @positions[i] < to and every j in 0..i { @positions[j] < @positions[i] }
  }
}

pub spec fn Run.end(self) -> Int { (@positions.last() else -1) + 1 }

pub spec fn are_in_order(runs: [Run], count: Int) -> Bool {
  every i in 0..runs.size {
    runs[i].lies_in(if i == 0 { 0 } else { runs[i - 1].end() }, count)
  }
}

pub fn RoundTrips.runs(self, tolerance: F64, options: Options) -> List<Run> {
  claim are_in_order(result, @count())

  var found = List<Run>(), from = 0, done = 0
  while @trips.size - from >= opening {
    invariant 0 <= done <= from <= @trips.size
    invariant are_in_order(found, done)

    first = @trips[from..from + opening]
    if first.count(trip => (trip - first[0]).abs() > tolerance) > opening / 4 {
      from += 1
      continue
    }

    // Queueing only adds, so the level is among the lowest. The very lowest may be at corners.
    level = first.sorted_by(trip => trip)[opening / 4]
    var start = from
    while start > done and @distance(start - 1, level, tolerance, options) <= tolerance {
      start -= 1
    }

    var positions = List<Size>(), total = 0.0, end = start
    for at in start..@trips.size {
      invariant start <= end <= at
      invariant every i in 0..positions.size {
        start <= positions[i] < end and every j in 0..i { positions[j] < positions[i] }
      }

      if @is_broken(end, at) { break }
      distance = @distance(at, level, tolerance, options)
      if distance > tolerance { continue }
      positions.push(at)
      total += distance
      end = at + 1
    }

    // In congestion, a few round trips are at any level by chance.
    if 2 * positions.size > end - start {
      found.push(Run { scatter: total / F64(positions.size), positions })
    }

    from = max(end, from + 1)
    done = from
  }

  found
}

// Returns whether a run ends because our points from `from` up to `to` aren't level.
fn RoundTrips.is_broken(self, from: Size, to: Size) -> Bool {
  require from <= to < @trips.size

  missed = to - from
  missed > most_missed and (missed > most_missed_in_a_gap or @ranks[to] - @ranks[from] > 2)
}

// Returns how far the round trip at our point `at` is from the level.
fn RoundTrips.distance(self, at: Size, level: F64, tolerance: F64, options: Options) -> F64 {
  require at < @trips.size

  distance = (@trips[at] - level).abs()
  if distance <= tolerance { return distance }

  // A batch's first and last points have too few of theirs around them to be ruled out.
  if at == 0 or at == @trips.size - 1 { return tolerance }

  // If the clock bent or stepped between their two nearest probes, those on one side have its line.
  by_corner = min(@distance_by_side(at, -1, level), @distance_by_side(at, 1, level))

  // A slew that's seen late moves the round trips beside this one too, and jitter doesn't.
  beside = @trips[max(at - 2, 0)..min(at + 3, @trips.size)]
  if beside.count(trip => (trip - @trips[at]).abs() <= tolerance / 2.0) < 3 { return by_corner }
  slack = max(@slack(at, -baseline, options), @slack(at, baseline, options))
  min(by_corner, max(distance - slack, 0.0))
}

// One line through two of their points may fit by chance, so this gives the worse of two.
fn RoundTrips.distance_by_side(self, at: Size, side: Int, level: F64) -> F64 {
  require at < @trips.size, -1 <= side <= 1

  nearer = round_trip(@ours[at], @theirs, @ranks[at] + side)
  further = round_trip(@ours[at], @theirs, @ranks[at] + 2 * side)
  max((nearer - level).abs(), (further - level).abs())
}

// One direction can show a slew sooner than the other, which moves the round trip. Returns how far
// it could be moved at our point `at`, judging by the points this far to one side. Unless the two
// mirror each other, that's not at all.
fn RoundTrips.slack(self, at: Size, side: Int, options: Options) -> F64 {
  require at < @trips.size, -baseline <= side <= baseline

  (our_run, our_slope) = slope(@ours, at, side)
  (_, their_slope) = slope(@theirs, min(@ranks[at], @theirs.size - 1), side)
  if 2.0 * (our_slope + their_slope).abs() >= our_slope.abs() { return 0.0 }

  // Any more than the time between two probes would let jitter pass for a slope.
  sooner = min(our_run.abs() / F64(baseline), F64(options.max_round_trip))
  our_slope.abs() * sooner
}

// Returns the time from point `at` to one beside it, and the slope between them.
fn slope(points: [Point], at: Size, side: Int) -> (F64, F64) {
  require at < points.size, -baseline <= side <= baseline

  (from, to) = (points[at], points[(at + side).clamp(0, points.size - 1)])
  run = difference(from.time, to.time)
  (run, if run == 0.0 { 0.0 } else { difference(from.delay, to.delay) / run })
}
