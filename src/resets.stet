// Compares the two directions' steps. A clock that jumps adds to the delay one way, and at the same
// moment takes as much from the delay the other way. A new route has no reason to.

import ./direction { Direction }
import ./line { Line, Point }
import ./options { Options, Window }
import ./piece { end_of }
import ./plateau { step_sides }
import ./segment { Segment }

// Wild times can put every step at the same moment as every other. So the steps share this many
// tries at a match, though each gets at least a few.
const shared_tries = 100_000_000
const least_tries = 64

// A range of one clock's readings.
type Interval { from: i128, to: i128 }

fn Interval.overlaps(self, other: Interval) -> Bool { @from <= other.to and other.from <= @to }

// When a segment's shift happened, by the sender's clock and by the receiver's.
type Period { sent: Interval, received: Interval }

// One clock isn't enough, since it repeats its readings after it's set back.
fn Period.overlaps(self, opposite: Period) -> Bool {
  @sent.overlaps(opposite.received) and @received.overlaps(opposite.sent)
}

// A step's period leaves room for probes that are on a floor by chance. If the step shows clearly,
// `gap` is just the time between the two probes beside it.
type Timing { period: Period, gap: Period? }

fn Timing.overlaps(self, opposite: Timing) -> Bool {
  if @gap is some(ours) and opposite.gap is some(theirs) and not ours.overlaps(theirs) {
    return false
  }

  @period.overlaps(opposite.period)
}

// Each of our clock resets names one of theirs that names it back, and has the opposite shift.
pub spec fn are_paired(ours: [Segment], theirs: [Segment], tolerance: Int) -> Bool {
  every i, segment in ours {
    if segment.cause is :clock_reset(j) {
      j < theirs.size
        and (theirs[j].cause is :clock_reset(back) and back == i)
        and (segment.shift < 0 < theirs[j].shift or theirs[j].shift < 0 < segment.shift)
        and -tolerance <= segment.shift + theirs[j].shift <= tolerance
    }
  }
}

// At least one half of each reset is as large as a step.
pub spec fn have_a_step(ours: [Segment], theirs: [Segment], step: Int) -> Bool {
  every segment in ours {
    if segment.cause is :clock_reset(j) {
      j < theirs.size and max(segment.shift.abs(), theirs[j].shift.abs()) >= step
    }
  }
}

// Some point among the last few before our segment `i` is no later, by either clock, than one among
// the first few of their segment `j`, given a round trip and the time that a clock was set back.
pub spec fn is_no_later(
  ours: Direction,
  i: Int,
  theirs: Direction,
  j: Int,
  options: Options,
) -> Bool {
  0 <= i < ours.segments.size and 0 <= j < theirs.segments.size and {
    (our_at, their_at, shift) =
      (ours.pieces[i].from, theirs.pieces[j].from, theirs.segments[j].shift)
    any a in max(our_at - 1 - options.window / 4, 0)..our_at {
      any b in their_at..min(their_at + 1 + options.window / 4, theirs.points.size) {
        precedes(ours.points[a], theirs.points[b], shift, options)
      }
    }
  }
}

// If both steps show clearly, that holds of the very last point before ours and the first after
// theirs.
pub spec fn is_no_later_if_clear(
  ours: Direction,
  i: Int,
  theirs: Direction,
  j: Int,
  options: Options,
) -> Bool {
  0 < i < ours.segments.size and 0 < j < theirs.segments.size and {
    (first, last) = (ours.points[ours.pieces[i].from - 1], theirs.points[theirs.pieces[j].from])
    not (ours.is_clear(i) and theirs.is_clear(j))
      or precedes(first, last, theirs.segments[j].shift, options)
  }
}

spec fn precedes(first: Point, last: Point, shift: Int, options: Options) -> Bool {
  first.time <= last.time + last.delay + options.max_round_trip + max(-shift, 0)
    and first.time + first.delay <= last.time + options.max_round_trip + max(shift, 0)
}

pub spec fn none_is_later(
  segments: [Segment],
  ours: Direction,
  theirs: Direction,
  options: Options,
) -> Bool {
  every i, segment in segments {
    if segment.cause is :clock_reset(j) {
      is_no_later(ours, i, theirs, j, options) and is_no_later_if_clear(ours, i, theirs, j, options)
    }
  }
}

pub spec fn differ_only_by_resets(a: [Segment], b: [Segment]) -> Bool {
  a.size == b.size and every i in 0..a.size {
    a[i].from == b[i].from
      and a[i].to == b[i].to
      and a[i].floor == b[i].floor
      and a[i].shift == b[i].shift
      and (a[i].cause == b[i].cause or (i > 0 and a[i].cause is :clock_reset(_)))
  }
}

pub spec fn has_no_resets(segments: [Segment], from: Int) -> Bool {
  every i, segment in segments { i < from or segment.cause is not :clock_reset(_) }
}

// Returns both directions' segments, with each pair of steps marked that mirror each other and are
// listed at the same moment.
pub fn marked(
  forward: Direction,
  backward: Direction,
  options: Options,
) -> (List<Segment>, List<Segment>) {
  claim have_a_step(
    result.0,
    result.1,
    min(forward.resolution.quiet_step, backward.resolution.quiet_step),
  )
  claim differ_only_by_resets(result.0, forward.segments)
  claim differ_only_by_resets(result.1, backward.segments)
  claim are_paired(result.0, result.1, options.match_tolerance)
  claim are_paired(result.1, result.0, options.match_tolerance)
  claim none_is_later(result.0, forward, backward, options)
  claim none_is_later(result.1, backward, forward, options)

  our_timings = List.filled_by(forward.segments.size, i => listed_timing(forward, i, options))
  their_timings = List.filled_by(backward.segments.size, i => listed_timing(backward, i, options))
  paired(forward, backward, our_timings, their_timings, options)
}

// Returns the forward segments, with each step marked that could be half of a reset, wherever in
// its congestion it's listed.
pub fn suspected(forward: Direction, backward: Direction, options: Options) -> List<Segment> {
  claim result.size == forward.segments.size
  claim every i, segment in result {
    if segment.cause is :clock_reset(j) { i > 0 and 0 < j < backward.segments.size }
  }

  our_timings = List.filled_by(forward.segments.size, i => possible_timing(forward, i, options))
  their_timings = List.filled_by(backward.segments.size, i => possible_timing(backward, i, options))
  paired(forward, backward, our_timings, their_timings, options).0
}

spec fn overlap(segments: [Segment], ours: [Timing], theirs: [Timing]) -> Bool {
  every i, segment in segments {
    if segment.cause is :clock_reset(j) {
      0 < i < ours.size and 0 < j < theirs.size and ours[i].overlaps(theirs[j])
    }
  }
}

fn paired(
  forward: Direction,
  backward: Direction,
  our_timings: [Timing],
  their_timings: [Timing],
  options: Options,
) -> (List<Segment>, List<Segment>) {
  require our_timings.size == forward.segments.size, their_timings.size == backward.segments.size
  claim have_a_step(
    result.0,
    result.1,
    min(forward.resolution.quiet_step, backward.resolution.quiet_step),
  )
  claim overlap(result.0, our_timings, their_timings)
  claim differ_only_by_resets(result.0, forward.segments)
  claim differ_only_by_resets(result.1, backward.segments)
  claim are_paired(result.0, result.1, options.match_tolerance)
  claim are_paired(result.1, result.0, options.match_tolerance)

  var ours = forward.segments, theirs = backward.segments
  search = Search.new(their_timings.map(timing => timing.period.received))

  // Resets come in the same order in both directions, so no step before `unused` can be matched.
  var unused = 1
  for i in 1..ours.size {
    invariant are_paired(theirs, ours, options.match_tolerance)
    invariant differ_only_by_resets(ours, forward.segments)
      and differ_only_by_resets(theirs, backward.segments)
    invariant has_no_resets(ours, i) and has_no_resets(theirs, unused)

    (from, to) = search.candidates(our_timings[i].period.sent)
    var j = max(from, unused)
    end = min(to, j + max(shared_tries / ours.size, least_tries))
    while j < end
        and not (are_mirrored(ours[i], theirs[j], options)
          and our_timings[i].overlaps(their_timings[j])) {
      j += 1
    }

    if j >= end { continue }
    ours[i].cause = :clock_reset(j)
    theirs[j].cause = :clock_reset(i)
    unused = j + 1
  }

  (ours, theirs)
}

// Returns whether two segments, neither of which is its direction's first, begin with one reset.
pub fn is_reset(ours: Direction, i: Size, theirs: Direction, j: Size, options: Options) -> Bool {
  require 0 < i < ours.segments.size, 0 < j < theirs.segments.size

  are_mirrored(ours.segments[i], theirs.segments[j], options)
    and possible_timing(ours, i, options).overlaps(possible_timing(theirs, j, options))
}

// Only one has to be a step by itself, since the other's path may be noisier.
pub fn are_mirrored(ours: Segment, theirs: Segment, options: Options) -> Bool {
  (ours.cause is :route_change | :clock_jump or theirs.cause is :route_change | :clock_jump)
    and ours.shift.sign() * theirs.shift.sign() == -1
    and (i128(ours.shift) + theirs.shift).abs() <= options.match_tolerance
}

// A direction's first segment has no shift.
fn Period.empty() -> Period {
  empty = Interval { from: i128.max_value(), to: i128.min_value() }
  Period { sent: empty, received: empty }
}

fn listed_timing(direction: Direction, index: Size, options: Options) -> Timing {
  require index < direction.segments.size

  Timing {
    period: listed_period(direction, index, options),
    gap: clear_gap(direction, index, options),
  }
}

fn possible_timing(direction: Direction, index: Size, options: Options) -> Timing {
  require index < direction.segments.size

  Timing {
    period: possible_period(direction, index, options),
    gap: if is_at_edge_of_congestion(direction, index) {
      none
    } else {
      clear_gap(direction, index, options)
    },
  }
}

fn clear_gap(direction: Direction, index: Size, options: Options) -> Period? {
  require index < direction.segments.size

  if not direction.is_clear(index) { return none }
  at = direction.pieces[index].from
  Period.between(
    direction.points[at - 1],
    direction.points[at],
    direction.segments[index].shift,
    options,
  )
}

// A step that congestion hides is first listed at the congestion's edge. It looks clear if the one
// queued probe there lands on the higher floor.
fn is_at_edge_of_congestion(direction: Direction, index: Size) -> Bool {
  require index < direction.segments.size

  if index == 0 { return false }
  (before, after) = (direction.segments[index - 1], direction.segments[index])
  was_idle = direction.points_in(index - 1)
    .last_items(step_sides)
    .all(point => direction.resolution.is_on(before.floor, point))
  is_idle = direction.points_in(index)
    .first_items(step_sides)
    .all(point => direction.resolution.is_on(after.floor, point))
  if after.shift > 0 { was_idle and not is_idle } else { is_idle and not was_idle }
}

fn listed_period(direction: Direction, index: Size, options: Options) -> Period {
  require index < direction.segments.size
  claim index == 0 or result.is_listed(direction, index, options)

  if index == 0 { return Period.empty() }
  shift = direction.segments[index].shift
  Period(direction.points_in(index - 1), direction.points_in(index), shift, options)
}

// The period runs from a point just before the segment with this index to one just after its start.
spec fn Period.is_listed(self, direction: Direction, index: Int, options: Options) -> Bool {
  0 < index < direction.segments.size and {
    (at, shift) = (direction.pieces[index].from, direction.segments[index].shift)
    first = direction.points[max(at - 1 - options.window / 4, direction.pieces[index - 1].from)]
    last = direction.points[
      min(at + options.window / 4, end_of(direction.pieces, index, direction.points.size) - 1)
    ]
    @sent.from == first.time
      and @received.from == first.time + first.delay
      and @sent.to == last.time + options.max_round_trip + max(shift, 0)
      and @received.to == last.time + last.delay + options.max_round_trip + max(-shift, 0)
  }
}

// Congestion can hide a step, so all that's known is that it came after the last probe on the old
// floor, and before the first on the new one.
fn possible_period(direction: Direction, index: Size, options: Options) -> Period {
  require index < direction.segments.size

  if index == 0 { return Period.empty() }
  before = direction.segments[index - 1]
  after = direction.segments[index]
  earlier = direction.points_in(index - 1)
  later = direction.points_in(index)
  var last_on_floor = earlier.find_last_where(
    point => direction.resolution.is_on(before.floor, point)
  ) else panic("a floor touches a point")
  var first_on_floor = later.find_where(point => direction.resolution.is_on(after.floor, point))
    else panic("a floor touches a point")

  // A queued probe can land on the higher floor by chance, so a whole window has to show that one.
  resolution = direction.resolution
  if after.shift > 0 {
    is_near = later[first_on_floor..].map(point => resolution.is_near(after.floor, point))
    first_on_floor += first_showing(is_near, options.window) else 0
  } else {
    is_near = earlier[..last_on_floor + 1].map(point => resolution.is_near(before.floor, point))
    last_on_floor -= first_showing(is_near.reversed(), options.window) else 0
  }

  Period(earlier[..last_on_floor + 1], later[first_on_floor..], after.shift, options)
}

// Returns the period of a shift that came between two runs of points.
fn Period.new(earlier: [Point], later: [Point], shift: Int, options: Options) -> Period {
  require earlier.size > 0, later.size > 0

  // The nearest few on each side may be on their floor by chance.
  margin = options.window / 4
  opening = earlier[max(earlier.size - 1 - margin, 0)]
  closing = later[min(margin, later.size - 1)]
  Period.between(opening, closing, shift, options)
}

fn Period.between(opening: Point, closing: Point, shift: Int, options: Options) -> Period {
  // The two directions pass a clock up to a round trip apart. A rise may also mean that the
  // sender's clock was set back, and a fall that the receiver's was, so that it now reads too
  // early.
  slack = i128(options.max_round_trip)
  Period {
    sent: Interval { from: opening.time, to: closing.time + slack + max(shift, 0) },
    received: Interval {
      from: opening.arrival(),
      to: closing.arrival() + slack + max(-i128(shift), 0),
    },
  }
}

// Returns where the first window begins that has half of its points near the floor, including the
// one that it begins with.
fn first_showing(is_near: [Bool], window: Window) -> Size? {
  claim if result is some(at) { at < is_near.size }

  var count = 0
  for i, is_last_near in is_near {
    from = i + 1 - window
    count += Int(is_last_near) - Int(from > 0 and is_near[from - 1])
    if from >= 0 and is_near[from] and 2 * count >= window { return from }
  }

  none
}

// Saves comparing every step with every other. Resets can leave the spans out of order, so this
// holds, for each index, the latest end up to it and the earliest start from it on.
type Search { latest_so_far: List<i128>, earliest_to_come: List<i128> }

fn Search.new(spans: [Interval]) -> Search {
  claim result.earliest_to_come.size == spans.size

  var latest = spans.map(span => span.to), earliest = spans.map(span => span.from)
  for i in 1..spans.size { latest[i] = max(latest[i], latest[i - 1]) }
  for i in reverse 1..spans.size { earliest[i - 1] = min(earliest[i - 1], earliest[i]) }
  Search { latest_so_far: latest, earliest_to_come: earliest }
}

// Returns a range of indexes that has every span which overlaps this one.
fn Search.candidates(self, span: Interval) -> (Size, Size) {
  claim result.1 <= @earliest_to_come.size

  from = @latest_so_far.partition_point(latest => latest < span.from)
  to = @earliest_to_come.partition_point(earliest => earliest <= span.to)
  (from, to)
}
