// Takes back a clock's step that was only found because queues were taken for floors.
//
// A clock that's set makes the delays jump, and one that's slewed moves them while the round trip
// stays level. Gradual queues do neither.

import ./clocks
import ./direction { Direction }
import ./line { Drift, Line, Overflow, Point, difference, gentle_change, unit_drift }
import ./options { Options }
import ./piece { end_of }
import ./plateau { step_sides }
import ./resets

// Taking back one step can make a clock's of the one beside it, so this is repeated up to this many
// times.
const most_rounds = 4

// A queue may blur a clock's step, but the delays still show this much of it.
const least_share = 1.0 / 3.0

// A move from one floor to another that's listed at point `at`, and came between `from` and `to`.
pub data Transition { from: Size, at: Size, to: Size, before: Line, after: Line, shift: F64 }

// Makes a bend of each clock reset or clock jump of which neither direction shows a sign.
pub fn unlist(edit forward: Direction, edit backward: Direction, options: Options) fails Overflow {
  proved require forward.faces(backward)
  claim if forward.is_ordinary() and backward.is_ordinary() { succeeds }
  claim forward.has_probes_of(old forward), backward.has_probes_of(old backward)

  for _ in 0..most_rounds {
    (our_queues, their_queues) =
      (queues(forward, backward, options), queues(backward, forward, options))
    if not (our_queues.has(true) or their_queues.has(true)) { return }
    var steps = clocks.steps(forward, backward)
    for i, segment in resets.marked(forward, backward, options).0 {
      if segment.cause is :clock_reset(j) { steps.push((i, j)) }
    }

    var ours = copy forward.pieces, theirs = copy backward.pieces
    for (our_half, their_half) in steps {
      if our_half is some(i) and our_queues.get(i) != true { continue }
      if their_half is some(j) and their_queues.get(j) != true { continue }
      if our_half is some(i) and i < ours.size { ours[i].is_bend = true }
      if their_half is some(j) and j < theirs.size { theirs[j].is_bend = true }
    }

    if ours == forward.pieces and theirs == backward.pieces { return }
    forward.set_pieces(ours)
    backward.set_pieces(theirs)
    clocks.mark(edit forward, edit backward)
  }
}

// Returns whether each of our segments begins with a shift that's only queueing.
fn queues(ours: Direction, theirs: Direction, options: Options) -> List<Bool> {
  proved require ours.faces(theirs)

  var found = List.filled(ours.segments.size, false)
  for i in 1..ours.segments.size {
    if ours.segments[i].shift == 0 { continue }
    transition = Transition {
      from: ours.pieces[i - 1].from,
      at: ours.pieces[i].from,
      to: end_of(ours.pieces, i, ours.points.size),
      before: ours.segments[i - 1].floor,
      after: ours.segments[i].floor,
      shift: F64(ours.segments[i].shift),
    }

    found[i] = transition.is_queueing(ours, theirs, options)
  }

  found
}

// Returns whether both directions arrived all through our move, and show no sign of a clock's in
// it.
pub fn Transition.is_queueing(self, ours: Direction, theirs: Direction, options: Options) -> Bool {
  proved require ours.faces(theirs)

  if not @from < @at < @to <= ours.points.size or theirs.points.is_empty() { return false }

  // A queue may have hidden a rise for longer than we can see, but a fall shows as it comes.
  touch = ours.points[@from..@at].find_last_where(point => ours.resolution.is_on(@before, point))
  if touch is none and @shift > 0.0 { return false }
  first = @from + (touch else 0)
  last = @at
    + (ours.points[@at..@to].find_where(point => ours.resolution.is_on(@after, point))
      else @to - @at - 1)
  (their_first, their_last) =
    (max(ours.ranks[first] - 1, 0), min(ours.ranks[last], theirs.points.size - 1))
  if max(theirs.ranks[their_first] - first, last - theirs.ranks[their_last]) > options.window {
    return false
  }

  their_before = theirs.pieces[theirs.piece_at(their_first)].drift
  their_after = theirs.pieces[theirs.piece_at(their_last)].drift
  drift = least_drift(@before.drift, @after.drift, their_after)
  if may_jump(ours, first, last, @shift, drift, options)
      or may_jump(theirs, their_first, their_last, -@shift, -drift, options) {
    return false
  }

  // Floors that slope the same way are queues, whatever comes between them.
  if slope_alike(@before.drift, their_before) or slope_alike(@after.drift, their_after) {
    return true
  }

  our_rise = rise(ours.points[first], ours.points[last], drift)
  their_rise = rise(theirs.points[their_first], theirs.points[their_last], -drift)
  [our_rise, rise(ours.points[first], ours.points[last], 0.0)].any(
    each => each / @shift < least_share
  ) or 2.0 * (our_rise + their_rise).abs() >= our_rise.abs()
}

// Any floor may be a queue's slope, so the clocks are taken to drift as little as any of them. If
// both directions slope alike, only the difference can be the clocks'.
fn least_drift(before: Drift, after: Drift, opposite: Drift) -> F64 {
  theirs = if slope_alike(after, opposite) { (after - opposite) / 2 } else { -opposite }
  F64([before, after, theirs].min_by(each => each.abs()) else 0) / F64(unit_drift)
}

fn slope_alike(ours: Drift, theirs: Drift) -> Bool {
  min(ours, theirs) > gentle_change or max(ours, theirs) < -gentle_change
}

// Returns whether the delays jump anywhere from one point to another, beyond the slope that they
// have beside that, by enough for the shift and by half of a quiet path's step. They may have in an
// outage.
fn may_jump(
  direction: Direction,
  first: Size,
  last: Size,
  shift: F64,
  drift: F64,
  options: Options,
) -> Bool {
  require first < direction.points.size, last < direction.points.size

  (points, margin) = (direction.points, options.window / 4)
  share = max(least_share, F64(direction.resolution.quiet_step / 2) / shift.abs())
  for at in max(first - margin, 0) + 1..last + min(margin + 1, points.size - last) {
    if (direction.ranks.get(at) else 0) - (direction.ranks.get(at - 1) else 0) > options.window {
      return true
    }

    (left, right) = (points[at - 1], points[at])
    slopes = [
      slope(points[max(at - 1 - step_sides, 0)], left, left, right),
      slope(right, points[min(at + step_sides, points.size - 1)], left, right),
    ]
    if slopes.all(each => rise(left, right, each else drift) / shift >= share) { return true }
  }

  false
}

// Returns the slope between two points, unless they're too close to tell it across a gap.
fn slope(from: Point, to: Point, left: Point, right: Point) -> F64? {
  (span, gap) = (difference(from.time, to.time), difference(left.time, right.time))
  if 0.0 < gap <= 2.0 * span { difference(from.delay, to.delay) / span } else { none }
}

fn rise(from: Point, to: Point, slope: F64) -> F64 {
  difference(from.delay, to.delay) - slope * difference(from.time, to.time)
}
