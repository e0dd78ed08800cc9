// A step that's too large for a route is a clock's, so the other direction has the opposite step at
// that moment. This finds that *half*, and adds it if congestion has hidden it.

import ./cuts { Cut }
import ./direction { Direction }
import ./line { Line, Overflow, Point, Wide, drift_between }
import ./options { Options }
import ./piece { end_of }
import ./routes
import ./timeline { moment }
import ./unseen

// One hidden step can hide another, so the search is repeated while it finds any, up to this many
// times.
const most_rounds = 4

// The search for a half may go this many points past the steps beside it.
const overrun = 64

// A hidden floor is read from this many points, and more where there's more doubt about its step's
// place.
const least_sample = 64
const sample_to_doubt = 4

// Has both directions list each step that's too large for a route.
pub fn add_hidden_steps(edit forward: Direction, edit backward: Direction, options: Options)
    fails Overflow {
  proved require forward.faces(backward), forward.limit == backward.limit
  claim if forward.is_ordinary() and backward.is_ordinary() { succeeds }
  claim forward.has_probes_of(old forward), backward.has_probes_of(old backward)

  for _ in 0..most_rounds {
    count = forward.pieces.size + backward.pieces.size
    place_halves(edit forward, backward, options)
    place_halves(edit backward, forward, options)
    unseen.add_falls(edit forward, backward)
    unseen.add_falls(edit backward, forward)
    if forward.pieces.size + backward.pieces.size == count { break }
  }
}

// Makes a clock jump of each step that's too large for a route, and of its other half.
pub fn mark(edit forward: Direction, edit backward: Direction) fails Overflow {
  proved require forward.faces(backward)
  claim if forward.is_ordinary() and backward.is_ordinary() { succeeds }
  claim forward.has_probes_of(old forward), backward.has_probes_of(old backward)

  var ours = forward.pieces, theirs = backward.pieces
  for (our_half, their_half) in steps(forward, backward) {
    if our_half is some(i) { ours[i].is_clocks = true }
    if their_half is some(j) { theirs[j].is_clocks = true }
  }

  forward.set_pieces(ours)
  backward.set_pieces(theirs)
}

// Returns the segments, forward and backward, that begin with each step that's too large for a
// route. A step that both directions show to be that large comes twice.
pub fn steps(forward: Direction, backward: Direction) -> List<(Size?, Size?)> {
  proved require forward.faces(backward)
  claim every pair in result {
    is_later_segment(pair.0, forward) and is_later_segment(pair.1, backward)
  }

  var found = List<(Size?, Size?)>()
  for i in 0..forward.segments.size {
    if ClockStep.of(forward, i, backward) is some(step) {
      found.push((i, step.listed_half(backward)))
    }
  }

  for j in 0..backward.segments.size {
    if ClockStep.of(backward, j, forward) is some(step) {
      found.push((step.listed_half(forward), j))
    }
  }

  found
}

spec fn is_later_segment(index: Size?, direction: Direction) -> Bool {
  if index is some(i) { 0 < i < direction.segments.size } else { true }
}

// Gives us a half for each of their steps that's too large for a route, unless we list one that
// matches.
fn place_halves(edit ours: Direction, theirs: Direction, options: Options) fails Overflow {
  proved require ours.faces(theirs), ours.limit == theirs.limit
  claim if ours.is_ordinary() { succeeds }
  claim ours.has_probes_of(old ours)

  var pieces = copy ours.pieces, halves = List<Cut>()
  for j in 0..theirs.segments.size {
    step = ClockStep.of(theirs, j, ours) else continue
    var at = step.place_for_half(ours.points, options) else continue
    if step.listed_half(ours) is some(i) {
      if (i128(ours.segments[i].shift) + step.shift).abs() <= options.match_tolerance { continue }

      // It's only moved past low points that sink its high floor.
      high = if step.shift > 0 { i - 1 } else { i }
      if pieces[high].from < at < end_of(pieces, high, ours.points.size) { pieces[i].from = at }
      at = pieces[i].from
    } else if step.stray_half(ours, at) is some(i)
        and pieces[i - 1].from < at < end_of(pieces, i, ours.points.size) {
      pieces[i].from = at
    }

    halves.push(Cut {
      at,
      drift_before: -theirs.pieces[j - 1].drift,
      drift_after: -theirs.pieces[j].drift,
    })
  }

  ours.set_pieces(cuts.made(pieces, ours.points, halves, ours.limit))
}

// Returns the point at which to list our half of their step, if that's too large for a route.
pub fn place_of_half(theirs: Direction, index: Size, ours: Direction, options: Options) -> Size? {
  require index < theirs.segments.size
  proved require theirs.faces(ours)

  (try ClockStep.of(theirs, index, ours)).place_for_half(ours.points, options)
}

// Where one of their steps is among our points. Ours passed it at a point from `early` to `late`,
// and the steps beside it at about `from` and `to`.
pub data Room { from: Size, early: Size, late: Size, to: Size } where from <= early <= late <= to

// One of their steps, and the room for our half of it.
type ClockStep { shift: Int, high_floor: Line, margin: Wide, room: Room }

// Returns the step with which their segment begins, if it's too large for a route.
fn ClockStep.of(theirs: Direction, index: Size, ours: Direction) -> ClockStep? {
  require index < theirs.segments.size
  proved require theirs.faces(ours)
  claim if result is some(step) { index > 0 and step.room.to <= ours.points.size }

  if not routes.is_too_large(theirs, index, ours) { return none }
  shift = theirs.segments[index].shift

  // If the sender's clock was the one that jumped, a floor is off by that much drift on the other
  // side.
  (before, after) = (theirs.segments[index - 1].floor, theirs.segments[index].floor)
  drift = drift_between(before.drift, 0, shift).abs() + drift_between(after.drift, 0, shift).abs()
  ClockStep {
    shift,
    high_floor: if shift > 0 { after } else { before },
    margin: theirs.resolution.quiet_step + drift,
    room: room_for_half(theirs, index, ours),
  }
}

// Returns where the step with which their segment begins is among our points.
pub fn room_for_half(theirs: Direction, index: Size, ours: Direction) -> Room {
  require 0 < index < theirs.segments.size, ours.points.size > 0
  proved require theirs.faces(ours)
  claim result.to <= ours.points.size

  (at, shift) = (theirs.pieces[index].from, theirs.segments[index].shift)
  (start, end) = theirs.around(index)
  from = if start == 0 { 0 } else { theirs.ranks[start] }
  to = if end == theirs.points.size { ours.points.size } else { theirs.ranks[end - 1] }

  // The two directions pass a clock up to a round trip apart, and the step shifts their moments.
  beside = theirs.points[at - 1..at + 1]
  opposite = ours.points[min(theirs.ranks[at], ours.points.size - 1)]
  round_trip = (i128(beside[1].delay) + opposite.delay).abs()
  slack = min(round_trip + i128(shift).abs(), 2 * i128(theirs.max_round_trip))
  var early = theirs.ranks[at - 1], late = theirs.ranks[at]
  while early > max(from - overrun, 0) and is_near(ours.points[early - 1], beside, slack) {
    early -= 1
  }

  while late < min(to + overrun, ours.points.size) and is_near(ours.points[late], beside, slack) {
    late += 1
  }

  Room { from: min(from, early), early, late, to: max(to, late) }
}

fn is_near(point: Point, others: [Point], slack: i128) -> Bool {
  others.any(other => (i128(moment(point)) - moment(other)).abs() <= slack)
}

// Returns whether our point has to be on the low side of our half. On the other, it would have made
// a round trip of less than no time with their low floor.
fn ClockStep.is_low(self, point: Point) -> Bool {
  @high_floor.round_trip(point) - i128(@shift).abs() < -@margin
}

// Returns the nearest place to our half that has a low point on its low side. The half isn't beyond
// it.
fn ClockStep.low_edge(self, points: [Point]) -> Size? {
  require @room.to <= points.size
  claim if result is some(edge) {
    if @shift > 0 { @room.early <= edge < @room.to } else { @room.from < edge <= @room.late }
  }

  if @shift > 0 {
    return @room.early + (try points[@room.early..@room.to].find_where(point => @is_low(point)))
  }

  @room.from + (try points[@room.from..@room.late].find_last_where(point => @is_low(point))) + 1
}

// Returns the index of the segment that begins with our half. Congestion can leave that listed
// anywhere up to the low edge.
fn ClockStep.listed_half(self, ours: Direction) -> Size? {
  require @room.to <= ours.points.size
  claim if result is some(i) { 0 < i < ours.segments.size }

  edge = @low_edge(ours.points) else @room.early
  var best: Size? = none, least = i128.max_value()
  for i in ours.pieces.partition_point(
    piece => piece.from < min(edge, @room.early)
  )..ours.pieces.size {
    if ours.pieces[i].from > max(edge, @room.late) { break }

    // On a noisy path, a queued point can be on its floor too.
    is_known = ours.is_clear(i) and ours.resolution.step == ours.resolution.quiet_step
    if is_known and not @room.early <= ours.pieces[i].from <= @room.late { continue }
    shift = ours.segments[i].shift
    mismatch = (i128(shift) + @shift).abs()
    if ours.has_step(i) and shift.sign() != @shift.sign() and mismatch < least {
      (best, least) = (i, mismatch)
    }
  }

  best
}

// One queued point's jump can pass for a step's. Returns the index of the segment that begins with
// our half, if that's listed on the high side of point `at` with nothing under its high floor in
// between.
fn ClockStep.stray_half(self, ours: Direction, at: Size) -> Size? {
  claim if result is some(i) { 0 < i < ours.segments.size }

  if at >= ours.points.size { return none }
  i = ours.piece_at(at) + Int(@shift < 0)
  if not 0 < i < ours.segments.size
      or ours.pieces[i].is_clocks
      or ours.segments[i].shift.sign() != -@shift.sign() {
    return none
  }

  listed = ours.pieces[i].from
  high_floor = ours.segments[if @shift > 0 { i - 1 } else { i }].floor
  between = ours.points[min(at, listed)..max(at, listed)]
  if @room.from < listed < @room.to and between.all(point => high_floor.height(point) >= 0) {
    i
  } else {
    none
  }
}

// Returns the point at which to list our half, unless our delays rule one out. As with any step, a
// rise is put as early as it could have come, and a fall as late, so that no point sinks the high
// floor.
fn ClockStep.place_for_half(self, points: [Point], options: Options) -> Size? {
  require @room.to <= points.size

  edge = try @low_edge(points)
  if min(edge, @room.late) == 0 or max(edge, @room.early) == points.size { return none }

  // Each sample stops well short of the step beside it, and has a point even at an end of the
  // batch.
  (early, late) = (max(@room.early, 1), min(@room.late, points.size - 1))
  size = least_sample + sample_to_doubt * (@room.late - @room.early)
  before = points[min((@room.from + early) / 2, early - 1)..early].last_items(size)
  after = points[late..max((late + @room.to) / 2, late + 1)].first_items(size)
  (high, low) = if @shift > 0 { (before, after) } else { (after, before) }
  if high.any(point => @is_low(point)) { return none }

  // No queue can hide a step this large.
  rise = i128(@shift).abs()
  if rise > options.max_round_trip { return edge }

  // A short sample may be far above the high floor, but that's no more than the shift above the low
  // one. A point that's only just under it is likelier to be on it than to have queued for so long.
  level = Line { time: high[0].time, delay: 0, drift: -@high_floor.drift }
  floor = min(level.clearance(high), level.clearance(low) + rise) - max(@margin / 2, rise / 16)
  if @shift > 0 {
    early + (points[early..edge].find_where(point => level.height(point) < floor) else edge - early)
  } else {
    edge + (points[edge..late].find_last_where(point => level.height(point) < floor) else -1) + 1
  }
}
