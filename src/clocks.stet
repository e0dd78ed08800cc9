// A step that's too large for a route is a clock's, so the other direction has the opposite step at
// that moment. This finds that *half*.

import ./direction { Direction }
import ./line { Line, Overflow, Point, Wide }
import ./routes
import ./timeline { moment }

// The search for a half may go this many points past the steps beside it.
const overrun = 64

// Makes a clock jump of each step that's too large for a route, and of its other half.
pub fn mark(edit forward: Direction, edit backward: Direction) fails Overflow {
  proved require forward.faces(backward)
  claim if forward.is_ordinary() and backward.is_ordinary() { succeeds }
  claim forward.has_probes_of(old forward), backward.has_probes_of(old backward)

  var ours = forward.pieces, theirs = backward.pieces
  for i in 0..ours.size {
    step = ClockStep.of(forward, i, backward) else continue
    ours[i].is_clocks = true
    if step.listed_half(backward) is some(j) { theirs[j].is_clocks = true }
  }

  for j in 0..theirs.size {
    step = ClockStep.of(backward, j, forward) else continue
    theirs[j].is_clocks = true
    if step.listed_half(forward) is some(i) { ours[i].is_clocks = true }
  }

  forward.set_pieces(ours)
  backward.set_pieces(theirs)
}

// One of their steps, and where it is among our points. Ours passed it at a point from `early` to
// `late`, and the steps beside it at about `from` and `to`.
type ClockStep {
  shift: Int,
  high_floor: Line,
  margin: Wide,
  from: Size,
  early: Size,
  late: Size,
  to: Size,
} where from <= early <= late <= to

// Returns the step with which their segment begins, if it's too large for a route.
fn ClockStep.of(theirs: Direction, index: Size, ours: Direction) -> ClockStep? {
  require index < theirs.segments.size
  proved require theirs.faces(ours)
  claim if result is some(step) { index > 0 and step.to <= ours.points.size }

  if not routes.is_too_large(theirs, index, ours) { return none }
  (at, shift) = (theirs.pieces[index].from, theirs.segments[index].shift)
  (start, end) = theirs.around(index)
  from = if start == 0 { 0 } else { theirs.ranks[start] }
  to = if end == theirs.points.size { ours.points.size } else { theirs.ranks[end - 1] }

  // The two directions pass a clock up to a round trip apart, and the step shifts their moments.
  opposite = ours.points[min(theirs.ranks[at], ours.points.size - 1)]
  round_trip = (i128(theirs.points[at].delay) + opposite.delay).abs()
  slack = min(round_trip + i128(shift).abs(), 2 * i128(theirs.max_round_trip))
  beside = theirs.points[at - 1..at + 1]
  var early = theirs.ranks[at - 1], late = theirs.ranks[at]
  while early > max(from - overrun, 0) and is_near(ours.points[early - 1], beside, slack) {
    early -= 1
  }

  while late < min(to + overrun, ours.points.size) and is_near(ours.points[late], beside, slack) {
    late += 1
  }

  ClockStep {
    shift,
    high_floor: theirs.segments[if shift > 0 { index } else { index - 1 }].floor,
    margin: theirs.resolution.quiet_step,
    from: min(from, early),
    early,
    late,
    to: max(to, late),
  }
}

fn is_near(point: Point, others: [Point], slack: i128) -> Bool {
  others.any(other => (i128(moment(point)) - moment(other)).abs() <= slack)
}

// Returns whether our point has to be on the low side of our half. On the other, it would have made
// a round trip of less than no time with their low floor.
fn ClockStep.is_low(self, point: Point) -> Bool {
  @high_floor.at(Int(point.arrival())) - i128(@shift).abs() + point.delay < -@margin
}

// Returns the nearest place to our half that has a low point on its low side. The half isn't beyond
// it.
fn ClockStep.low_edge(self, points: [Point]) -> Size? {
  require @to <= points.size
  claim if result is some(edge) {
    if @shift > 0 { @early <= edge < @to } else { @from < edge <= @late }
  }

  if @shift > 0 {
    return @early + (try points[@early..@to].find_where(point => @is_low(point)))
  }

  @from + (try points[@from..@late].find_last_where(point => @is_low(point))) + 1
}

// Returns the index of the segment that begins with our half. Congestion can leave that listed
// anywhere up to the low edge.
fn ClockStep.listed_half(self, ours: Direction) -> Size? {
  require @to <= ours.points.size
  claim if result is some(i) { 0 < i < ours.segments.size }

  edge = @low_edge(ours.points) else @early
  var best: Size? = none, least = i128.max_value()
  for i in ours.pieces.partition_point(piece => piece.from < min(edge, @early))..ours.pieces.size {
    if ours.pieces[i].from > max(edge, @late) { break }
    if ours.is_clear(i) and not @early <= ours.pieces[i].from <= @late { continue }
    shift = ours.segments[i].shift
    mismatch = (i128(shift) + @shift).abs()
    if ours.has_step(i) and shift.sign() != @shift.sign() and mismatch < least {
      (best, least) = (i, mismatch)
    }
  }

  best
}
