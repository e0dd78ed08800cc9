// Puts the two halves of a clock reset at the same moment.
//
// Congestion above a low floor can pass for less congestion above a high one. So by itself, a
// direction lists a rise as early as it could have come, and a fall as late. A reset is a rise one
// way and a fall the other, so it came between the two.

import ./clocks
import ./direction { Direction }
import ./jumps
import ./line { Line, Overflow, Point }
import ./options { Options }
import ./piece { Piece, end_of, keep_to, share_out }
import ./plateau { Resolution }
import ./resets
import ./timeline { moment }

pub fn align(edit forward: Direction, edit backward: Direction, options: Options) fails Overflow {
  proved require forward.faces(backward)
  claim if forward.is_ordinary() and backward.is_ordinary() { succeeds }
  claim forward.has_probes_of(old forward), backward.has_probes_of(old backward)

  finer = forward.resolution.finer(backward.resolution)
  var ours = forward.pieces, theirs = backward.pieces
  for (i, j, is_certain) in pairs(forward, backward, options) {
    var (our_half, their_half) = (Junction(forward, ours, i), Junction(backward, theirs, j))
    if is_certain {
      (our_half.resolution, their_half.resolution) = (finer, finer)
    }

    if our_half.shift > 0 {
      (ours[i].from, theirs[j].from) = aligned(our_half, their_half, is_certain)
    } else {
      (theirs[j].from, ours[i].from) = aligned(their_half, our_half, is_certain)
    }
  }

  forward.set_pieces(ours)
  backward.set_pieces(theirs)
}

// Returns the two segments that begin with each clock's step, and whether it's too large to be
// anything else.
fn pairs(forward: Direction, backward: Direction, options: Options) -> List<(Size, Size, Bool)> {
  proved require forward.faces(backward)
  claim every pair in result {
    0 < pair.0 < forward.segments.size and 0 < pair.1 < backward.segments.size
  }

  var found = List<(Size, Size, Bool)>()
  for (ours, theirs) in clocks.steps(forward, backward) {
    if ours is some(i) and theirs is some(j) { found.push((i, j, true)) }
  }

  // Until it's in place, a half may have points that sink its floor by as much as a band.
  tolerance = options.match_tolerance + max(forward.resolution.band(), backward.resolution.band())
  loose = Options { ..options, match_tolerance: Int.of(tolerance) else Int.max_value() }
  (our_halves, their_halves) =
    (Set.of(found.map(pair => pair.0)), Set.of(found.map(pair => pair.1)))
  for i, segment in resets.suspected(forward, backward, loose) {
    :clock_reset(j) = segment.cause else continue
    if not our_halves.has(i) and not their_halves.has(j) { found.push((i, j, false)) }
  }

  found
}

// The points of the two pieces that meet at a step. The second begins at point `at`.
type Junction {
  points: [Point],
  before: [Point],
  after: [Point],
  at: Size,
  shift: Int,
  high_floor: Line,
  resolution: Resolution,
} where 0 < before.size <= at and 0 < after.size <= points.size - at

fn Junction.new(direction: Direction, pieces: [Piece], index: Size) -> Junction {
  from direction
  proved require 0 < index < pieces.size == direction.pieces.size
  proved require share_out(pieces, direction.points.size)
  claim result.at == pieces[index].from
  claim result.at - result.before.size == pieces[index - 1].from
  claim result.at + result.after.size == end_of(pieces, index, direction.points.size)

  (at, shift) = (pieces[index].from, direction.segments[index].shift)
  Junction {
    points: direction.points,
    before: direction.points[pieces[index - 1].from..at],
    after: direction.points[at..end_of(pieces, index, direction.points.size)],
    at,
    shift,
    high_floor: direction.segments[if shift > 0 { index } else { index - 1 }].floor,
    resolution: direction.resolution,
  }
}

fn Junction.on_floor(self, points: [Point]) -> List<Point> {
  points.filter(point => @resolution.is_near(@high_floor, point))
}

// A step at this point would leave each of the two pieces at least one.
spec fn Junction.has_room(self, at: Int) -> Bool { @at - @before.size < at < @at + @after.size }

// Returns the points at which the rise and the fall should be listed.
fn aligned(rise: Junction, fall: Junction, is_certain: Bool) -> (Size, Size) {
  claim rise.has_room(result.0) and fall.has_room(result.1)

  // The two directions pass a clock up to a round trip apart, and the reset shifts their moments.
  (risen, unfallen) = (rise.after[0], fall.before[fall.before.size - 1])
  slack = (i128(risen.delay) + fall.after[0].delay).abs() + rise.shift
  if moment(unfallen) <= moment(risen) + slack { return (rise.at, fall.at) }

  (earliest, latest) = (moment(rise.before[rise.before.size - 1]), moment(fall.after[0]))
  time = likeliest_moment(
    earliest,
    fall.on_floor(fall.since(earliest)),
    rise.on_floor(rise.until(latest)),
    latest,
  )

  (rise_at, fall_at) =
    (rise.at + rise.hidden(rise.until(time)), fall.at - fall.hidden(fall.since(time)))
  if is_certain or (rise.may_move_to(rise_at) and fall.may_move_to(fall_at)) {
    (rise_at, fall_at)
  } else {
    (rise.at, fall.at)
  }
}

fn Junction.may_move_to(self, at: Size) -> Bool {
  at == @at or jumps.allow_step(@points, at, @shift, @high_floor)
}

// Returns the points after the step that came before a time. The piece keeps at least one.
fn Junction.until(self, time: Int) -> [Point] {
  claim result.size < @after.size

  @after[..(@after.find_where(point => moment(point) >= time) else @after.size - 1)]
}

// Returns the points before the step that came since a time. The piece keeps at least one.
fn Junction.since(self, time: Int) -> [Point] {
  claim result.size < @before.size

  @before[(@before.find_last_where(point => moment(point) < time) else 0) + 1..]
}

// Returns how many of these points to give to the low floor. If most are on the high one, this
// direction shows its own moment, and moving them would invent queueing.
fn Junction.hidden(self, points: [Point]) -> Size {
  if 2 * @on_floor(points).size > points.size { 0 } else { points.size }
}

// The falling direction's points on its high floor should come before the reset, and the rising
// direction's after it. Returns the middle of the gap that agrees with the most of them.
fn likeliest_moment(earliest: Int, before: [Point], after: [Point], latest: Int) -> Int {
  var votes: List<(Int, i8)> =
    before.map(point => (moment(point), i8(1))) + after.map(point => (moment(point), i8(-1)))
  votes.sort()

  var best = 0, most = 0, total = 0
  for i, (_, vote) in votes {
    total += vote
    if total > most { (best, most) = (i + 1, total) }
  }

  from = if best > 0 { votes[best - 1].0 } else { earliest }
  to = if best < votes.size { votes[best].0 } else { latest }
  Int((i128(from) + to) / 2)
}
