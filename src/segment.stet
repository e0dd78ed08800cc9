// Turns a direction's pieces into the segments that the caller sees.

import ./line {
  Line, Overflow, Point, Wide, are_ordinary, is_ordinary_drift, is_ordinary, narrow, unit_drift,
}
import ./options { Nanoseconds }
import ./piece { Piece, Timer, end_of, share_out }
import ./plateau { Resolution }

// Why a segment begins.
pub type Cause =
  // It's the direction's first.
  | start
  // The floor bent, or moved by less than a step.
  | drift_change
  // The floor stepped, and the other direction's didn't mirror it.
  | route_change
  // The floor stepped, and so did that of the other direction's segment with this index.
  | clock_reset(Size)
  // A clock stepped by more than a route could, and the two directions' shifts don't match.
  | clock_jump
  // It's the first of a batch in a series, and carries on the floor before it.
  | continued

// The probes from index `from` up to, but not including, `to`. `shift` is how far the floor jumped
// from the previous segment's, and is 0 for the first.
pub data Segment { from: Size, to: Size, floor: Line, cause: Cause, shift: Int }

pub spec fn are_in_order(points: [Point], count: Int) -> Bool {
  every i in 0..points.size {
    points[i].index < count and every j in 0..i { points[j].index < points[i].index }
  }
}

// The segments are in order, don't overlap, and if there are any, leave out none of the probes.
pub spec fn cover(segments: [Segment], count: Int) -> Bool {
  (every k in 0..segments.size {
    segments[k].from < segments[k].to <= count
      and segments[k].from == (if k == 0 { 0 } else { segments[k - 1].to })
      and every j in 0..k { segments[j].to <= segments[k].from }
  }) and (segments.size == 0 or segments[segments.size - 1].to == count)
}

pub spec fn Segment.holds(self, index: Int) -> Bool { @from <= index < @to }

pub proof fn one_holds(segments: [Segment], count: Int, index: Int) {
  require cover(segments, count), segments.size > 0, 0 <= index < count
  claim any segment in segments { segment.holds(index) }

  last = segments[segments.size - 1]
  if index < last.from { one_holds(segments[..segments.size - 1], last.from, index) }
}

// None of the segment's points is under its floor.
pub spec fn Segment.is_beneath(self, points: [Point]) -> Bool {
  every point in points {
    if @holds(point.index) { @floor.height(point) >= 0 }
  }
}

// And one is on it.
pub spec fn Segment.rests_on_floor(self, points: [Point]) -> Bool {
  @is_beneath(points) and any point in points { @holds(point.index) and @floor.height(point) == 0 }
}

pub spec fn are_sound(segments: [Segment], points: [Point], count: Int) -> Bool {
  cover(segments, count)
    and (segments.size == 0) == (points.size == 0)
    and every segment in segments {
      segment.rests_on_floor(points) and segment.cause is not :clock_reset(_)
    }
}

// The segment is that of the piece with this index. Its floor touches one of the piece's points.
pub spec fn Segment.is_of(self, points: [Point], pieces: [Piece], index: Int) -> Bool {
  0 <= index < pieces.size
    and pieces[index].from < points.size
    and (index == 0 or @from == points[pieces[index].from].index)
    and @floor.time == points[pieces[index].from].time
    and @floor.drift == pieces[index].drift
    and (any at in pieces[index].from..points.size {
      at < end_of(pieces, index, points.size) and @floor.height(points[at]) == 0
    })
}

pub spec fn are_of(segments: [Segment], points: [Point], pieces: [Piece]) -> Bool {
  segments.size == pieces.size and every i, segment in segments { segment.is_of(points, pieces, i) }
}

// Each shift is measured from the last point before its segment.
pub spec fn have_true_shifts(
  segments: [Segment],
  points: [Point],
  pieces: [Piece],
  max_round_trip: Int,
) -> Bool {
  every i in 1..min(segments.size, pieces.size) {
    segments[i].shift == 0
      or (0 < pieces[i].from <= points.size
        and is_jump(
          segments[i].shift,
          segments[i - 1].floor,
          points[pieces[i].from - 1].time,
          segments[i].floor,
          max_round_trip,
        ))
  }
}

// The shift is the change from one floor at `last_time` to the start of the next, less what one of
// the two would have drifted in between, to the nearest nanosecond. If just one clock went back by
// more than a round trip there, that time is by the other. Otherwise it's by either.
pub spec fn is_jump(
  shift: Int,
  before: Line,
  last_time: Int,
  after: Line,
  max_round_trip: Int,
) -> Bool {
  opaque

  change = after.delay - before.at(last_time)
  senders = after.time - last_time
  receivers = senders + change
  (sender_went_back, receiver_went_back) = (senders < -max_round_trip, receivers < -max_round_trip)
  by_sender = is_drift(change - shift, senders, before, after)
  by_receiver = is_drift(change - shift, receivers, before, after)
  if sender_went_back == receiver_went_back { return by_sender or by_receiver }
  if sender_went_back { by_receiver } else { by_sender }
}

spec fn is_drift(amount: Int, gap: Int, before: Line, after: Line) -> Bool {
  -unit_drift <= 2 * (amount * unit_drift - gap * before.drift) <= unit_drift
    or -unit_drift <= 2 * (amount * unit_drift - gap * after.drift) <= unit_drift
}

// Only the first is a start, a route change is no smaller than a step, and a clock jump no smaller
// than a quiet path's.
pub spec fn have_fitting_causes(segments: [Segment], step: Int, quiet_step: Int) -> Bool {
  every i, segment in segments {
    (segment.cause is :start) == (i == 0)
      and segment.cause is not :continued
      and (i > 0 or segment.shift == 0)
      and (segment.cause is not :clock_jump or segment.shift.abs() > quiet_step)
      and if segment.cause is :route_change { segment.shift.abs() >= max(step, 1) } else { true }
  }
}

pub spec fn have_ordinary_floors(segments: [Segment]) -> Bool {
  every segment in segments { segment.floor.is_ordinary() }
}

// Returns a segment for each piece. Together they cover all `count` probes, including the lost
// ones.
pub fn of_pieces(
  points: [Point],
  count: Size,
  pieces: [Piece],
  resolution: Resolution,
  max_round_trip: Nanoseconds,
) -> List<Segment> fails Overflow {
  proved require share_out(pieces, points.size), are_in_order(points, count)
  spec are_all_ordinary = are_ordinary(points, 0)
    and every piece in pieces { is_ordinary_drift(piece.drift) }
  claim if are_all_ordinary { succeeds and have_ordinary_floors(result) }
  claim if succeeds { have_true_shifts(result, points, pieces, max_round_trip) }
  claim if succeeds {
    have_fitting_causes(result, resolution.step, resolution.quiet_step)
  }

  claim if succeeds { are_of(result, points, pieces) }
  claim if succeeds { are_sound(result, points, count) }

  var segments = List<Segment>()
  for i, piece in pieces {
    invariant segments.size == i
    invariant if are_all_ordinary { have_ordinary_floors(segments) }
    invariant if 0 < i < pieces.size and pieces[i].from < points.size {
      cover(segments, points[pieces[i].from].index)
    }

    invariant if 0 < i == pieces.size { cover(segments, count) }

    end = end_of(pieces, i, points.size)
    to = if end < points.size { points[end].index } else { count }

    // A new fit to the whole piece would tilt up into any long congestion at one end of it.
    floor = line.beneath(points[piece.from..end], piece.drift)
    previous = segments.last() else {
      segments.push(Segment { from: 0, to, floor, cause: :start, shift: 0 })
      continue
    }

    // The longer segment has the better measure of the drift.
    drift = if previous.to - previous.from > to - previous.to {
      previous.floor.drift
    } else {
      floor.drift
    }

    shift = if piece.is_bend {
      0
    } else {
      jump(
        previous.floor,
        points[piece.from - 1].time,
        floor,
        drift,
        piece.timed_by,
        max_round_trip,
      )
    }

    cause = cause_of(shift, piece, resolution)
    segments.push(Segment { from: previous.to, to, floor, cause, shift })
  }

  segments
}

fn cause_of(shift: Int, piece: Piece, resolution: Resolution) -> Cause {
  size = i128(shift).abs()
  if piece.is_clocks and size > resolution.quiet_step { return :clock_jump }
  if size > 0 and size >= resolution.step { :route_change } else { :drift_change }
}

// Returns the change from one floor at `last_time` to the start of the next, less the drift
// between.
pub fn jump(
  before: Line,
  last_time: Int,
  after: Line,
  drift: line.Drift,
  timed_by: Timer,
  max_round_trip: Nanoseconds,
) -> Int fails Overflow {
  require drift == before.drift or drift == after.drift
  claim if before.is_ordinary() and is_ordinary(last_time) and after.is_ordinary() { succeeds }
  claim if succeeds { is_jump(result, before, last_time, after, max_round_trip) }

  (senders, receivers) = gaps_between(before, last_time, after)
  gap = true_gap(senders, receivers, timed_by, max_round_trip)
  narrow(after.delay - before.at(last_time) - line.drift_between(drift, 0, narrow(gap)))
}

// Returns the time from one floor at `last_time` to the start of the next, by the sender's clock
// and by the receiver's.
pub fn gaps_between(before: Line, last_time: Int, after: Line) -> (Wide, Wide) {
  senders = i128(after.time) - last_time
  (senders, senders + after.delay - before.at(last_time))
}

// Returns whether a clock that measured this gap was plainly set back. A probe that overtakes
// another can seem to take it back a little.
pub fn went_back(gap: Wide, max_round_trip: Nanoseconds) -> Bool { gap < -max_round_trip }

// Returns the time between two probes. If a clock plainly jumped, its gap includes time that never
// passed.
pub fn true_gap(
  senders: Wide,
  receivers: Wide,
  timed_by: Timer,
  max_round_trip: Nanoseconds,
) -> i128 {
  if went_back(senders, max_round_trip) != went_back(receivers, max_round_trip) {
    return max(senders, receivers)
  }

  match timed_by {
    :sender => senders
    :receiver => receivers
    :either => if senders < 0 or 0 <= 2 * receivers < senders { receivers } else { senders }
  }
}
