// Turns a direction's pieces into the segments that the caller sees.

import ./line { Line, Overflow, Point, Wide, narrow }
import ./piece { Piece, end_of, share_out }
import ./plateau { Resolution }

// Why a segment begins.
pub type Cause =
  // It's the direction's first.
  | start
  // The floor bent, or moved by less than a step.
  | drift_change
  // The floor stepped, and the other direction's didn't mirror it.
  | route_change
  // The floor stepped, and so did that of the other direction's segment with this index.
  | clock_reset(Size)

// The probes from index `from` up to, but not including, `to`. `shift` is how far the floor jumped
// from the previous segment's, and is 0 for the first.
pub data Segment { from: Size, to: Size, floor: Line, cause: Cause, shift: Int }

pub spec fn are_in_order(points: [Point], count: Int) -> Bool {
  every i in 0..points.size {
    points[i].index < count and every j in 0..i { points[j].index < points[i].index }
  }
}

// The segments are in order, don't overlap, and if there are any, leave out none of the probes.
pub spec fn cover(segments: [Segment], count: Int) -> Bool {
  (every k in 0..segments.size {
    segments[k].from < segments[k].to <= count
      and segments[k].from == (if k == 0 { 0 } else { segments[k - 1].to })
      and every j in 0..k { segments[j].to <= segments[k].from }
  }) and (segments.size == 0 or segments[segments.size - 1].to == count)
}

pub spec fn Segment.holds(self, index: Int) -> Bool { @from <= index < @to }

pub proof fn one_holds(segments: [Segment], count: Int, index: Int) {
  require cover(segments, count), segments.size > 0, 0 <= index < count
  claim any segment in segments { segment.holds(index) }

  last = segments[segments.size - 1]
  if index < last.from { one_holds(segments[..segments.size - 1], last.from, index) }
}

// None of the segment's points is under its floor, and one is on it.
pub spec fn Segment.rests_on_floor(self, points: [Point]) -> Bool {
  (every point in points {
    if @holds(point.index) { @floor.height(point) >= 0 }
  }) and any point in points { @holds(point.index) and @floor.height(point) == 0 }
}

pub spec fn are_sound(segments: [Segment], points: [Point], count: Int) -> Bool {
  cover(segments, count)
    and (segments.size == 0) == (points.size == 0)
    and every segment in segments {
      segment.rests_on_floor(points) and segment.cause is not :clock_reset(_)
    }
}

// The segment is that of the piece with this index. Its floor touches one of the piece's points.
pub spec fn Segment.is_of(self, points: [Point], pieces: [Piece], index: Int) -> Bool {
  0 <= index < pieces.size
    and (any at in pieces[index].from..points.size {
      at < end_of(pieces, index, points.size) and @floor.height(points[at]) == 0
    })
}

pub spec fn are_of(segments: [Segment], points: [Point], pieces: [Piece]) -> Bool {
  segments.size == pieces.size and every i, segment in segments { segment.is_of(points, pieces, i) }
}

// Returns a segment for each piece. Together they cover all `count` probes, including the lost
// ones.
pub fn of_pieces(
  points: [Point],
  count: Size,
  pieces: [Piece],
  resolution: Resolution,
) -> List<Segment> fails Overflow {
  proved require share_out(pieces, points.size), are_in_order(points, count)
  claim if succeeds { are_of(result, points, pieces) }
  claim if succeeds { are_sound(result, points, count) }

  var segments = List<Segment>()
  for i, piece in pieces {
    invariant segments.size == i
    invariant every k, segment in segments { segment.is_of(points, pieces, k) }
    invariant if 0 < i < pieces.size and pieces[i].from < points.size {
      cover(segments, points[pieces[i].from].index)
    }

    invariant if 0 < i == pieces.size { cover(segments, count) }

    end = end_of(pieces, i, points.size)
    to = if end < points.size { points[end].index } else { count }

    // A new fit to the whole piece would tilt up into any long congestion at one end of it.
    floor = line.beneath(points[piece.from..end], piece.drift)
    previous = segments.last() else {
      segments.push(Segment { from: 0, to, floor, cause: :start, shift: 0 })
      continue
    }

    // The longer segment has the better measure of the drift.
    drift = if previous.to - previous.from > to - previous.to {
      previous.floor.drift
    } else {
      floor.drift
    }

    shift = if piece.is_bend {
      0
    } else {
      jump(previous.floor, points[piece.from - 1].time, floor, drift)
    }

    cause: Cause = if i128(shift).abs() >= resolution.step { :route_change } else { :drift_change }
    segments.push(Segment { from: previous.to, to, floor, cause, shift })
  }

  segments
}

// Returns the change from one floor at `last_time` to the start of the next, less the drift
// between.
fn jump(before: Line, last_time: Int, after: Line, drift: line.Drift) -> Int fails Overflow {
  change = after.delay - before.at(last_time)

  senders_gap = i128(after.time) - last_time
  gap = true_gap(senders_gap, senders_gap + change)
  narrow(change - line.drift_between(drift, 0, narrow(gap)))
}

// Returns the time between two probes. If the sender's clock plainly jumped, its gap includes time
// that never passed. A smaller jump only changes the shift by the drift's few parts in a million.
fn true_gap(senders: Wide, receivers: Wide) -> i128 {
  if senders < 0 or 0 <= 2 * receivers < senders { receivers } else { senders }
}
