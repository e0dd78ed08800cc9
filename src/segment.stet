// Turns a direction's pieces into the segments that the caller sees.

import ./line { Line, Overflow, Point, narrow }
import ./piece { Piece }
import ./plateau { Resolution }

// Why a segment begins.
pub type Cause =
  // It's the direction's first.
  | start
  // The floor bent, or moved by less than a step.
  | drift_change
  // The floor stepped, and the other direction's didn't mirror it.
  | route_change
  // The floor stepped, and so did that of the other direction's segment with this index.
  | clock_reset(Size)

// The probes from index `from` up to, but not including, `to`. `shift` is how far the floor jumped
// from the previous segment's, and is 0 for the first.
pub data Segment { from: Size, to: Size, floor: Line, cause: Cause, shift: Int }

// Returns a segment for each piece. Together they cover all `count` probes, including the lost
// ones.
pub fn of_pieces(
  points: [Point],
  count: Size,
  pieces: [Piece],
  resolution: Resolution,
) -> List<Segment> fails Overflow {
  var segments = List<Segment>()
  for i, piece in pieces {
    end = if i + 1 < pieces.size { pieces[i + 1].from } else { points.size }
    to = if end < points.size { points[end].index } else { count }

    // A new fit to the whole piece would tilt up into any long congestion at one end of it.
    floor = line.beneath(points[piece.from..end], piece.drift)
    previous = segments.last() else {
      segments.push(Segment { from: 0, to, floor, cause: :start, shift: 0 })
      continue
    }

    // The longer segment has the better measure of the drift.
    drift = if previous.to - previous.from > to - previous.to {
      previous.floor.drift
    } else {
      floor.drift
    }

    shift = jump(previous.floor, points[piece.from - 1].time, floor, drift)
    cause: Cause = if i128(shift).abs() >= resolution.step { :route_change } else { :drift_change }
    segments.push(Segment { from: previous.to, to, floor, cause, shift })
  }

  segments
}

// Returns the change from one floor at `last_time` to the start of the next, less the drift
// between.
fn jump(before: Line, last_time: Int, after: Line, drift: line.Drift) -> Int fails Overflow {
  change = after.delay - before.at(last_time)

  senders_gap = i128(after.time) - last_time
  gap = true_gap(senders_gap, senders_gap + change)
  narrow(change - line.drift_between(drift, 0, narrow(gap)))
}

// Returns the time between two probes. If the sender's clock plainly jumped, its gap includes time
// that never passed. A smaller jump only changes the shift by the drift's few parts in a million.
fn true_gap(senders: i128, receivers: i128) -> i128 {
  if senders < 0 or 0 <= 2 * receivers < senders { receivers } else { senders }
}
