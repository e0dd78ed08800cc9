// Finds the half of a clock reset that's hidden at the start or the end of a batch.
//
// A reset there leaves a few probes under the floor in one direction, which is always noticed. In
// the other it leaves a few above, and they pass for queueing until the first says what to look
// for.

import ./direction { Direction }
import ./line { Overflow }
import ./options { Options }
import ./resets { is_reset }
import ./routes
import ./segment { Segment }

// Splits our first and last segments, wherever that mirrors a step of theirs that has no match yet.
// One that's too large for a route has been given its half already, whether or not they match.
pub fn add_hidden_resets(edit ours: Direction, theirs: Direction, options: Options) fails Overflow {
  proved require ours.faces(theirs)
  claim if ours.is_ordinary() { succeeds }
  claim ours.has_probes_of(old ours)

  if ours.segments.is_empty() or theirs.segments.size < 2 { return }
  if not routes.is_too_large(theirs, 1, ours)
      and with_raised_start(ours, theirs, options) is some(split) {
    ours = split
  }

  if not routes.is_too_large(theirs, theirs.segments.size - 1, ours)
      and with_raised_end(ours, theirs, options) is some(split) {
    ours = split
  }
}

fn with_raised_start(ours: Direction, theirs: Direction, options: Options) -> Direction?
    fails Overflow {
  require ours.segments.size > 0, theirs.segments.size >= 2
  claim if ours.is_ordinary() { succeeds }
  claim if succeeds and result is some(split) {
    split.has_probes_of(ours) and split.segments.size > 0
  }

  rise = theirs.segments[1].shift
  if rise <= 0 or (ours.segments.size > 1 and is_reset(ours, 1, theirs, 1, options)) { return none }

  segment = ours.segments[0]
  level = least_height(ours, segment, rise)
  raised = try ours.points_in(0).find_where(point => segment.floor.height(point) < level)
  if raised == 0 { return none }

  split = ours.split(0, raised)
  if is_reset(split, 1, theirs, 1, options) { split } else { none }
}

fn with_raised_end(ours: Direction, theirs: Direction, options: Options) -> Direction?
    fails Overflow {
  require ours.segments.size > 0, theirs.segments.size >= 2
  claim if ours.is_ordinary() { succeeds }
  claim if succeeds and result is some(split) {
    split.has_probes_of(ours) and split.segments.size > 0
  }

  (last, their_last) = (ours.segments.size - 1, theirs.segments.size - 1)
  fall = theirs.segments[their_last].shift
  if fall >= 0 or (last > 0 and is_reset(ours, last, theirs, their_last, options)) { return none }

  segment = ours.segments[last]
  level = least_height(ours, segment, fall)
  points = ours.points_in(last)
  last_low = try points.find_last_where(point => segment.floor.height(point) < level)
  if last_low == points.size - 1 { return none }

  split = ours.split(last, ours.pieces[last].from + last_low + 1)
  if is_reset(split, last + 1, theirs, their_last, options) { split } else { none }
}

// Returns how low a point can be if a reset has raised it by the size of `shift`. If the sender's
// clock was the one that jumped, the floor is read at the wrong time, and is off by that much
// drift.
fn least_height(ours: Direction, segment: Segment, shift: Int) -> i128 {
  i128(shift).abs()
    - ours.resolution.band()
    - line.drift_between(segment.floor.drift, 0, shift).abs()
}
