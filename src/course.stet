// Turns the floors that a direction has followed into the segments of one batch in a series.

import ./line { Line, Overflow, Point, Wide, narrow }
import ./options { Options }
import ./piece { Piece, Timer, end_of }
import ./plateau { Resolution }
import ./resets
import ./segment { Cause, Segment }

// A step that hasn't been listed yet. `cause` is what to call it if it isn't half of a reset. The
// two halves of a clock's step have the same number for their `crossing`.
pub data Step { cause: Cause, timed_by: Timer = :either, crossing: Size? = none }

// The floor from point `from` on, and the step to it if there was one.
pub data Stretch { from: Size, floor: Line, step: Step? = none }

// The floor of the last segment that was listed, and the send time of its last point.
pub data Listed { floor: Line, time: Int }

// A direction's stretches, in order. Those from 0 began before the batch, or with it.
pub data Course { stretches: List<Stretch>, listed: Listed?, resolution: Resolution }

// Returns both directions' segments, with each clock's step marked as a reset if it's listed in
// both and its shifts match.
pub fn paired(
  take forward: Listing,
  take backward: Listing,
  options: Options,
) -> (List<Segment>, List<Segment>) {
  var ours = take forward.segments, theirs = take backward.segments
  for crossing, i in forward.halves {
    j = backward.halves.get(crossing) else continue
    if resets.are_mirrored(ours[i], theirs[j], options) {
      (ours[i].cause, theirs[j].cause) = (:clock_reset(j), :clock_reset(i))
    }
  }

  (ours, theirs)
}

// A direction's segments, and the index of the one that begins at each crossing.
pub data Listing { segments: List<Segment>, halves: Map<Size, Size> }

// Returns segments that cover all `count` probes of a batch, of which these points arrived.
pub fn Course.listing(self, points: [Point], count: Size, options: Options) -> Listing
    fails Overflow {
  stretches = @distinct(points)
  pieces = stretches.map(stretch => Piece { from: stretch.from, drift: stretch.floor.drift })
  var segments = segment.of_pieces(points, count, pieces, @resolution, options.max_round_trip)
  var before = @listed, halves = Map<Size, Size>()
  for i, stretch in stretches {
    edit segment = segments[i]
    segment.floor.delay = narrow(min(segment.floor.delay, stretch.floor.at(segment.floor.time)))
    if before is some(listed) {
      (segment.cause, segment.shift) = @border(listed, segment.floor, stretch.step, i == 0, options)
    }

    if stretch.step?.crossing is some(crossing) { halves[crossing] = i }
    before = Listed { floor: segment.floor, time: points[end_of(pieces, i, points.size) - 1].time }
  }

  Listing { segments, halves }
}

// Returns the stretches that have some of the points, less those that keep to the floor before.
fn Course.distinct(self, points: [Point]) -> List<Stretch> {
  var kept = List<Stretch>(), step: Step? = none
  for i, stretch in @stretches {
    if step?.crossing is none or stretch.step?.crossing is not none {
      step = stretch.step else step
    }

    to = min(@stretches.get(i + 1)?.from else points.size, points.size)
    if stretch.from >= to { continue }
    if step is none
        and kept.last() is some(last)
        and [points[stretch.from], points[to - 1]].all(
          point => (last.floor.height(point) - stretch.floor.height(point)).abs()
            <= @resolution.steadiness
        ) {
      continue
    }

    kept.push(Stretch { ..stretch, step })
    step = none
  }

  kept
}

// Returns the cause and the shift with which a floor follows the one before. A step's shift is
// measured from what was listed, so one that's found again has none.
fn Course.border(
  self,
  before: Listed,
  floor: Line,
  step: Step?,
  is_first: Bool,
  options: Options,
) -> (Cause, Int) fails Overflow {
  shift = segment.jump(
    before.floor,
    before.time,
    floor,
    before.floor.drift,
    step?.timed_by else :either,
    options.max_round_trip,
  )
  size = i128(shift).abs()
  if is_first and size <= @resolution.band() { return (:continued, 0) }
  if step is none {
    return (:drift_change, if size < @resolution.step { shift } else { 0 })
  }

  if step?.cause == :clock_jump and size > @resolution.step { return (:clock_jump, shift) }
  is_step = step?.cause != :drift_change and size >= max(@resolution.step, 1)
  (if is_step { :route_change } else { :drift_change }, shift)
}
