// Turns the floors that a direction has followed into the segments of one batch in a series.

import ../line { Line, Overflow, Point, narrow }
import ../options { Options }
import ../piece { Piece, Timer, end_of }
import ../plateau { Resolution }
import ../resets
import ../segment { Cause, Segment }

// A step that hasn't been listed yet. `cause` is what to call it if it isn't half of a reset. The
// two halves of a clock's step have the same `crossing`, which is the number of their event.
pub data Step { cause: Cause, timed_by: Timer = :either, crossing: Size? = none }

// The floor from point `from` on, and the step to it if there was one.
pub data Stretch { from: Size, floor: Line, step: Step? = none }

// The floor of the last segment that was listed, and the send time of its last point.
pub data Listed { floor: Line, time: Int }

// A direction's stretches, in order. Those from 0 began before the batch, or with it, and `floor`
// is from before them all.
pub data Course { floor: Line, stretches: List<Stretch>, listed: Listed?, resolution: Resolution }

// A direction's segments, and the index of the one that begins at each crossing.
pub data Listing { segments: List<Segment>, halves: Map<Size, Size> }

// The segments cover the probes, if any arrived, and none of the points is under its floor.
pub spec fn are_beneath(segments: [Segment], points: [Point], count: Int) -> Bool {
  segment.cover(segments, count)
    and (segments.size == 0) == (points.size == 0)
    and every each in segments { each.is_beneath(points) }
}

// Only the first is a start or carries a floor on, and it then has no shift.
pub spec fn begin_once(segments: [Segment]) -> Bool {
  every i, each in segments {
    if each.cause is :start | :continued { i == 0 and each.shift == 0 }
  }
}

spec fn differ_only_by_resets(a: [Segment], b: [Segment]) -> Bool {
  a.size == b.size and every i in 0..a.size {
    a[i].from == b[i].from
      and a[i].to == b[i].to
      and a[i].floor == b[i].floor
      and a[i].shift == b[i].shift
      and (a[i].cause == b[i].cause or a[i].cause is :clock_reset(_))
  }
}

// Returns both directions' segments, with each clock's step marked as a reset if it's listed in
// both and its shifts match.
pub fn paired(
  forward: Listing,
  backward: Listing,
  options: Options,
) -> (List<Segment>, List<Segment>) {
  proved require resets.has_no_resets(forward.segments, 0),
    resets.has_no_resets(backward.segments, 0)
  claim differ_only_by_resets(result.0, forward.segments)
  claim differ_only_by_resets(result.1, backward.segments)
  claim resets.are_paired(result.0, result.1, options.match_tolerance)
  claim resets.are_paired(result.1, result.0, options.match_tolerance)

  var ours = forward.segments, theirs = backward.segments
  for crossing, i in forward.halves {
    j = backward.halves.get(crossing) else continue
    if ours.get(i) is some(our_half)
        and theirs.get(j) is some(their_half)
        and our_half.cause is not :clock_reset(_)
        and their_half.cause is not :clock_reset(_)
        and resets.are_mirrored(our_half, their_half, options) {
      (ours[i].cause, theirs[j].cause) = (:clock_reset(j), :clock_reset(i))
    }
  }

  (ours, theirs)
}

// Returns segments that cover all `count` probes of a batch, of which these points arrived.
pub fn Course.listing(self, points: [Point], count: Size, options: Options) -> Listing
    fails Overflow {
  proved require segment.are_in_order(points, count)
  claim if succeeds { are_beneath(result.segments, points, count) }
  claim if succeeds and points.size > 0 { points[0].index < result.segments[0].to }
  claim if succeeds {
    resets.has_no_resets(result.segments, 0) and begin_once(result.segments)
  }

  claim if succeeds {
    every each in result.segments { each.floor.drift.abs() <= options.drift_limit() }
  }

  (stretches, limit) = (@distinct(points), options.drift_limit())
  pieces =
    stretches.map(each => Piece { from: each.from, drift: each.floor.drift.clamp(-limit, limit) })

  // Each of these touches its lowest point, so a carried floor can only be lower.
  highest = segment.of_pieces(points, count, pieces, @resolution, options.max_round_trip)
  var segments = List<Segment>(), before = @listed, halves = Map<Size, Size>()
  for i, stretch in stretches {
    invariant segments.size == i and (i == 0 or before is not none)
    invariant every k, each in segments {
      each.from == highest[k].from
        and each.to == highest[k].to
        and each.floor.drift == highest[k].floor.drift
        and each.is_beneath(points)
    }

    touching = highest[i].floor
    floor = Line { ..touching, delay: narrow(min(touching.delay, stretch.floor.at(touching.time))) }
    (cause, shift) = if before is some(listed) {
      @border(listed, floor, stretch.step, i == 0, options)
    } else {
      (Cause.start, 0)
    }

    segments.push(Segment { ..highest[i], floor, cause, shift })
    if stretch.step?.crossing is some(crossing) { halves[crossing] = i }
    before = Listed { floor, time: points[end_of(pieces, i, points.size) - 1].time }
  }

  Listing { segments, halves }
}

// Returns the stretches that have some of the points, less those that keep to the floor before.
fn Course.distinct(self, points: [Point]) -> List<Stretch> {
  claim (result.size == 0) == (points.size == 0) and (result.size == 0 or result[0].from == 0)
  claim go_up(result, points.size)

  if points.is_empty() { return [] }
  var kept: List<Stretch> = [Stretch { from: 0, floor: @floor }]
  for i, stretch in @stretches {
    if stretch.from >= points.size { break }
    (last, to) =
      (kept[kept.size - 1], min(@stretches.get(i + 1)?.from else points.size, points.size))
    if stretch.from <= last.from {
      step = if last.step?.crossing is none or stretch.step?.crossing is not none {
        stretch.step
      } else {
        none
      }

      kept[kept.size - 1] = Stretch {
        from: last.from,
        floor: stretch.floor,
        step: step else last.step,
      }
    } else if stretch.step is not none
        or (stretch.from < to
          and not @keeps_to(last.floor, stretch.floor, points[stretch.from..to])) {
      kept.push(stretch)
    }
  }

  kept
}

spec fn go_up(stretches: [Stretch], count: Int) -> Bool {
  every i in 0..stretches.size {
    stretches[i].from < count and every j in 0..i { stretches[j].from < stretches[i].from }
  }
}

fn Course.keeps_to(self, before: Line, floor: Line, points: [Point]) -> Bool {
  require points.size > 0

  [points[0], points[points.size - 1]].all(
    point => (before.height(point) - floor.height(point)).abs() <= @resolution.steadiness
  )
}

// Returns the cause and the shift with which a floor follows the one before. A step's shift is
// measured from what was listed, so one that's found again has none.
fn Course.border(
  self,
  before: Listed,
  floor: Line,
  step: Step?,
  is_first: Bool,
  options: Options,
) -> (Cause, Int) fails Overflow {
  claim if succeeds { result.0 is not :start | :clock_reset(_) }
  claim if succeeds and result.0 is :continued { is_first and result.1 == 0 }

  shift = segment.jump(
    before.floor,
    before.time,
    floor,
    before.floor.drift,
    step?.timed_by else :either,
    options.max_round_trip,
  )
  size = i128(shift).abs()
  if is_first and size <= @resolution.band() { return (:continued, 0) }
  if step is none {
    return (:drift_change, if size < @resolution.step { shift } else { 0 })
  }

  if step?.cause == :clock_jump and size > @resolution.step { return (:clock_jump, shift) }
  is_step = step?.cause != :drift_change and size >= max(@resolution.step, 1)
  (if is_step { :route_change } else { :drift_change }, shift)
}
