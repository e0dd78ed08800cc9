// Remembers the jumps in a queue that may have been a route's.
//
// A queue can hide a longer route until long after its points have been dropped. When it empties,
// it then holds at the height of that jump. One that only built gradually is kept, wherever it
// holds.

import ../halves
import ../line { Line, Point, difference }
import ../plateau { Resolution, step_sides }

// Only this many of the lowest ranges are kept.
const most_ranges = 16

// A queue's slope carries across a gap that's up to this many times as long as the one beside it.
const longest_gap = 8.0

// A jump is plain if it stands out from those around it, or leaves the floor.
pub data Range { least: F64, most: F64, is_plain: Bool }

pub data Rises {
  // The heights above the floor that a route may account for, in order.
  ranges: List<Range> = [],

  // The heights of the last two points that were passed.
  earlier: F64 = 0.0,
  last: F64 = 0.0,

  // A height at which the queue has stood, so that no later jump is needed to account for it.
  stood: F64? = none,
}

// Returns whether a jump accounts for a level at this height. A queue that wanders makes jumps of
// every size, and can hold for a window by chance, so unless the level lasts, the jump has to be
// plain.
pub fn Rises.explain(self, height: F64, is_lasting: Bool, resolution: Resolution) -> Bool {
  if @stood is some(level) and (level - height).abs() <= F64(resolution.band()) { return false }
  @ranges.any(range => range.least <= height <= range.most and (range.is_plain or is_lasting))
}

// Returns whether a jump may have raised the floor by this much or more.
pub fn Rises.reach(self, height: F64) -> Bool { @ranges.any(range => range.most >= height) }

// Takes in the points from `from` up to `to`.
pub fn Rises.pass(
  edit self,
  points: [Point],
  from: Size,
  to: Size,
  floor: Line,
  resolution: Resolution,
) {
  require to <= points.size

  (band, step) = (F64(resolution.band()), F64(resolution.step))
  for at in from..to {
    height = F64(floor.height(points[at]))
    if height - @last > band { @note_jump(points, at, floor, resolution) }

    // No floor is above a later point.
    if @ranges.any(range => range.most > height + step) {
      for edit range in @ranges { range.most = min(range.most, height + step) }
      @ranges.retain(range => range.least < range.most and range.most > step + band)
    }

    if @stood is some(level) and height < level - step { @stood = none }
    (@earlier, @last) = (@last, height)
  }
}

fn Rises.note_jump(edit self, points: [Point], at: Size, floor: Line, resolution: Resolution) {
  require at < points.size

  after = points[at..].first_items(step_sides)
  heights = after.map(point => F64(floor.height(point)))
  (rise, reached) = (heights[0] - @last, F64(floor.clearance(after)))

  // A queue that's filling rises about as fast before this point, or after it.
  before = (@last - @earlier) * gap_ratio(points, at, at - 1)
  next = if heights is [first, second, third] {
    min(
      (second - first) * gap_ratio(points, at, at + 1),
      (third - second) * gap_ratio(points, at, at + 2),
    )
  } else {
    0.0
  }

  slope = max(max(before, next), 0.0)
  if 2.0 * slope > rise and slope < 4.0 * rise { return }

  // A jump that's soon undone is a brief wait, unless it's undone by the queue's emptying.
  (band, is_emptied) = (F64(resolution.band()), reached < @last - F64(resolution.step))
  jump = if is_emptied { rise } else { reached - @last }
  if jump <= band { return }
  is_plain = halves.plain_jump(points, at, floor) is not none
  if is_emptied and not is_plain { return }
  doubt = jump / if is_plain { 8.0 } else { 2.0 }
  @add(jump - max(min(slope, jump / 2.0), doubt), jump + doubt, is_plain, resolution)

  // A level that's at least half due to a jump was reached at once.
  if 2.0 * @last <= reached {
    @add(2.0 * @last, reached, is_plain or @last <= band, resolution)
  }
}

// Returns the gap before point `at`, as a multiple of the gap before another, if that's over 1.
fn gap_ratio(points: [Point], at: Size, other: Int) -> F64 {
  if not (0 < at < points.size and 0 < other < points.size) { return 1.0 }
  own = difference(points[at - 1].time, points[at].time)
  beside = difference(points[other - 1].time, points[other].time)
  if beside > 0.0 { (own / beside).clamp(1.0, longest_gap) } else { 1.0 }
}

// Notes that a route may have risen by these amounts, give or take a step.
pub fn Rises.add(edit self, least: F64, most: F64, is_plain: Bool, resolution: Resolution) {
  var joined = Range {
    least: least - F64(resolution.step),
    most: most + F64(resolution.step),
    is_plain,
  }

  var apart = List<Range>()
  for range in @ranges {
    if range.is_plain != is_plain or range.most < joined.least or range.least > joined.most {
      apart.push(range)
    } else {
      joined = Range {
        least: min(range.least, joined.least),
        most: max(range.most, joined.most),
        is_plain,
      }
    }
  }

  apart.push(joined)
  apart.sort_by(range => range.least)
  apart.truncate(most_ranges)
  @ranges = apart
}
