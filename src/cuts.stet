// Splits pieces at steps that weren't known when their floors were fitted.

import ./line { Drift, DriftLimit, Line, Point, Wide }
import ./piece { Piece, end_of, keep_to, share_out }

// A drift is judged by the lowest point in this many, since the rest may all be queued.
const points_per_low = 16

// A step at point `at`. It may have tilted the line that was fitted across it, so it comes with
// another drift to try on each side.
pub data Cut { at: Size, drift_before: Drift, drift_after: Drift }

pub spec fn are_within(cuts: [Cut], limit: Int) -> Bool {
  every cut in cuts { max(cut.drift_before.abs(), cut.drift_after.abs()) <= limit }
}

// Returns the pieces with one that begins at each cut, whether or not one already did.
pub fn made(
  pieces: [Piece],
  points: [Point],
  take cuts: List<Cut>,
  limit: DriftLimit,
) -> List<Piece> {
  proved require share_out(pieces, points.size), keep_to(pieces, limit), are_within(cuts, limit)
  claim share_out(result, points.size) and keep_to(result, limit)

  cuts.sort_by(cut => cut.at)
  var parts = split(pieces, points.size, cuts, limit)
  for i in 0..parts.size {
    (from, to) = (parts[i].from, end_of(parts, i, points.size))
    if cut_at(cuts, from) is some(cut) {
      parts[i].drift = better_drift(points[from..to], parts[i].drift, cut.drift_after)
    }

    if cut_at(cuts, to) is some(cut) {
      parts[i].drift = better_drift(points[from..to], parts[i].drift, cut.drift_before)
    }
  }

  parts
}

fn split(pieces: [Piece], count: Size, cuts: [Cut], limit: DriftLimit) -> List<Piece> {
  proved require share_out(pieces, count), keep_to(pieces, limit)
  claim share_out(result, count) and keep_to(result, limit)

  var parts = List<Piece>()
  for i, whole in pieces {
    invariant share_out(parts, if i < pieces.size { pieces[i].from } else { count })

    parts.push(whole)
    end = end_of(pieces, i, count)
    for cut in cuts[cuts.partition_point(each => each.at <= whole.from)..] {
      invariant parts.size > 0 and share_out(parts, end)

      if cut.at >= end { break }
      if cut.at > parts[parts.size - 1].from {
        parts.push(Piece { from: cut.at, drift: whole.drift, is_clocks: true })
      }
    }
  }

  parts
}

fn cut_at(cuts: [Cut], at: Size) -> Cut? {
  cut = try cuts.get(cuts.partition_point(each => each.at < at))
  if cut.at == at { cut } else { none }
}

fn better_drift(points: [Point], current: Drift, offered: Drift) -> Drift {
  require points.size > 0
  claim result == current or result == offered

  if low_spread(points, offered) < low_spread(points, current) { offered } else { current }
}

// Returns how far the lowest of the points spread above a floor with this drift.
fn low_spread(points: [Point], drift: Drift) -> i128 {
  require points.size > 0

  level = Line { time: points[0].time, delay: 0, drift }
  var heights: List<Wide> = points.map(point => level.height(point))
  heights.sort()
  heights[(heights.size - 1).ceil_div(points_per_low)] - heights[0]
}
