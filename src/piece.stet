// Shares out the points that lie between plateaus, so that every point belongs to one floor.

import ./ceilings { are_cuts, broken_by }
import ./line { Drift, Line, Overflow, Point, are_ordinary }
import ./plateau { Plateau, Resolution, Survey }

// A queue is smooth if it has at least this many points for each jump.
const points_per_jump = 16

// One point in this many may be above its ceiling because a step was misplaced, and not by a wrong
// drift.
const points_per_stray = 16

// Any more points than this between two plateaus are congestion, and not what a corner left over.
const most_beside_corner = 12

// Which clock times the gap between two probes. By default, that's judged from those probes alone.
pub type Timer = either | sender | receiver

// A run of points that starts at `from`, and ends where the next piece starts. Its drift is that
// of the plateau that it holds, or of one beside it. `is_bend` says that it's known to begin with
// no step, `is_clocks` that its step is known to be a clock's, and `timed_by` is for the gap before
// it.
pub data Piece {
  from: Size,
  drift: Drift,
  is_bend: Bool = false,
  is_clocks: Bool = false,
  timed_by: Timer = :either,
}

// Each piece starts after the one before, at a point from `first` up to `end`.
spec fn start_in(pieces: [Piece], first: Int, end: Int) -> Bool {
  every i in 0..pieces.size {
    first <= pieces[i].from < end and every j in 0..i { pieces[j].from < pieces[i].from }
  }
}

// Every point is in one piece, and every piece has a point.
pub spec fn share_out(pieces: [Piece], count: Int) -> Bool {
  start_in(pieces, 0, count) and if pieces.size == 0 { count == 0 } else { pieces[0].from == 0 }
}

pub spec fn keep_to(pieces: [Piece], limit: Int) -> Bool {
  every piece in pieces { piece.drift.abs() <= limit }
}

// Returns the point after the last one in the piece with this index.
pub fn end_of(pieces: [Piece], index: Size, count: Size) -> Size {
  if index + 1 < pieces.size { pieces[index + 1].from } else { count }
}

// A piece starts at each leap, and no floor reaches across one.
pub fn divide(survey: Survey, leaps: [Size] = []) -> List<Piece> fails Overflow {
  proved require are_cuts(leaps, survey.points.size)
  claim if succeeds { keep_to(result, survey.limit) }
  claim if are_ordinary(survey.points, survey.limit) { succeeds }
  claim if succeeds { share_out(result, survey.points.size) }

  if survey.points.is_empty() { return [] }

  var pieces = List<Piece>(), from: Size = 0
  for leap in leaps {
    pieces.extend(pieces_in(survey, from, leap))
    from = leap
  }

  pieces.extend(pieces_in(survey, from, survey.points.size))
  pieces
}

// Returns the pieces for the points from `from` up to `to`.
fn pieces_in(survey: Survey, from: Size, to: Size) -> List<Piece> fails Overflow {
  require from < to <= survey.points.size
  claim if succeeds { keep_to(result, survey.limit) }
  claim if are_ordinary(survey.points, survey.limit) { succeeds }
  claim if succeeds {
    start_in(result, from, to) and result.size > 0 and result[0].from == from
  }

  (points, resolution) = (survey.points, survey.resolution)
  plateaus = survey.plateaus_in(from, to)
  [first, ..] = plateaus else return [Piece { from, drift: survey.drift_near(from, to) }]

  // Queueing can't put a point under a floor, so a dip is a piece however brief it is.
  var pieces: List<Piece> = [Piece { from, drift: first.floor.drift }]
  start = reach_back(points, first, from, resolution)
  if start > from {
    is_bend = from > 0 and first.is_traced and start - from <= most_beside_corner
    pieces.push(Piece { from: start, drift: first.floor.drift, is_bend })
  }

  for i in 1..plateaus.size {
    invariant start_in(pieces, from, plateaus[i - 1].from + 1)

    pieces.extend(pieces_between(points, plateaus[i - 1], plateaus[i], resolution))
  }

  last = plateaus[plateaus.size - 1]
  end = reach_forward(points, last, to, resolution)
  if end < to {
    is_bend = to < points.size and last.is_traced and to - end <= most_beside_corner
    pieces.push(Piece { from: end, drift: last.floor.drift, is_bend })
  }

  pieces
}

// A plateau's drift may be too rough to carry across a piece that's much longer, and would then
// invent queueing. Where the ceilings show that, this takes the drift from the whole piece instead.
pub fn refit(edit pieces: List<Piece>, survey: Survey, ceilings: [F64]) fails Overflow {
  require ceilings.size == survey.points.size
  proved require share_out(pieces, survey.points.size), keep_to(pieces, survey.limit)
  claim share_out(pieces, survey.points.size) and keep_to(pieces, survey.limit)
  claim if are_ordinary(survey.points, survey.limit) { succeeds }

  band = survey.resolution.band()
  for i in 0..pieces.size {
    (from, to) = (pieces[i].from, end_of(pieces, i, survey.points.size))
    (points, most) = (survey.points[from..to], ceilings[from..to])
    broken = broken_by(line.beneath(points, pieces[i].drift), points, most, band)
    if broken * points_per_stray <= points.size { continue }
    floor = line.fit(points, survey.limit)
    if 2 * broken_by(floor, points, most, band) < broken { pieces[i].drift = floor.drift }
  }
}

// Returns the right plateau's piece, after one for any dip that's under both floors.
fn pieces_between(
  points: [Point],
  left: Plateau,
  right: Plateau,
  resolution: Resolution,
) -> List<Piece> {
  require 0 < left.to <= right.from < points.size
  claim keep_to(result, max(left.floor.drift.abs(), right.floor.drift.abs()))
  claim start_in(result, left.to, right.from + 1)

  left_end = reach_forward(points, left, right.from, resolution)
  right_start = reach_back(points, right, left.to, resolution)
  if left_end < right_start {
    return [
      Piece { from: left_end, drift: left.floor.drift },
      Piece { from: right_start, drift: right.floor.drift },
    ]
  }

  // A slew's corner can leave a few points beside a step off their floor's line. If they're under
  // the high floor, the low one would give them the whole step as queueing.
  is_slewed = left.is_traced or right.is_traced
  if is_slewed and right.from - left.to <= most_beside_corner {
    nearest = left.to + best_cut(points[left.to..right.from], left.floor, right.floor)
    if nearest > left_end {
      return [
        Piece { from: left_end, drift: right.floor.drift, is_bend: true },
        Piece { from: nearest, drift: right.floor.drift },
      ]
    }

    if nearest < right_start {
      return [
        Piece { from: nearest, drift: left.floor.drift },
        Piece { from: right_start, drift: right.floor.drift, is_bend: true },
      ]
    }
  }

  from = if plain_step(points[right_start - 1..left_end + 1], left.floor, right.floor) is some(at) {
    right_start - 1 + at
  } else {
    right_start + best_cut(points[right_start..left_end], left.floor, right.floor)
  }

  is_bend =
    right.is_bend or (is_slewed and cross(left.floor, right.floor, points[from - 1], points[from]))
  [Piece { from, drift: right.floor.drift, is_bend }]
}

// Returns whether two floors meet between two probes, so that it takes no step to get from one to
// the other.
fn cross(left: Line, right: Line, earlier: Point, later: Point) -> Bool {
  earlier.time <= later.time
    and (left.at(earlier.time) <= right.at(earlier.time))
      != (left.at(later.time) <= right.at(later.time))
}

// Returns how far the plateau can extend toward `limit` before a point is under its floor.
fn reach_forward(points: [Point], plateau: Plateau, limit: Size, resolution: Resolution) -> Size {
  require plateau.to <= limit <= points.size
  claim plateau.to <= result <= limit

  under = points[plateau.to..limit].find_where(point => resolution.is_under(plateau.floor, point))
  if under is some(i) { plateau.to + i } else { limit }
}

fn reach_back(points: [Point], plateau: Plateau, limit: Size, resolution: Resolution) -> Size {
  require limit <= plateau.from <= points.size
  claim limit <= result <= plateau.from

  under =
    points[limit..plateau.from].find_last_where(point => resolution.is_under(plateau.floor, point))
  if under is some(i) { limit + i + 1 } else { limit }
}

// A queue that fills or drains smoothly doesn't hide a step. Returns where it is, if the points
// seldom jump, and just once by about the distance between the floors.
fn plain_step(points: [Point], left: Line, right: Line) -> Size? {
  claim if result is some(at) { 0 < at < points.size }

  var jumps = 0, matches = List<Size>()
  for i in 1..points.size {
    distance = left.height(points[i]) - right.height(points[i])
    change = left.height(points[i]) - left.height(points[i - 1])
    if 2 * change.abs() >= distance.abs() { jumps += 1 }
    if 2 * (change - distance).abs() < distance.abs() { matches.push(i) }
  }

  if matches.size == 1 and jumps * points_per_jump <= points.size { matches[0] } else { none }
}

// Returns how many of the points to give to the left floor, so that the least is left to explain.
fn best_cut(points: [Point], left: Line, right: Line) -> Size {
  claim result <= points.size

  var best: Size = 0, least: i128 = 0, cost: i128 = 0
  for i, point in points {
    invariant cost.abs() <= i * (1 << 70)

    cost += left.height(point).abs() - right.height(point).abs()
    if cost < least { (best, least) = (i + 1, cost) }
  }

  best
}
