// Finds the half of a clock reset that a plateau has reached across.
//
// If congestion is long and the floors on either side of it are short, one tilted line fits both,
// and the step between them passes for drift. The other direction has the true drift.

import ./direction { Direction }
import ./jumps
import ./line { Line, Overflow, Point, beneath }
import ./options { Options }
import ./piece { Piece, end_of, keep_to, share_out }
import ./plateau { Resolution }

// Any line beneath congestion touches a point, but only a floor has this many on it in a row.
const in_a_row = 8

// This many of our points on each side of their step may really be on the other.
const margin = 4

// Splits each of our pieces whose floor is hidden at just one of their steps, if with their drift
// it mirrors that step.
pub fn add_hidden_resets(edit ours: Direction, theirs: Direction, options: Options) fails Overflow {
  proved require ours.faces(theirs), ours.limit == theirs.limit
  claim if ours.is_ordinary() { succeeds }
  claim ours.has_probes_of(old ours)

  if theirs.segments.all(segment => segment.cause is not :route_change) { return }

  resolution = ours.resolution.finer(theirs.resolution)
  ranks = theirs.ranks

  var pieces = List<Piece>(), next = 1
  for i, piece in ours.pieces {
    invariant next > 0 and keep_to(pieces, ours.limit)
    invariant share_out(
      pieces,
      if i < ours.pieces.size { ours.pieces[i].from } else { ours.points.size },
    )

    pieces.push(piece)
    end = end_of(ours.pieces, i, ours.points.size)

    // The index of each step of theirs, and how many of our points came before it.
    var hidden = List<(Int, Size)>()
    while next < theirs.pieces.size and ranks[theirs.pieces[next].from] < end {
      invariant every each in hidden {
        0 < each.0 < theirs.pieces.size and piece.from + margin < each.1 < end - margin
      }

      at = ranks[theirs.pieces[next].from]
      is_step = theirs.segments[next].cause is :route_change
      if is_step
          and piece.from + margin < at < end - margin
          and is_hidden(ours.segments[i].floor, ours.points[at - margin..at + margin], resolution) {
        hidden.push((next, at))
      }

      next += 1
    }

    [(j, at)] = hidden else continue
    (before, after) = (ours.points[piece.from..at - margin], ours.points[at + margin..end])
    old_floor = beneath(before, -theirs.pieces[j - 1].drift)
    new_floor = beneath(after, -theirs.pieces[j].drift)
    shift = new_floor.delay - old_floor.at(new_floor.time)
    if (shift + theirs.segments[j].shift).abs() <= options.match_tolerance
        and is_shown(old_floor, before, resolution)
        and is_shown(new_floor, after, resolution)
        and jumps.allow_step(ours.points, at, shift, old_floor) {
      pieces[pieces.size - 1].drift = old_floor.drift
      cut = middle_cut(ours.points[at - margin..at + margin], old_floor, new_floor)
      pieces.push(Piece { from: at - margin + cut, drift: new_floor.drift })
    }
  }

  ours.set_pieces(pieces)
}

// Returns how many of the points to give to the old floor. That's half of them, or as near to half
// as leaves none under its floor.
fn middle_cut(points: [Point], old_floor: Line, new_floor: Line) -> Size {
  require points.size == 2 * margin
  claim result <= points.size

  (early, late) = (points[..margin], points[margin..])
  if early.find_where(point => old_floor.height(point) < 0) is some(i) { return i }
  if late.find_last_where(point => new_floor.height(point) < 0) is some(i) {
    margin + i + 1
  } else {
    margin
  }
}

fn is_hidden(floor: Line, points: [Point], resolution: Resolution) -> Bool {
  2 * points.count(point => resolution.is_on(floor, point)) < points.size
}

fn is_shown(floor: Line, points: [Point], resolution: Resolution) -> Bool {
  var row = 0
  for point in points {
    row = if resolution.is_on(floor, point) { row + 1 } else { 0 }
    if row == in_a_row { return true }
  }

  false
}
