// Gathers what a direction shows in a stretch, for lead.stet to choose its floor by.

import ../line { Line, Overflow }
import ../plateau { step_sides }
import ./history { kept_windows }
import ./lead { View }
import ./track { Track }

// A proposed floor is judged by at least this many windows, if it lasts that long.
const outlook_windows = 6

// Returns what shows from the next point up to `to`. A floor that isn't known tells nothing.
pub fn of(track: Track, to: Size, other: Track) -> View fails Overflow {
  from track, other
  require track.now.at <= to <= track.direction.points.size
  proved require track.faces(other)

  (from, points) = (track.now.at, track.direction.points)
  end = max(
    to,
    min(track.next_border(), from + outlook_windows * min(track.options.window, points.size)),
  )
  ranks = track.direction.ranks[from..end]
  proposed = latest_line(track, to) else track.proposed()
  View {
    points: if track.now.is_known { points[from..to] } else { [] },
    floor: track.now.floor,
    proposed,
    has_bent: has_bent_onto(track, proposed),
    resolution: track.resolution,
    limit: track.direction.limit,
    usual_drift: track.now.usual_drift,
    has_leapt: track.now.taken is some(taken)
      and not taken.is_matched
      and i128(taken.shift).abs() > track.options.max_round_trip,
    is_alone: not other.now.is_known
      or (points.get(from) is some(point)
        and other.direction.points.last() is some(last)
        and history.is_long_after(point, last)),
    ahead: points[from..end],
    opposite: if other.now.is_known and ranks.size > 0 {
      other.direction.points[ranks[0]..ranks[ranks.size - 1]]
    } else {
      []
    },
  }
}

// A layout takes several windows to list a bend, by when a brief stretch has left it behind. So
// this returns the line of the window that ends such a stretch, if that's only bent a little from
// the floor.
fn latest_line(track: Track, to: Size) -> Line? fails Overflow {
  require track.now.at <= to <= track.direction.points.size

  points = track.direction.points[track.window_before(to)..to]
  if not track.now.is_known
      or points.size < track.options.window
      or points.size / 4 > track.options.window {
    return none
  }

  latest = points.last_items(track.options.window / 4)
  if 2 * track.resolution.count_on(track.proposed(), latest) > latest.size { return none }
  own = line.fit(points, track.direction.limit)
  if own.bends_gently_from(track.now.floor)
      and 2 * track.resolution.count_on(own, points) > points.size {
    own
  } else {
    none
  }
}

// Returns whether the points have kept to a line since they were last on the floor.
fn has_bent_onto(track: Track, line: Line) -> Bool {
  earlier = track.direction.points[..track.now.at].last_items(
    kept_windows * min(track.options.window, track.now.at)
  )
  last = earlier.find_last_where(point => track.resolution.is_on(track.now.floor, point))
    else return false
  since = earlier[last..]
  since.size > step_sides
    and line.bends_gently_from(track.now.floor)
    and track.resolution.is_on(line, since[0])
    and 2 * track.resolution.count_on(line, since) > since.size
}
