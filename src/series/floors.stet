// Changes a direction's floor between its steps. It's set for each stretch, becomes known once it
// has shown for long enough, and is given up if it lapses.

import ../line { Line, Overflow, drift_between }
import ./lapse { Lapse }
import ./lead
import ./rises { Rises }
import ./track { Track }

// Gives a track this floor from the next point on, or else the layout's if its own isn't known.
pub fn set(edit track: Track, floor: Line) {
  // A slew's corners can leave a floor a little low.
  if track.now.is_known and not floor.bends_gently_from(track.now.floor) {
    step = F64(track.resolution.step)
    track.now.rises.add(step, step, false, track.resolution)
  }

  track.now.floor = if track.now.is_known { floor } else { track.proposed() }
  if not track.now.is_known
      or floor.bends_gently_from(Line { ..floor, drift: track.now.usual_drift }) {
    track.now.usual_drift = track.now.floor.drift
  }
}

// A forced floor is only a bound, until the other direction's shows in the points up to `to`.
pub fn set_bound(edit track: Track, is_forced: Bool, other: Track, to: Size) {
  require other.now.at <= to <= other.direction.points.size

  points = other.direction.points[other.now.at..to]
  track.now.is_bound = is_forced
    or (track.now.is_bound
      and (points.is_empty() or not lead.shows(other.now.floor, points, track.resolution)))
}

// A floor becomes known once it has a window of points, and drifts as the other direction's says.
// With no floor to compare it with, it has to show by itself.
pub fn learn(edit track: Track, to: Size, opposite: Line?) {
  require track.now.at <= to <= track.direction.points.size

  points = track.direction.points[track.window_before(to)..to]
  if track.now.is_known or points.size < track.options.window { return }
  track.now.is_known = if opposite is some(other) {
    (first, last) = (points[0].time, points[points.size - 1].time)
    ours = drift_between(track.now.floor.drift, first, last)
    (ours + drift_between(other.drift, first, last)).abs() <= track.resolution.steadiness
  } else {
    lead.shows(track.now.floor, points, track.resolution)
  }

  track.bookmark.has_news = track.bookmark.has_news or track.now.is_known
}

// Returns the point by which the floor will have lapsed, if that's before point `to`.
pub fn lapse_before(track: Track, to: Size) -> Size? {
  require track.now.at <= to <= track.direction.points.size
  claim if result is some(at) { track.now.at < at < to }

  if to == track.now.at { return none }
  var ahead = track.now.lapse
  at = ahead.pass(
    track.direction.points, track.now.at, to, track.now.floor, track.resolution, track.options,
  )
  if at < to { at } else { none }
}

// If the floor has lapsed, this raises it to the level that held. That's no step.
pub fn give_up_if_lapsed(edit track: Track) fails Overflow {
  claim track.stands_as(old track)

  rise = track.now.lapse.rise() else return
  track.now.floor = track.now.floor.raised(rise)
  (track.now.lapse, track.now.rises, track.bookmark.has_news) = (Lapse {}, Rises {}, true)
}
