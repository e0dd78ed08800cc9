// Finds the steps that one direction takes by itself, measured from its carried floor.

import ../line { Line, Overflow, Point, Wide }
import ../options { window_parts }
import ../plateau { convincing_windows, step_sides }
import ../queues { largest_jump }
import ./course { Step }
import ./lead
import ./steps
import ./track { Track }

// The floor moves by `shift` at point `at`. If it falls out of a queue, it may have further to go.
pub data Move {
  at: Size,
  shift: Wide,
  step: Step,
  is_partial: Bool = false,
  ends_dip: Bool = false,
}

// Returns the layout's step at the next point, unless that has been taken.
pub fn listed(track: Track) -> Move? {
  index = try steps.untaken_border(track)
  (segment, piece) = (track.direction.segments[index], track.direction.pieces[index])
  if i128(segment.shift).abs() <= track.resolution.band() { return none }
  Move {
    at: piece.from,
    shift: segment.shift,
    step: Step { cause: segment.cause, timed_by: piece.timed_by },
  }
}

// Returns the half of a step that the other direction took while we had no points to show it, if
// the next ones do. They may be queued, so their own level wouldn't give its size.
pub fn owed(track: Track, other: Track) -> Move? fails Overflow {
  (shift, points) = (try track.now.owed, track.rest().first_items(track.options.window))
  first = try points.first()
  (old_floor, new_floor) = (track.now.floor, steps.floor_after(track, shift, :either))
  (band, least) = (track.resolution.band(), new_floor.clearance(points))
  if least < -band - i128(shift).abs() / 64
      or (shift < 0 and not track.resolution.is_under(old_floor, first)) {
    return none
  }

  // If the step came before our last point, there's no telling by which clock to read the old
  // floor.
  is_late = shift > track.options.max_round_trip and 2.0 * track.now.rises.last > F64(shift)
  is_rough = is_late or other.now.taken?.is_partial == true
  Move {
    at: track.now.at,
    shift: new_floor.at(first.time) - old_floor.at(first.time) + if is_rough { least } else { 0 },
    step: Step { cause: :route_change },
    is_partial: true,
  }
}

// The layout's path may seem too noisy for a step that the carried floor shows.
fn step_of(found: Move?) -> Step {
  if found is some(move) and move.step.cause != :drift_change {
    move.step
  } else {
    Step { cause: :route_change }
  }
}

// Returns a rise in the rest of the layout's segment, to a level that holds and was reached by a
// jump.
pub fn rise(edit track: Track) -> Move? fails Overflow {
  listed_rise(track) else hidden_rise(edit track)
}

// Returns how far the layout's floor is above the carried one, if it's clearly so, and about
// parallel.
fn proposed_gap(track: Track) -> Wide? {
  (first, level) = (try track.rest().first(), track.proposed())
  gap = level.at(first.time) - track.now.floor.at(first.time)
  if gap > track.resolution.band() and level.bends_gently_from(track.now.floor) {
    gap
  } else {
    none
  }
}

fn listed_rise(track: Track) -> Move? {
  (found, gap, level, points) =
    (try listed(track), try proposed_gap(track), track.proposed(), track.rest())
  is_floor = hold_end(track, points, level, 1) is not none
    or (points.size / 2 >= track.options.window and lead.shows(level, points, track.resolution))
  if found.shift < 0 or not (is_floor and is_reached_at_once(track, level, gap)) { return none }
  Move { at: found.at, shift: gap - standing_before(track, gap), step: step_of(found) }
}

// Returns a rise that the layout doesn't have, at the jump that accounts for it if that's still to
// be passed. If none does, the level is a queue that stands there.
fn hidden_rise(edit track: Track) -> Move? fails Overflow {
  (at, floor, resolution) = (track.now.at, track.now.floor, track.resolution)
  (start, end) = (track.window_before(track.next_border()), track.next_border())
  lately = track.direction.points[start..end]
  from =
    start + (lately.find_last_where(point => floor.height(point) <= resolution.band()) else -1) + 1
  points = track.direction.points[from..end]
  if points.size < track.options.window { return none }
  level = if from == start and proposed_gap(track) is not none {
    track.proposed()
  } else {
    line.beneath(points, floor.drift)
  }

  gap = level.at(points[0].time) - floor.at(points[0].time)

  // On a busy link no window holds, but a queue that keeps emptying leaves many points on its
  // floor.
  is_touched = points.size / convincing_windows >= track.options.window
    and window_parts * points.count(point => level.height(point) <= resolution.steadiness)
      >= points.size
  held = hold_end(track, points, level, 1)
    else if is_touched { track.options.window } else { return none }
  is_lasting = is_touched or hold_end(track, points, level, convincing_windows) is not none

  var rises = copy track.now.rises
  (first, last) = (max(from, at), max(from + held, at + 1))
  rises.pass(track.direction.points, at, first, floor, resolution)
  var since = first
  for next in first..last {
    rises.pass(track.direction.points, next, next + 1, floor, resolution)
    if not rises.explain(F64(gap), is_lasting, resolution) { since = next + 1 }
  }

  if since == last {
    if is_lasting { track.now.rises.stood = F64(gap) }
    return none
  }

  // A clock's step that queues hid both ways was only roughly measured.
  is_same_step = track.now.taken is some(taken) and taken.is_partial and taken.is_matched
  Move {
    at: since,
    shift: gap,
    step: if is_same_step { Step { cause: :drift_change } } else { step_of(listed(track)) },
    is_partial: gap > track.options.max_round_trip,
  }
}

// Returns where the points have first held at a level for this many windows. In a window that
// holds, every part comes down to it.
fn hold_end(track: Track, points: [Point], level: Line, windows: Size) -> Size? {
  part = track.options.window / window_parts
  var steady = 0
  for i in 0..points.size / part {
    is_low = level.clearance(points[i * part..(i + 1) * part]) <= track.resolution.steadiness
    steady = if is_low { steady + 1 } else { 0 }
    if steady / window_parts >= windows { return (i + 1) * part }
  }

  none
}

// Returns whether half of a rise comes within a few points, on the way from the next one to a
// level.
fn is_reached_at_once(track: Track, level: Line, gap: i128) -> Bool {
  at = track.now.at
  reached = track.rest().find_where(point => track.resolution.is_on(level, point)) else return false
  2 * largest_jump(
    track.direction.points,
    max(at - step_sides, 0),
    at + reached + 1,
    track.now.floor,
  ) >= gap
}

// Returns the depth of any queue that was standing before a rise, since it's still there.
fn standing_before(track: Track, gap: Wide) -> Wide {
  claim result == 0 or 0 < result < gap

  index = steps.untaken_border(track) else return 0
  (before, floor) = (
    track.direction.points_in(index - 1).last_items(track.options.window),
    track.direction.segments[index - 1].floor,
  )
  last = before.last() else return 0
  depth = floor.at(last.time) - track.now.floor.at(last.time)
  is_standing = 2 * track.resolution.count_on(floor, before) > before.size
  if is_standing and track.resolution.band() < depth and 2 * depth < gap { depth } else { 0 }
}

// Returns a fall at a point before `to`, if the points go under the floor at once. The lowest
// before `end` gives its size. A gradual fall is a slew, or the draining of a queue that was taken
// for the floor.
//
// If a queue empties to under its floor, that's only a step if the clocks are known not to have
// moved.
pub fn fall(track: Track, to: Size, end: Size, are_clocks_known: Bool) -> Move? {
  require to <= track.direction.points.size
  claim if result is some(move) { track.now.at <= move.at < to }

  (points, floor, resolution) = (track.direction.points, track.now.floor, track.resolution)
  if not track.now.is_known or to <= track.now.at { return none }
  under = track.now.at
    + try points[track.now.at..to].find_where(point => resolution.is_under(floor, point))
  gap = track.proposed().at(points[under].time) - floor.at(points[under].time)
  shift = max(gap, floor.clearance(points[under..max(min(end, track.next_border()), to)]))

  // The layout may have seen a queue jump earlier.
  found = listed(track)
  is_listed = (found?.shift else 0) < 0 and steps.is_sudden(track, track.now.at, shift, floor)
  at = if is_listed { track.now.at } else { under }
  if shift >= -resolution.band() or not steps.is_sudden(track, at, shift, floor) { return none }

  before = points[..at].last_items(track.options.window / 4)
  is_partial = 2 * resolution.count_on(floor, before) < before.size
  if (is_partial or track.now.is_bound) and not are_clocks_known { return none }

  // The last step may have been measured by points that were queued.
  if track.now.taken is some(taken) and (is_partial or not is_listed) {
    if (taken.is_partial and i128(taken.shift).abs() >= resolution.step)
        or i128(at) - taken.at <= track.options.window {
      return none
    }
  }

  Move { at, shift, step: step_of(if is_listed { found } else { none }), is_partial }
}

// Returns a fall that's too large for a route, at a point before `to`. That needs no level to hold,
// so it's found even if another step is close by.
pub fn plunge(track: Track, to: Size) -> Move? {
  require to <= track.direction.points.size
  claim if result is some(move) { track.now.at <= move.at < to }

  (points, floor, met) = (track.direction.points, track.now.floor, try track.now.met)

  // If the last step was measured in a queue, this may be that queue's emptying.
  is_in_doubt = track.now.taken?.is_partial == true and met.queued > track.resolution.band()
  if to <= track.now.at or is_in_doubt { return none }
  at = track.now.at
    + try points[track.now.at..to].find_where(point => track.resolution.is_under(floor, point))
  shift = floor.height(points[at])
  if shift >= -met.trip - track.resolution.step or track.now.taken?.at == at { return none }
  before = points[..at].last_items(step_sides)
  Move {
    at,
    shift,
    step: Step { cause: :clock_jump },
    is_partial: track.resolution.count_on(floor, before) == 0,
  }
}

// Returns where the points come back up, if our last step was a brief dip that left a round trip of
// less than no time. That needs no level to hold, so the floor goes back to where it was under any
// queue.
pub fn comeback(track: Track, to: Size) -> Move? {
  require to <= track.direction.points.size
  claim if result is some(move) {
    track.now.at <= move.at < to and (track.now.taken?.at else 0) < move.at
  }

  taken = try track.now.taken
  if not taken.is_certain or taken.is_matched or taken.shift >= 0 { return none }
  (points, floor, window) = (track.direction.points, track.now.floor, track.options.window)
  least = -i128(taken.shift) - track.resolution.band()
  for at in max(track.now.at, min(taken.at, to) + 1)..to {
    if (i128(at) - taken.at) / 2 > window { break }
    if points[at..].first_items(window).all(point => floor.height(point) >= least) {
      return Move {
        at,
        shift: -i128(taken.shift),
        step: Step { cause: :clock_jump },
        ends_dip: true,
      }
    }
  }

  none
}
