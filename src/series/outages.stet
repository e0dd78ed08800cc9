// Sets both floors of a series right when a direction comes back from an outage, in which the
// clocks may have stepped any number of times.
//
// The other direction couldn't tell those steps from its own queue or route. But no clock changes
// the round trip, so the two floors must add up to what they did when the directions last *met*.

import ../direction { Direction }
import ../line { Line, Overflow, Point, Wide, difference, narrow }
import ../options { Options }
import ./course { Step }
import ./history { Footing, Meeting, Taken }
import ./rises { Rises }
import ./track { Track }

// A gap is only an outage if it's longer than this many of the gaps before it, together.
const usual_gaps = 8

// The first point of each direction after an outage, and which of them it was in.
pub data End { forward: Size, backward: Size, is_forward: Bool }

// Returns the end of each outage, in order.
pub fn ends(forward: Direction, backward: Direction, options: Options) -> List<End> {
  proved require forward.faces(backward)
  claim every end in result {
    end.forward < forward.points.size and end.backward < backward.points.size
  }

  var found = returns(forward, backward, options)
      .map(at => End { forward: at.0, backward: at.1, is_forward: true })
    + returns(backward, forward, options)
      .map(at => End { forward: at.1, backward: at.0, is_forward: false })
  found.sort_by(end => (end.forward, end.backward))
  found
}

// Returns each of our points that follows an outage, and their point that's beside it.
fn returns(ours: Direction, theirs: Direction, options: Options) -> List<(Size, Size)> {
  proved require ours.faces(theirs)
  claim every end in result { end.0 < ours.points.size and end.1 < theirs.points.size }

  var found = List<(Size, Size)>()
  for at in 1..ours.points.size {
    if ours.ranks[at] - ours.ranks[at - 1] < options.window / 4 { continue }
    (earlier, last, next) =
      (ours.points[max(at - 1 - usual_gaps, 0)], ours.points[at - 1], ours.points[at])
    gap = max(difference(last.time, next.time), F64(next.arrival() - last.arrival()))
    if gap <= difference(earlier.time, last.time) { continue }
    place = beside(next, theirs.points, min(ours.ranks[at], theirs.points.size - 1), options)
    if (theirs.ranks[place] - at).abs() <= options.window { found.push((at, place)) }
  }

  found
}

// A step can leave the two directions a little out of order. Returns the first of their points from
// `from` on that met the same clocks as ours, as far as the round trips show.
fn beside(point: Point, theirs: [Point], from: Size, options: Options) -> Size {
  require from < theirs.size
  claim from <= result < theirs.size

  trips =
    theirs[from..].first_items(options.window / 4).map(each => F64(point.delay) + F64(each.delay))
  shortest = trips.filter(trip => trip >= 0.0).min_by(trip => trip) else return from
  from + (trips.find_where(trip => 0.0 <= trip <= 2.0 * shortest) else 0)
}

// Notes how the two directions stand, as of the last time that both have points in a stretch.
pub fn meet(edit forward: Track, forward_end: Size, edit backward: Track, backward_end: Size)
    fails Overflow {
  require forward_end <= forward.direction.points.size,
    backward_end <= backward.direction.points.size
  claim forward.stands_as(old forward), backward.stands_as(old backward)

  if forward_end <= forward.now.at or backward_end <= backward.now.at { return }
  if not (forward.now.is_known and backward.now.is_known) { return }
  our_last = min(forward_end - 1, backward.direction.ranks[backward_end - 1])
  their_last = min(backward_end - 1, forward.direction.ranks[forward_end - 1])
  trip =
    forward.now.floor.round_trip_with(backward.now.floor, forward.direction.points[forward_end - 1])
  (ours, theirs) = (queued(forward, our_last), queued(backward, their_last))

  // Neither can be negative, unless just one of the floors has crossed a step.
  if min(trip, min(ours, theirs)) < -forward.resolution.step { return }
  forward.now.met = Meeting { trip, queued: ours }
  backward.now.met = Meeting { trip, queued: theirs }
}

// Returns the least queueing among the last few points up to point `last`.
fn queued(track: Track, last: Size) -> Wide {
  require last < track.direction.points.size

  track.now.floor.clearance(
    track.direction.points[..last + 1].last_items(max(track.options.window / 4, 1))
  )
}

// Both directions have been followed up to the end of our outage. If the clocks stepped in it by
// more than a route could, this moves both floors.
pub fn rejoin(edit ours: Track, edit theirs: Track, number: Size) fails Overflow {
  claim ours.stands_as(old ours), theirs.stands_as(old theirs)

  own = Aftermath.of(ours) else return
  other = Aftermath.of(theirs) else return
  (trip, step, window) = (own.met.trip, ours.resolution.step, ours.options.window)
  if not (own.shows_jump(step) or other.shows_jump(step)) { return }

  // If they were idle, they saw all that the clocks did. Without a jump, that was a slew.
  if other.met.queued <= step
      and not other.has_stepped()
      and not theirs.now.rises.reach(F64(trip)) {
    return
  }

  // Whatever the round trip has gained is queueing. If both queue, their floor tells how much is
  // theirs, as long as it fits. Or else it's shared out as it was before.
  queued = narrow(max(own.level.round_trip_with(other.level, own.first) - trip, 0))
  is_rough = min(own.share, other.share) > step
  parts = if is_rough and -step <= other.height <= queued + step {
    their_part = Int(other.height.clamp(0, queued))
    (queued - their_part, their_part)
  } else {
    (part_of(queued, own.share, other.share), part_of(queued, other.share, own.share))
  }

  (our_floor, their_floor) = (own.level.raised(-i128(parts.0)), other.level.raised(-i128(parts.1)))
  is_final = min(own.since, other.since) >= window or max(own.since, other.since) / 3 >= window
  settle(edit ours, our_floor, step_to(our_floor, ours, own, queued, number), is_rough, is_final)
  settle(
    edit theirs,
    their_floor,
    step_to(their_floor, theirs, other, queued, number),
    is_rough,
    is_final,
  )
}

fn part_of(whole: Int, share: Wide, other_share: Wide) -> Int fails Overflow {
  narrow(i128(whole) * narrow(share) / max(share + other_share, 1))
}

// What one direction shows after an outage.
data Aftermath {
  first: Point,
  met: Meeting,

  // The line beneath its next window of points, and how far that's above the floor that was
  // followed.
  level: Line,
  height: Wide,

  // How much of any queueing is its own, against the other's share. That's none if it's idle.
  share: Wide,

  // How many points it has had since.
  since: Size,
}

fn Aftermath.of(track: Track) -> Aftermath? fails Overflow {
  (direction, at, resolution) = (track.direction, track.now.at, track.resolution)
  (first, met) = (try direction.points.get(at), try track.now.met)

  // A later step of the clocks would blur the level.
  var end = at + min(track.options.window, direction.points.size - at)
  for i in direction.piece_at(at) + 1..direction.pieces.size {
    if direction.pieces[i].from >= end { break }
    if direction.segments[i].cause is :clock_jump { end = direction.pieces[i].from }
  }

  points = direction.points[at..end]
  level = line.beneath(points, track.now.usual_drift)
  height = level.at(first.time) - track.now.floor.at(first.time)
  is_idle = met.queued <= resolution.band()
    and 2 * resolution.count_on(level, points) > points.size
    and not resolution.band() < height <= met.trip + resolution.step
  Aftermath {
    first,
    met,
    level,
    height,
    share: if is_idle { 0 } else { max(met.queued, 1) },
    since: direction.points.size - at,
  }
}

fn Aftermath.has_stepped(self) -> Bool { @met.has_jumped or @met.shifted != 0 }

// No route can take a direction further under its old floor than the whole round trip.
fn Aftermath.shows_jump(self, step: Wide) -> Bool {
  @met.has_jumped or @height + @met.shifted < -@met.trip - step
}

// Returns the step to a new floor. It's none if this direction took one in the outage, and the
// floor only moves by what a queue hid of that.
fn step_to(floor: Line, track: Track, seen: Aftermath, queued: Wide, number: Size) -> Step? {
  shift = floor.at(seen.first.time) - track.now.floor.at(seen.first.time)
  has_stepped = seen.has_stepped() and track.now.taken?.at != track.now.at
  if has_stepped and shift.abs() <= queued + seen.met.trip { return none }
  Step { cause: :clock_jump, crossing: number }
}

// Gives a track this floor at the end of an outage, which settles every step so far. The layout may
// place those a little later.
fn settle(edit track: Track, floor: Line, step: Step?, is_rough: Bool, is_final: Bool)
    fails Overflow {
  claim track.stands_as(old track)

  next = track.direction.points.get(track.now.at) else return
  (shift, height) =
    (narrow(floor.at(next.time) - track.now.floor.at(next.time)), F64(floor.height(next)))
  track.now = Footing {
    ..track.now,
    floor,
    rises: Rises { earlier: height, last: height },
    rejoined_to: track.now.at + min(track.options.window, track.direction.points.size) / 4,
  }

  track.bookmark.is_held = not is_final
  track.note_step(
    Taken { at: track.now.at, shift, is_certain: true, is_matched: true, is_partial: is_rough },
    step,
  )
}
