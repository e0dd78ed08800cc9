// Moves both floors of a series at a clock's step, by what the direction with the clearer sight of
// it shows. So a floor that a queue hides moves by the opposite of the idle direction's shift.

import ../halves
import ../line { Line, Overflow, Point, Wide }
import ../piece { Timer }
import ../plateau { step_sides }
import ../segment
import ./course { Step }
import ./crossings { Crossing, Place }
import ./lone
import ./matches
import ./steps
import ./track { Track }

// Both directions have been followed up to the crossing. Nothing moves unless it's a clock's step.
pub fn cross(edit forward: Track, edit backward: Track, crossing: Crossing, number: Size)
    fails Overflow {
  proved require crossing.is_of(forward.direction, backward.direction)
  claim forward.direction == old forward.direction, backward.direction == old backward.direction

  if ends_dip(forward, crossing.forward) or ends_dip(backward, crossing.backward) { return }
  ours = Sight.of(forward, crossing.forward, crossing.is_reset)
  theirs = Sight.of(backward, crossing.backward, crossing.is_reset)
  if ours is some(sight) and clarity(forward, ours) >= clarity(backward, theirs) {
    lead_across(edit forward, sight, edit backward, theirs, crossing.is_certain, number)
  } else if theirs is some(sight) {
    lead_across(edit backward, sight, edit forward, ours, crossing.is_certain, number)
  }
}

fn ends_dip(track: Track, found: Place?) -> Bool {
  found is some(place)
    and lone.comeback(track, min(place.at + 1, track.direction.points.size)) is not none
}

// What we show of a step.
data Sight {
  place: Place,
  shift: Int,
  step: Step,

  // We were on the carried floor before it, and keep to the layout's after it.
  is_clear: Bool,

  // How many of the points beside it are on the layout's floors, which may be a queue's levels.
  on_floors: Size,

  // How far above the carried floor the last few points before it were.
  queued: Wide,
  is_sudden: Bool,

  // How far a smooth queue jumps there.
  jump: Wide?,

  // How far above the carried floor the lowest point is, in the window after it.
  least: Wide,
}

// Returns what we show at a place. The layout's choice of a clock for the gap is only good in a
// reset.
fn Sight.of(track: Track, found: Place?, is_reset: Bool) -> Sight? fails Overflow {
  proved require if found is some(place) {
    0 < place.segment < track.direction.segments.size
      and place.at == track.direction.pieces[place.segment].from
  }

  claim if succeeds { result?.place == found }

  place = try found
  (before, after) =
    (track.direction.segments[place.segment - 1], track.direction.segments[place.segment])
  timed_by = if is_reset { track.direction.pieces[place.segment].timed_by } else { :either }
  earlier = track.direction.points[..place.at].last_items(track.options.window)
  later = track.direction.points_in(place.segment).first_items(track.options.window)
  last = earlier[earlier.size - 1]
  shift = segment.jump(
    before.floor, last.time, after.floor, before.floor.drift, timed_by,
    track.options.max_round_trip,
  )
  on_new = track.resolution.count_on(after.floor, later)
  since = earlier.last_items(max(place.at.saturating_sub(track.now.taken?.at else 0), 1))
  was_on_floor = matches.unmatched_at(track, place.at)?.is_partial == false
    or 2 * track.resolution.count_on(track.now.floor, since) > since.size
  Sight {
    place,
    shift,
    step: Step { cause: after.cause, timed_by },
    is_clear: not track.now.is_known or (was_on_floor and 2 * on_new > later.size),
    on_floors: track.resolution.count_on(before.floor, earlier) + on_new,
    queued: track.now.floor.clearance(earlier.last_items(step_sides)).abs(),
    is_sudden: steps.is_sudden(track, place.at, shift, before.floor),
    jump: halves.plain_jump(track.direction.points, place.at, track.now.floor),
    least: track.now.floor.clearance(later),
  }
}

// Returns where our queue shows the opposite of the other direction's step, if it does.
fn hidden_half(track: Track, other: Track, sight: Sight, shift: Wide) -> Size? {
  require sight.place.early <= sight.place.late <= track.direction.points.size

  (points, floor, band) = (track.direction.points, track.now.floor, track.resolution.band())
  if points.is_empty() { return none }
  window = min(track.options.window, points.size)
  (early, late) = (sight.place.early, sight.place.late)

  // A point or two that are raised may just be queued.
  is_brief = sight.shift > 0 and other.direction.points.size - sight.place.at < step_sides
  if not is_brief and halves.place_in_queue(points, early, late, shift, floor, window) is some(at) {
    return at
  }

  // Something has fallen if the points go under the floor.
  after = points[early..].first_items(window + late - early)
  if after.is_empty() or not shift - band <= floor.clearance(after) < -band { return none }
  var place = max(early, 1)
  for at in place + 1..min(late + 1, points.size) {
    if drop(floor, points, at) > drop(floor, points, place) { place = at }
  }

  if place < points.size and steps.is_sudden(track, place, shift, floor) { place } else { none }
}

fn drop(floor: Line, points: [Point], at: Size) -> i128 {
  require 0 < at < points.size

  floor.height(points[at - 1]) - floor.height(points[at])
}

fn clarity(track: Track, seen: Sight?) -> (Bool, Bool, Size, i128) {
  sight = seen else return (false, false, 0, i128.min_value())
  (sight.is_clear, steps.is_untaken(track, sight.place.at), sight.on_floors, -sight.queued)
}

// Moves both floors by what we show of a step, since ours is the clearer sight. Either half may
// have been taken in an earlier batch.
fn lead_across(
  edit ours: Track,
  sight: Sight,
  edit theirs: Track,
  other: Sight?,
  is_certain: Bool,
  number: Size,
) fails Overflow {
  require sight.place.early <= sight.place.late <= theirs.direction.points.size
  claim ours.direction == old ours.direction, theirs.direction == old theirs.direction

  var shift = clocks_shift(sight, other, is_certain) else return
  is_new = steps.is_untaken(ours, sight.place.at)
  if not is_new {
    taken = matches.unmatched_at(ours, sight.place.at) else return
    if taken.shift.sign() != shift.sign() { return }
    shift = taken.shift
  }

  // The layout may pair a small step with any turn of a queue.
  var (at, opposite) = (other?.place.at, -shift)
  if other is some(half) and half.is_clear {
    // A smaller mismatch is likelier a queue that's just beginning.
    if (half.shift - opposite).abs() > theirs.resolution.step { opposite = half.shift }
  } else if sight.is_clear {
    has_room = other is some(half)
      and 8 * (half.least - opposite) >= -opposite.abs()
      and 2 * (half.shift - opposite).abs() < opposite.abs()
    at = hidden_half(theirs, ours, sight, opposite)
      else if is_certain and has_room { at } else { none }
    if at is none and not is_certain { return }
  }

  step = Step {
    ..sight.step,
    cause: if is_certain { :clock_jump } else { sight.step.cause },
    crossing: number,
  }

  if is_new {
    steps.step_by(edit ours, sight.place.at, shift, step, not sight.is_clear)
  }

  place = at else {
    if is_new { matches.tell(edit ours, edit theirs) }
    return
  }

  if matches.unmatched_at(theirs, place)?.shift.sign() == Int(opposite.sign()) {
    matches.complete(edit theirs, opposite)
  } else if steps.is_untaken(theirs, place) {
    steps.step_by(
      edit theirs,
      place,
      opposite,
      Step { ..step, timed_by: other_clock(step.timed_by) },
      not sight.is_clear,
    )

    // If that was a mistake, the queue will empty onto the old floor.
    if other?.is_clear != true { matches.suspect(edit theirs, -F64(opposite)) }
  } else {
    return
  }

  matches.match_step(edit ours)
  matches.match_step(edit theirs)
}

// Returns the shift at a step that may be a clock's. Where both floors are hidden, the layout may
// have taken a queue's turn for a step. It then takes a fall under the floor, or two plain jumps.
fn clocks_shift(sight: Sight, other: Sight?, is_certain: Bool) -> Wide? {
  if sight.is_clear {
    return if sight.is_sudden or is_certain { sight.shift } else { none }
  }

  half = try other
  shift = [sight.jump, half.jump.map(jump => -jump)]
      .filter_map(jump => jump)
      .first_where(jump => 2 * (jump - sight.shift).abs() < i128(sight.shift).abs())
    else if 2 * (i128(sight.shift) + half.shift).abs() < i128(sight.shift).abs() {
      (i128(sight.shift) - half.shift) / 2
    } else {
      sight.shift
    }

  (rise, fall) = if shift > 0 { (sight, half) } else { (half, sight) }
  are_plain = rise.jump is some(up)
    and fall.jump is some(down)
    and 8 * (up + down).abs() < shift.abs() < 2 * up
  is_under = 8 * fall.least < -shift.abs() and 2 * rise.least > shift.abs()
  if are_plain or is_under { shift } else { none }
}

table other_clock(timer: Timer) -> Timer {
  :either   => :either
  :sender   => :receiver
  :receiver => :sender
}
