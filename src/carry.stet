// Carries both directions' floors from one batch into the next.
//
// The latest points may look different once more have come. So each batch goes over them again,
// from a *footing* that's several windows back, or at the last step if that's later.

import ./course { Step }
import ./crossings { Crossing, Place }
import ./direction { Direction }
import ./history { History, kept_windows }
import ./lead
import ./line { Overflow, Wide }
import ./options { Options }
import ./piece { Timer }
import ./plateau { Resolution, step_sides }
import ./track { Sight, Track }

// Follows both directions to their ends. Their points are the history's and then the batch's.
pub fn follow(forward: Direction, backward: Direction, history: History) -> (Track, Track)
    fails Overflow {
  from forward, backward

  // A few hundred points may all be congested, which would make the path seem noisy.
  step = max(forward.resolution.quiet_step, backward.resolution.quiet_step)
  resolution = Resolution { step, quiet_step: step, steadiness: step / 8 }
  var ours = Track(forward, history.forward, resolution, history.options)
  var theirs = Track(backward, history.backward, resolution, history.options)
  settled =
    (settled_to(forward, backward, history.options), settled_to(backward, forward, history.options))
  for number, crossing in crossings.of(forward, backward, history.options) {
    cross(edit ours, edit theirs, crossing, number, settled)
  }

  follow_to(edit ours, forward.points.size, edit theirs, backward.points.size, settled)
  (ours, theirs)
}

// Follows both directions up to a step, and moves their floors there if it's a clock's.
fn cross(
  edit forward: Track,
  edit backward: Track,
  crossing: Crossing,
  number: Size,
  settled: (Size, Size),
) fails Overflow {
  (our_end, their_end) = crossing.ends(forward.direction, backward.direction)
  if not (is_before(forward, crossing.forward)
      or is_before(backward, crossing.backward)
      or forward.is_owed()
      or backward.is_owed()) {
    return
  }

  follow_to(edit forward, our_end, edit backward, their_end, settled)
  ours = forward.sight(crossing.forward, crossing.is_reset)
  theirs = backward.sight(crossing.backward, crossing.is_reset)
  if ours is some(sight) and clarity(forward, ours) >= clarity(backward, theirs) {
    lead_across(edit forward, sight, edit backward, theirs, crossing.is_certain, number)
  } else if theirs is some(sight) {
    lead_across(edit backward, sight, edit forward, ours, crossing.is_certain, number)
  }
}

fn is_before(track: Track, place: Place?) -> Bool { track.is_before(place?.at else 0) }

fn clarity(track: Track, seen: Sight?) -> (Bool, Bool, Size) {
  sight = seen else return (false, false, 0)
  (sight.is_clear, track.is_before(sight.place.at), sight.on_floors)
}

// Moves both floors by what we show of a step, since ours is the clearer sight. Either half may
// have been taken in an earlier batch.
fn lead_across(
  edit ours: Track,
  sight: Sight,
  edit theirs: Track,
  other: Sight?,
  is_certain: Bool,
  number: Size,
) fails Overflow {
  var shift = clocks_shift(sight, other, is_certain) else return
  is_new = ours.is_before(sight.place.at)
  if not is_new {
    taken = ours.unmatched(sight.place.at) else return
    if taken.shift.sign() != shift.sign() { return }
    shift = taken.shift
  }

  // The layout may pair a small step with any turn of a queue.
  var (at, opposite) = (other?.place.at, -shift)
  if other is some(half) and half.is_clear {
    opposite = half.shift
  } else if sight.is_clear and not is_certain {
    at = theirs.hidden_half(ours, sight, opposite) else return
  }

  step = Step {
    ..sight.step,
    cause: if is_certain { :clock_jump } else { sight.step.cause },
    crossing: number,
  }

  if is_new { ours.step_by(sight.place.at, shift, step) }
  place = at else return
  if theirs.unmatched(place)?.shift.sign() != Int(opposite.sign()) {
    if not theirs.is_before(place) { return }
    theirs.step_by(place, opposite, Step { ..step, timed_by: other_clock(step.timed_by) })
  }

  ours.match_step()
  theirs.match_step()
}

// Returns the shift at a step that may be a clock's. Where both floors are hidden, the layout may
// have taken a queue's turn for a step. It then takes a fall under the floor, or two plain jumps.
fn clocks_shift(sight: Sight, other: Sight?, is_certain: Bool) -> Wide? {
  if sight.is_clear {
    return if sight.is_sudden or is_certain { sight.shift } else { none }
  }

  half = try other
  shift = [sight.jump, half.jump.map(jump => -jump)]
      .filter_map(jump => jump)
      .first_where(jump => 2 * (jump - sight.shift).abs() < i128(sight.shift).abs())
    else sight.shift
  (rise, fall) = if shift > 0 { (sight, half) } else { (half, sight) }
  are_plain = rise.jump is some(up)
    and fall.jump is some(down)
    and 8 * (up + down).abs() < shift.abs() < 2 * up
  is_under = 8 * fall.least < -shift.abs() and 2 * rise.least > shift.abs()
  if are_plain or is_under { shift } else { none }
}

table other_clock(timer: Timer) -> Timer {
  :either   => :either
  :sender   => :receiver
  :receiver => :sender
}

// Returns our point at which either direction has half of what it keeps still to come.
fn settled_to(ours: Direction, theirs: Direction, options: Options) -> Size {
  max(halfway(ours, options), theirs.ranks.get(halfway(theirs, options)) else 0)
}

fn halfway(direction: Direction, options: Options) -> Size {
  max(direction.points.size - kept_windows / 2 * min(options.window, direction.points.size), 0)
}

// Follows each direction up to a point, in stretches that end at each of the layout's borders.
fn follow_to(
  edit forward: Track,
  forward_end: Size,
  edit backward: Track,
  backward_end: Size,
  settled: (Size, Size),
) fails Overflow {
  while forward.now.at < forward_end or backward.now.at < backward_end {
    var ours = forward_end.clamp(forward.now.at, forward.next_border())
    var theirs = backward_end.clamp(backward.now.at, backward.next_border())
    if ours < forward_end and (theirs >= backward_end or forward.direction.ranks[ours] <= theirs) {
      theirs = beside(forward.direction.ranks[ours], backward.now.at, theirs)
    } else if theirs < backward_end {
      ours = beside(backward.direction.ranks[theirs], forward.now.at, ours)
    }

    choose_floors(edit forward, ours, edit backward, theirs)
    if forward.now.at < settled.0
        or backward.now.at < settled.1
        or forward.has_news
        or backward.has_news {
      forward.keep(settled.0, ours)
      backward.keep(settled.1, theirs)
    }

    forward.pass(ours)
    backward.pass(theirs)
  }
}

// Gives each direction its floor for the stretch up to a point.
fn choose_floors(edit forward: Track, forward_end: Size, edit backward: Track, backward_end: Size)
    fails Overflow {
  (has_forward, has_backward) = (forward.now.at < forward_end, backward.now.at < backward_end)
  if has_forward { settle(edit forward, edit backward) }
  if has_backward { settle(edit backward, edit forward) }
  (ours, theirs) = lead.floors(
    forward.view(forward_end, backward),
    backward.view(backward_end, forward),
    forward.options,
  )

  // A floor can't be moved by a clock that has since been set far from the one that it was timed
  // by.
  if has_forward or (forward.now.is_known and not backward.has_leapt()) { forward.set_floor(ours) }
  if has_backward or (backward.now.is_known and not forward.has_leapt()) {
    backward.set_floor(theirs)
  }

  forward.learn(forward_end, if has_backward { backward.now.floor } else { none })
  backward.learn(backward_end, if has_forward { forward.now.floor } else { none })
}

fn settle(edit ours: Track, edit theirs: Track) fails Overflow {
  shift = ours.settle()
  if shift < 0 { theirs.suspect(-F64(shift)) }
}

// Returns where a stretch from point `from` ends, if the other direction's ends at our point `at`.
// Both may have a border for one corner of a slew, a few points apart.
fn beside(at: Size, from: Size, border: Size) -> Size {
  if border - at <= step_sides { border } else { max(at, from) }
}
