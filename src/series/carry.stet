// Carries both directions' floors from one batch into the next.

import ../direction { Direction }
import ../line { Overflow }
import ../plateau { Resolution, step_sides }
import ./crossings { Crossing }
import ./events
import ./floors
import ./handover
import ./history { History }
import ./lead { Choice }
import ./lone { Move }
import ./matches
import ./outages { End }
import ./sights
import ./steps
import ./track { Track }
import ./views

// Follows both directions to their ends. Their points are the history's and then the batch's.
// `raised` says which of them end in a segment that's only a proposal for a clock's step.
pub fn follow(
  forward: Direction,
  backward: Direction,
  raised: (Bool, Bool),
  history: History,
) -> (Track, Track) fails Overflow {
  from forward, backward
  require not raised.0 or forward.segments.size > 1, not raised.1 or backward.segments.size > 1
  proved require forward.faces(backward)

  // A few hundred points may all be congested, which would make the path seem noisy.
  step = max(max(forward.resolution.quiet_step, backward.resolution.quiet_step), history.least_step)
  resolution = Resolution { step, quiet_step: step, steadiness: step / 8 }
  our_goal = handover.bookmark_goal(forward, backward, history.options)
  their_goal = handover.bookmark_goal(backward, forward, history.options)
  var ours = Track(forward, raised.0, history.forward, our_goal, resolution, history.options)
  var theirs = Track(backward, raised.1, history.backward, their_goal, resolution, history.options)

  // Both halves of a clock's step get the number of its event, by which they're paired if listed.
  for number, event in events.of(forward, backward, history.options) {
    match event {
      :crossing(crossing) => cross(edit ours, edit theirs, crossing, number)
      :outage_end(end) => end_outage(edit ours, edit theirs, end, number)
    }
  }

  follow_to(edit ours, forward.points.size, edit theirs, backward.points.size)
  (ours, theirs)
}

// Follows both directions up to a step, and moves their floors there if it's a clock's.
fn cross(edit forward: Track, edit backward: Track, crossing: Crossing, number: Size)
    fails Overflow {
  proved require forward.faces(backward), crossing.is_of(forward.direction, backward.direction)
  claim forward.direction == old forward.direction, backward.direction == old backward.direction

  (our_end, their_end) = crossing.ends(forward.direction, backward.direction)
  if not (steps.is_untaken(forward, crossing.forward?.at else 0)
      or steps.is_untaken(backward, crossing.backward?.at else 0)
      or matches.has_unmatched_step(forward)
      or matches.has_unmatched_step(backward)) {
    return
  }

  follow_to(edit forward, our_end, edit backward, their_end)
  sights.cross(edit forward, edit backward, crossing, number)
}

// Follows both directions up to the end of an outage, and sets their floors right there. It's too
// late for that if a crossing has taken either of them well past it.
fn end_outage(edit forward: Track, edit backward: Track, end: End, number: Size) fails Overflow {
  require end.forward < forward.direction.points.size, end.backward < backward.direction.points.size
  proved require forward.faces(backward)
  claim forward.direction == old forward.direction, backward.direction == old backward.direction

  if max(forward.now.at - end.forward, backward.now.at - end.backward) > step_sides { return }
  follow_to(edit forward, end.forward, edit backward, end.backward)
  if end.is_forward {
    outages.rejoin(edit forward, edit backward, number)
  } else {
    outages.rejoin(edit backward, edit forward, number)
  }
}

// Follows each direction up to a point, in stretches that end at each of the layout's borders.
fn follow_to(edit forward: Track, forward_end: Size, edit backward: Track, backward_end: Size)
    fails Overflow {
  require forward_end <= forward.direction.points.size,
    backward_end <= backward.direction.points.size
  proved require forward.faces(backward)
  claim forward.direction == old forward.direction, backward.direction == old backward.direction

  while forward.now.at < forward_end or backward.now.at < backward_end {
    decreases forward.direction.points.size
      - forward.now.at
      + backward.direction.points.size
      - backward.now.at

    var ours = forward_end.clamp(forward.now.at, forward.next_stop())
    var theirs = backward_end.clamp(backward.now.at, backward.next_stop())
    if ours < forward_end and (theirs >= backward_end or forward.direction.ranks[ours] <= theirs) {
      theirs = beside(forward.direction.ranks[ours], backward.now.at, theirs)
    } else if theirs < backward_end {
      ours = beside(backward.direction.ranks[theirs], forward.now.at, ours)
    }

    floors.give_up_if_lapsed(edit forward)
    floors.give_up_if_lapsed(edit backward)
    var (our_end, their_end, is_led) =
      choose_floors(edit forward, edit backward, (ours, theirs), (forward_end, backward_end))
    if floors.lapse_before(forward, our_end) is some(at) {
      (our_end, their_end) = cut_at(forward, at, backward, their_end)
    }

    if floors.lapse_before(backward, their_end) is some(at) {
      (their_end, our_end) = cut_at(backward, at, forward, our_end)
    }

    outages.meet(edit forward, our_end, edit backward, their_end)

    // Lower points only shorten the round trip if it's known that the clocks didn't put them there.
    may_sink = is_led or our_end == forward.now.at or their_end == backward.now.at
    handover.move_bookmarks(edit forward, our_end, edit backward, their_end, may_sink)
    forward.pass(our_end, may_sink)
    backward.pass(their_end, may_sink)
  }
}

// A stretch takes at least one direction further, and neither of them back, or past its limit.
spec fn goes_on(ours: Track, theirs: Track, stretch: (Size, Size), limits: (Size, Size)) -> Bool {
  ours.now.at <= stretch.0 <= limits.0 <= ours.direction.points.size
    and theirs.now.at <= stretch.1 <= limits.1 <= theirs.direction.points.size
    and (ours.now.at < stretch.0 or theirs.now.at < stretch.1)
}

// Gives each direction its floor for a stretch, and returns where that ends. It's cut short by a
// step.
fn choose_floors(
  edit forward: Track,
  edit backward: Track,
  stretch: (Size, Size),
  ends: (Size, Size),
) -> (Size, Size, Bool) fails Overflow {
  proved require forward.faces(backward), goes_on(forward, backward, stretch, stretch)
  claim forward.stands_as(old forward), backward.stands_as(old backward)
  claim if succeeds { goes_on(forward, backward, (result.0, result.1), stretch) }

  var (ours, theirs) = stretch
  (has_forward, has_backward) = (forward.now.at < ours, backward.now.at < theirs)
  if has_forward {
    (ours, theirs) = take_rise(edit forward, edit backward, (ours, theirs))
  }

  if has_backward {
    (theirs, ours) = take_rise(edit backward, edit forward, (theirs, ours))
  }

  var choice = choose(forward, ours, backward, theirs)
  if choice.is_led { set_floors(edit forward, edit backward, choice) }
  our_move = lone.comeback(forward, ours)
    else lone.fall(forward, ours, ends.0, choice.is_led or not has_backward)
    else if has_backward { none } else { lone.plunge(forward, ours) }
  their_move = lone.comeback(backward, theirs)
    else lone.fall(backward, theirs, ends.1, choice.is_led or not has_forward)
    else if has_forward { none } else { lone.plunge(backward, theirs) }
  if our_move is some(move) {
    (ours, theirs) = take_or_stop(edit forward, move, edit backward, (ours, theirs))
  }

  if their_move is some(move) and move.at < theirs {
    (theirs, ours) = take_or_stop(edit backward, move, edit forward, (theirs, ours))
  }

  if our_move is not none or their_move is not none {
    if forward.now.at < ours { take_owed(edit forward, edit backward) }
    if backward.now.at < theirs { take_owed(edit backward, edit forward) }
    choice = choose(forward, ours, backward, theirs)
  }

  set_floors(edit forward, edit backward, choice)
  floors.set_bound(edit forward, choice.are_forced.0, backward, theirs)
  floors.set_bound(edit backward, choice.are_forced.1, forward, ours)
  matches.confirm(edit forward, ours)
  matches.confirm(edit backward, theirs)
  floors.learn(edit forward, ours, if backward.now.at < theirs { backward.now.floor } else { none })
  floors.learn(edit backward, theirs, if forward.now.at < ours { forward.now.floor } else { none })
  (ours, theirs, choice.is_led)
}

fn choose(forward: Track, ours: Size, backward: Track, theirs: Size) -> Choice fails Overflow {
  proved require forward.faces(backward), goes_on(forward, backward, (ours, theirs), (ours, theirs))

  lead.choose(
    views.of(forward, ours, backward),
    views.of(backward, theirs, forward),
    forward.options,
  )
}

fn set_floors(edit forward: Track, edit backward: Track, choice: Choice) {
  floors.set(edit forward, choice.floors.0)
  floors.set(edit backward, choice.floors.1)
}

// A floor that isn't known yet takes any step of the layout's.
fn take_rise(edit ours: Track, edit theirs: Track, stretch: (Size, Size)) -> (Size, Size)
    fails Overflow {
  proved require ours.faces(theirs), goes_on(ours, theirs, stretch, stretch)
  claim ours.stands_as(old ours), theirs.stands_as(old theirs)
  claim if succeeds { goes_on(ours, theirs, result, stretch) }

  take_owed(edit ours, edit theirs)
  if not ours.is_due() { return stretch }
  move =
    (if ours.now.is_known { lone.rise(edit ours) } else { lone.listed(ours) }) else return stretch
  if move.at > ours.now.at { ours.look_again_at(move.at) }
  if move.at < stretch.0 { take_or_stop(edit ours, move, edit theirs, stretch) } else { stretch }
}

fn take_owed(edit ours: Track, edit theirs: Track) fails Overflow {
  claim ours.stands_as(old ours), theirs.stands_as(old theirs)

  if ours.now.is_known and lone.owed(ours, theirs) is some(move) {
    take_move(edit ours, move, edit theirs)
  }
}

// Takes a step if it's at the start of a stretch, and otherwise ends the stretch there.
fn take_or_stop(
  edit ours: Track,
  move: Move,
  edit theirs: Track,
  stretch: (Size, Size),
) -> (Size, Size) fails Overflow {
  require move.at < stretch.0, ours.now.at < stretch.0
  proved require ours.faces(theirs), goes_on(ours, theirs, stretch, stretch)
  claim ours.stands_as(old ours), theirs.stands_as(old theirs)
  claim if succeeds { goes_on(ours, theirs, result, stretch) }

  var end = move.at
  if move.at <= ours.now.at {
    take_move(edit ours, move, edit theirs)
    end = lone.comeback(ours, stretch.0)?.at else return stretch
  }

  cut_at(ours, end, theirs, stretch.1)
}

// Returns a stretch that ends at our point `at`, and no later than their point `limit`.
fn cut_at(ours: Track, at: Size, theirs: Track, limit: Size) -> (Size, Size) {
  require at < ours.direction.points.size, theirs.now.at <= limit
  proved require ours.faces(theirs)
  claim result.0 == at and theirs.now.at <= result.1 <= limit

  (at, ours.direction.ranks[at].clamp(theirs.now.at, limit))
}

// Takes a step that's ours alone, or is the late half of the other direction's last.
fn take_move(edit ours: Track, move: Move, edit theirs: Track) fails Overflow {
  claim ours.stands_as(old ours), theirs.stands_as(old theirs)
  claim if succeeds and ours.now.at < ours.direction.points.size {
    ours.now.taken?.at == ours.now.at
  }

  shift = steps.jump_of(ours, move.shift, move.step)
  is_half_of_jump =
    matches.may_be_matched_by(theirs, shift) and theirs.now.taken?.is_certain == true
  var step = move.step
  if is_half_of_jump or is_too_large(ours, shift, theirs) { step.cause = :clock_jump }
  steps.move_by(edit ours, move.shift, step, move.is_partial)
  if move.ends_dip { matches.match_step(edit ours) } else { matches.tell(edit ours, edit theirs) }
}

// Returns whether a step at our next point would leave a round trip of less than no time, or end
// one.
fn is_too_large(ours: Track, shift: Int, theirs: Track) -> Bool {
  point = ours.direction.points.get(ours.now.at) else return false
  if not (ours.now.is_known and theirs.now.is_known) { return false }
  trip = ours.now.floor.round_trip_with(theirs.now.floor, point)
  least = -ours.resolution.step
  (trip < least) != (trip + shift < least) or shift < -ours.options.max_round_trip
}

// Returns where a stretch from point `from` ends, if the other direction's ends at our point `at`.
// Both may have a border for one corner of a slew, a few points apart.
fn beside(at: Size, from: Size, border: Size) -> Size {
  if border - at <= step_sides { border } else { max(at, from) }
}
