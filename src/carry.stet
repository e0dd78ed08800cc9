// Carries both directions' floors from one batch into the next.
//
// The latest points may look different once more have come. So each batch goes over them again,
// from a *footing* that's several windows back, or at the last step if that's later.

import ./course { Step }
import ./crossings { Crossing, Place }
import ./direction { Direction }
import ./history { History, kept_windows }
import ./line { Overflow }
import ./options { Options }
import ./piece { Timer }
import ./plateau { Resolution, step_sides }
import ./track { Sight, Track }

// Follows both directions to their ends. Their points are the history's and then the batch's.
pub fn follow(forward: Direction, backward: Direction, history: History) -> (Track, Track)
    fails Overflow {
  from forward, backward

  // A few hundred points may all be congested, which would make the path seem noisy.
  step = max(forward.resolution.quiet_step, backward.resolution.quiet_step)
  resolution = Resolution { step, quiet_step: step, steadiness: step / 8 }
  var ours = Track(forward, history.forward, resolution, history.options)
  var theirs = Track(backward, history.backward, resolution, history.options)
  settled =
    (settled_to(forward, backward, history.options), settled_to(backward, forward, history.options))
  for number, crossing in crossings.of(forward, backward, history.options) {
    if not (is_ahead(ours, crossing.forward) or is_ahead(theirs, crossing.backward)) { continue }
    (our_end, their_end) = crossing.ends(forward, backward)
    follow_to(edit ours, our_end, edit theirs, their_end, settled)
    cross(edit ours, edit theirs, crossing, number)
  }

  follow_to(edit ours, forward.points.size, edit theirs, backward.points.size, settled)
  (ours, theirs)
}

fn is_ahead(track: Track, place: Place?) -> Bool { place is some(each) and track.is_before(each) }

// Moves both floors at a clock's step, by what the direction with the clearer view of it shows.
fn cross(edit forward: Track, edit backward: Track, crossing: Crossing, number: Size)
    fails Overflow {
  (ours, theirs) = (forward.sight(crossing.forward), backward.sight(crossing.backward))
  if ours is some(sight) and sight.on_floor >= (theirs?.on_floor else 0) {
    lead_across(edit forward, sight, edit backward, crossing, number)
  } else if theirs is some(sight) {
    swapped = Crossing { ..crossing, forward: crossing.backward, backward: crossing.forward }
    lead_across(edit backward, sight, edit forward, swapped, number)
  }
}

// We're the crossing's forward direction. Either half may have been taken in an earlier batch.
fn lead_across(edit ours: Track, sight: Sight, edit theirs: Track, crossing: Crossing, number: Size)
    fails Overflow {
  place = crossing.forward else return
  if not (sight.is_sudden or crossing.is_certain) { return }
  var shift = sight.shift, step = Step { ..sight.step, crossing: number }
  if crossing.is_certain { step.cause = :clock_jump }
  if ours.is_before(place) {
    ours.step_by(shift, step)
  } else if ours.unmatched(place) is some(taken) and taken.shift.sign() == shift.sign() {
    shift = taken.shift
  } else {
    return
  }

  opposite = crossing.backward else return
  if theirs.unmatched(opposite)?.shift.sign() != -shift.sign() {
    if not theirs.is_before(opposite) { return }
    theirs.step_by(-i128(shift), Step { ..step, timed_by: other_clock(step.timed_by) })
  }

  ours.match_step()
  theirs.match_step()
}

table other_clock(timer: Timer) -> Timer {
  :either   => :either
  :sender   => :receiver
  :receiver => :sender
}

// Returns our point at which either direction has half of what it keeps still to come.
fn settled_to(ours: Direction, theirs: Direction, options: Options) -> Size {
  max(halfway(ours, options), theirs.ranks.get(halfway(theirs, options)) else 0)
}

fn halfway(direction: Direction, options: Options) -> Size {
  max(direction.points.size - kept_windows / 2 * min(options.window, direction.points.size), 0)
}

// Follows each direction up to a point, in stretches that end at each of the layout's borders.
fn follow_to(
  edit forward: Track,
  forward_end: Size,
  edit backward: Track,
  backward_end: Size,
  settled: (Size, Size),
) fails Overflow {
  while forward.now.at < forward_end or backward.now.at < backward_end {
    var ours = min(forward.next_border(), forward_end)
    var theirs = min(backward.next_border(), backward_end)
    if ours < forward_end and (theirs == backward_end or forward.direction.ranks[ours] <= theirs) {
      theirs = beside(forward.direction.ranks[ours], backward.now.at, theirs)
    } else if theirs < backward_end {
      ours = beside(backward.direction.ranks[theirs], forward.now.at, ours)
    }

    forward.adopt()
    backward.adopt()
    if forward.now.at < settled.0
        or backward.now.at < settled.1
        or forward.has_news
        or backward.has_news {
      forward.keep(settled.0, ours)
      backward.keep(settled.1, theirs)
    }

    forward.pass(ours)
    backward.pass(theirs)
  }
}

// Returns where a stretch from point `from` ends, if the other direction's ends at our point `at`.
// Both may have a border for one corner of a slew, a few points apart.
fn beside(at: Size, from: Size, border: Size) -> Size {
  if border - at <= step_sides { border } else { max(at, from) }
}
