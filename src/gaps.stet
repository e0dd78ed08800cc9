// Has both halves of a reset time the gap around it by the same clock.
//
// A shift leaves out the drift between the probes on either side of it. One clock counts its own
// jump as part of that time, and if the gap is long, there's no telling which. Either will do, but
// unless both directions choose alike, their shifts differ by the drift across the whole jump.

import ./direction { Direction }
import ./line { Overflow, Wide }
import ./options { Options }
import ./resets
import ./segment

pub fn agree(edit forward: Direction, edit backward: Direction, options: Options) fails Overflow {
  claim if forward.is_ordinary() and backward.is_ordinary() { succeeds }
  claim forward.has_probes_of(old forward), backward.has_probes_of(old backward)

  any_size = Options { ..options, match_tolerance: Int.max_value() }
  var ours = forward.pieces, theirs = backward.pieces
  for i, step in resets.suspected(forward, backward, any_size) {
    :clock_reset(j) = step.cause else continue
    if (i128(step.shift) + backward.segments[j].shift).abs() <= options.match_tolerance { continue }

    // The near clock sends our probes and receives theirs.
    (our_near, our_far) = gaps_before(forward, i)
    (their_far, their_near) = gaps_before(backward, j)
    if doubt(our_near, their_near, options) <= doubt(our_far, their_far, options) {
      (ours[i].timed_by, theirs[j].timed_by) = (:sender, :receiver)
    } else {
      (ours[i].timed_by, theirs[j].timed_by) = (:receiver, :sender)
    }
  }

  forward.set_pieces(ours)
  backward.set_pieces(theirs)
}

// Returns the time between the probes on either side of a step, by the sender's clock and by the
// receiver's.
fn gaps_before(direction: Direction, index: Size) -> (Wide, Wide) {
  require 0 < index < direction.pieces.size

  last = direction.points[direction.pieces[index].from - 1]
  segment.gaps_between(
    direction.segments[index - 1].floor,
    last.time,
    direction.segments[index].floor,
  )
}

// A clock that plainly went back is the one that jumped. Otherwise it's likelier the one that ran
// further.
fn doubt(ours: Wide, theirs: Wide, options: Options) -> (Bool, i128) {
  (segment.went_back(min(ours, theirs), options.max_round_trip), ours.abs() + theirs.abs())
}
