// Matches a direction's last step with the opposite one in the other direction, which may come much
// later, and settles a size that a queue hid.

import ../line { Overflow, Wide }
import ./history { Taken }
import ./rises { Rises }
import ./track { Track }

pub fn has_unmatched_step(track: Track) -> Bool { track.now.taken?.is_matched == false }

// Returns the step that was taken at about point `at`, if the other direction hasn't matched it.
pub fn unmatched_at(track: Track, at: Size) -> Taken? {
  taken = try track.now.taken
  is_here = at == track.done_to() or (i128(at) - taken.at).abs() <= track.options.window
  if is_here and not taken.is_matched { taken } else { none }
}

// Returns whether the other direction's step may be the rest of our last one. That has to be
// recent, or else too large for a route.
pub fn may_be_matched_by(track: Track, shift: Wide) -> Bool {
  taken = track.now.taken else return false
  if taken.is_matched or shift.sign() != -taken.shift.sign() { return false }
  if (i128(track.now.at) - taken.at) / 2 <= track.options.window and taken.is_partial {
    return true
  }

  (taken.is_certain or shift.abs() > track.options.max_round_trip)
    and 2 * (shift + taken.shift).abs() < shift.abs()
}

pub fn match_step(edit track: Track) {
  if edit track.now.taken is some(taken) { taken.is_matched = true }
}

// We've just taken a step by ourselves. It may be the rest of the other direction's last. If not,
// and it was a clock's, that one's half is still to show.
pub fn tell(edit ours: Track, edit theirs: Track) fails Overflow {
  taken = ours.now.taken else return
  shift = i128(taken.shift)
  if may_be_matched_by(theirs, shift) {
    complete(edit theirs, -shift)
    match_step(edit theirs)
    match_step(edit ours)
  } else {
    suspect(edit theirs, -F64(shift))
    if taken.is_certain or shift > 0 { theirs.now.owed = Int.of(-shift) }
  }
}

// Our last step has turned out to be half of a clock's step of this size. If it was a fall out of a
// queue, the floor goes the rest of the way, which isn't listed as another.
pub fn complete(edit track: Track, shift: Wide) fails Overflow {
  edit taken = track.now.taken else return
  if taken.is_partial and shift < taken.shift < 0 {
    track.now.floor = track.now.floor.raised(shift - taken.shift)
    height = track.now.rises.last - F64(shift - taken.shift)
    track.now.rises = Rises { earlier: height, last: height }
    (taken.is_partial, track.bookmark.has_news) = (false, true)
  }
}

// Notes that the floor may be higher by this much, under a queue.
pub fn suspect(edit track: Track, rise: F64) {
  if rise > 0.0 { track.now.rises.add(rise, rise, true, track.resolution) }
}

// A step's size is settled once the floor after it has shown. That may still be a queue's level, so
// a clock's step waits for its other half.
pub fn confirm(edit track: Track, to: Size) {
  require track.now.at <= to <= track.direction.points.size

  points = track.direction.points[track.now.at..to]
  if edit track.now.taken is some(taken)
      and taken.is_partial
      and (taken.is_matched or not taken.is_certain)
      and track.resolution.count_on(track.now.floor, points)
        >= max(track.options.window, points.size / 8) {
    (taken.is_partial, track.bookmark.has_news) = (false, true)
  }
}
