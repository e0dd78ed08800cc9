// Takes a step in one direction of a series, which moves its floor at the next point. lone.stet and
// sights.stet find the steps to take.

import ../line { Line, Overflow, Wide, drift_between, narrow }
import ../options { window_parts }
import ../piece { Timer }
import ../plateau { step_sides }
import ../queues { largest_jump }
import ../segment
import ./course { Step }
import ./history { Taken }
import ./rises { Rises }
import ./track { Track }

// Returns the index of a segment that begins at the next point, unless its step has been taken.
pub fn untaken_border(track: Track) -> Size? {
  index = try track.proposals.segment_from(track.now.at)
  if index > 0 and track.now.at > track.done_to() { index } else { none }
}

// Returns whether a step at point `at` is still to be taken.
pub fn is_untaken(track: Track, at: Size) -> Bool {
  track.done_to() < at < track.direction.points.size and track.now.at - at <= step_sides
}

// Returns whether half of a shift comes within a few points, beside point `at`. The last few may be
// the start of a slew, so there it takes a jump from one point to the next.
pub fn is_sudden(track: Track, at: Size, shift: Wide, floor: Line) -> Bool {
  require at <= track.direction.points.size

  points = track.direction.points
  (early, late) = (max(at - step_sides, 0), min(at + step_sides, points.size))
  jump = if shift > 0 {
    largest_jump(points, early, late, floor)
  } else {
    largest_jump(points, late, early, floor)
  }

  2 * jump >= shift.abs()
    and (points.size - at >= window_parts
      or (any i in max(early, 1)..late {
        4 * (floor.height(points[i]) - floor.height(points[i - 1])) * shift.sign()
          >= 3 * track.resolution.step
      }))
}

// Returns the size of a step that raises the floor's line by this much at the next point. They
// differ if the sender's clock jumped, since the line drifts through that time too.
pub fn jump_of(track: Track, rise: Wide, step: Step) -> Int fails Overflow {
  (points, floor) = (track.direction.points, track.now.floor)
  next = points.get(track.now.at) else return narrow(rise)
  last = points[max(track.now.at - 1, 0)]
  after = Line { time: next.time, delay: narrow(floor.at(next.time) + rise), drift: floor.drift }
  segment.jump(floor, last.time, after, after.drift, step.timed_by, track.options.max_round_trip)
}

// Moves the floor to a level, by a step at the next point.
pub fn move_by(edit track: Track, shift: Wide, step: Step, is_partial: Bool) fails Overflow {
  next = track.direction.points.get(track.now.at) else return
  jump = jump_of(track, shift, step)
  track.now.floor = track.now.floor.raised(shift)
  height = F64(track.now.floor.height(next))
  track.now.rises = Rises { earlier: height, last: height }
  record(edit track, jump, step, is_partial)
}

// Returns the floor that a step at the next point would leave.
pub fn floor_after(track: Track, shift: Wide, timed_by: Timer) -> Line fails Overflow {
  (points, floor) = (track.direction.points, track.now.floor)
  next = points.get(track.now.at) else return floor
  last = points[max(track.now.at - 1, 0)]
  senders = i128(next.time) - last.time
  gap = segment.true_gap(senders, senders + shift, timed_by, track.options.max_round_trip)
  delay = floor.at(last.time) + drift_between(floor.drift, 0, narrow(gap)) + shift
  Line { time: next.time, delay: narrow(delay), drift: floor.drift }
}

// Moves the floor by a step at point `at`, or at the next if that one has been passed.
pub fn step_by(edit track: Track, at: Size, shift: Wide, step: Step, is_partial: Bool)
    fails Overflow {
  require at <= track.direction.points.size
  claim track.direction == old track.direction

  if at > track.now.at { track.pass(at, may_sink: false) }
  track.now.floor = floor_after(track, shift, step.timed_by)
  record(edit track, narrow(shift), step, is_partial)
}

// Notes a step at the next point, to which the floor has been moved.
fn record(edit track: Track, shift: Int, step: Step, is_partial: Bool) {
  is_certain = step.cause is :clock_jump
  track.note_step(
    Taken { at: track.now.at, shift, is_certain, is_matched: false, is_partial },
    step,
  )

  // The floor is out by this much if the wrong clock was taken for the one that jumped.
  doubt = F64(drift_between(track.now.floor.drift, 0, shift).abs())
  if doubt > F64(track.resolution.step) {
    track.now.rises.add(doubt, doubt, false, track.resolution)
  }

  if edit track.now.met is some(met) {
    met.shifted = met.shifted.saturating_add(shift)
    met.has_jumped = met.has_jumped or is_certain
  }
}
