// A busy link hides its floor, but its queue moves smoothly, so a step still shows as a jump.

import ./line { Line, Point, Wide }

// A queue is judged by this many points on each side of a place.
pub const around = 32

// A jump may be this many points from where the other direction puts it.
const nearby = 3

// Delays are too rough to rule a step out if they jump more than once in this many points.
pub const points_per_jump = 8

// Returns whether the floor could have shifted at about point `at`. It couldn't if the delays there
// seldom jump by half as much, and don't at that point.
pub fn allow_step(points: [Point], at: Size, shift: Wide, floor: Line) -> Bool {
  (from, to) = (max(at - around, 1), min(at + around, points.size))
  var jumps = 0
  for i in from..to {
    change = floor.height(points[i]) - floor.height(points[i - 1])
    if 2 * change.abs() < shift.abs() { continue }
    if (i - at).abs() <= nearby and change.sign() == shift.sign() { return true }
    jumps += 1
  }

  jumps * points_per_jump > to - from
}
