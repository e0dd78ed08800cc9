// If just one direction is idle, it shows all that the clocks do. So it gives the other its drift,
// and whatever else the other's delays do is queueing or a change of route.

import ./busy
import ./direction { Direction }
import ./line { Drift, Line, Overflow, Point, beneath, difference }
import ./options { Options, window_parts }
import ./piece { Piece, keep_to, share_out }

// Most of the points have to be on the line in every run of this many windows. A rise that lasts
// under a window then leaves a direction idle.
const stretch_windows = 2

// One in this many of the other direction's points may come before the idle one's, and as many
// after.
const points_per_unmatched = 8

// Lays out both directions again if just one is idle, and returns whether it did.
pub fn share_drift(edit forward: Direction, edit backward: Direction, options: Options) -> Bool
    fails Overflow {
  match (idle_line(forward, options), idle_line(backward, options)) {
    (some(floor), none) => lead(edit forward, floor, edit backward, options)
    (none, some(floor)) => lead(edit backward, floor, edit forward, options)
    else => false
  }
}

// Returns the line beneath a direction, if it's idle.
fn idle_line(ours: Direction, options: Options) -> Line? fails Overflow {
  if ours.points.is_empty() { return none }
  floor = line.fit(ours.points, ours.limit)
  heights = ours.points.map(point => F64(floor.height(point)))
  if keep_to_a_level(heights, 0.0, options) { floor } else { none }
}

// Returns whether, all through the heights, most are within half of the smallest step of one level.
fn keep_to_a_level(heights: [F64], floor: F64, options: Options) -> Bool {
  require heights.size > 0

  stretch = min(stretch_windows * min(options.window, heights.size), heights.size)
  half = F64(options.min_step) / 2.0

  // That's usually just above the floor, but a few low points can leave the floor far under it.
  median = heights[..stretch].sorted_by(height => height)[stretch / 2]
  [floor + half, median].any(level => {
    var near = 0
    for i, height in heights {
      near += Int((height - level).abs() <= half)
      if i >= stretch { near -= Int((heights[i - stretch] - level).abs() <= half) }
      if i + 1 >= stretch and 2 * near <= stretch { return false }
    }

    true
  })
}

// Returns whether the idle direction has enough points to show the clocks for all of the other's.
fn covers(idle: Direction, other: Direction) -> Bool {
  most = other.points.size / points_per_unmatched
  idle.points.size >= window_parts
    and idle.ranks[0] <= most
    and other.points.size - idle.ranks[idle.points.size - 1] <= most
}

fn lead(edit idle: Direction, floor: Line, edit other: Direction, options: Options) -> Bool
    fails Overflow {
  // A brief slew leaves a direction idle, but where the path is quiet it's followed all the same.
  if other.points.is_empty()
      or not covers(idle, other)
      or (idle.pieces + other.pieces).any(piece => piece.is_bend) {
    return false
  }

  if idle.segments.any(segment => i128(segment.shift).abs() > idle.resolution.band()) {
    return false
  }

  drift = -floor.drift
  trips = other.points.map(point => F64(floor.at(Int(point.arrival())) + point.delay))
  var pieces: List<Piece> = [Piece { from: 0, drift }]
  for border in busy.borders(trips, other.resolution, options) {
    if pieces[pieces.size - 1].from < border.at < other.points.size {
      pieces.push(Piece { from: border.at, drift, is_bend: border.is_bend })
    }
  }

  idle.set_pieces([Piece { from: 0, drift: floor.drift }])
  other.set_pieces(pieces)
  true
}
