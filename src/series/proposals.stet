// Reads the floors that a direction's layout proposes.
//
// A batch is laid out together with the points that were kept from before it, as a batch by itself
// would be. The layout can't see further back, so its floors and steps are only proposals.

import ../direction { Direction }
import ../line { Line, Overflow }
import ../options { Options }
import ../piece { end_of }
import ../plateau { Resolution }
import ./history { Footing }

pub type Proposals {
  pub readonly direction: read Direction,

  // The best line for each of the layout's segments, apart from a raised end.
  pub readonly lines: List<Line>,
}
  claim @lines.size <= @direction.segments.size and (@lines.size > 0 or @direction.points.size == 0)

pub fn Proposals.new(
  direction: Direction,
  has_raised_end: Bool,
  resolution: Resolution,
  options: Options,
) -> Proposals fails Overflow {
  from direction
  require not has_raised_end or direction.segments.size > 1
  claim if succeeds { result.direction == direction }

  sure = direction.segments.size - Int(has_raised_end)
  Proposals {
    direction,
    lines: List.filled_by(sure, i => best_line(direction, i, resolution, options)),
  }
}

// A steady queue can pass for idle, and give the other direction its drift. So a segment that keeps
// to a line of its own has that one.
fn best_line(direction: Direction, index: Size, resolution: Resolution, options: Options) -> Line
    fails Overflow {
  require index < direction.segments.size

  (points, floor) = (direction.points_in(index), direction.segments[index].floor)
  if points.size < options.window { return floor }
  own = line.fit(points, direction.limit)
  if 2 * resolution.count_on(own, points) > points.size { own } else { floor }
}

// Returns the index of the segment for point `at`, unless that's the end.
pub fn Proposals.segment(self, at: Size) -> Size? {
  require at <= @direction.points.size
  claim (result is none) == (at == @direction.points.size)
  claim if result is some(index) {
    index < @lines.size
      and at < end_of(@direction.pieces[..@lines.size], index, @direction.points.size)
  }

  if at == @direction.points.size { return none }
  min(@direction.piece_at(at), @lines.size - 1)
}

// Returns the index of a segment that begins at point `at`.
pub fn Proposals.segment_from(self, at: Size) -> Size? {
  require at <= @direction.points.size

  index = try @segment(at)
  if @direction.pieces[index].from == at { index } else { none }
}

// Returns the point after `at` at which a segment next begins, or else the end.
pub fn Proposals.border_after(self, at: Size) -> Size {
  require at <= @direction.points.size
  claim at <= result <= @direction.points.size
  claim if at < @direction.points.size { at < result }

  index = @segment(at) else return at
  end_of(@direction.pieces[..@lines.size], index, @direction.points.size)
}

// Returns where the layout has the footing's last step, or else 0. Congestion can move one a long
// way, but not after the footing has left it behind.
pub fn Proposals.find_again(self, footing: Footing, options: Options) -> Size {
  taken = footing.taken else return 0
  var nearest: Size = 0, least = i128.max_value()
  for i, segment in @direction.segments {
    at = @direction.pieces[i].from
    distance = (i128(at) - taken.at).abs()
    if not @direction.has_step(i) or segment.shift.sign() != taken.shift.sign() { continue }
    may_have_moved = i128(footing.at) - taken.at <= options.window
      and not @direction.is_clear(i)
      and 2 * (i128(segment.shift) - taken.shift).abs() < i128(taken.shift).abs()
    if distance < least and (distance <= options.window or may_have_moved) {
      (nearest, least) = (at, distance)
    }
  }

  nearest
}
