// All that's known about one direction before it's compared with the other.

import ./line { Overflow, Point }
import ./options { Options }
import ./piece { Piece }
import ./plateau { Resolution }
import ./probes
import ./segment { Segment }

// `count` includes the lost probes. There's a segment for each piece.
pub type Direction {
  pub readonly count: Size,
  pub readonly points: List<Point>,
  pub readonly resolution: Resolution,
  pub readonly pieces: List<Piece>,
  pub readonly segments: List<Segment>,
}
  claim segment.are_in_order(@points, @count)
  claim segment.are_sound(@segments, @points, @count)

pub spec fn Direction.is_of(self, sent: [Int], received: [Int]) -> Bool {
  @count == sent.size and probes.are_arrivals(@points, sent, received)
}

pub spec fn Direction.has_probes_of(self, other: Direction) -> Bool {
  @count == other.count and @points == other.points
}

pub fn Direction.measure(sent: [Int], received: [Int], options: Options) -> Direction
    fails Overflow {
  require sent.size == received.size
  claim if succeeds { result.is_of(sent, received) }

  points = probes.arrived(sent, received)
  resolution = plateau.resolution(points, options)
  pieces = piece.divide(points, resolution, options)
  segments = segment.of_pieces(points, sent.size, pieces, resolution)
  Direction { count: sent.size, points, resolution, pieces, segments }
}

// Returns a copy in which the piece with this index ends early, and a new one starts at point `at`.
pub fn Direction.split(self, index: Size, at: Size) -> Direction fails Overflow {
  claim if succeeds { result.has_probes_of(self) }

  var pieces = @pieces
  pieces.insert(index + 1, Piece { from: at, drift: @pieces[index].drift })
  segments = segment.of_pieces(@points, @count, pieces, @resolution)
  Direction { ..self, pieces, segments }
}

pub fn Direction.points_in(self, segment: Segment) -> [Point] {
  from = @points.partition_point(point => point.index < segment.from)
  to = @points.partition_point(point => point.index < segment.to)
  @points[from..to]
}
