// All that's known about one direction before it's compared with the other.

import ./line { Overflow, Point }
import ./options { Options }
import ./piece { Piece }
import ./plateau { Resolution }
import ./probes
import ./segment { Segment }

// `count` includes the lost probes. There's a segment for each piece.
pub data Direction {
  count: Size,
  points: List<Point>,
  resolution: Resolution,
  pieces: List<Piece>,
  segments: List<Segment>,
}

pub fn Direction.measure(sent: [Int], received: [Int], options: Options) -> Direction
    fails Overflow {
  require sent.size == received.size

  points = probes.arrived(sent, received)
  resolution = plateau.resolution(points, options)
  pieces = piece.divide(points, resolution, options)
  segments = segment.of_pieces(points, sent.size, pieces, resolution)
  Direction { count: sent.size, points, resolution, pieces, segments }
}

// Returns a copy in which the piece with this index ends early, and a new one starts at point `at`.
pub fn Direction.split(self, index: Size, at: Size) -> Direction fails Overflow {
  var pieces = @pieces
  pieces.insert(index + 1, Piece { from: at, drift: @pieces[index].drift })
  segments = segment.of_pieces(@points, @count, pieces, @resolution)
  Direction { ..self, pieces, segments }
}

pub fn Direction.points_in(self, segment: Segment) -> [Point] {
  from = @points.partition_point(point => point.index < segment.from)
  to = @points.partition_point(point => point.index < segment.to)
  @points[from..to]
}
