// All that's known about one direction before it's compared with the other.

import ./line { Overflow, Point }
import ./options { Options }
import ./piece
import ./plateau { Resolution }
import ./probes
import ./segment { Segment }

pub data Direction { points: List<Point>, resolution: Resolution, segments: List<Segment> }

pub fn Direction.measure(sent: [Int], received: [Int], options: Options) -> Direction
    fails Overflow {
  require sent.size == received.size

  points = probes.arrived(sent, received)
  resolution = plateau.resolution(points, options)
  pieces = piece.divide(points, resolution, options)
  segments = segment.of_pieces(points, sent.size, pieces, resolution)
  Direction { points, resolution, segments }
}

pub fn Direction.points_in(self, segment: Segment) -> [Point] {
  from = @points.partition_point(point => point.index < segment.from)
  to = @points.partition_point(point => point.index < segment.to)
  @points[from..to]
}
