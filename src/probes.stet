// Goes from the caller's arrays to points, and from segments back to an array.

import ./line { Overflow, Point, narrow }
import ./segment { Segment }

// The receive time of a probe that never arrived.
pub const lost = Int.min_value()

pub fn arrived(sent: [Int], received: [Int]) -> List<Point> fails Overflow {
  require sent.size == received.size

  var points = List<Point>()
  for index, arrival in received {
    if arrival == lost { continue }
    points.push(Point { index, time: sent[index], delay: narrow(i128(arrival) - sent[index]) })
  }

  points
}

// Returns each probe's height above the floor of its segment, or `lost`.
pub fn queueing(sent: [Int], received: [Int], segments: [Segment]) -> List<Int> fails Overflow {
  require sent.size == received.size

  var delays = List.filled(received.size, lost)
  for segment in segments {
    for i in segment.from..segment.to {
      if received[i] == lost { continue }
      delays[i] = narrow(i128(received[i]) - sent[i] - segment.floor.at(sent[i]))
    }
  }

  delays
}
