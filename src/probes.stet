// Goes from the caller's arrays to points, and from segments back to an array.

import ./line { Overflow, Point, is_ordinary, narrow }
import ./segment { Segment, are_in_order, cover, have_ordinary_floors }

// The receive time of a probe that never arrived.
pub const lost = Int.min_value()

// The probes that arrived were sent and received at ordinary times.
pub spec fn are_ordinary(sent: [Int], received: [Int]) -> Bool {
  sent.size == received.size and every i in 0..received.size {
    received[i] == lost or (is_ordinary(sent[i]) and is_ordinary(received[i]))
  }
}

// The points are exactly the probes that arrived.
pub spec fn are_arrivals(points: [Point], sent: [Int], received: [Int]) -> Bool {
  sent.size == received.size
    and (every point in points {
      point.index < received.size
        and received[point.index] != lost
        and point.time == sent[point.index]
        and point.delay == received[point.index] - sent[point.index]
    })
    and (every i in 0..received.size {
      received[i] == lost or any point in points { point.index == i }
    })
}

// Returns how many of the probes before this index arrived.
pub spec fn arrivals_before(received: [Int], index: Int) -> Int {
  received[..index.clamp(0, received.size)].count(time => time != lost)
}

pub spec fn are_counted(points: [Point], received: [Int]) -> Bool {
  every at, point in points { arrivals_before(received, point.index) == at }
}

pub fn arrived(sent: [Int], received: [Int]) -> List<Point> fails Overflow {
  require sent.size == received.size
  claim if are_ordinary(sent, received) { succeeds and line.are_ordinary(result, 0) }
  claim if succeeds { are_counted(result, received) }
  claim if succeeds { are_arrivals(result, sent, received) }
  claim if succeeds { are_in_order(result, sent.size) }

  var points = List<Point>()
  for index, arrival in received {
    invariant points.size == arrivals_before(received, index) and are_counted(points, received)

    if arrival == lost { continue }
    points.push(Point { index, time: sent[index], delay: narrow(i128(arrival) - sent[index]) })
  }

  points
}

// Each of the segment's probes that arrived has its height above the floor as its delay.
pub spec fn are_heights(delays: [Int], sent: [Int], received: [Int], segment: Segment) -> Bool {
  segment.to <= min(delays.size, min(sent.size, received.size))
    and every i in segment.from..segment.to {
      received[i] == lost or delays[i] == received[i] - sent[i] - segment.floor.at(sent[i])
    }
}

// None of the probes that arrived is under the floor of its segment, and each has a segment.
pub spec fn are_above_floors(sent: [Int], received: [Int], segments: [Segment]) -> Bool {
  sent.size == received.size and every i in 0..received.size {
    received[i] == lost or any segment in segments {
      segment.holds(i) and received[i] - sent[i] >= segment.floor.at(sent[i])
    }
  }
}

// Returns each probe's height above the floor of its segment, or `lost`.
pub fn queueing(sent: [Int], received: [Int], segments: [Segment]) -> List<Int> fails Overflow {
  require sent.size == received.size
  proved require cover(segments, received.size)
  proved require are_above_floors(sent, received, segments)
  claim if are_ordinary(sent, received) and have_ordinary_floors(segments) { succeeds }
  claim if succeeds { result.size == received.size }
  claim if succeeds {
    every i in 0..received.size { received[i] == lost or result[i] >= 0 }
  }

  claim if succeeds {
    every i in 0..received.size {
      if received[i] == lost { result[i] == lost }
    }
  }

  claim if succeeds {
    every segment in segments { are_heights(result, sent, received, segment) }
  }

  var delays = List.filled(received.size, lost)
  for done, segment in segments {
    invariant every earlier in segments[..done] { are_heights(delays, sent, received, earlier) }

    for i in segment.from..segment.to {
      invariant every k in segment.from..i {
        received[k] == lost or delays[k] == received[k] - sent[k] - segment.floor.at(sent[k])
      }

      if received[i] == lost { continue }
      delays[i] = narrow(i128(received[i]) - sent[i] - segment.floor.at(sent[i]))
    }
  }

  delays
}
