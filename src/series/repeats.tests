import ../traces { drifting }

// Each bit gives a point one of two delays, or else one of two send times.
fn of_bits(bits: Int, count: Size, is_sent: Bool) -> List<Point> {
  List.filled_by(count, index => {
    bit = (bits >> index) & 1
    if is_sent {
      Point { index, time: bit, delay: -bit }
    } else {
      Point { index, time: 0, delay: bit }
    }
  })
}

fn fits(earlier: [Point], later: [Point], size: Int) -> Bool {
  earlier.last_items(size).map(point => (point.time, point.arrival()))
    == later[..size].map(point => (point.time, point.arrival()))
}

test "the longest run is the one that trying every size finds" {
  (earlier_size, later_size, is_sent) = (each(0..7), each(0..7), each(false, true))
  for bits in 0..1 << (earlier_size + later_size) {
    earlier = of_bits(bits, earlier_size, is_sent)
    later = of_bits(bits >> earlier_size, later_size, is_sent)
    var size = min(earlier_size, later_size)
    while not fits(earlier, later, size) { size -= 1 }
    expect longest_run(earlier, later) == size
  }
}

test "a run has to reach the last of the earlier points" {
  points = drifting(100, _ => 0)
  expect longest_run(points[..60], points[50..]) == 10
  expect longest_run(points[..60], points[50..59]) == 0
  expect longest_run(points[..60], points[60..]) == 0
}

test "many points with the same times don't make the search slow" {
  same = List.filled(200_000, Point { index: 0, time: 0, delay: 0 })
  expect longest_run(same + [Point { index: 0, time: 1, delay: 0 }], same) == 0
  expect longest_run(same, same[1..]) == same.size - 1
}
