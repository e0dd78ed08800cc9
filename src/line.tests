fn points_of(pairs: [(Int, Int)]) -> List<Point> {
  List.filled_by(pairs.size, index => Point { index, time: pairs[index].0, delay: pairs[index].1 })
}

fn heights(pairs: [(Int, Int)], limit: DriftLimit = unit_drift) -> List<i128> {
  points = points_of(pairs)
  line = fit(points, limit)
  points.map(point => line.height(point))
}

test "the line follows the lowest delays, and ignores the rest" {
  expect heights([(0, 50), (100, 90), (200, 52), (300, 60), (400, 54)]) == [0, 39, 0, 7, 0]
  expect heights([(0, -50), (100, -44), (200, -52)]) == [0, 7, 0]
}

test "points that share a time show no drift" {
  expect heights([(5, 9)]) == [0]
  expect heights([(5, 9), (5, 2), (5, 4)]) == [7, 0, 2]
}

test "a line is no steeper than the limit" {
  expect heights([(0, 0), (100, 100)], unit_drift / 4) == [0, 75]
  expect heights([(0, 100), (100, 0)], unit_drift / 4) == [75, 0]
}

test "a year of drift is removed to the nanosecond" {
  day = 86_400_000_000_000
  pairs = List.filled_by(365, i => (1_800_000_000_000_000_000 + i * day, i * 3_196_800_001))
  expect heights(pairs).all(height => height == 0)
}

test "differences beyond 64 bits are an overflow" {
  expect heights([(Int.min_value(), 0), (Int.max_value(), 0)]) fails Overflow {}
  expect heights([(0, Int.min_value()), (1, Int.max_value() - 1)]) fails Overflow {}
}

// The total height that's left by the highest line of this slope that has no point below it.
fn total_height(points: [Point], slope: F64) -> F64 {
  levels = points.map(point => F64(point.delay) - slope * F64(point.time))
  lowest = levels.min() else panic("there are points")
  levels.sum(level => level - lowest)
}

test "no line through two points fits better" (first: (u8, u8), rest: List<(u8, u8)>) {
  // Times are coarse, so that they often tie.
  points = points_of(([first] + rest).map(((time, delay)) => (Int(time % 16) * 100, Int(delay))))
  line = fit(points, unit_drift)
  expect points.map(point => line.height(point)).min() == 0

  fitted = total_height(points, F64(line.drift) / F64(unit_drift))
  for a in points {
    for b in points.filter(point => point.time > a.time) {
      slope = (F64(b.delay - a.delay) / F64(b.time - a.time)).clamp(-1.0, 1.0)
      expect fitted <= total_height(points, slope) + 0.000001
    }
  }
}

test "a round trip leaves out the clocks' offset" {
  // The path takes 40 out and 30 back, and this probe queued for 5 on its way out.
  offset = each(0, -1000, 1_000_000)
  out = Line { time: 0, delay: 40 + offset, drift: 0 }
  back = Line { time: 0, delay: 30 - offset, drift: 0 }
  point = Point { index: 0, time: 7, delay: 45 + offset }
  expect back.round_trip(point) == 75 and out.round_trip_with(back, point) == 70
}
