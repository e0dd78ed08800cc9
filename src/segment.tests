import ./traces { alone, drifting, ms, second, waits }

fn segments(points: [Point], count: Size) -> List<Segment> {
  survey = alone(points)
  of_pieces(points, count, piece.divide(survey), survey.resolution, second)
}

fn changes(points: [Point]) -> List<(Cause, Int)> {
  segments(points, points.size)[1..].map(segment => (segment.cause, segment.shift))
}

test "a shift is measured without the drift" {
  shift = each(-3600 * second, -ms, ms, 7_654_321)
  expect changes(drifting(200, i => if i < 90 { 0 } else { shift })) == [(:route_change, shift)]
}

test "a jump of the sender's clock isn't counted as time in which to drift" {
  reset = each(-3600 * second, 3600 * second)
  var points = drifting(200, _ => 0)
  for edit point in points[90..] {
    point.time += reset
    point.delay -= reset
  }

  // The gap is then taken from the receiver's clock, by which it's 40 µs longer. That drifts by 2
  // ns.
  expect changes(points) == [(:route_change, -reset - 2)]
}

test "a move of less than a step isn't a route change" {
  expect changes(drifting(200, i => if i < 90 { 0 } else { 800_000 })) == [(:drift_change, 800_000)]
}

test "drift that keeps changing is followed, and shows no step" {
  wander = each(-1, 1)
  points = drifting(3000, i => wander * 3 * i * i)
  for segment in segments(points, points.size) {
    expect segment.cause != :route_change
    expect points[segment.from..segment.to].all(point => segment.floor.height(point) < ms)
  }
}

test "a brief dip keeps the drift around it, and so keeps its queueing" {
  points = drifting(200, i => match i {
    99 => -9 * ms
    100 => -9 * ms + 300_000
    else => 0
  })

  expect segments(points, 200)[1].floor.height(points[100]) == 300_000
  expect changes(points) == [(:route_change, -9 * ms), (:route_change, 9 * ms)]
}

test "the drift during a long outage isn't a step" {
  queue = waits(each(0..5), 4000, 100_000)
  points = drifting(4000, i => queue[i]).filter(point => point.index < 200 or point.index >= 3800)
  expect segments(points, 4000).size == 1
}

test "lost probes go with the segment before them, or the first" {
  all = drifting(200, i => if i < 100 { 0 } else { 9 * ms })
  points = all.filter(point => point.index is 5..=94 | 105..=194)
  expect segments(points, 200).map(segment => (segment.from, segment.to)) == [(0, 105), (105, 200)]
}

test "congestion that lasts to the end doesn't tilt the floor" {
  queue = waits(1, 600, 10 * ms)
  points = drifting(600, i => if i < 200 { 0 } else { 5 * ms + queue[i] })
  expect segments(points, 600).map(segment => segment.floor.height(points[599]))
    == [5 * ms + queue[599]]
}
