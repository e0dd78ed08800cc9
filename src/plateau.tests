import ./traces { alone, drifting, ms, waits }

fn spans(points: [Point]) -> List<(Int, Int)> {
  alone(points).plateaus.map(plateau => (plateau.from, plateau.to))
}

test "drift alone is one plateau, if it fills a window" {
  expect spans(drifting(320, _ => 0)) == [(0, 320)]
  expect spans(drifting(32, _ => 0)) == [(0, 32)]
  expect spans(drifting(31, _ => 0)) == []
}

test "a step ends a plateau" {
  shift = each(-20 * ms, -ms, ms, 20 * ms)
  expect spans(drifting(320, i => if i < 160 { 0 } else { shift })) == [(0, 160), (160, 320)]
}

test "a plateau doesn't keep the first probes after a rise" {
  expect spans(drifting(320, i => if i < 158 { 0 } else { 9 * ms })) == [(0, 158), (160, 320)]
}

test "a plateau reaches across congestion" {
  queue = waits(each(0..10), 640, 10 * ms)
  expect spans(drifting(640, i => if 160 <= i < 480 { 5 * ms + queue[i] } else { 0 })) == [(0, 640)]
}

test "a plateau doesn't reach across a dip" {
  expect spans(drifting(324, i => if i == 162 { -9 * ms } else { 0 })) == [(0, 160), (164, 324)]
}

test "noise makes the resolution coarser, and steps don't" {
  queue = waits(1, 640, 10 * ms)
  expect 10 * ms < alone(drifting(640, i => queue[i])).resolution.step < 50 * ms
  expect alone(drifting(640, i => i / 50 * 9 * ms)).resolution.step == ms
}

test "a queue that pauses as it fills and drains isn't a plateau" {
  // It gains 0.5 ms a probe, and stays at 10 ms for two windows.
  points = drifting(640, i => (min(i - 236, 340 - i) * ms / 2).clamp(0, 10 * ms))
  expect spans(points).size == 1
}

test "a level of that length is a plateau if it begins suddenly" {
  points = drifting(640, i => if i < 256 { 0 } else { ((340 - i) * ms / 2).clamp(0, 10 * ms) })
  expect spans(points).size == 3
}

test "a link that's 80% busy is one plateau" {
  seed = each(0..10)
  (work, idle) = (waits(seed, 3000, ms), waits(seed + 100, 3000, ms * 5 / 4))
  var queue: List<Int> = [0]
  for i in 1..3000 { queue.push(max(queue[i - 1] + work[i] - idle[i], 0)) }
  expect spans(drifting(3000, i => queue[i])).size == 1
}
