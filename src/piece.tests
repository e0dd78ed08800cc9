import ./traces { alone, drifting, ms }

fn starts(points: [Point]) -> List<Int> { divide(alone(points)).map(piece => piece.from) }

test "a step is cut at the exact probe, wherever it falls in a window" {
  shift = each(-20 * ms, -ms, ms, 20 * ms)
  at = each(64..128)
  expect starts(drifting(200, i => if i < at { 0 } else { shift })) == [0, at]
}

test "a staircase is cut at each step" {
  shift = each(-3 * ms, 3 * ms)
  expect starts(drifting(250, i => i / 50 * shift)) == [0, 50, 100, 150, 200]
}

test "a rise that lasts under a window is queueing" {
  from = each(0, 100, 175)
  expect starts(drifting(200, i => if from <= i < from + 25 { 9 * ms } else { 0 })) == [0]
}

test "a dip is a piece, however brief" {
  expect starts(drifting(200, i => if i == 99 { -9 * ms } else { 0 })) == [0, 99, 100]
  expect starts(drifting(200, i => if i < 3 { -9 * ms } else { 0 })) == [0, 3]
  expect starts(drifting(200, i => if i >= 197 { -9 * ms } else { 0 })) == [0, 197]
}

test "a change of drift is cut where the lines meet" {
  change = each(-300_000, 300_000)
  [_, cut] = starts(drifting(400, i => max(i - 200, 0) * change)) else panic("two pieces")
  expect 200 <= cut <= 202
}

test "too few points for a window are one piece" {
  expect starts(drifting(0, _ => 0)) == []
  expect starts(drifting(20, i => i / 10 * 9 * ms)) == [0]
}
