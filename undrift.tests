const second = 1_000_000_000

test "drift is removed in both directions, and lost probes stay lost" {
  // The far clock is 5 s behind, and gains 20 µs a second. The path takes 4 ms each way.
  sent = [0, second, 2 * second, 3 * second, 4 * second]
  var forward = [-4_996_000_000, -3_995_979_300, lost, -1_995_940_000, -995_920_000]
  var backward = [5_004_000_000, lost, 7_003_960_000, 8_003_940_009, 9_003_920_000]
  report = correct(sent, edit forward, sent, edit backward)

  expect forward == [0, 700, lost, 0, 0]
  expect backward == [0, lost, 0, 9, 0]
  expect report.forward.map(segment => (segment.from, segment.to)) == [(0, 5)]
  expect report.backward[0].floor.at(second) == 5_003_980_000
}

test "a direction in which nothing arrived has no segments" {
  var forward = [lost, lost], backward = List<Int>()
  report = correct([1, Int.max_value()], edit forward, [], edit backward)
  expect report == Report { forward: [], backward: [] }
  expect forward == [lost, lost]
}

test "arrays of different sizes are refused" {
  var one = [5], two = [5, 6]
  expect correct([1], edit one, [1], edit two) fails :sizes_differ
  expect correct([1], edit two, [1], edit one) fails :sizes_differ
}

test "an overflow in either direction changes neither" {
  (sent, received) = each(
    ([0, -2], [7, Int.max_value()]),                   // A delay doesn't fit.
    ([0, 0], [Int.min_value() + 1, Int.max_value()]),  // The time spent queueing doesn't fit.
  )

  var good = [10, 25], bad = copy received
  expect correct([1, 2], edit good, sent, edit bad) fails :overflow
  expect correct(sent, edit bad, [1, 2], edit good) fails :overflow
  expect good == [10, 25] and bad == received
}

test "a clock can be set from 1970 to 2065, or back" {
  latest = 3_000_000_000 * second - 200 * second
  (early, late) = each((0, latest), (latest, 0))
  near = List.filled_by(200, i => 1_800_000_000 * second + i * second)
  far = List.filled_by(200, i => i * second + if i < 100 { early } else { late })
  var forward = copy far, backward = copy near
  report = correct(near, edit forward, far, edit backward)

  expect report.forward[1].cause == :clock_reset(1) and report.forward[1].shift == late - early
  expect (forward + backward).all(delay => delay == 0)
}
