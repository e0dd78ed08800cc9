import ./traces { ms, second }

const count = 60

// A probe each second, from `start`. `sender` and `receiver` give each clock's error at a time.
fn probing(start: Int, sender: fn(Int) -> Int, receiver: fn(Int) -> Int) -> List<Point> {
  List.filled_by(count, index => {
    time = start + index * second
    Point { index, time: time + sender(time), delay: 20 * ms + receiver(time) - sender(time) }
  })
}

test "probes are put in their true order, however the clocks are set" {
  (near_jump, far_jump) = (each(-3600, -9, 0, 9) * second, each(-3600, -9, 0, 3600) * second)
  at = each(5100, 5600) * ms
  forward = probing(
    0,
    time => if time < at { 0 } else { near_jump },
    time => 77 * second + if time < 2 * at { 0 } else { far_jump },
  )

  backward = probing(
    500 * ms,
    time => 77 * second + if time < 2 * at { 0 } else { far_jump },
    time => if time < at { 0 } else { near_jump },
  )

  expect ranks(forward, backward, Options {}) == List.filled_by(count, i => i)
  expect ranks(backward, forward, Options {}) == List.filled_by(count, i => i + 1)
}

// The far clock is set an hour ahead while probe 5 is queued, and probe 6 gets there just before.
test "a probe that overtakes another at a reset doesn't upset the order afterward" {
  jump = 3600 * second
  var forward = probing(0, _ => 0, time => if time < 7 * second { 0 } else { jump })
  forward[5].delay += second + ms + jump
  backward = probing(500 * ms, time => if time < 6100 * ms { 0 } else { jump }, _ => 0)

  expect ranks(forward, backward, Options {})[30..] == List.filled_by(30, i => i + 30)
  expect ranks(backward, forward, Options {})[30..] == List.filled_by(30, i => i + 31)
}

test "whichever probes are held up across a reset, those well away from it are in their true order" {
  (jump, held) = (each(-3600, -9, 9, 3600) * second, each(3..7))
  var forward = probing(0, _ => 0, time => if time < 7 * second { 0 } else { jump })
  for i in held..each(held + 1..=7) { forward[i].delay += 6100 * ms - i * second + jump }
  backward = probing(500 * ms, time => if time < 6100 * ms { 0 } else { jump }, _ => 0)

  expect ranks(forward, backward, Options {})[30..] == List.filled_by(30, i => i + 30)
  expect ranks(backward, forward, Options {})[30..] == List.filled_by(30, i => i + 31)
}
