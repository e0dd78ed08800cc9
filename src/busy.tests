import ./options { Options }
import ./traces { alone, drifting, ms, waits }

// Returns the borders among 1000 delays, if `extra` is added to each.
fn found(extra: fn(Int) -> Int) -> List<Border> {
  resolution = alone(drifting(1000, extra)).resolution
  borders(List.filled_by(1000, i => F64(20 * ms + extra(i))), resolution, Options {})
}

fn steps(extra: fn(Int) -> Int) -> List<Int> { found(extra).map(border => border.at) }

fn during(i: Int, from: Int, to: Int, amount: Int) -> Int {
  if from <= i < to { amount } else { 0 }
}

test "a sudden step to a level that holds is a border, however brief a lower level is" {
  (amount, to) = each((5 * ms, 440), (-5 * ms, 440), (-5 * ms, 433), (-5 * ms, 401))
  expect steps(i => during(i, 400, to, amount)) == [400, to]
}

test "two dips are each a piece if there's a window between them, and otherwise share one" {
  expect steps(i => during(i, 400, 405, -5 * ms) + during(i, 470, 475, -5 * ms))
    == [400, 405, 470, 475]
  expect steps(i => during(i, 400, 405, -5 * ms) + during(i, 420, 425, -5 * ms)) == [400, 425]
}

test "a rise that lasts under a window is no border" {
  expect steps(i => during(i, 400, 420, 5 * ms)) == []
}

test "nor is a queue that builds gradually, though it stands and then empties at once" {
  (from, building) = (each(-3, 0, 100), each(7, 50, 400))
  expect steps(i => during(i, from, 700, min(i - from, building) * 20 * ms / building)) == []
}

test "nor is the emptying of one that stood when the batch began, and then grew" {
  expect steps(i => during(i, 0, 500, 10 * ms + max(i - 300, 0) * 20_000)) == []
}

test "a step shows in a smooth queue, by its jump" {
  (at, amount) = (each(350, 500, 650), each(-5 * ms, 5 * ms))
  expect steps(i => max(200 - (i - 500).abs(), 0) * 100_000 + during(i, at, 1000, amount)) == [at]
}

test "in rough congestion, a rise is put as early as it could have come, and a fall as late" {
  queue = waits(1, 1000, 10 * ms)
  (amount, at) = each((4 * ms, 300), (-4 * ms, 700))
  expect steps(i => during(i, 300, 700, 5 * ms + queue[i]) + during(i, 500, 1000, amount)) == [at]
}

test "a level that began with a step ends with a bend if it drains away" {
  expect found(i => during(i, 300, 700, min(700 - i, 90) * 100_000))
    == [Border { at: 300 }, Border { at: 615, is_bend: true }]
}
