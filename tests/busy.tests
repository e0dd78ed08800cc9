// One direction is busy for a whole batch, while the other is idle.

import ./formulas { probes, step }
import ./network { Outcome }
import /src/line { unit_drift }
import /src/segment { Segment }
import /src/traces { ms }

const us = 1000

// Runs 600 probes each way. The clocks drift by 35 ppm, and `clock` is any other error. `route` is
// added to the busy direction's path.
fn run(
  queueing: fn(Int) -> Int,
  clock: fn(Int) -> Int,
  route: fn(Int) -> Int,
  is_swapped: Bool = false,
) -> Outcome {
  busy = probes(i => 35 * us * i + clock(i) + route(i), queueing, count: 600)
  idle = probes(i => -35 * us * i - clock(i), _ => 0, count: 600)
  if is_swapped { network.outcome(idle, busy) } else { network.outcome(busy, idle) }
}

fn expect_drift(segments: [Segment], ppm: Int, tolerance: F64 = 0.01) {
  for segment in segments {
    expect (F64(segment.floor.drift) / F64(unit_drift) * 1e6 - F64(ppm)).abs() <= tolerance
  }
}

fn expect_drifts(outcome: Outcome, forward_ppm: Int, tolerance: F64 = 0.01) {
  expect_drift(outcome.report.forward, forward_ppm, tolerance)
  expect_drift(outcome.report.backward, -forward_ppm, tolerance)
}

// The least queueing is taken for the floor.
fn expect_kept(queueing: fn(Int) -> Int, least: Int = 0) {
  is_swapped = each(false, true)
  outcome = run(i => queueing(i) - least, _ => 0, _ => least, is_swapped)
  expect outcome.causes() == ([], [])
  expect_drifts(outcome, if is_swapped { -35 } else { 35 })
  expect outcome.worst_error <= 10 * us
}

fn sawtooth(i: Int) -> Int { 500 * us * (i % 60) }

test "a queue that fills and empties every minute is kept" { expect_kept(sawtooth) }

test "if a queue never empties, the least queueing is taken for the floor" {
  expect_kept(i => 5 * ms + sawtooth(i), least: 5 * ms)
}

fn wandering(i: Int) -> Int {
  200 * us * ((i % 200 - 100).abs() + (i % 140 - 70).abs()) + 10 * us * (i * i % 67)
}

test "a queue that wanders is kept" { expect_kept(wandering, least: 2060 * us) }

test "a queue that rises for half of the batch and falls for the rest is kept" {
  expect_kept(i => 100 * us * (300 - (i - 300).abs()))
}

test "a noisy queue that grows for the whole batch is kept" {
  expect_kept(i => 50 * us * i + 100 * us * (i * i % 67))
}

test "a clock's step is removed from a queue that fills and empties" {
  outcome = run(sawtooth, i => step(i, 330, 128 * ms), _ => 0)
  expect outcome.causes() == ([:clock_reset(1)], [:clock_reset(1)])
  expect_drifts(outcome, 35)
  (forward, backward) = (outcome.report.forward[1], outcome.report.backward[1])
  expect (forward.from - 330).abs() <= 2 and (backward.from - 330).abs() <= 2
  expect (forward.shift - 128 * ms).abs() <= 10 * us
    and (backward.shift + 128 * ms).abs() <= 10 * us
  expect (outcome.forward.wrong(10 * us) + outcome.backward.wrong(10 * us)).all(
    i => 328 <= i <= 331
  )
}

test "a sudden step to a level that holds is still a route change" {
  outcome = run(i => 2 * ms * (i % 3), _ => 0, i => step(i, 300, 10 * ms))
  expect outcome.causes() == ([:route_change], [])
  expect_drifts(outcome, 35)
  change = outcome.report.forward[1]
  expect change.from == 300 and (change.shift - 10 * ms).abs() <= 10 * us
  expect outcome.worst_error <= 10 * us
}

test "if each direction keeps to a line, each has its own drift" {
  outcome = run(_ => 0, _ => 0, i => 50 * us * i)
  expect outcome.causes() == ([], [])
  expect_drift(outcome.report.forward, 85)
  expect_drift(outcome.report.backward, -35)
  expect outcome.worst_error <= 10 * us
}
