// Steps that are larger than the round trip on their slower side, and so can only be a clock's.

import ./formulas { probes, step }
import ./network { Outcome }
import /src/traces { ms }

fn congested(i: Int) -> Int { (5 + i * i % 67) * ms }
fn congested_to_the_end(i: Int) -> Int { step(i, 1400, congested(i)) }

// The forward floor is hidden on one side, so the 5 ms that every probe there waits can't be known.
fn expect_jump(outcome: Outcome, at: Int, amount: Int) {
  expect outcome.causes() == ([:clock_jump], [:clock_jump])
  (forward, backward) = (outcome.report.forward[1], outcome.report.backward[1])
  expect (forward.from - at).abs() <= 2 and (backward.from - at).abs() <= 2
  expect (forward.shift - amount).abs() <= 6 * ms and backward.shift == -amount
  for i in outcome.forward.wrong(6 * ms) + outcome.backward.wrong(6 * ms) {
    expect at - 2 <= i < at + 2
  }
}

test "a fall of 128 ms in congestion isn't a route change on a path of 20 ms" {
  outcome = formulas.run(i => step(i, 1700, -128 * ms), congested_to_the_end, _ => 0)
  expect_jump(outcome, 1700, -128 * ms)
}

test "a clock's step that comes with a route change is a clock jump each way" {
  outcome = network.outcome(
    probes(i => step(i, 1000, 103 * ms), _ => 0),
    probes(i => step(i, 1000, -100 * ms), _ => 0),
  )
  expect outcome.causes() == ([:clock_jump], [:clock_jump])
  expect outcome.shifts() == ([(1000, 103 * ms)], [(1000, -100 * ms)])
  expect outcome.worst_error == 0
}

test "a large step is a route change if the round trip falls with it" {
  outcome = network.outcome(
    probes(_ => 0, congested_to_the_end),
    probes(i => 128 * ms - step(i, 1700, 128 * ms), _ => 0),
  )
  expect outcome.causes() == ([], [:route_change])
  expect outcome.shifts() == ([], [(1700, -128 * ms)])
  expect outcome.worst_error <= ms
}
