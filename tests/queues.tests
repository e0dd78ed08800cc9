import ./formulas
import /src/traces { ms }

// Climbs to 30 ms over five minutes, and falls over five more.
fn peak(i: Int) -> Int { max(0, 300 - (i - 1000).abs()) * 100_000 }

test "a queue that builds and drains slowly is kept" {
  drift = each(0, 35_000)
  outcome = formulas.run(i => i * drift, peak, _ => 0)
  expect outcome.worst_error <= ms
  expect outcome.causes() == ([], [])
}

test "a queue that fills and drops again and again is kept" {
  outcome = formulas.run(_ => 0, i => if 700 <= i < 1300 { i % 50 * 800_000 } else { 0 }, _ => 0)
  expect outcome.worst_error <= ms
  expect outcome.causes() == ([], [])
}

test "the same rise is drift if the other direction mirrors it" {
  outcome = formulas.run(peak, _ => 0, _ => 0)
  expect outcome.worst_error < ms
  expect outcome.has_only_drift_changes()
}

test "a sudden step to a steady level is a route change, and not a queue" {
  outcome = formulas.run(_ => 0, i => if i < 1000 { 0 } else { 3 * ms }, _ => 0)
  expect outcome.causes() == ([:route_change], [])
  expect (outcome.report.forward[1].from, outcome.report.forward[1].shift) == (1000, 3 * ms)
  expect (outcome.forward.received + outcome.backward.received).all(delay => delay == 0)
}
