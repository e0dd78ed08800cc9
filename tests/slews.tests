import ./formulas
import /src/traces { ms }

fn jitter(i: Int) -> Int { i * i % 101 * 1000 }

test "a slew of 50 ms on an idle path is drift" {
  from = each(1000, 1020)
  outcome = formulas.run(i => (i - from).clamp(0, 100) * 500_000, jitter, jitter)
  expect outcome.worst_error <= ms
  expect outcome.has_only_drift_changes()
}

test "a slew that lasts under a window is drift" {
  outcome = formulas.run(i => (i - 1000).clamp(0, 20) * 500_000, _ => 0, _ => 0)
  expect outcome.worst_error <= ms
  expect outcome.has_only_drift_changes()
}
