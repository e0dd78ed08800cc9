// Mirrored steps that each show clearly, and so are known to have come between two probes.

import ./formulas { probes, step }
import ./network
import /src/traces { ms, second }

const minute = 60 * second

test "opposite route changes on an idle path aren't a reset, if they're ten probes or more apart" {
  (interval, later) = each((minute, 1015), (second, 1010))
  outcome = network.outcome(
    probes(i => step(i, 1000, 3 * ms), _ => 0, interval),
    probes(i => step(i, later, -3 * ms), _ => 0, interval),
  )
  expect outcome.causes() == ([:route_change], [:route_change])
  expect outcome.shifts() == ([(1000, 3 * ms)], [(later, -3 * ms)])
  expect outcome.worst_error == 0
}

test "a reset is paired though one direction shows it 59 s after the other" {
  outcome = network.outcome(
    probes(i => step(i, 1000, 3 * ms), _ => 0, minute),
    probes(i => step(i, 1000, -3 * ms), _ => 0, minute, 59 * second),
  )
  expect outcome.causes() == ([:clock_reset(1)], [:clock_reset(1)])
  expect outcome.shifts() == ([(1000, 3 * ms)], [(1000, -3 * ms)])
  expect outcome.worst_error == 0
}
