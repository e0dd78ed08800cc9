// Queues that fill and drain in both directions at once. No clock raises both directions' delays.

import ./formulas { hump, probes }
import ./network
import ./series { Series, nothing, us }
import /src/segment { Cause }

fn are_no_clocks(causes: [Cause]) -> Bool {
  causes.all(cause => cause is not :clock_reset(_) | :clock_jump)
}

test "two queues that drain together aren't a clock reset" {
  (forward, backward) = network.outcome(
    probes(i => 35 * us * i, i => hump(i, 1000, 1200), count: 3600),
    probes(i => -35 * us * i, i => hump(i, 1001, 1201), count: 3600),
  ).causes()
  expect are_no_clocks(forward) and are_no_clocks(backward)
}

test "and a series keeps both" {
  var series = Series.of(i => hump(i, 1000, 1200), i => hump(i, 1001, 1201), nothing, nothing)
  series.run()
  series.expect_right_from(0)
  expect series.forward.steps().is_empty() and series.backward.steps().is_empty()
}
