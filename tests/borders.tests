// Steps that come at or near the border between two batches of a series.

import ./formulas { step }
import ./series { Entry, Series, expect_entries, nothing }
import /src/traces { ms }

test "a rise that's too near a batch's end is queueing there, and begins the next" {
  var series = Series.of(nothing, nothing, nothing, i => step(i, 590, 3 * ms))
  for i in 590..600 { series.forward.probes.queueing[i] = 3 * ms }
  series.run()
  expect series.wrong() == ([], []) and series.backward.changes() == []
  expect_entries(series.forward.changes(), [Entry { at: 600, cause: :route_change, shift: 3 * ms }])
  expect series.forward.entries.size == 60
}

test "a route change is listed once, by the first batch that can tell, wherever it comes" {
  (at, amount, size) = (each(300, 301, 327, 328, 329, 345, 359), each(3, -3) * ms, each(7, 60))
  var series = Series.of(nothing, nothing, nothing, i => step(i, at, amount), count: 800)
  series.run(size)

  // A rise takes a window to tell, and a fall just one probe.
  told = if amount > 0 { at + 31 } else { at }
  [listed] = series.forward.changes() else panic("there isn't one change")
  expect max(at, told / size * size) <= listed.at <= max(at, (told + 3) / size * size)
  expect listed.cause is :route_change and listed.shift == amount
  expect series.wrong() == (List.filled_by(listed.at - at, i => at + i), [])
  expect series.backward.changes() == []
}
