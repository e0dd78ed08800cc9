// Steps that come at or near the border between two batches of a series.

import random
import ./support/draws { any_sign }
import ./support/formulas { growing, link, nothing, standing, step }
import ./support/series { Entry, Series, expect_entries }
import /src/segment { Cause }
import /src/traces { ms, us }

test "a rise that's too near a batch's end is queueing there, and begins the next" {
  var series = Series(link(route: i => step(i, 590, 3 * ms)))
  for i in 590..600 { series.forward.probes.queueing[i] = 3 * ms }
  series.run()
  expect series.wrong() == ([], []) and series.backward.changes() == []
  expect_entries(series.forward.changes(), [Entry { at: 600, cause: :route_change, shift: 3 * ms }])
  expect series.forward.entries.size == 60
}

test "a route change is listed once, by the first batch that can tell, wherever it comes" {
  (at, amount, size) = (each(300, 301, 327, 328, 329, 345, 359), each(3, -3) * ms, each(7, 60))
  var series = Series(link(route: i => step(i, at, amount), count: 800))
  series.run(size)

  // A rise takes a window to tell, and a fall just one probe.
  told = if amount > 0 { at + 31 } else { at }
  [listed] = series.forward.changes() else panic("there isn't one change")
  expect max(at, told / size * size) <= listed.at <= max(at, (told + 3) / size * size)
  expect listed.cause is :route_change and (listed.shift - amount).abs() <= 10 * us
  expect series.wrong() == (List.filled_by(listed.at - at, i => at + i), [])
  expect series.backward.changes() == []
}

test "a reset between two batches begins the later one, and each half names the other" {
  var series = Series(link(clock: i => step(i, 600, 5 * ms)))
  series.run()
  expect series.wrong() == ([], [])
  expect_entries(series.forward.changes(), [
    Entry { at: 600, cause: :clock_reset(0), shift: 5 * ms },
  ])
  expect_entries(series.backward.changes(), [
    Entry { at: 600, cause: :clock_reset(0), shift: -5 * ms },
  ])
  expect series.forward.entries.size == 60 and series.backward.entries.size == 60
}

test "a reset on an idle path is listed once, at its own probe, wherever it comes" {
  (at, size) = (each(300, 301, 303, 330, 356, 359), each(1, 7, 60))
  amount = each(-1, 1) * each(2, 128, 5000) * ms
  var series = Series(link(clock: i => step(i, at, amount), count: 800))
  if size == 1 { series.run(to: 240) }
  series.run(size, to: 420)
  series.run()
  cause: Cause = :clock_reset(Size(Int(at % size != 0)))
  expect series.wrong() == ([], [])
  expect_entries(series.forward.changes(), [Entry { at, cause, shift: amount }])
  expect_entries(series.backward.changes(), [Entry { at, cause, shift: -amount }])
}

test "halves that are listed in different reports have the causes of unmatched steps" {
  (amount, cause) = each((5 * ms, Cause.route_change), (128 * ms, Cause.clock_jump))
  shift = each(-1, 1) * amount
  var series = Series(link(clock: i => step(i, 600, shift), count: 1200))
  series.run(to: 540)
  _ = series.give(600, 660)
  _ = series.give(660, 660)
  series.run()
  expect series.wrong() == ([], [])
  expect_entries(series.forward.changes(), [Entry { at: 600, cause, shift }])

  // It can only be known to be too large for a route if its slower side came first.
  first: Cause = if shift > 0 { cause } else { :route_change }
  expect_entries(series.backward.changes(), [Entry { at: 600, cause: first, shift: -shift }])
}

test "a step that's found while nothing arrives in its direction is listed when something does" {
  var series = Series(link(clock: i => step(i, 595, 5 * ms), count: 1200))
  series.run(to: 540)
  _ = series.give(600, 590)
  _ = series.give(600, 660)
  series.run()
  expect series.wrong() == ([595, 596, 597, 598, 599], [])
  expect_entries(series.forward.changes(), [Entry { at: 600, cause: :route_change, shift: 5 * ms }])
  expect_entries(series.backward.changes(), [
    Entry { at: 595, cause: :route_change, shift: -5 * ms },
  ])
}

test "a step is listed just once, though the two directions' batches end at different times" {
  var rng = random.new(each(0..60))
  (at, most, skew) = (rng.between(200, 800), [3, 20, 120][rng.below(3)], [1, 4, 60][rng.below(3)])
  (is_reset, amount) = (rng.chance(0.5), any_sign(edit rng) * [3, 5, 20, 128][rng.below(4)] * ms)
  queue = [nothing, standing, growing][rng.below(3)]
  (clock, route) = if is_reset {
    (amount, 0)
  } else {
    (0, min(amount.abs(), 8 * ms) * amount.sign())
  }

  var series = Series(
    link(
      backward_queue: i => if i < 1000 { queue(i) } else { 0 },
      clock: i => step(i, at, clock),
      route: i => step(i, at, route),
      count: 1300,
    )
  )
  var to = 120
  series.run(to: to)
  while to < 1300 {
    to += 1 + rng.below(if (to - at).abs() < 100 { most } else { 100 })
    _ = series.give(to + rng.below(skew), to + rng.below(skew))
  }

  expect series.forward.steps().size == 1 and series.backward.steps().size == Int(is_reset)
  expect (series.wrong(20 * us).0 + series.wrong(20 * us).1).all(i => at - 2 <= i < at + 130)
}
