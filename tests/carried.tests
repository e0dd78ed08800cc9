// Queues that last through several batches of a series.

import ./support/formulas { growing, link, nothing, standing, step }
import ./support/series { Entry, Series, expect_entries }
import /src/segment { Cause }
import /src/traces { ms, us }

test "a standing queue is kept, either way and however the series is cut" {
  queued = link(queue: standing)
  var series = Series(if each(false, true) { queued.swapped() } else { queued })
  series.run(to: 300)
  series.run(each(1, 60, 3300))
  series.expect_carried()
}

test "a batch in which nothing arrived has no segments, and the floors are kept for later" {
  var series = Series(link(queue: standing))
  (is_forward_lost, is_backward_lost) = each((true, true), (true, false), (false, true))
  to = each(960, 2400)
  if is_forward_lost { series.forward.lose(900, to) }
  if is_backward_lost { series.backward.lose(900, to) }
  series.run(to: 900)
  report = series.give(960, 960).report
  expect report.forward.is_empty() == is_forward_lost
  expect report.backward.is_empty() == is_backward_lost
  series.run()
  series.expect_carried()
}

test "a queue that grows evenly and then stays is kept, however slowly it grows" {
  (slowness, size) = (each(1, 10, 50), each(1, 60, 3300))
  var series = Series(link(queue: i => growing(i) / slowness, count: 1500))
  series.run(to: 300)
  series.run(size)
  series.expect_carried()
}

test "a queue that grows evenly and then stays is kept for an hour of one-minute batches" {
  var series = Series(link(queue: growing))
  series.run()
  series.expect_carried()
}

test "a queue is kept wherever the first batch ends" {
  (first, queue, size) =
    (each(1, 2, 31, 301, 305, 312, 345, 500, 700, 1000), each(standing, growing), each(9, 60))
  var series = Series(link(queue: queue, count: 1300))
  series.run(first, to: first)
  series.run(size)
  series.expect_carried()
}

test "the idle direction gives the drift for both, even as the rate changes" {
  change = each(-2, 2) * us
  queue = each(standing, growing)
  var series = Series(link(queue: queue, clock: i => change * max(i - 1800, 0)))
  series.run(to: 300)
  series.run(each(7, 60, 3300))
  expect series.wrong(ms) == ([], [])
  expect series.forward.steps() + series.backward.steps() == []
}

test "if queues hide both floors, they go on at their last drifts" {
  (forward, backward) = (each(standing, growing), each(standing, growing))
  (lag, slowness) = (each(0, 215, 700), each(1, 3))
  var series = Series(link(queue: forward, backward_queue: i => backward(i - lag) / slowness))
  series.run(to: 300)
  series.run(each(13, 60, 3300))
  series.expect_carried()
}

test "a queue is measured from the floor before it, though nothing is sent the other way" {
  var series = Series(link(queue: standing))
  for to in 60..=3600 by 60 { _ = series.give(to, 0) }
  expect series.forward.wrong(10 * us) == [] and series.forward.changes() == []
}

test "a series that begins in a queue takes the least queueing for the floor, until it's lower" {
  var series = Series(link(queue: i => standing(i + 2400), count: 1800))
  for i in 0..900 { series.forward.probes.queueing[i] -= 15 * ms }
  series.run()
  expect series.wrong() == ([], []) and series.backward.changes() == []
  expect_entries(series.forward.changes(), [
    Entry { at: 900, cause: :route_change, shift: -15 * ms },
  ])
}

test "a clock's step moves a floor that a queue hides by the opposite of the idle one's shift" {
  (at, amount, size) =
    (each(1240, 1200, 1229, 1259), each(-1, 1) * each(128, 5000) * ms, each(7, 60))
  var series = Series(
    link(
      queue: standing,
      clock: i => step(i, at, amount),
      count: if size == 60 { 3600 } else { 1500 },
    )
  )
  series.run(size)
  cause: Cause = :clock_reset(Size(Int(at % size != 0)))
  expect series.wrong() == ([], [])
  expect_entries(series.forward.changes(), [Entry { at, cause, shift: amount }])
  expect_entries(series.backward.changes(), [Entry { at, cause, shift: -amount }])
}

test "a route change in the idle direction leaves the other's queue as it was" {
  (amount, queue) = (each(-3, 3) * ms, each(standing, growing))
  var series = Series(link(backward_queue: queue, route: i => step(i, 1220, amount), count: 2000))
  series.run()
  expect series.wrong() == ([], []) and series.backward.changes() == []
  expect_entries(series.forward.changes(), [
    Entry { at: 1220, cause: :route_change, shift: amount },
  ])
}

test "a route change that a queue hid is listed once the queue has gone" {
  (amount, size) = (each(-3, 3, 8) * ms, each(7, 60))
  var series = Series(
    link(
      queue: i => standing(i + 2100 * Int(i >= 900)),
      route: i => step(i, 500, amount),
      count: 1800,
    )
  )
  series.run(size)
  [listed] = series.forward.changes() else panic("there isn't one change")
  expect 1190 <= listed.at <= 1260 and listed.cause is :route_change
  expect (listed.shift - amount).abs() <= 10 * us
  expect series.wrong().0.all(i => 500 <= i < listed.at) and series.wrong().1 == []
}

test "a queue is kept if it drains to a level and stays there, or has bursts on top" {
  (level, burst) = (each(2, 15) * ms, each(0, 2, 15) * ms)
  var series = Series(
    link(
      queue: i => max(min(growing(i), 30 * ms - 100 * us * (i - 1000)), step(i, 900, level))
        + burst * Int(i > 1600 and i % 100 < 10) * (1 + i % 2),
      count: 2400,
    )
  )
  series.run()
  series.expect_carried()
}

test "a shorter route that a queue reveals bit by bit is listed once" {
  // The queue empties at once, to a little less each time.
  var series = Series(
    link(
      queue: i => if i < 1500 {
        standing(i) - step(i, 900, 10 * ms) - step(i, 1200, 3 * ms)
      } else {
        0
      },
      route: i => step(i, 600, -8 * ms),
      count: 2000,
    )
  )
  series.run(each(7, 60, 500))
  expect series.forward.steps().map(entry => entry.cause) == [:route_change]
  expect series.wrong().0.all(i => 600 <= i < 1500) and series.wrong().1 == []
}

test "a change of rate that both queues hid is no step, and is made up for when they empty" {
  (lag, change) = (each(0, 100), each(-2, 2) * us)
  var series = Series(
    link(
      queue: standing,
      backward_queue: i => standing(i - lag),
      clock: i => change * max(i - 1800, 0),
    )
  )
  series.run()
  expect series.forward.steps() + series.backward.steps() == []
  expect (series.wrong(ms).0 + series.wrong(ms).1).all(i => 1800 < i < 3420)
}

test "a small reset is removed from a queue, whether or not that takes it under its old floor" {
  (at, amount, size) = (each(1225, 1240, 1255), each(-25, -20, -5, 5, 20) * ms, each(7, 60))
  queue = each(standing, growing)
  var series = Series(link(queue: queue, clock: i => step(i, at, amount), count: 1800))
  series.run(size)
  expect (series.wrong().0 + series.wrong().1).all(i => at <= i < at + 3)
  for (side, shift) in [(series.forward, amount), (series.backward, -amount)] {
    [listed] = side.changes() else panic("there isn't one change")
    expect listed.cause is :clock_reset(_) and (listed.shift - shift).abs() <= 10 * us
  }
}

test "a large step is removed from a queue, though one direction's probes are lost at the time" {
  (amount, is_queue_lost) = (each(-128, 128) * ms, each(false, true))
  var series = Series(link(queue: standing, clock: i => step(i, 1240, amount), count: 2400))
  edit side = if is_queue_lost { series.forward } else { series.backward }
  side.lose(1200, each(1260, 1800))
  series.run()
  expect (series.wrong().0 + series.wrong().1).all(i => 1240 <= i < 1860)
  expect series.forward.steps().size == 1 and series.backward.steps().size == 1
}

test "a faster change of rate is followed if the queue's lowest points bear it out" {
  (change, queue) = (each(-40, -10, 10, 40) * us, each(standing, growing))
  var series = Series(link(queue: queue, clock: i => change * max(i - 1800, 0), count: 3000))
  series.run()
  expect series.forward.steps() + series.backward.steps() == []
  expect (series.wrong(ms).0 + series.wrong(ms).1).all(i => 1800 < i < 2000)
}

test "a probe that arrives impossibly early is a dip, and the floors go on as before" {
  (at, early, size) = (each(599, 600, 630), each(70, 2000, 1_000_000_000) * ms, each(1, 60))
  (forward, backward) = each((nothing, nothing), (standing, nothing), (nothing, standing))
  var series = Series(link(queue: forward, backward_queue: backward, count: 700))
  series.forward.probes.received[at] -= early
  series.run(to: 540)
  series.run(size)
  expect series.wrong().0.all(i => i == at) and series.wrong().1 == []
  expect series.forward.steps().size == 2 and series.backward.changes() == []
}

test "a longer route under a queue is listed no sooner than it came, even just before the queue drops" {
  at = each(1109, 1198, 1215)
  var series = Series(
    link(
      queue: i => if i < 1500 { standing(i) } else { 0 },
      route: i => step(i, at, 5 * ms),
      count: 2000,
    )
  )
  series.run(to: 900)
  series.run(each(60, 1100))
  [listed] = series.forward.changes() else panic("there isn't one change")
  expect at <= listed.at <= 1560 and listed.cause is :route_change
  expect series.wrong().0.all(i => at <= i < listed.at)
}
