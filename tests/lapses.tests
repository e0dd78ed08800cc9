// A series gives up a floor that no probe has come near for an hour, once a level holds above it.

import ./formulas { probes, ramp, step }
import ./series { Entry, Series, endless, expect_entries, growing, nothing, standing, us }
import /src/traces { ms, second }

fn in_two_stages(i: Int) -> Int { step(i, 1000, 12 * ms) + step(i, 1020, 2 * ms) }

test "a route that lengthens in two stages isn't queueing for good" {
  var series = Series.of(nothing, nothing, nothing, in_two_stages, count: 7200)
  series.run()
  series.expect_right_from(5400)
}

test "nor is a route change under a queue" {
  var series = Series.of(standing, nothing, nothing, i => step(i, 1020, 3 * ms), count: 7200)
  series.run()
  series.expect_right_from(5400)
}

test "nor is a slew during an outage" {
  var series = Series.of(nothing, nothing, i => ramp(i, 500, 700, -100 * ms), nothing, count: 7200)
  series.forward.lose(480, 660)
  series.run()
  series.expect_right_from(5400)
}

test "nor is a slew just after a route change" {
  var series = Series.of(
    nothing,
    nothing,
    i => ramp(i, 1160, 1220, -6 * ms),
    i => step(i, 1150, 4 * ms),
    count: 7200,
  )
  series.run()
  series.expect_right_from(5400)
}

// The library saved this before it gave floors up, after 1500 probes of the route in two stages.
const second_history: [u8] = embed "second.history"

test "a floor that's too low in an earlier version's history is given up too" {
  var series = Series.of(nothing, nothing, nothing, in_two_stages, count: 6000)
  series.run(to: 1500)
  series.history = copy second_history
  series.run()
  series.expect_right_from(5400)
}

test "a perfectly steady queue is kept for an hour and five minutes, and then becomes the floor" {
  var series = Series.of(growing, nothing, nothing, nothing, count: 10_800)
  series.run(to: 300)
  series.run(each(60, 13, 10_500))

  // It's over a step deep from 321 on.
  [listed] = series.forward.changes() else panic("there isn't one change")
  expect 4220 <= listed.at <= 4225 and listed.cause is :drift_change and listed.shift == 0
  expect series.wrong().0.first() == listed.at and series.wrong().1 == []
  expect series.forward.probes.received[listed.at..].all(delay => delay <= 10 * us)
  expect series.backward.changes() == []
}

test "a standing queue that rises and falls is kept for hours, at one probe a second or ten" {
  rate = each(1, 10)
  (interval, count) = (second / rate, 10_800 * rate)
  queue = List.filled_by(
    count,
    i => endless(i / rate) + 500 * us * (i % rate) / rate * Int(i >= 300 * rate),
  )
  var series = Series(
    probes(i => 35 * us * i / rate, i => queue[i], interval, count: count),
    probes(i => -35 * us * i / rate, nothing, interval, count: count),
  )
  series.run(60 * rate)
  series.expect_carried()
}
