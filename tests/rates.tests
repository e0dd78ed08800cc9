// Series whose two directions are probed at different rates.

import random
import ./support/draws { any_sign, any_transfer }
import ./support/formulas { link, ramp, standing_at }
import ./support/network { Backlog, Event, Link, Network }
import ./support/series { Series }
import /src/traces { ms, second, us }

// Each direction has its own interval, and the forward one has a queue. That's given by the time.
fn queued(queue: fn(Int) -> Int, intervals: (Int, Int), duration: Int) -> Series {
  Series(
    link(queue: i => queue(i * intervals.0), count: duration / intervals.0, intervals: intervals)
  )
}

fn expect_kept(series: Series) {
  series.expect_right_from(0)
  expect series.forward.steps() + series.backward.steps() == []
}

test "a queue is kept if the idle direction is probed a tenth as often, or ten times as often" {
  (interval, period) = each((10 * second, 60 * second), (second / 10, 10 * second))
  var series = queued(
    time => ramp(time / ms, 3_600_000, 4_200_000, 30 * ms),
    (second, interval),
    7200 * second,
  )
  series.run_by_time(period)
  expect_kept(series)
}

test "a standing queue is kept if it's probed ten times as often as the idle direction" {
  var series = queued(standing_at, (second / 10, second), 3600 * second)
  series.run_by_time(10 * second)
  expect_kept(series)
}

// One direction is probed every second, and the other every 2 to 10. Either may have a transfer,
// which builds gradually after both floors have shown.
fn any_hosts(edit rng: random.Rng) -> (Network, Network) {
  slow = [2, 5, 10, 10][rng.below(4)] * second
  (busy, idle) = if rng.chance(0.5) { (second, slow) } else { (slow, second) }
  (count, building) = (2000 * second / busy, rng.between(16, 100))
  transfer = any_transfer(edit rng, count)
  waits = List.filled(rng.between(500, 1000) * second / busy, 0)
    + List.filled_by(count, i => transfer[i] * min(i, building) / building)
  hosts = Network {
    seed: rng.below(1_000_000),
    duration: 3300 * second,
    interval: busy,
    drift_ppm: rng.between(-100, 100),
    backlog: Backlog { route: :forward_route, waits },
  }

  (hosts, Network { ..hosts, interval: idle })
}

// Each batch has the probes of up to five minutes, and may have none.
fn played(edit rng: random.Rng, busy: Network, idle: Network) -> Series {
  var series = Series(Link { forward: busy.link().forward, backward: idle.link().backward })
  var end = 320 * second
  most = [30, 60, 300][rng.below(3)] * second
  while end < busy.duration + most {
    _ = series.give(end / busy.interval, end / idle.interval)
    end += rng.below(most)
  }

  series
}

test "any transfer's queue is kept, with either direction probed up to ten times as often" {
  var rng = random.new(each(0..60))
  (busy, idle) = any_hosts(edit rng)
  expect_kept(played(edit rng, busy, idle))
}

test "a large step is removed from it too, and listed once each way" {
  var rng = random.new(each(0..30))
  var (busy, idle) = any_hosts(edit rng)
  (time, amount) = (rng.between(1200, 2200) * second, rng.between(200 * ms, 5 * second))
  busy.events = [Event { time, part: :far_clock, amount: amount * any_sign(edit rng) }]
  idle.events = busy.events
  series = played(edit rng, busy, idle)
  for side in [series.forward, series.backward] {
    expect side.steps().size == 1
    expect side.wrong().all(i => -10 * second <= side.probes.sent_at(i) - time <= 640 * second)
  }
}

test "a longer route is listed within a window, in the direction that's probed less often" {
  var series = queued(standing_at, (second, 10 * second), 2400 * second)
  for edit time in series.backward.probes.received[150..] { time += 4 * ms }
  series.run_by_time(each(10, 60) * second)
  [listed] = series.backward.steps() else panic("there isn't one step")
  expect 150 <= listed.at <= 190 and listed.cause is :route_change
  expect series.wrong().0 == [] and series.wrong().1.all(i => 150 <= i < listed.at)
}

test "that direction still gives the drift for both, if the clocks' rate changes" {
  change = each(-5, -2, 2, 5)
  var series = queued(standing_at, (second, 10 * second), 3600 * second)
  for i in 1500..3600 {
    series.forward.probes.received[i] += change * us * (i - 1500)
  }

  for i in 150..360 {
    series.backward.probes.received[i] -= 10 * change * us * (i - 150)
  }

  series.run_by_time(each(10, 60) * second)
  expect_kept(series)
}
