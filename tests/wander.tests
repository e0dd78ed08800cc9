// One direction is busy, and the other would be idle but that the clocks' rate wanders.

import math { tau }
import random
import ./support/draws { any_route, any_sign, any_transfer }
import ./support/formulas { hump, link, probes, ramp, standing }
import ./support/network { Backlog, Event, Network, Outcome, Queue }
import /src/line { unit_drift }
import /src/segment { Segment }
import /src/traces { ms, second, us }

const day = 86_400

fn expect_kept(outcome: Outcome) {
  expect outcome.worst_error <= ms and outcome.has_only_drift_changes()
}

// The error of a clock whose rate swings by 1 ppm each day, after this many seconds.
fn swing(time: Int) -> Int {
  (14e6 * (tau * F64(time) / F64(day)).sin()).to_int() else panic("a sine is finite")
}

test "a small change in the clocks' rate leaves a standing queue as it was" {
  expect_kept(link(clock: i => -5 * us * max(i - 1200, 0), queue: standing).run())
}

test "so does a daily swing, in a transfer of eight hours" {
  unit = each(0, us)
  expect_kept(
    link(
      clock: swing,
      queue: i => hump(i, 28_800, 57_600) + i * i % 101 * unit,
      backward_queue: i => i * i % 101 * unit,
      count: day,
    ).run()
  )
}

// The clocks' rate changes this many times, by up to 15 ppm in all, and by at least 5.
fn wandering_hosts(edit rng: random.Rng, changes: Size) -> Network {
  (duration, total) = (3600 * second, rng.between(5 * us, 15 * us))
  events = List.filled_by(changes, _ => Event {
    time: rng.between(600, 3000) * second,
    part: :far_clock,
    amount: 3600 * total / changes * any_sign(edit rng),
    duration,
  })

  Network { seed: rng.below(1_000_000), duration, events, drift_ppm: rng.between(-200, 200) }
}

fn long_queue(edit rng: random.Rng) -> Queue {
  Queue {
    route: any_route(edit rng),
    from: rng.between(100, 1000) * second,
    depth: rng.between(10 * ms, 80 * ms),
    building: rng.between(12, 200) * second,
    standing: rng.between(500, 2000) * second,
    draining: rng.below(2) * rng.between(12, 200) * second,
  }
}

fn ppm_at(segments: [Segment], index: Int) -> F64 {
  segment = segments.first_where(each => index < each.to) else panic("segments cover the probes")
  F64(segment.floor.drift) / F64(unit_drift) * 1e6
}

test "a long queue is kept wherever the rate changes, and the two drifts stay opposite" {
  var rng = random.new(each(0..60))
  var hosts = wandering_hosts(edit rng, 1)
  hosts.queues = [long_queue(edit rng)]
  outcome = hosts.run()
  expect_kept(outcome)
  for at in 0..3600 by 100 {
    if (at - hosts.events[0].time / second).abs() < 200 { continue }
    expect (ppm_at(outcome.report.forward, at) + ppm_at(outcome.report.backward, at)).abs() < 1.0
  }
}

test "transfers that start and stop are kept however often the rate changes" {
  var rng = random.new(each(0..60))
  var hosts = wandering_hosts(edit rng, rng.between(2, 8)), waits = List<Int>()
  while waits.size < 3600 {
    transfer = any_transfer(edit rng, rng.between(100, 300))
    waits.extend(List.filled(rng.between(5, 100), 0))
    waits.extend(List.filled_by(transfer.size, i => transfer[i] * min(i, 30) / 30))
  }

  hosts.backlog = Backlog { route: any_route(edit rng), waits }
  expect_kept(hosts.run())
}

test "a transfer of up to six hours is kept at any time of a day that the rate swings through" {
  var rng = random.new(each(0..20))
  (phase, length) = (rng.below(day), rng.between(360, 2160))
  from = rng.between(100, day / 10 - length - 100)
  noise = traces.waits(rng.below(1000), day / 5, 50 * us)
  outcome = link(
    queue: i => hump(i, from, from + length) + noise[2 * i],
    backward_queue: i => noise[2 * i + 1],
    clock: i => swing(10 * i + phase),
    count: day / 10,
    intervals: (10 * second, 10 * second),
  ).run()
  expect_kept(outcome)
}

test "a reset and a route change are still found, and nothing else" {
  var rng = random.new(each(0..30))
  var hosts = wandering_hosts(edit rng, 1)
  queue = Queue { ..long_queue(edit rng), from: 700 * second }
  amount = rng.between(100 * ms, 10.pow(rng.between(3, 6)) * ms) * any_sign(edit rng)
  hosts.queues = [queue]
  hosts.events.push(Event { time: rng.between(100, 500) * second, part: :far_clock, amount })
  hosts.events.push(Event { time: 3300 * second, part: queue.route, amount: 5 * ms })
  outcome = hosts.run()
  (forward, backward) = outcome.causes()
  expect outcome.worst_error <= ms
  expect forward.count(cause => cause is :clock_reset(_)) == 1
  expect (forward + backward).count(cause => cause is :route_change | :clock_jump) == 1
}

// Each segment's line has to touch a probe, so only two can span the queue. These come as near to
// the floor as any could, to within 0.05 ms.
test "a queue that never empties is kept as nearly as two lines allow, if the rate changes twice" {
  outcome = link(clock: i => ramp(i, 1200, 2400, 6 * ms), queue: standing).run()
  expect outcome.worst_error <= 1175 * us and outcome.has_only_drift_changes()
  expect outcome.backward.wrong(100 * us) == []
}

test "a brief slew is still followed, though the rate changes too" {
  outcome = link(
    clock: i => ramp(i, 200, 210, 5 * ms) - ramp(i, 210, 220, 5 * ms) - 5 * us * max(i - 1200, 0),
    queue: i => hump(i, 2000, 2100),
  ).run()
  expect_kept(outcome)
}

test "a slow queue isn't taken for a wandering clock, if the other direction's floor stays straight" {
  outcome = link(
    queue: i => ramp(i, 400, 1400, 3 * ms) - ramp(i, 1400, 2400, 3 * ms),
    backward_queue: i => hump(i, 2800, 3200),
  ).run()
  expect_kept(outcome)
}
