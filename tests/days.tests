// Series on simulated hosts, cut into batches at random.

import random
import ./support/draws { any_clock, any_route, any_sign, any_transfer }
import ./support/network { Backlog, Congestion, Event, Network, Part }
import ./support/series { Series, Side }
import /src/traces { ms, second, us }

// A transfer that builds gradually from an idle link, and ends at once.
fn transfer(edit rng: random.Rng, count: Size) -> List<Int> {
  (waits, building) = (any_transfer(edit rng, count), rng.between(16, 200))
  List.filled_by(count, i => waits[i] * min(i, building) / building)
}

fn idle_hosts(seed: Int) -> Network {
  var rng = random.new(seed)
  Network { seed, duration: 2400 * second, drift_ppm: rng.between(-200, 200) }
}

// One direction is busy for 1500 probes, after a few hundred.
fn busy_hosts(seed: Int) -> Network {
  var rng = random.stream(seed, 1)
  waits = List.filled(rng.between(100, 400), 0) + transfer(edit rng, 1500)
  Network { ..idle_hosts(seed), backlog: Backlog { route: any_route(edit rng), waits } }
}

// The first batch is a minute long, since it's judged by itself.
fn played(hosts: Network) -> Series {
  var series = Series.on(hosts)
  series.run(to: 60)
  series.run_at_random(hosts.seed)
  series
}

test "any transfer's queue is kept while the other direction is idle, however the series is cut" {
  series = played(busy_hosts(each(0..100)))
  expect series.forward.changes() + series.backward.changes() == []

  // Two drifts of 200 ppm are only opposite to within their square, which is 60 µs in that time.
  (forward, backward) = series.wrong(110 * us)
  expect (forward + backward).all(i => i < 60)
}

test "congestion is kept, one way or both" {
  hosts = Network {
    ..idle_hosts(each(0..15)),
    congestion: Congestion { from: 300 * second, to: 2000 * second },
    backward_congestion: Congestion { from: 500 * second, to: each(0, 1800) * second },
  }

  series = played(hosts)
  expect series.wrong(ms) == ([], [])
  expect series.forward.steps() + series.backward.steps() == []
}

test "a large step is removed from any transfer, and listed once each way" {
  seed = each(0..60)
  var rng = random.stream(seed, 2), hosts = busy_hosts(seed)
  part = any_clock(edit rng)
  amount = any_sign(edit rng) * rng.between(200 * ms, [300 * ms, 3000 * second][rng.below(2)])
  time = rng.between(500, 1500)
  hosts.events = [Event { time: time * second, part, amount }]
  series = played(hosts)
  for side in [series.forward, series.backward] {
    expect side.steps().size == 1 and side.wrong(ms).all(i => (i - time).abs() <= 3)
  }
}

// Each step is listed in its turn, no sooner than it came and within two windows of probes.
fn expect_each_once(side: Side, events: [Event], own: Part) {
  steps = events.filter(event => event.part is :near_clock | :far_clock or event.part == own)
  expect side.steps().size == steps.size
  for i, entry in side.steps() {
    expect -1 <= entry.at - steps[i].time / second <= 64
    expect (i128(entry.shift).abs() - steps[i].amount.abs()).abs() < 500 * us
  }

  expect side.wrong(ms).all(i => steps.any(event => -1 <= i - event.time / second <= 64))
}

test "each of a run of resets and route changes is listed once" {
  seed = each(0..60)
  var rng = random.stream(seed, 3), hosts = idle_hosts(seed), time = 0
  for _ in 0..10 {
    time += rng.between(80 * second, 220 * second)
    part = Part.all[rng.below(4)]
    most = if part is :near_clock | :far_clock { 10.pow(rng.between(1, 7)) } else { 4 }
    hosts.events.push(Event {
      time,
      part,
      amount: any_sign(edit rng) * rng.between(2 * ms, most * ms),
    })
  }

  series = played(hosts)
  expect_each_once(series.forward, hosts.events, :forward_route)
  expect_each_once(series.backward, hosts.events, :backward_route)
}

test "a slew on a quiet path is followed from batch to batch" {
  seed = each(0..40)
  var rng = random.stream(seed, 4), hosts = idle_hosts(seed)
  duration = rng.between(10, 300)
  amount = any_sign(edit rng) * duration * rng.between(50, 500) * us
  hosts.events = [
    Event { time: 900 * second, part: :far_clock, amount, duration: duration * second },
  ]
  series = played(hosts)
  expect series.forward.steps() + series.backward.steps() == []
  expect series.wrong(2 * ms) == ([], [])
}

test "a clock that wanders is followed under any transfer" {
  seed = each(0..40)
  var rng = random.stream(seed, 5), hosts = busy_hosts(seed)
  hosts.events = List.filled_by(6, i => Event {
    time: i * 400 * second,
    part: :far_clock,
    amount: 2400 * rng.between(-2 * us, 2 * us),
    duration: 2400 * second,
  })

  series = played(hosts)
  expect series.wrong(ms) == ([], [])
  expect series.forward.steps() + series.backward.steps() == []
}

test "a coarse clock's rounding isn't listed as a step, once it has shown" {
  hosts = Network { ..busy_hosts(each(0..20)), near_tick: ms, far_tick: ms, drift_ppm: each(3, 35) }
  var series = Series.on(hosts)
  series.run(to: 400)
  series.run()
  expect series.forward.steps() + series.backward.steps() == []
  expect (series.wrong(2500 * us).0 + series.wrong(2500 * us).1).all(i => i < 400)
}

test "over a day with transfers half of the time, five-minute batches keep the queueing" {
  seed = each(0..2)
  var rng = random.stream(seed, 6), waits = List<Int>()
  while waits.size < 86_400 {
    waits.extend(
      List.filled(rng.between(100, 3000), 0) + transfer(edit rng, rng.between(100, 3000))
    )
  }

  var series = Series.on(Network {
    seed,
    duration: 86_400 * second,
    backlog: Backlog { route: :forward_route, waits },
  })

  series.run(300)
  expect series.wrong(ms) == ([], [])
}
