// Clocks that step while nothing arrives in one direction of a series.

import random
import ./support/draws { any_clock, any_route, any_sign }
import ./support/formulas { link, standing, step }
import ./support/network { Congestion, Event, Network, Outage, Queue }
import ./support/series { Series, Side }
import /src/traces { ms, second }

// Returns what the shifts that are listed before a probe add up to.
fn Side.shifted(self, to: Int) -> Int {
  @entries.filter(each => each.at < to).sum(each => each.shift)
}

test "a reset that comes while the idle direction is lost is listed both ways when that returns" {
  var series = Series(link(queue: standing, clock: i => step(i, 730, 128 * ms)))
  series.backward.lose(700, 1000)
  series.run()
  series.expect_right_from(1140)
  for (side, shift) in [(series.forward, 128 * ms), (series.backward, -128 * ms)] {
    [listed] = side.steps() else panic("there isn't one step")
    expect listed.at < 1140 and listed.cause != :route_change and (listed.shift - shift).abs() <= ms
  }
}

test "it's removed too if the forward direction is the one that's lost, and backward queues" {
  var series = Series(link(backward_queue: standing, clock: i => step(i, 730, -128 * ms)))
  series.forward.lose(700, 1000)
  series.run()
  series.expect_right_from(1064)
  for (side, shift) in [(series.forward, -128 * ms), (series.backward, 128 * ms)] {
    [listed] = side.steps() else panic("there isn't one step")
    expect listed.cause != :route_change and (listed.shift - shift).abs() <= ms
  }
}

test "resets that come while the busy direction is lost are removed from it, and its queue kept" {
  (back, one, other) = each(
    (1500, (900, 50 * ms), (1200, 70 * ms)),
    (1500, (900, -50 * ms), (1200, -70 * ms)),
    (900, (730, -128 * ms), (730, 0)),
  )

  var series =
    Series(link(queue: standing, clock: i => step(i, one.0, one.1) + step(i, other.0, other.1)))
  series.forward.lose(700, back)
  series.run()
  series.expect_right_from(back + 120)
  expect (series.forward.shifted(back + 120) - one.1 - other.1).abs() <= ms
  expect (series.backward.shifted(back + 120) + one.1 + other.1).abs() <= ms
  expect series.forward.steps().all(each => each.cause != :route_change)
}

// The forward direction is idle, steadily queued or congested, from before an outage until well
// after.
fn any_hosts(edit rng: random.Rng, outage: Outage) -> Network {
  var hosts = Network {
    seed: rng.below(1_000_000),
    duration: outage.to + 600 * second,
    drift_ppm: rng.between(-100, 100),
    outages: [outage],
  }

  match rng.below(4) {
    0 => {}
    1 => hosts.congestion = Congestion { from: 200 * second, to: hosts.duration }
    else => hosts.queues = [
      Queue {
        route: :forward_route,
        from: 150 * second,
        depth: rng.between(3 * ms, 40 * ms),
        building: 100 * second,
        standing: hosts.duration,
        draining: 0,
      },
    ]
  }

  hosts
}

// Up to three steps of either clock, which either cancel or add up to too much for a route.
fn any_steps(edit rng: random.Rng, outage: Outage) -> List<Event> {
  (count, sign) = (rng.between(1, 3), any_sign(edit rng))
  part = any_clock(edit rng)
  times = List.filled_by(count, _ => rng.between(outage.from + second, outage.to - second))
  var amounts =
    List.filled_by(count, _ => rng.between(100 * ms, [300 * ms, 20 * second][rng.below(2)]))
  if count > 1 and rng.chance(0.5) { amounts[0] = rng.below(2) * 150 * ms - amounts[1..].sum() }
  List.filled_by(count, i => Event { time: times[i], part, amount: sign * amounts[i] })
}

test "two windows after any one-way outage, every delay is right, whatever the clocks did in it" {
  var rng = random.new(each(0..120))
  from = rng.between(350, 500) * second
  outage = Outage {
    route: any_route(edit rng),
    from,
    to: from + rng.between(20, [200, 900][rng.below(2)]) * second,
  }

  var hosts = any_hosts(edit rng, outage)
  hosts.events = any_steps(edit rng, outage)
  var series = Series.on(hosts)
  series.run(to: 120)
  series.run_at_random(hosts.seed)
  series.expect_right_from(outage.to / second + 64)

  // The backward direction is idle, so its shifts aren't blurred by a queue.
  total =
    hosts.events.sum(event => if event.part is :far_clock { event.amount } else { -event.amount })
  expect (series.backward.shifted(outage.to / second + 64) + total).abs() <= ms + total.abs() / 5000
  for side in [series.forward, series.backward] {
    expect side.steps().all(each => each.at < outage.to / second + 64)
  }
}
