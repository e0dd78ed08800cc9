// Queues that fill and drain in both directions at once. No clock raises both directions' delays.

import random
import ./support/formulas { hump, link }
import ./support/network { Link, Network, Probes, Queue }
import ./support/series { Series }
import /src/segment { Cause }
import /src/traces { ms, second, us }

fn are_no_clocks(causes: [Cause]) -> Bool {
  causes.all(cause => cause is not :clock_reset(_) | :clock_jump)
}

fn two_humps() -> Link {
  link(queue: i => hump(i, 1000, 1200), backward_queue: i => hump(i, 1001, 1201))
}

test "two queues that drain together aren't a clock reset" {
  (forward, backward) = two_humps().run().causes()
  expect are_no_clocks(forward) and are_no_clocks(backward)
}

test "and a series keeps both" {
  var series = Series(two_humps())
  series.run()
  series.expect_right_from(0)
  expect series.forward.steps().is_empty() and series.backward.steps().is_empty()
}

// Every five minutes there are 100 probes in ten seconds, and each waits a little longer than the
// last.
fn bursts(ppm: Int, growth: Int) -> Probes {
  sent = List.filled_by(1200, i => i / 100 * 300 * second + i % 100 * 100 * ms)
  queueing = List.filled_by(1200, i => i % 100 * growth)
  received = List.filled_by(1200, i => sent[i] + 10 * ms + sent[i] / 1_000_000 * ppm + queueing[i])
  Probes { sent, received, queueing }
}

test "queues that grow through each burst of probes aren't clock jumps" {
  (forward, backward) = network.outcome(bursts(35, 50 * us), bursts(-35, each(0, 50 * us))).causes()
  expect are_no_clocks(forward) and are_no_clocks(backward)
}

// Both directions queue up to six times, at nearly the same moments. The slopes are mostly gentle
// enough to pass for drift.
fn queueing_hosts(edit rng: random.Rng) -> Network {
  (building, rest) = (rng.between(12, [45, 300][rng.below(2)]), rng.between(0, 1) * 100)
  draining = if rng.chance(0.5) { building } else { rng.between(12, 300) }
  (depth, standing) = (building * rng.between(500 * us, 1050 * us), rng.between(0, 2) * 85)
  (start, lag) = (rng.between(-50, 900), rng.between(-2, 2) * second)
  var queues = List<Queue>()
  for i in 0..rng.between(1, 6) {
    queue = Queue {
      route: :forward_route,
      from: (start + i * (building + standing + draining + rest)) * second,
      depth,
      building: building * second,
      standing: standing * second,
      draining: draining * second,
    }

    queues.push(queue)
    queues.push(Queue { ..queue, route: :backward_route, from: queue.from + lag })
  }

  Network {
    seed: rng.below(1_000_000),
    duration: 1500 * second,
    mean_wait: rng.between(0, 2) * 25 * us,
    loss: if rng.chance(0.25) { 0.02 } else { 0.0 },
    queues,
  }
}

test "no gradual queues, of any shape, are a clock's step" {
  var rng = random.new(each(0..400))
  (forward, backward) = queueing_hosts(edit rng).run().causes()
  expect are_no_clocks(forward) and are_no_clocks(backward)
}

test "nor are they in a series, however it's cut" {
  var rng = random.new(each(0..150))
  hosts = queueing_hosts(edit rng)
  var series = Series.on(hosts)
  series.run_at_random(hosts.seed)
  for side in [series.forward, series.backward] {
    expect are_no_clocks(side.entries.map(entry => entry.cause))
  }
}
