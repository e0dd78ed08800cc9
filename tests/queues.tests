import random
import ./support/draws { any_route, any_sign }
import ./support/formulas
import ./support/network { Event, Network, Part, Probes, Queue }
import /src/traces { ms, second }

// Climbs to 30 ms over five minutes, and falls over five more.
fn peak(i: Int) -> Int { max(0, 300 - (i - 1000).abs()) * 100_000 }

test "a queue that builds and drains slowly is kept" {
  drift = each(0, 35_000)
  outcome = formulas.run(i => i * drift, peak, _ => 0)
  expect outcome.worst_error <= ms
  expect outcome.causes() == ([], [])
}

test "a queue that fills and drops again and again is kept" {
  outcome = formulas.run(_ => 0, i => if 700 <= i < 1300 { i % 50 * 800_000 } else { 0 }, _ => 0)
  expect outcome.worst_error <= ms
  expect outcome.causes() == ([], [])
}

test "the same rise is drift if the other direction mirrors it" {
  outcome = formulas.run(peak, _ => 0, _ => 0)
  expect outcome.worst_error < ms
  expect outcome.has_only_drift_changes()
}

test "a sudden step to a steady level is a route change, and not a queue" {
  outcome = formulas.run(_ => 0, i => if i < 1000 { 0 } else { 3 * ms }, _ => 0)
  expect outcome.causes() == ([:route_change], [])
  expect (outcome.report.forward[1].from, outcome.report.forward[1].shift) == (1000, 3 * ms)
  expect (outcome.forward.received + outcome.backward.received).all(delay => delay == 0)
}

// It may grow faster than any clock drifts, and it may stand for long or vanish at once.
fn any_queue(edit rng: random.Rng, route: Part, from: Int) -> Queue {
  Queue {
    route,
    from,
    depth: rng.between(2 * ms, if rng.chance(0.5) { 8 * ms } else { 80 * ms }),
    building: rng.between(12, if rng.chance(0.3) { 40 } else { 400 }) * second,
    standing: if rng.chance(0.5) { 0 } else { rng.below(300) * second },
    draining: if rng.chance(0.3) { 0 } else { rng.between(12, 400) * second },
  }
}

test "queues that build gradually are kept whatever their shape, and begin no segment" {
  seed = each(0..150)
  var rng = random.new(seed), queues = List<Queue>(), time = 200 * second
  for _ in 0..rng.between(1, 3) {
    route = any_route(edit rng)
    queue = any_queue(edit rng, route, time)
    queues.push(queue)
    time = queue.to() + rng.between(60, 200) * second
  }

  outcome = Network { seed, queues, duration: time, drift_ppm: rng.between(-200, 200) }.run()
  expect outcome.worst_error <= ms
  expect outcome.causes() == ([], [])
}

test "a gradual queue is kept though the batch begins or ends in it" {
  seed = each(0..100)
  var rng = random.new(seed)
  route = any_route(edit rng)
  var queue = any_queue(edit rng, route, 0)
  queue.draining = max(queue.draining, 12 * second)

  // If a batch begins in a queue, only its draining shows that it was one.
  queue.from = each(
    -rng.below(queue.building + queue.standing),
    1200 * second - queue.building - rng.below(queue.standing + queue.draining),
  )

  outcome = Network { seed, queues: [queue], duration: 1200 * second }.run()
  expect outcome.worst_error <= ms
  expect outcome.causes() == ([], [])
}

test "a gradual queue is kept between steps of any kind, which are still found" {
  seed = each(0..100)
  var rng = random.new(seed)
  route = any_route(edit rng)
  queue = any_queue(edit rng, route, 400 * second)
  events = [200 * second, queue.to() + 200 * second].map(time => {
    part = Part.all[rng.below(4)]
    size = if part is :near_clock | :far_clock and rng.chance(0.5) { 3600 * second } else { 5 * ms }
    Event { time, part, amount: size * any_sign(edit rng) }
  })

  without = Network { seed, events, duration: queue.to() + 400 * second }
  outcome = Network { ..without, queues: [queue] }.run()
  expect outcome.worst_error <= ms
  expect outcome.causes() == without.run().causes()
}

test "queues that build in both directions at once are both kept" {
  seed = each(0..30)
  var rng = random.new(seed)
  queue = any_queue(edit rng, :forward_route, 200 * second)
  queues = [queue, Queue { ..queue, route: :backward_route }]
  outcome = Network { seed, queues, duration: queue.to() + 200 * second }.run()
  expect outcome.worst_error <= ms
  expect outcome.causes() == ([], [])
}

test "a route change is found at its probe while a queue builds or drains" {
  (at, shift) = (each(850, 1150), each(-5 * ms, 5 * ms))
  queue = Queue {
    route: :forward_route,
    from: 700 * second,
    depth: 30 * ms,
    building: 300 * second,
    standing: 0,
    draining: 300 * second,
  }

  events = [Event { time: at * second, part: :forward_route, amount: shift }]
  outcome = Network { seed: each(0..5), queues: [queue], events, duration: 2000 * second }.run()
  expect outcome.worst_error <= ms
  expect outcome.causes() == ([:route_change], [])
}

// The timings can't always say how much of a level is the step and how much is the queue. The
// limits here are today's counts, so that they can't grow unnoticed.
test "a step within a gradual queue is usually right, and spoils nothing outside the queue" {
  (part, most_wrong) = each(
    (Part.forward_route, 0),
    (Part.backward_route, 3),
    (Part.near_clock, 3),
    (Part.far_clock, 3),
  )
  is_reset = part is :near_clock | :far_clock
  var wrong = 0
  for seed in 0..200 {
    var rng = random.new(seed)
    queue = any_queue(edit rng, :forward_route, 200 * second)
    amount = rng.between(2 * ms, 20 * ms) * any_sign(edit rng)
    events = [Event { time: rng.between(queue.from, queue.to()), part, amount }]
    without = Network { seed, events, duration: queue.to() + 200 * second }
    outcome = Network { ..without, queues: [queue] }.run()

    expect outcome.worst_error <= queue.depth + amount.abs() + ms
    expect outcome.forward.wrong().all(i => queue.from / second - 2 <= i <= queue.to() / second + 2)
    expect outcome.backward.wrong().size <= 2
    expect is_reset or not outcome.has_reset()

    if outcome.worst_error > ms or outcome.causes() != without.run().causes() { wrong += 1 }
  }

  expect wrong <= most_wrong
}

test "a sudden step to a steady level is a route change, though it later drains" {
  outcome = formulas.run(
    _ => 0,
    i => if i < 700 { 0 } else { ((1300 - i) * 100_000).clamp(0, 9 * ms) },
    _ => 0,
  )
  expect (outcome.report.forward[1].from, outcome.report.forward[1].cause) == (700, :route_change)
}

test "a rise that the other direction can't be compared with is drift" {
  var probes = Probes {}
  for i in 0..2000 {
    probes.sent.push(i * second)
    probes.received.push(i * second + peak(i))
    probes.queueing.push(0)
  }

  expect network.outcome(probes, Probes {}).worst_error < ms
}

test "drifts that disagree for the whole batch are each removed" {
  outcome = formulas.run(_ => 0, i => i * 20_000, _ => 0)
  expect outcome.causes() == ([], [])
  expect outcome.forward.received.all(delay => delay == 0)
}
