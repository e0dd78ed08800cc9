// A probe's index is also about its true time in seconds, so both halves of a reset should begin at
// nearly the same index.

import random
import ./support/draws { any_clock, any_route, any_sign }
import ./support/network { Congestion, Event, Network, Outcome, Part, Queue }
import /src/traces { ms, second }

fn any_reset(edit rng: random.Rng, from: Int, to: Int) -> Event {
  part = any_clock(edit rng)
  size = if rng.chance(0.8) { rng.between(2 * ms, 20 * ms) } else { 10.pow(rng.between(8, 12)) }
  Event { time: rng.between(from, to), part, amount: size * any_sign(edit rng) }
}

fn expect_reset_between(outcome: Outcome, from: Int, to: Int) {
  expect outcome.causes() == ([:clock_reset(1)], [:clock_reset(1)])
  starts = [outcome.report.forward[1].from, outcome.report.backward[1].from]
  expect (starts[0] - starts[1]).abs() <= 2
  for i in outcome.forward.wrong() + outcome.backward.wrong() + [starts[0], starts[1]] {
    expect from / second - 2 <= i <= to / second + 2
  }
}

test "a reset is listed at its moment, whichever direction is congested and however deeply" {
  seed = each(0..200)
  var rng = random.new(seed)
  from = rng.between(200, 500) * second
  to = from + rng.between(5, if rng.chance(0.3) { 30 } else { 300 }) * second
  reset = any_reset(edit rng, from, to)

  // Queueing that's as deep as the reset puts some probes on the wrong floor.
  least = if rng.chance(0.3) {
    min(reset.amount.abs(), 20 * ms) - rng.below(ms / 2)
  } else {
    rng.below(25 * ms)
  }

  var hosts = Network { seed, events: [reset], loss: 0.0 }
  if rng.chance(0.5) {
    hosts.congestion = Congestion { from, to, least }
  } else {
    hosts.backward_congestion = Congestion { from, to, least }
  }

  expect_reset_between(hosts.run(), reset.time, reset.time)
}

test "a reset that's hidden both ways is listed once, while both were congested" {
  seed = each(0..50)
  var rng = random.new(seed)
  (early, late) = (
    Congestion { from: 300 * second, to: 520 * second },
    Congestion { from: 480 * second, to: 700 * second },
  )
  (congestion, backward_congestion) = each((early, late), (late, early))
  events = [any_reset(edit rng, late.from, early.to)]
  outcome = Network { seed, events, congestion, backward_congestion, loss: 0.0 }.run()
  expect_reset_between(outcome, late.from, early.to)
}

test "a reset is listed at its moment while a queue builds, stands or drains" {
  seed = each(0..100)
  var rng = random.new(seed)
  queue = Queue {
    route: any_route(edit rng),
    from: 200 * second,
    depth: rng.between(25 * ms, 80 * ms),
    building: rng.between(20, 250) * second,
    standing: rng.below(100) * second,
    draining: rng.between(20, 250) * second,
  }

  reset = any_reset(edit rng, queue.from, queue.to())
  outcome = Network { seed, events: [reset], queues: [queue], loss: 0.0 }.run()
  expect_reset_between(outcome, reset.time, reset.time)
}

test "a reset is found though congestion hides it for so long that it could pass for drift" {
  seed = each(0..30)
  var rng = random.new(seed)
  congestion = Congestion {
    from: rng.between(100, 200) * second,
    to: rng.between(1800, 1900) * second,
  }

  events = [
    Event {
      time: 500 * second,
      part: :far_clock,
      amount: each(-1, 1) * rng.between(2 * ms, 8 * ms),
    },
  ]
  outcome = Network { seed, events, congestion, duration: 2000 * second, loss: 0.0 }.run()
  expect_reset_between(outcome, 500 * second, 500 * second)
}

test "a route change isn't paired with congestion that shows no floor after it" {
  events = [Event { time: 500 * second, part: :backward_route, amount: each(-5 * ms, 5 * ms) }]
  congestion = Congestion { from: 200 * second, to: each(800, 1000) * second }
  outcome = Network { seed: each(0..10), events, congestion }.run()
  expect outcome.causes() == ([], [:route_change])
  expect outcome.worst_error <= ms
}

test "a standing queue is kept through a reset that's larger than it" {
  queue = Queue {
    route: :forward_route,
    from: 200 * second,
    depth: 5 * ms,
    building: 100 * second,
    standing: 300 * second,
    draining: each(0, 100 * second),
  }

  reset = Event {
    time: each(260, 450) * second,
    part: each(Part.near_clock, Part.far_clock),
    amount: each(-1, 1) * each(8 * ms, 3600 * second),
  }

  outcome = Network { events: [reset], queues: [queue], loss: 0.0 }.run()
  expect_reset_between(outcome, reset.time, reset.time)
}
