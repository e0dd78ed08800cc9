// Steps that are larger than the round trip on their slower side, and so can only be a clock's.

import random
import ./support/draws { any_clock, any_sign }
import ./support/formulas { probes, step }
import ./support/network { Congestion, Event, Network, Outage, Outcome }
import /undrift { lost }
import /src/segment { Cause }
import /src/traces { ms, second }

fn congested(i: Int) -> Int { (5 + i * i % 67) * ms }
fn congested_to_the_end(i: Int) -> Int { step(i, 1400, congested(i)) }

// The forward floor is hidden on one side, so the 5 ms that every probe there waits can't be known.
fn expect_jump(outcome: Outcome, at: Int, amount: Int) {
  expect outcome.causes() == ([:clock_jump], [:clock_jump])
  (forward, backward) = (outcome.report.forward[1], outcome.report.backward[1])
  expect (forward.from - at).abs() <= 2 and (backward.from - at).abs() <= 2
  expect (forward.shift - amount).abs() <= 6 * ms and backward.shift == -amount
  for i in outcome.forward.wrong(6 * ms) + outcome.backward.wrong(6 * ms) {
    expect at - 2 <= i < at + 2
  }
}

test "a fall of 128 ms in congestion isn't a route change on a path of 20 ms" {
  outcome = formulas.run(i => step(i, 1700, -128 * ms), congested_to_the_end, _ => 0)
  expect_jump(outcome, 1700, -128 * ms)
}

test "a clock's step is removed though congestion hides it to the end of the batch" {
  amount = each(128 * ms, 40 * ms, -40 * ms)
  expect_jump(formulas.run(i => step(i, 1700, amount), congested_to_the_end, _ => 0), 1700, amount)
}

test "a clock's step is removed though congestion hides it from the start of the batch" {
  amount = each(-128 * ms, -40 * ms, 128 * ms, 40 * ms)
  outcome =
    formulas.run(i => step(i, 300, amount), i => if i < 600 { congested(i) } else { 0 }, _ => 0)
  expect_jump(outcome, 300, amount)
}

test "a clock's step that comes with a route change is a clock jump each way" {
  outcome = network.outcome(
    probes(i => step(i, 1000, 103 * ms), _ => 0),
    probes(i => step(i, 1000, -100 * ms), _ => 0),
  )
  expect outcome.causes() == ([:clock_jump], [:clock_jump])
  expect outcome.shifts() == ([(1000, 103 * ms)], [(1000, -100 * ms)])
  expect outcome.worst_error == 0
}

test "a large step is a route change if the round trip falls with it" {
  outcome = network.outcome(
    probes(_ => 0, congested_to_the_end),
    probes(i => 128 * ms - step(i, 1700, 128 * ms), _ => 0),
  )
  expect outcome.causes() == ([], [:route_change])
  expect outcome.shifts() == ([], [(1700, -128 * ms)])
  expect outcome.worst_error <= ms
}

test "a step is a clock's just if it exceeds the round trip by more than the smallest step" {
  (fall, is_clocks) = each((21 * ms, false), (21 * ms + 1, true))
  rise = fall + each(-7 * ms, 7 * ms, 500 * ms)
  (rising, falling) =
    (probes(i => step(i, 1000, rise), _ => 0), probes(i => step(i, 1000, -fall), _ => 0))
  outcome = if each(false, true) {
    network.outcome(rising, falling)
  } else {
    network.outcome(falling, rising)
  }

  cause: Cause = if is_clocks { :clock_jump } else { :route_change }
  expect outcome.causes() == ([cause], [cause])
}

// The simulated round trip is 40 ms.
fn any_clock_step(edit rng: random.Rng, time: Int) -> Event {
  part = any_clock(edit rng)
  size = rng.between(60 * ms, [80 * ms, 300 * ms, 3600 * second][rng.below(3)])
  Event { time, part, amount: size * any_sign(edit rng) }
}

// It covers this period, and may reach either end of the batch.
fn congestion_around(edit rng: random.Rng, from: Int, to: Int) -> Congestion {
  Congestion {
    from: if rng.chance(0.5) { 0 } else { from - rng.between(20, 100) * second },
    to: if rng.chance(0.5) { 1000 * second } else { to + rng.between(20, 100) * second },
  }
}

test "no route change is larger than the round trip, whatever spoils a clock's two shifts" {
  seed = each(0..300)
  var rng = random.new(seed)
  time = rng.between(200 * second, 800 * second)
  var hosts = Network {
    seed,
    events: [any_clock_step(edit rng, time)],
    has_random_gaps: rng.chance(0.5),
  }

  if rng.chance(0.5) {
    hosts.events.push(Event { time, part: :forward_route, amount: -3 * ms })
  }

  if rng.chance(0.5) { hosts.congestion = congestion_around(edit rng, time, time) }
  if rng.chance(0.5) {
    hosts.backward_congestion = congestion_around(edit rng, time, time)
  }

  // Congestion adds a little over 5 ms each way to the shortest round trip.
  report = hosts.run().report
  for segment in report.forward + report.backward {
    expect segment.cause is not :route_change or segment.shift.abs() <= 52 * ms
  }
}

// Each of the clocks' steps is listed in both directions, and only the probes nearest to one are
// out by more than a hidden floor's least queueing.
fn expect_removed(hosts: Network) {
  outcome = hosts.run()
  times = hosts.events.map(event => event.time / hosts.interval)
  for segments in [outcome.report.forward, outcome.report.backward] {
    steps = segments[1..].filter(segment => segment.cause is not :drift_change)
    expect steps.size == times.size
    for i, segment in steps {
      expect segment.cause is :clock_jump | :clock_reset(_)
      expect (segment.from - times[i]).abs() <= 2
    }
  }

  for i in outcome.forward.wrong(10 * ms) + outcome.backward.wrong(10 * ms) {
    expect times.any(time => (i - time).abs() <= 2)
  }
}

// From one to three steps, which may undo or repeat each other.
fn any_clock_steps(edit rng: random.Rng) -> List<Event> {
  var events = List<Event>(), time = 150 * second
  for _ in 0..rng.between(1, 3) {
    time += rng.between(80 * second, 220 * second)
    var event = any_clock_step(edit rng, time)
    if events.last() is some(last) and rng.chance(0.5) { event.amount = last.amount }
    events.push(event)
  }

  events
}

test "steps that are too large for a route are removed from a congested direction" {
  seed = each(0..400)
  var rng = random.new(seed)
  var hosts = Network { seed, events: any_clock_steps(edit rng), loss: 0.0 }
  congestion =
    congestion_around(edit rng, hosts.events[0].time, hosts.events[hosts.events.size - 1].time)
  if rng.chance(0.5) {
    hosts.congestion = congestion
  } else {
    hosts.backward_congestion = congestion
  }

  expect_removed(hosts)
}

test "a clock's step is removed though congestion hides it in both directions" {
  outcome = formulas.run(
    i => step(i, 1000, 128 * ms),
    i => step(i, 700, congested(i)),
    i => if i < 1300 { congested(i) } else { 0 },
  )
  expect outcome.causes() == ([:clock_reset(1)], [:clock_reset(1)])
  expect outcome.worst_error <= 6 * ms
}

test "steps that are too large for a route are removed, wherever both directions are congested" {
  seed = each(0..400)
  var rng = random.new(seed)
  events = any_clock_steps(edit rng)
  (from, to) = (events[0].time, events[events.size - 1].time)
  congestion = congestion_around(edit rng, from, to)
  backward_congestion = congestion_around(edit rng, from, to)
  expect_removed(Network { seed, events, congestion, backward_congestion, loss: 0.0 })
}

test "a hidden half is listed at its moment, though the congestion begins there and cancels its jump" {
  outcome = formulas.run(
    i => step(i, 1700, -40 * ms),
    i => step(i, 1700, if i < 1750 { (43 + i * i % 11) * ms } else { congested(i) }),
    _ => 0,
  )
  expect_jump(outcome, 1700, -40 * ms)
}

test "a route change of any size isn't a clock's, though a clock steps before or after it" {
  seed = each(0..300)
  var rng = random.new(seed)
  interval = [ms, 10 * ms, second, 60 * second][rng.below(4)]
  size = rng.between(2 * ms, min(30 * interval, 500 * ms))
  var clock = any_clock_step(edit rng, [250, 750][rng.below(2)] * interval)

  // A probe from each side of a reset that's as large as the round trip makes one of about 0.
  if rng.chance(0.5) { clock.amount = 40 * ms * clock.amount.sign() }
  events = [
    Event { time: -1, part: :backward_route, amount: size },
    Event { time: 500 * interval, part: :backward_route, amount: size * any_sign(edit rng) },
    clock,
  ]
  (forward, backward) = Network { seed, interval, events, duration: 1000 * interval }.run().causes()
  expect not (forward + backward).has(:clock_jump)
  expect forward.size == 1 and backward.size == 2 and backward.has(:route_change)
}

test "a level that begins suddenly and drains to a short round trip isn't a clock's" {
  outcome = formulas.run(_ => 0, i => step(i, 700, max(1300 - i, 0) * 100_000), _ => 0)
  (forward, backward) = outcome.causes()
  expect not forward.has(:clock_jump) and backward.is_empty()
}

test "a step is a route change if no probe arrived the other way on its slower side" {
  (amount, from, to) = each((128 * ms, 495, 1000), (-128 * ms, 0, 505))
  outcome = Network {
    events: [Event { time: 500 * second, part: :far_clock, amount }],
    outages: [Outage { route: :backward_route, from: from * second, to: to * second }],
  }.run()

  expect outcome.causes() == ([:route_change], [])
}

test "a direction whose probes all came before a clock's step gets no half" {
  var forward = probes(_ => 0, congested_to_the_end)
  for i in each(1680..1690)..2000 { (forward.received[i], forward.queueing[i]) = (lost, lost) }
  outcome = network.outcome(forward, probes(i => step(i, 1700, -40 * ms), _ => 0))
  expect outcome.causes() == ([], [:clock_jump])
  expect outcome.worst_error == 0
}

test "a slew at twice the drift limit isn't cut into a staircase of jumps" {
  report = formulas.run(i => (i - 1000).clamp(0, 200) * 2 * ms, _ => 0, _ => 0).report
  expect max(report.forward.size, report.backward.size) <= 2
}
