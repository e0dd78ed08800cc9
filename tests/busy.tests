// One direction is busy for a whole batch, while the other is idle.

import random
import ./support/draws { any_clock, any_route, any_sign, any_transfer }
import ./support/formulas { link, probes, step }
import ./support/network { Backlog, Event, Link, Network, Outcome, Probes }
import /undrift { lost }
import /src/line { unit_drift }
import /src/segment { Segment }
import /src/traces { ms, second, us, wait, waits }

fn expect_drift(segments: [Segment], ppm: Int, tolerance: F64 = 0.01) {
  for segment in segments {
    expect (F64(segment.floor.drift) / F64(unit_drift) * 1e6 - F64(ppm)).abs() <= tolerance
  }
}

fn expect_drifts(outcome: Outcome, forward_ppm: Int, tolerance: F64 = 0.01) {
  expect_drift(outcome.report.forward, forward_ppm, tolerance)
  expect_drift(outcome.report.backward, -forward_ppm, tolerance)
}

// The least queueing is taken for the floor.
fn expect_kept(queueing: fn(Int) -> Int, least: Int = 0) {
  is_swapped = each(false, true)
  busy = link(queue: i => queueing(i) - least, route: _ => least, count: 600)
  outcome = if is_swapped { busy.swapped().run() } else { busy.run() }
  expect outcome.causes() == ([], [])
  expect_drifts(outcome, if is_swapped { -35 } else { 35 })
  expect outcome.worst_error <= 10 * us
}

fn sawtooth(i: Int) -> Int { 500 * us * (i % 60) }

test "a queue that fills and empties every minute is kept" { expect_kept(sawtooth) }

test "if a queue never empties, the least queueing is taken for the floor" {
  expect_kept(i => 5 * ms + sawtooth(i), least: 5 * ms)
}

fn wandering(i: Int) -> Int {
  200 * us * ((i % 200 - 100).abs() + (i % 140 - 70).abs()) + 10 * us * (i * i % 67)
}

test "a queue that wanders is kept" { expect_kept(wandering, least: 2060 * us) }

test "a queue that rises for half of the batch and falls for the rest is kept" {
  expect_kept(i => 100 * us * (300 - (i - 300).abs()))
}

test "a noisy queue that grows for the whole batch is kept" {
  expect_kept(i => 50 * us * i + 100 * us * (i * i % 67))
}

test "a clock's step is removed from a queue that fills and empties" {
  outcome = link(queue: sawtooth, clock: i => step(i, 330, 128 * ms), count: 600).run()
  expect outcome.causes() == ([:clock_reset(1)], [:clock_reset(1)])
  expect_drifts(outcome, 35)
  (forward, backward) = (outcome.report.forward[1], outcome.report.backward[1])
  expect (forward.from - 330).abs() <= 2 and (backward.from - 330).abs() <= 2
  expect (forward.shift - 128 * ms).abs() <= 10 * us
    and (backward.shift + 128 * ms).abs() <= 10 * us
  expect (outcome.forward.wrong(10 * us) + outcome.backward.wrong(10 * us)).all(
    i => 328 <= i <= 331
  )
}

test "a sudden step to a level that holds is still a route change" {
  outcome = link(queue: i => 2 * ms * (i % 3), route: i => step(i, 300, 10 * ms), count: 600).run()
  expect outcome.causes() == ([:route_change], [])
  expect_drifts(outcome, 35)
  change = outcome.report.forward[1]
  expect change.from == 300 and (change.shift - 10 * ms).abs() <= 10 * us
  expect outcome.worst_error <= 10 * us
}

test "if each direction keeps to a line, each has its own drift" {
  outcome = link(route: i => 50 * us * i, count: 600).run()
  expect outcome.causes() == ([], [])
  expect_drift(outcome.report.forward, 85)
  expect_drift(outcome.report.backward, -35)
  expect outcome.worst_error <= 10 * us
}

// One direction has a transfer for the whole batch, or for all but a while.
fn busy_hosts(seed: Int) -> Network {
  var rng = random.new(seed)
  route = any_route(edit rng)
  var waits = any_transfer(edit rng, 600)
  if rng.chance(0.3) {
    // A level that the queue never went under, and that then ended at once, would be a route's.
    waits.truncate(rng.between(450, 600))
    least = waits.min() else 0
    waits = waits.map(each => each - least)
  }

  Network {
    seed,
    duration: 600 * second,
    has_random_gaps: rng.chance(0.3),
    drift_ppm: rng.between(-200, 200),
    backlog: Backlog { route, waits },
  }
}

// Returns how far the corrected delays from `from` up to `to` are from the queueing, beyond any
// that never let up.
fn worst_error(probes: Probes, from: Size, to: Size) -> Int {
  least = probes.queueing[from..to].filter(wait => wait != lost).min() else 0
  var worst = 0
  for i in from..to {
    truth = probes.queueing[i]
    if truth != lost {
      worst = max(worst, (probes.received[i] - truth + least).abs())
    }
  }

  worst
}

fn worst_errors(outcome: Outcome) -> Int {
  [outcome.forward, outcome.backward].map(each => worst_error(each, 0, each.sent.size)).max() else 0
}

test "whatever a transfer's queue does, it's kept and begins no segment, if the other way is idle" {
  hosts = busy_hosts(each(0..1000))
  outcome = hosts.run()
  expect outcome.causes() == ([], [])
  expect_drifts(outcome, hosts.drift_ppm, tolerance: 0.1)
  expect worst_errors(outcome) <= 50 * us
}

test "a clock's step is removed wherever it falls in a queue that empties every minute" {
  (at, amount) =
    (each(60, 61, 119, 120, 299, 300, 301, 333, 539), each(-1, 1) * each(3, 15, 45, 128, 900) * ms)
  outcome = link(queue: sawtooth, clock: i => step(i, at, amount), count: 600).run()
  expect outcome.causes() == ([:clock_reset(1)], [:clock_reset(1)])
  expect_drifts(outcome, 35)
  expect outcome.report.forward[1].from == at and outcome.report.backward[1].from == at
  expect outcome.worst_error <= 10 * us
}

test "a large step is removed from any transfer, whose queue is kept on both sides of it" {
  seed = each(0..400)
  var rng = random.stream(seed, 9), hosts = Network { ..busy_hosts(seed), has_random_gaps: false }
  part = any_clock(edit rng)
  amount = rng.between(200 * ms, [300 * ms, 3600 * second][rng.below(2)]) * any_sign(edit rng)
  time = rng.between(5, 595)
  hosts.events = [Event { time: time * second, part, amount }]
  outcome = hosts.run()
  expect_drifts(outcome, hosts.drift_ppm, tolerance: 0.1)
  for (segments, probes) in [
    (outcome.report.forward, outcome.forward),
    (outcome.report.backward, outcome.backward),
  ] {
    expect segments.size == 2 and segments[1].cause is :clock_reset(_) | :clock_jump
    expect (segments[1].from - time).abs() <= 2
    for segment in segments {
      expect worst_error(probes, segment.from, segment.to) <= 50 * us
    }
  }
}

test "a small reset in any transfer is removed, or else stays, and the queue is kept either way" {
  seed = each(0..400)
  var rng = random.stream(seed, 9), hosts = busy_hosts(seed)
  amount = rng.between(2 * ms, 30 * ms) * any_sign(edit rng)
  time = rng.between(5, 595)
  hosts.events = [Event { time: time * second, part: :far_clock, amount }]
  outcome = hosts.run()
  expect_drifts(outcome, hosts.drift_ppm, tolerance: 0.1)
  expect max(outcome.report.forward.size, outcome.report.backward.size) <= 2
  expect worst_errors(outcome) <= amount.abs() + 50 * us
}

test "a direction whose route changes isn't idle, so each has its own drift" {
  outcome = link(
    queue: i => 50 * us * i + 100 * us * (i % 2 * 20),
    backward_route: i => step(i, 300, 15 * ms),
    count: 600,
  ).run()
  expect outcome.causes() == ([], [:route_change])
  expect_drift(outcome.report.forward, 85)
}

test "nor is one whose own queue empties at once, though the other is too rough to deny a step" {
  noise = waits(each(0..10), 600, 10 * ms)
  outcome = link(queue: sawtooth, backward_queue: i => noise[i], count: 600).run()
  expect_drift(outcome.report.backward.first_items(1), -35, tolerance: 100.0)
}

test "a clock's step is removed though the queue empties by as much at that moment" {
  amount = each(29_500, 30_000, 30_500) * us
  outcome = link(queue: sawtooth, clock: i => step(i, 300, amount), count: 600).run()
  expect outcome.causes() == ([:clock_reset(1)], [:clock_reset(1)])
  expect_drifts(outcome, 35)
  expect outcome.forward.wrong(10 * us).all(i => 298 <= i <= 301)
}

test "a large step is removed though it's under a window from an end, or from the next step" {
  (from, to) = each((3, 600), (20, 600), (575, 600), (597, 600), (310, 325))
  amount = each(-1, 1) * each(60, 128) * ms
  outcome =
    link(queue: sawtooth, clock: i => step(i, from, amount) - step(i, to, amount), count: 600).run()
  expect_drifts(outcome, 35)
  for (segments, probes) in [
    (outcome.report.forward, outcome.forward),
    (outcome.report.backward, outcome.backward),
  ] {
    expect segments.map(segment => Int(segment.to))
      == if to < 600 { [from, to, 600] } else { [from, 600] }
    expect segments[1..].all(segment => segment.cause is :clock_reset(_) | :clock_jump)
    for segment in segments {
      expect worst_error(probes, segment.from, segment.to) <= 10 * us
    }
  }
}

test "a step is removed from a noisy direction, though the noise makes it too small to be listed" {
  amount = each(-10 * ms, 10 * ms)
  outcome =
    link(queue: i => 100 * us * (i * i % 67), route: i => step(i, 300, amount), count: 600).run()
  expect outcome.shifts().0.size == 1 and outcome.worst_error <= 10 * us
}

test "a level holds if a queue empties to it every few probes" {
  period = each(2, 3, 5, 8, 10)
  outcome =
    link(queue: i => 300 * us * (i % period), route: i => step(i, 300, 50 * ms), count: 600).run()
  expect outcome.causes() == ([:route_change], []) and outcome.worst_error <= 10 * us
}

test "a coarse clock's rounding leaves a direction idle" {
  hosts = Network {
    ..busy_hosts(each(0..100)),
    near_tick: ms,
    far_tick: ms,
    drift_ppm: each(5, 35),
  }

  outcome = hosts.run()
  expect outcome.causes() == ([], []) and worst_errors(outcome) < 2_500_000
}

test "a direction isn't idle if it's congested for a window, or stops well before the other" {
  (congested, count, is_idle) =
    each((31, 600, true), (32, 600, false), (0, 530, true), (0, 500, false))
  outcome = Link {
    forward: link(queue: i => 50 * us * i + 2 * ms * (i % 3), count: 600).forward,
    backward: link(
      backward_queue: i => if 200 <= i < 200 + congested { (5 + i * i % 37) * ms } else { 0 },
      count: count,
    ).backward,
  }.run()

  expect_drift(outcome.report.forward, if is_idle { 35 } else { 85 })
}

test "a queue that's just beginning when the batch ends isn't a slew, which would spoil the rest" {
  (from, slope) = (each(584..592), each(70, 90, 110))
  expect_kept(i => if i < 420 { sawtooth(i) } else { max(i - from, 0) * slope * us })
}
