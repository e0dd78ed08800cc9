// Mirrored steps that each show clearly, and so are known to have come between two probes.

import random
import ./support/draws { any_sign }
import ./support/formulas { probes, step }
import ./support/network
import /undrift { lost }
import /src/options { Options }
import /src/traces { ms, second, waits }

const minute = 60 * second

test "opposite route changes on an idle path aren't a reset, if they're ten probes or more apart" {
  (interval, later) = each((minute, 1015), (second, 1010))
  outcome = network.outcome(
    probes(i => step(i, 1000, 3 * ms), _ => 0, interval),
    probes(i => step(i, later, -3 * ms), _ => 0, interval),
  )
  expect outcome.causes() == ([:route_change], [:route_change])
  expect outcome.shifts() == ([(1000, 3 * ms)], [(later, -3 * ms)])
  expect outcome.worst_error == 0
}

test "a reset is paired though one direction shows it 59 s after the other" {
  outcome = network.outcome(
    probes(i => step(i, 1000, 3 * ms), _ => 0, minute),
    probes(i => step(i, 1000, -3 * ms), _ => 0, minute, 59 * second),
  )
  expect outcome.causes() == ([:clock_reset(1)], [:clock_reset(1)])
  expect outcome.shifts() == ([(1000, 3 * ms)], [(1000, -3 * ms)])
  expect outcome.worst_error == 0
}

test "clear steps are one reset just if their gaps come within the longest round trip" {
  var rng = random.new(each(0..300))
  interval = [200 * ms, second, minute][rng.below(3)]
  options = Options { max_round_trip: rng.between(100 * ms, 2 * second) }
  (at, start) = (1000 + rng.between(-14, 14), rng.below(interval))
  amount = rng.between(2 * ms, 9 * ms) * any_sign(edit rng)
  outcome = network.outcome(
    probes(i => step(i, 1000, amount), _ => 0, interval),
    probes(i => step(i, at, -amount), _ => 0, interval, start),
    options,
  )

  // The probes' own journeys blur the limit a little.
  excess = (start + (at - 1000) * interval).abs() - interval - options.max_round_trip
  if excess.abs() > 30 * ms { expect outcome.has_reset() == (excess < 0) }
  expect outcome.shifts() == ([(1000, amount)], [(at, -amount)])
  expect outcome.worst_error == 0
}

test "clear steps aren't moved together through the congestion around them" {
  queue = waits(each(0..10), 2000, 10 * ms)
  (at, amount) = (each(900, 990, 1010, 1100), each(-5 * ms, 5 * ms))

  // This many probes before the forward step, and this many after it, find the queue empty.
  (before, after) = each((1, 1), (3, 3), (1000, 3), (3, 1000))
  outcome = network.outcome(
    probes(
      i => step(i, 1000, amount),
      i => if 800 <= i < 1000 - before or 1000 + after <= i < 1200 { 5 * ms + queue[i] } else { 0 },
    ),
    probes(i => step(i, at, -amount), _ => 0),
  )
  expect outcome.causes() == ([:route_change], [:route_change])
  expect outcome.worst_error == 0
}

test "a reset is paired though the probe at the edge of its congestion lands on the wrong floor" {
  (edge, amount) = each((800, 4 * ms), (1199, -4 * ms))
  outcome = formulas.run(
    i => step(i, 1000, amount),
    i => if i == edge { 4 * ms } else if 800 <= i < 1200 { (5 + i * i % 37) * ms } else { 0 },
    _ => 0,
  )
  expect outcome.causes() == ([:clock_reset(1)], [:clock_reset(1)])
  expect outcome.forward.wrong().all(i => 998 <= i <= 1001)
}

test "a reset is paired though loss hides one half" {
  (from, to) = each((1000, 1015), (985, 1000), (900, 1100))
  var backward = probes(i => step(i, 1000, -3 * ms), _ => 0, minute)
  for i in from..to { (backward.received[i], backward.queueing[i]) = (lost, lost) }
  outcome = network.outcome(probes(i => step(i, 1000, 3 * ms), _ => 0, minute), backward)
  expect outcome.causes() == ([:clock_reset(1)], [:clock_reset(1)])
}
