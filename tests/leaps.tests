// Resets that have no steady window on one side. However little of the floor is in sight, the
// clock's jump mustn't come back as queueing.

import random
import ./support/draws { any_clock, any_sign }
import ./support/formulas
import ./support/network { Congestion, Event, Network, Part }
import /src/segment { Cause }
import /src/traces { ms, second }

const hour = 3600 * second

test "a reset is removed from a batch that's too short for a window on either side" {
  events = [Event { time: 25 * second, part: :far_clock, amount: hour }]
  outcome = Network { events, duration: 50 * second }.run()
  expect outcome.worst_error <= ms
  expect outcome.causes() == ([:clock_reset(1)], [:clock_reset(1)])
}

test "a leap second that the two hosts take ten seconds apart is two resets" {
  events = [
    Event { time: 500 * second, part: :near_clock, amount: -second },
    Event { time: 510 * second, part: :far_clock, amount: -second },
  ]
  outcome = Network { events }.run()
  expect outcome.worst_error <= ms
  expect outcome.causes()
    == ([:clock_reset(1), :clock_reset(2)], [:clock_reset(1), :clock_reset(2)])
}

// The floor after it is never seen, so the 5 ms that every probe there waits can't be known.
test "a reset is removed though congestion lasts to the end of the batch" {
  outcome = Network {
    events: [Event { time: 800 * second, part: :far_clock, amount: hour }],
    congestion: Congestion { from: 700 * second, to: 1000 * second },
  }.run()

  expect outcome.worst_error <= 6 * ms
}

// From one to four resets of either clock, often only a few probes from each other or from an end.
fn crowded(seed: Int, interval: Int, smallest: Int) -> Network {
  var rng = random.new(seed), events = List<Event>(), time = 0
  for _ in 0..rng.between(1, 4) {
    time += any_pause(edit rng, interval)
    part = any_clock(edit rng)
    size = rng.between(smallest, 10 * smallest) * 10.pow(rng.below(5))
    events.push(Event { time, part, amount: size * any_sign(edit rng) })
  }

  Network { seed, interval, events, duration: time + any_pause(edit rng, interval) }
}

// A probe has time to arrive each way, even if the one before it is lost.
fn any_pause(edit rng: random.Rng, interval: Int) -> Int {
  50 * ms + rng.between(4, if rng.chance(0.7) { 40 } else { 300 }) * interval
}

test "resets of several round trips are removed and paired, however they're crowded" {
  hosts = crowded(each(0..300), each(10 * ms, second), smallest: 150 * ms)
  outcome = hosts.run()
  resets = List.filled_by(hosts.events.size, i => Cause.clock_reset(i + 1))
  expect outcome.worst_error <= ms
  expect outcome.causes() == (resets, resets)
}

test "a large reset never becomes queueing, wherever there's congestion" {
  seed = each(0..300)
  var hosts = crowded(seed, each(10 * ms, second), smallest: second)
  var rng = random.stream(seed, 9)
  hosts.congestion = any_congestion(edit rng, hosts.duration)
  hosts.backward_congestion = any_congestion(edit rng, hosts.duration)
  outcome = hosts.run()
  deepest = (outcome.forward.queueing + outcome.backward.queueing).max() else 0
  expect outcome.worst_error <= deepest + ms
}

// It may be empty, and may reach either end.
fn any_congestion(edit rng: random.Rng, duration: Int) -> Congestion {
  Congestion { from: rng.between(-duration / 2, duration), to: rng.between(0, duration * 3 / 2) }
}

test "a clock that jumps a little and soon jumps back is two resets" {
  (part, amount) = (each(Part.near_clock, Part.far_clock), each(-10 * ms, 10 * ms))
  events = [
    Event { time: 500 * second, part, amount },
    Event { time: each(505, 525) * second, part, amount: -amount },
  ]
  outcome = Network { seed: each(0..5), events }.run()
  resets: List<Cause> = [:clock_reset(1), :clock_reset(2)]
  expect outcome.worst_error <= ms
  expect outcome.causes() == (resets, resets)
}

test "a probe that queues for as long as a reset, just before it, keeps its queueing" {
  spike = each(990..999)
  outcome = formulas.run(
    i => if i < 1000 { 0 } else { 50 * ms },
    i => if i == spike { 50 * ms } else { 0 },
    _ => 0,
  )
  expect outcome.worst_error <= ms
  expect outcome.causes() == ([:clock_reset(1)], [:clock_reset(1)])
}
