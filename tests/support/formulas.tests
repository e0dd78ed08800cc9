// Two directions whose timings are given exactly. By default, probe i is sent at i seconds each
// way, on a path of 10 ms.

import ./network { Link, Outcome, Probes }
import /src/traces { ms, second }

// `clock` is the far clock's error at each probe, and the others are the true queueing.
pub fn run(clock: fn(Int) -> Int, forward: fn(Int) -> Int, backward: fn(Int) -> Int) -> Outcome {
  network.outcome(probes(clock, forward), probes(i => -clock(i), backward))
}

// Two directions whose clocks drift apart by 35 ppm. Each function gives an amount at a direction's
// probe i. The queues are the true queueing, `clock` is any other error of the far clock's, and the
// routes are added to the paths. There are `count` probes forward, and backward's last as long.
pub fn link(
  queue: fn(Int) -> Int = nothing,
  backward_queue: fn(Int) -> Int = nothing,
  clock: fn(Int) -> Int = nothing,
  route: fn(Int) -> Int = nothing,
  backward_route: fn(Int) -> Int = nothing,
  count: Size = 3600,
  intervals: (Int, Int) = (second, second),
) -> Link {
  (ours, theirs) = intervals
  Link {
    forward: probes(i => drift(i * ours) + clock(i) + route(i), queue, ours, count: count),
    backward: probes(
      i => -drift(i * theirs) - clock(i) + backward_route(i),
      backward_queue,
      theirs,
      count: count * ours / theirs,
    ),
  }
}

fn drift(time: Int) -> Int { 35 * time / 1_000_000 }

// `offset` is what a clock or a route adds to each delay. The first probe is sent at `start`.
pub fn probes(
  offset: fn(Int) -> Int,
  queueing: fn(Int) -> Int,
  interval: Int = second,
  start: Int = 0,
  count: Size = 2000,
) -> Probes {
  sent = List.filled_by(count, i => start + i * interval)
  Probes {
    sent,
    received: List.filled_by(count, i => sent[i] + 10 * ms + offset(i) + queueing(i)),
    queueing: List.filled_by(count, i => queueing(i)),
  }
}

pub fn nothing(_: Int) -> Int { 0 }

// Returns what a step at probe `at` adds to probe i.
pub fn step(i: Int, at: Int, amount: Int) -> Int {
  if i < at { 0 } else { amount }
}

// Returns how much of an amount has built up by i, if it does so evenly between two probes.
pub fn ramp(i: Int, from: Int, to: Int, amount: Int) -> Int {
  amount * (i.clamp(from, to) - from) / (to - from)
}

// A queue that takes 30 probes to build to 20 ms, and as many to drain.
pub fn hump(i: Int, from: Int, to: Int) -> Int {
  ramp(i, from, from + 30, 20 * ms) - ramp(i, to, to + 30, 20 * ms)
}

// A queue that builds from probe 300, and doesn't empty until 3300.
pub fn standing(i: Int) -> Int { standing_at(i * second) }

// The same, at a time that needn't be a whole second.
pub fn standing_at(time: Int) -> Int {
  if time < 3300 * second { endless_at(time) } else { 0 }
}

// The same, but it never empties. It rises by 0.5 ms a second, and falls back to 15 ms every 30 s.
pub fn endless_at(time: Int) -> Int {
  if time < 300 * second { return 0 }
  15 * ms * Int(time >= 330 * second) + time % (30 * second) / 2000
}

// A queue that grows evenly from probe 300 to 900, and stays at 30 ms.
pub fn growing(i: Int) -> Int { ramp(i, 300, 900, 30 * ms) }

// A route that gets 12 ms longer at probe 1000, and 2 ms longer again at 1020.
pub fn in_two_stages(i: Int) -> Int { step(i, 1000, 12 * ms) + step(i, 1020, 2 * ms) }
