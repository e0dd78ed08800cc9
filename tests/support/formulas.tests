// Two directions whose timings are given exactly. By default, probe i is sent at i seconds each
// way, on a path of 10 ms.

import ./network { Outcome, Probes }
import /src/traces { ms, second }

// `clock` is the far clock's error at each probe, and the others are the true queueing.
pub fn run(clock: fn(Int) -> Int, forward: fn(Int) -> Int, backward: fn(Int) -> Int) -> Outcome {
  network.outcome(probes(clock, forward), probes(i => -clock(i), backward))
}

// `offset` is what a clock or a route adds to each delay. The first probe is sent at `start`.
pub fn probes(
  offset: fn(Int) -> Int,
  queueing: fn(Int) -> Int,
  interval: Int = second,
  start: Int = 0,
  count: Size = 2000,
) -> Probes {
  sent = List.filled_by(count, i => start + i * interval)
  Probes {
    sent,
    received: List.filled_by(count, i => sent[i] + 10 * ms + offset(i) + queueing(i)),
    queueing: List.filled_by(count, i => queueing(i)),
  }
}

// Returns what a step at probe `at` adds to probe i.
pub fn step(i: Int, at: Int, amount: Int) -> Int {
  if i < at { 0 } else { amount }
}

// Returns how much of an amount has built up by i, if it does so evenly between two probes.
pub fn ramp(i: Int, from: Int, to: Int, amount: Int) -> Int {
  amount * (i.clamp(from, to) - from) / (to - from)
}

// A queue that takes 30 probes to build to 20 ms, and as many to drain.
pub fn hump(i: Int, from: Int, to: Int) -> Int {
  ramp(i, from, from + 30, 20 * ms) - ramp(i, to, to + 30, 20 * ms)
}
