// Two directions whose timings are given exactly. Probe i is sent at i seconds each way, on a path
// of 10 ms.

import ./network { Outcome, Probes }
import /src/traces { ms, second }

const count = 2000

// `clock` is the far clock's error at each probe, and the others are the true queueing.
pub fn run(clock: fn(Int) -> Int, forward: fn(Int) -> Int, backward: fn(Int) -> Int) -> Outcome {
  network.outcome(probes(clock, forward), probes(i => -clock(i), backward))
}

fn probes(offset: fn(Int) -> Int, queueing: fn(Int) -> Int) -> Probes {
  Probes {
    sent: List.filled_by(count, i => i * second),
    received: List.filled_by(count, i => i * second + 10 * ms + offset(i) + queueing(i)),
    queueing: List.filled_by(count, i => queueing(i)),
  }
}
