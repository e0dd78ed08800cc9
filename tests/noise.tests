// Paths whose floor is seldom in clear sight, because of jitter or of a queue that seldom empties.

import random
import ./network { Event, Network, Outcome }
import /src/traces { ms, second }

// From halfway through the batch, the far clock runs at a new rate.
fn with_new_rate(hosts: Network) -> Network {
  var rng = random.new(hosts.seed)
  ppm = rng.between(5, 50) * (rng.below(2) * 2 - 1)
  duration = hosts.duration / 2
  Network {
    ..hosts,
    events: [
      Event { time: duration, part: :far_clock, amount: duration * ppm / 1_000_000, duration },
    ],
  }
}

fn longest(delays: [Int]) -> Int { delays.max() else 0 }

fn expect_no_wait_beyond_the_round_trip(outcome: Outcome) {
  expect longest(outcome.forward.received + outcome.backward.received)
    <= longest(outcome.forward.queueing) + longest(outcome.backward.queueing)
}

test "a few probes' slope isn't carried across a jittery path, to make 300 ms of queueing" {
  hosts = Network { seed: 243, mean_wait: ms, duration: 3000 * second }
  expect_no_wait_beyond_the_round_trip(with_new_rate(hosts).run())
}

test "nor is one window's carried across a busy link" {
  expect_no_wait_beyond_the_round_trip(
    Network { seed: 109, load: 0.9, duration: 2000 * second }.run()
  )
}
