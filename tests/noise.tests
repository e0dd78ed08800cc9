// Paths whose floor is seldom in clear sight, because of jitter or of a queue that seldom empties.

import random
import ./support/draws { any_sign }
import ./support/network { Event, Network, Outcome }
import /src/line { unit_drift }
import /src/traces { ms, second }

// From halfway through the batch, the far clock runs at a new rate.
fn with_new_rate(hosts: Network) -> Network {
  var rng = random.new(hosts.seed)
  ppm = rng.between(5, 50) * any_sign(edit rng)
  duration = hosts.duration / 2
  Network {
    ..hosts,
    events: [
      Event { time: duration, part: :far_clock, amount: duration * ppm / 1_000_000, duration },
    ],
  }
}

fn longest(delays: [Int]) -> Int { delays.max() else 0 }

fn expect_no_wait_beyond_the_round_trip(outcome: Outcome, slack: Int = 0) {
  expect longest(outcome.forward.received + outcome.backward.received)
    <= longest(outcome.forward.queueing) + longest(outcome.backward.queueing) + slack
}

test "a few probes' slope isn't carried across a jittery path, to make 300 ms of queueing" {
  hosts = Network { seed: 243, mean_wait: ms, duration: 3000 * second }
  expect_no_wait_beyond_the_round_trip(with_new_rate(hosts).run())
}

test "nor is one window's carried across a busy link" {
  expect_no_wait_beyond_the_round_trip(
    Network { seed: 109, load: 0.9, duration: 2000 * second }.run()
  )
}

test "however noisy the path, no probe is said to wait longer than a round trip did" {
  hosts = Network { seed: each(0..120), duration: 2000 * second }
  outcome = if each(false, true) {
    Network { ..hosts, load: each(0.8, 0.9) }.run()
  } else {
    with_new_rate(Network { ..hosts, mean_wait: each(300_000, ms, 3 * ms) }).run()
  }

  expect_no_wait_beyond_the_round_trip(outcome)
}

// A busy link may show no floor to bend, and one line then passes beneath both rates.
test "a new rate on a busy link adds no more than the clock gained by it" {
  hosts =
    with_new_rate(Network { seed: each(0..60), load: each(0.8, 0.9), duration: 2000 * second })
  expect_no_wait_beyond_the_round_trip(hosts.run(), hosts.events[0].amount.abs())
}

test "one new rate on a path with 0.2 ms of jitter isn't dozens of segments" {
  report = with_new_rate(Network { mean_wait: 200_000, duration: 3000 * second }).run().report
  expect max(report.forward.size, report.backward.size) <= 6
}

test "a segment's drift is the clocks', and not the jitter's, however much there is" {
  mean_wait = each(100_000, 200_000, 500_000, ms)
  var astray = 0
  for seed in 0..50 {
    report = with_new_rate(Network { seed, mean_wait, duration: 3000 * second }).run().report
    for segments in [report.forward, report.backward] {
      expect segments.size <= 10

      // The clocks never drift by more than 85 ppm.
      astray += segments.sum(each => if each.floor.drift.abs() > unit_drift / 10_000 {
        each.to - each.from
      } else {
        0
      })
    }
  }

  expect astray <= 50 * 2 * 3000 / 1000
}
