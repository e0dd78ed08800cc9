// Resets that have no steady window on one side. However little of the floor is in sight, the
// clock's jump mustn't come back as queueing.

import ./network { Congestion, Event, Network }
import /src/traces { ms, second }

const hour = 3600 * second

test "a reset is removed from a batch that's too short for a window on either side" {
  events = [Event { time: 25 * second, part: :far_clock, amount: hour }]
  outcome = Network { events, duration: 50 * second }.run()
  expect outcome.worst_error <= ms
  expect outcome.causes() == ([:clock_reset(1)], [:clock_reset(1)])
}

test "a leap second that the two hosts take ten seconds apart is two resets" {
  events = [
    Event { time: 500 * second, part: :near_clock, amount: -second },
    Event { time: 510 * second, part: :far_clock, amount: -second },
  ]
  outcome = Network { events }.run()
  expect outcome.worst_error <= ms
  expect outcome.causes()
    == ([:clock_reset(1), :clock_reset(2)], [:clock_reset(1), :clock_reset(2)])
}

// The floor after it is never seen, so the 5 ms that every probe there waits can't be known.
test "a reset is removed though congestion lasts to the end of the batch" {
  outcome = Network {
    events: [Event { time: 800 * second, part: :far_clock, amount: hour }],
    congestion: Congestion { from: 700 * second, to: 1000 * second },
  }.run()

  expect outcome.worst_error <= 6 * ms
}
