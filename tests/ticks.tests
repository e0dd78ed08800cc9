// Clocks that read in whole milliseconds. Rounding both ends of a delay can move it by a tick
// either way, so a corrected delay can be two ticks out however well the floor is found.

import random
import ./support/draws { any_clock, any_sign }
import ./support/formulas
import ./support/network { Congestion, Event, Network }
import /src/options { Options }
import /src/traces { ms, second }

const hour = 3600 * second

fn coarse_hosts(seed: Int) -> Network {
  Network { seed, near_tick: ms, far_tick: ms, duration: hour, has_random_gaps: seed % 2 == 1 }
}

fn with_reset(hosts: Network, size: Int) -> Network {
  var rng = random.new(hosts.seed)
  part = any_clock(edit rng)
  amount = (size + rng.below(ms)) * any_sign(edit rng)
  Network { ..hosts, events: [Event { time: rng.between(hour / 6, hour * 5 / 6), part, amount }] }
}

test "the staircase that rounding makes of drift is one segment, with no queueing" {
  drift_ppm = each(0, 1, 5, 35, -100, 400)
  outcome = Network { ..coarse_hosts(each(0..10)), drift_ppm }.run()
  expect outcome.worst_error < 2_100_000
  expect outcome.causes() == ([], [])
}

test "it's the same if only one clock is coarse" {
  (near_tick, far_tick) = each((1, ms), (ms, 1))
  outcome =
    Network { ..coarse_hosts(each(0..6)), near_tick, far_tick, drift_ppm: each(1, 35) }.run()
  expect outcome.worst_error < 1_100_000
  expect outcome.causes() == ([], [])
}

test "a tick of any size is noticed, if it's no more than the caller's smallest step" {
  tick = each(250_000, 4 * ms, 15_625_000)
  hosts = Network { ..coarse_hosts(each(0..6)), near_tick: tick, far_tick: tick }
  outcome = hosts.run(Options { min_step: max(tick, ms) })
  expect outcome.worst_error < 2 * tick + 100_000
  expect outcome.causes() == ([], [])
}

test "a reset of a coarse clock adds no queueing" {
  outcome = with_reset(coarse_hosts(each(0..20)), each(6 * ms, 120 * ms)).run()
  expect outcome.worst_error < 2_100_000
  expect outcome.report.forward.size == 2 and outcome.report.backward.size == 2
}

test "a reset of a coarse clock is paired, given a tolerance of two ticks" {
  hosts = Network { ..coarse_hosts(each(0..10)), drift_ppm: each(0, 1, 35, 400) }
  outcome = with_reset(hosts, each(6 * ms, 120 * ms)).run(Options { match_tolerance: 2 * ms })
  expect outcome.worst_error < 4 * ms
  expect outcome.causes() == ([:clock_reset(1)], [:clock_reset(1)])
}

test "congestion is kept though the clocks are coarse" {
  congestion = Congestion { from: 1000 * second, to: 1600 * second }
  outcome = Network { ..coarse_hosts(each(0..10)), congestion }.run()
  expect outcome.worst_error < 2_100_000
  expect outcome.causes() == ([], [])
}

test "round times alone don't raise the smallest step" {
  outcome = formulas.run(
    _ => 0,
    i => if i < 1000 { 0 } else { 2 * ms },
    i => if i == 500 { 3 * ms } else { 0 },
  )
  expect outcome.causes() == ([:route_change], [])
}

test "a noisy path isn't taken for a quiet one because its lowest delays round alike" {
  mean_wait = each(300_000, ms, 3 * ms)
  outcome = Network { ..coarse_hosts(each(0..10)), mean_wait }.run()
  expect outcome.worst_error < 4 * ms
  expect outcome.has_only_drift_changes()
}

test "a tick of 1/1024 s is noticed, though it's no whole number of nanoseconds" {
  outcome = Network { seed: each(0..10), ticks_a_second: 1024, drift_ppm: 5, duration: hour }.run()
  expect outcome.causes() == ([], [])
}

test "any binary fraction of a second is noticed, though it's read in nanoseconds or microseconds" {
  (ticks_a_second, unit) = (each(256, 512, 1024, 2048, 4096), each(1, 100, 1000))
  hosts = Network { ..coarse_hosts(each(0..4)), ticks_a_second, near_tick: unit, far_tick: unit }
  tick = second / ticks_a_second
  outcome =
    Network { ..hosts, drift_ppm: each(1, 5, -100) }.run(Options { min_step: max(tick, ms) })
  expect outcome.worst_error < 2 * tick + 100_000
  expect outcome.causes() == ([], [])
}
