// One direction is busy, and the other would be idle but that the clocks' rate wanders.

import math { tau }
import ./formulas { hump, probes }
import ./network { Outcome }
import ./series { nothing, standing, us }
import /src/traces { ms, second }

const day = 86_400

// The clocks drift by 35 ppm, and `clock` is any other error.
fn run(
  clock: fn(Int) -> Int,
  forward: fn(Int) -> Int,
  backward: fn(Int) -> Int,
  count: Size,
) -> Outcome {
  network.outcome(
    probes(i => 35 * us * i + clock(i), forward, count: count),
    probes(i => -35 * us * i - clock(i), backward, count: count),
  )
}

fn expect_kept(outcome: Outcome) {
  expect outcome.worst_error <= ms and outcome.has_only_drift_changes()
}

// The error of a clock whose rate swings by 1 ppm each day, after this many seconds.
fn swing(time: Int) -> Int {
  (14e6 * (tau * F64(time) / F64(day)).sin()).to_int() else panic("a sine is finite")
}

test "a small change in the clocks' rate leaves a standing queue as it was" {
  expect_kept(run(i => -5 * us * max(i - 1200, 0), standing, nothing, 3600))
}

test "so does a daily swing, in a transfer of eight hours" {
  unit = each(0, us)
  expect_kept(
    run(swing, i => hump(i, 28_800, 57_600) + i * i % 101 * unit, i => i * i % 101 * unit, day)
  )
}
