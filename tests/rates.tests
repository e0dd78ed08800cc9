// Series whose two directions are probed at different rates.

import ./formulas { probes, ramp }
import ./series { Series, us }
import /src/traces { ms, second }

// Each direction has its own interval, and the forward one has a queue. That's given by the time.
fn queued(queue: fn(Int) -> Int, intervals: (Int, Int), duration: Int) -> Series {
  (ours, theirs) = intervals
  Series(
    probes(i => 35 * i * ours / ms, i => queue(i * ours), ours, count: duration / ours),
    probes(i => -35 * i * theirs / ms, _ => 0, theirs, count: duration / theirs),
  )
}

fn expect_kept(series: Series) {
  series.expect_right_from(0)
  expect series.forward.steps() + series.backward.steps() == []
}

// The standing queue, at a time that needn't be a whole second.
fn standing(time: Int) -> Int {
  if not 300 * second <= time < 3300 * second { return 0 }
  15 * ms * Int(time >= 330 * second) + time % (30 * second) / 2000
}

test "a queue is kept if the idle direction is probed a tenth as often, or ten times as often" {
  (interval, period) = each((10 * second, 60 * second), (second / 10, 10 * second))
  var series = queued(
    time => ramp(time / ms, 3_600_000, 4_200_000, 30 * ms),
    (second, interval),
    7200 * second,
  )
  series.run_by_time(period)
  expect_kept(series)
}

test "a standing queue is kept if it's probed ten times as often as the idle direction" {
  var series = queued(standing, (second / 10, second), 3600 * second)
  series.run_by_time(10 * second)
  expect_kept(series)
}
