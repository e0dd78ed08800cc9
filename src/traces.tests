// Makes one direction's points for tests. There's a probe each second, and the clocks drift by 40
// ppm.

import random
import ./line { Point }
import ./options { Options }
import ./plateau { Survey }
import ./quiet { RoundTrips }
import ./timeline

pub const us = 1_000
pub const ms = 1_000 * us
pub const second = 1_000 * ms

// `extra` gives what's added to each probe's delay, by queueing or by a step.
pub fn drifting(count: Size, extra: fn(Int) -> Int) -> List<Point> {
  List.filled_by(count, i => Point {
    index: i,
    time: i * second,
    delay: 5 * ms + i * 40_000 + extra(i),
  })
}

// Returns the plateaus that are found when nothing is known of the other direction.
pub fn alone(points: [Point]) -> Survey {
  ranks = timeline.ranks(points, [], Options {})
  var survey = Survey.new(
    points,
    plateau.resolution(points, RoundTrips.new(points, [], ranks), [], 0, Options {}),
    [],
    Options {},
  )
  survey.keep_trusted()
  survey
}

// Returns an exponentially distributed wait.
pub fn wait(edit rng: random.Rng, mean: Int) -> Int {
  (-F64(mean) * (1.0 - rng.float()).ln()).to_int() else panic("a wait is finite")
}

pub fn waits(seed: Int, count: Size, mean: Int) -> List<Int> {
  var rng = random.new(seed)
  List.filled_by(count, _ => wait(edit rng, mean))
}
