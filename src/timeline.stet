// Puts the two directions' probes in one order of time, though their clocks disagree.

import ./line { Point }
import ./options { Options }

// Returns the point halfway through the probe's journey, by the mean of the two clocks. Both
// directions read both clocks, so their offset drops out when two of these are compared.
pub fn moment(point: Point) -> Int { point.time + point.delay / 2 }

// There's a rank for each of our points, and they never go down or pass the end of theirs.
pub spec fn are_ranks(ranks: [Size], ours: [Point], theirs: [Point]) -> Bool {
  ranks.size == ours.size and every i in 0..ranks.size {
    ranks[i] <= theirs.size and every j in 0..i { ranks[j] <= ranks[i] }
  }
}

// Returns, for each of our points, how many of theirs came before it.
pub fn ranks(ours: [Point], theirs: [Point], options: Options) -> List<Size> {
  claim are_ranks(result, ours, theirs)

  var counts = List<Size>(), j: Size = 0
  counts.reserve(ours.size)
  for i, point in ours {
    while j < theirs.size
        and not is_set_back_since(theirs, j, point, options)
        and (moment(theirs[j]) < moment(point) or is_set_back_since(ours, i, theirs[j], options)) {
      j += 1
    }

    counts.push(j)
  }

  counts
}

// Returns whether a clock was set back just before point `at`, and after the opposite probe. That
// probe then makes a shorter round trip with the point before, whose clocks had the same offset.
fn is_set_back_since(points: [Point], at: Size, opposite: Point, options: Options) -> Bool {
  require at < points.size

  at > 0
    and i128(moment(points[at - 1])) - moment(points[at]) > options.max_round_trip
    and (i128(points[at - 1].delay) + opposite.delay).abs()
      < (i128(points[at].delay) + opposite.delay).abs()
}
