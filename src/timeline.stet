// Puts the two directions' probes in one order of time, though their clocks disagree.

import ./line { Point }
import ./options { Options }

// No probe queues for this many of the longest round trips.
const longest_wait = 16

// Returns the point halfway through the probe's journey, by the mean of the two clocks. Both
// directions read both clocks, so their offset drops out when two of these are compared.
pub fn moment(point: Point) -> Int { point.time + point.delay / 2 }

// There's a rank for each of our points, and they never go down or pass the end of theirs.
pub spec fn are_ranks(ranks: [Size], ours: [Point], theirs: [Point]) -> Bool {
  ranks.size == ours.size and every i in 0..ranks.size {
    ranks[i] <= theirs.size and every j in 0..i { ranks[j] <= ranks[i] }
  }
}

// Returns, for each of our points, how many of theirs came before it.
pub fn ranks(ours: [Point], theirs: [Point], options: Options) -> List<Size> {
  claim are_ranks(result, ours, theirs)

  var counts = List<Size>(), j: Size = 0
  counts.reserve(ours.size)
  for i, point in ours {
    while j < theirs.size
        and not is_set_back_since(theirs, j, point, options)
        and (moment(theirs[j]) < moment(point) or is_set_back_since(ours, i, theirs[j], options)) {
      j += 1
    }

    counts.push(j)
  }

  counts
}

// Returns whether a clock was set back just before point `at`, and after the opposite probe. That
// probe then makes a shorter round trip with the point before, whose clocks had the same offset.
fn is_set_back_since(points: [Point], at: Size, opposite: Point, options: Options) -> Bool {
  require at < points.size

  if at == 0 { return false }
  (before, after) = (points[at - 1], points[at])
  if i128(moment(before)) - moment(after) <= options.max_round_trip { return false }

  // A probe that overtook another at a reset looks the same, and all later probes make that shorter
  // round trip. So the opposite one can't be much later than this point would be with no reset.
  latest = max(moment(before), moment(after) + (i128(after.delay) - before.delay).abs() / 2)
  moment(opposite) <= latest + i128(options.max_round_trip) * longest_wait
    and (i128(before.delay) + opposite.delay).abs() < (i128(after.delay) + opposite.delay).abs()
}
