// Follows a clock through changes of rate that may be too brief to make plateaus.
//
// Where the path is quiet both ways every point is on the floor, so the floor can be traced from
// corner to corner. The straight stretch between two corners is a *leg*.

import ./line { DriftLimit, Overflow, Point, are_ordinary, beneath, difference, fit, unit_drift }
import ./options { Nanoseconds, Options }
import ./plateau { Plateau, Resolution, are_windows, keep_to }
import ./quiet { Run }

// A bend or a step has to be this many times the scatter of the round trips, not to be chance.
const noise_to_scatter = 12.0

// A run needs this many points, or half of the batch. On a noisy path the round trip is given more
// room, so two queues can keep it level by chance for longer.
const shortest_run = 32
const shortest_noisy_run = 160

// The slope beside a move is measured across at most this many points.
const reach = 8

// Returns the legs, in order, of each run in which the floor bends.
pub fn legs(
  points: [Point],
  runs: [Run],
  resolution: Resolution,
  tick: Nanoseconds,
  options: Options,
) -> List<Plateau> fails Overflow {
  proved require quiet.are_in_order(runs, points.size)
  claim if succeeds { keep_to(result, options.drift_limit()) }
  claim if are_ordinary(points, options.drift_limit()) { succeeds }
  claim if succeeds { are_windows(result, points) }

  limit = options.drift_limit()
  var found = List<Plateau>()
  shortest = if resolution.step > options.min_step { shortest_noisy_run } else { shortest_run }
  for i, run in runs {
    invariant every leg in found { i > 0 and leg.to <= runs[i - 1].end() }

    if run.positions.size < min(shortest, points.size / 2) { continue }

    // Here a point's index is its position among all the points.
    own = run.positions.map(at => Point { ..points[at], index: at })

    // Jitter can make a step look a little smaller than it is.
    noise = max(0.75 * F64(resolution.step), run.scatter * noise_to_scatter)

    // Points may be put back by chance, so they can't be all that bends a run, and noise doesn't
    // widen their tolerance.
    if Extent(own).range <= noise { continue }
    level = with_corners(points, own, F64(options.min_step) / 4.0)
    cuts = cuts_at_steps(level, noise)
    if not (any k in 1..cuts.size { Extent(level[cuts[k - 1]..cuts[k]]).is_bend(noise) }) {
      continue
    }

    // Heavy jitter needs more room than a quiet path's, or a leg would turn at each late probe.
    // Rounding adds to the scatter too, but it has no long tail.
    tail = (run.scatter - F64(tick)) * noise_to_scatter - F64(resolution.band())
    room = max(F64(resolution.jitter()), min(tail, 0.75 * F64(resolution.step)))
    for k in 1..cuts.size {
      invariant are_windows(found, points) and keep_to(found, limit)
      invariant every leg in found {
        leg.to <= if k < cuts.size { level[cuts[k - 1]].index } else { run.end() }
      }

      found.extend(traced(points, level[cuts[k - 1]..cuts[k]], resolution, noise, room, limit))
    }
  }

  found
}

// There are some points, their indexes rise, and they're all from `from` up to `to`.
spec fn lie_in(points: [Point], from: Int, to: Int) -> Bool {
  points.size > 0 and every i in 0..points.size {
    from <= points[i].index < to and every j in 0..i { points[j].index < points[i].index }
  }
}

// If the clock bent during a long gap in the other direction, our points in that gap have no true
// round trip, and are missing from the run. This puts back those that carry on the line from either
// side.
fn with_corners(points: [Point], level: [Point], tolerance: F64) -> List<Point> {
  proved require lie_in(level, 0, points.size)
  claim if are_ordinary(points, 0) and are_ordinary(level, 0) { are_ordinary(result, 0) }
  claim lie_in(result, level[0].index, level[level.size - 1].index + 1)

  var quiet = List<Point>()
  for i, next in level {
    invariant if are_ordinary(points, 0) and are_ordinary(level, 0) { are_ordinary(quiet, 0) }
    invariant if i == 0 {
      quiet.is_empty()
    } else {
      lie_in(quiet, level[0].index, level[i - 1].index + 1)
    }

    if i > 0 and level[i - 1].index + 1 < next.index and turns_at(level, i, tolerance) {
      (earlier, later) = (level[..i].last_items(reach), level[i..].first_items(reach))
      for at in level[i - 1].index + 1..next.index {
        invariant lie_in(quiet, level[0].index, at)

        (forward, back) = (Chord(level[i - 1], points[at]), Chord(points[at], next))
        if forward.above(slope_before(earlier, forward.run)).abs() <= tolerance
            or back.above(slope_after(later, back.run)).abs() <= tolerance {
          quiet.push(Point { ..points[at], index: at })
        }
      }
    }

    quiet.push(next)
  }

  quiet
}

// Returns whether the slope changes enough to matter between point `at` and the one before.
fn turns_at(points: [Point], at: Size, tolerance: F64) -> Bool {
  require 0 < at < points.size

  before = Chord(points[max(at - reach, 0)], points[at - 1])
  after = Chord(points[at], points[min(at + reach, points.size) - 1])
  (after.slope() - before.slope()).abs() * Chord(points[at - 1], points[at]).run > tolerance
}

// How far the floor goes from one point to another, in time and in delay.
type Chord { run: F64, rise: F64 }

// If the sender's clock went back or stood still, the time is taken as the least there can be,
// which makes any change sudden.
fn Chord.new(from: Point, to: Point) -> Chord {
  Chord { run: max(difference(from.time, to.time), 1.0), rise: difference(from.delay, to.delay) }
}

fn Chord.slope(self) -> F64 { @rise / @run }

fn Chord.above(self, slope: F64) -> F64 { @rise - slope * @run }

// Returns where to split the points, including their two ends. That's wherever a move is further
// than `least` from any slope that's between those on either side of it, as the move across a
// corner would be. A pause is a move with no slope.
fn cuts_at_steps(points: [Point], least: F64) -> List<Size> {
  require points.size > 0
  claim result.size >= 2 and result[0] == 0 and result[result.size - 1] == points.size
  claim every k in 1..result.size { result[k - 1] < result[k] <= points.size }

  var cuts: List<Size> = [0]
  for at in 1..points.size {
    chord = Chord(points[at - 1], points[at])
    before = slope_before(points[..at].last_items(reach), chord.run / 2.0)
    after = slope_after(points[at..].first_items(reach), chord.run / 2.0)
    slope = chord.slope().clamp(min(0.0, min(before, after)), max(0.0, max(before, after)))
    if chord.above(slope).abs() > least { cuts.push(at) }
  }

  cuts.push(points.size)
  cuts
}

// Returns the slope up to the last point, over at least `run` if the points go back that far.
// Between two probes that were sent close together, it would be mostly jitter.
fn slope_before(points: [Point], run: F64) -> F64 {
  require points.size > 0

  last = points[points.size - 1]
  from = points.find_last_where(point => Chord(point, last).run >= run) else 0
  Chord(points[from], last).slope()
}

fn slope_after(points: [Point], run: F64) -> F64 {
  require points.size > 0

  to = points.find_where(point => Chord(points[0], point).run >= run) else points.size - 1
  Chord(points[0], points[to]).slope()
}

// How far some points stray from their chord, from the lowest to the highest, and from one to the
// next.
type Extent { range: F64, largest_jump: F64 }

fn Extent.new(points: [Point]) -> Extent {
  require points.size > 0

  slope = Chord(points[0], points[points.size - 1]).slope()
  var previous = 0.0, lowest = 0.0, highest = 0.0, largest_jump = 0.0
  for point in points {
    height = Chord(points[0], point).above(slope)
    (lowest, highest) = (min(lowest, height), max(highest, height))
    largest_jump = max(largest_jump, (height - previous).abs())
    previous = height
  }

  Extent { range: highest - lowest, largest_jump }
}

// Returns whether the points stray by more than noise, and gradually. Most of a slew can pass in
// one long gap, so it's enough that the rest is more than noise.
fn Extent.is_bend(self, noise: F64) -> Bool {
  @range > max(noise, @largest_jump + min(@largest_jump, noise))
}

// Returns the legs that join up these quiet points. Each passes within `room` of its own.
fn traced(
  points: [Point],
  quiet: [Point],
  resolution: Resolution,
  noise: F64,
  room: F64,
  limit: DriftLimit,
) -> List<Plateau> fails Overflow {
  proved require lie_in(quiet, 0, points.size)
  claim if succeeds { keep_to(result, limit) }
  claim if are_ordinary(points, limit) and are_ordinary(quiet, limit) { succeeds }
  claim if succeeds { are_windows(result, points) }
  claim if succeeds {
    every leg in result {
      quiet[0].index <= leg.from and leg.to <= quiet[quiet.size - 1].index + 1
    }
  }

  var found = List<Plateau>(), first = 0, is_bend = false
  while first + 1 < quiet.size {
    invariant every each in found {
      quiet[0].index <= each.from and each.to <= quiet[first].index + Int(first + 1 == quiet.size)
    }

    decreases quiet.size - first

    leg = first_leg(quiet[first..], room)
    (start, end) = (leg[0], leg[leg.size - 1])
    first += leg.size - 1

    // A corner goes with the leg after it.
    (from, to) = (start.index, if first + 1 < quiet.size { end.index } else { end.index + 1 })
    floor = fit(leg, limit)
    chord = Chord(start, end)
    is_drift = chord.rise.abs() <= chord.run * F64(limit) / F64(unit_drift) + noise

    // A dip can be too brief to end a run, but it needs a piece of its own.
    if is_drift and not points[from..to].any(point => resolution.is_under(floor, point)) {
      found.push(Plateau {
        from,
        to,
        floor: beneath(points[from..to], floor.drift),
        windows: 1,
        is_traced: true,
        is_bend,
      })
    }

    is_bend = is_drift
  }

  found
}

// Returns the points up to and including the first corner. That's found by going on until no line
// from the start passes near them all.
pub fn first_leg(points: [Point], tolerance: F64) -> [Point] {
  require points.size >= 2
  claim 2 <= result.size <= points.size and result == points[..result.size]

  var least = -F64.infinity(), most = F64.infinity()
  for i in 1..points.size {
    chord = Chord(points[0], points[i])
    least = max(least, (chord.rise - tolerance) / chord.run)
    most = min(most, (chord.rise + tolerance) / chord.run)
    if i > 1 and least > most { return points[..corner(points[..i + 1]) + 1] }
  }

  points
}

// Returns the point that's farthest from the chord. The first eighth are passed over, so that no
// point is searched more than eight times.
fn corner(points: [Point]) -> Size {
  require points.size >= 3
  claim 0 < result < points.size

  slope = Chord(points[0], points[points.size - 1]).slope()
  from = points.size / 8 + 1
  farthest =
    points[from..points.size - 1].find_max_by(point => Chord(points[0], point).above(slope).abs())
  from + (farthest else panic("two points are always on a line"))
}
