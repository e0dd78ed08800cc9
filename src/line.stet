// Fits a straight line beneath a set of delays, by way of their lower convex hull.

// A result, or a difference on the way to one, doesn't fit in 64 bits.
pub data Overflow {}

// A probe that arrived. `time` is when it was sent, and `index` is its place in the caller's
// arrays.
pub data Point { index: Size, time: Int, delay: Int }
  where Int.min_value() <= i128(time) + delay <= Int.max_value()

pub fn Point.arrival(self) -> i128 { i128(@time) + @delay }

// A sum of a few times or delays, which is far from overflowing an i128 itself.
pub type Wide = i128 where -widest <= it <= widest

const widest: i128 = 1 << 80

const drift_bits = 60

// The drift of a delay that grows by a second every second.
pub const unit_drift = 1 << drift_bits

pub const ppm = unit_drift.floor_div(1_000_000)

// A clock's rate can change by this much with nothing to confirm it. Any faster rise is a queue's.
pub const gentle_change = 15 * ppm

// A slope, in units of 2^-60. That's fine enough to be off by under a nanosecond after 30 years.
pub type Drift = Int where -unit_drift <= it <= unit_drift
pub type DriftLimit = Int where 0 <= it <= unit_drift

// The delay that a probe would have had with no queueing. It's `delay` for one sent at `time`.
pub data Line { time: Int, delay: Int, drift: Drift }

// Times from 0 up to this never overflow. As a Unix time, it's in the year 2065.
pub const latest_ordinary = 3_000_000_000_000_000_000

pub spec fn is_ordinary(time: Int) -> Bool { 0 <= time <= latest_ordinary }

// A line that's steeper than 1% could leave 64 bits within that time.
pub spec fn is_ordinary_drift(drift: Int) -> Bool { -unit_drift <= 100 * drift <= unit_drift }

// No line beneath these points can overflow, if it keeps to this drift.
pub spec fn are_ordinary(points: [Point], drift: Int) -> Bool {
  is_ordinary_drift(drift) and every point in points {
    is_ordinary(point.time) and is_ordinary(point.time + point.delay)
  }
}

pub spec fn Line.is_ordinary(self) -> Bool {
  is_ordinary(@time) and is_ordinary_drift(@drift) and 100 * @delay.abs() <= 102 * latest_ordinary
}

pub fn narrow(value: i128) -> Int fails Overflow { Int.of(value) else fail Overflow {} }

// Returns `to - from` for estimates, which needn't be exact when it's huge.
pub fn difference(from: Int, to: Int) -> F64 {
  if to.checked_sub(from) is some(exact) { F64(exact) } else { F64(to) - F64(from) }
}

// Returns how much a delay drifts between two times, to the nearest nanosecond.
pub fn drift_between(drift: Drift, from: Int, to: Int) -> i128 {
  claim if is_ordinary_drift(drift) { 100 * (result.abs() - 1) <= (to - from).abs() }
  claim result.abs() <= (to - from).abs()
  claim -unit_drift <= 2 * (result * unit_drift - (to - from) * drift) <= unit_drift

  ((i128(to) - from) * drift + unit_drift / 2) >> drift_bits
}

pub fn Line.at(self, time: Int) -> i128 { drift_between(@drift, @time, time) + @delay }

// Returns how far the point is above the line.
pub fn Line.height(self, point: Point) -> i128 { i128(point.delay) - @at(point.time) }

// Returns the round trip that a point from the other direction makes with this floor. The clocks
// cancel out, since its arrival was timed by the one that sends this direction's probes.
pub fn Line.round_trip(self, opposite: Point) -> i128 {
  @at(Int(opposite.arrival())) + opposite.delay
}

// Returns the round trip that this floor makes with the other direction's, as one of this
// direction's points passes.
pub fn Line.round_trip_with(self, opposite: Line, own: Point) -> i128 {
  @at(own.time) + opposite.at(Int(own.arrival()))
}

pub fn Line.raised(self, rise: Wide) -> Line fails Overflow {
  Line { ..self, delay: narrow(@delay + rise) }
}

// Returns whether the two drifts are within a gentle change of each other.
pub fn Line.bends_gently_from(self, before: Line) -> Bool {
  (i128(@drift) - before.drift).abs() <= gentle_change
}

pub spec fn Line.rests_on(self, points: [Point]) -> Bool {
  any point in points { @height(point) == 0 }
}

// Returns the height of the lowest point.
pub fn Line.clearance(self, points: [Point]) -> i128 {
  require points.size > 0
  claim every point in points { result <= @height(point) }
  claim any point in points { result == @height(point) }

  var least = @height(points[0])
  for point in points { least = min(least, @height(point)) }
  least
}

// Of the lines that have no point below them and are no steeper than the limit, returns the one
// that leaves the least total height.
pub fn fit(points: [Point], limit: DriftLimit) -> Line fails Overflow {
  require points.size > 0
  claim if succeeds { result.drift.abs() <= limit }
  claim if are_ordinary(points, limit) { succeeds }
  claim if succeeds { result.rests_on(points) }

  // The total height only grows on either side of the best slope, so the nearest allowed one wins.
  beneath(points, Int(best_slope(points).clamp(-limit, limit)))
}

// Returns the highest line with this drift that has no point below it.
pub fn beneath(points: [Point], drift: Drift) -> Line fails Overflow {
  require points.size > 0
  claim if are_ordinary(points, drift) { succeeds and result.is_ordinary() }
  claim if succeeds { result.time == points[0].time and result.drift == drift }
  claim if succeeds {
    every point in points { result.height(point) >= 0 }
  }

  claim if succeeds {
    any point in points { result.height(point) == 0 }
  }

  trial = Line { time: points[0].time, delay: 0, drift }
  Line { ..trial, delay: narrow(trial.clearance(points)) }
}

// The total height is least for the line that's highest at the points' mean time, which is the
// edge of the lower hull that spans that time.
fn best_slope(points: [Point]) -> i128 fails Overflow {
  claim if are_ordinary(points, 0) { succeeds }

  hull = lower_hull(points)
  var total_time: i128 = 0
  for point in points { total_time += point.time }

  for i in 1..hull.size {
    if i128(hull[i].time) * points.size >= total_time {
      edge = Edge.between(hull[i - 1], hull[i])
      return (i128(edge.rise) * unit_drift).div_round(edge.run, :half_even)
        else panic("a hull has no vertical edge")
    }
  }

  0  // All the points have the same time, so they show no drift.
}

spec fn go_right(points: [Point]) -> Bool {
  every i in 1..points.size { points[i - 1].time < points[i].time }
}

// Returns the corners of the lower convex hull, from left to right.
fn lower_hull(points: [Point]) -> List<Point> fails Overflow {
  claim if are_ordinary(points, 0) { succeeds and are_ordinary(result, 0) }
  claim if succeeds { go_right(result) }

  // Send times only go backward where the sender's clock was set back.
  if (every i in 1..points.size { points[i - 1].time <= points[i].time }) {
    hull_of_sorted(points)
  } else {
    hull_of_sorted(points.sorted_by(point => point.time))
  }
}

fn hull_of_sorted(points: [Point]) -> List<Point> fails Overflow {
  proved require every i in 1..points.size { points[i - 1].time <= points[i].time }
  claim if are_ordinary(points, 0) { succeeds and are_ordinary(result, 0) }
  claim if succeeds { go_right(result) }

  var hull = List<Point>()
  for point in points {
    if hull.last() is some(last) and last.time == point.time {
      if last.delay <= point.delay { continue }
      _ = hull.pop()
    }

    while hull.size >= 2 and not bends_up(hull[hull.size - 2], hull[hull.size - 1], point) {
      invariant if are_ordinary(points, 0) { are_ordinary(hull, 0) }
      invariant go_right(hull)
      invariant every corner in hull { corner.time < point.time }

      _ = hull.pop()
    }

    hull.push(point)
  }

  hull
}

fn bends_up(left: Point, middle: Point, right: Point) -> Bool fails Overflow {
  first = Edge.between(left, middle)
  second = Edge.between(middle, right)
  i128(first.rise) * second.run < i128(second.rise) * first.run
}

type Edge { run: Int, rise: Int }

fn Edge.between(from: Point, to: Point) -> Edge fails Overflow {
  Edge { run: narrow(i128(to.time) - from.time), rise: narrow(i128(to.delay) - from.delay) }
}
