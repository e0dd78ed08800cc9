// Finds the stretches in which the lowest delays keep returning to one line.
//
// A queue empties now and then, so a window of probes is *steady* if every part of it comes close
// to the line beneath it. Congestion spoils that, and so does a step. Neighboring steady windows
// that share a line make up a *plateau*, along with whatever congestion lies between them.

import ./line { Drift, DriftLimit, Line, Overflow, Point, Wide, are_ordinary, fit }
import ./options { Nanoseconds, Options, window_parts }
import ./quiet { RoundTrips }

// How many times its roughness when quiet a path's floor has to move for that to be a step.
const step_to_noise = 12

// Each clock's rounding can move a delay by a tick, and half a step has to hold both.
const step_to_tick = 4

// A long queue can be steady for a window or two by chance, but seldom for this many.
pub const convincing_windows = 4

// A step is judged by this many points on each side, since the nearest may have been queued.
pub const step_sides = 3

// The points from `from` up to `to`, among which are this many steady windows.
pub data Plateau {
  from: Size,
  to: Size,
  floor: Line,
  windows: Size,

  // Its windows are all legs of a slewed clock's floor, which both directions show.
  is_traced: Bool = false,

  // It begins with such a leg, which follows on from the one before with no step.
  is_bend: Bool = false,
}

pub spec fn Plateau.lies_on(self, points: [Point]) -> Bool {
  @from < @to <= points.size and any i in @from..@to { @floor.height(points[i]) == 0 }
}

// Each has some of the points, and comes after the one before.
pub spec fn are_in_order(plateaus: [Plateau], count: Int) -> Bool {
  every i in 0..plateaus.size {
    plateaus[i].from < plateaus[i].to <= count
      and every j in 0..i { plateaus[j].to <= plateaus[i].from }
  }
}

pub spec fn keep_to(plateaus: [Plateau], limit: Int) -> Bool {
  every plateau in plateaus { plateau.floor.drift.abs() <= limit }
}

// They're in order, and each is a single window whose floor touches one of its points.
pub spec fn are_windows(windows: [Plateau], points: [Point]) -> Bool {
  are_in_order(windows, points.size)
    and every window in windows { window.windows == 1 and window.lies_on(points) }
}

// This leaves room for a step that's several times as large.
type Roughness = i128 where -(1 << 70) <= it <= 1 << 70

// The smallest step that can be seen in a direction, and the tolerances that follow from it.
pub data Resolution {
  step: Wide,

  // What that would be with no noise. It's enough for a step that the round trip shows to be a
  // clock's.
  quiet_step: Wide,

  // How near every part of a steady window comes to its line. This is tighter than the band, so
  // that the window has room to share a line with others.
  steadiness: Wide,
} where 0 <= quiet_step <= step

// Congestion that fills the batch makes a path seem noisier than it is.
pub fn Resolution.finer(self, other: Resolution) -> Resolution {
  if @step < other.step { self } else { other }
}

// A point that's within this distance of a floor is on it.
pub fn Resolution.band(self) -> i128 { @step / 2 }

// How far a quiet path's delays stray to either side of their level.
pub fn Resolution.jitter(self) -> i128 { @step / 4 }

// A delay that's within this distance of a level keeps to it. That's half of the caller's smallest
// step, but a coarse clock's rounding can move a delay by a tick.
pub fn Resolution.level_band(self, options: Options) -> Wide {
  max(options.min_step / 2, @quiet_step / step_to_tick)
}

pub fn Resolution.is_on(self, floor: Line, point: Point) -> Bool {
  floor.height(point).abs() <= @band()
}

pub fn Resolution.count_on(self, floor: Line, points: [Point]) -> Size {
  points.count(point => @is_on(floor, point))
}

// A segment's line may have sunk by a band, to pass beneath a point that isn't really its own.
pub fn Resolution.is_near(self, floor: Line, point: Point) -> Bool {
  floor.height(point) <= @band() + @jitter()
}

pub fn Resolution.is_under(self, floor: Line, point: Point) -> Bool {
  floor.height(point) < -@band()
}

// Returns the smallest step on a path with no noise.
pub fn quiet_step(tick: Nanoseconds, options: Options) -> Wide {
  max(options.min_step, i128(tick) * step_to_tick)
}

// Returns the caller's smallest step, or more if the path is too noisy or the clocks too coarse to
// show one of that size.
pub fn resolution(
  points: [Point],
  trips: RoundTrips,
  leaps: [Size],
  tick: Nanoseconds,
  options: Options,
) -> Resolution fails Overflow {
  proved require trips.count() == points.size
  claim if are_ordinary(points, options.drift_limit()) { succeeds }
  claim if succeeds { result.quiet_step >= options.min_step }

  var samples = List<Roughness>()
  for i in 0..points.size / options.window {
    (from, to) = (i * options.window, (i + 1) * options.window)
    if leaps.get(leaps.partition_point(at => at <= from)) is some(at) and at < to { continue }
    var sample: i128 = unevenness(points[from..to], tick, options)

    // A slew makes a window rough too, but leaves its round trips level.
    if sample * step_to_noise > options.min_step and trips.spread(from, to) is some(spread) {
      sample = min(sample, spread)
    }

    samples.push(sample)
  }

  // Only the quietest windows show the floor's own noise. The rest may hold a queue or a step.
  samples.sort()
  noise = if samples.is_empty() { 0 } else { samples[samples.size / 16] }
  step = max(options.min_step, noise * step_to_noise)
  least = quiet_step(tick, options)
  Resolution { step: max(step, least), quiet_step: least, steadiness: step / 8 + tick }
}

// Returns a window's roughness, as it would be without the clocks' rounding. That makes an idle
// window rough, and can make a noisy one smooth by giving all of its lowest delays the same value.
fn unevenness(window: [Point], tick: Nanoseconds, options: Options) -> Roughness fails Overflow {
  require window.size > 0
  claim if are_ordinary(window, options.drift_limit()) { succeeds }

  floor = fit(window, options.drift_limit())
  if tick == 0 { return roughness(window, floor) }
  is_idle = 8 * window.count(point => floor.height(point) > i128(tick) + tick / 4) <= window.size
  if is_idle { 0 } else { max(roughness(window, floor), tick / 2) }
}

// A direction's plateaus, and the windows that they're made of. Each plateau begins and ends on its
// floor.
pub type Survey {
  pub readonly points: [Point],
  pub readonly resolution: Resolution,
  pub readonly plateaus: List<Plateau>,
  windows: List<Plateau>,
  window: Int,
  pub readonly limit: DriftLimit,
}
  claim keep_to(@windows, @limit) and keep_to(@plateaus, @limit)
  claim are_windows(@windows, @points)
  claim are_in_order(@plateaus, @points.size)
  claim @plateaus.sum(plateau => plateau.windows) == @windows.size

pub spec fn Survey.has_probes_of(self, other: Survey) -> Bool {
  @points == other.points and @resolution == other.resolution and @limit == other.limit
}

// Each leg counts as a steady window, and others are looked for between them.
pub fn Survey.new(
  points: [Point],
  resolution: Resolution,
  take legs: List<Plateau>,
  options: Options,
) -> Survey fails Overflow {
  proved require are_windows(legs, points)
  proved require keep_to(legs, options.drift_limit())
  claim if succeeds { result.limit == options.drift_limit() }
  claim if are_ordinary(points, options.drift_limit()) { succeeds }
  claim if succeeds { result.points == points and result.resolution == resolution }

  var windows = List<Plateau>(), done = 0
  for i, leg in legs {
    invariant keep_to(windows, options.drift_limit())
    invariant done == if i == 0 { 0 } else { legs[i - 1].to }
    invariant are_windows(windows, points) and every window in windows { window.to <= done }

    windows.extend(steady_windows(points[..leg.from], done, resolution, options))
    windows.push(leg)
    done = leg.to
  }

  windows.extend(steady_windows(points, done, resolution, options))
  limit = options.drift_limit()
  plateaus = join_all(points, windows, resolution, limit)
  Survey { points, resolution, plateaus, windows, window: options.window, limit }
}

// Drops all but the plateaus with these indexes. The others are queues, whose shallow ends may have
// been joined to the floors beside them, so those windows are dropped too.
pub fn Survey.keep_floors(edit self, indexes: [Size]) fails Overflow {
  claim if are_ordinary(@points, @limit) { succeeds }
  claim @has_probes_of(old self)

  if indexes.size == @plateaus.size { return }

  floors = Set.of(indexes)
  var kept = List<Plateau>(), done = 0
  for i, plateau in @plateaus {
    invariant done == @plateaus[..i].sum(each => each.windows)
    invariant every window in kept { done > 0 and window.to <= @windows[done - 1].to }

    own = @windows[done..done + plateau.windows]
    done += plateau.windows
    if not floors.has(i) { continue }

    is_low = own.map(
      window => window.is_traced
        or roughness(@points[window.from..window.to], plateau.floor) <= @resolution.steadiness
    )
    var from = 0, to = own.size
    if i > 0 and not floors.has(i - 1) and is_low.find(true) is some(first) { from = first }
    if i + 1 < @plateaus.size
        and not floors.has(i + 1)
        and is_low.find_last_where(low => low) is some(last) {
      to = last + 1
    }

    kept.extend(own[from..to])
  }

  @rejoin(kept)
}

// The plateaus on either side of one that was dropped may share a line.
fn Survey.rejoin(edit self, take windows: List<Plateau>) fails Overflow {
  proved require are_windows(windows, @points), keep_to(windows, @limit)
  claim if are_ordinary(@points, @limit) { succeeds }
  claim @has_probes_of(old self)

  @plateaus = join_all(@points, windows, @resolution, @limit)
  @windows = windows
}

// Drops the plateaus that may be steady by chance, unless there are no others.
pub fn Survey.keep_trusted(edit self) fails Overflow {
  claim if are_ordinary(@points, @limit) { succeeds }
  claim @has_probes_of(old self)

  var trusted = List<Plateau>(), done = 0
  for i, plateau in @plateaus {
    invariant done == @plateaus[..i].sum(each => each.windows)
    invariant every window in trusted { done > 0 and window.to <= @windows[done - 1].to }

    own = @windows[done..done + plateau.windows]
    is_trusted = own.size >= convincing_windows
      or own.any(window => window.is_traced)
      or (i > 0 and @is_sure_border(i))
      or (i + 1 < @plateaus.size and @is_sure_border(i + 1))
    if is_trusted { trusted.extend(own) }
    done += plateau.windows
  }

  if 0 < trusted.size < @windows.size { @rejoin(trusted) }
}

// Returns whether the plateau with this index and the one before meet as only floors do, which is
// at a sudden step or at the edge of a slew.
fn Survey.is_sure_border(self, index: Size) -> Bool {
  require 0 < index < @plateaus.size

  (left, right) = (@plateaus[index - 1], @plateaus[index])
  ((left.is_traced or right.is_traced) and right.from - left.to <= @window)
    or @is_sudden_step(index)
}

// Returns whether the plateau with this index, which isn't the first, begins with a sudden step.
// A queue wanders from one level to another, but a step leaves hardly a point between them.
pub fn Survey.is_sudden_step(self, index: Size) -> Bool {
  require 0 < index < @plateaus.size

  (left, right) = (@plateaus[index - 1], @plateaus[index])
  (any cut in left.to..=right.from {
    before = @points[..cut].last_items(step_sides)
    after = @points[cut..].first_items(step_sides)
    left.floor.clearance(before).abs() <= @resolution.steadiness
      and right.floor.clearance(after).abs() <= @resolution.steadiness
      and left.floor.clearance(after).abs() >= @resolution.step
  })
}

// Returns the parts of the plateaus that lie from point `from` up to `to`.
pub fn Survey.plateaus_in(self, from: Size, to: Size) -> List<Plateau> {
  require from < to
  claim are_in_order(result, to) and keep_to(result, @limit)
  claim every plateau in result { from <= plateau.from }

  var parts = List<Plateau>()
  for plateau in @plateaus[@plateaus.partition_point(each => each.to <= from)..] {
    if plateau.from >= to { break }
    parts.push(Plateau { ..plateau, from: max(plateau.from, from), to: min(plateau.to, to) })
  }

  parts
}

// Returns a drift for points that hold no plateau. A reset doesn't change the clocks' rates, so
// it's that of a plateau beside them, if there is one.
pub fn Survey.drift_near(self, from: Size, to: Size) -> Drift fails Overflow {
  require from < to <= @points.size
  claim if succeeds { result.abs() <= @limit }
  claim if are_ordinary(@points, @limit) { succeeds }

  if @plateaus.is_empty() { return fit(@points[from..to], @limit).drift }
  @plateaus[max(@plateaus.partition_point(each => each.to <= from) - 1, 0)].floor.drift
}

// Returns how far the worst part of a window stays from the line.
fn roughness(window: [Point], floor: Line) -> Roughness {
  parts = min(window_parts, window.size)
  var worst: Roughness = 0
  for i in 0..parts {
    part = window[i * window.size / parts..(i + 1) * window.size / parts]
    worst = max(worst, floor.clearance(part))
  }

  worst
}

// The room that's left for rounding would let congestion be steady by chance too. So a window that
// needs it has to have most of its points on the floor.
fn is_steady(window: [Point], floor: Line, resolution: Resolution) -> Bool {
  worst = roughness(window, floor)
  if worst > resolution.steadiness { return false }
  worst <= resolution.step / 8
    or 4 * window.count(point => resolution.is_on(floor, point)) >= 3 * window.size
}

fn steady_windows(
  points: [Point],
  start: Size,
  resolution: Resolution,
  options: Options,
) -> List<Plateau> fails Overflow {
  claim if succeeds { keep_to(result, options.drift_limit()) }
  claim if are_ordinary(points, options.drift_limit()) { succeeds }
  claim if succeeds {
    are_windows(result, points) and every window in result { start <= window.from }
  }

  var windows = List<Plateau>(), from: Int = start
  while points.size - from >= options.window {
    invariant every window in windows { start <= window.from and window.to <= from }

    to = from + options.window
    floor = fit(points[from..to], options.drift_limit())
    if is_steady(points[from..to], floor, resolution) {
      windows.push(Plateau { from, to, floor, windows: 1 })
      from = to
    } else {
      from += options.window / window_parts
    }
  }

  windows
}

fn join_all(
  points: [Point],
  windows: [Plateau],
  resolution: Resolution,
  limit: DriftLimit,
) -> List<Plateau> fails Overflow {
  proved require are_windows(windows, points), keep_to(windows, limit)
  claim if are_ordinary(points, limit) { succeeds }
  claim if succeeds { keep_to(result, limit) }
  claim if succeeds { are_in_order(result, points.size) }
  claim if succeeds { result.sum(plateau => plateau.windows) == windows.size }

  var plateaus = List<Plateau>(), done = 0
  while done < windows.size {
    invariant every each in plateaus { done > 0 and each.to <= windows[done - 1].to }
    decreases windows.size - done

    plateau = longest_plateau(points, windows[done..], resolution, limit)
    plateaus.push(plateau.trimmed(points, resolution))
    done += plateau.windows
  }

  plateaus
}

// It's made of the first few of these windows.
spec fn Plateau.joins_first(self, windows: [Plateau], points: [Point]) -> Bool {
  0 < @windows <= windows.size
    and @from == windows[0].from
    and @to == windows[@windows - 1].to
    and @lies_on(points)
}

// Joins as many of the first windows as share a line. The count doubles until it's too large, and
// is then bisected, so a plateau of n points takes n log n steps.
fn longest_plateau(
  points: [Point],
  windows: [Plateau],
  resolution: Resolution,
  limit: DriftLimit,
) -> Plateau fails Overflow {
  require windows.size > 0
  proved require are_windows(windows, points), keep_to(windows, limit)
  claim if are_ordinary(points, limit) { succeeds }
  claim if succeeds {
    result.joins_first(windows, points) and result.floor.drift.abs() <= limit
  }

  var plateau = windows[0], too_many = windows.size + 1
  while plateau.windows + 1 < too_many {
    decreases too_many - plateau.windows

    trial = if too_many > windows.size {
      min(2 * plateau.windows, windows.size)
    } else {
      (plateau.windows + too_many) / 2
    }

    if joined(points, windows[..trial], resolution, limit) is some(longer) {
      plateau = longer
    } else {
      too_many = trial
    }
  }

  plateau
}

// The line also has to pass beneath the points between the windows, so a brief dip parts them.
fn joined(
  points: [Point],
  windows: [Plateau],
  resolution: Resolution,
  limit: DriftLimit,
) -> Plateau? fails Overflow {
  require windows.size > 0
  proved require are_windows(windows, points)
  claim if are_ordinary(points, limit) { succeeds }
  claim if succeeds and result is some(plateau) {
    plateau.windows == windows.size
      and plateau.joins_first(windows, points)
      and plateau.floor.drift.abs() <= limit
  }

  (from, to) = (windows[0].from, windows[windows.size - 1].to)
  floor = fit(points[from..to], limit)
  for window in windows {
    if roughness(points[window.from..window.to], floor) > resolution.band() { return none }
  }

  Plateau {
    from,
    to,
    floor,
    windows: windows.size,
    is_traced: windows.all(window => window.is_traced),
    is_bend: windows[0].is_bend,
  }
}

// Drops the raised points at each end, since they may be on the other side of a step.
fn Plateau.trimmed(self, points: [Point], resolution: Resolution) -> Plateau {
  proved require @lies_on(points)
  claim @from <= result.from < result.to <= @to
    and result.windows == @windows
    and result.floor == @floor

  // Legs keep more of theirs, since the next leg's floor would have to sink to take them in.
  most = resolution.band() + if @is_traced { resolution.jitter() } else { 0 }
  own = points[@from..@to]
  first =
    own.find_where(point => @floor.height(point) <= most) else panic("a floor touches a point")
  last =
    own.find_last_where(point => @floor.height(point) <= most) else panic("a floor touches a point")
  Plateau { ..self, from: @from + first, to: @from + last + 1 }
}
