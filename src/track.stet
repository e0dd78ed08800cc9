// Follows one direction's floor through a batch, and the points that were kept from before it.
//
// Those are laid out together, as a batch by itself would be. The layout can't see further back, so
// its floors and steps are only proposals.

import ./clocks
import ./course { Course, Step, Stretch }
import ./crossings { Place }
import ./direction { Direction }
import ./halves
import ./history { Footing, Past, Taken }
import ./lead { View, is_gentle, raised }
import ./line { Line, Overflow, Point, Wide, drift_between, narrow }
import ./options { Options, window_parts }
import ./piece { Timer, end_of }
import ./plateau { Resolution, step_sides }
import ./queues { largest_jump }
import ./rises { Rises }
import ./segment { Segment }

// A proposed floor is judged by at least this many windows, if it lasts that long.
const outlook_windows = 6

pub type Track {
  pub readonly direction: read Direction,
  pub readonly resolution: Resolution,
  pub readonly options: Options,

  // The best line for each of the layout's segments.
  lines: List<Line>,

  // How far it has been followed, and where the next batch is to take it up.
  pub readonly now: Footing,
  kept: Footing,
  stretches: List<Stretch>,

  start: Size,

  // Any step that the layout has up to this point has been taken already.
  done_to: Int,

  // There's been a step, or the floor has become known, since `kept` was set.
  pub readonly has_news: Bool = false,
}

pub fn Track.new(
  direction: Direction,
  past: Past,
  resolution: Resolution,
  options: Options,
) -> Track fails Overflow {
  from direction

  Track {
    direction,
    resolution,
    options,
    lines: List.filled_by(
      direction.segments.size,
      i => best_line(direction, i, resolution, options),
    ),
    now: past.footing,
    kept: past.footing,
    stretches: [Stretch { from: 0, floor: past.footing.floor, step: past.unlisted }],
    start: past.footing.at,
    done_to: if past.footing.taken is some(taken) {
      found_again(direction, taken, past.footing.at, options)
    } else {
      0
    },
  }
}

// A steady queue can pass for idle, and give the other direction its drift. So a segment that keeps
// to a line of its own has that one.
fn best_line(direction: Direction, index: Size, resolution: Resolution, options: Options) -> Line
    fails Overflow {
  (points, floor) = (direction.points_in(index), direction.segments[index].floor)
  if points.size < options.window { return floor }
  own = line.fit(points, direction.limit)
  if 2 * resolution.count_on(own, points) > points.size { own } else { floor }
}

// Returns where the layout has a step that was taken earlier, if that's later than it was then.
// Congestion can move one a long way, but not after point `settled` has left it behind.
fn found_again(direction: Direction, taken: Taken, settled: Size, options: Options) -> Int {
  var nearest: Size? = none, least = i128.max_value()
  for i, segment in direction.segments {
    at = direction.pieces[i].from
    distance = (i128(at) - taken.at).abs()
    if not direction.has_step(i) or segment.shift.sign() != taken.shift.sign() { continue }
    may_have_moved = i128(settled) - taken.at <= options.window
      and not direction.is_clear(i)
      and 2 * (i128(segment.shift) - taken.shift).abs() < i128(taken.shift).abs()
    if distance < least and (distance <= options.window or may_have_moved) {
      (nearest, least) = (at, distance)
    }
  }

  max(nearest else 0, max(taken.at, 0))
}

// Returns the point at which the layout next begins a segment, or else the end.
pub fn Track.next_border(self) -> Size {
  if @now.at == @direction.points.size { return @now.at }
  end_of(@direction.pieces, @direction.piece_at(@now.at), @direction.points.size)
}

// Returns the layout's segment for the next point.
fn Track.proposed(self) -> Segment? {
  if @now.at < @direction.points.size {
    @direction.segments[@direction.piece_at(@now.at)]
  } else {
    none
  }
}

// Returns what shows from the next point up to `to`. A floor that isn't known tells nothing.
pub fn Track.view(self, to: Size, other: Track) -> View {
  from self, other

  (from, points) = (@now.at, @direction.points)
  end = max(to, min(@next_border(), from + outlook_windows * min(@options.window, points.size)))
  ranks = @direction.ranks[from..end]
  View {
    points: if @now.is_known { points[from..to] } else { [] },
    floor: @now.floor,
    proposed: if from < points.size { @lines[@direction.piece_at(from)] } else { @now.floor },
    resolution: @resolution,
    ahead: points[from..end],
    opposite: if other.now.is_known and ranks.size > 0 {
      other.direction.points[ranks[0]..ranks[ranks.size - 1]]
    } else {
      []
    },
  }
}

// Gives it this floor from the next point on, or else the layout's if its own isn't known.
pub fn Track.set_floor(edit self, floor: Line) {
  @now.floor = if @now.is_known { floor } else { @proposed()?.floor else @now.floor }
}

// A floor becomes known once it has a window of points, and drifts as the other direction's says.
// With no floor to compare it with, it has to show by itself.
pub fn Track.learn(edit self, to: Size, opposite: Line?) {
  points = @direction.points[@now.at..to]
  if @now.is_known or points.size < @options.window { return }
  @now.is_known = if opposite is some(other) {
    (first, last) = (points[0].time, points[points.size - 1].time)
    (drift_between(@now.floor.drift, first, last) + drift_between(other.drift, first, last)).abs()
      <= @resolution.steadiness
  } else {
    lead.shows(@now.floor, points, @resolution)
  }

  @has_news = @has_news or @now.is_known
}

// Takes a step that's ours alone, if the layout's floor for the next point is a step away. It's
// looked for at the start of each of the layout's segments, and where the batch took the floor up.
// Returns the shift, or 0.
pub fn Track.settle(edit self) -> Int fails Overflow {
  segment = @proposed() else return 0
  index = @direction.piece_at(@now.at)
  piece = @direction.pieces[index]
  if piece.from != @now.at and @now.at != @start { return 0 }
  is_border = piece.from == @now.at > @done_to
  step = Step {
    cause: if is_border and segment.cause != :drift_change { segment.cause } else { :route_change },
    timed_by: if is_border { piece.timed_by } else { :either },
  }

  if not @now.is_known {
    @now.floor = segment.floor
    if is_border and segment.cause != :drift_change { @take(segment.shift, step) }
    return 0
  }

  (points, level) = (@direction.points[@now.at..@next_border()], @lines[index])
  gap = level.at(points[0].time) - @now.floor.at(points[0].time)
  var shift: i128? = none
  if gap < 0 {
    shift = @fall(gap, points, is_border)
  } else if gap > @resolution.band() and is_gentle(level, @now.floor) {
    if is_border { shift = @listed_rise(gap, points, index) }
    if shift is none and @has_hidden_rise(gap, points, level) { shift = gap }
  }

  amount = narrow(shift else return 0)
  @now.floor = raised(@now.floor, amount)
  @now.rises = Rises {
    earlier: F64(@now.floor.height(points[0])),
    last: F64(@now.floor.height(points[0])),
  }

  @take(amount, step)
  amount
}

// The other direction's floor has fallen. If that was a clock's step, a queue hides our half.
pub fn Track.suspect(edit self, rise: F64) { @now.rises.add(rise, rise, @resolution) }

// Returns how far the floor fell, if the points go under it at once. A gradual fall is a clock's
// slew, or the draining of a queue that was taken for the floor.
fn Track.fall(self, gap: i128, points: [Point], is_border: Bool) -> i128? {
  shift = max(gap, @now.floor.clearance(points))
  under = @now.at + try points.find_where(point => @resolution.is_under(@now.floor, point))

  // A step may have been measured by its first few points, if they were queued.
  is_same_step =
    not is_border and @now.taken is some(taken) and i128(under) - taken.at <= @options.window
  if shift < -@resolution.band() and not is_same_step and @is_sudden(under, shift, @now.floor) {
    shift
  } else {
    none
  }
}

// Returns how far the floor rose where the layout's segment with this index begins, if it did so at
// once.
fn Track.listed_rise(self, gap: i128, points: [Point], index: Size) -> i128? {
  segment = @direction.segments[index]
  if segment.shift <= @resolution.band() { return none }
  reached = @now.at + try points.find_where(point => @resolution.is_on(segment.floor, point))
  jump = largest_jump(@direction.points, max(@now.at - step_sides, 0), reached + 1, @now.floor)
  if 2 * jump < gap { return none }

  // A queue that was standing before the step is still there.
  before = @direction.points_in(index - 1).last_items(@options.window)
  floor = @direction.segments[index - 1].floor
  if 2 * @resolution.count_on(floor, before) > before.size and 2 * segment.shift > gap {
    min(gap, segment.shift)
  } else {
    gap
  }
}

// Returns whether the points hold at a level that's this far above the floor, and an earlier jump
// accounts for that. If none does, it's a queue that stands there.
fn Track.has_hidden_rise(edit self, gap: i128, points: [Point], level: Line) -> Bool {
  held = @first_hold(points, level) else return false
  var rises = copy @now.rises
  rises.pass(@direction.points, @now.at, @now.at + held, @now.floor, @resolution)
  if rises.explain(F64(gap), @resolution) { return true }
  @now.rises.stood = F64(gap)
  false
}

// Returns where the first window ends in which every part comes down to a level.
fn Track.first_hold(self, points: [Point], level: Line) -> Size? {
  part = @options.window / window_parts
  var steady = 0
  for i in 0..points.size / part {
    is_low = level.clearance(points[i * part..(i + 1) * part]) <= @resolution.steadiness
    steady = if is_low { steady + 1 } else { 0 }
    if steady == window_parts { return (i + 1) * part }
  }

  none
}

// Returns whether a step at point `at` is still to be taken.
pub fn Track.is_before(self, at: Size) -> Bool {
  @done_to < at < @direction.points.size and @now.at - at <= step_sides
}

// Returns the step that was taken at about point `at`, if the other direction hasn't matched it.
pub fn Track.unmatched(self, at: Size) -> Taken? {
  taken = try @now.taken
  is_here = at == @done_to or (i128(at) - taken.at).abs() <= @options.window
  if is_here and not taken.is_matched { taken } else { none }
}

// Returns whether the last step is unmatched.
pub fn Track.is_owed(self) -> Bool { @now.taken?.is_matched == false }

// Returns whether the last step is unmatched, and is longer than any round trip.
pub fn Track.has_leapt(self) -> Bool {
  @now.taken is some(taken)
    and not taken.is_matched
    and i128(taken.shift).abs() > @options.max_round_trip
}

pub fn Track.match_step(edit self) {
  if edit @now.taken is some(taken) { taken.is_matched = true }
}

// What we show of a step.
pub data Sight {
  place: Place,
  shift: Int,
  step: Step,

  // We were on the carried floor before it, and keep to the layout's after it.
  is_clear: Bool,

  // How many of the points beside it are on the layout's floors, which may be a queue's levels.
  on_floors: Size,
  is_sudden: Bool,

  // How far a smooth queue jumps there.
  jump: Wide?,

  // How far above the carried floor the lowest point is, in the window after it.
  least: i128,
}

// Returns what we show at a place. The layout's choice of a clock for the gap is only good in a
// reset.
pub fn Track.sight(self, found: Place?, is_reset: Bool) -> Sight? fails Overflow {
  place = try found
  (before, after) = (@direction.segments[place.segment - 1], @direction.segments[place.segment])
  timed_by = if is_reset { @direction.pieces[place.segment].timed_by } else { :either }
  earlier = @direction.points[..place.at].last_items(@options.window)
  later = @direction.points_in(place.segment).first_items(@options.window)
  last = earlier[earlier.size - 1]
  shift = segment.jump(
    before.floor, last.time, after.floor, before.floor.drift, timed_by, @options.max_round_trip,
  )
  on_new = @resolution.count_on(after.floor, later)
  was_on_floor =
    @unmatched(place.at) is not none or 2 * @resolution.count_on(@now.floor, earlier) > earlier.size
  Sight {
    place,
    shift,
    step: Step { cause: after.cause, timed_by },
    is_clear: not @now.is_known or (was_on_floor and 2 * on_new > later.size),
    on_floors: @resolution.count_on(before.floor, earlier) + on_new,
    is_sudden: @is_sudden(place.at, shift, before.floor),
    jump: halves.plain_jump(@direction.points, place.at, @now.floor),
    least: @now.floor.clearance(later),
  }
}

// Returns where our queue shows the opposite of the other direction's step, if it does.
pub fn Track.hidden_half(self, other: Track, sight: Sight, shift: Wide) -> Size? {
  if @direction.points.is_empty() { return none }
  (_, early, late, _) = clocks.room_for_half(other.direction, sight.place.segment, @direction)
  halves.place_in_queue(
    @direction.points,
    early,
    late,
    shift,
    @now.floor,
    min(@options.window, @direction.points.size),
  )
}

// Returns whether half of a shift comes within a few points, beside point `at`. The last few may be
// the start of a slew, so there it takes a jump from one point to the next.
fn Track.is_sudden(self, at: Size, shift: i128, floor: Line) -> Bool {
  points = @direction.points
  (early, late) = (max(at - step_sides, 0), min(at + step_sides, points.size))
  jump = if shift > 0 {
    largest_jump(points, early, late, floor)
  } else {
    largest_jump(points, late, early, floor)
  }

  2 * jump >= shift.abs()
    and (points.size - at >= window_parts
      or (any i in max(early, 1)..late {
        4 * (floor.height(points[i]) - floor.height(points[i - 1])) * shift.sign()
          >= 3 * @resolution.step
      }))
}

// Moves the floor by a step at point `at`, or at the next if that one has been passed.
pub fn Track.step_by(edit self, at: Size, shift: i128, step: Step) fails Overflow {
  if at > @now.at { @pass(at) }
  next = @direction.points.get(@now.at) else return
  last = @direction.points[max(@now.at - 1, 0)]
  senders = i128(next.time) - last.time
  gap = segment.true_gap(senders, senders + shift, step.timed_by, @options.max_round_trip)
  delay = @now.floor.at(last.time) + drift_between(@now.floor.drift, 0, narrow(gap)) + shift
  @now.floor = Line { time: next.time, delay: narrow(delay), drift: @now.floor.drift }
  @take(narrow(shift), step)
}

// Notes a step at the next point, to which the floor has been moved.
fn Track.take(edit self, shift: Int, step: Step) {
  @now.taken = Taken {
    at: @now.at,
    shift,
    is_certain: step.cause is :clock_jump,
    is_matched: false,
  }

  (@done_to, @has_news) = (@now.at, true)
  @stretches.push(Stretch { from: @now.at, floor: @now.floor, step })
}

// Has the next batch take the floor up from about point `at`, but not after point `to`.
pub fn Track.keep(edit self, at: Size, to: Size) fails Overflow {
  @kept = @passed(at.clamp(@now.at, to))
  @has_news = false
}

// Passes the points up to `to`.
pub fn Track.pass(edit self, to: Size) fails Overflow {
  from = @now.at
  @now = @passed(to)
  @stretches.push(Stretch { from, floor: @now.floor })
}

// Returns the footing at point `to`. Any lower points on the way bring the floor down.
fn Track.passed(self, to: Size) -> Footing fails Overflow {
  points = @direction.points[@now.at..to]
  if points.is_empty() { return @now }
  var footing = Footing {
    ..@now,
    at: to,
    floor: raised(@now.floor, min(@now.floor.clearance(points), 0)),
  }

  footing.rises.pass(@direction.points, @now.at, to, footing.floor, @resolution)
  footing
}

// Returns its course through the batch that followed the past.
pub fn Track.course(self, past: Past) -> Course {
  Course {
    stretches: @stretches.map(each => Stretch {
      ..each,
      from: max(each.from - past.points.size, 0),
    }),
    listed: past.listed(),
    resolution: @resolution,
  }
}

// Returns what to keep for the next batch, once this one's segments are listed.
pub fn Track.past(self, before: Past, segments: [Segment]) -> Past {
  points = history.latest(@direction.points, @options)
  dropped = @direction.points.size - points.size
  var footing = Footing { ..@kept, at: max(@kept.at - dropped, 0) }
  if edit footing.taken is some(taken) { taken.at = taken.at.saturating_sub(dropped) }
  if segments.last() is some(last) { return Past { points, footing, floor: last.floor } }
  step = @stretches.filter_map(each => each.step).last()
  Past { ..before, points, footing, unlisted: step.map(each => Step { ..each, crossing: none }) }
}
