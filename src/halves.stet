// Looks in a busy direction for the opposite of a step that an idle one shows. If that *half* is
// plainly not there, the step isn't a clock's.

import ./clocks { Room }
import ./direction { Direction }
import ./jumps { around, points_per_jump }
import ./line { Drift, Line, Point, Wide }
import ./options { Options }
import ./plateau { step_sides }
import ./routes
import ./segment { Cause }

// The difference between two heights, which leaves room to add a few.
pub type Difference = i128 where -(1 << 70) <= it <= 1 << 70

// What a queue shows of a shift that's expected at some moment.
pub type Evidence =
  // It jumps at this point, and is smooth around it.
  | plain(Size)
  // It jumps at this point, as it seldom does.
  | likely(Size)
  // It's too rough for that, but its lowest points move with the shift.
  | blurred
  // It's too rough to tell.
  | hidden
  | absent

// A rough queue's lowest points are taken from runs of this many.
const run = 16

// The busy direction's delays move by `shift` from point `at` on, if the step is a clock's.
pub data Half {
  shift: Wide,
  evidence: Evidence,
  at: Size,

  // Otherwise `at` is only about the step's moment.
  is_placed: Bool,

  // The step is too large for a route.
  is_certain: Bool,

  // Probes from either side of the step are out of order, so no one point divides them.
  is_overtaken: Bool,
}

// Returns their half of the step that begins our segment with this index, if we drift at this rate.
// `cause` says whether it's already paired.
pub fn Half.new(
  ours: Direction,
  index: Size,
  cause: Cause,
  drift: Drift,
  theirs: Direction,
  options: Options,
) -> Half {
  require 0 < index < ours.segments.size, theirs.points.size > 0
  proved require ours.faces(theirs)

  shift = -i128(ours.segments[index].shift)
  room = clocks.room_for_half(ours, index, theirs)
  is_certain = routes.is_too_large(ours, index, theirs)
  seen = evidence_of(ours, index, drift, is_certain, theirs, room, options)

  // A plain jump is the best guide to its place, and the next best is a step that it's paired with.
  (evidence, place): (Evidence, Size?) = if seen is :plain(at) {
    (seen, at)
  } else if cause is :clock_reset(j) and theirs.pieces.get(j) is some(piece) {
    (:likely(piece.from), piece.from)
  } else {
    (seen, unpaired_place(seen, shift, clocks.place_of_half(ours, index, theirs, options)))
  }

  Half {
    shift,
    evidence,
    at: place else room.early,
    is_placed: place is not none,
    is_certain,
    is_overtaken: is_certain and steps_like(shift, theirs, room.early, room.late) > 2,
  }
}

// Returns what their delays show of our step. The first of these tests that applies decides.
fn evidence_of(
  ours: Direction,
  index: Size,
  drift: Drift,
  is_certain: Bool,
  theirs: Direction,
  room: Room,
  options: Options,
) -> Evidence {
  require 0 < index < ours.segments.size, theirs.points.size > 0, room.to <= theirs.points.size
  proved require ours.faces(theirs)

  // A queue of ours that empties soon after a clock's step may be listed as part of it.
  if not is_whole(ours, index, drift) { return :absent }

  shift = -i128(ours.segments[index].shift)
  level = Line { time: theirs.points[0].time, delay: 0, drift: -drift }
  seen = look(theirs.points, room.early, room.late, shift, level)
  if seen is not :absent { return seen }

  // All of their points may be on one side of it.
  if room.early == 0 { return :plain(0) }
  if room.late == theirs.points.size { return :plain(room.late) }

  // The queue may have emptied by just as much at that moment.
  if is_certain and floors_mirror(ours, index, theirs, level, options) {
    return :likely(if shift > 0 { room.late } else { room.early })
  }

  :absent
}

// Returns the place of a half that's neither plain nor paired, given any that the round trips show.
// A queue's own jump can pass for the step's, but it mustn't leave a point to sink the high floor.
fn unpaired_place(seen: Evidence, shift: Wide, by_round_trips: Size?) -> Size? {
  :likely(at) = seen else return by_round_trips
  bound = by_round_trips else at
  if shift > 0 { max(at, bound) } else { min(at, bound) }
}

// Returns whether the direction should keep its segment at this half. Unless the step is certain,
// that has to have about its shift.
pub fn Half.stands_in(self, direction: Direction) -> Bool {
  @is_certain
    or (@at < direction.points.size
      and 2 * (direction.segments[direction.piece_at(@at)].shift - @shift).abs() < @shift.abs())
}

// Returns whether our own delays jump by about the shift that's listed for a segment.
fn is_whole(ours: Direction, index: Size, drift: Drift) -> Bool {
  require index < ours.segments.size

  (at, shift) = (ours.pieces[index].from, i128(ours.segments[index].shift))
  level = Line { time: ours.points[at].time, delay: 0, drift }
  (alone, lasting) = (
    change_of_level(ours.points, at, at, 1, level),
    change_of_level(ours.points, at, at, step_sides, level),
  )
  2 * min((alone - shift).abs(), (lasting - shift).abs()) <= shift.abs()
}

// Returns whether their queue empties more than once on each side of our step, to floors that
// mirror it.
fn floors_mirror(
  ours: Direction,
  index: Size,
  theirs: Direction,
  level: Line,
  options: Options,
) -> Bool {
  require 0 < index < ours.segments.size
  proved require ours.faces(theirs)

  (from, to) = ours.around(index)
  at = ours.pieces[index].from
  before =
    floor_of(theirs.points[ours.ranks[from]..ours.ranks[at - 1]], level, options) else return false
  after =
    floor_of(theirs.points[ours.ranks[at]..ours.ranks[to - 1]], level, options) else return false
  (after - before + ours.segments[index].shift).abs() <= options.match_tolerance
}

// Returns the height that both halves of the points come down to, if they agree.
fn floor_of(points: [Point], level: Line, options: Options) -> Wide? {
  if points.size < 2 { return none }
  (early, late) =
    (level.clearance(points[..points.size / 2]), level.clearance(points[points.size / 2..]))
  if (late - early).abs() <= options.match_tolerance { min(early, late) } else { none }
}

// Returns how many steps of about this size, up or down, are listed at the points from `early` to
// `late`.
fn steps_like(shift: Wide, direction: Direction, early: Size, late: Size) -> Int {
  from = direction.pieces.partition_point(piece => piece.from < early)
  count = direction.pieces[from..].partition_point(piece => piece.from <= late)
  direction.segments[from..from + count].count(
    segment => 2 * (i128(segment.shift).abs() - shift.abs()).abs() < shift.abs()
  )
}

// Looks for a shift that would begin at a point from `early` to `late`.
fn look(points: [Point], early: Size, late: Size, shift: Wide, level: Line) -> Evidence {
  require early <= late <= points.size

  if is_smooth(points, early, late, shift.abs() / 2, level) {
    is_plain = is_smooth(points, early, late, shift.abs() / 8, level)
    if best_jump(points, early, late, shift, level) is some(at) {
      return if is_plain { :plain(at) } else { :likely(at) }
    }

    if is_plain { return :absent }
  }

  if is_rough(
    early,
    late,
    run,
    shift.abs() / 4,
    at => change_of_level(points, at, at, run, level),
  ) {
    return :hidden
  }

  if 4 * change_of_level(points, early, late, run, level) * shift.sign() >= shift.abs() {
    :blurred
  } else {
    :absent
  }
}

// Returns the point from `early` to `late` at which a smooth queue's jump is most like the shift.
fn best_jump(points: [Point], early: Size, late: Size, shift: Wide, level: Line) -> Size? {
  var best: Size? = none, least = i128.max_value()
  for at in early..=late {
    size = jump(points, at, level)
    error = (size - shift).abs()
    if error >= least or 16 * size.abs() < shift.abs() { continue }

    // The queue may have emptied at that moment, and cancelled most of the shift or reversed it.
    is_spike =
      [at - 1, at + 1].any(next => 2 * (jump(points, next, level) + size).abs() < size.abs())
    if 2 * error < shift.abs()
        or (not is_spike and is_smooth(points, at, at, size.abs() / 4, level)) {
      (best, least) = (at, error)
    }
  }

  best
}

// Returns how far a queue jumps at a point, if it seldom jumps by a quarter as much.
pub fn plain_jump(points: [Point], at: Size, level: Line) -> Wide? {
  size = jump(points, at, level)
  if is_smooth(points, at, at, size.abs() / 4, level) { size } else { none }
}

// Returns the point from `early` to `late` at which a queue shifts by about this much. It does if
// it plainly jumps so, or if its lowest points keep to a level until then, and the next window's
// don't.
pub fn place_in_queue(
  points: [Point],
  early: Size,
  late: Size,
  shift: Wide,
  level: Line,
  window: Size,
) -> Size? {
  require early <= late <= points.size

  tolerance = shift.abs() / 4
  evidence = look(points, early, late, shift, level)
  if evidence is :absent { return none }
  var place = if shift > 0 { late } else { early }
  if evidence is :plain(at) | :likely(at) {
    if (jump(points, at, level) - shift).abs() <= tolerance { return at }
    place = at
  }

  if early / 2 < window or points.size - late < window { return none }
  before = change_of_level(points, early - window, early - window, window, level)
  if max(before.abs(), (change_of_level(points, early, late, window, level) - shift).abs())
      <= tolerance {
    place
  } else {
    none
  }
}

// Returns how far the delays jump at a point, beyond the slope beside it.
fn jump(points: [Point], at: Int, level: Line) -> Wide {
  if not 0 < at < points.size { return 0 }
  (before, after) = (rise(points, at - 1, level), rise(points, at + 1, level))
  slope = rise(points, at + 2, level).clamp(min(before, after), max(before, after))
  rise(points, at, level) - slope
}

fn rise(points: [Point], at: Int, level: Line) -> Difference {
  change_of_level(points, at, at, 1, level)
}

fn is_smooth(points: [Point], early: Size, late: Size, least: i128, level: Line) -> Bool {
  not is_rough(early, late, 1, least, at => jump(points, at, level))
}

// Returns how far the lowest of the points from `to` on is above the lowest of those before `from`,
// given this many of each. That's 0 if there are none.
pub fn change_of_level(
  points: [Point],
  from: Int,
  to: Int,
  count: Size,
  level: Line,
) -> Difference {
  if not 0 < from <= to < points.size or count == 0 { return 0 }
  level.clearance(points[to..].first_items(count))
    - level.clearance(points[..from].last_items(count))
}

// Returns whether the delays often change by `least` or more, at places that are `stride` apart on
// either side of those from `early` to `late`.
fn is_rough(early: Size, late: Size, stride: Size, least: i128, change: fn(Int) -> Wide) -> Bool {
  sides = if stride == 1 { around } else { points_per_jump / 2 }
  var jumps = 0
  for i in 1..=sides {
    jumps += Int(change(early - i * stride).abs() >= least)
      + Int(change(late + i * stride).abs() >= least)
  }

  jumps * points_per_jump > 2 * sides
}
