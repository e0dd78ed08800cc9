// Checks that an idle direction's sections show all that the clocks did, so that they can *guide*
// the other direction.

import ./cuts { Cut }
import ./direction { Direction }
import ./line { Overflow }
import ./options { Options, window_parts }
import ./plateau { step_sides }
import ./sections { Section, keep_to, round_trips }
import ./wander

// One in this many of the other direction's points may come before the idle one's, and as many
// after.
const points_per_unmatched = 8

// A slew is looked for in this many points on each side of a bend.
const beside_bend = 8

// Up to this many brief rises in the idle direction are found to be a clock's.
const most_rises = 4

// The idle direction's sections, and the round trip that each of the other's points makes with
// them.
pub data Guide { sections: List<Section>, trips: List<F64> }

pub spec fn Guide.is_for(self, idle: Direction, other: Direction) -> Bool {
  keep_to(@sections, idle.limit) and idle.points.size > 0 and @trips.size == other.points.size
}

// Returns a guide from sections that share one drift.
pub fn steady(idle: Direction, found: [Section], other: Direction, options: Options) -> Guide?
    fails Overflow {
  proved require idle.faces(other), keep_to(found, idle.limit)
  claim if idle.is_ordinary() { succeeds }
  claim if succeeds and result is some(guide) { guide.is_for(idle, other) }

  // A bend that only the other direction lists is the foot of a queue, unless the idle one moves
  // there.
  has_slew = idle.pieces.any(piece => piece.is_bend)
    or is_slewed(
      idle,
      other,
      at => not idle.resolution.is_on(idle.segments[idle.piece_at(at)].floor, idle.points[at]),
    )
  if has_slew { return none }
  Guide.of(idle, found, other, split => sections.steady(split, other, options))
}

// Returns a guide from sections whose drift wanders.
pub fn wandering(idle: Direction, found: [Section], other: Direction, options: Options) -> Guide?
    fails Overflow {
  proved require idle.faces(other), keep_to(found, idle.limit)
  claim if idle.is_ordinary() { succeeds }
  claim if succeeds and result is some(guide) { guide.is_for(idle, other) }

  // Such a floor bends all over, so a slew has to take a few points in a row well above it.
  has_slew = is_slewed(
    idle,
    other,
    at => found[..found.partition_point(section => section.from <= at)].last() is some(section)
      and section.floor.clearance(idle.points[at..].first_items(step_sides)) > idle.resolution.step,
  )
  if has_slew { return none }
  guide = try Guide.of(idle, found, other, split => sections.wandering(split, other, options))
  if wander.is_denied_by(other, guide.trips) { none } else { guide }
}

// Returns whether the idle direction leaves its floor at a point beside either direction's bend. A
// brief slew leaves a direction idle, but where the path is quiet it's followed all the same.
fn is_slewed(idle: Direction, other: Direction, leaves_floor: fn(Size) -> Bool) -> Bool {
  proved require idle.faces(other)

  bends = idle.pieces.filter(piece => piece.is_bend).map(piece => piece.from)
    + other.pieces.filter(piece => piece.is_bend).map(piece => other.ranks[piece.from])
  for near in bends {
    for at in max(near - beside_bend, 0)..min(near + beside_bend, idle.points.size) {
      if leaves_floor(at) { return true }
    }
  }

  false
}

// Returns a guide, if the idle direction shows the clocks for long enough, and each of their steps
// has a place. A round trip of less than no time was made across a step that the sections don't
// have, so the direction is split there, and `find_again` gives its new sections.
inline fn Guide.of(
  idle: Direction,
  found: [Section],
  other: Direction,
  find_again: fn(Direction) -> List<Section>? fails Overflow,
) -> Guide? fails Overflow {
  if not covers(idle, other) { return none }
  least = -F64(other.resolution.quiet_step)
  var guide = Guide(copy found, other)
  if guide.trips.any(trip => trip < least) {
    var split = copy idle
    for _ in 0..most_rises {
      at = guide.trips.find_where(trip => trip < least) else break
      cut_rise(edit split, try other.ranks.get(at))
      guide = Guide(try find_again(split), other)
    }

    if guide.trips.any(trip => trip < least) { return none }
  }

  if guide.sections.any(section => section.half?.is_overtaken == true) { none } else { guide }
}

fn Guide.new(take found: List<Section>, other: Direction) -> Guide {
  Guide { trips: round_trips(found, other, half => half.is_placed), sections: found }
}

// Returns whether the idle direction has enough points to show the clocks for all of the other's.
fn covers(idle: Direction, other: Direction) -> Bool {
  proved require idle.faces(other)

  most = other.points.size / points_per_unmatched
  idle.points.size >= window_parts
    and idle.ranks[0] <= most
    and other.points.size - idle.ranks[idle.points.size - 1] <= most
}

// A clock's step can pass for queueing if it raises the delays for under a window. This gives any
// raised points beside point `near` a piece of their own.
fn cut_rise(edit direction: Direction, near: Size) fails Overflow {
  claim if direction.is_ordinary() { succeeds }
  claim direction.has_probes_of(old direction)

  for at in max(near - 1, 0)..min(near + 1, direction.points.size) {
    (points, floor) = (direction.points, direction.segments[direction.piece_at(at)].floor)
    if direction.resolution.is_on(floor, points[at]) { continue }

    half = floor.height(points[at]) / 2
    from = (points[..at].find_last_where(point => floor.height(point) < half) else -1) + 1
    to = at + (points[at..].find_where(point => floor.height(point) < half) else points.size - at)
    drift = direction.pieces[direction.piece_at(at)].drift
    ends: List<Cut> = [
      Cut { at: from, drift_before: drift, drift_after: drift },
      Cut { at: to, drift_before: drift, drift_after: drift },
    ]
    direction.set_pieces(cuts.made(direction.pieces, points, ends, direction.limit))
    return
  }
}
