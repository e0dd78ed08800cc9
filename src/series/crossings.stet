// Lists the steps in a layout that may be a clock's, and where each direction crossed them.

import ../clocks
import ../direction { Direction }
import ../line { Overflow }
import ../options { Options, window_parts }
import ../piece { Piece }
import ../resets

// A direction crossed a step at point `at`. Its layout's segment with this index begins there. If
// it's a clock's, the other direction crossed it at one of its points from `early` to `late`.
pub data Place { at: Size, segment: Size, early: Size = 0, late: Size = 0 }

pub spec fn is_in(found: Place?, ours: Direction, theirs: Direction) -> Bool {
  if found is some(place) {
    0 < place.segment < ours.segments.size
      and place.at == ours.pieces[place.segment].from
      and place.early <= place.late <= theirs.points.size
  }
}

// `is_certain` says that the step is too large for a route, and `is_reset` that its shifts match.
pub data Crossing { forward: Place?, backward: Place?, is_certain: Bool, is_reset: Bool }

pub spec fn Crossing.is_of(self, forward: Direction, backward: Direction) -> Bool {
  is_in(@forward, forward, backward) and is_in(@backward, backward, forward)
}

// Returns the steps in order.
pub fn of(forward: Direction, backward: Direction, options: Options) -> List<Crossing> {
  proved require forward.faces(backward)
  claim every crossing in result { crossing.is_of(forward, backward) }

  large = clocks.steps(forward, backward)
  (our_large, their_large) =
    (Set.of(large.filter_map(pair => pair.0)), Set.of(large.filter_map(pair => pair.1)))
  var pairs = List<(Size?, Size?, Bool)>()
  for i, segment in resets.marked(forward, backward, options).0 {
    if segment.cause is :clock_reset(j) { pairs.push((i, j, true)) }
  }

  for (i, j) in large { pairs.push((i, j, false)) }
  for i in 0..forward.segments.size {
    if forward.has_step(i) { pairs.push((i, none, false)) }
  }

  for j in 0..backward.segments.size {
    if backward.has_step(j) { pairs.push((none, j, false)) }
  }

  var found = List<Crossing>(), ours = Set<Size>(), theirs = Set<Size>()
  for (i, j, is_reset) in pairs {
    crossing = Crossing {
      forward: unused(forward, i, backward, edit ours),
      backward: unused(backward, j, forward, edit theirs),
      is_certain: our_large.has(i else 0) or their_large.has(j else 0),
      is_reset,
    }

    if crossing.forward is not none or crossing.backward is not none { found.push(crossing) }
  }

  // All of the steps in one direction's outage are at the same place in that direction.
  found.sort_by(
    crossing => (
      crossing.forward?.at else backward.ranks.get(crossing.backward?.at else 0) else 0,
      crossing.backward?.at else forward.ranks.get(crossing.forward?.at else 0) else 0,
    )
  )
  found
}

// Returns the place at which a segment begins, unless an earlier crossing has it.
fn unused(ours: Direction, index: Size?, theirs: Direction, edit used: Set<Size>) -> Place? {
  proved require ours.faces(theirs)
  claim is_in(result, ours, theirs)

  segment = try index
  if not 0 < segment < ours.segments.size or used.has(segment) { return none }
  used.add(segment)
  at = ours.pieces[segment].from
  if theirs.points.is_empty() { return Place { at, segment } }
  room = clocks.room_for_half(ours, segment, theirs)
  Place { at, segment, early: room.early, late: room.late }
}

// Returns the earliest point at which each direction can have crossed, even if it lists no half.
pub fn Crossing.ends(self, forward: Direction, backward: Direction) -> (Size, Size) {
  (earliest(forward, @forward, @backward), earliest(backward, @backward, @forward))
}

fn earliest(ours: Direction, own: Place?, other: Place?) -> Size {
  early = min(own?.at else ours.points.size, other?.early else ours.points.size)

  // The other direction may place it anywhere in an outage, but it comes after our last clear step.
  if own is some(place) and 1 < place.segment < ours.segments.size {
    last = place.segment - 1
    if ours.has_step(last) and ours.is_clear(last) and ours.is_clear(place.segment) {
      return max(early, ours.pieces[last].from + 1)
    }
  }

  early
}

// A rise that's too near the end to be a floor may still be half of a clock's step. If its points
// keep to a level, this gives it a segment, and returns true. That's only for the other direction
// to confirm.
pub fn propose_raised_end(edit direction: Direction, options: Options) -> Bool fails Overflow {
  claim direction.has_probes_of(old direction)
  claim if succeeds and result { direction.segments.size > 1 }

  if direction.segments.is_empty() { return false }
  last = direction.segments.size - 1
  (points, floor) = (direction.points_in(last), direction.segments[last].floor)
  band = direction.resolution.quiet_step / 2
  from = (points.find_last_where(point => floor.height(point) <= band) else return false) + 1
  raised = points[from..]
  if raised.is_empty() or raised.size - options.window > options.window / window_parts {
    return false
  }

  level = floor.clearance(raised)
  if level <= 2 * band
      or 2 * raised.count(point => floor.height(point) <= level + band) <= raised.size {
    return false
  }

  var pieces = direction.pieces
  pieces.push(Piece { from: pieces[last].from + from, drift: pieces[last].drift })
  direction.set_pieces(pieces)
  true
}
