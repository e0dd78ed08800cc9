// Finds the clocks' steps in a layout, and where each direction crossed them.

import ./clocks
import ./direction { Direction }
import ./options { Options }
import ./resets

// A direction crossed a step at point `at`. `segment` is the one that its layout begins there.
pub data Place { at: Size, segment: Size? }

// `is_certain` says that the step is too large for a route.
pub data Crossing { forward: Place?, backward: Place?, is_certain: Bool }

// Returns the steps in order.
pub fn of(forward: Direction, backward: Direction, options: Options) -> List<Crossing> {
  proved require forward.faces(backward)

  var found = List<Crossing>(), ours = Set<Size>(), theirs = Set<Size>()
  var pairs = List<(Size?, Size?, Bool)>()
  large = clocks.steps(forward, backward)
  (our_large, their_large) =
    (Set.of(large.filter_map(pair => pair.0)), Set.of(large.filter_map(pair => pair.1)))
  for i, segment in resets.marked(forward, backward, options).0 {
    if segment.cause is :clock_reset(j) {
      pairs.push((i, j, our_large.has(i) or their_large.has(j)))
    }
  }

  for (i, j) in large { pairs.push((i, j, true)) }
  for (i, j, is_certain) in pairs {
    crossing = Crossing {
      forward: unused(forward, i, edit ours),
      backward: unused(backward, j, edit theirs),
      is_certain,
    }

    if crossing.forward is not none or crossing.backward is not none { found.push(crossing) }
  }

  found.sort_by(crossing => crossing.ends(forward, backward))
  found
}

// Returns the place at which a segment begins, unless an earlier crossing has it.
fn unused(direction: Direction, index: Size?, edit used: Set<Size>) -> Place? {
  segment = try index
  if used.has(segment) { return none }
  used.add(segment)
  Place { at: direction.pieces[segment].from, segment }
}

// Returns the point in each direction that comes just after the step, even if it shows no half.
pub fn Crossing.ends(self, forward: Direction, backward: Direction) -> (Size, Size) {
  (
    @forward?.at else backward.ranks.get(@backward?.at else 0) else 0,
    @backward?.at else forward.ranks.get(@forward?.at else 0) else 0,
  )
}
