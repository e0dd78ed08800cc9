// Finds the steps that are too large for a route, though neither direction lists them.
//
// If congestion hides the higher floor in both directions, each passes for queueing. But a probe
// from after the fall, and an opposite one from before the rise, make a round trip of less than no
// time.

import ./cuts { Cut }
import ./direction { Direction }
import ./jumps
import ./line { Line, Overflow }
import ./piece { end_of }
import ./routes

// A level is read from this many points, and a fall is looked for in as many after them.
const sample = 64

// The search moves on by this many points at a time.
const stride = 16

// Splits our pieces at each such fall. That shows the other direction where to look for its rise.
pub fn add_falls(edit ours: Direction, theirs: Direction) fails Overflow {
  proved require ours.faces(theirs)
  claim if ours.is_ordinary() { succeeds }
  claim ours.has_probes_of(old ours)

  var falls = List<Cut>()
  for i, piece in ours.pieces {
    end = end_of(ours.pieces, i, ours.points.size)
    places = falls_in(ours, piece.from, end, ours.segments[i].floor, theirs)
    for k, at in places {
      // A step doesn't change the clocks' rates, and the longer side has the better measure of
      // them.
      before = ours.points[if k > 0 { places[k - 1] } else { piece.from }..at]
      after = ours.points[at..(places.get(k + 1) else end)]
      drift = line.fit(if before.size > after.size { before } else { after }, ours.limit).drift
      falls.push(Cut { at, drift_before: drift, drift_after: drift })
    }
  }

  ours.set_pieces(cuts.made(ours.pieces, ours.points, falls, ours.limit))
}

// Returns the falls among our points from `from` up to `to`, which share a floor.
fn falls_in(ours: Direction, from: Size, to: Size, floor: Line, theirs: Direction) -> List<Size> {
  require to <= ours.points.size
  proved require ours.faces(theirs)
  claim every k, at in result { from < at < to and (k == 0 or result[k - 1] < at) }

  var found = List<Size>()
  for middle in from + stride..to by stride {
    start = max(middle - sample, found.last() else from)
    if start >= middle { continue }
    if fall_after(ours, start, middle, min(middle + sample, to), floor, theirs) is some(at) {
      found.push(at)
    }
  }

  found
}

// Returns where our points fall, from `middle` on, if they go too far under those before for a
// route.
fn fall_after(
  ours: Direction,
  from: Size,
  middle: Size,
  to: Size,
  own_floor: Line,
  theirs: Direction,
) -> Size? {
  require from < middle < to <= ours.points.size
  proved require ours.faces(theirs)
  claim if result is some(at) { middle <= at < to }

  (step, after) = (ours.resolution.quiet_step, ours.points[middle..to])
  if ours.points[from..middle].any(point => own_floor.height(point) <= step) { return none }

  // The quieter direction has the better measure of the drift.
  (first, last) = try routes.during(ours, from, middle, theirs)
  resolution = theirs.resolution.finer(ours.resolution)
  var floor = own_floor
  if resolution.step < ours.resolution.step {
    floor.drift = -theirs.pieces[theirs.piece_at(last)].drift
  }

  high = floor.clearance(ours.points[from..middle])
  quickest = try theirs.points[first..last + 1].min_by(point => floor.round_trip(point))
  shortest = floor.round_trip(quickest)
  if shortest + high < 0 { return none }

  // If that's noisy too, its drift can't be trusted, and may be out by a quarter of the limit.
  fallen = middle + (try after.find_where(point => {
    drift = line.drift_between(ours.limit, Int(quickest.arrival()), point.time).abs()
    shortest + floor.height(point) < -min(resolution.step, step + drift / 4)
  }))

  // It came after their last point from before the rise. Ours since then mustn't sink the high
  // floor.
  low = floor.clearance(after)
  risen = first
    + (theirs.points[first..max(ours.ranks[fallen], first)].find_last_where(
      point => floor.round_trip(point) + low < -step
    ) else 0)
  earliest = theirs.ranks[risen].clamp(middle, fallen)
  at = earliest
    + (ours.points[earliest..fallen].find_where(
      point => floor.height(point) < high - (high - low) / 16
    ) else fallen - earliest)

  // A slew that's too fast to follow makes such round trips too. A queue may cancel half of a jump.
  (least, mirrored) = ((high - low) / 2, Line { ..floor, drift: -floor.drift })
  is_sudden = jumps.allow_step(ours.points, at, -least, floor)
    and jumps.allow_step(theirs.points, risen + 1, least, mirrored)
  if is_sudden { at } else { none }
}
