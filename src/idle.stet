// If just one direction is idle, it shows all that the clocks do. So it gives the other its drift,
// and whatever else the other's delays do is queueing or a change of route.

import ./bends { Mirror }
import ./busy { Border }
import ./cuts { Cut }
import ./direction { Direction }
import ./halves { Half }
import ./line { Drift, Line, Overflow, beneath }
import ./options { Options, window_parts }
import ./piece { Piece, end_of, share_out }
import ./plateau { Resolution, step_sides }
import ./resets
import ./wander

// Most of the points have to be on the line in every run of this many windows. A rise that lasts
// under a window then leaves a direction idle.
const stretch_windows = 2

// One in this many of the other direction's points may come before the idle one's, and as many
// after.
const points_per_unmatched = 8

// A queue that fills evenly and empties at once looks like a clock that drifts and is set back. So
// only this many steps are taken for a clock's with no sign of them in the other direction.
const most_hidden = 2

// A slew is looked for in this many points on each side of a bend.
const beside_bend = 8

// Up to this many brief rises in the idle direction are found to be a clock's.
const most_rises = 4

// Lays out both directions again if just one is idle, and returns whether it did. It tries each
// kind of rate in turn.
pub fn share_drift(
  edit forward: Direction,
  edit backward: Direction,
  rates: [Rate],
  options: Options,
) -> Bool fails Overflow {
  proved require forward.faces(backward), forward.limit == backward.limit
  claim if forward.is_ordinary() and backward.is_ordinary() { succeeds }
  claim forward.has_probes_of(old forward), backward.has_probes_of(old backward)

  for rate in rates {
    is_led = match (
      as_idle(forward, rate, backward, options),
      as_idle(backward, rate, forward, options),
    ) {
      (some(sections), none) => lay_out_both(edit forward, sections, rate, edit backward, options)
      (none, some(sections)) => lay_out_both(edit backward, sections, rate, edit forward, options)
      (some(_), some(_)) => return false
      (none, none) => false
    }

    if is_led { return true }
  }

  false
}

// What the clocks' rate may do while a direction counts as idle.
pub type Rate = steady | wandering

// An idle direction's points from `from` up to its next step or bend. The other direction passes
// that moment at its point `opposite`.
type Section { from: Size, opposite: Size, floor: Line, half: Half? }

spec fn keep_to(sections: [Section], limit: Int) -> Bool {
  sections.size > 0 and every section in sections { section.floor.drift.abs() <= limit }
}

// Returns our sections if we're idle.
fn as_idle(ours: Direction, rate: Rate, theirs: Direction, options: Options) -> List<Section>?
    fails Overflow {
  proved require ours.faces(theirs)
  claim if ours.is_ordinary() { succeeds }
  claim if succeeds and result is some(sections) {
    keep_to(sections, ours.limit) and theirs.points.size > 0
  }

  if ours.points.is_empty() or theirs.points.is_empty() { return none }

  // Any points lie on a line, if they're few enough.
  spans = spans_of(ours)
  if (spans.size - 1) * window_parts > ours.points.size { return none }
  longest = try spans.max_by(span => span.to - span.from)
  drift = line.fit(ours.points[longest.from..longest.to], ours.limit).drift
  if rate is :steady {
    return sections_of(ours, spans.map(span => Span { ..span, drift }), theirs, options)
  }

  pieces = try wander.pieces(ours, drift)
  var bent = copy ours
  bent.set_pieces(pieces)
  sections_of(bent, List.filled_by(bent.pieces.size, i => span_of(bent, i)), theirs, options)
}

// Returns a section for each span, if we keep to their floors and our steps are a clock's.
fn sections_of(
  ours: Direction,
  spans: [Span],
  theirs: Direction,
  options: Options,
) -> List<Section>? fails Overflow {
  require theirs.points.size > 0
  proved require ours.faces(theirs), are_spans(spans, ours)
  claim if ours.is_ordinary() { succeeds }
  claim if succeeds and result is some(sections) { keep_to(sections, ours.limit) }

  longest = try spans.max_by(span => span.to - span.from)
  paired = resets.marked(ours, theirs, options).0

  // `moved` is how far the floor has been moved by steps that aren't a clock's.
  var sections = List<Section>(), heights = List<F64>(), moved = 0.0, base = 0.0, hidden = 0
  heights.reserve(ours.points.size)
  for span in spans {
    (i, from, to) = (span.segment, span.from, span.to)
    half: Half? = if i > 0 and has_shift(ours, i) {
      Half(ours, i, paired[i].cause, span.drift, theirs, options)
    } else {
      none
    }

    if half is some(found) and found.evidence is :absent { moved -= F64(found.shift) }
    if half is some(found) and found.evidence is :hidden { hidden += 1 }
    if hidden > most_hidden { return none }
    if i == longest.segment { base = moved }
    floor = beneath(ours.points[from..to], span.drift)
    for point in ours.points[from..to] { heights.push(F64(floor.height(point)) + moved) }
    sections.push(Section {
      from,
      opposite: half?.at else if i > 0 { ours.ranks[from] } else { 0 },
      floor,
      half,
    })
  }

  if keep_to_a_level(heights, base, ours.resolution, options) { sections } else { none }
}

// Points that share a line. The first of them are in this segment.
data Span { segment: Size, from: Size, to: Size, drift: Drift }

spec fn are_spans(spans: [Span], direction: Direction) -> Bool {
  every span in spans {
    span.segment < direction.segments.size
      and span.from < span.to <= direction.points.size
      and span.drift.abs() <= direction.limit
  }
}

fn span_of(direction: Direction, index: Size) -> Span {
  require index < direction.segments.size

  Span {
    segment: index,
    from: direction.pieces[index].from,
    to: end_of(direction.pieces, index, direction.points.size),
    drift: direction.pieces[index].drift,
  }
}

// Returns the points from each step up to the next.
fn spans_of(direction: Direction) -> List<Span> {
  claim are_spans(result, direction)

  var spans = List<Span>()
  for i in 0..direction.segments.size {
    var span = span_of(direction, i)
    if not has_shift(direction, i) and spans.pop() is some(last) {
      span = Span { ..last, to: max(last.to, span.to) }
    }

    spans.push(span)
  }

  spans
}

fn has_shift(direction: Direction, index: Size) -> Bool {
  require index < direction.segments.size

  i128(direction.segments[index].shift).abs() > direction.resolution.band()
}

// Returns whether, all through the heights, most are within half of the smallest step of one level.
fn keep_to_a_level(heights: [F64], floor: F64, resolution: Resolution, options: Options) -> Bool {
  require heights.size > 0

  stretch = min(stretch_windows * min(options.window, heights.size), heights.size)
  half = F64(resolution.level_band(options))

  // That's usually just above the floor, but a few low points can leave the floor far under it.
  median = heights[..stretch].sorted_by(height => height)[stretch / 2]
  [floor + half, median].any(level => {
    var near = 0
    for i, height in heights {
      near += Int((height - level).abs() <= half)
      if i >= stretch { near -= Int((heights[i - stretch] - level).abs() <= half) }
      if i + 1 >= stretch and 2 * near <= stretch { return false }
    }

    true
  })
}

// Returns whether the idle direction has enough points to show the clocks for all of the other's.
fn covers(idle: Direction, other: Direction) -> Bool {
  proved require idle.faces(other)

  most = other.points.size / points_per_unmatched
  idle.points.size >= window_parts
    and idle.ranks[0] <= most
    and other.points.size - idle.ranks[idle.points.size - 1] <= most
}

// A brief slew leaves a direction idle, but where the path is quiet it's followed all the same. A
// bend that only the other direction lists is the foot of a queue, unless the idle one moves there.
fn is_slewed(idle: Direction, other: Direction) -> Bool {
  proved require idle.faces(other)

  idle.pieces.any(piece => piece.is_bend) or other.pieces.any(piece => {
    near = other.ranks[piece.from]
    piece.is_bend
      and (any at in max(near - beside_bend, 0)..min(near + beside_bend, idle.points.size) {
        not idle.resolution.is_on(idle.segments[idle.piece_at(at)].floor, idle.points[at])
      })
  })
}

// A wandering floor bends all over, so there a slew has to take a few points in a row well above
// it.
fn leaves_sections_at_a_bend(idle: Direction, sections: [Section], other: Direction) -> Bool {
  proved require idle.faces(other)

  bends = idle.pieces.filter(piece => piece.is_bend).map(piece => piece.from)
    + other.pieces.filter(piece => piece.is_bend).map(piece => other.ranks[piece.from])
  bends.any(
    near => (any at in max(near - beside_bend, 0)..min(near + beside_bend, idle.points.size) {
      sections[..sections.partition_point(section => section.from <= at)].last() is some(section)
        and section.floor.clearance(idle.points[at..].first_items(step_sides))
          > idle.resolution.step
    })
  )
}

// Lays out the idle direction by its sections, and the other by it, unless those don't show all
// that the clocks did.
fn lay_out_both(
  edit idle: Direction,
  take listed: List<Section>,
  rate: Rate,
  edit other: Direction,
  options: Options,
) -> Bool fails Overflow {
  require other.points.size > 0
  proved require idle.faces(other), idle.limit == other.limit, keep_to(listed, idle.limit)
  claim if idle.is_ordinary() and other.is_ordinary() { succeeds }
  claim idle.has_probes_of(old idle), other.has_probes_of(old other)

  has_slew = if rate is :steady {
    is_slewed(idle, other)
  } else {
    leaves_sections_at_a_bend(idle, listed, other)
  }

  if has_slew or not covers(idle, other) { return false }
  (sections, trips) = with_every_step(idle, listed, rate, other, options) else return false
  found = sections.filter_map(section => section.half)
  if found.any(half => half.is_overtaken) { return false }
  if rate is :wandering and wander.is_denied_by(other, trips) { return false }

  follow(edit idle, sections)
  (changes, legs) = (busy.borders(trips, other.resolution, options), legs_of(sections, other))
  placed = found.filter(half => half.is_placed)
  divide(edit other, changes + placed.map(half => Border { at: half.at }), legs, trips)

  // If the queue never empties on one side of a small step, a segment would erase more than that.
  kept = placed.filter(half => half.stands_in(other))
  if kept.size < placed.size {
    with_kept = round_trips(sections, other, half => half.is_placed and half.stands_in(other))
    divide(edit other, changes + kept.map(half => Border { at: half.at }), legs, with_kept)
  }

  true
}

// A round trip of less than no time was made across a step that the sections don't have. Returns
// sections that leave no such trip, if they can be found, and the round trips with them.
fn with_every_step(
  idle: Direction,
  take listed: List<Section>,
  rate: Rate,
  other: Direction,
  options: Options,
) -> (List<Section>, List<F64>)? fails Overflow {
  proved require idle.faces(other), keep_to(listed, idle.limit)
  claim if idle.is_ordinary() { succeeds }
  claim if succeeds and result is some((sections, trips)) {
    keep_to(sections, idle.limit) and trips.size == other.points.size
  }

  least = -F64(other.resolution.quiet_step)
  var sections = listed, trips = round_trips(sections, other, half => half.is_placed)
  if trips.all(trip => trip >= least) { return (sections, trips) }

  var split = copy idle
  for _ in 0..most_rises {
    at = trips.find_where(trip => trip < least) else break
    cut_rise(edit split, try other.ranks.get(at))
    sections = try as_idle(split, rate, other, options)
    trips = round_trips(sections, other, half => half.is_placed)
  }

  if trips.all(trip => trip >= least) { (sections, trips) } else { none }
}

// A clock's step can pass for queueing if it raises the delays for under a window. This gives any
// raised points beside point `near` a piece of their own.
fn cut_rise(edit direction: Direction, near: Size) fails Overflow {
  claim if direction.is_ordinary() { succeeds }
  claim direction.has_probes_of(old direction)

  for at in max(near - 1, 0)..min(near + 1, direction.points.size) {
    (points, floor) = (direction.points, direction.segments[direction.piece_at(at)].floor)
    if direction.resolution.is_on(floor, points[at]) { continue }

    half = floor.height(points[at]) / 2
    from = (points[..at].find_last_where(point => floor.height(point) < half) else -1) + 1
    to = at + (points[at..].find_where(point => floor.height(point) < half) else points.size - at)
    drift = direction.pieces[direction.piece_at(at)].drift
    ends: List<Cut> = [
      Cut { at: from, drift_before: drift, drift_after: drift },
      Cut { at: to, drift_before: drift, drift_after: drift },
    ]
    direction.set_pieces(cuts.made(direction.pieces, points, ends, direction.limit))
    return
  }
}

// Returns the round trip that each of the other direction's points makes with the idle one's floor.
// That leaves out the clocks, apart from any step whose half has no place.
fn round_trips(sections: [Section], other: Direction, is_placed: fn(Half) -> Bool) -> List<F64> {
  claim sections.size == 0 or result.size == other.points.size

  var trips = List<F64>(), unplaced = 0.0
  trips.reserve(other.points.size)
  for i, section in sections {
    invariant trips.size <= other.points.size
    invariant if 0 < i == sections.size { trips.size == other.points.size }

    if section.half is some(half) and not is_placed(half) { unplaced += F64(half.shift) }
    to = sections.get(i + 1)?.opposite else other.points.size
    for at in trips.size..min(to, other.points.size) {
      trips.push(F64(section.floor.round_trip(other.points[at])) + unplaced)
    }
  }

  trips
}

// Gives the idle direction a piece for each section.
fn follow(edit idle: Direction, sections: [Section]) fails Overflow {
  require idle.points.size > 0
  proved require keep_to(sections, idle.limit)
  claim if idle.is_ordinary() { succeeds }
  claim idle.has_probes_of(old idle)

  var pieces: List<Piece> = [Piece { from: 0, drift: sections[0].floor.drift }]
  for section in sections {
    if pieces[pieces.size - 1].from < section.from < idle.points.size {
      pieces.push(Piece {
        from: section.from,
        drift: section.floor.drift,
        is_bend: section.half is none,
      })
    }
  }

  idle.set_pieces(pieces)
}

// Returns a piece of the busy direction for each of the idle one's drifts, with the opposite drift.
fn legs_of(sections: [Section], other: Direction) -> List<Piece> {
  require other.points.size > 0
  proved require keep_to(sections, other.limit)
  claim share_out(result, other.points.size) and piece.keep_to(result, other.limit)

  var legs: List<Piece> = [Piece { from: 0, drift: -sections[0].floor.drift }]
  for section in sections {
    (last, drift) = (legs[legs.size - 1], -section.floor.drift)
    if section.opposite <= last.from {
      legs[legs.size - 1].drift = drift
    } else if section.opposite < other.points.size and drift != last.drift {
      legs.push(Piece { from: section.opposite, drift })
    }
  }

  legs
}

// Gives the busy direction a piece from each border, and others only where its legs call for them.
fn divide(edit direction: Direction, take borders: List<Border>, legs: [Piece], trips: [F64])
    fails Overflow {
  require trips.size == direction.points.size > 0
  proved require share_out(legs, direction.points.size), piece.keep_to(legs, direction.limit)
  claim if direction.is_ordinary() { succeeds }
  claim direction.has_probes_of(old direction)

  borders.sort_by(border => (border.at, border.is_bend))
  var pieces: List<Piece> = [Piece { from: 0, drift: 0 }]
  for border in borders {
    if pieces[pieces.size - 1].from < border.at < direction.points.size {
      pieces.push(Piece { from: border.at, drift: 0, is_bend: border.is_bend })
    }
  }

  step = F64(direction.resolution.quiet_step)
  bent = Mirror { points: direction.points, trips, legs, limit: direction.limit, step }.bent(pieces)
  direction.set_pieces(bent)
}
