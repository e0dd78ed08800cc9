// Tells whether a direction is idle. If so, its floor comes in *sections*, which meet at the
// clocks' steps and wherever their rate changes.

import ./direction { Direction }
import ./halves { Half }
import ./line { Drift, Line, Overflow, beneath }
import ./options { Options, window_parts }
import ./piece { end_of }
import ./plateau { Resolution }
import ./resets
import ./wander

// Most of the points have to be on the line in every run of this many windows. A rise that lasts
// under a window then leaves a direction idle.
const stretch_windows = 2

// A queue that fills evenly and empties at once looks like a clock that drifts and is set back. So
// only this many steps are taken for a clock's with no sign of them in the other direction.
const most_hidden = 2

// An idle direction's points from `from` up to its next step or bend. The other direction passes
// that moment at its point `opposite`.
pub data Section { from: Size, opposite: Size, floor: Line, half: Half? }

pub spec fn keep_to(sections: [Section], limit: Int) -> Bool {
  sections.size > 0 and every section in sections { section.floor.drift.abs() <= limit }
}

// Returns our sections, if we're idle at one drift.
pub fn steady(ours: Direction, theirs: Direction, options: Options) -> List<Section>?
    fails Overflow {
  proved require ours.faces(theirs)
  claim if ours.is_ordinary() { succeeds }
  claim if succeeds and result is some(sections) {
    keep_to(sections, ours.limit) and theirs.points.size > 0
  }

  if theirs.points.is_empty() { return none }
  drift = try main_drift(ours)
  sections_of(ours, spans_of(ours).map(span => Span { ..span, drift }), theirs, options)
}

// Returns our sections, if we're idle apart from small changes in our drift.
pub fn wandering(ours: Direction, theirs: Direction, options: Options) -> List<Section>?
    fails Overflow {
  proved require ours.faces(theirs)
  claim if ours.is_ordinary() { succeeds }
  claim if succeeds and result is some(sections) {
    keep_to(sections, ours.limit) and theirs.points.size > 0
  }

  if theirs.points.is_empty() { return none }
  pieces = try wander.pieces(ours, try main_drift(ours))
  var bent = copy ours
  bent.set_pieces(pieces)
  sections_of(bent, List.filled_by(bent.pieces.size, i => span_of(bent, i)), theirs, options)
}

// Returns the drift of the longest span between steps, unless there are too many steps to tell.
fn main_drift(direction: Direction) -> Drift? fails Overflow {
  claim if direction.is_ordinary() { succeeds }
  claim if succeeds and result is some(drift) {
    drift.abs() <= direction.limit and direction.points.size > 0
  }

  // Any points lie on a line, if they're few enough.
  spans = spans_of(direction)
  if (spans.size - 1) * window_parts > direction.points.size { return none }
  longest = try spans.max_by(span => span.to - span.from)
  line.fit(direction.points[longest.from..longest.to], direction.limit).drift
}

// Returns a section for each span, if we keep to their floors and our steps are a clock's.
fn sections_of(
  ours: Direction,
  spans: [Span],
  theirs: Direction,
  options: Options,
) -> List<Section>? fails Overflow {
  require theirs.points.size > 0
  proved require ours.faces(theirs), are_spans(spans, ours)
  claim if ours.is_ordinary() { succeeds }
  claim if succeeds and result is some(sections) { keep_to(sections, ours.limit) }

  longest = try spans.max_by(span => span.to - span.from)
  paired = resets.marked(ours, theirs, options).0

  // `moved` is how far the floor has been moved by steps that aren't a clock's.
  var sections = List<Section>(), heights = List<F64>(), moved = 0.0, base = 0.0, hidden = 0
  heights.reserve(ours.points.size)
  for span in spans {
    (i, from, to) = (span.segment, span.from, span.to)
    half: Half? = if i > 0 and has_shift(ours, i) {
      Half(ours, i, paired[i].cause, span.drift, theirs, options)
    } else {
      none
    }

    if half is some(found) and found.evidence is :absent { moved -= F64(found.shift) }
    if half is some(found) and found.evidence is :hidden { hidden += 1 }
    if hidden > most_hidden { return none }
    if i == longest.segment { base = moved }
    floor = beneath(ours.points[from..to], span.drift)
    for point in ours.points[from..to] { heights.push(F64(floor.height(point)) + moved) }
    sections.push(Section {
      from,
      opposite: half?.at else if i > 0 { ours.ranks[from] } else { 0 },
      floor,
      half,
    })
  }

  if keep_to_a_level(heights, base, ours.resolution, options) { sections } else { none }
}

// Points that share a line. The first of them are in this segment.
data Span { segment: Size, from: Size, to: Size, drift: Drift }

spec fn are_spans(spans: [Span], direction: Direction) -> Bool {
  every span in spans {
    span.segment < direction.segments.size
      and span.from < span.to <= direction.points.size
      and span.drift.abs() <= direction.limit
  }
}

fn span_of(direction: Direction, index: Size) -> Span {
  require index < direction.segments.size

  Span {
    segment: index,
    from: direction.pieces[index].from,
    to: end_of(direction.pieces, index, direction.points.size),
    drift: direction.pieces[index].drift,
  }
}

// Returns the points from each step up to the next.
fn spans_of(direction: Direction) -> List<Span> {
  claim are_spans(result, direction)

  var spans = List<Span>()
  for i in 0..direction.segments.size {
    var span = span_of(direction, i)
    if not has_shift(direction, i) and spans.pop() is some(last) {
      span = Span { ..last, to: max(last.to, span.to) }
    }

    spans.push(span)
  }

  spans
}

fn has_shift(direction: Direction, index: Size) -> Bool {
  require index < direction.segments.size

  i128(direction.segments[index].shift).abs() > direction.resolution.band()
}

// Returns whether, all through the heights, most are within half of the smallest step of one level.
fn keep_to_a_level(heights: [F64], floor: F64, resolution: Resolution, options: Options) -> Bool {
  require heights.size > 0

  stretch = min(stretch_windows * min(options.window, heights.size), heights.size)
  half = F64(resolution.level_band(options))

  // That's usually just above the floor, but a few low points can leave the floor far under it.
  median = heights[..stretch].sorted_by(height => height)[stretch / 2]
  [floor + half, median].any(level => {
    var near = 0
    for i, height in heights {
      near += Int((height - level).abs() <= half)
      if i >= stretch { near -= Int((heights[i - stretch] - level).abs() <= half) }
      if i + 1 >= stretch and 2 * near <= stretch { return false }
    }

    true
  })
}

// Returns the round trip that each of the other direction's points makes with the idle one's floor.
// That leaves out the clocks, apart from any step whose half has no place.
pub fn round_trips(
  sections: [Section],
  other: Direction,
  is_placed: fn(Half) -> Bool,
) -> List<F64> {
  claim sections.size == 0 or result.size == other.points.size

  var trips = List<F64>(), unplaced = 0.0
  trips.reserve(other.points.size)
  for i, section in sections {
    invariant trips.size <= other.points.size
    invariant if 0 < i == sections.size { trips.size == other.points.size }

    if section.half is some(half) and not is_placed(half) { unplaced += F64(half.shift) }
    to = sections.get(i + 1)?.opposite else other.points.size
    for at in trips.size..min(to, other.points.size) {
      trips.push(F64(section.floor.round_trip(other.points[at])) + unplaced)
    }
  }

  trips
}
