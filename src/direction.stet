// All that's known about one direction before its steps are compared with the other's.

import ./ceilings
import ./line { DriftLimit, Overflow, Point, are_ordinary, is_ordinary_drift }
import ./options { Nanoseconds, Options }
import ./piece { Piece, end_of, keep_to, share_out }
import ./plateau { Resolution, Survey }
import ./probes
import ./queues
import ./quiet { RoundTrips }
import ./segment { Segment }
import ./slews
import ./ticks
import ./timeline { are_ranks }

// `count` includes the lost probes. `ranks` has the number of the other direction's points that
// came before each of ours.
pub type Direction {
  pub readonly count: Size,
  pub readonly points: List<Point>,
  pub readonly ranks: List<Size>,
  pub readonly resolution: Resolution,
  pub readonly limit: DriftLimit,
  pub readonly max_round_trip: Nanoseconds,
  pub readonly pieces: List<Piece>,
  pub readonly segments: List<Segment>,
}
  claim segment.are_in_order(@points, @count)
  claim segment.are_sound(@segments, @points, @count)
  claim share_out(@pieces, @points.size) and keep_to(@pieces, @limit)
  claim if are_ordinary(@points, @limit) { segment.have_ordinary_floors(@segments) }
  claim segment.are_of(@segments, @points, @pieces)
  claim segment.have_true_shifts(@segments, @points, @pieces, @max_round_trip)
  claim segment.have_fitting_causes(@segments, @resolution.step, @resolution.quiet_step)

pub spec fn Direction.is_of(self, sent: [Int], received: [Int]) -> Bool {
  @count == sent.size
    and probes.are_arrivals(@points, sent, received)
    and probes.are_counted(@points, received)
}

pub spec fn Direction.has_probes_of(self, other: Direction) -> Bool {
  @count == other.count
    and @points == other.points
    and @ranks == other.ranks
    and @resolution == other.resolution
    and @limit == other.limit
    and @max_round_trip == other.max_round_trip
}

pub spec fn Direction.faces(self, other: Direction) -> Bool {
  are_ranks(@ranks, @points, other.points) and are_ranks(other.ranks, other.points, @points)
}

pub spec fn Direction.is_ordinary(self) -> Bool { are_ordinary(@points, @limit) }

// Returns the forward direction and the backward one. Each helps to tell the other's floors.
pub fn measure(
  forward_sent: [Int],
  forward_received: [Int],
  backward_sent: [Int],
  backward_received: [Int],
  options: Options,
) -> (Direction, Direction) fails Overflow {
  require forward_sent.size == forward_received.size, backward_sent.size == backward_received.size
  claim if succeeds { result.0.limit == options.drift_limit() == result.1.limit }
  claim if succeeds {
    result.0.max_round_trip == options.max_round_trip == result.1.max_round_trip
  }

  claim if probes.are_ordinary(forward_sent, forward_received)
      and probes.are_ordinary(backward_sent, backward_received)
      and is_ordinary_drift(options.drift_limit()) {
    succeeds and result.0.is_ordinary() and result.1.is_ordinary()
  }

  claim if succeeds {
    min(result.0.resolution.quiet_step, result.1.resolution.quiet_step) >= options.min_step
  }

  claim if succeeds { result.0.is_of(forward_sent, forward_received) }
  claim if succeeds { result.1.is_of(backward_sent, backward_received) }
  claim if succeeds { result.0.faces(result.1) }

  forward_points = probes.arrived(forward_sent, forward_received)
  backward_points = probes.arrived(backward_sent, backward_received)
  forward_ranks = timeline.ranks(forward_points, backward_points, options)
  backward_ranks = timeline.ranks(backward_points, forward_points, options)
  (forward, backward) =
    layouts(forward_points, forward_ranks, backward_points, backward_ranks, options)
  (
    Direction.new(
      forward_sent.size, forward_points, forward_ranks, forward, options.max_round_trip,
    ),
    Direction.new(
      backward_sent.size, backward_points, backward_ranks, backward, options.max_round_trip,
    ),
  )
}

type Layout { resolution: Resolution, limit: DriftLimit, pieces: List<Piece> }
  claim keep_to(@pieces, @limit)

fn layouts(
  forward_points: [Point],
  forward_ranks: [Size],
  backward_points: [Point],
  backward_ranks: [Size],
  options: Options,
) -> (Layout, Layout) fails Overflow {
  proved require are_ranks(forward_ranks, forward_points, backward_points)
  proved require are_ranks(backward_ranks, backward_points, forward_points)
  claim if succeeds { result.0.limit == options.drift_limit() == result.1.limit }
  claim if are_ordinary(forward_points, options.drift_limit())
      and are_ordinary(backward_points, 0) {
    succeeds
  }

  claim if succeeds {
    min(result.0.resolution.quiet_step, result.1.resolution.quiet_step) >= options.min_step
  }

  claim if succeeds { share_out(result.0.pieces, forward_points.size) }
  claim if succeeds { share_out(result.1.pieces, backward_points.size) }

  forward_trips = RoundTrips.new(forward_points, backward_points, forward_ranks)
  backward_trips = RoundTrips.new(backward_points, forward_points, backward_ranks)
  forward_tick = ticks.shown(forward_points, backward_points, options)
  backward_tick = ticks.shown(backward_points, forward_points, options)
  forward_ceilings = ceilings.of(forward_points, backward_points, options)
  backward_ceilings = ceilings.of(backward_points, forward_points, options)
  forward_leaps = ceilings.leaps(forward_points, forward_ceilings, forward_tick, options)
  backward_leaps = ceilings.leaps(backward_points, backward_ceilings, backward_tick, options)
  forward_resolution =
    plateau.resolution(forward_points, forward_trips, forward_leaps, forward_tick, options)
  backward_resolution =
    plateau.resolution(backward_points, backward_trips, backward_leaps, backward_tick, options)

  // A round trip holds the rounding of both directions, even if only one of them shows it.
  rounding = 1.5 * F64(max(forward_tick, backward_tick))
  jitter = max(F64(min(forward_resolution.jitter(), backward_resolution.jitter())), rounding)
  forward_legs = slews.legs(
    forward_points,
    forward_trips.runs(jitter, options),
    forward_resolution,
    forward_tick,
    options,
  )
  backward_legs = slews.legs(
    backward_points,
    backward_trips.runs(jitter, options),
    backward_resolution,
    backward_tick,
    options,
  )
  forward = Survey.new(forward_points, forward_resolution, forward_legs, options)
  backward = Survey.new(backward_points, backward_resolution, backward_legs, options)
  (
    layout(
      forward,
      queues.floors(forward, backward, forward_ranks),
      forward_leaps,
      forward_ceilings,
    ),
    layout(
      backward,
      queues.floors(backward, forward, backward_ranks),
      backward_leaps,
      backward_ceilings,
    ),
  )
}

fn layout(take survey: Survey, floors: [Size], leaps: [Size], most_queued: [F64]) -> Layout
    fails Overflow {
  require most_queued.size == survey.points.size
  proved require ceilings.are_cuts(leaps, survey.points.size)
  claim if succeeds {
    result.resolution == old survey.resolution and result.limit == old survey.limit
  }

  claim if are_ordinary(old survey.points, old survey.limit) { succeeds }
  claim if succeeds { share_out(result.pieces, old survey.points.size) }

  survey.keep_floors(floors)
  survey.keep_trusted()
  var pieces = piece.divide(survey, leaps)
  piece.refit(edit pieces, survey, most_queued)
  Layout { resolution: survey.resolution, limit: survey.limit, pieces }
}

fn Direction.new(
  count: Size,
  take points: List<Point>,
  take ranks: List<Size>,
  take layout: Layout,
  max_round_trip: Nanoseconds,
) -> Direction fails Overflow {
  proved require segment.are_in_order(points, count), share_out(layout.pieces, points.size)
  claim if succeeds {
    result.resolution == old layout.resolution and result.limit == old layout.limit
  }

  claim if are_ordinary(old points, old layout.limit) { succeeds }
  claim if succeeds { result.count == count and result.points == old points }
  claim if succeeds {
    result.ranks == old ranks and result.max_round_trip == max_round_trip
  }

  Layout { resolution, limit, pieces } = take layout
  segments = segment.of_pieces(points, count, pieces, resolution, max_round_trip)
  Direction { count, points, ranks, resolution, limit, max_round_trip, pieces, segments }
}

// Returns a copy in which the piece with this index ends early, and a new one starts at point `at`.
pub fn Direction.split(self, index: Size, at: Size) -> Direction fails Overflow {
  require index < @pieces.size, @pieces[index].from < at < end_of(@pieces, index, @points.size)
  claim if @is_ordinary() { succeeds }
  claim if succeeds { result.segments.size == @segments.size + 1 }
  claim if succeeds { result.has_probes_of(self) }

  var pieces = @pieces
  pieces.insert(index + 1, Piece { from: at, drift: @pieces[index].drift })
  segments = segment.of_pieces(@points, @count, pieces, @resolution, @max_round_trip)
  Direction { ..self, pieces, segments }
}

pub fn Direction.set_pieces(edit self, take pieces: List<Piece>) fails Overflow {
  proved require share_out(pieces, @points.size), keep_to(pieces, @limit)
  claim if @is_ordinary() { succeeds }
  claim @has_probes_of(old self)

  if pieces == @pieces { return }
  @segments = segment.of_pieces(@points, @count, pieces, @resolution, @max_round_trip)
  @pieces = pieces
}

// Returns the points of the segment with this index.
pub fn Direction.points_in(self, index: Size) -> [Point] {
  require index < @segments.size
  claim @segments[index].floor.rests_on(result)

  @points[@pieces[index].from..end_of(@pieces, index, @points.size)]
}

// Returns whether the segment with this index begins between two points that are on their floors.
pub fn Direction.is_clear(self, index: Size) -> Bool {
  require index < @segments.size

  at = @pieces[index].from
  index > 0
    and @resolution.is_on(@segments[index - 1].floor, @points[at - 1])
    and @resolution.is_on(@segments[index].floor, @points[at])
}

// Returns whether the segment with this index begins with a shift that's large enough to be a clock
// jump.
pub fn Direction.has_step(self, index: Size) -> Bool {
  require index < @segments.size
  claim if result { index > 0 }

  i128(@segments[index].shift).abs() > @resolution.quiet_step
}

// Returns the point at which the last step before this segment's came, and the next one after it,
// or else the ends of the batch.
pub fn Direction.around(self, index: Size) -> (Size, Size) {
  require 0 < index < @segments.size
  claim result.0 < @pieces[index].from < result.1 <= @points.size

  var first = index - 1, last = index
  while first > 0 and not @has_step(first) { first -= 1 }
  while last + 1 < @segments.size and not @has_step(last + 1) { last += 1 }
  (@pieces[first].from, end_of(@pieces, last, @points.size))
}

// Returns the index of the piece that holds point `at`.
pub fn Direction.piece_at(self, at: Size) -> Size {
  require at < @points.size
  claim result < @pieces.size and @pieces[result].from <= at < end_of(@pieces, result, @points.size)

  @pieces.partition_point(piece => piece.from <= at) - 1
}
