// Follows one direction's floor through a batch, and the points that were kept from before it.
//
// Those are laid out together, as a batch by itself would be. The layout can't see further back, so
// its floors and steps are only proposals.

import ./course { Course, Step, Stretch }
import ./crossings { Place }
import ./direction { Direction }
import ./history { Footing, Past, Taken }
import ./line { Line, Overflow, Point, drift_between, narrow }
import ./options { Options, window_parts }
import ./piece { Timer, end_of }
import ./plateau { Resolution, step_sides }
import ./queues { largest_jump }
import ./segment { Segment }

pub type Track {
  pub readonly direction: read Direction,
  pub readonly resolution: Resolution,
  options: Options,

  // How far it has been followed, and where the next batch is to take it up.
  pub readonly now: Footing,
  kept: Footing,
  stretches: List<Stretch>,

  // Any step that the layout has up to this point has been taken already.
  done_to: Int,

  // There's been a step since `kept` was set.
  pub readonly has_news: Bool = false,
}

pub fn Track.new(
  direction: Direction,
  past: Past,
  resolution: Resolution,
  options: Options,
) -> Track {
  from direction

  Track {
    direction,
    resolution,
    options,
    now: past.footing,
    kept: past.footing,
    stretches: [Stretch { from: 0, floor: past.footing.floor, step: past.unlisted }],
    done_to: if past.footing.taken is some(taken) {
      found_again(direction, taken, past.footing.at, options)
    } else {
      0
    },
  }
}

// Returns where the layout has a step that was taken earlier, if that's later than it was then.
// Congestion can move one a long way, but not after point `settled` has left it behind.
fn found_again(direction: Direction, taken: Taken, settled: Size, options: Options) -> Int {
  var nearest: Size? = none, least = i128.max_value()
  for i, segment in direction.segments {
    at = direction.pieces[i].from
    distance = (i128(at) - taken.at).abs()
    if not direction.has_step(i) or segment.shift.sign() != taken.shift.sign() { continue }
    may_have_moved = i128(settled) - taken.at <= options.window
      and not direction.is_clear(i)
      and 2 * (i128(segment.shift) - taken.shift).abs() < i128(taken.shift).abs()
    if distance < least and (distance <= options.window or may_have_moved) {
      (nearest, least) = (at, distance)
    }
  }

  max(nearest else 0, max(taken.at, 0))
}

// Returns the point at which the layout next begins a segment, or else the end.
pub fn Track.next_border(self) -> Size {
  if @now.at == @direction.points.size { return @now.at }
  end_of(@direction.pieces, @direction.piece_at(@now.at), @direction.points.size)
}

// Returns the layout's segment for the next point.
fn Track.proposed(self) -> Segment? {
  if @now.at < @direction.points.size {
    @direction.segments[@direction.piece_at(@now.at)]
  } else {
    none
  }
}

// Takes the layout's floor for the next point, and any new step to it.
pub fn Track.adopt(edit self) {
  segment = @proposed() else return
  piece = @direction.pieces[@direction.piece_at(@now.at)]
  @now.floor = segment.floor
  if piece.from == @now.at > @done_to and segment.cause is :route_change | :clock_jump {
    @take(segment.shift, Step { cause: segment.cause, timed_by: piece.timed_by })
  }
}

// Returns whether a step at this place is still to be taken.
pub fn Track.is_before(self, place: Place) -> Bool {
  @done_to < place.at < @direction.points.size and @now.at - place.at < step_sides
}

// Returns the step that was taken at about this place, if the other direction hasn't matched it.
pub fn Track.unmatched(self, place: Place) -> Taken? {
  taken = try @now.taken
  is_here = place.at == @done_to or (i128(place.at) - taken.at).abs() <= @options.window
  if is_here and not taken.is_matched { taken } else { none }
}

pub fn Track.match_step(edit self) {
  if edit @now.taken is some(taken) { taken.is_matched = true }
}

// What the layout shows of a step. `on_floor` counts the points beside it that are on their floors.
pub data Sight { shift: Int, step: Step, on_floor: Size, is_sudden: Bool }

pub fn Track.sight(self, place: Place?) -> Sight? {
  index = try place?.segment
  (before, after) = (@direction.segments[index - 1], @direction.segments[index])
  piece = @direction.pieces[index]
  Sight {
    shift: after.shift,
    step: Step { cause: after.cause, timed_by: piece.timed_by },
    on_floor: @count_on(before.floor, @direction.points_in(index - 1).last_items(@options.window))
      + @count_on(after.floor, @direction.points_in(index).first_items(@options.window)),
    is_sudden: @is_sudden(piece.from, after.shift, before.floor),
  }
}

fn Track.count_on(self, floor: Line, points: [Point]) -> Size {
  points.count(point => @resolution.is_on(floor, point))
}

// Returns whether half of a shift comes within a few points, beside point `at`. The last few may be
// the start of a slew, so there it takes a jump from one point to the next.
fn Track.is_sudden(self, at: Size, shift: i128, floor: Line) -> Bool {
  points = @direction.points
  (early, late) = (max(at - step_sides, 0), min(at + step_sides, points.size))
  jump = if shift > 0 {
    largest_jump(points, early, late, floor)
  } else {
    largest_jump(points, late, early, floor)
  }

  2 * jump >= shift.abs()
    and (points.size - at >= window_parts
      or (any i in max(early, 1)..late {
        4 * (floor.height(points[i]) - floor.height(points[i - 1])) * shift.sign()
          >= 3 * @resolution.step
      }))
}

// Moves the floor by a step at the next point.
pub fn Track.step_by(edit self, shift: i128, step: Step) fails Overflow {
  next = @direction.points.get(@now.at) else return
  last = @direction.points[max(@now.at - 1, 0)]
  senders = i128(next.time) - last.time
  gap = segment.true_gap(senders, senders + shift, step.timed_by, @options.max_round_trip)
  delay = @now.floor.at(last.time) + drift_between(@now.floor.drift, 0, narrow(gap)) + shift
  @now.floor = Line { time: next.time, delay: narrow(delay), drift: @now.floor.drift }
  @take(narrow(shift), step)
}

// Notes a step at the next point, to which the floor has been moved.
fn Track.take(edit self, shift: Int, step: Step) {
  @now.taken = Taken {
    at: @now.at,
    shift,
    is_certain: step.cause is :clock_jump,
    is_matched: false,
  }

  (@done_to, @has_news) = (@now.at, true)
  @stretches.push(Stretch { from: @now.at, floor: @now.floor, step })
}

// Has the next batch take the floor up from about point `at`, but not after point `to`.
pub fn Track.keep(edit self, at: Int, to: Size) {
  @kept = Footing { ..@now, at: at.clamp(@now.at, to) }
  @has_news = false
}

// Passes the points up to `to`.
pub fn Track.pass(edit self, to: Size) {
  @stretches.push(Stretch { from: @now.at, floor: @now.floor })
  @now.at = to
}

// Returns its course through the batch that followed the past.
pub fn Track.course(self, past: Past) -> Course {
  Course {
    stretches: @stretches.map(each => Stretch {
      ..each,
      from: max(each.from - past.points.size, 0),
    }),
    listed: past.listed(),
    resolution: @resolution,
  }
}

// Returns what to keep for the next batch, once this one's segments are listed.
pub fn Track.past(self, before: Past, segments: [Segment]) -> Past {
  points = history.latest(@direction.points, @options)
  dropped = @direction.points.size - points.size
  var footing = Footing { ..@kept, at: max(@kept.at - dropped, 0) }
  if edit footing.taken is some(taken) { taken.at = taken.at.saturating_sub(dropped) }
  if segments.last() is some(last) { return Past { points, footing, floor: last.floor } }
  step = @stretches.filter_map(each => each.step).last()
  Past { ..before, points, footing, unlisted: step.map(each => Step { ..each, crossing: none }) }
}
