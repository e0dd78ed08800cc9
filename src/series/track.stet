// Follows one direction's floor through a batch, and the points that were kept from before it.

import ../direction { Direction }
import ../line { Line, Overflow, Point, drift_between, narrow }
import ../options { Options }
import ../plateau { Resolution }
import ../segment { Segment }
import ./course { Course, Step, Stretch }
import ./history { Baseline, Footing, Meeting, Past, Taken }
import ./lapse { Lapse }
import ./lead
import ./proposals { Proposals }
import ./rises { Rises }

pub type Track {
  pub readonly direction: read Direction,
  pub readonly resolution: Resolution,
  pub readonly options: Options,
  pub readonly proposals: Proposals,

  // How far it has been followed, and where the next batch is to take it up.
  pub now: Footing,
  kept: Footing,
  pub readonly stretches: List<Stretch>,

  // A rise is looked for here, as well as at the start of each of the layout's segments.
  due_at: Size,

  // Where the layout has the step that the history ended with, until another is taken.
  found_again: Size,

  // A step has been taken or settled, or the floor has become known, since `kept` was set.
  pub has_news: Bool = false,

  // Too few points have come since an outage to be sure of the floor, so `kept` stays before it.
  is_held: Bool = false,
} where now.at <= direction.points.size
  claim @kept.at <= @direction.points.size
  claim @proposals.direction == @direction

pub spec fn Track.faces(self, other: Track) -> Bool { @direction.faces(other.direction) }

// It's at the same point of the same direction.
pub spec fn Track.stands_as(self, before: Track) -> Bool {
  @direction == before.direction and @now.at == before.now.at
}

pub fn Track.new(
  direction: Direction,
  has_raised_end: Bool,
  past: Past,
  resolution: Resolution,
  options: Options,
) -> Track fails Overflow {
  from direction
  require not has_raised_end or direction.segments.size > 1
  claim if succeeds { result.direction == direction }

  proposals = Proposals(direction, has_raised_end, resolution, options)
  footing = Footing { ..past.footing, at: min(past.footing.at, direction.points.size) }
  Track {
    direction,
    resolution,
    options,
    now: footing,
    kept: footing,
    stretches: [Stretch { from: 0, floor: past.footing.floor, step: past.unlisted }],
    due_at: past.footing.at,
    found_again: proposals.find_again(past.footing, options),
    proposals,
  }
}

// Returns how far steps have been taken. Any that the layout has up to this point is the last one
// found again, or was settled with it at the end of an outage.
pub fn Track.done_to(self) -> Int {
  max(max(@now.taken?.at else 0, @found_again), @now.rejoined_to)
}

// Returns the point at which the layout next begins a segment, or else the end.
pub fn Track.next_border(self) -> Size {
  claim @now.at <= result <= @direction.points.size
  claim if @now.at < @direction.points.size { @now.at < result }

  @proposals.border_after(@now.at)
}

// Returns the points from the next one to the end of the layout's segment.
pub fn Track.rest(self) -> [Point] { @direction.points[@now.at..@next_border()] }

// Returns where to start if a floor is to be judged by the points from the next one up to `to`.
// They may be under a window if the other direction is probed faster, since only so much of that
// one is kept. Earlier points then make up the number, back to the last border or step.
pub fn Track.window_before(self, to: Size) -> Size {
  require @now.at <= to <= @direction.points.size
  claim result <= @now.at

  index = @proposals.segment(@now.at) else return @now.at
  if to == @now.at { return to }
  min(max(to - @options.window, max(@direction.pieces[index].from, @now.taken?.at else 0)), @now.at)
}

// Returns the layout's floor for the next point. It has none for a direction that has ended.
pub fn Track.proposed(self) -> Line {
  index = @proposals.segment(@now.at) else return @now.floor
  if @now.is_known { @proposals.lines[index] } else { @direction.segments[index].floor }
}

// Returns whether a rise is to be looked for from the next point on.
pub fn Track.is_due(self) -> Bool {
  @now.at == @due_at < @direction.points.size or @proposals.segment_from(@now.at) is not none
}

pub fn Track.look_again_at(edit self, at: Size) { @due_at = at }

// Returns the furthest that a stretch from the next point can go.
pub fn Track.next_stop(self) -> Size {
  if @now.at < @due_at { min(@due_at, @next_border()) } else { @next_border() }
}

// Gives it this floor from the next point on, or else the layout's if its own isn't known.
pub fn Track.set_floor(edit self, floor: Line) {
  // A slew's corners can leave a floor a little low.
  if @now.is_known and not floor.bends_gently_from(@now.floor) {
    @now.rises.add(F64(@resolution.step), F64(@resolution.step), false, @resolution)
  }

  @now.floor = if @now.is_known { floor } else { @proposed() }
  if not @now.is_known or floor.bends_gently_from(Line { ..floor, drift: @now.usual_drift }) {
    @now.usual_drift = @now.floor.drift
  }
}

// A forced floor is only a bound, until the other direction's shows in the points up to `to`.
pub fn Track.set_bound(edit self, is_forced: Bool, other: Track, to: Size) {
  require other.now.at <= to <= other.direction.points.size

  points = other.direction.points[other.now.at..to]
  @now.is_bound = is_forced
    or (@now.is_bound
      and (points.is_empty() or not lead.shows(other.now.floor, points, @resolution)))
}

// A floor becomes known once it has a window of points, and drifts as the other direction's says.
// With no floor to compare it with, it has to show by itself.
pub fn Track.learn(edit self, to: Size, opposite: Line?) {
  require @now.at <= to <= @direction.points.size

  points = @direction.points[@window_before(to)..to]
  if @now.is_known or points.size < @options.window { return }
  @now.is_known = if opposite is some(other) {
    (first, last) = (points[0].time, points[points.size - 1].time)
    (drift_between(@now.floor.drift, first, last) + drift_between(other.drift, first, last)).abs()
      <= @resolution.steadiness
  } else {
    lead.shows(@now.floor, points, @resolution)
  }

  @has_news = @has_news or @now.is_known
}

// Begins a stretch at the next point, where a step has moved the floor. `step` is what to list.
pub fn Track.note_step(edit self, taken: Taken, step: Step?) {
  claim @stands_as(old self) and @now.taken == taken

  (@now.taken, @now.owed, @found_again, @has_news) = (taken, none, 0, true)
  @stretches.push(Stretch { from: @now.at, floor: @now.floor, step })
}

// Has the floor move at this stretch without a step.
pub fn Track.unlist(edit self, stretch: Size) {
  if stretch < @stretches.size { @stretches[stretch].step = none }
}

pub fn Track.meet(edit self, meeting: Meeting) { @now.met = meeting }

// Gives it this floor at the end of an outage, which settles every step so far. The layout may
// place those a little later.
pub fn Track.rejoin(edit self, floor: Line, step: Step?, is_rough: Bool, is_final: Bool)
    fails Overflow {
  claim @stands_as(old self)

  next = @direction.points.get(@now.at) else return
  (shift, height) =
    (narrow(floor.at(next.time) - @now.floor.at(next.time)), F64(floor.height(next)))
  @now = Footing {
    ..@now,
    floor,
    rises: Rises { earlier: height, last: height },
    rejoined_to: @now.at + min(@options.window, @direction.points.size) / 4,
  }

  @is_held = not is_final
  @note_step(
    Taken { at: @now.at, shift, is_certain: true, is_matched: true, is_partial: is_rough },
    step,
  )
}

// Returns the point by which the floor will have lapsed, if that's before point `to`.
pub fn Track.lapse_before(self, to: Size) -> Size? {
  require @now.at <= to <= @direction.points.size
  claim if result is some(at) { @now.at < at < to }

  if to == @now.at { return none }
  var ahead = @now.lapse
  at = ahead.pass(@direction.points, @now.at, to, @now.floor, @resolution, @options)
  if at < to { at } else { none }
}

// If the floor has lapsed, this raises it to the level that held. That's no step.
pub fn Track.renew(edit self) fails Overflow {
  claim @stands_as(old self)

  rise = @now.lapse.rise() else return
  @now.floor = @now.floor.raised(rise)
  (@now.lapse, @now.rises, @has_news) = (Lapse {}, Rises {}, true)
}

// Has the next batch take the floor up from about point `at`, but not after point `to`.
pub fn Track.keep(edit self, at: Size, to: Size, may_sink: Bool) fails Overflow {
  require @now.at <= to <= @direction.points.size

  if @is_held { return }
  @kept = @passed(at.clamp(@now.at, to), may_sink)
  @has_news = false
}

// Passes the points up to `to`.
pub fn Track.pass(edit self, to: Size, may_sink: Bool) fails Overflow {
  require @now.at <= to <= @direction.points.size
  claim @direction == old @direction
  claim if succeeds { @now.at == to }

  from = @now.at
  @now = @passed(to, may_sink)
  @stretches.push(Stretch { from, floor: @now.floor })
}

// Returns the footing at point `to`. Lower points on the way may bring the floor down. A segment
// that's listed passes beneath them either way.
fn Track.passed(self, to: Size, may_sink: Bool) -> Footing fails Overflow {
  require @now.at <= to <= @direction.points.size
  claim if succeeds { result.at == to }

  points = @direction.points[@now.at..to]
  if points.is_empty() { return @now }
  floor = @now.floor.raised(min(@now.floor.clearance(points), 0))
  var footing = Footing {
    ..@now,
    at: to,
    owed: none,
    floor: if may_sink { floor } else { @now.floor },
  }

  footing.rises.pass(@direction.points, @now.at, to, floor, @resolution)
  _ = footing.lapse.pass(@direction.points, @now.at, to, @now.floor, @resolution, @options)
  footing
}

// Returns its course through the batch that followed the past.
pub fn Track.course(self, past: Past) -> Course {
  Course {
    floor: past.footing.floor,
    stretches: @stretches.map(each => Stretch {
      ..each,
      from: max(each.from - past.points.size, 0),
    }),
    listed: past.listed(),
    resolution: @resolution,
  }
}

pub fn Track.past(self, before: Past, segments: [Segment]) -> Past {
  points = history.latest(@direction.points, @options)
  dropped = @direction.points.size - points.size
  var footing = Footing {
    ..@kept,
    at: max(@kept.at - dropped, 0),
    rejoined_to: max(@kept.rejoined_to - dropped, 0),
  }

  if edit footing.taken is some(taken) { taken.at = taken.at.saturating_sub(dropped) }
  listed = segments.map(each => Baseline {
    from: @direction.points.partition_point(point => point.index - before.points.size < each.from),
    floor: each.floor,
  })

  baselines = history.latest_baselines(before.baselines + listed, dropped)
  if segments.last() is some(last) {
    return Past { points, footing, floor: last.floor, baselines }
  }

  step = @stretches.filter_map(each => each.step).last()
  unlisted = step.map(each => Step { ..each, crossing: none })
  Past { ..before, points, footing, unlisted, baselines }
}
