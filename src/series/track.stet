// Follows one direction's floor through a batch, and the points that were kept from before it.

import ../direction { Direction }
import ../line { Line, Overflow, Point, Wide, drift_between, narrow }
import ../options { Options, window_parts }
import ../piece { Timer }
import ../plateau { Resolution, step_sides }
import ../queues { largest_jump }
import ../segment { Segment }
import ./course { Course, Step, Stretch }
import ./history { Baseline, Footing, Meeting, Past, Taken }
import ./lapse { Lapse }
import ./lead
import ./proposals { Proposals }
import ./rises { Rises }

pub type Track {
  pub readonly direction: read Direction,
  pub readonly resolution: Resolution,
  pub readonly options: Options,
  pub readonly proposals: Proposals,

  // How far it has been followed, and where the next batch is to take it up.
  pub readonly now: Footing,
  kept: Footing,
  pub readonly stretches: List<Stretch>,

  // A rise is looked for here, as well as at the start of each of the layout's segments.
  due_at: Size,

  // Where the layout has the step that the history ended with, until another is taken.
  found_again: Size,

  // A step has been taken or settled, or the floor has become known, since `kept` was set.
  pub readonly has_news: Bool = false,

  // Too few points have come since an outage to be sure of the floor, so `kept` stays before it.
  is_held: Bool = false,
}
  claim @now.at <= @direction.points.size and @kept.at <= @direction.points.size
  claim @proposals.direction == @direction

pub spec fn Track.faces(self, other: Track) -> Bool { @direction.faces(other.direction) }

// It's at the same point of the same direction.
pub spec fn Track.stands_as(self, before: Track) -> Bool {
  @direction == before.direction and @now.at == before.now.at
}

pub fn Track.new(
  direction: Direction,
  has_raised_end: Bool,
  past: Past,
  resolution: Resolution,
  options: Options,
) -> Track fails Overflow {
  from direction
  require not has_raised_end or direction.segments.size > 1
  claim if succeeds { result.direction == direction }

  proposals = Proposals(direction, has_raised_end, resolution, options)
  footing = Footing { ..past.footing, at: min(past.footing.at, direction.points.size) }
  Track {
    direction,
    resolution,
    options,
    now: footing,
    kept: footing,
    stretches: [Stretch { from: 0, floor: past.footing.floor, step: past.unlisted }],
    due_at: past.footing.at,
    found_again: proposals.find_again(past.footing, options),
    proposals,
  }
}

// Returns how far steps have been taken. Any that the layout has up to this point is the last one
// found again, or was settled with it at the end of an outage.
fn Track.done_to(self) -> Int {
  max(max(@now.taken?.at else 0, @found_again), @now.rejoined_to)
}

// Returns the point at which the layout next begins a segment, or else the end.
pub fn Track.next_border(self) -> Size {
  claim @now.at <= result <= @direction.points.size
  claim if @now.at < @direction.points.size { @now.at < result }

  @proposals.border_after(@now.at)
}

// Returns the points from the next one to the end of the layout's segment.
pub fn Track.rest(self) -> [Point] { @direction.points[@now.at..@next_border()] }

// Returns where to start if a floor is to be judged by the points from the next one up to `to`.
// They may be under a window if the other direction is probed faster, since only so much of that
// one is kept. Earlier points then make up the number, back to the last border or step.
pub fn Track.window_before(self, to: Size) -> Size {
  require @now.at <= to <= @direction.points.size
  claim result <= @now.at

  index = @proposals.segment(@now.at) else return @now.at
  if to == @now.at { return to }
  min(max(to - @options.window, max(@direction.pieces[index].from, @now.taken?.at else 0)), @now.at)
}

// Returns the layout's floor for the next point. It has none for a direction that has ended.
pub fn Track.proposed(self) -> Line {
  index = @proposals.segment(@now.at) else return @now.floor
  if @now.is_known { @proposals.lines[index] } else { @direction.segments[index].floor }
}

// Returns the index of a segment that begins at the next point, unless its step has been taken.
pub fn Track.border(self) -> Size? {
  index = try @proposals.segment_from(@now.at)
  if index > 0 and @now.at > @done_to() { index } else { none }
}

// Returns whether a rise is to be looked for from the next point on.
pub fn Track.is_due(self) -> Bool {
  @now.at == @due_at < @direction.points.size or @proposals.segment_from(@now.at) is not none
}

pub fn Track.look_again_at(edit self, at: Size) { @due_at = at }

// Returns the furthest that a stretch from the next point can go.
pub fn Track.next_stop(self) -> Size {
  if @now.at < @due_at { min(@due_at, @next_border()) } else { @next_border() }
}

// Gives it this floor from the next point on, or else the layout's if its own isn't known.
pub fn Track.set_floor(edit self, floor: Line) {
  // A slew's corners can leave a floor a little low.
  if @now.is_known and not floor.bends_gently_from(@now.floor) {
    @now.rises.add(F64(@resolution.step), F64(@resolution.step), false, @resolution)
  }

  @now.floor = if @now.is_known { floor } else { @proposed() }
  if not @now.is_known or floor.bends_gently_from(Line { ..floor, drift: @now.usual_drift }) {
    @now.usual_drift = @now.floor.drift
  }
}

// A forced floor is only a bound, until the other direction's shows in the points up to `to`.
pub fn Track.set_bound(edit self, is_forced: Bool, other: Track, to: Size) {
  require other.now.at <= to <= other.direction.points.size

  points = other.direction.points[other.now.at..to]
  @now.is_bound = is_forced
    or (@now.is_bound
      and (points.is_empty() or not lead.shows(other.now.floor, points, @resolution)))
}

// A step's size is settled once the floor after it has shown. That may still be a queue's level, so
// a clock's step waits for its other half.
pub fn Track.confirm(edit self, to: Size) {
  require @now.at <= to <= @direction.points.size

  points = @direction.points[@now.at..to]
  if edit @now.taken is some(taken)
      and taken.is_partial
      and (taken.is_matched or not taken.is_certain)
      and @resolution.count_on(@now.floor, points) >= max(@options.window, points.size / 8) {
    (taken.is_partial, @has_news) = (false, true)
  }
}

// A floor becomes known once it has a window of points, and drifts as the other direction's says.
// With no floor to compare it with, it has to show by itself.
pub fn Track.learn(edit self, to: Size, opposite: Line?) {
  require @now.at <= to <= @direction.points.size

  points = @direction.points[@window_before(to)..to]
  if @now.is_known or points.size < @options.window { return }
  @now.is_known = if opposite is some(other) {
    (first, last) = (points[0].time, points[points.size - 1].time)
    (drift_between(@now.floor.drift, first, last) + drift_between(other.drift, first, last)).abs()
      <= @resolution.steadiness
  } else {
    lead.shows(@now.floor, points, @resolution)
  }

  @has_news = @has_news or @now.is_known
}

// Notes that the floor may be higher by this much, under a queue.
pub fn Track.suspect(edit self, rise: F64) {
  if rise > 0.0 { @now.rises.add(rise, rise, true, @resolution) }
}

// We've just taken a step by ourselves. It may be the rest of the other direction's last. If not,
// and it was a clock's, that one's half is still to show.
pub fn Track.tell(edit self, edit other: Track) fails Overflow {
  taken = @now.taken else return
  shift = i128(taken.shift)
  if other.may_be_matched_by(shift) {
    other.complete(-shift)
    other.match_step()
    @match_step()
  } else {
    other.suspect(-F64(shift))
    if taken.is_certain or shift > 0 { other.now.owed = Int.of(-shift) }
  }
}

// Our last step has turned out to be half of a clock's step of this size. If it was a fall out of a
// queue, the floor goes the rest of the way, which isn't listed as another.
pub fn Track.complete(edit self, shift: Wide) fails Overflow {
  edit taken = @now.taken else return
  if taken.is_partial and shift < taken.shift < 0 {
    @now.floor = @now.floor.raised(shift - taken.shift)
    height = @now.rises.last - F64(shift - taken.shift)
    @now.rises = Rises { earlier: height, last: height }
    (taken.is_partial, @has_news) = (false, true)
  }
}

pub fn Track.note_standing(edit self, height: F64) { @now.rises.stood = height }

// Returns whether a step at point `at` is still to be taken.
pub fn Track.is_before(self, at: Size) -> Bool {
  @done_to() < at < @direction.points.size and @now.at - at <= step_sides
}

// Returns the step that was taken at about point `at`, if the other direction hasn't matched it.
pub fn Track.unmatched(self, at: Size) -> Taken? {
  taken = try @now.taken
  is_here = at == @done_to() or (i128(at) - taken.at).abs() <= @options.window
  if is_here and not taken.is_matched { taken } else { none }
}

pub fn Track.has_unmatched_step(self) -> Bool { @now.taken?.is_matched == false }

// Returns whether the other direction's step may be the rest of our last one. That has to be
// recent, or else too large for a route.
pub fn Track.may_be_matched_by(self, shift: Wide) -> Bool {
  taken = @now.taken else return false
  if taken.is_matched or shift.sign() != -taken.shift.sign() { return false }
  if (i128(@now.at) - taken.at) / 2 <= @options.window and taken.is_partial { return true }
  (taken.is_certain or shift.abs() > @options.max_round_trip)
    and 2 * (shift + taken.shift).abs() < shift.abs()
}

pub fn Track.match_step(edit self) {
  if edit @now.taken is some(taken) { taken.is_matched = true }
}

// Returns whether half of a shift comes within a few points, beside point `at`. The last few may be
// the start of a slew, so there it takes a jump from one point to the next.
pub fn Track.is_sudden(self, at: Size, shift: Wide, floor: Line) -> Bool {
  require at <= @direction.points.size

  points = @direction.points
  (early, late) = (max(at - step_sides, 0), min(at + step_sides, points.size))
  jump = if shift > 0 {
    largest_jump(points, early, late, floor)
  } else {
    largest_jump(points, late, early, floor)
  }

  2 * jump >= shift.abs()
    and (points.size - at >= window_parts
      or (any i in max(early, 1)..late {
        4 * (floor.height(points[i]) - floor.height(points[i - 1])) * shift.sign()
          >= 3 * @resolution.step
      }))
}

// Returns the size of a step that raises the floor's line by this much at the next point. They
// differ if the sender's clock jumped, since the line drifts through that time too.
pub fn Track.jump_of(self, rise: Wide, step: Step) -> Int fails Overflow {
  next = @direction.points.get(@now.at) else return narrow(rise)
  last = @direction.points[max(@now.at - 1, 0)]
  after = Line {
    time: next.time,
    delay: narrow(@now.floor.at(next.time) + rise),
    drift: @now.floor.drift,
  }

  segment.jump(@now.floor, last.time, after, after.drift, step.timed_by, @options.max_round_trip)
}

// Moves the floor to a level, by a step at the next point.
pub fn Track.move_by(edit self, shift: Wide, step: Step, is_partial: Bool) fails Overflow {
  next = @direction.points.get(@now.at) else return
  jump = @jump_of(shift, step)
  @now.floor = @now.floor.raised(shift)
  height = F64(@now.floor.height(next))
  @now.rises = Rises { earlier: height, last: height }
  @take(jump, step, is_partial)
}

// Returns the floor that a step at the next point would leave.
pub fn Track.after_step(self, shift: Wide, timed_by: Timer) -> Line fails Overflow {
  next = @direction.points.get(@now.at) else return @now.floor
  last = @direction.points[max(@now.at - 1, 0)]
  senders = i128(next.time) - last.time
  gap = segment.true_gap(senders, senders + shift, timed_by, @options.max_round_trip)
  delay = @now.floor.at(last.time) + drift_between(@now.floor.drift, 0, narrow(gap)) + shift
  Line { time: next.time, delay: narrow(delay), drift: @now.floor.drift }
}

// Moves the floor by a step at point `at`, or at the next if that one has been passed.
pub fn Track.step_by(edit self, at: Size, shift: Wide, step: Step, is_partial: Bool)
    fails Overflow {
  require at <= @direction.points.size
  claim @direction == old @direction

  if at > @now.at { @pass(at, may_sink: false) }
  @now.floor = @after_step(shift, step.timed_by)
  @take(narrow(shift), step, is_partial)
}

// Notes a step at the next point, to which the floor has been moved.
fn Track.take(edit self, shift: Int, step: Step, is_partial: Bool) {
  @now.taken = Taken {
    at: @now.at,
    shift,
    is_certain: step.cause is :clock_jump,
    is_matched: false,
    is_partial,
  }

  // The floor is out by this much if the wrong clock was taken for the one that jumped.
  doubt = F64(drift_between(@now.floor.drift, 0, shift).abs())
  if doubt > F64(@resolution.step) { @now.rises.add(doubt, doubt, false, @resolution) }
  (@found_again, @has_news, @now.owed) = (0, true, none)
  if edit @now.met is some(met) {
    met.shifted = met.shifted.saturating_add(shift)
    met.has_jumped = met.has_jumped or step.cause is :clock_jump
  }

  @stretches.push(Stretch { from: @now.at, floor: @now.floor, step })
}

// Has the floor move at this stretch without a step.
pub fn Track.unlist(edit self, stretch: Size) {
  if stretch < @stretches.size { @stretches[stretch].step = none }
}

pub fn Track.meet(edit self, meeting: Meeting) { @now.met = meeting }

// Gives it this floor at the end of an outage, which settles every step so far. The layout may
// place those a little later.
pub fn Track.rejoin(edit self, floor: Line, step: Step?, is_rough: Bool, is_final: Bool)
    fails Overflow {
  claim @stands_as(old self)

  next = @direction.points.get(@now.at) else return
  (shift, height) =
    (narrow(floor.at(next.time) - @now.floor.at(next.time)), F64(floor.height(next)))
  @now = Footing {
    ..@now,
    floor,
    taken: Taken { at: @now.at, shift, is_certain: true, is_matched: true, is_partial: is_rough },
    rises: Rises { earlier: height, last: height },
    owed: none,
    rejoined_to: @now.at + min(@options.window, @direction.points.size) / 4,
  }

  (@found_again, @has_news, @is_held) = (0, true, not is_final)
  @stretches.push(Stretch { from: @now.at, floor, step })
}

// Returns the point by which the floor will have lapsed, if that's before point `to`.
pub fn Track.lapse_before(self, to: Size) -> Size? {
  require @now.at <= to <= @direction.points.size
  claim if result is some(at) { @now.at < at < to }

  if to == @now.at { return none }
  var ahead = @now.lapse
  at = ahead.pass(@direction.points, @now.at, to, @now.floor, @resolution, @options)
  if at < to { at } else { none }
}

// If the floor has lapsed, this raises it to the level that held. That's no step.
pub fn Track.renew(edit self) fails Overflow {
  claim @stands_as(old self)

  rise = @now.lapse.rise() else return
  @now.floor = @now.floor.raised(rise)
  (@now.lapse, @now.rises, @has_news) = (Lapse {}, Rises {}, true)
}

// Has the next batch take the floor up from about point `at`, but not after point `to`.
pub fn Track.keep(edit self, at: Size, to: Size, may_sink: Bool) fails Overflow {
  require @now.at <= to <= @direction.points.size

  if @is_held { return }
  @kept = @passed(at.clamp(@now.at, to), may_sink)
  @has_news = false
}

// Passes the points up to `to`.
pub fn Track.pass(edit self, to: Size, may_sink: Bool) fails Overflow {
  require @now.at <= to <= @direction.points.size
  claim @direction == old @direction
  claim if succeeds { @now.at == to }

  from = @now.at
  @now = @passed(to, may_sink)
  @stretches.push(Stretch { from, floor: @now.floor })
}

// Returns the footing at point `to`. Lower points on the way may bring the floor down. A segment
// that's listed passes beneath them either way.
fn Track.passed(self, to: Size, may_sink: Bool) -> Footing fails Overflow {
  require @now.at <= to <= @direction.points.size
  claim if succeeds { result.at == to }

  points = @direction.points[@now.at..to]
  if points.is_empty() { return @now }
  floor = @now.floor.raised(min(@now.floor.clearance(points), 0))
  var footing = Footing {
    ..@now,
    at: to,
    owed: none,
    floor: if may_sink { floor } else { @now.floor },
  }

  footing.rises.pass(@direction.points, @now.at, to, floor, @resolution)
  _ = footing.lapse.pass(@direction.points, @now.at, to, @now.floor, @resolution, @options)
  footing
}

// Returns its course through the batch that followed the past.
pub fn Track.course(self, past: Past) -> Course {
  Course {
    floor: past.footing.floor,
    stretches: @stretches.map(each => Stretch {
      ..each,
      from: max(each.from - past.points.size, 0),
    }),
    listed: past.listed(),
    resolution: @resolution,
  }
}

pub fn Track.past(self, before: Past, segments: [Segment]) -> Past {
  points = history.latest(@direction.points, @options)
  dropped = @direction.points.size - points.size
  var footing = Footing {
    ..@kept,
    at: max(@kept.at - dropped, 0),
    rejoined_to: max(@kept.rejoined_to - dropped, 0),
  }

  if edit footing.taken is some(taken) { taken.at = taken.at.saturating_sub(dropped) }
  listed = segments.map(each => Baseline {
    from: @direction.points.partition_point(point => point.index - before.points.size < each.from),
    floor: each.floor,
  })

  baselines = history.latest_baselines(before.baselines + listed, dropped)
  if segments.last() is some(last) {
    return Past { points, footing, floor: last.floor, baselines }
  }

  step = @stretches.filter_map(each => each.step).last()
  unlisted = step.map(each => Step { ..each, crossing: none })
  Past { ..before, points, footing, unlisted, baselines }
}
