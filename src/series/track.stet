// One direction as it's followed through a batch, and the points that were kept from before it.
//
// A track only moves along its points. Its floor is changed by floors.stet, steps.stet,
// matches.stet and outages.stet, and handover.stet makes a history of it.

import ../direction { Direction }
import ../line { Line, Overflow, Point }
import ../options { Options }
import ../plateau { Resolution }
import ./course { Course, Step, Stretch }
import ./history { Footing, Past, Taken }
import ./proposals { Proposals }

// The footing from which the next batch is to take a track up.
pub data Bookmark {
  footing: Footing,

  // It's brought up to this point, and only goes further if there's news.
  goal: Size,

  // A step has been taken or settled, or the floor has become known, since it was last moved.
  has_news: Bool = false,

  // Too few points have come since an outage to be sure of the floor, so it stays before that.
  is_held: Bool = false,
}

pub type Track {
  pub readonly direction: read Direction,
  pub readonly resolution: Resolution,
  pub readonly options: Options,
  pub readonly proposals: Proposals,

  // How far it has been followed, and the floors on the way.
  pub now: Footing,
  pub readonly stretches: List<Stretch>,
  pub bookmark: Bookmark,

  // A rise is looked for here, as well as at the start of each of the layout's segments.
  due_at: Size,

  // Where the layout has the step that the history ended with, until another is taken.
  found_again: Size,
} where now.at <= direction.points.size and bookmark.footing.at <= direction.points.size
  claim @proposals.direction == @direction

pub spec fn Track.faces(self, other: Track) -> Bool { @direction.faces(other.direction) }

// It's at the same point of the same direction.
pub spec fn Track.stands_as(self, before: Track) -> Bool {
  @direction == before.direction and @now.at == before.now.at
}

pub fn Track.new(
  direction: Direction,
  has_raised_end: Bool,
  past: Past,
  bookmark_goal: Size,
  resolution: Resolution,
  options: Options,
) -> Track fails Overflow {
  from direction
  require not has_raised_end or direction.segments.size > 1
  claim if succeeds { result.direction == direction }

  proposals = Proposals(direction, has_raised_end, resolution, options)
  footing = Footing { ..past.footing, at: min(past.footing.at, direction.points.size) }
  Track {
    direction,
    resolution,
    options,
    now: footing,
    bookmark: Bookmark { footing, goal: bookmark_goal },
    stretches: [Stretch { from: 0, floor: past.footing.floor, step: past.unlisted }],
    due_at: past.footing.at,
    found_again: proposals.find_again(past.footing, options),
    proposals,
  }
}

// Returns how far steps have been taken. Any that the layout has up to this point is the last one
// found again, or was settled with it at the end of an outage.
pub fn Track.done_to(self) -> Int {
  max(max(@now.taken?.at else 0, @found_again), @now.rejoined_to)
}

// Returns the point at which the layout next begins a segment, or else the end.
pub fn Track.next_border(self) -> Size {
  claim @now.at <= result <= @direction.points.size
  claim if @now.at < @direction.points.size { @now.at < result }

  @proposals.border_after(@now.at)
}

// Returns the points from the next one to the end of the layout's segment.
pub fn Track.rest(self) -> [Point] { @direction.points[@now.at..@next_border()] }

// Returns where to start if a floor is to be judged by the points from the next one up to `to`.
// They may be under a window if the other direction is probed faster, since only so much of that
// one is kept. Earlier points then make up the number, back to the last border or step.
pub fn Track.window_before(self, to: Size) -> Size {
  require @now.at <= to <= @direction.points.size
  claim result <= @now.at

  index = @proposals.segment(@now.at) else return @now.at
  if to == @now.at { return to }
  min(max(to - @options.window, max(@direction.pieces[index].from, @now.taken?.at else 0)), @now.at)
}

// Returns the layout's floor for the next point. It has none for a direction that has ended.
pub fn Track.proposed(self) -> Line {
  index = @proposals.segment(@now.at) else return @now.floor
  if @now.is_known { @proposals.lines[index] } else { @direction.segments[index].floor }
}

// Returns whether a rise is to be looked for from the next point on.
pub fn Track.is_due(self) -> Bool {
  @now.at == @due_at < @direction.points.size or @proposals.segment_from(@now.at) is not none
}

pub fn Track.look_again_at(edit self, at: Size) { @due_at = at }

// Returns the furthest that a stretch from the next point can go.
pub fn Track.next_stop(self) -> Size {
  if @now.at < @due_at { min(@due_at, @next_border()) } else { @next_border() }
}

// Begins a stretch at the next point, where a step has moved the floor. `step` is what to list.
pub fn Track.note_step(edit self, taken: Taken, step: Step?) {
  claim @stands_as(old self) and @now.taken == taken

  (@now.taken, @now.owed, @found_again, @bookmark.has_news) = (taken, none, 0, true)
  @stretches.push(Stretch { from: @now.at, floor: @now.floor, step })
}

// Has the floor move at this stretch without a step.
pub fn Track.unlist(edit self, stretch: Size) {
  if stretch < @stretches.size { @stretches[stretch].step = none }
}

// Passes the points up to `to`.
pub fn Track.pass(edit self, to: Size, may_sink: Bool) fails Overflow {
  require @now.at <= to <= @direction.points.size
  claim @direction == old @direction
  claim if succeeds { @now.at == to }

  from = @now.at
  @now = @footing_at(to, may_sink)
  @stretches.push(Stretch { from, floor: @now.floor })
}

// Returns the footing at point `to`. Lower points on the way may bring the floor down. A segment
// that's listed passes beneath them either way.
pub fn Track.footing_at(self, to: Size, may_sink: Bool) -> Footing fails Overflow {
  require @now.at <= to <= @direction.points.size
  claim if succeeds { result.at == to }

  points = @direction.points[@now.at..to]
  if points.is_empty() { return @now }
  floor = @now.floor.raised(min(@now.floor.clearance(points), 0))
  var footing = Footing {
    ..@now,
    at: to,
    owed: none,
    floor: if may_sink { floor } else { @now.floor },
  }

  footing.rises.pass(@direction.points, @now.at, to, floor, @resolution)
  _ = footing.lapse.pass(@direction.points, @now.at, to, @now.floor, @resolution, @options)
  footing
}

// Returns its course through the batch that followed the past.
pub fn Track.course(self, past: Past) -> Course {
  Course {
    floor: past.footing.floor,
    stretches: @stretches.map(each => Stretch {
      ..each,
      from: max(each.from - past.points.size, 0),
    }),
    listed: past.listed(),
    resolution: @resolution,
  }
}
