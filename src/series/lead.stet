// Decides how two known floors go on through a stretch that has no steps.
//
// Only the clocks move a floor there, and they take from one what they add to the other. So a
// direction that shows its floor *leads*, and the other's floor mirrors it. If neither does, both
// go on as they were.

import ../line {
  Drift, DriftLimit, Line, Overflow, Point, drift_between, gentle_change, narrow, ppm, unit_drift,
}
import ../options { Options }
import ../plateau { Resolution, convincing_windows }

// A line shows as a floor if one point in this many is on it.
const points_per_sight = 8

// A queue's lowest points are compared in this many parts.
const echo_parts = 4

// One direction's points in the stretch, the floor that was carried to them, and the one that the
// layout proposes.
pub data View {
  points: [Point],
  floor: Line,
  proposed: Line,

  // Earlier points left the floor along the proposed one, which may be well above it by now.
  has_bent: Bool,
  resolution: Resolution,

  limit: DriftLimit,
  usual_drift: Drift,

  // Its last step is unmatched, and is longer than any round trip.
  has_leapt: Bool,

  // The other direction has no floor to go back to.
  is_alone: Bool,

  // The stretch may be brief. These go on toward the end of the proposed floor, in both directions.
  ahead: [Point],
  opposite: [Point],
}

// Each direction's floor. They're led if a floor that shows says what the clocks did.
// A floor is forced if it moved by more than a gentle change, with nothing as sure from the other.
pub data Choice { floors: (Line, Line), is_led: Bool, are_forced: (Bool, Bool) = (false, false) }

pub fn choose(ours: View, theirs: View, options: Options) -> Choice fails Overflow {
  (our_bid, their_bid) = (ours.bid(theirs, options), theirs.bid(ours, options))
  best = min(Int(our_bid.grounds), Int(their_bid.grounds))
  if best > Int(Grounds.gentle) and are_quiet(ours, theirs) {
    return Choice { floors: (ours.proposed, theirs.proposed), is_led: true }
  }

  is_led = best <= Int(Grounds.steep)
  if (Int(our_bid.grounds), our_bid.doubt) <= (Int(their_bid.grounds), their_bid.doubt) {
    floors = (our_bid.floor, theirs.following(ours, our_bid.floor, options))
    Choice { floors, is_led, are_forced: (our_bid.is_forced(ours), false) }
  } else {
    floors = (ours.following(theirs, their_bid.floor, options), their_bid.floor)
    Choice { floors, is_led, are_forced: (false, their_bid.is_forced(theirs)) }
  }
}

// The grounds for leading, from the best down.
type Grounds = gentle_to_the_end | gentle | steep | pushed | unmoved

// The floor that a direction would lead with. Of two with the same grounds, the less doubtful
// leads.
data Bid { floor: Line, grounds: Grounds, doubt: i128 = 0 }

fn Bid.is_forced(self, view: View) -> Bool {
  @grounds is :steep or (@grounds is :pushed and @doubt < -view.resolution.steadiness)
}

fn View.bid(self, other: View, options: Options) -> Bid fails Overflow {
  if @points.is_empty() { return Bid { floor: @floor, grounds: :unmoved, doubt: 1 } }
  (start, end) = @gaps(@floor)
  is_shown = @shows(@points)
  if is_shown and (start.abs() <= @resolution.step or @has_bent) and @leaves_room(other, @floor) {
    (doubt, echo) = (start.abs() + end.abs(), @echo(other))
    is_usual = @proposed.bends_gently_from(@floor)
      or @proposed.bends_gently_from(Line { ..@floor, drift: @usual_drift })
    if is_usual and echo is not :denied {
      lately = @points.last_items(2 * min(options.window, @points.size))
      return Bid {
        floor: @proposed,
        grounds: if @shows(lately) { :gentle_to_the_end } else { :gentle },
        doubt,
      }
    }

    if echo is :confirmed and @ahead.size / convincing_windows >= options.window {
      return Bid { floor: @proposed, grounds: :steep, doubt }
    }
  }

  // Queueing can't put a point under its floor, so the clocks have moved.
  least = @floor.clearance(@points)
  if least >= 0 { return Bid { floor: @floor, grounds: :unmoved } }
  lowered = @floor.raised(least)
  is_trusted = least < -@resolution.band()
    and i128(@proposed.drift) - @floor.drift <= gentle_change
    and (is_shown
      or (not other.points.is_empty() and @proposed.bends_gently_from(opposite(other.proposed))))
    and @leaves_room(other, lowered)
  floor = if is_trusted { @proposed } else { lowered }
  Bid { floor, grounds: :pushed, doubt: least }
}

// Returns whether our proposed floor would leave the other's under its points, as well as another
// would. If not, it's likelier tilted by congestion.
fn View.leaves_room(self, other: View, instead: Line) -> Bool fails Overflow {
  if other.points.is_empty() or @proposed == instead { return true }
  room = min(other.mirrored(self, instead).clearance(other.points), 0)
  other.mirrored(self, @proposed).clearance(other.points) >= room - @resolution.band()
}

type Echo = confirmed | denied | unclear

// Returns what the other direction's lowest points show of a rise in our floor. If it's a clock's,
// they fall as much. With no floor to tell by, it's taken for drift, as in a batch by itself.
fn View.echo(self, other: View) -> Echo {
  if @is_alone { return :confirmed }
  [first, .., last] = @ahead else return :unclear
  rise = drift_between(@proposed.drift, first.time, last.time)
    - drift_between(@floor.drift, first.time, last.time)
  if @opposite.size < echo_parts or rise <= 0 { return :unclear }
  mirrored = Line { ..other.floor, drift: -@proposed.drift }
  if 8 * spread(other.floor, @opposite) < rise { return :denied }
  if 8 * spread(mirrored, @opposite) < rise { :confirmed } else { :unclear }
}

// Returns how far the lowest points in each part are from keeping to one level above a line. The
// first part is left out, since a queue may be filling there.
fn spread(line: Line, points: [Point]) -> i128 {
  require points.size >= echo_parts

  size = points.size / echo_parts
  var least = line.clearance(points[points.size - size..]), most = least
  for i in 1..echo_parts - 1 {
    low = line.clearance(points[i * size..(i + 1) * size])
    (least, most) = (min(least, low), max(most, low))
  }

  most - least
}

// Returns whether both directions show floors that make the round trip which was carried, so that
// neither is a queue.
fn are_quiet(ours: View, theirs: View) -> Bool fails Overflow {
  if ours.points.is_empty() or theirs.points.is_empty() { return false }
  (start, end) = theirs.gaps(theirs.mirrored(ours, ours.proposed))
  (our_drift, their_drift) = (i128(ours.proposed.drift), i128(theirs.proposed.drift))
  max(start.abs(), end.abs()) <= theirs.resolution.step
    and (our_drift + their_drift).abs()
      <= max(gentle_change, (our_drift - ours.floor.drift).abs() / 2)
    and ours.shows(ours.points)
    and theirs.shows(theirs.points)
}

// Returns our floor, if the leader's moves to this line. We keep our own if it's level with the
// mirrored one and hardly higher, or else small errors would add up as queueing.
fn View.following(self, leader: View, line: Line, options: Options) -> Line fails Overflow {
  // Our floor can't be timed by a clock that has been set far from it since our last point.
  if @points.is_empty() and leader.has_leapt { return @floor }
  floor = @mirrored(leader, line)
  if @points.is_empty() { return floor }

  slack = ppm / 10 + 2 * square(floor.drift)
  is_level = (i128(@proposed.drift) - floor.drift).abs() <= slack
    and @points.size >= options.window
    and @gaps(floor).0.abs() <= @resolution.band()
    and 2 * @resolution.count_on(@proposed, @points) > @points.size
  if is_level { @proposed } else { floor }
}

fn View.mirrored(self, leader: View, line: Line) -> Line fails Overflow {
  point = leader.points.first() else return @floor

  // Its arrival was timed by the clock that sends ours.
  (time, move) = (Int(point.arrival()), line.at(point.time) - leader.floor.at(point.time))

  // Each clock times its own probes, so the two drifts add up to as much as their square.
  spare = (i128(@floor.drift) + leader.floor.drift).clamp(0, square(line.drift))
  Line { time, delay: narrow(@floor.at(time) - move), drift: Int(min(spare - line.drift, @limit)) }
}

// Returns how far the proposed floor is above a line, at our first point and at our last.
fn View.gaps(self, line: Line) -> (i128, i128) {
  require @points.size > 0

  (first, last) = (@points[0].time, @points[@points.size - 1].time)
  (@proposed.at(first) - line.at(first), @proposed.at(last) - line.at(last))
}

fn View.shows(self, points: [Point]) -> Bool { shows(@proposed, points, @resolution) }

pub fn shows(floor: Line, points: [Point], resolution: Resolution) -> Bool {
  points_per_sight * resolution.count_on(floor, points) >= points.size
}

fn square(drift: Drift) -> i128 { i128(drift) * drift / unit_drift }

fn opposite(line: Line) -> Line { Line { ..line, drift: -line.drift } }
