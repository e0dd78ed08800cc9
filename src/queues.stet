// Finds the plateaus that are queues, and not floors.
//
// A queue that fills or drains evenly is as steady as a drifting clock. But a clock takes from one
// direction what it adds to the other, so only the queue changes the *round trip*, which is the sum
// of the two directions' levels.

import ./line { Line, Point, Wide }
import ./plateau { Plateau, Resolution, Survey, step_sides }
import ./timeline { are_ranks }

// A round trip is read from this many points, since the nearest may have been queued.
const nearby = 8

// Our level and the round trip at our point `at`, by one of our plateaus and one of theirs.
type Reading { at: Size, time: Int, level: Wide, their_floor: Line, round_trip: Wide }

fn Reading.rise(self, floor: Candidate) -> i128 { @level - floor.plateau.floor.at(@time) }

// The two ends of a time that one of our plateaus shares with one of theirs.
type Overlap { first: Reading, last: Reading }

fn Overlap.growth(self) -> i128 { @last.round_trip - @first.round_trip }

// One of our plateaus. It has no overlaps if the other direction's floor can't be seen at the time.
type Candidate { index: Size, plateau: Plateau, overlaps: List<Overlap> }

// Returns the reading that's nearest in time to the other candidate.
fn Candidate.nearest(self, other: Candidate) -> Reading {
  require @overlaps.size > 0

  if @index < other.index { @overlaps[@overlaps.size - 1].last } else { @overlaps[0].first }
}

fn Candidate.least_round_trip(self) -> i128 {
  claim @overlaps.is_empty() or Wide.of(result) is not none

  var least = i128.max_value()
  for overlap in @overlaps {
    least = min(least, min(overlap.first.round_trip, overlap.last.round_trip))
  }

  least
}

// Returns the indexes of our plateaus, less those that the other direction shows to be queues.
// `ranks` has the number of their points that came before each of ours.
pub fn floors(ours: Survey, theirs: Survey, ranks: [Size]) -> List<Size> {
  proved require are_ranks(ranks, ours.points, theirs.points)

  both = Comparison { ours, theirs, ranks }
  candidates = List.filled_by(ours.plateaus.size, index => both.candidate(index))

  // A queue is known by the floor before it or, as at the start of a batch, by the one after.
  survivors = both.without_queues(both.without_queues(candidates).reversed())
  survivors.reversed().map(candidate => candidate.index)
}

type Comparison { ours: read Survey, theirs: read Survey, ranks: [Size] }
  claim are_ranks(@ranks, @ours.points, @theirs.points)

// The candidate's indexes are those of one of our plateaus and of our points.
spec fn Comparison.has(self, candidate: Candidate) -> Bool {
  candidate.index < @ours.plateaus.size
    and candidate.plateau.from < candidate.plateau.to <= @ranks.size
    and every overlap in candidate.overlaps { max(overlap.first.at, overlap.last.at) < @ranks.size }
}

// Returns how far a round trip can seem to move by itself.
fn Comparison.tolerance(self) -> i128 { max(@ours.resolution.band(), @theirs.resolution.band()) }

fn Comparison.candidate(self, index: Size) -> Candidate {
  require index < @ours.plateaus.size
  claim @has(result)

  plateau = @ours.plateaus[index]
  own = @ranks[plateau.from..plateau.to]
  var overlaps = List<Overlap>()
  for other in @theirs.plateaus[@theirs.plateaus.partition_point(each => each.to <= own[0])..] {
    first = plateau.from + own.partition_point(rank => rank <= other.from)
    last = plateau.from + own.partition_point(rank => rank < other.to) - 1
    if first == plateau.to { break }
    if last <= first { continue }
    overlaps.push(Overlap {
      first: @reading(first, min(first + nearby, last), plateau.floor, other.floor),
      last: @reading(last, max(last - nearby, first), plateau.floor, other.floor),
    })
  }

  Candidate { index, plateau, overlaps }
}

// A line may be as much as a band from the floor, so each is corrected by the points from `at` to
// `toward`.
fn Comparison.reading(self, at: Size, toward: Size, floor: Line, their_floor: Line) -> Reading {
  require max(at, toward) < @ranks.size
  require 0 < @ranks[min(at, toward)], @ranks[max(at, toward)] < @theirs.points.size
  claim result.at == at

  (point, first, last) = (@ours.points[at], min(at, toward), max(at, toward))
  level = floor.at(point.time) + offset(floor, @ours.points[first..last + 1], @ours.resolution)

  // Our probe's arrival was timed by the clock that sends theirs.
  their_level = their_floor.at(Int(point.arrival()))
    + offset(their_floor, @theirs.points[@ranks[first] - 1..@ranks[last] + 1], @theirs.resolution)
  Reading { at, time: point.time, level, their_floor, round_trip: level + their_level }
}

// Returns how far above a line the floor is. Anything beyond a band is queueing.
fn offset(floor: Line, points: [Point], resolution: Resolution) -> i128 {
  require points.size > 0

  min(floor.clearance(points), resolution.band())
}

// Judges each candidate by the last one that was kept. They may be in either order of time.
fn Comparison.without_queues(self, candidates: [Candidate]) -> List<Candidate> {
  proved require every candidate in candidates { @has(candidate) }
  claim every candidate in result { @has(candidate) }

  // The shortest round trip from each candidate on.
  var to_come = List.filled(candidates.size + 1, i128.max_value())
  for i, candidate in reverse candidates {
    to_come[i] = min(candidate.least_round_trip(), to_come[i + 1])
  }

  var kept = List<Candidate>(), passage = Passage {}
  for i, candidate in candidates {
    invariant every each in kept { @has(each) }
    invariant (passage.searched_to else 0) <= max(@ranks.size - 1, 0)

    // A candidate is only dropped by comparing it with a floor.
    invariant if kept.last() is some(floor) {
      i > 0
        and (candidates[i - 1].index == floor.index
          or min(floor.overlaps.size, candidates[i - 1].overlaps.size) > 0)
    }

    if kept.last() is some(floor) and not candidate.overlaps.is_empty() {
      if @may_be_queue(candidate, floor)
          and (@slopes_alone(candidate, floor) or @stands_alone(candidate, floor, edit passage)) {
        continue
      }

      // Unless the queue ends, the reset can only be listed by giving the candidate a segment.
      is_after_queue = candidates[i - 1].index != floor.index
      ends = to_come[i + 1] < candidate.least_round_trip() - @tolerance()
      if is_after_queue and ends and @goes_on(candidates[i - 1], candidate, floor) { continue }
    }

    kept.push(candidate)
    passage = Passage {}
  }

  kept
}

// A reset moves a queue's level, but not its round trip. Returns whether the candidate is the rest
// of the queue beside it.
fn Comparison.goes_on(self, queue: Candidate, candidate: Candidate, floor: Candidate) -> Bool {
  require queue.overlaps.size > 0, candidate.overlaps.size > 0, floor.overlaps.size > 0

  (start, left, right) = (floor.nearest(queue), queue.nearest(candidate), candidate.nearest(queue))
  depth = left.round_trip - start.round_trip
  right.their_floor != start.their_floor
    and depth > max(@tolerance(), 2 * (right.round_trip - left.round_trip).abs())
}

fn Comparison.may_be_queue(self, candidate: Candidate, floor: Candidate) -> Bool {
  require candidate.overlaps.size > 0
  proved require @has(candidate)
  claim if result { floor.overlaps.size > 0 }

  // Nothing can be told by a floor whose drift the other direction doesn't mirror.
  if floor.overlaps.all(overlap => overlap.growth().abs() > @tolerance()) { return false }

  // The round trip was level all the way from the floor, if they're neighbors in one slew.
  is_bend = if floor.index < candidate.index {
    candidate.plateau.is_bend
  } else {
    floor.plateau.is_bend
  }

  if is_bend and candidate.plateau.is_traced and (candidate.index - floor.index).abs() == 1 {
    return false
  }

  (start, end) = (floor.nearest(candidate), candidate.nearest(floor))
  ends = [@ours.points[candidate.plateau.from], @ours.points[candidate.plateau.to - 1]]
  is_lower = candidate.least_round_trip() < start.round_trip - @tolerance()
    and ends.any(point => @ours.resolution.is_under(floor.plateau.floor, point))
  rise = end.rise(floor)
  is_lifted_by_clock = rise > 2 * max(@tolerance(), end.round_trip - start.round_trip)
  not is_lower and not is_lifted_by_clock
}

// Returns whether the candidate slopes away from the floor, and the other direction never mirrors
// that.
fn Comparison.slopes_alone(self, candidate: Candidate, floor: Candidate) -> Bool {
  var slopes = false
  for overlap in candidate.overlaps {
    climb = overlap.last.rise(floor) - overlap.first.rise(floor)
    if climb.abs() <= @ours.resolution.band() { continue }
    if 2 * overlap.growth() * climb.sign() < climb.abs() { return false }
    if overlap.growth().abs() > @tolerance() { slopes = true }
  }

  slopes
}

// The largest jumps on the way from a floor to our point `searched_to`. Keeping them saves
// searching the same points again for each candidate.
type Passage { searched_to: Size? = none, our_jump: Wide = 0, their_jump: Wide = 0 }

// Returns whether the candidate stands above the floor, with a longer round trip that no jump
// accounts for, as it would after a change of route.
fn Comparison.stands_alone(
  self,
  candidate: Candidate,
  floor: Candidate,
  edit passage: Passage,
) -> Bool {
  require candidate.overlaps.size > 0, floor.overlaps.size > 0
  proved require @has(candidate), @has(floor), (passage.searched_to else 0) < @ranks.size
  claim (passage.searched_to else 0) < @ranks.size

  (start, end) = (floor.nearest(candidate), candidate.nearest(floor))
  growth = candidate.least_round_trip() - start.round_trip
  if end.rise(floor) <= @ours.resolution.band() or growth <= @tolerance() { return false }
  if candidate.overlaps.any(
    overlap => max(overlap.first.rise(floor), overlap.last.rise(floor)) > 2 * growth
  ) {
    return false
  }

  // A sudden step to a steady level is a route change, however the level ends.
  if 0 < candidate.index < floor.index and @ours.is_sudden_step(candidate.index) { return false }

  from = passage.searched_to else start.at
  our_jump = largest_jump(@ours.points, from, end.at, floor.plateau.floor)
  their_jump = largest_jump(@theirs.points, @ranks[from], @ranks[end.at], start.their_floor)
  passage = Passage {
    searched_to: end.at,
    our_jump: max(passage.our_jump, our_jump),
    their_jump: max(passage.their_jump, their_jump),
  }

  // If their floor kept to its line, their jumps were only queueing.
  is_same_floor = end.their_floor == start.their_floor
  growth > 2 * (passage.our_jump + if is_same_floor { 0 } else { passage.their_jump })
}

// Returns the largest sudden rise on the way from one point to another, which may be an earlier
// one.
pub fn largest_jump(points: [Point], from: Size, to: Size, floor: Line) -> Wide {
  // A jump has a point on each side.
  var largest: Wide = 0
  for cut in max(min(from, to), 1)..min(max(from, to) + 1, points.size) {
    before = floor.clearance(points[..cut].last_items(step_sides))
    after = floor.clearance(points[cut..].first_items(step_sides))
    largest = max(largest, if from < to { after - before } else { before - after })
  }

  largest
}
