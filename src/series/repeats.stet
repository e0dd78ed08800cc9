// Finds the probes at the start of a batch that its series has already had. The rest of the batch
// is judged without them, and they get the delays that they got before.

import ../line { Line, Overflow, Point, narrow }
import ../options { Options }
import ../probes { lost }
import ../rules
import ../segment { Cause, Segment }
import ./course
import ./history { Past }

// The probes before `end` are repeats or are lost, and the last of them is a repeat. The segments
// go on to the first new probe that arrived.
pub data Repeats { end: Size = 0, segments: List<Segment> = [] }

// The segments are floors for the probes before the first new one to arrive, and list no step.
pub spec fn Repeats.begin(self, sent: [Int], received: [Int], options: Options) -> Bool {
  to = @segments.last()?.to else 0
  @end <= to <= received.size == sent.size
    and (@end == 0) == (@segments.size == 0)
    and (@end == 0 or received[@end - 1] != lost)
    and (every i in @end..to { received[i] == lost })
    and (@end == 0 or to == received.size or received[to] != lost)
    and segment.cover(@segments, to)
    and probes.are_above_floors(sent[..to], received[..to], @segments)
    and list_no_step(@segments, options)
}

spec fn list_no_step(segments: [Segment], options: Options) -> Bool {
  every i, each in segments {
    each.cause == (if i == 0 { Cause.continued } else { Cause.drift_change })
      and each.shift == 0
      and each.floor.drift.abs() <= options.drift_limit()
  }
}

// Each point is as high above its segment's floor as above its own, or on it if that's too high.
spec fn keep_heights(segments: [Segment], points: [Point], floors: [Line]) -> Bool {
  points.size <= floors.size and every each in segments {
    every i, point in points {
      if each.holds(point.index) { each.floor.height(point) == max(floors[i].height(point), 0) }
    }
  }
}

// Returns the repeats in a batch that follows the past.
pub fn of(past: Past, sent: [Int], received: [Int], options: Options) -> Repeats fails Overflow {
  require sent.size == received.size
  claim if succeeds { result.begin(sent, received, options) }

  points = probes.arrived(sent, received)
  size = longest_run(past.repeatable(), points)
  if size == 0 { return Repeats {} }
  floors = List.filled_by(size, i => past.floor_of(past.points.size - size + i))
  to = points.get(size)?.index else sent.size
  segments = listing(points[..size], floors, to, options)
  proof rules.floors_are_beneath(sent[..to], received[..to], points[..size], segments)
  Repeats { end: points[size - 1].index + 1, segments }
}

// Returns segments for the first `count` probes, which put each of these points as high above them
// as it is above its own floor. Any step between two floors has been listed already.
fn listing(points: [Point], floors: [Line], count: Size, options: Options) -> List<Segment>
    fails Overflow {
  require points.size == floors.size
  proved require points.size > 0, segment.are_in_order(points, count)
  claim if succeeds {
    course.are_beneath(result, points, count) and list_no_step(result, options)
  }

  claim if succeeds { keep_heights(result, points, floors) }

  limit = options.drift_limit()
  var segments = List<Segment>()
  for i, point in points {
    invariant (segments.size == 0) == (i == 0) and segment.cover(segments, count)
    invariant i == 0 or segments[segments.size - 1].from <= points[i - 1].index
    invariant keep_heights(segments, points[..i], floors)

    // The bounds only matter for a history that this library didn't write.
    floor = Line {
      time: point.time,
      delay: narrow(min(floors[i].at(point.time), point.delay)),
      drift: floors[i].drift.clamp(-limit, limit),
    }

    edit last = segments.last() else {
      segments.push(Segment { from: 0, to: count, floor, cause: :continued, shift: 0 })
      continue
    }

    // A floor that's taken up partway along can be rounded the other way at a later point.
    if floors[i] == floors[i - 1] and last.floor.at(point.time) == floor.delay { continue }
    last.to = point.index
    segments.push(Segment { from: point.index, to: count, floor, cause: :drift_change, shift: 0 })
  }

  segments
}

// After the repeats' segments, the whole batch has just the rest's, with their floors and their
// steps.
pub spec fn Repeats.are_followed(self, whole: [Segment], rest: [Segment], theirs: Repeats) -> Bool {
  count = @segments.size
  whole.size == count + rest.size and whole[..count] == @segments and every i in count..whole.size {
    (each, own) = (whole[i], rest[i - count])
    each.floor == own.floor
      and each.shift == own.shift
      and each.from == (if i == count { @segments.last()?.to else 0 } else { @end + own.from })
      and each.to == @end + own.to
      and match own.cause {
        :clock_reset(j) => each.cause is :clock_reset(k) and k == theirs.segments.size + j
        :start | :continued => each.cause == (if count == 0 { own.cause } else { :drift_change })
        else => each.cause == own.cause
      }
  }
}

pub proof fn floors_are_joined(
  whole: [Segment],
  rest: [Segment],
  sent: [Int],
  received: [Int],
  ours: Repeats,
  theirs: Repeats,
  options: Options,
) {
  require ours.begin(sent, received, options), ours.are_followed(whole, rest, theirs)
  require rules.are_floors(rest, sent[ours.end..], received[ours.end..])
  require begins_with_arrival(rest, received[ours.end..])
  claim rules.are_floors(whole, sent, received)
}

// The first segment has a probe that arrived.
pub spec fn begins_with_arrival(segments: [Segment], received: [Int]) -> Bool {
  segments.size == 0 or any i in 0..min(segments[0].to, received.size) { received[i] != lost }
}

// Returns a whole batch's segments, given those of the probes from `end` on. `theirs` are the other
// direction's repeats.
pub fn Repeats.followed_by(self, rest: [Segment], theirs: Repeats) -> List<Segment> {
  claim @are_followed(result, rest, theirs)

  @segments + List.filled_by(rest.size, i => Segment {
    ..rest[i],
    from: if i == 0 { @segments.last()?.to else 0 } else { @end + rest[i].from },
    to: @end + rest[i].to,
    cause: @cause_for(rest[i].cause, theirs),
  })
}

fn Repeats.cause_for(self, cause: Cause, theirs: Repeats) -> Cause {
  match cause {
    :clock_reset(mirror) => :clock_reset(theirs.segments.size + mirror)
    :start | :continued if not @segments.is_empty() => :drift_change
    else => cause
  }
}

// The last few of the earlier points have the same times as the first few of the later ones.
spec fn is_run(earlier: [Point], later: [Point], size: Int) -> Bool {
  0 <= size <= min(earlier.size, later.size) and every i in 0..size {
    later[i].time == earlier[earlier.size - size + i].time
      and later[i].delay == earlier[earlier.size - size + i].delay
  }
}

// A run of this size both begins and ends the first `count` times, and isn't all of them.
spec fn is_border(times: [(Int, Int)], count: Int, size: Int) -> Bool {
  0 <= size < count <= times.size and every i in 0..size { times[i] == times[count - size + i] }
}

spec fn is_longest_border(times: [(Int, Int)], count: Int, size: Int) -> Bool {
  is_border(times, count, size)
    and every longer in size + 1..count { not is_border(times, count, longer) }
}

// Returns the size of the longest run that ends the earlier points and begins the later ones.
//
// Many points may have the same times, so trying each size could take quadratic time. This is
// Knuth, Morris and Pratt's way. A list's *border* is a shorter run that both begins and ends it.
fn longest_run(earlier: [Point], later: [Point]) -> Size {
  claim is_run(earlier, later, result)
  claim every size in result + 1..=later.size { not is_run(earlier, later, size) }

  most = min(earlier.size, later.size)
  if most == 0 { return 0 }
  times = (later[..most] + earlier.last_items(most)).map(point => (point.time, point.delay))

  // Item n is the size of the longest border of the first n times. The next longest is the longest
  // border of that one.
  var borders: List<Size> = [0, 0]
  for at in 1..times.size {
    invariant borders.size == at + 1
    invariant every count in 1..=at { is_longest_border(times, count, borders[count]) }

    var size = borders[at]
    while size > 0 and times[size] != times[at] {
      invariant is_border(times, at, size)
      invariant every longer in size + 1..at {
        not (is_border(times, at, longer) and times[longer] == times[at])
      }

      decreases size

      size = borders[size]
    }

    borders.push(size + Int(times[size] == times[at]))
  }

  var size = borders[times.size]
  while size > most {
    invariant is_border(times, times.size, size)
    invariant every longer in size + 1..=most { not is_border(times, times.size, longer) }
    decreases size

    size = borders[size]
  }

  size
}
