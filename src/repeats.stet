// Finds the probes at the start of a batch that its series has already had. The rest of the batch
// is judged without them, and they get the delays that they got before.

import ./history { Past }
import ./line { Line, Overflow, Point, narrow }
import ./options { Options }
import ./probes
import ./segment { Cause, Segment }

// The probes before `end` are repeats or are lost, and the last of them is a repeat. The segments
// go on to the first new probe that arrived.
pub data Repeats { end: Size = 0, segments: List<Segment> = [] }

// Returns the repeats in a batch that follows the past.
pub fn of(past: Past, sent: [Int], received: [Int], options: Options) -> Repeats fails Overflow {
  require sent.size == received.size

  points = probes.arrived(sent, received)
  size = longest_run(past.repeatable(), points)
  if size == 0 { return Repeats {} }
  floors = List.filled_by(size, i => past.floor_of(past.points.size - size + i))
  to = points.get(size)?.index else sent.size
  Repeats {
    end: points[size - 1].index + 1,
    segments: listing(points[..size], floors, to, options),
  }
}

// Returns segments for the first `count` probes, which put each of these points as high above them
// as it is above its own floor. Any step between two floors has been listed already.
fn listing(points: [Point], floors: [Line], count: Size, options: Options) -> List<Segment>
    fails Overflow {
  require points.size == floors.size

  limit = options.drift_limit()
  var segments = List<Segment>()
  for i, point in points {
    // The bounds only matter for a history that this library didn't write.
    floor = Line {
      time: point.time,
      delay: narrow(min(floors[i].at(point.time), point.delay)),
      drift: floors[i].drift.clamp(-limit, limit),
    }

    edit last = segments.last() else {
      segments.push(Segment { from: 0, to: count, floor, cause: :continued, shift: 0 })
      continue
    }

    // A floor that's taken up partway along can be rounded the other way at a later point.
    if floors[i] == floors[i - 1] and last.floor.at(point.time) == floor.delay { continue }
    last.to = point.index
    segments.push(Segment { from: point.index, to: count, floor, cause: :drift_change, shift: 0 })
  }

  segments
}

// Returns a whole batch's segments, given those of the probes from `end` on. `theirs` are the other
// direction's repeats.
pub fn Repeats.followed_by(self, rest: [Segment], theirs: Repeats) -> List<Segment> {
  @segments + List.filled_by(rest.size, i => Segment {
    ..rest[i],
    from: if i == 0 { @segments.last()?.to else 0 } else { @end + rest[i].from },
    to: @end + rest[i].to,
    cause: @cause_for(rest[i].cause, theirs),
  })
}

fn Repeats.cause_for(self, cause: Cause, theirs: Repeats) -> Cause {
  match cause {
    :clock_reset(mirror) => :clock_reset(theirs.segments.size + mirror)
    :start | :continued if not @segments.is_empty() => :drift_change
    else => cause
  }
}

// Returns the size of the longest run that ends the earlier points and begins the later ones.
//
// Many points may have the same times, so trying each size could take quadratic time. This is
// Knuth, Morris and Pratt's way. A list's *border* is a shorter run that both begins and ends it.
fn longest_run(earlier: [Point], later: [Point]) -> Size {
  most = min(earlier.size, later.size)
  times = (later[..most] + earlier.last_items(most)).map(point => (point.time, point.delay))

  // Item n is the size of the longest border of the first n times.
  var borders: List<Size> = [0, 0]
  for at in 1..times.size {
    var size = borders[at]
    while size > 0 and times[size] != times[at] { size = borders[size] }
    borders.push(size + Int(times[size] == times[at]))
  }

  var size = borders[times.size]
  while size > most { size = borders[size] }
  size
}
