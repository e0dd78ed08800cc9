// What the two calls claim of their results, in terms of the caller's own arrays, and the lemmas
// that get there from what's known of each direction.

import ./direction { Direction }
import ./line { Point, unit_drift }
import ./options { Options }
import ./probes { arrivals_before, lost }
import ./resets
import ./segment { Segment }

pub spec fn is_lost_or_not_negative(delays: [Int], received: [Int]) -> Bool {
  delays.size == received.size and every i in 0..received.size {
    if received[i] == lost { delays[i] == lost } else { delays[i] >= 0 }
  }
}

// The segments cover the probes, and each delay is a height above a floor that some probe is on.
pub spec fn is_corrected(delays: [Int], sent: [Int], received: [Int], segments: [Segment]) -> Bool {
  segment.cover(segments, received.size)
    and (segments.size > 0 or every time in received { time == lost })
    and every each in segments {
      probes.are_heights(delays, sent, received, each)
        and any i in each.from..each.to { delays[i] == 0 }
    }
}

// In a series, a floor needn't have a probe on it. There are segments just if a probe arrived.
pub spec fn is_corrected_in_series(
  delays: [Int],
  sent: [Int],
  received: [Int],
  segments: [Segment],
) -> Bool {
  segment.cover(segments, received.size)
    and (segments.size == 0) == (every time in received { time == lost })
    and every each in segments { probes.are_heights(delays, sent, received, each) }
}

pub spec fn are_floors(segments: [Segment], sent: [Int], received: [Int]) -> Bool {
  segment.cover(segments, received.size)
    and (segments.size == 0) == (every time in received { time == lost })
    and probes.are_above_floors(sent, received, segments)
}

// No floor is steeper than the caller allows, so a faster rise is never removed as drift.
pub spec fn drift_within(segments: [Segment], ppm: Int) -> Bool {
  every each in segments { each.floor.drift.abs() * 1_000_000 <= ppm * unit_drift }
}

// Each segment but the first starts at a probe that arrived. Unless its shift is 0, that's the jump
// from the previous floor, at the last probe to arrive on it, to its own floor at its first.
pub spec fn shifts_are_jumps(
  segments: [Segment],
  sent: [Int],
  received: [Int],
  max_round_trip: Int,
) -> Bool {
  sent.size == received.size and every k in 1..segments.size {
    (before, after) = (segments[k - 1], segments[k])
    after.from < received.size
      and received[after.from] != lost
      and after.floor.time == sent[after.from]
      and (after.shift == 0 or any last in 0..after.from {
        received[last] != lost
          and (every i in last + 1..after.from { received[i] == lost })
          and segment.is_jump(after.shift, before.floor, sent[last], after.floor, max_round_trip)
      })
  }
}

// Our half of each reset isn't listed after theirs. That is, a probe that arrived within a quarter
// of a window before ours is no later, by either clock, than one within as much after theirs, given
// a round trip and the time that a clock was set back.
pub spec fn resets_are_no_later(
  ours: [Segment],
  sent: [Int],
  received: [Int],
  theirs: [Segment],
  their_sent: [Int],
  their_received: [Int],
  options: Options,
) -> Bool {
  (margin, slack) = (options.window / 4, options.max_round_trip)
  sent.size == received.size and their_sent.size == their_received.size and every half in ours {
    if half.cause is :clock_reset(j) {
      j < theirs.size and any a in 0..received.size {
        any b in 0..their_received.size {
          earlier = arrivals_before(received, half.from) - arrivals_before(received, a) - 1
          later =
            arrivals_before(their_received, b) - arrivals_before(their_received, theirs[j].from)
          received[a] != lost
            and their_received[b] != lost
            and 0 <= earlier <= margin
            and 0 <= later <= margin
            and sent[a] <= their_received[b] + slack + max(-theirs[j].shift, 0)
            and received[a] <= their_sent[b] + slack + max(theirs[j].shift, 0)
        }
      }
    }
  }
}

// The segment begins between probe `last` and the next to arrive, and neither has a corrected delay
// of over half a step.
spec fn begins_clearly(segment: Segment, last: Int, delays: [Int], options: Options) -> Bool {
  0 <= last < segment.from < delays.size
    and (every i in last + 1..segment.from { delays[i] == lost })
    and 0 <= delays[last] <= options.min_step / 2
    and 0 <= delays[segment.from] <= options.min_step / 2
}

// If both halves of a reset show clearly, our last probe before it is no later, by either clock,
// than their first probe after it, given a round trip and the time that a clock was set back.
pub spec fn clear_resets_are_no_later(
  ours: [Segment],
  sent: [Int],
  received: [Int],
  delays: [Int],
  theirs: [Segment],
  their_sent: [Int],
  their_received: [Int],
  their_delays: [Int],
  options: Options,
) -> Bool {
  slack = options.max_round_trip
  sent.size == received.size == delays.size
    and their_sent.size == their_received.size == their_delays.size
    and every half in ours {
      if half.cause is :clock_reset(j) {
        j < theirs.size and every a in 0..delays.size {
          every b in 0..their_delays.size {
            if begins_clearly(half, a, delays, options)
                and begins_clearly(theirs[j], b, their_delays, options) {
              sent[a] <= their_received[theirs[j].from] + slack + max(-theirs[j].shift, 0)
                and received[a] <= their_sent[theirs[j].from] + slack + max(theirs[j].shift, 0)
            }
          }
        }
      }
    }
}

pub proof fn resets_are_together(
  segments: [Segment],
  sent: [Int],
  received: [Int],
  ours: Direction,
  their_segments: [Segment],
  their_sent: [Int],
  their_received: [Int],
  theirs: Direction,
  options: Options,
) {
  require ours.is_of(sent, received), theirs.is_of(their_sent, their_received)
  require resets.differ_only_by_resets(segments, ours.segments)
  require resets.differ_only_by_resets(their_segments, theirs.segments)
  require resets.none_is_later(segments, ours, theirs, options)
  claim resets_are_no_later(
    segments, sent, received, their_segments, their_sent, their_received, options,
  )
}

// What the caller can see to be clear, the direction takes for clear too.
proof fn clear_steps_agree(
  segments: [Segment],
  sent: [Int],
  received: [Int],
  delays: [Int],
  direction: Direction,
  options: Options,
) {
  require is_result_of(direction, segments, sent, received, delays, options)
  claim every k in 1..segments.size {
    every last in 0..delays.size {
      if begins_clearly(segments[k], last, delays, options) {
        last == direction.points[direction.pieces[k].from - 1].index and direction.is_clear(k)
      }
    }
  }
}

pub spec fn is_result_of(
  direction: Direction,
  segments: [Segment],
  sent: [Int],
  received: [Int],
  delays: [Int],
  options: Options,
) -> Bool {
  direction.is_of(sent, received)
    and direction.resolution.step >= options.min_step
    and resets.differ_only_by_resets(segments, direction.segments)
    and is_lost_or_not_negative(delays, received)
    and every each in segments { probes.are_heights(delays, sent, received, each) }
}

pub proof fn clear_resets_are_together(
  segments: [Segment],
  sent: [Int],
  received: [Int],
  delays: [Int],
  ours: Direction,
  their_segments: [Segment],
  their_sent: [Int],
  their_received: [Int],
  their_delays: [Int],
  theirs: Direction,
  options: Options,
) {
  require is_result_of(ours, segments, sent, received, delays, options)
  require is_result_of(theirs, their_segments, their_sent, their_received, their_delays, options)
  require resets.none_is_later(segments, ours, theirs, options)
  claim clear_resets_are_no_later(
    segments, sent, received, delays, their_segments, their_sent, their_received, their_delays,
    options,
  )

  clear_steps_agree(segments, sent, received, delays, ours, options)
  clear_steps_agree(their_segments, their_sent, their_received, their_delays, theirs, options)
}

pub proof fn shifts_are_true(
  sent: [Int],
  received: [Int],
  direction: Direction,
  segments: [Segment],
) {
  require direction.is_of(sent, received),
    resets.differ_only_by_resets(segments, direction.segments)
  claim shifts_are_jumps(segments, sent, received, direction.max_round_trip)

  prove every k in 1..segments.size {
    last = direction.points[direction.pieces[k].from - 1]
    last.index < segments[k].from
      and received[last.index] != lost
      and (every i in last.index + 1..segments[k].from { received[i] == lost })
      and (segments[k].shift == 0
        or segment.is_jump(
          segments[k].shift,
          segments[k - 1].floor,
          sent[last.index],
          segments[k].floor,
          direction.max_round_trip,
        ))
  }
}

pub proof fn drifts_are_limited(direction: Direction, segments: [Segment], options: Options) {
  require direction.limit == options.drift_limit()
  require resets.differ_only_by_resets(segments, direction.segments)
  claim drift_within(segments, options.max_drift_ppm)
}

pub proof fn floors_are_beneath(
  sent: [Int],
  received: [Int],
  points: [Point],
  segments: [Segment],
) {
  require probes.are_arrivals(points, sent, received), segment.cover(segments, received.size)
  require segments.size > 0 or points.size == 0
  require every each in segments { each.is_beneath(points) }
  claim probes.are_above_floors(sent, received, segments)

  prove every i in 0..received.size {
    received[i] == lost or any each in segments { each.holds(i) }
  } by {
    if received[i] != lost { segment.one_holds(segments, received.size, i) }
  }
}

pub proof fn floors_are_touched(
  delays: [Int],
  sent: [Int],
  received: [Int],
  points: [Point],
  segments: [Segment],
) {
  require probes.are_arrivals(points, sent, received), segment.cover(segments, received.size)
  require segments.size > 0 or points.size == 0
  require every each in segments { each.rests_on_floor(points) }
  require every each in segments { probes.are_heights(delays, sent, received, each) }
  claim is_corrected(delays, sent, received, segments)
}
