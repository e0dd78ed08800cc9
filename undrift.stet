// Removes clock drift and sudden steps from one-way delay measurements.

import ./src/direction { Direction }
import ./src/ends
import ./src/line { Overflow, Point }
import ./src/moments
import ./src/options { Options }
import ./src/probes { are_ordinary, arrivals_before }
import ./src/resets
import ./src/segment { Segment }
import ./src/spanned

// The receive time of a probe that never arrived, before and after correction.
export const lost = probes.lost

// A line's drift is a fraction of this.
export const unit_drift = line.unit_drift

pub type Problem = sizes_differ | overflow

// Each direction's segments, in order. A direction in which nothing arrived has none.
pub data Report { forward: List<Segment>, backward: List<Segment> }

export fn default_options() -> Options { Options {} }

// Replaces each receive time with the nanoseconds that the probe spent queueing. Each direction's
// probes are in the order they were sent, and each time is by the clock of the host that took it.
export fn correct(
  forward_sent: [Int],
  edit forward_received: [Int],
  backward_sent: [Int],
  edit backward_received: [Int],
  options: Options = Options {},
) -> Report fails Problem {
  spec sizes_agree =
    forward_sent.size == forward_received.size and backward_sent.size == backward_received.size

  claim never panics
  claim terminates
  claim (fails :sizes_differ) == not sizes_agree
  claim if are_ordinary(forward_sent, old forward_received)
      and are_ordinary(backward_sent, old backward_received)
      and options.max_drift_ppm <= 10_000 {
    succeeds
  }

  claim if fails {
    forward_received == old forward_received and backward_received == old backward_received
  }

  claim if succeeds {
    is_lost_or_not_negative(forward_received, old forward_received)
  }

  claim if succeeds {
    is_lost_or_not_negative(backward_received, old backward_received)
  }

  claim if succeeds {
    is_corrected(forward_received, forward_sent, old forward_received, result.forward)
  }

  claim if succeeds {
    is_corrected(backward_received, backward_sent, old backward_received, result.backward)
  }

  claim if succeeds {
    resets.are_paired(result.forward, result.backward, options.match_tolerance)
  }

  claim if succeeds {
    resets.are_paired(result.backward, result.forward, options.match_tolerance)
  }

  claim if succeeds {
    resets.have_a_step(result.forward, result.backward, options.min_step)
  }

  claim if succeeds {
    segment.have_fitting_causes(result.forward, options.min_step)
  }

  claim if succeeds {
    segment.have_fitting_causes(result.backward, options.min_step)
  }

  claim if succeeds {
    shifts_are_jumps(result.forward, forward_sent, old forward_received)
  }

  claim if succeeds {
    shifts_are_jumps(result.backward, backward_sent, old backward_received)
  }

  claim if succeeds {
    resets_are_no_later(
      result.forward,
      forward_sent,
      old forward_received,
      result.backward,
      backward_sent,
      old backward_received,
      options,
    )
  }

  claim if succeeds {
    resets_are_no_later(
      result.backward,
      backward_sent,
      old backward_received,
      result.forward,
      forward_sent,
      old forward_received,
      options,
    )
  }

  claim if succeeds { drift_within(result.forward, options.max_drift_ppm) }
  claim if succeeds { drift_within(result.backward, options.max_drift_ppm) }

  if forward_sent.size != forward_received.size or backward_sent.size != backward_received.size {
    fail Problem.sizes_differ
  }

  // Everything that can fail comes before the first write.
  (report, forward_delays, backward_delays) = {
    var (forward, backward) =
      direction.measure(forward_sent, forward_received, backward_sent, backward_received, options)
    ends.add_hidden_resets(edit forward, backward, options)
    ends.add_hidden_resets(edit backward, forward, options)
    spanned.add_hidden_resets(edit forward, backward, options)
    spanned.add_hidden_resets(edit backward, forward, options)
    moments.align(edit forward, edit backward, options)
    (forward_segments, backward_segments) = resets.marked(forward, backward, options)
    proof floors_are_beneath(forward_sent, forward_received, forward.points, forward_segments)
    proof floors_are_beneath(backward_sent, backward_received, backward.points, backward_segments)
    proof shifts_are_true(forward_sent, forward_received, forward, forward_segments)
    proof shifts_are_true(backward_sent, backward_received, backward, backward_segments)
    proof drifts_are_limited(forward, forward_segments, options)
    proof drifts_are_limited(backward, backward_segments, options)
    proof resets_are_together(
      forward_segments, forward_sent, forward_received, forward, backward_segments, backward_sent,
      backward_received, backward, options,
    )
    proof resets_are_together(
      backward_segments, backward_sent, backward_received, backward, forward_segments, forward_sent,
      forward_received, forward, options,
    )

    (
      Report { forward: forward_segments, backward: backward_segments },
      probes.queueing(forward_sent, forward_received, forward_segments),
      probes.queueing(backward_sent, backward_received, backward_segments),
    )
  } catch Overflow(_) {
    fail Problem.overflow
  }

  forward_received.copy_from(forward_delays)
  backward_received.copy_from(backward_delays)
  report
}

spec fn is_lost_or_not_negative(delays: [Int], received: [Int]) -> Bool {
  delays.size == received.size and every i in 0..received.size {
    if received[i] == lost { delays[i] == lost } else { delays[i] >= 0 }
  }
}

// The segments cover the probes, and each delay is a height above a floor that some probe is on.
spec fn is_corrected(delays: [Int], sent: [Int], received: [Int], segments: [Segment]) -> Bool {
  segment.cover(segments, received.size)
    and (segments.size > 0 or every time in received { time == lost })
    and every each in segments {
      probes.are_heights(delays, sent, received, each)
        and any i in each.from..each.to { delays[i] == 0 }
    }
}

// No floor is steeper than the caller allows, so a faster rise is never removed as drift.
spec fn drift_within(segments: [Segment], ppm: Int) -> Bool {
  every each in segments { each.floor.drift.abs() * 1_000_000 <= ppm * unit_drift }
}

// Each segment but the first starts at a probe that arrived. Unless its shift is 0, that's the jump
// from the previous floor, at the last probe to arrive on it, to its own floor at its first.
spec fn shifts_are_jumps(segments: [Segment], sent: [Int], received: [Int]) -> Bool {
  sent.size == received.size and every k in 1..segments.size {
    (before, after) = (segments[k - 1], segments[k])
    after.from < received.size
      and received[after.from] != lost
      and after.floor.time == sent[after.from]
      and (after.shift == 0 or any last in 0..after.from {
        received[last] != lost
          and (every i in last + 1..after.from { received[i] == lost })
          and segment.is_jump(after.shift, before.floor, sent[last], after.floor)
      })
  }
}

// Our half of each reset isn't listed after theirs. That is, a probe that arrived within a quarter
// of a window before ours is no later, by either clock, than one within as much after theirs, given
// a round trip and the time that a clock was set back.
spec fn resets_are_no_later(
  ours: [Segment],
  sent: [Int],
  received: [Int],
  theirs: [Segment],
  their_sent: [Int],
  their_received: [Int],
  options: Options,
) -> Bool {
  (margin, slack) = (options.window / 4, options.max_round_trip)
  sent.size == received.size and their_sent.size == their_received.size and every half in ours {
    if half.cause is :clock_reset(j) {
      j < theirs.size and any a in 0..received.size {
        any b in 0..their_received.size {
          received[a] != lost
            and their_received[b] != lost
            and 0
              <= arrivals_before(received, half.from) - arrivals_before(received, a) - 1
              <= margin
            and 0
              <= arrivals_before(their_received, b)
                - arrivals_before(their_received, theirs[j].from)
              <= margin
            and sent[a] <= their_received[b] + slack + max(-theirs[j].shift, 0)
            and received[a] <= their_sent[b] + slack + max(theirs[j].shift, 0)
        }
      }
    }
  }
}

proof fn resets_are_together(
  segments: [Segment],
  sent: [Int],
  received: [Int],
  ours: Direction,
  their_segments: [Segment],
  their_sent: [Int],
  their_received: [Int],
  theirs: Direction,
  options: Options,
) {
  require ours.is_of(sent, received), theirs.is_of(their_sent, their_received)
  require resets.differ_only_by_resets(segments, ours.segments)
  require resets.differ_only_by_resets(their_segments, theirs.segments)
  require resets.none_is_later(segments, ours, theirs, options)
  claim resets_are_no_later(
    segments, sent, received, their_segments, their_sent, their_received, options,
  )
}

proof fn shifts_are_true(sent: [Int], received: [Int], direction: Direction, segments: [Segment]) {
  require direction.is_of(sent, received),
    resets.differ_only_by_resets(segments, direction.segments)
  claim shifts_are_jumps(segments, sent, received)

  prove every k in 1..segments.size {
    last = direction.points[direction.pieces[k].from - 1]
    last.index < segments[k].from
      and received[last.index] != lost
      and (every i in last.index + 1..segments[k].from { received[i] == lost })
      and (segments[k].shift == 0
        or segment.is_jump(
          segments[k].shift,
          segments[k - 1].floor,
          sent[last.index],
          segments[k].floor,
        ))
  }
}

proof fn drifts_are_limited(direction: Direction, segments: [Segment], options: Options) {
  require direction.limit == options.drift_limit()
  require resets.differ_only_by_resets(segments, direction.segments)
  claim drift_within(segments, options.max_drift_ppm)

  prove every i, each in segments { each.floor.drift == direction.pieces[i].drift }
}

proof fn floors_are_beneath(sent: [Int], received: [Int], points: [Point], segments: [Segment]) {
  require probes.are_arrivals(points, sent, received), segment.cover(segments, received.size)
  require segments.size > 0 or points.size == 0
  require every each in segments { each.rests_on_floor(points) }
  claim probes.are_above_floors(sent, received, segments)

  prove every i in 0..received.size {
    received[i] == lost or any each in segments { each.holds(i) }
  } by {
    if received[i] != lost { segment.one_holds(segments, received.size, i) }
  }
}
