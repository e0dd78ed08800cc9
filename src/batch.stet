// Judges a batch by itself, which is all that `correct` does, and how a series starts afresh.

import ./clocks
import ./direction { Direction }
import ./ends
import ./gaps
import ./gradual
import ./idle { Rate }
import ./line { Overflow, is_ordinary_drift }
import ./moments
import ./options { Options }
import ./probes { are_ordinary }
import ./resets
import ./rules
import ./segment { Segment }
import ./spanned

// Each direction's segments, in order. A direction in which nothing arrived has none.
pub data Report { forward: List<Segment>, backward: List<Segment> }

// A batch's report, and the two directions as they were laid out for it.
pub data Judgment { forward: Direction, backward: Direction, report: Report }

// The segments are those of a direction that was laid out from these probes, with its resets
// marked.
spec fn are_listed(
  segments: [Segment],
  ours: Direction,
  sent: [Int],
  received: [Int],
  options: Options,
) -> Bool {
  ours.is_of(sent, received)
    and ours.max_round_trip == options.max_round_trip
    and ours.resolution.quiet_step >= options.min_step
    and resets.differ_only_by_resets(segments, ours.segments)
    and rules.are_floors(segments, sent, received)
    and rules.drift_within(segments, options.max_drift_ppm)
}

// Each reset has its other half, at about the same moment, and one of the two is a step.
spec fn Judgment.has_whole_resets(self, options: Options) -> Bool {
  resets.are_paired(@report.forward, @report.backward, options.match_tolerance)
    and resets.are_paired(@report.backward, @report.forward, options.match_tolerance)
    and resets.none_is_later(@report.forward, @forward, @backward, options)
    and resets.none_is_later(@report.backward, @backward, @forward, options)
    and resets.have_a_step(@report.forward, @report.backward, options.min_step)
}

pub fn judge(
  forward_sent: [Int],
  forward_received: [Int],
  backward_sent: [Int],
  backward_received: [Int],
  options: Options,
) -> Judgment fails Overflow {
  require forward_sent.size == forward_received.size, backward_sent.size == backward_received.size
  claim if are_ordinary(forward_sent, forward_received)
      and are_ordinary(backward_sent, backward_received)
      and is_ordinary_drift(options.drift_limit()) {
    succeeds and result.forward.is_ordinary() and result.backward.is_ordinary()
  }

  claim if succeeds {
    are_listed(result.report.forward, result.forward, forward_sent, forward_received, options)
  }

  claim if succeeds {
    are_listed(result.report.backward, result.backward, backward_sent, backward_received, options)
  }

  claim if succeeds {
    result.forward.faces(result.backward) and result.has_whole_resets(options)
  }

  var (forward, backward) =
    direction.measure(forward_sent, forward_received, backward_sent, backward_received, options)
  reconcile(edit forward, edit backward, Rate.all, options)
  gradual.unlist(edit forward, edit backward, options)
  (forward_segments, backward_segments) = resets.marked(forward, backward, options)
  proof rules.floors_are_beneath(forward_sent, forward_received, forward.points, forward_segments)
  proof rules.floors_are_beneath(
    backward_sent, backward_received, backward.points, backward_segments,
  )

  // Marking the resets moves no floor, in either direction.
  proof rules.drifts_are_limited(forward, forward_segments, options)
  proof rules.drifts_are_limited(backward, backward_segments, options)
  Judgment {
    forward,
    backward,
    report: Report { forward: forward_segments, backward: backward_segments },
  }
}

// Has the two directions list each of the clocks' steps alike.
pub fn reconcile(edit forward: Direction, edit backward: Direction, rates: [Rate], options: Options)
    fails Overflow {
  proved require forward.faces(backward), forward.limit == backward.limit
  claim if forward.is_ordinary() and backward.is_ordinary() { succeeds }
  claim forward.has_probes_of(old forward), backward.has_probes_of(old backward)

  clocks.add_hidden_steps(edit forward, edit backward, options)
  ends.add_hidden_resets(edit forward, backward, options)
  ends.add_hidden_resets(edit backward, forward, options)
  spanned.add_hidden_resets(edit forward, backward, options)
  spanned.add_hidden_resets(edit backward, forward, options)
  moments.align(edit forward, edit backward, options)
  if idle.share_drift(edit forward, edit backward, rates, options) {
    moments.align(edit forward, edit backward, options)
  }

  gaps.agree(edit forward, edit backward, options)
  clocks.mark(edit forward, edit backward)
}
