// Judges a batch as the next in a series. Start here to read this folder, whose modules serve only
// `correct_next`.

import ../batch { Judgment, Report }
import ../direction
import ../line { Overflow }
import ../options { Options }
import ../probes
import ../resets
import ../rules
import ./carry
import ./course
import ./crossings
import ./handover
import ./history { History }
import ./repeats
import ./unlisting

// A reset's halves are both in the report, and match. No floor is steeper than the caller allows,
// and only a direction's first segment is a start, or carries a floor on.
pub spec fn is_fitting(report: Report, options: Options) -> Bool {
  resets.are_paired(report.forward, report.backward, options.match_tolerance)
    and resets.are_paired(report.backward, report.forward, options.match_tolerance)
    and rules.drift_within(report.forward, options.max_drift_ppm)
    and rules.drift_within(report.backward, options.max_drift_ppm)
    and course.begin_once(report.forward)
    and course.begin_once(report.backward)
}

// Returns the segments of a batch in a series, and the history after it.
pub fn judge(
  forward_sent: [Int],
  forward_received: [Int],
  backward_sent: [Int],
  backward_received: [Int],
  history: History,
  options: Options,
) -> (Report, History) fails Overflow {
  require forward_sent.size == forward_received.size, backward_sent.size == backward_received.size
  claim if succeeds {
    rules.are_floors(result.0.forward, forward_sent, forward_received)
  }

  claim if succeeds {
    rules.are_floors(result.0.backward, backward_sent, backward_received)
  }

  claim if succeeds { is_fitting(result.0, options) }

  ours = repeats.of(history.forward, forward_sent, forward_received, options)
  theirs = repeats.of(history.backward, backward_sent, backward_received, options)
  judged = judge_new(
    forward_sent[ours.end..],
    forward_received[ours.end..],
    backward_sent[theirs.end..],
    backward_received[theirs.end..],
    history,
    options,
  )
  if judged is some((report, next)) {
    forward = ours.followed_by(report.forward, theirs)
    backward = theirs.followed_by(report.backward, ours)
    proof repeats.floors_are_joined(
      forward, report.forward, forward_sent, forward_received, ours, theirs, options,
    )
    proof repeats.floors_are_joined(
      backward, report.backward, backward_sent, backward_received, theirs, ours, options,
    )
    return (Report { forward, backward }, next)
  }

  judge_afresh(forward_sent, forward_received, backward_sent, backward_received, options)
}

// Does the same for the probes after a batch's repeats, or returns none if they don't carry the
// series on.
fn judge_new(
  forward_sent: [Int],
  forward_received: [Int],
  backward_sent: [Int],
  backward_received: [Int],
  history: History,
  options: Options,
) -> (Report, History)? fails Overflow {
  require forward_sent.size == forward_received.size, backward_sent.size == backward_received.size
  claim if succeeds and result is some((report, _)) {
    rules.are_floors(report.forward, forward_sent, forward_received)
      and rules.are_floors(report.backward, backward_sent, backward_received)
      and repeats.begins_with_arrival(report.forward, forward_received)
      and repeats.begins_with_arrival(report.backward, backward_received)
      and is_fitting(report, options)
  }

  forward_points = probes.arrived(forward_sent, forward_received)
  backward_points = probes.arrived(backward_sent, backward_received)
  if not history.leads_to(forward_points, backward_points, options) { return none }
  (our_sent, our_received) = history.forward.joined(forward_sent, forward_received)
  (their_sent, their_received) = history.backward.joined(backward_sent, backward_received)
  var (forward, backward) =
    direction.measure(our_sent, our_received, their_sent, their_received, options)

  // The carried floors follow a wandering rate, and can tell it from a slow queue better than these
  // few points could.
  batch.reconcile(edit forward, edit backward, [:steady], options)
  are_known = history.forward.footing.is_known and history.backward.footing.is_known
  raised = (
    are_known and crossings.propose_raised_end(edit forward, options),
    are_known and crossings.propose_raised_end(edit backward, options),
  )
  var (ours, theirs) = carry.follow(forward, backward, raised, history)
  unlisting.unlist_queues(edit ours, edit theirs)
  (forward_segments, backward_segments) = course.paired(
    ours.course(history.forward).listing(forward_points, forward_sent.size, options),
    theirs.course(history.backward).listing(backward_points, backward_sent.size, options),
    options,
  )
  proof rules.floors_are_beneath(forward_sent, forward_received, forward_points, forward_segments)
  proof rules.floors_are_beneath(
    backward_sent, backward_received, backward_points, backward_segments,
  )
  next = handover.history_after(history, ours, forward_segments, theirs, backward_segments)
  (Report { forward: forward_segments, backward: backward_segments }, next)
}

// Returns the segments that `correct` would, and a history of this batch alone.
fn judge_afresh(
  forward_sent: [Int],
  forward_received: [Int],
  backward_sent: [Int],
  backward_received: [Int],
  options: Options,
) -> (Report, History) fails Overflow {
  require forward_sent.size == forward_received.size, backward_sent.size == backward_received.size
  claim if succeeds {
    rules.are_floors(result.0.forward, forward_sent, forward_received)
  }

  claim if succeeds {
    rules.are_floors(result.0.backward, backward_sent, backward_received)
  }

  claim if succeeds { is_fitting(result.0, options) }

  Judgment { forward, backward, report } =
    batch.judge(forward_sent, forward_received, backward_sent, backward_received, options)

  // Times that are too wild to carry a floor through mustn't cost the batch its answer.
  empty = History { options }
  next = {
    (ours, theirs) = carry.follow(forward, backward, (false, false), empty)
    handover.history_after(empty, ours, report.forward, theirs, report.backward)
  } catch Overflow(_) {
    copy empty
  }

  (report, next)
}
