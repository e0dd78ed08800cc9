// Removes clock drift and sudden steps from one-way delay measurements.

import ./src/clocks
import ./src/direction { Direction }
import ./src/ends
import ./src/gaps
import ./src/gradual
import ./src/idle { Rate }
import ./src/line { Overflow }
import ./src/moments
import ./src/options { Options }
import ./src/probes { are_ordinary }
import ./src/resets
import ./src/rules
import ./src/segment { Segment }
import ./src/series/carry
import ./src/series/course
import ./src/series/crossings
import ./src/series/history { History }
import ./src/series/repeats
import ./src/series/unlisting
import ./src/spanned

// The receive time of a probe that never arrived, before and after correction.
export const lost = probes.lost

// A line's drift is a fraction of this.
export const unit_drift = line.unit_drift

pub type Problem = sizes_differ | overflow | damaged_history

// Each direction's segments, in order. A direction in which nothing arrived has none.
pub data Report { forward: List<Segment>, backward: List<Segment> }

export fn default_options() -> Options { Options {} }

// Replaces each receive time with the nanoseconds that the probe spent queueing. Each direction's
// probes are in the order they were sent, and each time is by the clock of the host that took it.
export fn correct(
  forward_sent: [Int],
  edit forward_received: [Int],
  backward_sent: [Int],
  edit backward_received: [Int],
  options: Options = Options {},
) -> Report fails Problem {
  spec sizes_agree =
    forward_sent.size == forward_received.size and backward_sent.size == backward_received.size

  claim never panics
  claim terminates
  claim (fails :sizes_differ) == not sizes_agree
  claim never (fails :damaged_history)
  claim if are_ordinary(forward_sent, old forward_received)
      and are_ordinary(backward_sent, old backward_received)
      and options.max_drift_ppm <= 10_000 {
    succeeds
  }

  claim if fails {
    forward_received == old forward_received and backward_received == old backward_received
  }

  claim if succeeds {
    rules.is_lost_or_not_negative(forward_received, old forward_received)
  }

  claim if succeeds {
    rules.is_lost_or_not_negative(backward_received, old backward_received)
  }

  claim if succeeds {
    rules.is_corrected(forward_received, forward_sent, old forward_received, result.forward)
  }

  claim if succeeds {
    rules.is_corrected(backward_received, backward_sent, old backward_received, result.backward)
  }

  claim if succeeds {
    resets.are_paired(result.forward, result.backward, options.match_tolerance)
  }

  claim if succeeds {
    resets.are_paired(result.backward, result.forward, options.match_tolerance)
  }

  claim if succeeds {
    resets.have_a_step(result.forward, result.backward, options.min_step)
  }

  claim if succeeds {
    segment.have_fitting_causes(result.forward, options.min_step, options.min_step)
  }

  claim if succeeds {
    segment.have_fitting_causes(result.backward, options.min_step, options.min_step)
  }

  claim if succeeds {
    rules.shifts_are_jumps(
      result.forward,
      forward_sent,
      old forward_received,
      options.max_round_trip,
    )
  }

  claim if succeeds {
    rules.shifts_are_jumps(
      result.backward,
      backward_sent,
      old backward_received,
      options.max_round_trip,
    )
  }

  claim if succeeds {
    rules.resets_are_no_later(
      result.forward,
      forward_sent,
      old forward_received,
      result.backward,
      backward_sent,
      old backward_received,
      options,
    )
  }

  claim if succeeds {
    rules.resets_are_no_later(
      result.backward,
      backward_sent,
      old backward_received,
      result.forward,
      forward_sent,
      old forward_received,
      options,
    )
  }

  claim if succeeds {
    rules.clear_resets_are_no_later(
      result.forward,
      forward_sent,
      old forward_received,
      forward_received,
      result.backward,
      backward_sent,
      old backward_received,
      backward_received,
      options,
    )
  }

  claim if succeeds {
    rules.clear_resets_are_no_later(
      result.backward,
      backward_sent,
      old backward_received,
      backward_received,
      result.forward,
      forward_sent,
      old forward_received,
      forward_received,
      options,
    )
  }

  claim if succeeds { rules.drift_within(result.forward, options.max_drift_ppm) }
  claim if succeeds { rules.drift_within(result.backward, options.max_drift_ppm) }

  if forward_sent.size != forward_received.size or backward_sent.size != backward_received.size {
    fail Problem.sizes_differ
  }

  // Everything that can fail comes before the first write.
  (report, forward_delays, backward_delays) = {
    var (forward, backward) =
      direction.measure(forward_sent, forward_received, backward_sent, backward_received, options)
    reconcile(edit forward, edit backward, Rate.all, options)
    gradual.unlist(edit forward, edit backward, options)
    (forward_segments, backward_segments) = resets.marked(forward, backward, options)
    proof rules.floors_are_beneath(forward_sent, forward_received, forward.points, forward_segments)
    proof rules.floors_are_beneath(
      backward_sent, backward_received, backward.points, backward_segments,
    )
    proof rules.shifts_are_true(forward_sent, forward_received, forward, forward_segments)

    // The prover can do without this one, but it's the same argument as for the forward direction.
    proof rules.shifts_are_true(backward_sent, backward_received, backward, backward_segments)
    proof rules.drifts_are_limited(forward, forward_segments, options)

    // This one is also kept only to match the forward direction.
    proof rules.drifts_are_limited(backward, backward_segments, options)
    proof rules.resets_are_together(
      forward_segments, forward_sent, forward_received, forward, backward_segments, backward_sent,
      backward_received, backward, options,
    )
    proof rules.resets_are_together(
      backward_segments, backward_sent, backward_received, backward, forward_segments, forward_sent,
      forward_received, forward, options,
    )

    forward_queueing = probes.queueing(forward_sent, forward_received, forward_segments)
    backward_queueing = probes.queueing(backward_sent, backward_received, backward_segments)

    // Without these, the search for a probe on each floor is a long one.
    proof rules.floors_are_touched(
      forward_queueing, forward_sent, forward_received, forward.points, forward_segments,
    )
    proof rules.floors_are_touched(
      backward_queueing, backward_sent, backward_received, backward.points, backward_segments,
    )
    proof rules.clear_resets_are_together(
      forward_segments, forward_sent, forward_received, forward_queueing, forward,
      backward_segments, backward_sent, backward_received, backward_queueing, backward, options,
    )
    proof rules.clear_resets_are_together(
      backward_segments, backward_sent, backward_received, backward_queueing, backward,
      forward_segments, forward_sent, forward_received, forward_queueing, forward, options,
    )

    (
      Report { forward: forward_segments, backward: backward_segments },
      forward_queueing,
      backward_queueing,
    )
  } catch Overflow(_) {
    fail Problem.overflow
  }

  forward_received.copy_from(forward_delays)
  backward_received.copy_from(backward_delays)
  report
}

// A batch's report, and the history to give with the next batch.
pub data Continuation { report: Report, history: List<u8> }

// Corrects a batch as `correct` does, but as the next in a series. `saved` is the history that the
// last batch returned, or is empty for the first. A batch may begin with the series' last probes.
export fn correct_next(
  forward_sent: [Int],
  edit forward_received: [Int],
  backward_sent: [Int],
  edit backward_received: [Int],
  saved: [u8],
  options: Options = Options {},
) -> Continuation fails Problem {
  spec sizes_agree =
    forward_sent.size == forward_received.size and backward_sent.size == backward_received.size

  claim never panics
  claim terminates
  claim (fails :sizes_differ) == not sizes_agree
  claim if fails {
    forward_received == old forward_received and backward_received == old backward_received
  }

  claim if succeeds {
    rules.is_lost_or_not_negative(forward_received, old forward_received)
  }

  claim if succeeds {
    rules.is_lost_or_not_negative(backward_received, old backward_received)
  }

  claim if succeeds {
    rules.is_corrected_in_series(
      forward_received,
      forward_sent,
      old forward_received,
      result.report.forward,
    )
  }

  claim if succeeds {
    rules.is_corrected_in_series(
      backward_received,
      backward_sent,
      old backward_received,
      result.report.backward,
    )
  }

  claim if succeeds { is_fitting(result.report, options) }

  if forward_sent.size != forward_received.size or backward_sent.size != backward_received.size {
    fail Problem.sizes_differ
  }

  var before = History { options }
  if not saved.is_empty() { before = History.of(saved) else fail Problem.damaged_history }

  // Everything that can fail comes before the first write.
  (report, next, forward_delays, backward_delays) = {
    (report, next) =
      judge(forward_sent, forward_received, backward_sent, backward_received, before, options)
    forward_queueing = probes.queueing(forward_sent, forward_received, report.forward)
    backward_queueing = probes.queueing(backward_sent, backward_received, report.backward)
    (report, next.saved(), forward_queueing, backward_queueing)
  } catch Overflow(_) {
    fail Problem.overflow
  }

  forward_received.copy_from(forward_delays)
  backward_received.copy_from(backward_delays)
  Continuation { report, history: next }
}

// A reset's halves are both in the report, and match. No floor is steeper than the caller allows,
// and only a direction's first segment is a start, or carries a floor on.
spec fn is_fitting(report: Report, options: Options) -> Bool {
  resets.are_paired(report.forward, report.backward, options.match_tolerance)
    and resets.are_paired(report.backward, report.forward, options.match_tolerance)
    and rules.drift_within(report.forward, options.max_drift_ppm)
    and rules.drift_within(report.backward, options.max_drift_ppm)
    and course.begin_once(report.forward)
    and course.begin_once(report.backward)
}

// Returns the segments of a batch in a series, and the history after it.
fn judge(
  forward_sent: [Int],
  forward_received: [Int],
  backward_sent: [Int],
  backward_received: [Int],
  history: History,
  options: Options,
) -> (Report, History) fails Overflow {
  require forward_sent.size == forward_received.size, backward_sent.size == backward_received.size
  claim if succeeds {
    rules.are_floors(result.0.forward, forward_sent, forward_received)
  }

  claim if succeeds {
    rules.are_floors(result.0.backward, backward_sent, backward_received)
  }

  claim if succeeds { is_fitting(result.0, options) }

  ours = repeats.of(history.forward, forward_sent, forward_received, options)
  theirs = repeats.of(history.backward, backward_sent, backward_received, options)
  judged = judge_new(
    forward_sent[ours.end..],
    forward_received[ours.end..],
    backward_sent[theirs.end..],
    backward_received[theirs.end..],
    history,
    options,
  )
  if judged is some((report, next)) {
    forward = ours.followed_by(report.forward, theirs)
    backward = theirs.followed_by(report.backward, ours)
    proof repeats.floors_are_joined(
      forward, report.forward, forward_sent, forward_received, ours, theirs, options,
    )
    proof repeats.floors_are_joined(
      backward, report.backward, backward_sent, backward_received, theirs, ours, options,
    )
    return (Report { forward, backward }, next)
  }

  judge_afresh(forward_sent, forward_received, backward_sent, backward_received, options)
}

// Does the same for the probes after a batch's repeats, or returns none if they don't carry the
// series on.
fn judge_new(
  forward_sent: [Int],
  forward_received: [Int],
  backward_sent: [Int],
  backward_received: [Int],
  history: History,
  options: Options,
) -> (Report, History)? fails Overflow {
  require forward_sent.size == forward_received.size, backward_sent.size == backward_received.size
  claim if succeeds and result is some((report, _)) {
    rules.are_floors(report.forward, forward_sent, forward_received)
      and rules.are_floors(report.backward, backward_sent, backward_received)
      and repeats.begins_with_arrival(report.forward, forward_received)
      and repeats.begins_with_arrival(report.backward, backward_received)
      and is_fitting(report, options)
  }

  forward_points = probes.arrived(forward_sent, forward_received)
  backward_points = probes.arrived(backward_sent, backward_received)
  if not history.leads_to(forward_points, backward_points, options) { return none }
  (our_sent, our_received) = history.forward.joined(forward_sent, forward_received)
  (their_sent, their_received) = history.backward.joined(backward_sent, backward_received)
  var (forward, backward) =
    direction.measure(our_sent, our_received, their_sent, their_received, options)

  // The carried floors follow a wandering rate, and can tell it from a slow queue better than these
  // few points could.
  reconcile(edit forward, edit backward, [:steady], options)
  are_known = history.forward.footing.is_known and history.backward.footing.is_known
  raised = (
    are_known and crossings.propose_raised_end(edit forward, options),
    are_known and crossings.propose_raised_end(edit backward, options),
  )
  var (ours, theirs) = carry.follow(forward, backward, raised, history)
  unlisting.unlist_queues(edit ours, edit theirs)
  (forward_segments, backward_segments) = course.paired(
    ours.course(history.forward).listing(forward_points, forward_sent.size, options),
    theirs.course(history.backward).listing(backward_points, backward_sent.size, options),
    options,
  )
  proof rules.floors_are_beneath(forward_sent, forward_received, forward_points, forward_segments)
  proof rules.floors_are_beneath(
    backward_sent, backward_received, backward_points, backward_segments,
  )
  next = carry.history_after(history, ours, forward_segments, theirs, backward_segments)
  (Report { forward: forward_segments, backward: backward_segments }, next)
}

// Returns the segments that `correct` would, and a history of this batch alone.
fn judge_afresh(
  forward_sent: [Int],
  forward_received: [Int],
  backward_sent: [Int],
  backward_received: [Int],
  options: Options,
) -> (Report, History) fails Overflow {
  require forward_sent.size == forward_received.size, backward_sent.size == backward_received.size
  claim if succeeds {
    rules.are_floors(result.0.forward, forward_sent, forward_received)
  }

  claim if succeeds {
    rules.are_floors(result.0.backward, backward_sent, backward_received)
  }

  claim if succeeds { is_fitting(result.0, options) }

  var (forward, backward) =
    direction.measure(forward_sent, forward_received, backward_sent, backward_received, options)
  reconcile(edit forward, edit backward, Rate.all, options)
  gradual.unlist(edit forward, edit backward, options)
  (forward_segments, backward_segments) = resets.marked(forward, backward, options)
  proof rules.floors_are_beneath(forward_sent, forward_received, forward.points, forward_segments)
  proof rules.floors_are_beneath(
    backward_sent, backward_received, backward.points, backward_segments,
  )

  // Marking the resets moves no floor, in either direction.
  proof rules.drifts_are_limited(forward, forward_segments, options)
  proof rules.drifts_are_limited(backward, backward_segments, options)

  // Times that are too wild to carry a floor through mustn't cost the batch its answer.
  empty = History { options }
  next = {
    (ours, theirs) = carry.follow(forward, backward, (false, false), empty)
    carry.history_after(empty, ours, forward_segments, theirs, backward_segments)
  } catch Overflow(_) {
    copy empty
  }

  (Report { forward: forward_segments, backward: backward_segments }, next)
}

// Has the two directions list each of the clocks' steps alike.
fn reconcile(edit forward: Direction, edit backward: Direction, rates: [Rate], options: Options)
    fails Overflow {
  proved require forward.faces(backward), forward.limit == backward.limit
  claim if forward.is_ordinary() and backward.is_ordinary() { succeeds }
  claim forward.has_probes_of(old forward), backward.has_probes_of(old backward)

  clocks.add_hidden_steps(edit forward, edit backward, options)
  ends.add_hidden_resets(edit forward, backward, options)
  ends.add_hidden_resets(edit backward, forward, options)
  spanned.add_hidden_resets(edit forward, backward, options)
  spanned.add_hidden_resets(edit backward, forward, options)
  moments.align(edit forward, edit backward, options)
  if idle.share_drift(edit forward, edit backward, rates, options) {
    moments.align(edit forward, edit backward, options)
  }

  gaps.agree(edit forward, edit backward, options)
  clocks.mark(edit forward, edit backward)
}
