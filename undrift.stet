// Removes clock drift and sudden steps from one-way delay measurements.

import ./src/batch { Judgment }
import ./src/line { Overflow }
import ./src/options { Options }
import ./src/probes { are_ordinary }
import ./src/resets
import ./src/rules
import ./src/segment
import ./src/series/history { History }
import ./src/series/series

// The receive time of a probe that never arrived, before and after correction.
export const lost = probes.lost

// A line's drift is a fraction of this.
export const unit_drift = line.unit_drift

pub type Problem = sizes_differ | overflow | damaged_history

pub type Report = batch.Report

export fn default_options() -> Options { Options {} }

// Replaces each receive time with the nanoseconds that the probe spent queueing. Each direction's
// probes are in the order they were sent, and each time is by the clock of the host that took it.
export fn correct(
  forward_sent: [Int],
  edit forward_received: [Int],
  backward_sent: [Int],
  edit backward_received: [Int],
  options: Options = Options {},
) -> Report fails Problem {
  spec sizes_agree =
    forward_sent.size == forward_received.size and backward_sent.size == backward_received.size

  claim never panics
  claim terminates
  claim (fails :sizes_differ) == not sizes_agree
  claim never (fails :damaged_history)
  claim if are_ordinary(forward_sent, old forward_received)
      and are_ordinary(backward_sent, old backward_received)
      and options.max_drift_ppm <= 10_000 {
    succeeds
  }

  claim if fails {
    forward_received == old forward_received and backward_received == old backward_received
  }

  claim if succeeds {
    rules.is_lost_or_not_negative(forward_received, old forward_received)
  }

  claim if succeeds {
    rules.is_lost_or_not_negative(backward_received, old backward_received)
  }

  claim if succeeds {
    rules.is_corrected(forward_received, forward_sent, old forward_received, result.forward)
  }

  claim if succeeds {
    rules.is_corrected(backward_received, backward_sent, old backward_received, result.backward)
  }

  claim if succeeds {
    resets.are_paired(result.forward, result.backward, options.match_tolerance)
  }

  claim if succeeds {
    resets.are_paired(result.backward, result.forward, options.match_tolerance)
  }

  claim if succeeds {
    resets.have_a_step(result.forward, result.backward, options.min_step)
  }

  claim if succeeds {
    segment.have_fitting_causes(result.forward, options.min_step, options.min_step)
  }

  claim if succeeds {
    segment.have_fitting_causes(result.backward, options.min_step, options.min_step)
  }

  claim if succeeds {
    rules.shifts_are_jumps(
      result.forward,
      forward_sent,
      old forward_received,
      options.max_round_trip,
    )
  }

  claim if succeeds {
    rules.shifts_are_jumps(
      result.backward,
      backward_sent,
      old backward_received,
      options.max_round_trip,
    )
  }

  claim if succeeds {
    rules.resets_are_no_later(
      result.forward,
      forward_sent,
      old forward_received,
      result.backward,
      backward_sent,
      old backward_received,
      options,
    )
  }

  claim if succeeds {
    rules.resets_are_no_later(
      result.backward,
      backward_sent,
      old backward_received,
      result.forward,
      forward_sent,
      old forward_received,
      options,
    )
  }

  claim if succeeds {
    rules.clear_resets_are_no_later(
      result.forward,
      forward_sent,
      old forward_received,
      forward_received,
      result.backward,
      backward_sent,
      old backward_received,
      backward_received,
      options,
    )
  }

  claim if succeeds {
    rules.clear_resets_are_no_later(
      result.backward,
      backward_sent,
      old backward_received,
      backward_received,
      result.forward,
      forward_sent,
      old forward_received,
      forward_received,
      options,
    )
  }

  claim if succeeds { rules.drift_within(result.forward, options.max_drift_ppm) }
  claim if succeeds { rules.drift_within(result.backward, options.max_drift_ppm) }

  if forward_sent.size != forward_received.size or backward_sent.size != backward_received.size {
    fail Problem.sizes_differ
  }

  // Everything that can fail comes before the first write.
  (report, forward_delays, backward_delays) = {
    Judgment { forward, backward, report } =
      batch.judge(forward_sent, forward_received, backward_sent, backward_received, options)
    proof rules.shifts_are_true(forward_sent, forward_received, forward, report.forward)

    // The prover can do without this one, but it's the same argument as for the forward direction.
    proof rules.shifts_are_true(backward_sent, backward_received, backward, report.backward)
    proof rules.resets_are_together(
      report.forward, forward_sent, forward_received, forward, report.backward, backward_sent,
      backward_received, backward, options,
    )
    proof rules.resets_are_together(
      report.backward, backward_sent, backward_received, backward, report.forward, forward_sent,
      forward_received, forward, options,
    )

    forward_queueing = probes.queueing(forward_sent, forward_received, report.forward)
    backward_queueing = probes.queueing(backward_sent, backward_received, report.backward)

    // Without these, the search for a probe on each floor is a long one.
    proof rules.floors_are_touched(
      forward_queueing, forward_sent, forward_received, forward.points, report.forward,
    )
    proof rules.floors_are_touched(
      backward_queueing, backward_sent, backward_received, backward.points, report.backward,
    )
    proof rules.clear_resets_are_together(
      report.forward, forward_sent, forward_received, forward_queueing, forward, report.backward,
      backward_sent, backward_received, backward_queueing, backward, options,
    )
    proof rules.clear_resets_are_together(
      report.backward, backward_sent, backward_received, backward_queueing, backward,
      report.forward, forward_sent, forward_received, forward_queueing, forward, options,
    )

    (report, forward_queueing, backward_queueing)
  } catch Overflow(_) {
    fail Problem.overflow
  }

  forward_received.copy_from(forward_delays)
  backward_received.copy_from(backward_delays)
  report
}

// A batch's report, and the history to give with the next batch.
pub data Continuation { report: Report, history: List<u8> }

// Corrects a batch as `correct` does, but as the next in a series. `saved` is the history that the
// last batch returned, or is empty for the first. A batch may begin with the series' last probes.
export fn correct_next(
  forward_sent: [Int],
  edit forward_received: [Int],
  backward_sent: [Int],
  edit backward_received: [Int],
  saved: [u8],
  options: Options = Options {},
) -> Continuation fails Problem {
  spec sizes_agree =
    forward_sent.size == forward_received.size and backward_sent.size == backward_received.size

  claim never panics
  claim terminates
  claim (fails :sizes_differ) == not sizes_agree
  claim if fails {
    forward_received == old forward_received and backward_received == old backward_received
  }

  claim if succeeds {
    rules.is_lost_or_not_negative(forward_received, old forward_received)
  }

  claim if succeeds {
    rules.is_lost_or_not_negative(backward_received, old backward_received)
  }

  claim if succeeds {
    rules.is_corrected_in_series(
      forward_received,
      forward_sent,
      old forward_received,
      result.report.forward,
    )
  }

  claim if succeeds {
    rules.is_corrected_in_series(
      backward_received,
      backward_sent,
      old backward_received,
      result.report.backward,
    )
  }

  claim if succeeds { series.is_fitting(result.report, options) }

  if forward_sent.size != forward_received.size or backward_sent.size != backward_received.size {
    fail Problem.sizes_differ
  }

  var before = History { options }
  if not saved.is_empty() { before = History.of(saved) else fail Problem.damaged_history }

  // Everything that can fail comes before the first write.
  (report, next, forward_delays, backward_delays) = {
    (report, next) = series.judge(
      forward_sent, forward_received, backward_sent, backward_received, before, options,
    )
    forward_queueing = probes.queueing(forward_sent, forward_received, report.forward)
    backward_queueing = probes.queueing(backward_sent, backward_received, report.backward)
    (report, next.saved(), forward_queueing, backward_queueing)
  } catch Overflow(_) {
    fail Problem.overflow
  }

  forward_received.copy_from(forward_delays)
  backward_received.copy_from(backward_delays)
  Continuation { report, history: next }
}
