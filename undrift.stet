// Removes clock drift and sudden steps from one-way delay measurements.

import ./src/direction { Direction }
import ./src/ends
import ./src/line { Overflow }
import ./src/options { Options }
import ./src/probes
import ./src/resets
import ./src/segment { Segment }

// The receive time of a probe that never arrived, before and after correction.
export const lost = probes.lost

// A line's drift is a fraction of this.
export const unit_drift = line.unit_drift

pub type Problem = sizes_differ | overflow

// Each direction's segments, in order. A direction in which nothing arrived has none.
pub data Report { forward: List<Segment>, backward: List<Segment> }

export fn default_options() -> Options { Options {} }

// Replaces each receive time with the nanoseconds that the probe spent queueing. Each direction's
// probes are in the order they were sent, and each time is by the clock of the host that took it.
export fn correct(
  forward_sent: [Int],
  edit forward_received: [Int],
  backward_sent: [Int],
  edit backward_received: [Int],
  options: Options = Options {},
) -> Report fails Problem {
  if forward_sent.size != forward_received.size or backward_sent.size != backward_received.size {
    fail Problem.sizes_differ
  }

  // Everything that can fail comes before the first write.
  (report, forward_delays, backward_delays) = {
    (forward, backward) = find_segments(
      Direction.measure(forward_sent, forward_received, options),
      Direction.measure(backward_sent, backward_received, options),
      options,
    )

    (
      Report { forward, backward },
      probes.queueing(forward_sent, forward_received, forward),
      probes.queueing(backward_sent, backward_received, backward),
    )
  } catch Overflow(_) {
    fail Problem.overflow
  }

  forward_received.copy_from(forward_delays)
  backward_received.copy_from(backward_delays)
  report
}

fn find_segments(
  take forward: Direction,
  take backward: Direction,
  options: Options,
) -> (List<Segment>, List<Segment>) fails Overflow {
  ends.add_hidden_resets(edit forward, backward, options)
  ends.add_hidden_resets(edit backward, forward, options)
  resets.marked(forward, backward, options)
}
