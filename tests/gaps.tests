// A shift leaves out the drift between two probes, and a clock's own jump is no time to drift in.

import ./support/network { Probes }
import /src/segment { Segment }
import /src/traces { ms, second }

const hour = 3600 * second

// Returns the segments of a lone direction that drifts by 35 ppm, if the sender's clock and the
// receiver's are each set forward by this much at probe 1000.
fn after_jumps(senders: Int, receivers: Int) -> List<Segment> {
  var probes = Probes {}
  for i in 0..2000 {
    probes.sent.push(i * second + i / 1000 * senders)
    probes.received.push(i * second + 10 * ms + i * 35_000 + i / 1000 * receivers)
  }

  network.outcome(probes, Probes {}).report.forward
}

test "a sender's clock that goes back an hour makes a shift of an hour" {
  [_, step] = after_jumps(-hour, 0) else panic("there isn't one step")
  expect (step.from, step.cause) == (1000, :route_change)
  expect (step.shift - hour).abs() <= 1000
}

test "a receiver's hour isn't time to drift in, though the send times slip back a little too" {
  expect (after_jumps(-1100 * ms, -hour)[1].shift - (1100 * ms - hour)).abs() <= 100_000
}
