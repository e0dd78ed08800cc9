// Corrects probes as a series of batches, and puts the answers together.

import random
import ./network { Link, Network, Probes }
import /undrift { Report, correct_next, lost }
import /src/options { Options }
import /src/segment { Cause, Segment }
import /src/traces { us }

// A segment, whose first probe is numbered through the whole series.
pub data Entry { at: Int, cause: Cause, shift: Int }

// One direction's probes, and its segments so far.
pub data Side { probes: Probes, done: Size = 0, entries: List<Entry> = [] }

pub data Series {
  forward: Side,
  backward: Side,
  history: List<u8> = [],
  options: Options = Options {},
}

pub fn Series.new(take link: Link) -> Series {
  Series { forward: Side { probes: link.forward }, backward: Side { probes: link.backward } }
}

pub fn Series.on(hosts: Network) -> Series { Series(hosts.link()) }

// Gives a batch that ends before each direction's probe with this number.
pub fn Series.give(edit self, forward_to: Int, backward_to: Int) -> Report {
  var (forward_sent, forward) = @forward.batch(forward_to)
  var (backward_sent, backward) = @backward.batch(backward_to)
  next = correct_next(forward_sent, edit forward, backward_sent, edit backward, @history, @options)
  @forward.receive(forward, next.report.forward)
  @backward.receive(backward, next.report.backward)
  @history = next.history
  expect @history.size <= 100_000
  next.report
}

// Gives the probes before this one in batches of one size, or else all of them.
pub fn Series.run(edit self, size: Int = 60, to: Int = Int.max_value()) {
  while @forward.done < min(to, @forward.probes.sent.size)
      or @backward.done < min(to, @backward.probes.sent.size) {
    end = min(max(@forward.done, @backward.done) + size, to)
    _ = @give(end, end)
  }
}

// Gives all of the probes in batches that each cover this much of their send times.
pub fn Series.run_by_time(edit self, period: Int) {
  var end = 0
  while @forward.done < @forward.probes.sent.size or @backward.done < @backward.probes.sent.size {
    end += period
    _ = @give(@forward.sent_before(end), @backward.sent_before(end))
  }
}

fn Side.sent_before(self, time: Int) -> Size { @probes.sent.partition_point(sent => sent < time) }

// Gives the rest in batches of random sizes, some of which are empty.
pub fn Series.run_at_random(edit self, seed: Int) {
  var rng = random.stream(seed, 77)
  most = [20, 100, 100, 1000][rng.below(4)]
  while @forward.done < @forward.probes.sent.size or @backward.done < @backward.probes.sent.size {
    end = max(@forward.done, @backward.done) + rng.below(if rng.chance(0.3) { 4 } else { most })
    _ = @give(end, end)
  }
}

pub fn Side.batch(self, to: Int) -> (List<Int>, List<Int>) {
  end = to.clamp(@done, @probes.sent.size)
  (copy @probes.sent[@done..end], copy @probes.received[@done..end])
}

fn Side.receive(edit self, delays: [Int], segments: [Segment]) {
  @entries.extend(segments.map(each => Entry {
    at: @done + each.from,
    cause: each.cause,
    shift: each.shift,
  }))

  for i, delay in delays { @probes.received[@done + i] = delay }
  @done += delays.size
}

pub fn Side.lose(edit self, from: Size, to: Size) {
  for i in from..to { (@probes.received[i], @probes.queueing[i]) = (lost, lost) }
}

// Returns the segments after the first that don't carry a floor on.
pub fn Side.changes(self) -> List<Entry> { @entries[1..].filter(each => each.cause != :continued) }

pub fn Side.steps(self) -> List<Entry> { @changes().filter(each => each.cause != :drift_change) }

// Returns the probes whose corrected delays are further than this from the true queueing.
pub fn Series.wrong(self, tolerance: Int = 10 * us) -> (List<Int>, List<Int>) {
  (@forward.probes.wrong(tolerance), @backward.probes.wrong(tolerance))
}

// Every delay from this probe on is within a step of the true queueing, and the series never
// started afresh.
pub fn Series.expect_right_from(self, from: Int) {
  for side in [@forward, @backward] {
    expect (side.probes.wrong().last() else -1) < from
    expect side.entries.count(entry => entry.cause is :start) == 1
  }
}

// Every delay is right, and each batch's one segment carries on from the first's.
pub fn Series.expect_carried(self, tolerance: Int = 10 * us) {
  expect @wrong(tolerance) == ([], [])
  for side in [@forward, @backward] {
    expect side.entries[0].cause is :start and side.changes() == []
    expect side.entries.all(entry => entry.shift == 0)
  }
}

pub fn expect_entries(got: [Entry], want: [Entry], tolerance: Int = 10 * us) {
  expect got.map(each => (each.at, each.cause)) == want.map(each => (each.at, each.cause))
  for i, entry in got { expect (entry.shift - want[i].shift).abs() <= tolerance }
}
