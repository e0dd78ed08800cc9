// Corrects probes as a series of batches, and puts the answers together.

import random
import ./network { Link, Network, Probes }
import /undrift { Report, correct_next, lost }
import /src/options { Options }
import /src/segment { Cause, Segment }
import /src/traces { ms, us }

// A segment, whose first probe is numbered through the whole series.
pub data Entry { at: Int, cause: Cause, shift: Int }

// One direction's probes, and what has been returned for them. The probes keep their receive times,
// so that they can be given again. The next batch begins at probe `done`, unless it overlaps.
pub data Side { probes: Probes, delays: List<Int>, done: Size = 0, entries: List<Entry> = [] }

fn Side.new(take probes: Probes) -> Side { Side { delays: copy probes.received, probes } }

// Each direction's corrected delays in one batch, and its report.
pub data Answer { forward: List<Int>, backward: List<Int>, report: Report }

pub data Series {
  forward: Side,
  backward: Side,
  history: List<u8> = [],
  options: Options = Options {},
}

pub fn Series.new(take link: Link) -> Series {
  Series { forward: Side(link.forward), backward: Side(link.backward) }
}

pub fn Series.on(hosts: Network) -> Series { Series(hosts.link()) }

// Gives a batch of each direction's probes from the first number up to the second.
pub fn Series.give_between(edit self, ours: (Int, Int), theirs: (Int, Int)) -> Answer {
  var (forward_sent, forward) = @forward.batch(ours.0, ours.1)
  var (backward_sent, backward) = @backward.batch(theirs.0, theirs.1)
  next = correct_next(forward_sent, edit forward, backward_sent, edit backward, @history, @options)
  @forward.receive(ours.0, forward, next.report.forward)
  @backward.receive(theirs.0, backward, next.report.backward)
  @history = next.history
  expect @history.size <= 100_000
  Answer { forward, backward, report: next.report }
}

// Gives the next batch, which ends before each direction's probe with this number.
pub fn Series.give(edit self, forward_to: Int, backward_to: Int) -> Answer {
  @give_between(@forward.next(forward_to), @backward.next(backward_to))
}

fn Side.next(self, to: Int) -> (Int, Int) { (@done, to.clamp(@done, @probes.sent.size)) }

// Gives the probes before this one in batches of one size, or else all of them.
pub fn Series.run(edit self, size: Int = 60, to: Int = Int.max_value()) {
  while @forward.done < min(to, @forward.probes.sent.size)
      or @backward.done < min(to, @backward.probes.sent.size) {
    end = min(max(@forward.done, @backward.done) + size, to)
    _ = @give(end, end)
  }
}

// Gives all of the probes in batches that each cover this much of their send times.
pub fn Series.run_by_time(edit self, period: Int) {
  var end = 0
  while @forward.done < @forward.probes.sent.size or @backward.done < @backward.probes.sent.size {
    end += period
    _ = @give(@forward.sent_before(end), @backward.sent_before(end))
  }
}

fn Side.sent_before(self, time: Int) -> Size { @probes.sent.partition_point(sent => sent < time) }

// Gives the rest in batches of random sizes, some of which are empty.
pub fn Series.run_at_random(edit self, seed: Int) {
  var rng = random.stream(seed, 77)
  most = [20, 100, 100, 1000][rng.below(4)]
  while @forward.done < @forward.probes.sent.size or @backward.done < @backward.probes.sent.size {
    end = max(@forward.done, @backward.done) + rng.below(if rng.chance(0.3) { 4 } else { most })
    _ = @give(end, end)
  }
}

pub fn Side.batch(self, from: Size, to: Size) -> (List<Int>, List<Int>) {
  (copy @probes.sent[from..to], copy @probes.received[from..to])
}

fn Side.receive(edit self, from: Size, delays: [Int], segments: [Segment]) {
  @entries.extend(segments.map(each => Entry {
    at: from + each.from,
    cause: each.cause,
    shift: each.shift,
  }))

  for i, delay in delays { @delays[from + i] = delay }
  @done = from + delays.size
}

pub fn Side.lose(edit self, from: Size, to: Size) {
  for i in from..to { (@probes.received[i], @probes.queueing[i]) = (lost, lost) }
}

// Returns the segments after the first that don't carry a floor on.
pub fn Side.changes(self) -> List<Entry> { @entries[1..].filter(each => each.cause != :continued) }

pub fn Side.steps(self) -> List<Entry> { @changes().filter(each => each.cause != :drift_change) }

// Returns the probes whose corrected delays are further than this from the true queueing.
pub fn Side.wrong(self, tolerance: Int = ms) -> List<Int> {
  Probes { received: @delays, queueing: @probes.queueing }.wrong(tolerance)
}

pub fn Series.wrong(self, tolerance: Int = 10 * us) -> (List<Int>, List<Int>) {
  (@forward.wrong(tolerance), @backward.wrong(tolerance))
}

// Every delay from this probe on is within a step of the true queueing, and the series never
// started afresh.
pub fn Series.expect_right_from(self, from: Int) {
  for side in [@forward, @backward] {
    expect (side.wrong().last() else -1) < from
    expect side.entries.count(entry => entry.cause is :start) == 1
  }
}

// Every delay is right, and each batch's one segment carries on from the first's.
pub fn Series.expect_carried(self, tolerance: Int = 10 * us) {
  expect @wrong(tolerance) == ([], [])
  for side in [@forward, @backward] {
    expect side.entries[0].cause is :start and side.changes() == []
    expect side.entries.all(entry => entry.shift == 0)
  }
}

pub fn expect_entries(got: [Entry], want: [Entry], tolerance: Int = 10 * us) {
  expect got.map(each => (each.at, each.cause)) == want.map(each => (each.at, each.cause))
  for i, entry in got { expect (entry.shift - want[i].shift).abs() <= tolerance }
}
