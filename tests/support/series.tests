// Corrects probes as a series of batches, and puts the answers together.

import random
import ./formulas { probes }
import ./network { Network, Probes }
import /undrift { Report, correct_next, lost }
import /src/options { Options }
import /src/segment { Cause, Segment }
import /src/traces { ms, us }

// A segment, whose first probe is numbered through the whole series.
pub data Entry { at: Int, cause: Cause, shift: Int }

// One direction's probes, and its segments so far.
pub data Side { probes: Probes, done: Size = 0, entries: List<Entry> = [] }

pub data Series {
  forward: Side,
  backward: Side,
  history: List<u8> = [],
  options: Options = Options {},
}

pub fn Series.new(take forward: Probes, take backward: Probes) -> Series {
  Series { forward: Side { probes: forward }, backward: Side { probes: backward } }
}

pub fn Series.on(hosts: Network) -> Series {
  Series(
    hosts.probes(:near_clock, :forward_route, :far_clock),
    hosts.probes(:far_clock, :backward_route, :near_clock),
  )
}

// There's a probe each second, each way. The clocks drift by 35 ppm, and `clock` is any other
// error. `route` is added to the forward path.
pub fn Series.of(
  forward: fn(Int) -> Int,
  backward: fn(Int) -> Int,
  clock: fn(Int) -> Int,
  route: fn(Int) -> Int,
  count: Size = 3600,
) -> Series {
  Series(
    probes(i => 35 * us * i + clock(i) + route(i), forward, count: count),
    probes(i => -35 * us * i - clock(i), backward, count: count),
  )
}

pub fn Series.swapped(self) -> Series { Series { ..self, forward: @backward, backward: @forward } }

// Gives a batch that ends before each direction's probe with this number.
pub fn Series.give(edit self, forward_to: Int, backward_to: Int) -> Report {
  var (forward_sent, forward) = @forward.batch(forward_to)
  var (backward_sent, backward) = @backward.batch(backward_to)
  next = correct_next(forward_sent, edit forward, backward_sent, edit backward, @history, @options)
  @forward.receive(forward, next.report.forward)
  @backward.receive(backward, next.report.backward)
  @history = next.history
  expect @history.size <= 100_000
  next.report
}

// Gives the probes before this one in batches of one size, or else all of them.
pub fn Series.run(edit self, size: Int = 60, to: Int = Int.max_value()) {
  while @forward.done < min(to, @forward.probes.sent.size)
      or @backward.done < min(to, @backward.probes.sent.size) {
    end = min(max(@forward.done, @backward.done) + size, to)
    _ = @give(end, end)
  }
}

// Gives all of the probes in batches that each cover this much of their send times.
pub fn Series.run_by_time(edit self, period: Int) {
  var end = 0
  while @forward.done < @forward.probes.sent.size or @backward.done < @backward.probes.sent.size {
    end += period
    _ = @give(@forward.sent_before(end), @backward.sent_before(end))
  }
}

fn Side.sent_before(self, time: Int) -> Size { @probes.sent.partition_point(sent => sent < time) }

// Gives the rest in batches of random sizes, some of which are empty.
pub fn Series.run_at_random(edit self, seed: Int) {
  var rng = random.stream(seed, 77)
  most = [20, 100, 100, 1000][rng.below(4)]
  while @forward.done < @forward.probes.sent.size or @backward.done < @backward.probes.sent.size {
    end = max(@forward.done, @backward.done) + rng.below(if rng.chance(0.3) { 4 } else { most })
    _ = @give(end, end)
  }
}

pub fn Side.batch(self, to: Int) -> (List<Int>, List<Int>) {
  end = to.clamp(@done, @probes.sent.size)
  (copy @probes.sent[@done..end], copy @probes.received[@done..end])
}

fn Side.receive(edit self, delays: [Int], segments: [Segment]) {
  @entries.extend(segments.map(each => Entry {
    at: @done + each.from,
    cause: each.cause,
    shift: each.shift,
  }))

  for i, delay in delays { @probes.received[@done + i] = delay }
  @done += delays.size
}

pub fn Side.lose(edit self, from: Size, to: Size) {
  for i in from..to { (@probes.received[i], @probes.queueing[i]) = (lost, lost) }
}

// Returns the segments after the first that don't carry a floor on.
pub fn Side.changes(self) -> List<Entry> { @entries[1..].filter(each => each.cause != :continued) }

pub fn Side.steps(self) -> List<Entry> { @changes().filter(each => each.cause != :drift_change) }

// Returns the probes whose corrected delays are further than this from the true queueing.
pub fn Series.wrong(self, tolerance: Int = 10 * us) -> (List<Int>, List<Int>) {
  (@forward.probes.wrong(tolerance), @backward.probes.wrong(tolerance))
}

// Every delay from this probe on is within a step of the true queueing, and the series never
// started afresh.
pub fn Series.expect_right_from(self, from: Int) {
  for side in [@forward, @backward] {
    expect (side.probes.wrong().last() else -1) < from
    expect side.entries.count(entry => entry.cause is :start) == 1
  }
}

// Every delay is right, and each batch's one segment carries on from the first's.
pub fn Series.expect_carried(self, tolerance: Int = 10 * us) {
  expect @wrong(tolerance) == ([], [])
  for side in [@forward, @backward] {
    expect side.entries[0].cause is :start and side.changes() == []
    expect side.entries.all(entry => entry.shift == 0)
  }
}

pub fn expect_entries(got: [Entry], want: [Entry], tolerance: Int = 10 * us) {
  expect got.map(each => (each.at, each.cause)) == want.map(each => (each.at, each.cause))
  for i, entry in got { expect (entry.shift - want[i].shift).abs() <= tolerance }
}

pub fn nothing(_: Int) -> Int { 0 }

// A queue that builds from probe 300, and doesn't empty until 3300.
pub fn standing(i: Int) -> Int {
  if i < 3300 { endless(i) } else { 0 }
}

// The same, but it never empties.
pub fn endless(i: Int) -> Int {
  if i < 300 { return 0 }
  if i < 330 { 500 * us * (i - 300) } else { 15 * ms + 500 * us * (i % 30) }
}

// One that grows evenly from probe 300 to 900, and stays.
pub fn growing(i: Int) -> Int { 50 * us * (i.clamp(300, 900) - 300) }
