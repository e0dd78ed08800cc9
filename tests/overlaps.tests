// Series whose batches begin with probes that have been given already.

import ./support/formulas { link, nothing, standing, step }
import ./histories
import ./support/network { Probes }
import ./support/series { Entry, Series, expect_entries }
import /undrift { Report, correct, correct_next, lost }
import /src/options { Options }
import /src/segment { Segment }
import /src/traces { ms, second, us }

// Each direction's corrected delays, and the report.
pub data Answer { forward: List<Int>, backward: List<Int>, report: Report }

// Unlike a Series, it keeps its receive times, so that they can be given again.
pub data Daemon {
  forward: Probes,
  backward: Probes,
  history: List<u8> = [],
  options: Options = Options {},
}

pub fn Daemon.new(series: Series) -> Daemon {
  Daemon { forward: series.forward.probes, backward: series.backward.probes }
}

// Gives each direction's probes from the first number up to the second.
pub fn Daemon.give(edit self, ours: (Int, Int), theirs: (Int, Int)) -> Answer {
  var forward = copy @forward.received[ours.0..ours.1]
  var backward = copy @backward.received[theirs.0..theirs.1]
  next = correct_next(
    @forward.sent[ours.0..ours.1],
    edit forward,
    @backward.sent[theirs.0..theirs.1],
    edit backward,
    @history,
    @options,
  )
  @history = next.history
  Answer { forward, backward, report: next.report }
}

// The path has a standing queue, and `clock` is any error of the clock's but its drift.
fn queued(clock: fn(Int) -> Int) -> Daemon {
  Daemon(Series(link(queue: standing, clock: clock, count: 1200)))
}

// Gives the probes before this one in batches of 60, which don't overlap.
fn Daemon.run(edit self, to: Int) {
  for from in 0..to by 60 { _ = @give((from, from + 60), (from, from + 60)) }
}

// Gives a batch, and returns its steps, once its delays and first segments are seen to be right.
fn Daemon.steps(edit self, ours: (Int, Int), theirs: (Int, Int)) -> (List<Entry>, List<Entry>) {
  answer = @give(ours, theirs)
  (
    checked_steps(@forward, ours.0, answer.forward, answer.report.forward),
    checked_steps(@backward, theirs.0, answer.backward, answer.report.backward),
  )
}

fn checked_steps(probes: Probes, from: Int, delays: [Int], segments: [Segment]) -> List<Entry> {
  for i, delay in delays {
    truth = probes.queueing[from + i]
    expect if truth == lost { delay == lost } else { (delay - truth).abs() <= 10 * us }
  }

  expect segments[0].cause is :continued and segments[0].shift == 0
  segments[1..]
    .filter(each => each.cause != :drift_change)
    .map(each => Entry { at: from + each.from, cause: each.cause, shift: each.shift })
}

fn Daemon.expect_right(edit self, from: Int, to: Int) {
  expect @steps((from, to), (from, to)) == ([], [])
}

// The batch gets the answer and the history that it would by itself.
fn Daemon.expect_afresh(edit self, from: Int, to: Int) {
  var first = Daemon { ..self, history: [] }
  var (forward, backward) = (copy @forward.received[from..to], copy @backward.received[from..to])
  report = correct(
    @forward.sent[from..to],
    edit forward,
    @backward.sent[from..to],
    edit backward,
    @options,
  )
  _ = first.give((from, to), (from, to))
  expect @give((from, to), (from, to)) == Answer { forward, backward, report }
  expect @history == first.history
  expect (report.forward + report.backward).map(each => each.cause) == [:start, :start]
}

test "a queue is kept though batches overlap, by as much each way or not" {
  (ours, theirs) = each((10, 10), (25, 0), (0, 25), (1, 2))
  var daemon = queued(nothing)
  daemon.run(60)
  for from in 60..1200 by 60 {
    expect daemon.steps((from - ours, from + 60), (from - theirs, from + 60)) == ([], [])
  }
}

test "a batch may have nothing but repeats, and leaves the history that an empty one would" {
  var daemon = queued(nothing)
  daemon.run(660)
  var other = copy daemon
  daemon.expect_right(600, 660)
  _ = other.give((660, 660), (660, 660))
  expect daemon.history == other.history
  daemon.expect_right(660, 720)
}

test "lost probes are passed over, and one at a batch's end is new once it has arrived" {
  var daemon = queued(nothing)
  late = daemon.forward.received[659]
  (daemon.forward.received[655], daemon.forward.queueing[655]) = (lost, lost)
  daemon.forward.received[659] = lost
  daemon.run(660)
  daemon.forward.received[659] = late
  daemon.expect_right(650, 720)
}

test "a batch may repeat 12 windows of probes, and no more" {
  (window, most) = each((32, 384), (8, 96))
  var daemon = Daemon { ..queued(nothing), options: Options { window } }
  daemon.run(900)
  var (other, third) = (copy daemon, copy daemon)
  daemon.expect_right(900 - most, 960)
  from = 899 - most
  other.expect_afresh(from, 960)
  for i, delay in third.give((from, 960), (from, 960)).forward {
    expect (delay - standing(from + i) + 15 * ms).abs() <= 10 * us
  }
}

test "a batch starts afresh if a time differs, or it doesn't reach the series' last probe" {
  var daemon = queued(nothing)
  daemon.run(660)
  var (sent_later, received_later) = (copy daemon, copy daemon)
  received_later.forward.received[655] += 1
  received_later.expect_afresh(650, 720)
  sent_later.backward.sent[655] += 1
  sent_later.expect_afresh(650, 720)
  daemon.expect_afresh(620, 650)
}

test "a probe that turns up between two repeats leaves no run that fits" {
  var daemon = queued(nothing)
  late = replace(edit daemon.forward.received[655], lost)
  daemon.run(660)
  daemon.forward.received[655] = late
  daemon.expect_afresh(650, 720)
}

test "a probe with both of the last one's times is a repeat, if it begins a batch" {
  var daemon = queued(nothing)
  daemon.run(660)
  edit probes = daemon.forward
  (probes.sent[660], probes.received[660]) = (probes.sent[659], probes.received[659])
  probes.queueing[660] = probes.queueing[659]
  var other = copy daemon
  daemon.expect_right(660, 720)
  _ = other.give((661, 720), (660, 720))
  expect daemon.history == other.history
}

test "the first new probe decides whether a series starts afresh, and then its repeats do too" {
  var daemon = queued(nothing)
  daemon.run(660)
  pause = each(7200, -20) * second
  for i in 660..720 {
    daemon.backward.sent[i] += pause
    daemon.backward.received[i] += pause
  }

  var first = Daemon { ..daemon, history: [] }
  expect daemon.give((650, 720), (650, 720)) == first.give((650, 720), (650, 720))
  expect daemon.history == first.history
}

test "repeats don't carry a series on if it has other options" {
  var daemon = queued(nothing)
  daemon.run(660)
  daemon.options.min_step = 2 * ms
  daemon.expect_afresh(650, 720)
}

test "a reset among the new probes is listed once, though later batches repeat both sides of it" {
  (at, overlap) = each((690, 10), (660, 10), (715, 10), (690, 60))
  var daemon = queued(i => step(i, at, 128 * ms))
  daemon.run(60)
  for from in 60..1200 by 60 {
    batch = (from - overlap, from + 60)
    if from != 660 {
      daemon.expect_right(batch.0, batch.1)
      continue
    }

    (forward, backward) = daemon.steps(batch, batch)
    mirror = 1 + Int(at > from)
    expect_entries(forward, [Entry { at, cause: :clock_reset(mirror), shift: 128 * ms }])
    expect_entries(backward, [Entry { at, cause: :clock_reset(mirror), shift: -128 * ms }])
  }
}

test "a rise that was returned as queueing stays so in the repeats, and is listed after them" {
  var daemon = Daemon(Series(link(route: i => step(i, 590, 3 * ms), count: 720)))
  for i in 590..600 { daemon.forward.queueing[i] = 3 * ms }
  daemon.run(600)
  (forward, backward) = daemon.steps((580, 660), (580, 660))
  expect_entries(forward, [Entry { at: 600, cause: :route_change, shift: 3 * ms }])
  expect backward == []
  daemon.expect_right(580, 720)
}

test "the probes of a history that has no baselines aren't repeats, though later ones are" {
  var daemon = Daemon { ..queued(nothing), history: copy histories.first_history }
  var other = copy daemon
  other.expect_afresh(650, 720)
  daemon.expect_right(660, 720)
  other = copy daemon
  other.expect_afresh(650, 780)
  daemon.expect_right(660, 780)
}
