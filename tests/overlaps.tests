// Series whose batches begin with probes that have been given already.

import ./support/formulas { link, nothing, standing, step }
import ./support/network { Probes }
import ./support/series { Answer, Entry, Series, expect_entries }
import ./support/stored
import /undrift { correct, lost }
import /src/options { Options }
import /src/segment { Segment }
import /src/traces { ms, second, us }

// The path has a standing queue, and `clock` is any error of the clock's but its drift.
fn queued(clock: fn(Int) -> Int) -> Series {
  Series(link(queue: standing, clock: clock, count: 1200))
}

// Gives a batch, and returns its steps, once its delays and first segments are seen to be right.
fn Series.steps(edit self, ours: (Int, Int), theirs: (Int, Int)) -> (List<Entry>, List<Entry>) {
  answer = @give_between(ours, theirs)
  (
    checked_steps(@forward.probes, ours.0, answer.forward, answer.report.forward),
    checked_steps(@backward.probes, theirs.0, answer.backward, answer.report.backward),
  )
}

fn checked_steps(probes: Probes, from: Int, delays: [Int], segments: [Segment]) -> List<Entry> {
  for i, delay in delays {
    truth = probes.queueing[from + i]
    expect if truth == lost { delay == lost } else { (delay - truth).abs() <= 10 * us }
  }

  expect segments[0].cause is :continued and segments[0].shift == 0
  segments[1..]
    .filter(each => each.cause != :drift_change)
    .map(each => Entry { at: from + each.from, cause: each.cause, shift: each.shift })
}

fn Series.expect_right(edit self, from: Int, to: Int) {
  expect @steps((from, to), (from, to)) == ([], [])
}

// The batch gets the answer and the history that it would by itself.
fn Series.expect_afresh(edit self, from: Int, to: Int) {
  var first = Series { ..self, history: [] }
  var (forward_sent, forward) = @forward.batch(from, to)
  var (backward_sent, backward) = @backward.batch(from, to)
  report = correct(forward_sent, edit forward, backward_sent, edit backward, @options)
  _ = first.give_between((from, to), (from, to))
  expect @give_between((from, to), (from, to)) == Answer { forward, backward, report }
  expect @history == first.history
  expect (report.forward + report.backward).map(each => each.cause) == [:start, :start]
}

test "a queue is kept though batches overlap, by as much each way or not" {
  (ours, theirs) = each((10, 10), (25, 0), (0, 25), (1, 2))
  var series = queued(nothing)
  series.run(to: 60)
  for from in 60..1200 by 60 {
    expect series.steps((from - ours, from + 60), (from - theirs, from + 60)) == ([], [])
  }
}

test "a batch may have nothing but repeats, and leaves the history that an empty one would" {
  var series = queued(nothing)
  series.run(to: 660)
  var other = copy series
  series.expect_right(600, 660)
  _ = other.give_between((660, 660), (660, 660))
  expect series.history == other.history
  series.expect_right(660, 720)
}

test "lost probes are passed over, and one at a batch's end is new once it has arrived" {
  var series = queued(nothing)
  late = series.forward.probes.received[659]
  series.forward.lose(655, 656)
  series.forward.probes.received[659] = lost
  series.run(to: 660)
  series.forward.probes.received[659] = late
  series.expect_right(650, 720)
}

test "a batch may repeat 12 windows of probes, and no more" {
  (window, most) = each((32, 384), (8, 96))
  var series = Series { ..queued(nothing), options: Options { window } }
  series.run(to: 900)
  var (other, third) = (copy series, copy series)
  series.expect_right(900 - most, 960)
  from = 899 - most
  other.expect_afresh(from, 960)
  for i, delay in third.give_between((from, 960), (from, 960)).forward {
    expect (delay - standing(from + i) + 15 * ms).abs() <= 10 * us
  }
}

test "a batch starts afresh if a time differs, or it doesn't reach the series' last probe" {
  var series = queued(nothing)
  series.run(to: 660)
  var (sent_later, received_later) = (copy series, copy series)
  received_later.forward.probes.received[655] += 1
  received_later.expect_afresh(650, 720)
  sent_later.backward.probes.sent[655] += 1
  sent_later.expect_afresh(650, 720)
  series.expect_afresh(620, 650)
}

test "a probe that turns up between two repeats leaves no run that fits" {
  var series = queued(nothing)
  late = replace(edit series.forward.probes.received[655], lost)
  series.run(to: 660)
  series.forward.probes.received[655] = late
  series.expect_afresh(650, 720)
}

test "a probe with both of the last one's times is a repeat, if it begins a batch" {
  var series = queued(nothing)
  series.run(to: 660)
  edit probes = series.forward.probes
  (probes.sent[660], probes.received[660]) = (probes.sent[659], probes.received[659])
  probes.queueing[660] = probes.queueing[659]
  var other = copy series
  series.expect_right(660, 720)
  _ = other.give_between((661, 720), (660, 720))
  expect series.history == other.history
}

test "the first new probe decides whether a series starts afresh, and then its repeats do too" {
  var series = queued(nothing)
  series.run(to: 660)
  pause = each(7200, -20) * second
  for i in 660..720 {
    series.backward.probes.sent[i] += pause
    series.backward.probes.received[i] += pause
  }

  var first = Series { ..series, history: [] }
  expect series.give_between((650, 720), (650, 720)) == first.give_between((650, 720), (650, 720))
  expect series.history == first.history
}

test "repeats don't carry a series on if it has other options" {
  var series = queued(nothing)
  series.run(to: 660)
  series.options.min_step = 2 * ms
  series.expect_afresh(650, 720)
}

test "a reset among the new probes is listed once, though later batches repeat both sides of it" {
  (at, overlap) = each((690, 10), (660, 10), (715, 10), (690, 60))
  var series = queued(i => step(i, at, 128 * ms))
  series.run(to: 60)
  for from in 60..1200 by 60 {
    batch = (from - overlap, from + 60)
    if from != 660 {
      series.expect_right(batch.0, batch.1)
      continue
    }

    (forward, backward) = series.steps(batch, batch)
    mirror = 1 + Int(at > from)
    expect_entries(forward, [Entry { at, cause: :clock_reset(mirror), shift: 128 * ms }])
    expect_entries(backward, [Entry { at, cause: :clock_reset(mirror), shift: -128 * ms }])
  }
}

test "a rise that was returned as queueing stays so in the repeats, and is listed after them" {
  var series = Series(link(route: i => step(i, 590, 3 * ms), count: 720))
  for i in 590..600 { series.forward.probes.queueing[i] = 3 * ms }
  series.run(to: 600)
  (forward, backward) = series.steps((580, 660), (580, 660))
  expect_entries(forward, [Entry { at: 600, cause: :route_change, shift: 3 * ms }])
  expect backward == []
  series.expect_right(580, 720)
}

test "the probes of a history that has no baselines aren't repeats, though later ones are" {
  var series = Series { ..queued(nothing), history: copy stored.before_overlaps }
  var other = copy series
  other.expect_afresh(650, 720)
  series.expect_right(660, 720)
  other = copy series
  other.expect_afresh(650, 780)
  series.expect_right(660, 780)
}
