// When a series goes on, starts afresh or fails.

import random
import ./support/draws { any_extreme_options, hostile_pair }
import ./support/formulas { hump, in_two_stages, link, standing, step }
import ./support/network { Link, Outcome }
import ./support/series { Answer, Series }
import ./support/stored
import /undrift { correct, correct_next, lost }
import /src/options { Options }
import /src/segment { Segment }
import /src/series/history { History }
import /src/traces { ms, second, us }

test "an idle path's floors carry on, in batches of any size" {
  var series = Series(link(count: 500))
  series.run(each(1, 7, 60, 499))
  series.expect_carried()
}

test "a series starts afresh if it goes back, pauses for two hours or has other options" {
  (from, later, options) = each(
    (540, 0, Options {}),
    (660, 7200 * second, Options {}),
    (660, 0, Options { min_step: 2 * ms }),
  )

  var series = Series(link(queue: standing))
  series.run(to: 660)
  (ours, theirs) = (series.forward.probes, series.backward.probes)
  sent = ours.sent[from..from + 60].map(time => time + later)
  var forward = ours.received[from..from + 60].map(time => time + later)
  var backward = theirs.received[from..from + 60].map(time => time + later)
  var (forward_alone, backward_alone) = (copy forward, copy backward)
  var (forward_first, backward_first) = (copy forward, copy backward)
  first = correct_next(sent, edit forward_first, sent, edit backward_first, [], options)
  next = correct_next(sent, edit forward, sent, edit backward, series.history, options)

  expect next == first
  expect next.report == correct(sent, edit forward_alone, sent, edit backward_alone, options)
  expect forward == forward_alone and backward == backward_alone
  expect (next.report.forward + next.report.backward).map(each => each.cause) == [:start, :start]
  expect forward == List.filled_by(60, i => standing(from + i) - 15 * ms)
}

// Returns what one call gives, once a series is seen to give just that for its first batch.
fn as_first_batch(timings: Link) -> Outcome {
  var series = Series(timings)
  (count, alone) = (timings.forward.sent.size, timings.run())
  expect series.give(count, count) == Answer {
    forward: alone.forward.received,
    backward: alone.backward.received,
    report: alone.report,
  }

  alone
}

test "a first batch is judged as one call is, if the clocks' rate changes under a queue" {
  outcome = as_first_batch(link(queue: standing, clock: i => -5 * us * max(i - 1200, 0)))
  expect outcome.worst_error <= ms
}

test "so is one in which two queues drain together" {
  (forward, backward) = as_first_batch(
    link(queue: i => hump(i, 1000, 1200), backward_queue: i => hump(i, 1001, 1201))
  ).causes()
  expect (forward + backward).all(cause => cause is not :clock_reset(_) | :clock_jump)
}

test "a direction in which nothing has arrived yet begins with a start" {
  var series = Series(link(count: 240))
  series.forward.lose(0, 130)
  series.backward.lose(0, 60)
  series.run()
  series.expect_carried()
  expect series.forward.entries.map(entry => entry.at) == [120, 180]
}

test "a damaged history is refused, and the good one then gives the usual answer" {
  var series = Series(link(queue: standing, count: 720))
  series.run(to: 660)
  good = copy series.history
  (sent, forward) = series.forward.batch(660, 720)
  backward = series.backward.batch(660, 720).1
  var ours = copy forward, theirs = copy backward, changed = copy good
  expect correct_next(
    sent,
    edit ours,
    sent,
    edit theirs,
    good[..good.size - 1],
  ) fails :damaged_history
  for at in 0..good.size {
    changed[at] +%= u8(1 + at % 255)
    expect correct_next(sent, edit ours, sent, edit theirs, changed) fails :damaged_history
    changed[at] = good[at]
  }

  expect ours == forward and theirs == backward
  series.run()
  series.expect_carried()
}

test "a history that has no baselines still carries a series on" {
  var series = Series(link(queue: standing, count: 1200))
  series.run(to: 660)
  series.history = copy stored.before_overlaps
  series.run()
  series.expect_carried()
}

// From probe `from` on, a stored history gives every batch the answer that an unbroken series gets.
fn Series.expect_same_from(edit self, from: Int, history: [u8]) {
  @run(to: from)
  var restarted = Series { ..self, history: copy history }
  for to in from + 60..=@forward.probes.sent.size by 60 {
    expect restarted.give(to, to) == @give(to, to)
  }
}

test "a history that was stored while a level was holding carries on exactly" {
  var series = Series(link(route: in_two_stages, count: 7200))
  series.expect_same_from(4800, stored.as_a_level_holds)
  series.expect_right_from(4910)
}

test "so does one that was stored in an outage" {
  var series = Series(link(queue: standing, clock: i => step(i, 730, 128 * ms)))
  series.backward.lose(700, 1000)
  series.expect_same_from(900, stored.in_an_outage)
  series.expect_right_from(1064)
}

test "a history has the floor that each of its points was measured from" {
  var series = Series(link(queue: standing, clock: i => step(i, 690, 128 * ms), count: 900))
  series.forward.lose(655, 665)
  series.run(each(7, 60, 900))
  past = (History.of(series.history) else panic("it's damaged")).forward
  heights = past.points.filter_map(
    point => past.baselines.last_where(each => each.from <= point.index)?.floor.height(point)
  )

  returned = series.forward.delays.filter(delay => delay != lost)
  expect heights == returned.last_items(384).map(delay => i128(delay))
  expect past.baselines.count(each => each.from == 0) == 1
}

fn expect_heights(delays: [Int], sent: [Int], received: [Int], segments: [Segment]) {
  expect segments.is_empty() == received.all(time => time == lost)
  for segment in segments {
    for i in segment.from..segment.to {
      height = i128(received[i]) - sent[i] - segment.floor.at(sent[i])
      expect if received[i] == lost { delays[i] == lost } else { 0 <= delays[i] == height }
    }
  }
}

test "any series is corrected or left alone, and only huge times overflow" {
  var rng = random.new(each(0..400)), history = List<u8>()
  bits = each(20, 58, 63)
  options = any_extreme_options(edit rng)

  for _ in 0..3 {
    (forward_sent, forward, backward_sent, backward) = hostile_pair(edit rng, bits)

    var (i, j) = (0, 0)
    while i < forward.size or j < backward.size {
      (our_end, their_end) =
        (min(i + rng.below(60), forward.size), min(j + rng.below(60), backward.size))
      (our_sent, their_sent) = (forward_sent[i..our_end], backward_sent[j..their_end])
      (our_times, their_times) = (forward[i..our_end], backward[j..their_end])
      (i, j) = (our_end, their_end)
      var ours = copy our_times, theirs = copy their_times
      next = correct_next(
        our_sent,
        edit ours,
        their_sent,
        edit theirs,
        history,
        options,
      ) catch problem {
        expect problem is :overflow and bits == 63
        expect ours == our_times and theirs == their_times
        continue
      }

      expect_heights(ours, our_sent, our_times, next.report.forward)
      expect_heights(theirs, their_sent, their_times, next.report.backward)
      history = next.history
    }
  }
}

test "starting afresh gives exactly the answer for a batch by itself, whatever its times" {
  var rng = random.new(each(0..500))
  bits = each(20, 58, 63)
  (forward_sent, forward, backward_sent, backward) = hostile_pair(edit rng, bits)

  options = Options { window: 8 }
  var ours = copy forward
  var theirs = copy backward
  var our_want = copy forward
  var their_want = copy backward
  want = correct(forward_sent, edit our_want, backward_sent, edit their_want, options) catch _ {
    expect correct_next(
      forward_sent,
      edit ours,
      backward_sent,
      edit theirs,
      [],
      options,
    ) fails :overflow
    return
  }

  expect correct_next(forward_sent, edit ours, backward_sent, edit theirs, [], options).report
    == want
  expect ours == our_want and theirs == their_want
}
