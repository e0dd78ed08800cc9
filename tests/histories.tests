// When a series goes on, starts afresh or fails.

import ./series { Series, nothing, standing }
import /undrift { correct, correct_next, lost }
import /src/options { Options }
import /src/traces { ms, second }

test "an idle path's floors carry on, in batches of any size" {
  var series = Series.of(nothing, nothing, nothing, nothing, count: 500)
  series.run(each(1, 7, 60, 499))
  series.expect_carried()
}

test "a series starts afresh if it goes back, pauses for two hours or has other options" {
  (from, later, options) = each(
    (600, 0, Options {}),
    (660, 7200 * second, Options {}),
    (660, 0, Options { min_step: 2 * ms }),
  )

  var series = Series.of(standing, nothing, nothing, nothing)
  (ours, theirs) = (copy series.forward.probes, copy series.backward.probes)
  series.run(to: 660)
  sent = ours.sent[from..from + 60].map(time => time + later)
  var forward = ours.received[from..from + 60].map(time => time + later)
  var backward = theirs.received[from..from + 60].map(time => time + later)
  var (forward_alone, backward_alone) = (copy forward, copy backward)
  var (forward_first, backward_first) = (copy forward, copy backward)
  first = correct_next(sent, edit forward_first, sent, edit backward_first, [], options)
  next = correct_next(sent, edit forward, sent, edit backward, series.history, options)

  expect next == first
  expect next.report == correct(sent, edit forward_alone, sent, edit backward_alone, options)
  expect forward == forward_alone and backward == backward_alone
  expect (next.report.forward + next.report.backward).map(each => each.cause) == [:start, :start]
  expect forward == List.filled_by(60, i => standing(from + i) - 15 * ms)
}

test "a direction in which nothing has arrived yet begins with a start" {
  var series = Series.of(nothing, nothing, nothing, nothing, count: 240)
  series.forward.lose(0, 130)
  series.backward.lose(0, 60)
  series.run()
  series.expect_carried()
  expect series.forward.entries.map(entry => entry.at) == [120, 180]
}
