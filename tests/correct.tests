import random
import ./support/draws { any_extreme_options, any_sign, echoed, hostile }
import ./support/network { Congestion, Event, Network, Part }
import /undrift { correct, lost }
import /src/segment { Segment }
import /src/traces { ms, second }

test "a random series of resets and route changes is recovered" {
  seed = each(0..200)
  var rng = random.new(seed), events = List<Event>(), time = 0
  for _ in 0..6 {
    time += rng.between(80 * second, 200 * second)
    part = Part.all[rng.below(4)]
    most = if part is :near_clock | :far_clock { 10.pow(rng.between(1, 7)) } else { 10 }
    amount = rng.between(2 * ms, most * ms) * any_sign(edit rng)
    events.push(Event { time, part, amount })
  }

  outcome =
    Network { seed, events, duration: time + 100 * second, drift_ppm: rng.between(-200, 200) }.run()
  expect are_resets(outcome.report.forward) == are_clocks(events, :backward_route)
  expect are_resets(outcome.report.backward) == are_clocks(events, :forward_route)
  expect outcome.worst_error < 100_000
}

fn are_resets(segments: [Segment]) -> List<Bool> {
  segments[1..].map(segment => segment.cause is :clock_reset(_))
}

fn are_clocks(events: [Event], unseen: Part) -> List<Bool> {
  events.filter(event => event.part != unseen).map(event => event.part is :near_clock | :far_clock)
}

test "congestion is kept as queueing, at the start, in the middle or at the end" {
  from = each(0, 200, 400) * second
  outcome =
    Network { seed: each(0..10), congestion: Congestion { from, to: from + 600 * second } }.run()
  expect outcome.report.forward.size == 1 and outcome.worst_error < 20_000
}

test "a step is found when most probes are lost" {
  events = [Event { time: 500 * second, part: :far_clock, amount: 5 * ms }]
  outcome = Network { seed: each(0..10), events, loss: 0.8 }.run()
  expect are_resets(outcome.report.forward) == [true] and outcome.worst_error < 50_000
}

test "any input is corrected or left alone, and only huge times overflow" {
  var rng = random.new(each(0..1500))
  bits = each(20, 58, 63)
  (forward_sent, forward) = hostile(edit rng, bits)
  var (backward_sent, backward) = hostile(edit rng, bits)
  if each(false, true) { (backward_sent, backward) = echoed(forward_sent, forward) }
  options = any_extreme_options(edit rng)

  var ours = copy forward, theirs = copy backward
  _ = correct(forward_sent, edit ours, backward_sent, edit theirs, options) catch problem {
    expect problem is :overflow and bits == 63
    expect ours == forward and theirs == backward
    return
  }

  for i, time in forward {
    expect if time == lost { ours[i] == lost } else { ours[i] >= 0 }
  }

  for i, time in backward {
    expect if time == lost { theirs[i] == lost } else { theirs[i] >= 0 }
  }
}
