import random
import ./network { Congestion, Event, Network, Part }
import /undrift { correct, lost }
import /src/options { Options }
import /src/segment { Segment }
import /src/traces { ms, second }

test "a random series of resets and route changes is recovered" {
  seed = each(0..200)
  var rng = random.new(seed), events = List<Event>(), time = 0
  for _ in 0..6 {
    time += rng.between(80 * second, 200 * second)
    part = Part.all[rng.below(4)]
    most = if part is :near_clock | :far_clock { 10.pow(rng.between(1, 7)) } else { 10 }
    amount = rng.between(2 * ms, most * ms) * (rng.below(2) * 2 - 1)
    events.push(Event { time, part, amount })
  }

  outcome =
    Network { seed, events, duration: time + 100 * second, drift_ppm: rng.between(-200, 200) }.run()
  expect are_resets(outcome.report.forward) == are_clocks(events, :backward_route)
  expect are_resets(outcome.report.backward) == are_clocks(events, :forward_route)
  expect outcome.worst_error < 100_000
}

fn are_resets(segments: [Segment]) -> List<Bool> {
  segments[1..].map(segment => segment.cause is :clock_reset(_))
}

fn are_clocks(events: [Event], unseen: Part) -> List<Bool> {
  events.filter(event => event.part != unseen).map(event => event.part is :near_clock | :far_clock)
}

test "congestion is kept as queueing, at the start, in the middle or at the end" {
  from = each(0, 200, 400) * second
  outcome =
    Network { seed: each(0..10), congestion: Congestion { from, to: from + 600 * second } }.run()
  expect outcome.report.forward.size == 1 and outcome.worst_error < 20_000
}

test "a step is found when most probes are lost" {
  events = [Event { time: 500 * second, part: :far_clock, amount: 5 * ms }]
  outcome = Network { seed: each(0..10), events, loss: 0.8 }.run()
  expect are_resets(outcome.report.forward) == [true] and outcome.worst_error < 50_000
}

// Times are drawn from every scale up to 2^bits, in runs that make windows, steps and ties.
pub fn hostile(edit rng: random.Rng, bits: Int) -> (List<Int>, List<Int>) {
  var sent = List<Int>(), received = List<Int>()
  for _ in 0..rng.below(8) {
    (start, offset) = (any_scale(edit rng, bits), any_scale(edit rng, bits))
    (gap, noise) = (any_scale(edit rng, 30), any_scale(edit rng, 24).abs())
    for i in 0..rng.below(40) {
      sent.push(start +% i * gap)
      received.push(
        if rng.chance(0.1) { lost } else { start +% offset +% (i * gap + rng.below(noise + 1)) }
      )
    }
  }

  (sent, received)
}

pub fn echoed(sent: [Int], received: [Int]) -> (List<Int>, List<Int>) {
  (copy received, List.filled_by(sent.size, i => if received[i] == lost { lost } else { sent[i] }))
}

fn any_scale(edit rng: random.Rng, bits: Int) -> Int {
  Int.wrap(rng.next()) >> (63 - if rng.chance(0.5) { bits } else { rng.below(bits) })
}

test "any input is corrected or left alone, and only huge times overflow" {
  var rng = random.new(each(0..1500))
  bits = each(20, 58, 63)
  (forward_sent, forward) = hostile(edit rng, bits)
  var (backward_sent, backward) = hostile(edit rng, bits)

  // Probes that come straight back make a level round trip, so that slews are looked for too.
  if each(false, true) { (backward_sent, backward) = echoed(forward_sent, forward) }
  options = Options {
    min_step: [0, ms, Int.max_value()][rng.below(3)],
    match_tolerance: [0, ms, Int.max_value()][rng.below(3)],
    max_round_trip: [0, second, Int.max_value()][rng.below(3)],
    window: [8, 8, 13, 32, Int.max_value()][rng.below(5)],
    max_drift_ppm: [0, 1_000, 1_000_000][rng.below(3)],
  }

  var ours = copy forward, theirs = copy backward
  _ = correct(forward_sent, edit ours, backward_sent, edit theirs, options) catch problem {
    expect problem is :overflow and bits == 63
    expect ours == forward and theirs == backward
    return
  }

  for i, time in forward {
    expect if time == lost { ours[i] == lost } else { ours[i] >= 0 }
  }

  for i, time in backward {
    expect if time == lost { theirs[i] == lost } else { theirs[i] >= 0 }
  }
}
