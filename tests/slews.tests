import random
import ./support/draws { any_clock, any_sign }
import ./support/formulas
import ./support/network { Event, Network, Part }
import /src/options { Options }
import /src/segment { Segment }
import /src/traces { ms, second }

fn jitter(i: Int) -> Int { i * i % 101 * 1000 }

test "a slew of 50 ms on an idle path is drift" {
  from = each(1000, 1020)
  outcome = formulas.run(i => (i - from).clamp(0, 100) * 500_000, jitter, jitter)
  expect outcome.worst_error <= ms
  expect outcome.has_only_drift_changes()
}

test "a slew that lasts under a window is drift" {
  outcome = formulas.run(i => (i - 1000).clamp(0, 20) * 500_000, _ => 0, _ => 0)
  expect outcome.worst_error <= ms
  expect outcome.has_only_drift_changes()
}

// Either clock, either way, at up to 950 ppm. With the hosts' own drift that's just in the limit.
fn any_slew(edit rng: random.Rng, time: Int, interval: Int = second) -> Event {
  duration = rng.between(8, if rng.chance(0.5) { 16 } else { 200 }) * interval
  ppm = rng.between(50, 950) * any_sign(edit rng)
  part = any_clock(edit rng)
  Event { time, part, amount: duration * ppm / 1_000_000, duration }
}

test "any slew is drift, wherever it falls and however often probes are sent" {
  seed = each(0..100)
  var rng = random.new(seed)
  interval = each(second / 10, second, 10 * second)
  var slew = any_slew(edit rng, 0, interval)
  spare = 600 * interval - slew.duration
  slew.time =
    [rng.below(spare), rng.below(20 * interval), spare - rng.below(20 * interval)][seed % 3]

  outcome = Network { seed, events: [slew], interval, duration: 600 * interval }.run()
  expect outcome.worst_error <= ms
  expect outcome.has_only_drift_changes()
}

// A slew is only sure to be followed if it lasts eight probes, which random gaps leave to chance.
fn expect_drift_if_long_enough(hosts: Network, slew: Event, smallest_step: Int = ms) {
  outcome = Network { ..hosts, events: [slew] }.run()
  for probes in [outcome.forward, outcome.backward] {
    if probes.arrived.count(time => 0 <= time - slew.time <= slew.duration) < 8 { return }
  }

  expect outcome.worst_error <= smallest_step
  expect outcome.has_only_drift_changes()
}

test "any slew is drift though the gaps between probes are random" {
  // With seed 4857, the short floor before the slew was dropped, which made 90 ms of queueing.
  seed = if each(false, true) { each(0..400) } else { 4857 }
  var rng = random.new(seed)
  interval = each(second, 10 * second)
  time = rng.between(100, 300) * interval
  hosts = Network { seed, interval, has_random_gaps: true, duration: 600 * interval }
  expect_drift_if_long_enough(hosts, any_slew(edit rng, time, interval))
}

test "a brief, fast slew is drift though most of it may pass in one gap" {
  slew = Event { time: 300 * second, part: :far_clock, amount: 18 * 718_000, duration: 18 * second }
  hosts = Network { seed: each(0..200), has_random_gaps: true, duration: 600 * second }
  expect_drift_if_long_enough(hosts, slew)
}

test "a slew is drift though the clocks read in whole milliseconds" {
  seed = each(0..100)
  var rng = random.new(seed)
  time = rng.between(100, 300) * second
  hosts = Network {
    seed,
    near_tick: ms,
    far_tick: ms,
    has_random_gaps: each(false, true),
    duration: 600 * second,
  }

  // A slew of a few ticks can't be told from the rounding, so it may be listed as a step.
  slew = any_slew(edit rng, time)
  if slew.amount.abs() < 12 * ms {
    expect Network { ..hosts, events: [slew] }.run().worst_error <= slew.amount.abs() + 2_100_000
  } else {
    expect_drift_if_long_enough(hosts, slew, smallest_step: 4 * ms)
  }
}

test "slews that follow each other closely are drift, whatever the window" {
  seed = each(0..100)
  var rng = random.new(seed), events = List<Event>(), time = rng.below(100 * second)
  for _ in 0..rng.between(2, 6) {
    slew = any_slew(edit rng, time)
    events.push(slew)
    time += slew.duration + if rng.chance(0.5) { 0 } else { rng.below(60 * second) }
  }

  options = Options { window: [8, 32, 32, 128][seed % 4] }
  outcome = Network { seed, events, duration: time + rng.below(200 * second) }.run(options)
  expect outcome.worst_error <= ms
  expect outcome.has_only_drift_changes()
}

fn steps(segments: [Segment]) -> List<Bool> {
  segments[1..]
    .filter(segment => segment.cause is not :drift_change)
    .map(segment => segment.cause is :clock_reset(_))
}

fn any_step(edit rng: random.Rng) -> (Part, Int) {
  part = [Part.near_clock, :far_clock, :forward_route][rng.below(3)]
  (part, if part is not :forward_route and rng.chance(0.5) { 3600 * second } else { 5 * ms })
}

test "a step is still found before, during or after a slew" {
  seed = each(0..100)
  var rng = random.new(seed)
  slew = any_slew(edit rng, 300 * second)
  (part, size) = any_step(edit rng)
  is_reset = part is not :forward_route
  time = 260 * second + rng.below(slew.duration + 80 * second)
  events = [slew, Event { time, part, amount: size * any_sign(edit rng) }]

  // The next test has the steps at a corner.
  if [slew.time, slew.time + slew.duration].any(corner => (time - corner).abs() < 4 * second) {
    return
  }

  outcome = Network { seed, events, duration: 800 * second }.run()
  expect outcome.worst_error <= ms
  expect steps(outcome.report.forward) == [is_reset]
  expect steps(outcome.report.backward) == if is_reset { [true] } else { [] }
}

// Between two probes, a corner and a step can't be told apart. So a shift can be out by as much as
// the slew moves in that time, which may leave a reset unpaired.
test "a step at a slew's corner is nearly always right, and never spoils more than the probes there" {
  var misjudged = 0, misplaced = 0
  for seed in 0..500 {
    var rng = random.new(seed)
    slew = any_slew(edit rng, 300 * second)
    (part, size) = any_step(edit rng)
    is_reset = part is not :forward_route
    time = slew.time + rng.below(2) * slew.duration + rng.between(-4 * second, 4 * second)
    events = [slew, Event { time, part, amount: size * any_sign(edit rng) }]
    outcome = Network { seed, events, duration: 600 * second }.run()
    (forward, backward) = (steps(outcome.report.forward), steps(outcome.report.backward))

    // An hour's reset once came back as an hour of queueing.
    expect outcome.worst_error < 6 * ms
    expect (outcome.forward.wrong() + outcome.backward.wrong()).all(
      i => (i - time / second).abs() <= 8
    )
    expect not forward.is_empty() and (is_reset or not forward.has(true))

    if forward != [is_reset] or backward != (if is_reset { [true] } else { [] }) { misjudged += 1 }
    if outcome.worst_error > ms { misplaced += 1 }
  }

  expect misjudged <= 32 and misplaced <= 7
}

test "a move that's beyond the drift limit isn't drift" {
  events = [Event { time: 500 * second, part: :far_clock, amount: 10 * ms, duration: 20 * second }]
  outcome = Network { seed: each(0..5), events }.run(Options { max_drift_ppm: 100 })
  expect outcome.worst_error > 5 * ms
}

test "a slew is drift in a batch whose every window holds a corner" {
  outcome = Network {
    seed: each(0..10),
    events: [Event { time: 20 * second, part: :far_clock, amount: 15 * ms, duration: 30 * second }],
    duration: 70 * second,
  }.run()

  expect outcome.worst_error <= ms
  expect outcome.has_only_drift_changes()
}

test "a jump is a reset though the clocks could have drifted that far between two probes" {
  events = [Event { time: 3000 * second, part: :far_clock, amount: each(-2, 2, 5) * ms }]
  outcome = Network {
    seed: each(0..5),
    events,
    drift_ppm: 200,
    interval: 10 * second,
    duration: 6000 * second,
  }.run()

  expect outcome.causes() == ([:clock_reset(1)], [:clock_reset(1)])
}

test "a small step in a long gap isn't taken for a slew" {
  events = [Event { time: 3000 * second, part: :far_clock, amount: each(-2, 2) * ms }]
  outcome = Network {
    seed: each(0..50),
    events,
    has_random_gaps: true,
    interval: 10 * second,
    duration: 6000 * second,
  }.run()

  expect outcome.causes() == ([:clock_reset(1)], [:clock_reset(1)])
}

test "jitter alone seldom begins a segment, however the probes are spaced" {
  hosts = Network { mean_wait: each(200_000, 400_000), has_random_gaps: each(false, true) }
  seeds = List.filled_by(400, seed => seed)
  expect seeds.count(seed => Network { ..hosts, seed }.run().causes() != ([], [])) <= 1
}

test "jitter alone isn't taken for slews" {
  outcome = Network { seed: each(0..10), mean_wait: each(100_000, 200_000, 400_000, 5 * ms) }.run()
  expect outcome.causes() == ([], [])
}

test "a slew is drift though one direction shows it up to a probe sooner" {
  from = each(0, 700, 1470)
  rate = each(-1_000_000, 750_000)

  // The far clock sends at whole seconds by its own reading, which ends up half a second out.
  outcome = formulas.run(i => (i - from).clamp(0, 500) * rate, jitter, jitter)
  expect outcome.worst_error <= ms
  expect outcome.has_only_drift_changes()
}
