// Compares a series whose batches overlap at random with one whose batches don't.

import random
import ./support/draws { any_sign, any_transfer, hostile_pair }
import ./support/formulas { link, standing }
import ./support/network { Backlog, Event, Link, Network, Part, Probes }
import ./support/series { Answer, Series }
import /undrift { lost }
import /src/line { Line, unit_drift }
import /src/options { Options }
import /src/segment { Segment }
import /src/series/history { Baseline, History }
import /src/traces { ms, second }

// A direction's batch has the probes from `from` up to `to`, and those from `new` on aren't
// repeats.
data Batch { from: Int, new: Int, to: Int }

// Returns the batch after the probes that have these delays. The series began at probe `start`.
fn next_batch(edit rng: random.Rng, delays: [Int], start: Int, to: Int, most: Int) -> Batch {
  from = max(delays.size - rng.below([1, 12, most + 1][rng.below(3)]), start)
  last = delays[from..].find_last_where(delay => delay != lost) else -1
  Batch { from, new: from + last + 1, to }
}

// Each step's first probe to arrive, its cause, its shift, and the shift of any other half.
fn steps(
  from: Int,
  delays: [Int],
  ours: [Segment],
  theirs: [Segment],
) -> List<(Int, Text, Int, Int)> {
  ours.filter_map(each => {
    at = from + each.from + try delays[each.from..].find_where(delay => delay != lost)
    match each.cause {
      :start | :continued | :drift_change => none
      :clock_reset(mirror) => (at, "reset", each.shift, theirs[mirror].shift)
      else => (at, "{each.cause}", each.shift, 0)
    }
  })
}

fn Answer.steps(self, ours: Int, theirs: Int) -> List<List<(Int, Text, Int, Int)>> {
  [
    steps(ours, @forward, @report.forward, @report.backward),
    steps(theirs, @backward, @report.backward, @report.forward),
  ]
}

// Each segment's floor begins at its first probe to arrive, and only the first has lost ones
// before.
fn expect_anchored(sent: [Int], delays: [Int], segments: [Segment]) {
  for each in segments {
    first = delays[each.from..each.to].find_where(delay => delay != lost) else panic("it's empty")
    expect each.floor.time == sent[each.from + first] and (first == 0 or each.from == 0)
  }
}

// Returns how many probes were given again while the series carried on.
fn compare(edit rng: random.Rng, take series: Series, longest: Int) -> Int {
  var plain = copy series, forward = List<Int>(), backward = List<Int>()
  var starts = (0, 0), repeated = 0
  (our_count, their_count) = (series.forward.probes.sent.size, series.backward.probes.sent.size)
  while forward.size < our_count or backward.size < their_count {
    (size, most) = (rng.below(longest) * Int(rng.chance(0.9)), 12 * series.options.window)
    our_end = min(forward.size + size + rng.below(2), our_count)
    their_end = min(backward.size + size + rng.below(2), their_count)
    ours = next_batch(edit rng, forward, starts.0, our_end, most)
    theirs = next_batch(edit rng, backward, starts.1, their_end, most)
    want = plain.give_between((ours.new, ours.to), (theirs.new, theirs.to))
    (forward, backward) =
      (forward[..ours.new] + want.forward, backward[..theirs.new] + want.backward)
    if (want.report.forward + want.report.backward).any(each => each.cause is :start) {
      (starts, series.history) = ((ours.new, theirs.new), plain.history)
      continue
    }

    got = series.give_between((ours.from, ours.to), (theirs.from, theirs.to))
    expect got.forward == forward[ours.from..] and got.backward == backward[theirs.from..]
    expect got.steps(ours.from, theirs.from) == want.steps(ours.new, theirs.new)
    expect series.history == plain.history
    expect_anchored(series.forward.probes.sent[ours.from..], got.forward, got.report.forward)
    expect_anchored(series.backward.probes.sent[theirs.from..], got.backward, got.report.backward)
    repeated += ours.new - ours.from + theirs.new - theirs.from
  }

  repeated
}

test "repeats get their earlier delays, and change no new probe's delay or step" {
  seed = each(0..40)
  var rng = random.stream(seed, 8), events = List<Event>(), time = 0
  for _ in 0..8 {
    time += rng.between(10 * second, 250 * second)
    part = Part.all[rng.below(4)]
    most = if part is :near_clock | :far_clock { 10.pow(rng.between(1, 7)) } else { 4 }
    amount = rng.between(2 * ms, most * ms) * any_sign(edit rng)
    events.push(Event { time, part, amount })
  }

  hosts = Network {
    seed,
    events,
    duration: 1500 * second,
    drift_ppm: rng.between(-200, 200),
    has_random_gaps: rng.chance(0.5),
    loss: [0.0, 0.02, 0.4][rng.below(3)],
    backlog: Backlog {
      route: :forward_route,
      waits: List.filled(200, 0) + any_transfer(edit rng, 700),
    },
  }

  expect compare(edit rng, Series.on(hosts), 120) > 500
}

// A probe with the same two times as an earlier one could be a repeat in either series, so it's
// lost.
fn distinct(sent: [Int], received: [Int]) -> Probes {
  var seen = Set<(Int, Int)>(), probes = Probes { sent }
  for i, time in received {
    probes.received.push(if seen.has((sent[i], time)) { lost } else { time })
    seen.add((sent[i], time))
  }

  probes
}

test "they do so for wild times too" {
  var rng = random.new(each(0..300))
  bits = each(30, 58)
  (sent, received, their_sent, their_received) = hostile_pair(edit rng, bits)
  var series = Series(Link {
    forward: distinct(sent, received),
    backward: distinct(their_sent, their_received),
  })

  series.options = Options { window: 8, max_round_trip: [second, Int.max_value()][rng.below(2)] }

  _ = compare(edit rng, series, 20)
}

test "a repeat's delay isn't negative, even if a forged history has its floor too high" {
  var series = Series(link(queue: standing, count: 120))
  _ = series.give_between((0, 60), (0, 60))
  var forged = History.of(series.history) else panic("it's damaged")
  floor = Line { time: 0, delay: second, drift: unit_drift }
  forged.forward.baselines = [Baseline { from: 0, floor }, Baseline { from: 900, floor }]
  series.history = forged.saved()
  expect series.give_between((50, 120), (50, 120)).forward == List.filled(70, 0)
}

test "a history stays small if each of its points has a baseline of its own" {
  var series = Series.on(Network { duration: 460 * second, loss: 0.0 })
  _ = series.give_between((0, 60), (0, 60))
  for to in 61..=460 { _ = series.give_between((to - 10, to), (to - 10, to)) }
  expect series.history.size <= 50_000
}
