import random
import ./support/draws { any_clock, any_sign }
import ./support/formulas
import ./support/network { Congestion, Event, Network, Outage, Part }
import /src/traces { ms, second }

fn at(seconds: Int, part: Part, amount: Int) -> Event {
  Event { time: seconds * second, part, amount }
}

test "either clock can be reset, either way, by little or by much" {
  amount = each(-1, 1) * each(2 * ms, 900 * ms, 3600 * second, 1_000_000_000 * second)
  events = [at(400, each(Part.near_clock, Part.far_clock), amount)]
  outcome = Network { events, seed: each(0..3) }.run()
  expect outcome.causes() == ([:clock_reset(1)], [:clock_reset(1)])
  expect outcome.worst_error < 10_000
}

test "a reset is found when the path is far longer than the gap between probes" {
  events = [at(1, each(Part.near_clock, Part.far_clock), each(-3 * ms, 3 * ms))]
  outcome = Network { events, interval: ms / 2, duration: 2 * second }.run()
  expect outcome.causes() == ([:clock_reset(1)], [:clock_reset(1)])
}

test "a reset is found though congestion hides its moment in one direction" {
  events = [at(each(310, 590), :far_clock, each(-4 * ms, 4 * ms))]
  outcome =
    Network { events, congestion: Congestion { from: 300 * second, to: 600 * second } }.run()
  expect outcome.causes() == ([:clock_reset(1)], [:clock_reset(1)])
}

test "a step in one direction is a route change" {
  outcome = Network { events: [at(400, :backward_route, each(-5 * ms, 5 * ms))] }.run()
  expect outcome.causes() == ([], [:route_change])
  expect outcome.worst_error < 10_000
}

test "steps in the same sense, of different sizes or at different times are route changes" {
  other = each(
    at(400, :backward_route, 5 * ms),
    at(400, :backward_route, -4 * ms),
    at(400, :backward_route, -6 * ms),
    at(370, :backward_route, -5 * ms),
    at(430, :backward_route, -5 * ms),
  )

  outcome = Network { events: [at(400, :forward_route, 5 * ms), other] }.run()
  expect outcome.causes() == ([:route_change], [:route_change])
}

test "resets are paired up among route changes, though a clock repeats its readings" {
  events = [
    at(100, :forward_route, 7 * ms),
    at(250, :near_clock, -200 * second),
    at(400, :backward_route, -7 * ms),
    at(550, :near_clock, 200 * second),
    at(700, :near_clock, -200 * second),
    at(850, :far_clock, 7 * ms),
  ]

  outcome = Network { events }.run()
  expect outcome.causes()
    == (
      [:route_change, :clock_reset(1), :clock_reset(3), :clock_reset(4), :clock_reset(5)],
      [:clock_reset(2), :route_change, :clock_reset(3), :clock_reset(4), :clock_reset(5)],
    )

  expect outcome.worst_error < 20_000
}

test "a reset is found a few probes from either end of a batch" {
  amount = each(-1, 1) * each(3 * ms, 3600 * second)
  events = [at(each(3, 20, 980, 997), each(Part.near_clock, Part.far_clock), amount)]
  outcome = Network { events }.run()
  expect outcome.causes() == ([:clock_reset(1)], [:clock_reset(1)])
  expect outcome.worst_error < 100_000
}

test "queueing at the end of a batch is kept if it doesn't mirror the other direction" {
  outcome = Network {
    events: [at(980, :backward_route, -3 * ms)],
    congestion: Congestion { from: 980 * second, to: 1000 * second },
  }.run()

  expect outcome.causes() == ([], [:route_change])
  expect outcome.worst_error < 100_000
}

test "route changes on either side of a clock's going back aren't paired" {
  clock = each(Part.near_clock, Part.far_clock)
  (first, last) = each((150, 750), (750, 150))
  events = [
    at(first, :forward_route, 5 * ms),
    at(500, clock, each(-600, -9000) * second),
    at(last, :backward_route, -5 * ms),
  ]
  (forward, backward) = Network { events }.run().causes()
  expect forward[first / 500] == :route_change and backward[last / 500] == :route_change
  expect forward[last / 500] is :clock_reset(_) and backward[first / 500] is :clock_reset(_)
}

test "a reset that congestion hides one way is listed where the other way shows it" {
  shift = each(4 * ms, -4 * ms)
  outcome = formulas.run(
    i => if i < 1000 { 0 } else { shift },
    i => if 700 <= i < 1300 { (5 + i * i % 37) * ms } else { 0 },
    _ => 0,
  )

  expect outcome.causes() == ([:clock_reset(1)], [:clock_reset(1)])
  (forward, backward) = (outcome.report.forward[1], outcome.report.backward[1])
  expect (forward.shift, backward.shift) == (shift, -shift)
  expect (forward.from - 1000).abs() <= 2 and (backward.from - 1000).abs() <= 2
  expect (outcome.forward.wrong() + outcome.backward.wrong()).all(i => 998 <= i <= 1001)
}

// The floor is seldom in sight, so all that tells the two steps' moments is their jumps.
test "opposite route changes 42 s apart on a busy link aren't a reset" {
  seed = each(0..200)
  amount = if seed % 2 == 0 { 10 * ms } else { -10 * ms }
  apart = if seed / 2 % 2 == 0 { 42 } else { -42 }
  events = [at(1000, :forward_route, amount), at(1000 + apart, :backward_route, -amount)]
  hosts = Network { seed, events, load: each(0.5, 0.9), duration: 2000 * second }
  expect not hosts.run().has_reset()
}

test "a reset on a link that's half busy is paired, and listed at its moment" {
  events = [at(1000, each(Part.near_clock, Part.far_clock), each(-10 * ms, 10 * ms))]
  outcome = Network { seed: each(0..10), events, load: 0.5, duration: 2000 * second }.run()
  expect outcome.causes() == ([:clock_reset(1)], [:clock_reset(1)])
  expect (outcome.forward.wrong() + outcome.backward.wrong()).all(i => 998 <= i <= 1001)
}

test "steps that each show clearly are one reset a probe apart, and not much further" {
  (apart, is_reset) = each(
    (-20, false),
    (-16, false),
    (-3, false),
    (-1, true),
    (1, true),
    (3, false),
    (16, false),
    (20, false),
  )
  outcome = formulas.run(
    _ => 0,
    i => if i < 1000 { 0 } else { 5 * ms },
    i => if i < 1000 + apart { 0 } else { -5 * ms },
  )

  expect outcome.has_reset() == is_reset
  expect (outcome.report.forward[1].from, outcome.report.backward[1].from) == (1000, 1000 + apart)
}

test "a host that comes back from five minutes' outage with its clock 100 s ahead was reset" {
  outages = [Part.forward_route, :backward_route].map(route => Outage {
    route,
    from: 400 * second,
    to: 700 * second,
  })

  outcome = Network { events: [at(550, :far_clock, 100 * second)], outages }.run()
  expect outcome.causes() == ([:clock_reset(1)], [:clock_reset(1)])
}

// A reset that's no longer than the gap doesn't show which clock jumped, so its size is only known
// to within the drift across it.
test "a reset is paired and measured, whatever its size and the gap that it falls in" {
  seed = each(0..400)
  var rng = random.new(seed), outages = List<Outage>()
  interval = [second, 10 * second, 60 * second][rng.below(3)]
  (time, pause) = (500 * interval, rng.below(200 * second))
  for route in [Part.forward_route, :backward_route] {
    if rng.chance(0.5) {
      outages.push(Outage { route, from: time - pause, to: time + pause })
    }
  }

  part = any_clock(edit rng)
  amount = rng.between(second, 10 * second) * 10.pow(rng.below(5)) * any_sign(edit rng)
  outcome = Network {
    seed,
    interval,
    outages,
    duration: 2 * time,
    has_random_gaps: rng.chance(0.5),
    drift_ppm: rng.between(-200, 200),
    events: [Event { time, part, amount }],
  }.run()

  expect outcome.causes() == ([:clock_reset(1)], [:clock_reset(1)])
  expect outcome.worst_error <= ms
  size = if part is :far_clock { amount } else { -amount }
  longest_gap = 2 * pause + 20 * interval
  expect (outcome.report.forward[1].shift - size).abs()
    <= min(amount.abs(), longest_gap) / 5000 + ms
}
