// A series gives up a floor that no probe has come near for an hour, once a level holds above it.

import random
import ./support/draws { any_clock }
import ./support/formulas { endless_at, growing, in_two_stages, link, ramp, standing, step }
import ./support/network { Event, Network, Queue }
import ./support/series { Series }
import ./support/stored
import /undrift { lost }
import /src/series/history { History, Past }
import /src/series/rises { Rises }
import /src/traces { ms, second, us }

test "a route that lengthens in two stages isn't queueing for good" {
  var series = Series(link(route: in_two_stages, count: 7200))
  series.run()
  series.expect_right_from(5400)
}

test "nor is a route change under a queue" {
  var series = Series(link(queue: standing, route: i => step(i, 1020, 3 * ms), count: 7200))
  series.run()
  series.expect_right_from(5400)
}

test "nor is a slew during an outage" {
  var series = Series(link(clock: i => ramp(i, 500, 700, -100 * ms), count: 7200))
  series.forward.lose(480, 660)
  series.run()
  series.expect_right_from(5400)
}

test "nor is a slew just after a route change" {
  var series = Series(
    link(clock: i => ramp(i, 1160, 1220, -6 * ms), route: i => step(i, 1150, 4 * ms), count: 7200)
  )
  series.run()
  series.expect_right_from(5400)
}

test "a floor that's too low in an earlier version's history is given up too" {
  var series = Series(link(route: in_two_stages, count: 6000))
  series.run(to: 1500)
  series.history = copy stored.before_lapses
  series.run()
  series.expect_right_from(5400)
}

test "a perfectly steady queue is kept for an hour and five minutes, and then becomes the floor" {
  var series = Series(link(queue: growing, count: 10_800))
  series.run(to: 300)
  series.run(each(60, 13, 10_500))

  // It's over a step deep from 321 on.
  [listed] = series.forward.changes() else panic("there isn't one change")
  expect 4220 <= listed.at <= 4225 and listed.cause is :drift_change and listed.shift == 0
  expect series.wrong().0.first() == listed.at and series.wrong().1 == []
  expect series.forward.delays[listed.at..].all(delay => delay <= 10 * us)
  expect series.backward.changes() == []
}

// The forward floor is given up once, with no step, and the backward one is left alone.
fn Series.expect_one_lapse(self) {
  expect @forward.changes().map(each => (each.cause, each.shift)) == [(:drift_change, 0)]
  expect @backward.wrong() == [] and @backward.changes() == []
}

test "an outage counts toward the hour" {
  var series = Series(link(route: in_two_stages, count: 7200))
  series.forward.lose(2000, 3800)
  series.run()
  series.expect_one_lapse()
  series.expect_right_from(4910)
  expect series.forward.delays[1020..4891].all(
    delay => delay == lost or (delay - 14 * ms).abs() <= ms
  )
}

test "with rare probes, a level takes four windows to hold" {
  var series = Series(
    link(queue: i => ramp(i, 60, 120, 30 * ms), count: 720, intervals: (10 * second, 10 * second))
  )
  series.run(6)
  series.expect_one_lapse()
  expect series.forward.wrong().all(i => i > 540)
  expect series.forward.delays[560..].all(delay => delay < ms)
}

test "repeats keep their delays though a floor is given up among them" {
  var plain = Series(link(queue: growing, count: 4800))
  var series = copy plain
  plain.run()
  for from in 0..4800 by 60 {
    batch = (max(from - 60, 0), from + 60)
    expect series.give_between(batch, batch).forward == plain.forward.delays[batch.0..batch.1]
  }

  expect series.forward.delays[4200..4215].all(delay => (delay - 30 * ms).abs() <= 10 * us)
  expect series.forward.delays[4230..].all(delay => delay < ms)
  expect series.forward.steps() + series.backward.steps() == []
}

test "a standing queue that rises and falls is kept for hours, at one probe a second or ten" {
  rate = each(1, 10)
  interval = second / rate
  var series = Series(
    link(
      queue: i => endless_at(i * interval),
      count: 10_800 * rate,
      intervals: (interval, interval),
    )
  )
  series.run(60 * rate)
  series.expect_carried()
}

// Hosts that probe from once in ten seconds to three times a second, for this many seconds.
fn any_hosts(edit rng: random.Rng, duration: Int) -> Network {
  Network {
    seed: rng.below(1_000_000),
    duration: duration * second,
    interval: [second / 3, second, second, 10 * second][rng.below(4)],
    has_random_gaps: rng.chance(0.3),
    drift_ppm: rng.between(-200, 200),
    mean_wait: [0, 50 * us, 200 * us][rng.below(3)],
  }
}

fn Past.lower(edit self, amount: Int) {
  @footing.floor.delay -= amount
  @footing.rises = Rises { earlier: F64(amount), last: F64(amount) }  // No jump accounts for it.
  if edit @floor is some(floor) { floor.delay -= amount }
}

// Whatever goes wrong, it can only reach later batches through the history. So this lowers the
// floors there, and leaves out the cause.
test "level delays are right again after an hour and a level's time, however low their floor was" {
  var rng = random.new(each(0..30))
  var hosts = any_hosts(edit rng, 8000)

  // The hour is real time, whatever the clocks say.
  hosts.events = [
    Event {
      time: rng.between(2500, 5000) * second,
      part: any_clock(edit rng),
      amount: [0, 1, -1][rng.below(3)] * rng.between(10, 3000) * second,
    },
  ]

  var series = Series.on(hosts)
  series.run(to: 2000 * second / hosts.interval)
  var history = History.of(series.history) else panic("it's damaged")
  amount = rng.between(2 * ms, 10.pow(rng.between(1, 3)) * ms)
  is_forward = rng.chance(0.5)
  if is_forward { history.forward.lower(amount) } else { history.backward.lower(amount) }
  series.history = history.saved()
  series.run(rng.between(20, [100, 3000][rng.below(2)]))

  (low, other) = if is_forward {
    (series.forward, series.backward)
  } else {
    (series.backward, series.forward)
  }

  level = max(300 * second, 128 * hosts.interval)
  last = low.probes.sent_at(low.wrong().last() else 0)
  expect last <= (2000 + 3600) * second + level * 5 / 4

  // A reset's rise can take a window or two to tell.
  reset = other.probes.arrived.partition_point(time => time < hosts.events[0].time)
  expect other.wrong()
    .all(i => (other.probes.queueing[..i].count(wait => wait != lost) - reset).abs() <= 64)
}

test "a queue that keeps rising and falling is never given up" {
  var rng = random.new(each(0..30))
  var hosts = any_hosts(edit rng, 6000)
  (base, depth) = (rng.between(2 * ms, 40 * ms), rng.between(4 * ms, 40 * ms))
  hosts.queues = [
    Queue {
      route: :forward_route,
      from: 800 * second,
      depth: base,
      building: 200 * second,
      standing: hosts.duration,
      draining: 0,
    },
  ]

  // On top of that, it climbs and comes down, and may rest for up to two minutes at either end.
  var time = 1000 * second
  while time < hosts.duration {
    (building, draining) = (rng.between(80, 300) * second, rng.between(80, 300) * second)
    standing = rng.below(120) * second
    hump = Queue { route: :forward_route, from: time, depth, building, standing, draining }
    hosts.queues.push(hump)
    time = hump.to() + rng.below(120) * second
  }

  var series = Series.on(hosts)
  series.run(to: 60)
  series.run(rng.between(20, [100, 3000][rng.below(2)]))
  series.expect_right_from(60)
}
