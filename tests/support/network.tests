// Two hosts that probe each other, where the test knows the true queueing. Times here are true
// ones, counted from the first probe.

import random
import /undrift { Report, lost }
import /src/options { Options }
import /src/segment { Cause }
import /src/traces { ms, second, wait }

pub type Part = near_clock | far_clock | forward_route | backward_route

// At a time, a clock is set forward by `amount`, or a route gets that much longer. With a
// duration, the clock is slewed evenly instead.
pub data Event { time: Int, part: Part, amount: Int, duration: Int = 0 }

// During a period, a queue never empties, and each probe waits for the least time or more.
pub data Congestion { from: Int, to: Int, least: Int = 5 * ms }

// During a period, a route loses every probe.
pub data Outage { route: Part, from: Int, to: Int }

// A route's queue starts to grow evenly at `from`, stays at its depth for a while, and then drains
// evenly. Each of the three stages is given by how long it lasts.
pub data Queue { route: Part, from: Int, depth: Int, building: Int, standing: Int, draining: Int }

pub fn Queue.to(self) -> Int { @from + @building + @standing + @draining }

fn Queue.wait(self, time: Int) -> Int {
  min(portion(@depth, time - @from, @building), portion(@depth, @to() - time, @draining))
}

// Returns how much of an amount has built up, if the whole takes `duration`.
fn portion(amount: Int, elapsed: Int, duration: Int) -> Int {
  if elapsed < 0 { return 0 }
  if elapsed >= duration { amount } else { Int(i128(amount) * elapsed / duration) }
}

// How long a route's probes wait during each interval between probes, from the first on.
pub data Backlog { route: Part, waits: List<Int> }

pub data Network {
  seed: Int = 1,
  duration: Int = 1000 * second,
  interval: Int = second,

  // Each gap between probes is exponentially distributed, and `interval` is their mean.
  has_random_gaps: Bool = false,

  // Each clock's readings are cut to a multiple of this.
  near_tick: Int = 1,
  far_tick: Int = 1,

  // Before that, both are cut to a whole number of these parts of a second.
  ticks_a_second: Int = second,

  // The share of the time that each route is busy with other packets, which take 1 ms on average.
  // The queue that they make carries over from one probe to the next.
  load: F64 = 0.0,

  drift_ppm: Int = 35,
  mean_wait: Int = 50_000,
  loss: F64 = 0.02,
  events: List<Event> = [],
  queues: List<Queue> = [],
  backlog: Backlog = Backlog { route: :forward_route, waits: [] },
  outages: List<Outage> = [],
  congestion: Congestion = Congestion { from: 0, to: 0 },
  backward_congestion: Congestion = Congestion { from: 0, to: 0 },
}

// `worst_error` is the furthest that a corrected delay is from the true queueing.
pub data Outcome { report: Report, forward: Probes, backward: Probes, worst_error: Int }

// `arrived` has the true send time of each probe that wasn't lost.
pub data Probes {
  sent: List<Int> = [],
  received: List<Int> = [],
  queueing: List<Int> = [],
  arrived: List<Int> = [],
}

// Both directions' probes.
pub data Link { forward: Probes, backward: Probes }

pub fn Link.swapped(self) -> Link { Link { forward: @backward, backward: @forward } }

pub fn Link.run(take self, options: Options = Options {}) -> Outcome {
  outcome(take @forward, take @backward, options)
}

pub fn Network.link(self) -> Link {
  Link {
    forward: @probes(:near_clock, :forward_route, :far_clock),
    backward: @probes(:far_clock, :backward_route, :near_clock),
  }
}

pub fn Network.run(self, options: Options = Options {}) -> Outcome { @link().run(options) }

pub fn outcome(
  take forward: Probes,
  take backward: Probes,
  options: Options = Options {},
) -> Outcome {
  report = undrift.correct(
    forward.sent,
    edit forward.received,
    backward.sent,
    edit backward.received,
    options,
  )
  worst_error = max(forward.worst_error(), backward.worst_error())
  Outcome { report, forward, backward, worst_error }
}

// Returns why each segment begins, apart from each direction's first.
pub fn Outcome.causes(self) -> (List<Cause>, List<Cause>) {
  (
    @report.forward[1..].map(segment => segment.cause),
    @report.backward[1..].map(segment => segment.cause),
  )
}

// Returns where each of those segments begins, and its shift.
pub fn Outcome.shifts(self) -> (List<(Int, Int)>, List<(Int, Int)>) {
  (
    @report.forward[1..].map(segment => (Int(segment.from), segment.shift)),
    @report.backward[1..].map(segment => (Int(segment.from), segment.shift)),
  )
}

pub fn Outcome.has_reset(self) -> Bool {
  @report.forward.any(segment => segment.cause is :clock_reset(_))
}

pub fn Outcome.has_only_drift_changes(self) -> Bool {
  (forward, backward) = @causes()
  (forward + backward).all(cause => cause is :drift_change)
}

// Returns the indexes of the corrected delays that are further than this from the true queueing.
pub fn Probes.wrong(self, tolerance: Int = ms) -> List<Int> {
  List
    .filled_by(@queueing.size, i => i)
    .filter(i => (@received[i] - @queueing[i]).abs() > tolerance)
}

// Returns the true send time of a probe that arrived.
pub fn Probes.sent_at(self, index: Size) -> Int {
  @arrived[@queueing[..index].count(wait => wait != lost)]
}

fn Probes.worst_error(self) -> Int {
  var worst = 0
  for i, truth in @queueing { worst = max(worst, (@received[i] - truth).abs()) }
  worst
}

fn Network.probes(self, sender: Part, route: Part, receiver: Part) -> Probes {
  var rng = random.stream(@seed, Int(route)), probes = Probes {}
  phase = rng.below(@interval)
  congestion = if route is :forward_route { @congestion } else { @backward_congestion }
  var backlog = 0
  for time in @send_times(phase, edit rng) {
    if @load > 0.0 {
      backlog = max(backlog + wait(edit rng, ms) - @pause(edit rng), 0)
    }

    var queueing = backlog + wait(edit rng, @mean_wait)
    queueing += @queues.sum(queue => if queue.route == route { queue.wait(time) } else { 0 })
    if @backlog.route == route { queueing += @backlog.waits.get(time / @interval) else 0 }
    if congestion.from <= time < congestion.to {
      queueing += congestion.least + wait(edit rng, 10 * ms)
    }

    arrival = time + 20 * ms + @total(route, time) + queueing
    is_lost = rng.chance(@loss)
      or @outages.any(outage => outage.route == route and outage.from <= time < outage.to)
    probes.sent.push(@reading(sender, time))
    probes.received.push(if is_lost { lost } else { @reading(receiver, arrival) })
    probes.queueing.push(if is_lost { lost } else { queueing })
    if not is_lost { probes.arrived.push(time) }
  }

  probes
}

// Returns the time between two of the other packets.
fn Network.pause(self, edit rng: random.Rng) -> Int {
  wait(edit rng, (F64(ms) / @load).to_int() else panic("the load isn't tiny"))
}

fn Network.send_times(self, phase: Int, edit rng: random.Rng) -> List<Int> {
  if not @has_random_gaps {
    return List.filled_by(@duration / @interval, i => phase + i * @interval)
  }

  var times = List<Int>(), time = phase
  while time < @duration {
    times.push(time)
    time += wait(edit rng, @interval)
  }

  times
}

fn Network.reading(self, clock: Part, time: Int) -> Int {
  error = if clock is :far_clock { time * @drift_ppm / 1_000_000 - 77 * second } else { 0 }
  tick = if clock is :far_clock { @far_tick } else { @near_tick }
  exact = i128(1_800_000_000 * second + time + error + @total(clock, time))
  Int(exact * @ticks_a_second / second * second / @ticks_a_second) / tick * tick
}

fn Network.total(self, part: Part, time: Int) -> Int {
  @events.sum(event => if event.part == part {
    portion(event.amount, time - event.time, event.duration)
  } else {
    0
  })
}
