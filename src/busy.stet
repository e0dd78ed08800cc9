// Finds the route changes in a busy direction, whose drift is known from the other.
//
// With the clocks taken out, its delays only move by queueing or by a change of route. So a level
// that *holds* is a new floor if it was reached at once, and anything else is queueing.

import ./options { Options, window_parts }
import ./plateau { Resolution, convincing_windows, step_sides }

// The delays' roughness at a place is judged by this many on each side.
const around = 32

// A jump that's this many times that roughness stands out from it.
const jump_to_roughness = 3.0

// A step in a queue is looked for among this many of its jumps.
const most_jumps = 64

// A piece begins at point `at`. At a bend, a level that began with a step drains away.
pub data Border { at: Int, is_bend: Bool = false }

// Returns the borders between the floors, in order. `delays` has no drift and none of the clocks'
// steps.
pub fn borders(delays: [F64], resolution: Resolution, options: Options) -> List<Border> {
  trace = Trace(delays, resolution, options)
  var walk = Walk {}, done = 0
  for hold in trace.holds() {
    walk.pass(trace, done, hold.to)
    done = hold.to
    walk.reach(trace, hold)
  }

  walk.pass(trace, done, delays.size)
  walk.borders
}

// Steady windows at one level, from point `from` up to `to`, with nothing under it between them.
data Hold { from: Size, to: Size, level: F64 }

// A hold that's on the floor. `left_at` is the first point after it that's under it.
data Floor { hold: Hold, left_at: Size? = none }

// The point just before `next`, and its delay.
data Low { next: Size, level: F64 }

// The borders so far, and what's known of the points since the last.
type Walk {
  borders: List<Border> = [],

  // The points that are lower than every later one. The first is the lowest of all.
  lows: List<Low> = [],

  // The first hold that was on the floor, and the latest, which may be lower.
  floors: List<Floor> = [],

  // If the last border was a rise, the delays undo half of it by going under this.
  undone_at: F64? = none,

  // The point after the last dip.
  resumed: Size = 0,
}

fn Walk.lowest(self) -> F64 { @lows.first()?.level else F64.infinity() }

// Returns the point after the last one that was under a level.
fn Walk.above_since(self, level: F64) -> Size? {
  (try @lows[..@lows.partition_point(low => low.level < level)].last()).next
}

// Takes in the points from `from` up to `to`.
fn Walk.pass(edit self, trace: Trace, from: Size, to: Size) {
  for at in from..min(to, trace.delays.size) {
    if at < @resumed { continue }
    if @floors.last() is some(floor)
        and floor.left_at is none
        and trace.dip_end(at, floor.hold.level) is some(end) {
      @borders.extend([Border { at }, Border { at: end }])
      (@resumed, @undone_at) = (end, none)
      continue
    }

    level = trace.delays[at]
    for edit floor in @floors {
      if floor.left_at is none and level < floor.hold.level - trace.band { floor.left_at = at }
    }

    if @undone_at is some(undone) and level < undone {
      @borders.push(Border { at: @floors.first()?.left_at else at, is_bend: true })
      @undone_at = none
    }

    while @lows.last() is some(low) and low.level >= level { _ = @lows.pop() }
    @lows.push(Low { next: at + 1, level })
  }
}

// Takes in a hold whose points have all been passed.
fn Walk.reach(edit self, trace: Trace, hold: Hold) {
  if hold.from < @resumed and hold.to <= @resumed + step_sides { return }
  lowest = @lowest()
  if @rise_to(trace, hold) is some(at) {
    @begin(at, hold)
    @undone_at = (lowest + hold.level) / 2.0

    // If the step came on top of a queue, that may yet empty.
    if trace.jumps_in(at, at)
        .any(jump => trace.stands_out(jump) and jump.early < hold.level - lowest - trace.wander) {
      @floors.clear()
    }

    return
  }

  if hold.level > lowest + trace.wander { return }
  for floor in @floors {
    if trace.fall(floor, hold, is_first: @borders.is_empty()) is some(at) {
      @begin(at, hold)
      return
    }
  }

  if edit @floors.last() is some(last) and last.left_at is none {
    last.hold = Hold { ..hold, level: min(hold.level, last.hold.level) }
    return
  }

  @floors.truncate(1)
  @floors.push(Floor { hold })
}

// Begins a piece at point `at`, with the hold as its floor.
fn Walk.begin(edit self, at: Size, hold: Hold) {
  // The step may be what undid the last one.
  if @borders.last() is some(last) and last.is_bend and last.at >= at { _ = @borders.pop() }
  @borders.push(Border { at })
  @lows.retain(low => low.next > at)
  (@floors, @undone_at) = ([Floor { hold }], none)
}

// Returns where the floor stepped up to the hold, unless the delays got there by queueing.
fn Walk.rise_to(self, trace: Trace, hold: Hold) -> Size? {
  shift = hold.level - @lowest()
  if shift <= trace.band { return none }
  edge = try @above_since(hold.level - trace.margin(shift))
  if not trace.is_enough(edge, @lowest(), hold.level) { return none }

  // If the batch begins in a climb, there's no telling how long that took.
  if edge <= 4 * step_sides and trace.move(edge, 1) < 0.75 * shift { return none }

  // It may have come in two steps, with too few points between them for a floor.
  start = try @above_since(@lowest() + trace.band)
  is_sudden = trace.is_sudden(edge, shift)
    or (trace.is_sudden(start, shift) and trace.jumps_in(edge, edge).size > 0)
  if (is_sudden and trace.stays(edge, hold.level)) or trace.may_hide(edge, shift, hold) {
    return edge
  }

  jump = try nearest(trace.jumps_in(edge, hold.from).first_items(most_jumps), shift)

  // A queue that's draining fast can cancel a rise, which is then known by its size alone.
  is_spike = trace.jumps_in(jump.at, jump.at + 2 * step_sides)
    .any(next => next.errors(-shift).0 < shift / 2.0)
  is_step = trace.is_sudden(jump.at, shift)
    or (trace.matches(jump, shift) and not (is_spike or trace.is_noisy))
  if is_step and trace.stands_out(jump) { jump.at } else { none }
}

// Returns where the floor stepped down to the hold, unless that was a queue's emptying. If there's
// been no border yet, the higher level may be a queue that the batch began in.
fn Trace.fall(self, floor: Floor, hold: Hold, is_first: Bool) -> Size? {
  (left_at, high) = (try floor.left_at, floor.hold)
  shift = hold.level - high.level
  var edge = left_at
  for at in reverse max(left_at - @window, 0)..left_at {
    if @least(at, at + 1) < high.level - @margin(shift) { edge = at }
  }

  if not @is_enough(edge, high.level, hold.level) { return none }

  // In noise, a slow queue can pass for a floor for a window or two.
  long = convincing_windows * @window
  is_floor = not is_first or (high.to >= long and @lasts(high.to - long, high.level))
  if @is_noisy and not is_floor and not @lasts(hold.from, hold.level) { return none }

  // A jump that leaves a queue behind isn't its emptying.
  jumps = @jumps_in(high.to, edge).last_items(most_jumps)
  if nearest(jumps, shift) is some(jump) and @stands_out(jump) {
    is_step = if @least(jump.at, jump.at + step_sides) > hold.level + @wander {
      jump.errors(shift).1 < -shift / 2.0
    } else {
      is_floor and @matches(jump, shift)
    }

    if is_step { return jump.at }
  }

  // Nor is any other, if there was no queue, or it didn't build gradually.
  queued = @least(edge - step_sides, edge) - high.level
  is_bare = @ends_on(edge, high.level)
    or jumps.any(jump => jump.early > 0.0 and @is_sudden(jump.at, queued) and @stands_out(jump))
  is_sudden = is_bare and @is_sudden(edge, shift) and (is_floor or @stays(edge, hold.level))
  if is_sudden or @may_hide(edge, shift, hold) { edge } else { none }
}

// The delays jump at point `at`, and then go on as before, as they do at no corner of a queue.
// `early` is its size by the slope before it, and `late` by the slope after.
data Jump { at: Size, early: F64, late: F64 }

fn Jump.errors(self, shift: F64) -> (F64, F64) {
  (early, late) = ((@early - shift).abs(), (@late - shift).abs())
  (min(early, late), max(early, late))
}

fn nearest(jumps: [Jump], shift: F64) -> Jump? { jumps.min_by(jump => jump.errors(shift).1) }

// The delays, their jumps, and the tolerances to read them by.
type Trace {
  delays: [F64],
  jumps: List<Jump>,
  window: Size,
  step: F64,

  // A point that's this far under a level has left it.
  band: F64,
  is_noisy: Bool,

  // Jitter can make a step look a little smaller than it is, but it's over this.
  least_step: F64,

  // How near every part of a steady window comes to its level, on a path with no noise.
  steadiness: F64,

  // How far apart two windows can be at one level.
  slack: F64,

  // How far the floor can stray, since the idle direction's line is only that good.
  wander: F64,
}

fn Trace.new(delays: [F64], resolution: Resolution, options: Options) -> Trace {
  (step, min_step) = (F64(resolution.step), F64(options.min_step))
  var jumps = List<Jump>()
  for at in 2..delays.size - 1 {
    (early, late) = (turn(delays, at - 1), -turn(delays, at))
    if early * late > 0.0 and min(early.abs(), late.abs()) > step / 2.0 {
      jumps.push(Jump { at, early, late })
    }
  }

  Trace {
    delays,
    jumps,
    window: min(options.window, delays.size),
    step,
    band: 0.4 * step,
    is_noisy: step > min_step,
    least_step: 0.875 * step,
    steadiness: F64(resolution.quiet_step)
      / if resolution.quiet_step > options.min_step { 3.0 } else { 8.0 },
    slack: max(min_step / 2.0, F64(resolution.steadiness)),
    wander: max(min_step, F64(resolution.steadiness)),
  }
}

// Returns how much the slope changes at a point.
fn turn(delays: [F64], at: Size) -> F64 {
  require 0 < at < delays.size - 1

  delays[at + 1] - 2.0 * delays[at] + delays[at - 1]
}

// Returns the least delay from point `from` up to `to`, of those that there are.
fn Trace.least(self, from: Int, to: Int) -> F64 {
  var least = F64.infinity()
  for at in max(from, 0)..min(to, @delays.size) { least = min(least, @delays[at]) }
  least
}

fn Trace.jumps_in(self, first: Int, last: Int) -> [Jump] {
  later = @jumps[@jumps.partition_point(jump => jump.at < first)..]
  later[..later.partition_point(jump => jump.at <= last)]
}

fn Trace.holds(self) -> List<Hold> {
  var holds = List<Hold>(), highest = 0.0, from = 0
  part = @window / window_parts
  while part > 0 and from + @window <= @delays.size {
    (to, level) = (from + @window, @least(from, from + @window))
    if not @is_steady(from, level) {
      from += part
      continue
    }

    if edit holds.last() is some(last)
        and max(highest, level) - min(last.level, @least(last.to, to)) <= @slack {
      last = Hold { from: last.from, to, level: min(last.level, @least(last.to, to)) }
      highest = max(highest, level)
    } else {
      holds.push(Hold { from, to, level })
      highest = level
    }

    from = to
  }

  holds
}

// Returns whether every part of the window from point `at` comes down to a level. Noise earns more
// room, but a queue that wanders smoothly doesn't, though it raises the smallest step too.
fn Trace.is_steady(self, at: Size, level: F64) -> Bool {
  (part, half) = (@window / window_parts, @window / 2)
  @all_reach(at, window_parts, part, level + @steadiness)
    or (@is_noisy
      and @all_reach(at, window_parts, part, level + @step / 4.0)
      and (@all_reach(at, 4, half, level + @steadiness)
        or @all_reach(at, window_parts, part, level + @roughness(at + half, half) / 2.0)))
}

// Returns how far under the higher of two levels a point can be, and still belong to it.
fn Trace.margin(self, shift: F64) -> F64 { min(@band, shift.abs() / 4.0) }

// Returns whether a move at point `at`, from one level to another, is large enough for a border.
// One that's under a step has to be between levels that are closely kept to.
fn Trace.is_enough(self, at: Size, before: F64, after: F64) -> Bool {
  size = (after - before).abs()
  windows = if @is_noisy { convincing_windows } else { 1 }
  size > @least_step
    or (size > @band
      and at >= windows * @window
      and @all_reach(at - windows * @window, windows, @window, before + size / 4.0)
      and @all_reach(at, windows, @window, after + size / 4.0))
}

// Returns the point after a brief dip under a floor, if one begins at once at point `at`, and ends
// at once or with the batch.
fn Trace.dip_end(self, at: Size, floor: F64) -> Size? {
  require at < @delays.size

  if @delays[at] >= floor - @least_step or not @ends_on(at, floor) { return none }
  var end = at + 1
  low = @least(at, at + step_sides)
  for next in at + 1..min(at + 3 * @window, @delays.size) {
    if next - end >= @window { break }
    if @delays[next] < low + @band { end = next + 1 }
  }

  is_flat = max(low, @least(end - step_sides, end)) <= @least(at, end) + @band
  if not is_flat or end - at > 2 * @window { return none }

  // A rise that lasts under a window is queueing, but if it's gradual, the dip was an emptying.
  after = @least(end, end + @window)
  if end + @window > @delays.size {
    return if end + step_sides >= @delays.size or after >= floor - @band {
      @delays.size
    } else {
      none
    }
  }

  // Rough congestion can stay near a level by chance.
  is_calm = @is_steady(end, after) or @roughness(end + @window / 2, @window / 2) <= @step
  if after > low + @least_step and is_calm and @stays(end, after) { end } else { none }
}

// Returns whether the points just before point `at` come down to a level.
fn Trace.ends_on(self, at: Size, level: F64) -> Bool {
  @least(at - max(@window / window_parts, step_sides), at) <= level + max(@wander, @band)
    and @least(at - @window / 2, at) <= level + @wander
}

// Returns whether the points keep coming down to a level, for a window from point `at`.
fn Trace.stays(self, at: Size, level: F64) -> Bool {
  @all_reach(at, 4, max(@window / 4, 2 * step_sides + 1), level + max(@slack, @step / 4.0))
}

// Returns whether they do for several windows.
fn Trace.lasts(self, at: Size, level: F64) -> Bool {
  @all_reach(at, convincing_windows, @window, level + @slack)
}

// Returns whether each of several parts from point `at` comes down to a level, as far as the batch
// goes.
fn Trace.all_reach(self, at: Size, parts: Size, size: Size, level: F64) -> Bool {
  every i in 0..parts {
    at + (i + 1) * size > @delays.size or @least(at + i * size, at + (i + 1) * size) <= level
  }
}

// Returns how far the lowest of this many points moves at point `at`.
fn Trace.move(self, at: Size, sides: Size) -> F64 {
  @least(at, at + sides) - @least(at - sides, at)
}

// Returns whether half of a shift comes within a few points, beside point `at`. Noise can make a
// slow climb jump too, so it then takes more, and more points have to keep to the higher side.
fn Trace.is_sudden(self, at: Size, shift: F64) -> Bool {
  (share, high) = if @is_noisy { (0.75, 4 * step_sides) } else { (0.5, 2 * step_sides) }
  (before, after) = if shift > 0.0 { (step_sides, high) } else { (high, step_sides) }
  (any cut in max(at - 2 * step_sides, 1)..min(at + 2 * step_sides, @delays.size) {
    (@least(cut, cut + after) - @least(cut - before, cut)) / shift >= share
  })
}

// Returns how sharply a quarter of the points around point `at` turn.
fn Trace.roughness(self, at: Size, sides: Size = around) -> F64 {
  var turns = List<F64>()
  for i in max(at - sides, 1)..min(at + sides, @delays.size - 1) {
    turns.push(turn(@delays, i).abs())
  }

  turns.sort_by(turn => -turn)
  turns.get(turns.size / 4) else 0.0
}

// Returns whether congestion at point `at` is rough enough to hide a step to or from a hold, or to
// blur one that shows there. Noise that the hold has too doesn't count.
fn Trace.may_hide(self, at: Size, shift: F64, hold: Hold) -> Bool {
  own = @roughness(min(hold.from + @window / 2, hold.to), @window / 2)
  unseen = min(shift.abs(), (@move(at, step_sides) - shift).abs())
  unseen < jump_to_roughness * (@roughness(at) - max(@step, 3.0 * own))
}

fn Trace.stands_out(self, jump: Jump) -> Bool {
  min(jump.early.abs(), jump.late.abs()) > jump_to_roughness * @roughness(jump.at)
}

fn Trace.matches(self, jump: Jump, shift: F64) -> Bool {
  (nearer, further) = jump.errors(shift)
  nearer <= @wander + @roughness(jump.at) and further < shift.abs() / 2.0
}
