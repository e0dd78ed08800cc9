// Finds the route changes in a busy direction, whose drift is known from the other.
//
// With the clocks taken out, its delays only move by queueing or by a change of route. So a level
// that *holds* is a new floor if it was reached at once, and anything else is queueing.

import ./options { Window, window_parts }
import ./plateau { Plateau, Resolution, convincing_windows, step_sides }

// The delays' roughness at a place is judged by this many on each side.
const around = 32

// A step that's this many times that roughness stands out from it.
const step_to_roughness = 4.0

// A step in a queue is looked for among this many of its jumps.
const most_jumps = 64

// A piece begins at point `at`. At a bend, a level that began with a step drains away.
pub data Border { at: Int, is_bend: Bool = false }

// Returns the borders between the floors, in order. `delays` has no drift and none of the clocks'
// steps, and `windows` are its steady ones.
pub fn borders(
  delays: [F64],
  windows: [Plateau],
  resolution: Resolution,
  window: Window,
) -> List<Border> {
  trace = Trace(delays, resolution, window)
  jumps = trace.jumps()
  var walk = Walk {}, done = 0
  for hold in trace.holds(windows) {
    walk.pass(trace, done, hold.to)
    done = hold.to
    walk.reach(trace, hold, jumps)
  }

  walk.pass(trace, done, delays.size)
  walk.borders
}

// Steady windows at one level, from point `from` up to `to`, with nothing under it between them.
data Hold { from: Size, to: Size, level: F64, windows: Size }

fn Hold.is_long(self) -> Bool { @windows >= convincing_windows }

// A hold that's on the floor. `left_at` is the first point after it that's under it.
data Floor { hold: Hold, left_at: Size? = none }

data Low { at: Size, level: F64 }

// What's known of the points since the last border.
type Walk {
  borders: List<Border> = [],

  // The points that are lower than every later one. The first is the lowest of all.
  lows: List<Low> = [],

  // The first hold that was on the floor, and the latest, which may be lower.
  floors: List<Floor> = [],

  // If the last border was a rise, the delays undo half of it by going under this.
  undone_at: F64? = none,

  // The point after the last dip.
  resumed: Size = 0,
}

fn Walk.lowest(self) -> F64 { @lows.first()?.level else F64.infinity() }

// Takes in the points from `from` up to `to`.
fn Walk.pass(edit self, trace: Trace, from: Size, to: Size) {
  require to <= trace.delays.size

  for at in from..to {
    if at < @resumed { continue }
    level = trace.delays[at]
    if @floors.last() is some(floor)
        and floor.left_at is none
        and trace.dip_end(at, floor.hold.level) is some(end) {
      @borders.extend([Border { at }, Border { at: end }])
      (@resumed, @undone_at) = (end, none)
      continue
    }

    for edit floor in @floors {
      if floor.left_at is none and level < floor.hold.level - trace.band { floor.left_at = at }
    }

    if @undone_at is some(undone) and level < undone {
      @borders.push(Border { at: @floors.first()?.left_at else at, is_bend: true })
      @undone_at = none
    }

    @lows.truncate(@lows.partition_point(low => low.level < level))
    @lows.push(Low { at, level })
  }
}

// Takes in a hold whose points have all been passed.
fn Walk.reach(edit self, trace: Trace, hold: Hold, jumps: [Size]) {
  if hold.from < @resumed and hold.to <= @resumed + step_sides { return }
  lowest = @lowest()
  if hold.level - lowest > trace.least_step and @rise_to(trace, hold, jumps) is some(at) {
    @begin(at, hold)
    @undone_at = (lowest + hold.level) / 2.0
    return
  }

  if hold.level > lowest + trace.wander { return }
  for floor in @floors.reversed() {
    if trace.fall(floor, hold, jumps, is_first: @borders.is_empty()) is some(at) {
      @begin(at, hold)
      return
    }
  }

  var floor = Floor { hold }
  if @floors.last() is some(last) and last.left_at is none {
    floor.hold.windows += last.hold.windows
    _ = @floors.pop()
  }

  @floors.truncate(1)
  @floors.push(floor)
}

// Begins a piece at point `at`, with the hold as its floor.
fn Walk.begin(edit self, at: Size, hold: Hold) {
  // The step may be what undid the last one.
  if @borders.last() is some(last) and last.is_bend and last.at >= at { _ = @borders.pop() }
  @borders.push(Border { at })
  @lows.remove_range(0, @lows.partition_point(low => low.at < at))
  (@floors, @undone_at) = ([Floor { hold }], none)
}

// Returns where the floor stepped up to the hold, unless the delays got there by queueing.
fn Walk.rise_to(self, trace: Trace, hold: Hold, jumps: [Size]) -> Size? {
  under = try @lows[..@lows.partition_point(low => low.level < hold.level - trace.band)].last()
  (edge, shift) = (under.at + 1, hold.level - @lowest())

  // If the batch begins in a climb, there's no telling how long that took.
  if 1 < edge <= 2 * step_sides and trace.move(1, 1) > shift / F64(2 * edge) { return none }
  if trace.is_sudden(edge, shift) and trace.stays(edge, hold.level) { return edge }
  if not hold.is_long() { return none }
  if trace.may_hide(edge, shift) { return edge }
  trace.matching(between(jumps, edge, hold.from).first_items(most_jumps), shift)
}

fn between(places: [Size], first: Int, last: Int) -> [Size] {
  later = places[places.partition_point(at => at < first)..]
  later[..later.partition_point(at => at <= last)]
}

// The delays, and the tolerances to read them by.
type Trace {
  delays: [F64],
  window: Size,
  step: F64,
  band: F64,
  is_noisy: Bool,

  // A move has to be over this to begin a piece.
  least_step: F64,

  // How far apart two windows can be at one level.
  slack: F64,

  // How far the floor can stray, since the idle direction's line is only that good.
  wander: F64,
}

fn Trace.new(delays: [F64], resolution: Resolution, window: Window) -> Trace {
  (step, quiet_step) = (F64(resolution.step), F64(resolution.quiet_step))
  Trace {
    delays,
    window: min(window, delays.size),
    step,
    band: step / 2.0,
    is_noisy: step > quiet_step,
    least_step: step - quiet_step / 2.0,
    slack: max(quiet_step / 2.0, F64(resolution.steadiness)),
    wander: max(quiet_step, F64(resolution.steadiness)),
  }
}

// Returns the least delay from point `from` up to `to`, of those that there are.
fn Trace.least(self, from: Int, to: Int) -> F64 {
  var least = F64.infinity()
  for at in max(from, 0)..min(to, @delays.size) { least = min(least, @delays[at]) }
  least
}

fn Trace.holds(self, windows: [Plateau]) -> List<Hold> {
  var holds = List<Hold>(), highest = 0.0
  for window in windows {
    level = @least(window.from, window.to)
    if edit holds.last() is some(last) {
      least = min(last.level, @least(last.to, window.to))
      if max(highest, level) - least <= @slack {
        last = Hold { from: last.from, to: window.to, level: least, windows: last.windows + 1 }
        highest = max(highest, level)
        continue
      }
    }

    holds.push(Hold { from: window.from, to: window.to, level, windows: 1 })
    highest = level
  }

  holds
}

// Returns where the floor stepped down to the hold, unless that was a queue's emptying.
fn Trace.fall(self, floor: Floor, hold: Hold, jumps: [Size], is_first: Bool) -> Size? {
  (edge, high) = (try floor.left_at, floor.hold)
  shift = hold.level - high.level
  if -shift <= @least_step { return none }

  // In noise, a slow queue that the batch begins in can pass for a floor for a window or two.
  is_sure = not (@is_noisy and is_first) or high.is_long() or hold.is_long()
  if is_sure
      and @ends_on(edge, high.level)
      and @is_sudden(edge, shift)
      and @stays(edge, hold.level) {
    return edge
  }

  if not high.is_long() { return none }
  if @may_hide(edge, shift) { return edge }
  @matching(between(jumps, high.to, edge).last_items(most_jumps), shift)
}

// Returns the point after a brief dip under a floor, if one begins at once at point `at`, and ends
// at once or with the batch.
fn Trace.dip_end(self, at: Size, floor: F64) -> Size? {
  require at < @delays.size

  if @delays[at] >= floor - @least_step or not @ends_on(at, floor) { return none }
  var end = at + 1
  for next in at + 1..min(at + 3 * @window, @delays.size) {
    if @delays[next] < floor - @band { end = next + 1 }
  }

  highest = @least(at, end) + @band
  is_flat = max(@least(at, at + step_sides), @least(end - step_sides, end)) <= highest
  if is_flat and end - at <= 2 * @window and @stays(end, floor) { end } else { none }
}

// Returns whether the points just before point `at` come down to a level.
fn Trace.ends_on(self, at: Size, level: F64) -> Bool {
  @least(at - max(@window / window_parts, step_sides), at) <= level + max(@wander, @band)
    and @least(at - @window / 2, at) <= level + @wander
}

// Returns whether the points keep coming down to a level, for a window from point `at`.
fn Trace.stays(self, at: Size, level: F64) -> Bool {
  part = max(@window / 4, 2 * step_sides + 1)
  (every i in 0..4 {
    at + (i + 1) * part > @delays.size
      or @least(at + i * part, at + (i + 1) * part) <= level + @band
  })
}

// Returns how far the lowest of this many points moves at point `at`.
fn Trace.move(self, at: Int, sides: Size) -> F64 { @least(at, at + sides) - @least(at - sides, at) }

// Returns whether half of a shift comes within a few points, beside point `at`. It has to show in
// more points too, or noise could make a slow climb look sudden.
fn Trace.is_sudden(self, at: Size, shift: F64) -> Bool {
  (any cut in max(at - 2 * step_sides, 1)..min(at + 2 * step_sides, @delays.size) {
    @move(cut, step_sides) / shift >= 0.5
  }) and @move(at, 4 * step_sides) / shift >= 0.5
}

// Returns how much the delays' slope changes at a point that has one on each side.
fn Trace.turn(self, at: Size) -> F64 {
  require 0 < at < @delays.size - 1

  @delays[at + 1] - 2.0 * @delays[at] + @delays[at - 1]
}

// Returns how sharply a quarter of the points around point `at` turn.
fn Trace.roughness(self, at: Size) -> F64 {
  var turns = List<F64>()
  for i in max(at - around, 1)..min(at + around, @delays.size - 1) { turns.push(@turn(i).abs()) }
  turns.sort_by(turn => -turn)
  turns.get(turns.size / 4) else 0.0
}

// Returns whether congestion at point `at` is rough enough to hide a step, or to blur one that
// shows there. Noise that the floor has too doesn't count.
fn Trace.may_hide(self, at: Size, shift: F64) -> Bool {
  min(shift.abs(), (@move(at, step_sides) - shift).abs()) < 3.0 * (@roughness(at) - @step)
}

// Returns how far the delays jump at a point, by the slope before it and by the slope after.
fn Trace.jump(self, at: Size) -> (F64, F64) {
  require 1 < at < @delays.size - 1

  (@turn(at - 1), -@turn(at))
}

// Returns the points at which the delays jump and then go on as before, as no corner of a queue
// does.
fn Trace.jumps(self) -> List<Size> {
  var found = List<Size>()
  for at in 2..@delays.size - 1 {
    (early, late) = @jump(at)
    if early * late > 0.0 and min(early.abs(), late.abs()) > @band { found.push(at) }
  }

  found
}

// Returns the jump that's nearest in size to the shift, if it's near enough and stands out.
fn Trace.matching(self, jumps: [Size], shift: F64) -> Size? {
  at = try jumps.min_by(at => {
    (early, late) = @jump(at)
    (early - shift).abs() + (late - shift).abs()
  })

  (early, late) = @jump(at)
  (nearer, further) = (
    min((early - shift).abs(), (late - shift).abs()),
    max((early - shift).abs(), (late - shift).abs()),
  )
  roughness = @roughness(at)
  is_match = nearer <= @wander + roughness and further < shift.abs() / 2.0
  if is_match and shift.abs() > step_to_roughness * roughness { at } else { none }
}
