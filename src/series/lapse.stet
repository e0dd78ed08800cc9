// Tells when a series should give up a floor that its probes no longer come near.
//
// Timings can't always tell a floor that's too low from a steady queue. So once a floor has been
// out of reach for an hour, the next level that holds takes its place.

import ../line { Line, Point, Wide }
import ../options { Options }
import ../plateau { Resolution }

const minute = 60e9
const longest_lapse = 60.0 * minute

// A level has to hold through this many spells in a row, each of which lasts this long and has a
// window of points. That makes five minutes and four windows.
const spells_to_hold = 4
const shortest_spell = 5.0 * minute / F64(spells_to_hold)

// How long the points have kept away from the floor, up to about an hour, and any level since then.
pub data Lapse { time: F64 = 0.0, level: Level? = none }

// A height above the floor, the least of the heights near it, and how many spells it has held for.
pub data Level { height: Wide, least: Wide, spells: Int = 0, spell: Spell = Spell {} }

// It has dipped if a point was too far under the level for that to be a floor.
pub data Spell { time: F64 = 0.0, count: Int = 0, near: Int = 0, has_dipped: Bool = false }

// Returns how far to raise the floor, if a level has held.
pub fn Lapse.rise(self) -> Wide? {
  level = try @level
  if level.spells >= spells_to_hold { level.least } else { none }
}

// Takes in the points from `from` up to `to`, but stops once a level has held. Returns where it
// stopped.
pub fn Lapse.pass(
  edit self,
  points: [Point],
  from: Size,
  to: Size,
  floor: Line,
  resolution: Resolution,
  options: Options,
) -> Size {
  require from < to <= points.size
  claim from < result <= to

  for at in from..to {
    (height, gap) = (floor.height(points[at]), gap_before(points, at, options))
    if height <= resolution.step {
      self = Lapse {}
    } else if @time < longest_lapse {
      @time += gap
    } else if @level is some(level) {
      @level = level.after(height, gap, resolution, options)
      if @rise() is not none { return at + 1 }
    } else {
      @level = Level.of(points[..at + 1].last_items(options.window), floor, resolution, options)
    }
  }

  to
}

// Returns the time since the point before. If the clocks differ on that, the one that jumped went
// back, or else ran further.
fn gap_before(points: [Point], at: Size, options: Options) -> F64 {
  require at < points.size

  (before, after) = (points[max(at - 1, 0)], points[at])
  (senders, receivers) = (i128(after.time) - before.time, after.arrival() - before.arrival())
  has_jumped = (senders - receivers).abs() > options.max_round_trip
  is_senders = not has_jumped or receivers < 0 or 0 <= senders < receivers
  F64(max(if is_senders { senders } else { receivers }, 0))
}

// Returns the level that the most of these points are near.
fn Level.of(points: [Point], floor: Line, resolution: Resolution, options: Options) -> Level? {
  var heights: List<Wide> = points.map(point => floor.height(point))
  heights.sort()
  width = 2 * resolution.level_band(options)
  least = try heights.max_by(
    low => heights.partition_point(each => each <= low + width)
      - heights.partition_point(each => each < low)
  )
  most = try heights.last_where(each => each <= least + width)
  Level { height: (least + most) / 2, least: most }
}

// Returns the level after one more point, or none if it hasn't held.
fn Level.after(self, height: Wide, gap: F64, resolution: Resolution, options: Options) -> Level? {
  band = resolution.level_band(options)
  is_near = (height - @height).abs() <= band
  spell = Spell {
    time: @spell.time + gap,
    count: @spell.count.saturating_add(1),
    near: @spell.near.saturating_add(Int(is_near)),
    has_dipped: @spell.has_dipped or height < @height - band - resolution.step,
  }

  // A level that never got started makes way for the next, though finding one takes some work.
  is_over = spell.time >= shortest_spell and spell.count >= options.window
  is_judged = is_over or ((@spells == 0 or spell.has_dipped) and spell.count >= options.window / 4)
  if is_judged and (spell.has_dipped or spell.near <= spell.count / 2) { return none }

  least = if is_near { min(@least, height) } else { @least }
  if is_over and is_near {
    Level { height: @height, least, spells: @spells.saturating_add(1) }
  } else {
    Level { ..self, least, spell }
  }
}
