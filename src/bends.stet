// Bends a busy direction's floor as the idle direction's does.
//
// Every segment's line touches one of its probes. So a queue that never empties is spanned by two
// lines at most, one from each side, however often the floor bends under it.

import ./line { Drift, DriftLimit, Point, difference, unit_drift }
import ./piece { Piece, end_of, keep_to, share_out }

// A line is compared with the floor at this many points.
const samples = 32

// The busy direction's points, and the round trips that they make with the idle one's floor.
// `legs` say where that floor bends among them, and each has the opposite of its drift.
pub data Mirror { points: [Point], trips: [F64], legs: [Piece], limit: DriftLimit, step: F64 }
  where trips.size == points.size

pub spec fn Mirror.is_sound(self) -> Bool {
  share_out(@legs, @points.size) and keep_to(@legs, @limit)
}

// Returns the pieces with the floor's drift, each split wherever that changes.
pub fn Mirror.bent(self, pieces: [Piece]) -> List<Piece> {
  proved require @is_sound(), share_out(pieces, @points.size)
  claim share_out(result, @points.size) and keep_to(result, @limit)

  var parts = List<Piece>()
  for i, whole in pieces {
    @add_parts(edit parts, whole, end_of(pieces, i, @points.size))
  }

  parts
}

fn Mirror.add_parts(self, edit parts: List<Piece>, whole: Piece, to: Size) {
  require whole.from < to <= @points.size
  proved require @is_sound(), share_out(parts, whole.from), keep_to(parts, @limit)
  claim share_out(parts, to) and keep_to(parts, @limit)

  touches = if @leg_at(whole.from) == @leg_at(to - 1) { [] } else { @touches(whole.from, to) }
  if touches.is_empty() {
    parts.push(Piece { ..whole, drift: @legs[@leg_at(whole.from)].drift })
    return
  }

  // Each touch takes the points around it, and those with the same drift share a line.
  var from = whole.from
  for i, touch in touches {
    invariant share_out(parts, from) and keep_to(parts, @limit)

    end = if touches.get(i + 1) is some(next) { @border(touch, next) } else { to }
    drift = @line_through(touch, from, end).0
    if i == 0 {
      parts.push(Piece { ..whole, drift })
    } else if parts.last()?.drift != drift {
      parts.push(Piece { from, drift, is_bend: true })
    }

    from = end
  }
}

spec fn go_up(places: [Size], from: Int, to: Int) -> Bool {
  every i in 0..places.size {
    from <= places[i] < to and every j in 0..i { places[j] < places[i] }
  }
}

// Returns the points from `from` up to `to` that are on the floor. Those are the lowest in each leg
// whose queue empties, allowing for the idle direction's floor being a little out.
fn Mirror.touches(self, from: Size, to: Size) -> List<Size> {
  require from < to <= @points.size
  proved require @is_sound()
  claim go_up(result, from, to)

  least = @least_trip(from, to)
  var found = List<Size>(), start = from
  for i in @leg_at(from)..=@leg_at(to - 1) {
    invariant from <= start <= to and go_up(found, from, start)

    end = end_of(@legs, i, @points.size).clamp(start, to)
    own = @least_trip(start, end)
    if own <= least + 0.75 * @step {
      for at in start..end {
        invariant go_up(found, from, at)

        if @trips[at] <= own + @step / 8.0 { found.push(at) }
      }
    }

    start = end
  }

  found
}

fn Mirror.least_trip(self, from: Size, to: Size) -> F64 {
  require to <= @points.size

  var least = F64.infinity()
  for at in from..to { least = min(least, @trips[at]) }
  least
}

fn Mirror.leg_at(self, at: Size) -> Size {
  proved require @is_sound(), at < @points.size
  claim result < @legs.size and @legs[result].from <= at < end_of(@legs, result, @points.size)

  @legs.partition_point(leg => leg.from <= at) - 1
}

// Returns the first point to give to the later of two touches. If the floor bends more than once
// between them, that's where their lines stray from it equally.
fn Mirror.border(self, earlier: Size, later: Size) -> Size {
  require earlier < later < @points.size
  proved require @is_sound()
  claim earlier < result <= later

  (first, last) = (@leg_at(earlier), @leg_at(later))
  if last <= first { return later }
  if last == first + 1 { return @legs[last].from }
  var low = earlier + 1, high = later
  while low < high {
    decreases high - low

    middle = (low + high) / 2
    if @line_through(earlier, earlier, middle).1 < @line_through(later, middle, later + 1).1 {
      low = middle + 1
    } else {
      high = middle
    }
  }

  low
}

// Returns the drift of the line through a touch that keeps nearest to the floor from point `from`
// up to `to`, and how far it strays.
fn Mirror.line_through(self, touch: Size, from: Size, to: Size) -> (Drift, F64) {
  require from <= touch < to <= @points.size
  proved require @is_sound()
  claim result.0.abs() <= @limit

  own = @legs[@leg_at(touch)].drift
  if @leg_at(from) == @leg_at(to - 1) { return (own, 0.0) }

  // How long before or after the touch each sample is, and the floor's slope between them.
  var rays = List<(F64, F64)>()
  for i in 0..=samples {
    at = from + (to - 1 - from) * i / samples
    run = difference(@points[touch].time, @points[at].time)
    rise = difference(@points[touch].delay, @points[at].delay) - (@trips[at] - @trips[touch])
    if run != 0.0 { rays.push((run.abs(), rise / run)) }
  }

  // The best line is as far above one sample as it's under another, for the pair that makes that
  // most.
  var best = own, strays = 0.0
  for (one_run, one_slope) in rays {
    for (other_run, other_slope) in rays {
      slope = (one_run * one_slope + other_run * other_slope) / (one_run + other_run)
      error = (one_slope - slope) * one_run
      if error > strays {
        (best, strays) = ((slope * F64(unit_drift)).to_int_clamped(-@limit, @limit), error)
      }
    }
  }

  (best, strays)
}
