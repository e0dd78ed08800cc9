// Takes back a clock's step that a series took where there were only gradual queues, as
// src/gradual.stet does for a batch by itself.

import ../gradual { Transition }
import ./track { Track }

// A step's floors are looked for this many windows to each side.
const reach = 12

// Has the floors move without a step wherever neither direction shows a sign of a clock's.
pub fn unlist_queues(edit forward: Track, edit backward: Track) {
  proved require forward.faces(backward)

  (ours, theirs) = (judged(forward, backward), judged(backward, forward))
  var real = Set<Size?>()
  for each in ours + theirs {
    if each.crossing is not none and not each.is_queueing { real.put(each.crossing) }
  }

  for each in ours {
    if each.is_queueing and not real.has(each.crossing) { forward.unlist(each.stretch) }
  }

  for each in theirs {
    if each.is_queueing and not real.has(each.crossing) { backward.unlist(each.stretch) }
  }
}

data Verdict { stretch: Size, crossing: Size?, is_queueing: Bool }

// Judges each of our steps that may be listed as a clock's.
fn judged(ours: Track, theirs: Track) -> List<Verdict> {
  proved require ours.faces(theirs)

  (points, stretches) = (ours.direction.points, ours.stretches)
  span = min(ours.options.window.saturating_mul(reach), points.size)
  var found = List<Verdict>()
  for i in 1..stretches.size {
    (before, after) = (stretches[i - 1].floor, stretches[i].floor)
    (at, step) = (stretches[i].from, stretches[i].step else continue)
    if step.cause is not :clock_jump and step.crossing is none { continue }
    is_queueing = points.get(at) is some(point)
      and Transition {
        from: max(at - span, 0),
        at,
        to: at + min(span, points.size - at),
        before,
        after,
        shift: F64(after.at(point.time) - before.at(point.time)),
      }.is_queueing(ours.direction, theirs.direction, ours.options)

    found.push(Verdict { stretch: i, crossing: step.crossing, is_queueing })
  }

  found
}
