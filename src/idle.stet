// If just one direction is idle, it shows all that the clocks do. So it gives the other its drift,
// and whatever else the other's delays do is queueing or a change of route.

import ./bends { Mirror }
import ./busy { Border }
import ./direction { Direction }
import ./guides { Guide }
import ./line { Overflow }
import ./options { Options }
import ./piece { Piece, share_out }
import ./sections { Section, keep_to, round_trips }

// Lays out both directions again if just one is idle, and returns whether it did. It tries each
// kind of rate in turn.
pub fn share_drift(
  edit forward: Direction,
  edit backward: Direction,
  rates: [Rate],
  options: Options,
) -> Bool fails Overflow {
  proved require forward.faces(backward), forward.limit == backward.limit
  claim if forward.is_ordinary() and backward.is_ordinary() { succeeds }
  claim forward.has_probes_of(old forward), backward.has_probes_of(old backward)

  for rate in rates {
    match (rate.sections(forward, backward, options), rate.sections(backward, forward, options)) {
      (some(found), none) => if rate.guide(forward, found, backward, options) is some(guide) {
        lay_out_both(edit forward, guide, edit backward, options)
        return true
      }
      (none, some(found)) => if rate.guide(backward, found, forward, options) is some(guide) {
        lay_out_both(edit backward, guide, edit forward, options)
        return true
      }
      (some(_), some(_)) => return false
      (none, none) => {}
    }
  }

  false
}

// What the clocks' rate may do while a direction counts as idle.
pub type Rate = steady | wandering

// Returns our sections if we're idle.
fn Rate.sections(self, ours: Direction, theirs: Direction, options: Options) -> List<Section>?
    fails Overflow {
  proved require ours.faces(theirs)
  claim if ours.is_ordinary() { succeeds }
  claim if succeeds and result is some(found) {
    keep_to(found, ours.limit) and theirs.points.size > 0
  }

  match self {
    :steady => sections.steady(ours, theirs, options)
    :wandering => sections.wandering(ours, theirs, options)
  }
}

// Returns a guide for the other direction, if those sections show all that the clocks did.
fn Rate.guide(self, idle: Direction, found: [Section], other: Direction, options: Options) -> Guide?
    fails Overflow {
  proved require idle.faces(other), keep_to(found, idle.limit)
  claim if idle.is_ordinary() { succeeds }
  claim if succeeds and result is some(guide) { guide.is_for(idle, other) }

  match self {
    :steady => guides.steady(idle, found, other, options)
    :wandering => guides.wandering(idle, found, other, options)
  }
}

// Lays out the idle direction by its sections, and the other by it.
fn lay_out_both(edit idle: Direction, guide: Guide, edit other: Direction, options: Options)
    fails Overflow {
  require other.points.size > 0
  proved require idle.limit == other.limit, guide.is_for(idle, other)
  claim if idle.is_ordinary() and other.is_ordinary() { succeeds }
  claim idle.has_probes_of(old idle), other.has_probes_of(old other)

  follow(edit idle, guide.sections)
  (changes, legs) =
    (busy.borders(guide.trips, other.resolution, options), legs_of(guide.sections, other))
  placed = guide.sections.filter_map(section => section.half).filter(half => half.is_placed)
  divide(edit other, changes + placed.map(half => Border { at: half.at }), legs, guide.trips)

  // If the queue never empties on one side of a small step, a segment would erase more than that.
  kept = placed.filter(half => half.stands_in(other))
  if kept.size < placed.size {
    with_kept = round_trips(guide.sections, other, half => half.is_placed and half.stands_in(other))
    divide(edit other, changes + kept.map(half => Border { at: half.at }), legs, with_kept)
  }
}

// Gives the idle direction a piece for each section.
fn follow(edit idle: Direction, sections: [Section]) fails Overflow {
  require idle.points.size > 0
  proved require keep_to(sections, idle.limit)
  claim if idle.is_ordinary() { succeeds }
  claim idle.has_probes_of(old idle)

  var pieces: List<Piece> = [Piece { from: 0, drift: sections[0].floor.drift }]
  for section in sections {
    if pieces[pieces.size - 1].from < section.from < idle.points.size {
      pieces.push(Piece {
        from: section.from,
        drift: section.floor.drift,
        is_bend: section.half is none,
      })
    }
  }

  idle.set_pieces(pieces)
}

// Returns a piece of the busy direction for each of the idle one's drifts, with the opposite drift.
fn legs_of(sections: [Section], other: Direction) -> List<Piece> {
  require other.points.size > 0
  proved require keep_to(sections, other.limit)
  claim share_out(result, other.points.size) and piece.keep_to(result, other.limit)

  var legs: List<Piece> = [Piece { from: 0, drift: -sections[0].floor.drift }]
  for section in sections {
    (last, drift) = (legs[legs.size - 1], -section.floor.drift)
    if section.opposite <= last.from {
      legs[legs.size - 1].drift = drift
    } else if section.opposite < other.points.size and drift != last.drift {
      legs.push(Piece { from: section.opposite, drift })
    }
  }

  legs
}

// Gives the busy direction a piece from each border, and others only where its legs call for them.
fn divide(edit direction: Direction, take borders: List<Border>, legs: [Piece], trips: [F64])
    fails Overflow {
  require trips.size == direction.points.size > 0
  proved require share_out(legs, direction.points.size), piece.keep_to(legs, direction.limit)
  claim if direction.is_ordinary() { succeeds }
  claim direction.has_probes_of(old direction)

  borders.sort_by(border => (border.at, border.is_bend))
  var pieces: List<Piece> = [Piece { from: 0, drift: 0 }]
  for border in borders {
    if pieces[pieces.size - 1].from < border.at < direction.points.size {
      pieces.push(Piece { from: border.at, drift: 0, is_bend: border.is_bend })
    }
  }

  step = F64(direction.resolution.quiet_step)
  bent = Mirror { points: direction.points, trips, legs, limit: direction.limit, step }.bent(pieces)
  direction.set_pieces(bent)
}
