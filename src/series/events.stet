// Puts in one order the places where both floors of a series may have to move together.

import ../direction { Direction }
import ../options { Options }
import ./crossings { Crossing }
import ./outages { End }

pub type Event = crossing(Crossing) | outage_end(End)

pub spec fn Event.is_of(self, forward: Direction, backward: Direction) -> Bool {
  match self {
    :crossing(crossing) => crossing.is_of(forward, backward)
    :outage_end(end) => end.forward < forward.points.size and end.backward < backward.points.size
  }
}

// An outage ends after the crossings that both directions can have reached by then.
pub fn of(forward: Direction, backward: Direction, options: Options) -> List<Event> {
  proved require forward.faces(backward)
  claim every event in result { event.is_of(forward, backward) }

  steps = crossings.of(forward, backward, options)
  var found = List<Event>(), crossed = 0
  for end in outages.ends(forward, backward, options) {
    for crossing in steps[crossed..] {
      (ours, theirs) = crossing.ends(forward, backward)
      if ours > end.forward or theirs > end.backward { break }
      found.push(:crossing(crossing))
      crossed += 1
    }

    found.push(:outage_end(end))
  }

  for crossing in steps[crossed..] { found.push(:crossing(crossing)) }
  found
}
