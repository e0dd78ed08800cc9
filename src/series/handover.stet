// Builds the history that a batch leaves for the next.
//
// The latest points may look different once more have come. So each batch goes over them again,
// from a *bookmark* that's several windows back, or at the last step if that's later.

import ../direction { Direction }
import ../line { Overflow }
import ../options { Options }
import ../segment { Segment }
import ./course { Step }
import ./history { Baseline, Footing, History, Past, kept_windows }
import ./track { Track }

// Returns our point at which either direction has half of what it keeps still to come.
pub fn bookmark_goal(ours: Direction, theirs: Direction, options: Options) -> Size {
  max(halfway(ours, options), theirs.ranks.get(halfway(theirs, options)) else 0)
}

fn halfway(direction: Direction, options: Options) -> Size {
  max(direction.points.size - kept_windows / 2 * min(options.window, direction.points.size), 0)
}

// Both tracks are about to pass the points up to these ends. This brings their bookmarks along,
// unless both have reached their goals and nothing has happened since.
pub fn move_bookmarks(
  edit forward: Track,
  forward_end: Size,
  edit backward: Track,
  backward_end: Size,
  may_sink: Bool,
) fails Overflow {
  require forward.now.at <= forward_end <= forward.direction.points.size,
    backward.now.at <= backward_end <= backward.direction.points.size
  claim forward.stands_as(old forward), backward.stands_as(old backward)

  if is_behind(forward) or is_behind(backward) {
    move_bookmark(edit forward, forward_end, may_sink)
    move_bookmark(edit backward, backward_end, may_sink)
  }
}

fn is_behind(track: Track) -> Bool {
  track.now.at < track.bookmark.goal or track.bookmark.has_news
}

fn move_bookmark(edit track: Track, end: Size, may_sink: Bool) fails Overflow {
  require track.now.at <= end <= track.direction.points.size
  claim track.stands_as(old track)

  if track.bookmark.is_held { return }
  track.bookmark.footing = track.footing_at(track.bookmark.goal.clamp(track.now.at, end), may_sink)
  track.bookmark.has_news = false
}

// Returns what to keep for the next batch, once this one's segments are listed.
pub fn history_after(
  before: History,
  forward: Track,
  forward_segments: [Segment],
  backward: Track,
  backward_segments: [Segment],
) -> History {
  History {
    options: before.options,
    least_step: forward.resolution.step,
    forward: past_of(forward, before.forward, forward_segments),
    backward: past_of(backward, before.backward, backward_segments),
  }
}

fn past_of(track: Track, before: Past, segments: [Segment]) -> Past {
  points = history.latest(track.direction.points, track.options)
  dropped = track.direction.points.size - points.size
  kept = track.bookmark.footing
  var footing = Footing {
    ..kept,
    at: max(kept.at - dropped, 0),
    rejoined_to: max(kept.rejoined_to - dropped, 0),
  }

  if edit footing.taken is some(taken) { taken.at = taken.at.saturating_sub(dropped) }
  listed = segments.map(each => Baseline {
    from: track.direction.points.partition_point(
      point => point.index - before.points.size < each.from
    ),
    floor: each.floor,
  })

  baselines = history.latest_baselines(before.baselines + listed, dropped)
  if segments.last() is some(last) {
    return Past { points, footing, floor: last.floor, baselines }
  }

  step = track.stretches.filter_map(each => each.step).last()
  unlisted = step.map(each => Step { ..each, crossing: none })
  Past { ..before, points, footing, unlisted, baselines }
}
