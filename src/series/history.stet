// What one batch of a series leaves for the next, and how that's kept as bytes.

import bytes { Bytes }
import crc { crc32 }
import ../line { Drift, Line, Point, Wide }
import ../options { Options }
import ./course { Listed, Step }
import ./lapse { Lapse }
import ./rises { Rises }

// This many windows of each direction's latest points are kept, to judge the next batch with.
pub const kept_windows = 12

// A series starts afresh after a longer silence than this.
const hour = 3_600_000_000_000

const checksum_size = 4

// A step by which a floor was moved, at point `at`. That's negative once the point has been
// dropped. It's matched once the other direction has taken the opposite step, and partial while a
// queue hides its true size.
pub data Taken { at: Int, shift: Int, is_certain: Bool, is_matched: Bool, is_partial: Bool }

// How a direction stood when both last had points, and what it has done since.
pub data Meeting {
  // The round trip that the two floors made, and our queueing.
  trip: Wide,
  queued: Wide,

  // What our steps since then add up to, and whether one was too large for a route.
  shifted: Int = 0,
  has_jumped: Bool = false,
}

// What's known of a direction as of point `at`.
pub data Footing {
  at: Size = 0,
  floor: Line = Line { time: 0, delay: 0, drift: 0 },

  // Otherwise the floor is just the layout's, and may be a queue that's filling or draining.
  is_known: Bool = false,

  // The floor was last moved by points that may be queued, so the true one may be lower.
  is_bound: Bool = false,

  // Its drift before any slew.
  usual_drift: Drift = 0,

  // Its last step.
  taken: Taken? = none,
  rises: Rises = Rises {},

  // The opposite of a step that the other direction has taken since our last point.
  owed: Int? = none,
  lapse: Lapse = Lapse {},
  met: Meeting? = none,

  // The steps up to this point were all taken together, when an outage ended.
  rejoined_to: Size = 0,
}

// The floor that the returned delays were measured from, from point `from` on.
pub data Baseline { from: Size, floor: Line }

// What's kept of one direction. A point's index is its place in `points`.
pub data Past {
  points: List<Point> = [],
  footing: Footing = Footing {},

  // The floor of the last segment that was listed, and a step that has been found since.
  floor: Line? = none,
  unlisted: Step? = none,

  // These are in order. A history from before batches could overlap has none for its points.
  baselines: List<Baseline> = [],
} where footing.at <= points.size

pub fn Past.listed(self) -> Listed? {
  Listed { floor: try @floor, time: (try @points.last()).time }
}

// Returns the points that a batch may repeat, which are those that have a baseline.
pub fn Past.repeatable(self) -> [Point] {
  first = @baselines.first() else return []
  @points[min(first.from, @points.size)..]
}

// Returns the floor that one of those was measured from.
pub fn Past.floor_of(self, at: Size) -> Line {
  require @baselines.size > 0

  @baselines[@baselines[1..].partition_point(each => each.from <= at)].floor
}

// Returns the send and receive times of the points that were kept, and then those of a batch.
pub fn Past.joined(self, sent: [Int], received: [Int]) -> (List<Int>, List<Int>) {
  (@points.map(point => point.time) + sent, @points.map(point => Int(point.arrival())) + received)
}

pub data History {
  options: Options,

  // The smallest step that a coarse clock has called for. Its rounding may not show for a long
  // time.
  least_step: Wide = 0,
  forward: Past = Past {},
  backward: Past = Past {},
}

History is Bytes

pub fn History.saved(self) -> List<u8> {
  var saved = bytes.encode(self)
  saved.put_le32(crc32(0, saved))
  saved
}

// Returns none if the bytes are cut short or damaged.
pub fn History.of(saved: [u8]) -> History? {
  if saved.size < checksum_size { return none }
  body = saved[..saved.size - checksum_size]
  if saved.le32(body.size) != crc32(0, body) { return none }
  bytes.try_decode<History>(body)
}

// Returns whether a batch with these new points follows on from the history. Otherwise it starts
// afresh.
pub fn History.leads_to(self, forward: [Point], backward: [Point], options: Options) -> Bool {
  @options == options
    and not (@forward.points.is_empty() and @backward.points.is_empty())
    and @forward.leads_to(forward, options)
    and @backward.leads_to(backward, options)
}

// A reset only moves one of a probe's two times.
fn Past.leads_to(self, points: [Point], options: Options) -> Bool {
  last = @points.last() else return true
  first = points.first() else return true
  (senders, receivers) = (i128(first.time) - last.time, first.arrival() - last.arrival())
  min(senders, receivers) <= hour and max(senders, receivers) >= -options.max_round_trip
}

// Returns whether a point is over an hour after the other direction's last, by both clocks.
pub fn is_long_after(point: Point, opposite: Point) -> Bool {
  min(point.time - opposite.arrival(), point.arrival() - opposite.time) > hour
}

// Returns the baselines of the points that are left once the first few are dropped.
pub fn latest_baselines(baselines: [Baseline], dropped: Size) -> List<Baseline> {
  first = baselines.find_last_where(each => each.from <= dropped) else 0
  baselines[first..].map(each => Baseline { ..each, from: max(each.from - dropped, 0) })
}

// Returns the points to keep, numbered from 0.
pub fn latest(points: [Point], options: Options) -> List<Point> {
  kept = points.last_items(kept_windows * min(options.window, points.size))
  List.filled_by(kept.size, index => Point { ..kept[index], index })
}
