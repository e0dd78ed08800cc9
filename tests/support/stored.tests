// Histories that earlier versions of the library saved, from links that formulas.tests makes, in
// batches of 60. A daemon may still hold one like them, so never save them again.

// After 660 probes of the standing queue, by a version whose batches couldn't overlap.
pub const before_overlaps: [u8] = embed "stored/standing-queue-before-overlaps.history"

// After 1500 probes of the route in two stages, by a version that never gave a floor up.
pub const before_lapses: [u8] = embed "stored/two-stages-before-lapses.history"

// After 4800 probes of the route in two stages, when its new level has begun to hold.
pub const as_a_level_holds: [u8] = embed "stored/two-stages-as-a-level-holds.history"

// After 900 probes of the standing queue. Backward's are lost from 700 on, and the clock was set
// forward by 128 ms at 730.
pub const in_an_outage: [u8] = embed "stored/reset-in-an-outage.history"
