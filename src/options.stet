// The caller's settings.

import ./line { DriftLimit, unit_drift }

const million = 1_000_000

pub type PartsPerMillion = Int where 0 <= it <= million
pub type Nanoseconds = Int where it >= 0

// A window is judged in this many parts, each of which needs a probe.
pub const window_parts = 8

pub type Window = Int where it >= window_parts

pub data Options {
  // The smallest sudden change in the lowest delay that counts as a step.
  min_step: Nanoseconds = 1_000_000,

  // How far apart the sizes of the two directions' shifts can be in a clock reset.
  match_tolerance: Nanoseconds = 500_000,

  // The longest round trip with no queueing. A reset can show this much sooner in one direction.
  max_round_trip: Nanoseconds = 1_000_000_000,

  // How many probes have to arrive at a steady level for it to count as a floor.
  window: Window = 32,

  // The fastest that the two clocks can drift apart. A faster rise is taken for queueing.
  // The default leaves room for NTP, which may slew each of them by 500.
  max_drift_ppm: PartsPerMillion = 1_000,
}

pub fn Options.drift_limit(self) -> DriftLimit { Int(i128(@max_drift_ppm) * unit_drift / million) }
