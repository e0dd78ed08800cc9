// The caller's settings.

import ./line { DriftLimit, unit_drift }

const million = 1_000_000

pub type PartsPerMillion = Int where 0 <= it <= million

pub data Options {
  // The fastest that the two clocks can drift apart. A faster rise is taken for queueing.
  // The default leaves room for NTP, which may slew each of them by 500.
  max_drift_ppm: PartsPerMillion = 1_000,
}

pub fn Options.drift_limit(self) -> DriftLimit { Int(i128(@max_drift_ppm) * unit_drift / million) }
