// Removes clock drift and sudden steps from one-way delay measurements.

import ./src/line

export const unit_drift = line.unit_drift
