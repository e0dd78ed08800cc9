// The stretches of a direction's probes that each lie above one line.

import ./line { Line }

// The probes from index `from` up to, but not including, `to`.
pub data Segment { from: Size, to: Size, floor: Line }
