# undrift

A library for Go that turns one-way packet timings into time spent queueing. It fits lines beneath
the lowest delays to remove clock drift, finds sudden steps, and compares the two directions to tell
a likely clock reset from a route change. It's written in Stet, and called through cgo.

## Build it and run the demo

```sh
stet release undrift.stet --lib c -o go/lib
cd go
go run ./cmd/demo
```

The demo makes up an hour of probes, with a reset, a route change and five minutes of congestion:

```text
forward: longest wait 42.044ms (truly 42.042ms)
  from probe    0  start         shift    +0.0 ms  drift +35.0 ppm
  from probe 1200  clock reset   shift  -120.0 ms  drift +35.0 ppm
  from probe 2700  route change  shift    +3.0 ms  drift +35.0 ppm
backward: longest wait 49.716ms (truly 49.715ms)
  from probe    0  start         shift    +0.0 ms  drift -35.0 ppm
  from probe 1200  clock reset   shift  +120.0 ms  drift -35.0 ppm
```

## Call it

In your own module, run `go mod edit -require undrift@v0.0.0 -replace undrift=PATH/go`, where PATH is
this folder.

```go
package main

import (
	"fmt"
	"log"

	"undrift"
)

func main() {
	// Nanoseconds, in the order sent. Each time is by the clock of the host that took it.
	forward := undrift.Probes{
		Sent:     []int64{0, 1e9, 2e9, 3e9},
		Received: []int64{5_000_000, 1_005_020_700, undrift.Lost, 3_005_060_000},
	}
	backward := undrift.Probes{
		Sent:     []int64{0, 1e9, 2e9},
		Received: []int64{3_000_000, 1_002_980_000, 2_002_960_000},
	}
	report, err := undrift.Correct(forward, backward, undrift.DefaultOptions())
	if err != nil {
		log.Fatal(err)
	}
	fmt.Println(forward.Received[1], forward.Received[2] == undrift.Lost) // 700 true
	fmt.Printf("%.0f ppm\n", report.Forward[0].DriftPPM)                  // 20 ppm
}
```

`Correct` overwrites each `Received` with queueing, and lists each direction's segments: their
probes, their floor and drift, and the shift and cause that began them. The directions may differ in
length, and one may be empty. A `Received` can't overlap any other slice. After an error nothing has
changed. A million probes each way take 0.3 to 3 s, and about 130 MB beyond your own slices.

| Option | Default | Meaning |
|-|-|-|
| `MinStep` | 1 ms | The smallest jump that counts as a step. A noisy path raises it by itself |
| `MatchTolerance` | 0.5 ms | How far apart the sizes of a reset's two shifts can be |
| `MaxRoundTrip` | 1 s | How much sooner a reset can show in one direction |
| `Window` | 32 | How many probes have to arrive at a steady level for it to be a floor. At least 8 |
| `MaxDriftPPM` | 1000 | The fastest that the clocks can drift apart |

## How it works

1. The best line beneath some delays is an edge of their lower convex hull (src/line.stet).
2. A window is steady if its delays keep returning to that line. Steady windows that share a line
   make a plateau, which reaches across congestion (src/plateau.stet).
3. A clock takes from one direction what it adds to the other, so it leaves the round trip level.
   Where that's level and the floor bends, the clock is being slewed, and is followed from corner to
   corner (src/timeline.stet, src/quiet.stet, src/slews.stet).
4. A plateau is a queue, and not a floor, if the round trip grows gradually along it or on the way to
   it (src/queues.stet).
5. The probes between plateaus are shared out, which places each step (src/piece.stet), and each
   piece becomes a segment (src/segment.stet).
6. Steps that mirror each other at the same moment are clock resets (src/resets.stet). A half that's
   hidden is looked for where the other direction shows it (src/ends.stet, src/spanned.stet), and
   is listed at that moment (src/moments.stet).

## Limits

Timings alone can't settle everything. Give it a few hundred probes or more at a time. In these cases
each direction is judged by itself, so a steady slope within the drift limit is removed as drift, a
new steady level is a route change, and a rise that lasts less than a window is queueing:

- **The other direction is empty, lost or congested at the time.** A gradual queue may then be
  erased, and a slew of under four windows may show as queueing and a step.
- **A slew covers under eight probes.** It may still be followed, but may be listed as a step. So may
  the part of a slew that's cut off by a real step, and a reset there may be called a route change.
- **The two directions' drifts disagree for the whole batch.** Each is removed. That includes a queue
  that grows so slowly, and for so much of the batch, that the floor before or after it stays within
  half a step of the same line.

There are other limits too:

- A queue that jumps to one level and stays there looks like a route change.
- A reset may be listed as a route change, in one direction, if the other's congestion lasts to an end of
  the batch or hides a second step, since the two shifts can't be compared.
- Slews are followed where probes typically wait less than about a sixth of the smallest step.
- On a link whose queue seldom empties, about 90% busy in simulation, some queueing is taken for drift
  and some resets for route changes.

## What's proved

For every input to the Stet function that `Correct` calls:

- A corrected delay is never negative. A lost probe stays lost, and no other becomes lost.
- If any probe arrived, a direction's segments cover all of its probes, in order, with no overlap.
- A corrected delay is exactly the probe's delay less its segment's line, whose drift is rounded to
  the nearest nanosecond. Every segment has a probe with no queueing.
- Each clock reset names a segment of the other direction that names it back. Their reported shifts
  have opposite signs, and their sizes match within the tolerance.
- A call that fails, by overflow or for arrays of different sizes, changes no array.

## What's only tested

- That the lines are the best fit, that steps are found in the right places with the right shifts,
  and that real resets are called resets. That gradual queues are kept, that slews are removed as
  drift, and that a reset's halves are listed at the same moment. These are tested on simulated hosts
  whose true queueing is known, and not yet on recorded traffic.
- That the call ends without a panic, and that only huge times overflow. Random times within about
  nine years of the clocks' zero, and ordinary Unix times, are all accepted.
- The Go package, including calls at the same time and a million probes each way.

The options' ranges and overlapping slices are checked on every call, as are the search's own indexes
and sums. All of those checks come before the first write, and one that fails gives `ErrStopped`.
