# undrift

undrift is a Go library that tells you how long each probe on a network path spent queueing.

A one-way delay is the time that a probe was received, less the time that it was sent. Those times come from two hosts'
clocks, which never quite agree. So the delay also holds the clocks' offset, which drifts slowly and jumps when a clock is set,
and the length of the route, which can change too. You give the library the send and receive times for both directions of a
path. It takes out the clocks and the route, leaves the queueing, and lists the changes that it found. Your program still
does the probing and the storage.

The library is written in Stet, and is called through cgo.

## The words used here

- A **batch** is the probes that you give to one call, and a **series** is one path's batches, one after another.
- A direction's **floor** is the delay that a probe would have if it didn't queue. The library fits it as a line beneath the
  lowest delays, and a probe's queueing is its height above that line.
- **Drift** is the floor's slope, which comes from one clock's running faster than the other. It's given in parts per million
  (ppm), or microseconds per second. A **slew** is a spell of faster drift, during which a clock is being corrected gradually.
- A **step** is a sudden jump in the floor, and its **shift** is how far that moved. The **smallest step** is the least
  jump that counts as one, which is 1 ms by default.
- A **clock reset** is a step that comes from setting a clock. It adds to one direction's delays what it takes from the
  other's, so it has a **half** in each. A **route change** has no reason to do that.
- The **round trip** is the two directions' delays added together, which leaves the clocks out.
- A **segment** is a run of probes in one direction that share one line as their floor.
- A **window** is the number of probes that have to arrive at a steady level before that counts as a floor. It's 32 by default.
- A direction is **idle** if hardly any of its probes queue, and otherwise it's **busy**.

## Which call to use

**A daemon that keeps measuring a path should use `CorrectNext`.** It remembers the floors from one batch to the next, so it
can measure a queue that lasts longer than a batch.

Use `Correct` if you have all of the probes at once, as you do with a recording. It starts from nothing, so it takes a queue that
stands through the whole batch for the floor. Give it a few hundred probes or more.

## Build it

You need Stet, Go and a C compiler. Build the library, and then try the demo:

```sh
stet release undrift.stet --lib c -o go/lib
cd go
go run ./cmd/demo
```

The demo makes up an hour of probes, with a reset, a route change and five minutes of congestion:

```text
forward: longest wait 42.044ms (truly 42.042ms)
  from probe    0  start         shift    +0.0 ms  drift +35.0 ppm
  from probe 1200  clock reset   shift  -120.0 ms  drift +35.0 ppm
  from probe 2700  route change  shift    +3.0 ms  drift +35.0 ppm
backward: longest wait 49.716ms (truly 49.715ms)
  from probe    0  start         shift    +0.0 ms  drift -35.0 ppm
  from probe 1200  clock reset   shift  +120.0 ms  drift -35.0 ppm
```

To use the library in your own module, run `go mod edit -require undrift@v0.0.0 -replace undrift=PATH/go`, where PATH is this
folder. Each of the two examples below is a whole program.

## Correct one batch

```go
package main

import (
	"fmt"
	"log"

	"undrift"
)

func main() {
	// Nanoseconds, in the order sent. Each time is by the clock of the host that took it.
	forward := undrift.Probes{
		Sent:     []int64{0, 1e9, 2e9, 3e9},
		Received: []int64{5_000_000, 1_005_020_700, undrift.Lost, 3_005_060_000},
	}
	backward := undrift.Probes{
		Sent:     []int64{0, 1e9, 2e9},
		Received: []int64{3_000_000, 1_002_980_000, 2_002_960_000},
	}
	report, err := undrift.Correct(forward, backward, undrift.DefaultOptions())
	if err != nil {
		log.Fatal(err)
	}
	fmt.Println(forward.Received[1], forward.Received[2] == undrift.Lost)
	fmt.Printf("%.0f ppm\n", report.Forward[0].DriftPPM)
}
```

It prints the second probe's queueing in nanoseconds, that the third is still lost, and the drift:

```text
700 true
20 ppm
```

`Correct` overwrites each `Received` with the time spent queueing, and leaves `Sent` alone. The two directions may differ in
length, and one may be empty. A `Received` can't overlap any other slice. If the call returns an error, nothing has changed.

The report lists each direction's segments. A segment gives its probes, its floor and drift, and the shift and the cause with which
it begins.

| Cause | Meaning |
|-|-|
| `Start` | It's the direction's first segment |
| `Continued` | It's first in a later batch of a series, and carries on the floor before it. Its shift is 0 |
| `DriftChange` | The floor bent, or moved by less than a step. In a series, it may also just follow probes that were given again |
| `ClockReset` | Both directions stepped at one moment, by matching amounts in opposite senses. `Mirror` names the other's segment |
| `ClockJump` | The step is too large for a route, but the two shifts don't match. It names no mirror |
| `RouteChange` | Any other step |

A step is too large for a route if it exceeds the round trip on its slower side, with as little queueing
as shows there, by more than the smallest step.

### Options

Start from `DefaultOptions`, which suits hosts that keep time by NTP.

| Option | Default | Meaning |
|-|-|-|
| `MinStep` | 1 ms | The smallest jump that counts as a step. A noisy path or a coarse clock raises it by itself |
| `MatchTolerance` | 0.5 ms | How far apart the sizes of a reset's two shifts can be |
| `MaxRoundTrip` | 1 s | How much sooner a reset can show in one direction |
| `Window` | 32 | How many probes have to arrive at a steady level for it to be a floor. At least 8 |
| `MaxDriftPPM` | 1000 | The fastest that the clocks can drift apart |

Some hosts and paths need other options:

- **A coarse clock.** A tick of up to 1 ms is noticed, if it's a whole number of nanoseconds or a binary
  fraction such as 1/1024 s. The smallest step then becomes four ticks or more, and corrected delays are
  good to about two ticks. Set `MatchTolerance` to two ticks, or a reset may be listed as two route
  changes or clock jumps. For a longer tick, also set `MinStep` to it. For an uneven one, such as 1/300 s, set `MinStep`
  to four ticks.
- **A jittery path.** If probes typically wait over 0.2 ms, set `MinStep` to six times that wait.
  Otherwise a slew may be missed, and all of it reported as queueing. At 0.5 ms, 3 in 10 are.
- **A clock that's slewed fast,** as chrony can. Raise `MaxDriftPPM` above its rate, or seconds of slew
  may be reported as queueing.

### When one direction is idle

The library does best when just one direction is idle, since that one shows all that the clocks do. To count as idle, most of
its probes have to be within half of `MinStep` of one line all through the batch, apart from a clock's steps. The busy direction
then drifts at the opposite rate, and whatever its delays do beyond that is queueing, however long it lasts. A queue that builds
gradually begins no segment, even if it empties at once. A sudden step to a level that holds is still a route change, and a
clock's steps are still removed from both directions.

Real clocks wander. So if neither direction is idle, but just one would be apart from changes in its drift that sum to 15 ppm or
less, that one counts as idle. The other's drift then follows the opposite of its own.

## Correct a series

`CorrectNext` takes a batch and a **history**, and returns the history to give with the next batch. Keep one history for each
path. This daemon stores its history in a file, so that it can carry on after a restart:

```go
package main

import (
	"errors"
	"fmt"
	"log"
	"os"
	"time"

	"undrift"
)

// measure stands in for a minute of probing. The clocks drift apart by 35 ppm, and a forward
// queue builds during minute 2 and then stands at 15 ms.
func measure(minute int64) (forward, backward undrift.Probes) {
	for second := 60 * minute; second < 60*(minute+1); second++ {
		sent, drift := second*1e9, second*35_000
		queueing := min(max(second-120, 0), 60) * 250_000
		forward.Sent = append(forward.Sent, sent)
		forward.Received = append(forward.Received, sent+10e6+drift+queueing)
		backward.Sent = append(backward.Sent, sent)
		backward.Received = append(backward.Received, sent+10e6-drift)
	}
	return forward, backward
}

func main() {
	const file = "path.history"
	history, err := os.ReadFile(file) // With no file it's empty, which starts a series.
	if err != nil && !errors.Is(err, os.ErrNotExist) {
		log.Fatal(err)
	}
	options := undrift.DefaultOptions()
	for minute := int64(0); minute < 5; minute++ {
		forward, backward := measure(minute)
		report, next, err := undrift.CorrectNext(forward, backward, history, options)
		if errors.Is(err, undrift.ErrDamagedHistory) {
			log.Print("starting afresh: ", err)
			report, next, err = undrift.CorrectNext(forward, backward, nil, options)
		}
		if err != nil {
			log.Print("skipping a batch: ", err) // Nothing has changed, so the history is still good.
			continue
		}
		waited := time.Duration(forward.Received[30]).Round(time.Microsecond)
		fmt.Printf("minute %d: %s, and its middle probe queued for %v\n", minute, report.Forward[0].Cause, waited)

		history = next
		if err := os.WriteFile(file, history, 0o600); err != nil {
			log.Print(err)
		}
	}
}
```

It still sees the queue in the last two minutes. Given either of those by itself, `Correct` would report no queueing.

```text
minute 0: start, and its middle probe queued for 0s
minute 1: continued, and its middle probe queued for 0s
minute 2: continued, and its middle probe queued for 7.5ms
minute 3: continued, and its middle probe queued for 15ms
minute 4: continued, and its middle probe queued for 15ms
```

A history is plain bytes, with a checksum. It holds each direction's last 12 windows of probes and their floors, which is usually
under 20 kB. With any error, `CorrectNext` returns the history that it was given. A batch may have any number of probes, or none,
and its segments count from its own first probe.

- **A queue that began earlier is measured from the floor before it,** which needn't touch any probe of the batch.
  An idle direction gives the drift for both, and the size of a clock's step. If queues hide both floors, they go on
  at their last drifts.
- **A floor that's too low is given up.** Once none of a direction's probes has come within the smallest step of its floor for an
  hour, the next level that holds for five minutes and four windows becomes its floor. It holds while most delays are within half of
  `MinStep` of one height, and none is far under it. That begins a drift change with a shift of 0, in that direction alone.
- **A step is listed once,** by the first batch that can tell it from queueing. If it came earlier, it begins that
  batch's first segment after any repeats. Delays that were returned are never revised.
- **A step is only called a reset if both of its halves are in one report.** Otherwise each is a route change or a clock jump.
- **A direction in which nothing arrived** has no segments, and keeps its floor. If the clocks step meanwhile by too much for a
  route, that's listed and removed both ways within two windows of its return, and a standing queue is kept.
- **A series starts afresh,** with exactly `Correct`'s answer, if the history is empty or was made with other options.
  It also does if either direction's first new probe to arrive is, by both of its times, over an hour after that
  direction's last, or over `MaxRoundTrip` before it.

### Overlapping batches

A daemon can read back a little way each time, to pick up probes that were still in flight. A batch then begins with
*repeats*. These are a direction's first probes to arrive, if they have the same send and receive times, in order, as
the last to arrive in the series so far. Give the receive times as they were measured, and not the delays that replaced them.

- **There may be up to 12 windows of repeats,** which is 384 by default. The two directions may have different numbers, or
  none, and a batch may have nothing else. If several runs fit, the longest is taken.
- **Lost probes are passed over.** One that was given as lost at a batch's end, and has since arrived, is new.
- **Repeats get exactly the delays that they got before,** and make no difference to the new probes' delays or steps.
- **Their segments list no step.** The first is `Continued`, and the others are drift changes with a shift of 0, even where
  an earlier batch listed a step. The new probes begin a segment too, which is a drift change if it isn't a step.
  Ten repeats typically add three segments, since one begins wherever rounding would change a delay by a nanosecond.
- **If no run fits, all of that direction's probes are new,** so the series starts afresh if they go back by over
  `MaxRoundTrip`. That's so if a time differs, if the overlap is too long, or if the batch stops short of the series' last
  probe. It's also so if a probe that was given as lost turns up between two that had arrived, so leave that one `Lost`.
- **A batch that starts afresh is corrected by itself, repeats and all,** so their delays may then differ.

Histories from earlier versions of the library carry a series on. If one is from before batches could overlap, its probes
can't be repeats, though those that are given after it can. An earlier version may refuse this one's histories, as damaged.

## Limits

Timings alone can't settle everything, and a wrong guess gives no error. These are the limits that you're likeliest to meet.
[docs/LIMITS.md](docs/LIMITS.md) has all that are known, with how often they happen, and the time and memory that a call takes.

- **A queue that never empties is partly taken for the floor,** if no earlier probe showed the true one. That happens in one
  call, and in a series that begins in a queue.
- **A queue that jumps to one level and stays there looks like a route change,** and its queueing is erased.
- **If both directions queue at once,** some queueing may be taken for drift, and some resets for route changes.
- **A route change or a slew under a queue may be reported as queueing,** often until the queue has gone.
- **A series can report false queueing for just over an hour,** if two changes come close together and leave its floor too low.
  It also keeps a perfectly steady queue for only that long.
- **A series that starts afresh loses its floors,** and so any queue that's standing. An overlap that doesn't fit can cause that, and
  so can an hour's silence in either direction.
- **Another path's history is accepted,** and can add false queueing. It's up to you to keep each history with its own path.

## What's proved

Stet's compiler proves claims about the code for every input, and not only for those that a test tries. The claims are in
undrift.stet. These hold for every input to the Stet function that `Correct` calls, with its options in range:

- The call ends, and never panics. Running out of memory isn't covered, nor is how long it takes.
- It succeeds if each direction's two arrays are the same size, `MaxDriftPPM` is at most 10,000, and the
  times of the probes that arrived are from 0 to 3×10¹⁸ ns. As Unix times, that's 1970 to 2065.
- A call that fails, by overflow or for arrays of different sizes, changes no array.
- A corrected delay is never negative. A lost probe stays lost, and no other becomes lost.
- If any probe arrived, a direction's segments cover all of its probes, in order, with no overlap.
  Only the first is a start.
- A corrected delay is exactly the probe's delay less its segment's line, whose drift is rounded to
  the nearest nanosecond. Every segment has a probe with no queueing, and no line is steeper than
  `MaxDriftPPM`.
- A shift that isn't 0 is the real jump between two segments' lines, less the drift across the gap between them.
  That's either line's drift, timed by either clock, but not by one that alone went back by over `MaxRoundTrip`.
- A route change's shift is at least `MinStep`, and never 0. A clock jump's is over `MinStep`.
- Each clock reset names a segment of the other direction that names it back. Their shifts have opposite
  signs, their sizes match within `MatchTolerance`, and one is at least `MinStep`.
- A reset's halves are listed near each other. One moment, by both clocks, could have caused both, give or take
  `MaxRoundTrip` and a quarter of a window of arrived probes in each direction. A clock that could have been set back
  may also be out by the shift.
- If both halves show clearly, that holds without the quarter of a window. A half shows clearly if the probe that
  arrived on each side of it has a corrected delay of at most half of `MinStep`.

These hold of the segments that are listed. They'd hold too if a real step were reported as queueing or as a drift
change, or a queue as steps, so finding the right segments is only tested.

These hold for every input to the function that `CorrectNext` calls, with its options in range, and any bytes for its history:

- The call ends, and never panics. Again, that doesn't cover memory or time.
- It fails for arrays of different sizes. A call that fails, for any reason, changes no array, and none can write to the
  history that it's given.
- A corrected delay is never negative. A lost probe stays lost, and no other becomes lost.
- If any probe arrived, a direction's segments cover all of its probes, in order, and otherwise there are none. Only
  the first can be a start or continued, and its shift is then 0.
- A corrected delay is exactly the probe's delay less its segment's line, and no line is steeper than `MaxDriftPPM`.
- Each clock reset names a segment of the other direction, in the same report, that names it back. Their shifts have
  opposite signs, and their sizes match within `MatchTolerance`.

These cover repeats too. But they say less than those for `Correct`. In a series, it isn't proved that a call ever succeeds,
that a floor isn't far too low, that a shift is the real jump, or that a reset's halves are near each other in time. Those are
only tested, and docs/LIMITS.md has series whose floors and steps are wrong.

Two parts of the handling of repeats are proved by themselves (src/series/repeats.stet):

- Given a history's probes and a batch's, the search for repeats finds the longest run that fits.
- The repeats' segments list no step. Putting them in front of the new probes' segments changes none of those segments'
  floors, shifts or steps.

It's only tested that the history keeps the right probes and floors, and that `CorrectNext` puts these parts together rightly.

## What's only tested

Tests check each of the following on many inputs, but none of it is proved.

- That the lines are the best fit, that steps are found in the right places, that real resets are
  called resets, and that route changes at different times aren't moved together and called one.
  That a large reset never becomes queueing, and that a shift doesn't count any other jump as time in
  which to drift. That gradual queues are kept, that slews and a coarse clock's rounding are removed
  as drift, and that a reset's halves are within two probes of the moment that one direction shows.
  These are tested on simulated hosts whose true queueing is known, with even and random gaps, fine
  and coarse clocks, and idle and busy links, and not yet on recorded traffic.
- That a direction is found to be idle, that the other then drifts at the opposite rate and keeps its queue,
  even if the clocks' rate wanders, and that the queue's filling and emptying aren't listed as steps.
- That no route change is too large for a route, that such a step is removed from both directions, and
  that a real route change isn't called a clock jump. That gradual queues in both directions aren't called a clock's step.
- That times before 0 or a higher drift limit don't overflow either. Random times within about nine
  years of the clocks' zero are all accepted, with any options.
- Of a series: that a queue is kept however the series is cut and at unequal rates, that each step is listed once with its true shift, that
  starting afresh gives `Correct`'s answer, and that a history stays small. That a good history is accepted and a damaged
  one refused, though the checksum would let 1 in 4 billion random corruptions by. That times within about nine years of the
  clocks' zero don't overflow. That a floor that's too low is given up, and a queue that keeps moving isn't. That a clock's
  steps in a one-way outage are removed when it ends.
- Of overlapping batches: that a repeat gets its earlier delay, and that the new probes get exactly the delays and steps that
  they would if the batch began after its last repeat. That a history from before batches could overlap still works.
- The Go package: that it passes on every option, field, cause and error, that calls can run at the same time, that it
  takes a million probes each way, and that this page's examples print what they're shown to.

## What's checked at run time

The options' ranges and overlapping slices are checked on every call, before the first write, and
give `ErrStopped`. So does running out of memory. When a program starts, the Go package checks that
its `Lost` is the library's.

## Work on it

[docs/DESIGN.md](docs/DESIGN.md) says how the library works and where each part is, and [NOTES.md](NOTES.md) has its rules. Every
change has to pass these two commands, the second of which also runs the Go tests:

```sh
stet prove --thorough
stet test --thorough --scripts
```

They give a series 200,000 random times each way. `sh slow/random.sh` gives it a million, which is too slow for them, and is the
likeliest test to show work that grows faster than the batch. Run it before a release, and after any change in src/series or to how
steps are found or paired. It should take about half a minute.
