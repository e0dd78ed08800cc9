# undrift

A library for Go that turns one-way packet timings into time spent queueing. It fits lines beneath
the lowest delays to remove clock drift, finds sudden steps, and compares the two directions to tell
a likely clock reset from a route change. It's written in Stet, and called through cgo.

## Build it and run the demo

```sh
stet release undrift.stet --lib c -o go/lib
cd go
go run ./cmd/demo
```

The demo makes up an hour of probes, with a reset, a route change and five minutes of congestion:

```text
forward: longest wait 42.044ms (truly 42.042ms)
  from probe    0  start         shift    +0.0 ms  drift +35.0 ppm
  from probe 1200  clock reset   shift  -120.0 ms  drift +35.0 ppm
  from probe 2700  route change  shift    +3.0 ms  drift +35.0 ppm
backward: longest wait 49.716ms (truly 49.715ms)
  from probe    0  start         shift    +0.0 ms  drift -35.0 ppm
  from probe 1200  clock reset   shift  +120.0 ms  drift -35.0 ppm
```

## Call it

In your own module, run `go mod edit -require undrift@v0.0.0 -replace undrift=PATH/go`, where PATH is
this folder.

```go
package main

import (
	"fmt"
	"log"

	"undrift"
)

func main() {
	// Nanoseconds, in the order sent. Each time is by the clock of the host that took it.
	forward := undrift.Probes{
		Sent:     []int64{0, 1e9, 2e9, 3e9},
		Received: []int64{5_000_000, 1_005_020_700, undrift.Lost, 3_005_060_000},
	}
	backward := undrift.Probes{
		Sent:     []int64{0, 1e9, 2e9},
		Received: []int64{3_000_000, 1_002_980_000, 2_002_960_000},
	}
	report, err := undrift.Correct(forward, backward, undrift.DefaultOptions())
	if err != nil {
		log.Fatal(err)
	}
	fmt.Println(forward.Received[1], forward.Received[2] == undrift.Lost) // 700 true
	fmt.Printf("%.0f ppm\n", report.Forward[0].DriftPPM)                  // 20 ppm
}
```

`Correct` overwrites each `Received` with queueing, and lists each direction's segments: their
probes, their floor and drift, and the shift and cause that began them. The directions may differ in
length, and one may be empty. A `Received` can't overlap any other slice. After an error nothing has
changed. A million probes each way take 0.5 to 3 s, and about 170 MB. Random times take 6 s and 510 MB.

| Cause | Meaning |
|-|-|
| `Start` | It's the direction's first segment |
| `Continued` | It's first in a later batch of a series, and carries on the floor before it. Its shift is 0 |
| `DriftChange` | The floor bent, or moved by less than a step. In a series, it may also just follow repeats |
| `ClockReset` | Both directions stepped at one moment, by matching amounts in opposite senses. `Mirror` names the other's segment |
| `ClockJump` | The step is too large for a route, but the two shifts don't match. It names no mirror |
| `RouteChange` | Any other step |

A step is too large for a route if it exceeds the round trip on its slower side, with as little queueing
as shows there, by more than the smallest step.

| Option | Default | Meaning |
|-|-|-|
| `MinStep` | 1 ms | The smallest jump that counts as a step. A noisy path or a coarse clock raises it by itself |
| `MatchTolerance` | 0.5 ms | How far apart the sizes of a reset's two shifts can be |
| `MaxRoundTrip` | 1 s | How much sooner a reset can show in one direction |
| `Window` | 32 | How many probes have to arrive at a steady level for it to be a floor. At least 8 |
| `MaxDriftPPM` | 1000 | The fastest that the clocks can drift apart |

A direction is *idle* if, all through the batch, most of its probes are within half of `MinStep` of one
line, apart from a clock's steps. If just one is idle, the other drifts at the opposite rate, and what its
delays do beyond that is queueing, however long it lasts. A queue that builds gradually then begins no
segment, even if it empties at once. A sudden step to a level that holds is still a route change, and a
clock's steps are still removed from both directions. Real clocks wander, so if neither direction is idle, but
just one would be apart from changes in its drift of up to 15 ppm in all, that one counts as idle. The other's
drift then follows the opposite of its own.

Some hosts and paths need other options:

- **A coarse clock.** A tick of up to 1 ms is noticed, if it's a whole number of nanoseconds or a binary
  fraction such as 1/1024 s. The smallest step then becomes four ticks or more, and corrected delays are
  good to about two ticks. Set `MatchTolerance` to two ticks, or a reset may be listed as two route
  changes or clock jumps. For a longer tick, also set `MinStep` to it. For an uneven one, such as 1/300 s, set `MinStep`
  to four ticks.
- **A jittery path.** If probes typically wait over 0.2 ms, set `MinStep` to six times that wait.
  Otherwise a slew may be missed, and all of it reported as queueing. At 0.5 ms, 3 in 10 are.
- **A clock that's slewed fast,** as chrony can. Raise `MaxDriftPPM` above its rate, or seconds of slew
  may be reported as queueing.

## Correct a series

`Correct` starts from nothing, so it takes a queue that stands through a batch for the floor. `CorrectNext`
also takes a *history*, and returns the next one, which carries the floors on. A daemon keeps one for each path:

```go
func watch(file string, batches <-chan [2]undrift.Probes) {
	history, _ := os.ReadFile(file) // With no file it's empty, which starts a series.
	options := undrift.DefaultOptions()
	for batch := range batches {
		report, next, err := undrift.CorrectNext(batch[0], batch[1], history, options)
		if errors.Is(err, undrift.ErrDamagedHistory) {
			log.Print("starting afresh: ", err)
			report, next, err = undrift.CorrectNext(batch[0], batch[1], nil, options)
		}
		if err != nil {
			log.Print("skipping a batch: ", err) // Nothing has changed, so the history is still good.
			continue
		}
		publish(batch, report)
		history = next
		if err := os.WriteFile(file, history, 0o600); err != nil {
			log.Print(err)
		}
	}
}
```

A history is plain bytes, with a checksum. It holds each direction's last 12 windows of probes and their floors, so with the
default options it's usually under 20 kB, and about 36 kB if each batch has one probe. A batch may have any number of probes, or
none, and its segments count from its own first probe. A million each way take 1 to 3 s, and about 270 MB. Random times take 25 s and 600 MB.

- **A queue that began earlier is measured from the floor before it,** which needn't touch any probe of the batch.
  An idle direction gives the drift for both, and the size of a clock's step. If queues hide both floors, they go on
  at their last drifts.
- **A floor that's too low is given up.** Once none of a direction's probes has come within the smallest step of its floor for an
  hour, the next level that holds for five minutes and four windows becomes its floor. It holds while most delays are within half of
  `MinStep` of one height, and none is far under it. That begins a drift change with a shift of 0, in that direction alone.
- **A step is listed once,** by the first batch that can tell it from queueing. If it came earlier, it begins that
  batch's first segment after any repeats. Delays that were returned are never revised.
- **A reset's halves are in one report.** Otherwise each is a route change or a clock jump.
- **A direction in which nothing arrived** has no segments, and keeps its floor. If the clocks step meanwhile by too much for a
  route, that's listed and removed both ways within two windows of its return, and a standing queue is kept.
- **A series starts afresh,** with exactly `Correct`'s answer, if the history is empty or was made with other options.
  It also does if either direction's first new probe to arrive is, by both of its times, over an hour after that
  direction's last, or over `MaxRoundTrip` before it.

### Overlapping batches

A daemon can read back a few seconds each time, to pick up probes that were still in flight. A batch then begins with
*repeats*. These are a direction's first probes to arrive, if they have the same send and receive times, in order, as
the last to arrive in the series so far. Give the receive times as they were measured, and not the delays that replaced them.

- **There may be up to 12 windows of repeats,** which is 384 by default. The two directions may have different numbers, or
  none, and a batch may have nothing else. If several runs fit, the longest is taken.
- **Lost probes are passed over.** One that was given as lost at a batch's end, and has since arrived, is new.
- **Repeats get exactly the delays that they got before,** and make no difference to the new probes' delays or steps.
- **Their segments list no step.** The first is `Continued`, and the others are drift changes with a shift of 0, even where
  an earlier batch listed a step. The new probes begin a segment too, which is a drift change if it isn't a step.
  Ten repeats typically add three segments, since one begins wherever rounding would change a delay by a nanosecond.
- **If no run fits, all of that direction's probes are new,** so the series starts afresh if they go back by over
  `MaxRoundTrip`. That's so if a time differs, if the overlap is too long, or if the batch stops short of the series' last
  probe. It's also so if a probe that was given as lost turns up between two that had arrived, so leave that one `Lost`.
- **A batch that starts afresh is corrected by itself, repeats and all,** so their delays may then differ.

A history that was stored before batches could overlap works as it did: it carries a series on, but its probes can't be
repeats. Those that are given after it can. That earlier version refuses this one's histories, as damaged.

## How it works

1. The best line beneath some delays is an edge of their lower convex hull (src/line.stet).
2. A window is steady if its delays keep returning to that line. Steady windows that share a line
   make a plateau, which reaches across congestion (src/plateau.stet). A coarse clock gets more room
   (src/ticks.stet).
3. A clock takes from one direction what it adds to the other, so it leaves the round trip level.
   Where that's level and the floor bends, the clock is being slewed, and is followed from corner to
   corner (src/timeline.stet, src/quiet.stet, src/slews.stet).
4. A plateau is a queue, and not a floor, if the round trip grows gradually along it or on the way to
   it (src/queues.stet).
5. No probe can have queued for longer than a round trip that it's part of. A jump far above that is
   a clock's, and a line that leaves many probes above it is fitted again (src/ceilings.stet).
6. The probes between plateaus are shared out, which places each step (src/piece.stet), and each
   piece becomes a segment (src/segment.stet).
7. A step that's too large for a route is a clock's (src/routes.stet), so the other direction is given
   the opposite step (src/clocks.stet, src/cuts.stet). One that congestion hides both ways is found by
   the impossible round trips across it (src/unseen.stet).
8. Steps that mirror each other at the same moment are clock resets (src/resets.stet), when both are
   measured by one clock (src/gaps.stet). A half that's hidden is looked for where the other direction
   shows it (src/ends.stet, src/spanned.stet), and is listed at that moment (src/moments.stet), unless
   its own delays rule that out (src/jumps.stet).
9. If just one direction is idle, it gives the drift for both, and they're laid out again (src/idle.stet).
   The busy one then has a segment only at a clock's step (src/halves.stet), or at a sudden step to a level
   that holds (src/busy.stet). If the clocks' rate wanders, the idle floor is traced through its bends
   (src/wander.stet), and the busy one bends with it (src/bends.stet).
10. A clock's step at which neither direction's delays jump, or move as in a slew, is only queueing, and is listed as a
    drift change (src/gradual.stet). In a series, that's done last, to the steps that were taken.

In a series, all of that is done to the history's probes and the batch's together (src/series/history.stet), and its
floors and steps are only proposals:

11. Both carried floors are followed through the proposed segments (src/series/carry.stet, src/series/track.stet). A direction
    that shows its floor leads, and the other mirrors it (src/series/lead.stet).
12. At a clock's step, both move by what the clearer direction shows (src/series/crossings.stet, src/series/sights.stet).
13. Any other step is measured from the carried floor (src/series/lone.stet). A jump in a queue is remembered, in case
    the queue empties to that height (src/series/rises.stet).
14. When a direction returns from an outage, the two floors must make the round trip that they did before it (src/series/outages.stet).
15. A floor that's been out of reach for an hour is raised to the next level that holds (src/series/lapse.stet).
16. The floors that were followed become the batch's segments (src/series/course.stet).
17. Any repeats are left out of all that, and get the floors that the history kept for them (src/series/repeats.stet).

## Limits

Timings alone can't settle everything. Give `Correct` a few hundred probes or more at a time. All of the rates
here are from simulated hosts.

### If just one direction is idle

- **"All through the batch"** means in every two windows of probes in a row, so a window of congestion is too
  much. It takes eight probes, and no more than an eighth of the other direction's may come before its first,
  or after its last. With a coarse clock, a probe may be a tick from the line.
- **If the queue never empties, the least queueing is taken for the floor.** That's so on each side of a
  clock's step too, and its two shifts then differ.
- **Under a queue that never empties, the floor can only bend once,** since each segment touches a probe. It can't bend
  at all if a clock's step or an end of the batch cuts the queue off. The nearest lines are used instead. With a daily swing
  of 1 ppm, delays are right to 1 ms through a transfer of six hours, and to 1.8 ms through one of ten. Sharp changes of
  rate can cost several milliseconds or more. A series has no such limit.
- **A route change or a small reset that the queue hides may stay in the delays,** as queueing on its higher
  side. A route change of any size is hidden if no level holds for a window after it, and a fall also if none
  held before it. The idle direction lists such a reset as a route change.
- A queue that's standing when the batch begins, and then empties at once, looks like a route change. With
  transfers that start and stop, about 1 batch in 500 has a false step, and under 1 in 2000 if they don't.
- A queue that grows evenly for the whole batch keeps to one line, so its direction counts as idle. If the
  other isn't, it's given the wrong drift. That also happens to 1 in 170 batches that are busy both ways,
  mostly where one queue grows evenly and empties just once or twice, which passes for a clock's steps.
- The idle direction doesn't give the drift if it has a route change, if over two of its steps show no sign
  in the other, if a slew is followed, or if a probe overtakes another at a clock's step. Up to 1 in 140
  batches with a reset are missed too, as when it's near an end. The limits below then apply.

### Otherwise

If both directions are idle, or neither is, or one is empty, a queue is only known by a floor beside it.
One that lasts the whole batch may be erased, and its emptying listed as steps. In these cases
each direction is judged by itself, so a steady slope within the drift limit is removed as drift, a
new steady level is a route change, and a rise that lasts less than a window is queueing:

- **The other direction is empty, lost or congested at the time.** A gradual queue may then be
  erased, and a slew of under four windows may show as queueing and a step. If it's empty or lost, a
  reset with no steady window on one side is reported as queueing, however large.
- **Both directions queue gradually at once.** The queues may be erased, and listed as drift changes or route changes, but not as a
  clock's step. That still happens to 1 batch in 2500 with such queues, nearly always a step of a millisecond or two in jitter of a third of
  that, and to 1 series in 300, mostly in such jitter or if the series began in a queue.
- **A slew covers under eight probes.** It may still be followed, but may be listed as a step. So may
  the part of a slew that's cut off by a real step, and a reset there may be called a route change.
- **Each direction keeps to one line, but their drifts disagree.** Each is removed. That includes a queue
  that grows so slowly, and for so much of the batch, that the floor before or after it stays within
  half a step of the same line.

### Other limits

- A queue that jumps to one level and stays there looks like a route change.
- **A slew during congestion** isn't followed. Up to all of it is reported as queueing, and then as a step,
  which may be a clock jump in that direction alone.
- **A step with no steady window on one side,** as in a short batch, beside another step, or in
  congestion that lasts to an end of the batch, may be left in the delays unless it's too large for a
  route. On a quiet path, a much smaller reset is usually removed too.
- **A step is only known to be too large for a route if probes arrived the other way on its slower
  side,** before the next step. If none did, or it doesn't exceed that round trip by more than the smallest
  step, it's a route change unless the other direction matches it, and a hidden half stays as queueing.
  Queueing that never lets up on that side counts as part of the round trip.
- If congestion hides the floor on one side of a reset, the least queueing there is taken for the floor.
  The two shifts then differ, so they're listed as clock jumps, or as route changes if they're small
  enough. That also happens if the halves can't be brought to one moment, which is under 1 in 200 of the
  resets that congestion hides.
- **A step that's too large for a route can still be missed or misplaced** if both directions are
  congested. With steps of 35 to 900 ms on a round trip of 20 ms, that left false queueing in 1 batch in
  25 where both were congested throughout, or through several steps, and up to 1 in 500 otherwise. With one
  direction congested it was none in 4000, but 1 in 125 for batches of 60 probes, and 1 in 40 at 1 kHz,
  where a half can be listed a round trip from its moment. Those rates leave out a queue that wanders by
  tens of milliseconds for a whole batch. Unless the other direction is idle, that tilts the floors, and a
  step in it is often misjudged.
- A probe that overtakes another during a reset adds two false steps, which are usually clock jumps.
- A reset in a long gap may pass for drift, in one direction or both, if the clocks could have drifted
  that far. Of resets under 1 s, that's 1 in 100 in a 17-minute outage, 4 in 10 in three hours, and 1 in
  8 between bursts of probes that are a minute apart. The delays are nearly always still right.
- Slews are followed where probes typically wait less than about a sixth of the smallest step. With
  random gaps between probes, under 1 in 1000 still gets a false step or a few milliseconds of
  queueing. With coarse clocks, about 1 in 30 does, nearly always a slew of under 12 ticks in all.
- **A step within a gradual queue** goes wrong up to 1 time in 30, on a path that's otherwise idle. It's
  then misplaced or misjudged, and some or all of that queue may be erased.
- **A step within four probes of a slew's corner** is misjudged about 1 time in 15, mostly as a reset
  that's left unpaired, and 1 time in 50 a probe or two beside it is out by over 1 ms. With random gaps
  those are 1 in 4 and 1 in 14, and such a probe can be out by the whole of a route change.
- On a link whose queues seldom empty either way, 80% busy or more, some queueing is taken for drift
  and some resets for route changes. At 90%, 1 batch in 16 has a delay that's out by over 20 ms, either
  way, and 1 in 25 has a false route change. If the round trip is 20 ms or less, about 1 in 125 has a
  false clock jump. A change in a clock's rate may be missed there too.
- A queued probe that lands on the other floor can make a step look clear at the wrong probe. On a busy
  link, that leaves about 1 small reset in 400 listed as two route changes.
- On a busy link, opposite route changes of one size can pass for a reset if they're no larger than the
  queue's own jumps. At 80% load and 42 s apart, that's 1 pair in 10 for 3 ms, and 1 in 100 for 10 ms.

### In a series

A series' first batch has all of the limits above, and later ones have those that don't come from a batch's being
short. A series also has these:

- **A floor is only carried once it's known.** That takes a window of probes, and a drift that the other direction
  bears out. Until then, the probes so far are judged as one batch. So a series that begins in a queue takes the least
  queueing for the floor, and lower probes may be listed as a route change.
- **False queueing can last just over an hour, and a perfectly steady queue is only kept that long.** It's 65 minutes, or an hour and
  four windows if that's more. If such a queue later empties at once, that's listed as a route change. False queueing lasts longer
  if the delays don't keep to a level, as on a busy link, or if the clocks' rate changes while both floors are too low.
- **The directions' rates may differ tenfold.** A window is counted in each direction's own probes, so a queue that begins before
  the slower one has had a window may be erased, and that one takes as much longer to show a rise or a change of rate. Beyond
  tenfold nothing is promised, though simple queues were still kept at 300 times the rate.
- **A sharp change in the clocks' rate is followed late,** by up to four windows of probes. At one a second, a change of 15 ppm can
  put delays out by 3 ms until then, and with rarer probes by that much more.
- **A rise takes a window to tell,** unless the other direction shows it as a clock's. Up to a window of probes can
  therefore be returned with a route change in their delays. About 1 reset in 100 has its halves in different reports.
- **A longer route under a queue stays in the delays until the queue has gone.** About 1 in 100 is never found, or 1 in 50
  on a link that's 80% busy, and then stays as queueing until its floor is given up. A shorter route that a queue reveals
  bit by bit may be listed as drift changes. In all, 1 in 8 route changes under a transfer isn't listed as a step.
- **A small reset under a queue** is left unpaired about 1 time in 10, or 1 in 4 in rough congestion, and 1 time in 14 it
  leaves some delays wrong for a while. A route change in the idle direction passes for such a reset up to 1 time in 50.
- With transfers that start and stop opposite an idle direction, up to 1 series in 300 has a false route change.
- **Under a queue, an idle floor that steepens by over 15 ppm may be a queue too.** It's only followed if the busy
  direction's lowest probes bear it out for four windows. So a slew or a sharp change of rate may show as queueing until
  the queue empties, and 1 in 50 for longer. With no queue, about 1 slew in 50 gets a false step if the gaps are random.
- **While queues hide both floors, the clocks aren't followed.** Any change in their rate is in the delays until a floor
  shows, and a large step can be out by the least queueing.
- **In a one-way outage, only the clocks' whole change is known afterwards.** The lost direction lists it as one step. The other may
  be wrong by any of it until then, and may list route changes. If a route changes or a clock is slewed in the same outage, or a small
  reset comes just beside it, that much may be taken for queueing, or out of it. If both directions queue, delays can be out by the
  change in their queues. False queueing that's left lasts until its floor is given up.
- **A hidden floor slowly goes astray,** by up to the square of the drift, since each clock times its own probes. That's
  0.1 ms a day at 35 ppm, and 3.5 ms at 200 ppm, for as long as the queue never empties.
- **A batch of nothing but repeats counts as an empty one,** for which the latest probes are judged again. So giving a batch
  twice can change later answers. Giving every batch twice did in 1 series in 30, and by over 10 µs in 1 in 300.
- A coarse clock's first tick is listed as a step about 1 time in 30, since its rounding hasn't shown yet.

## What's proved

For every input to the Stet function that `Correct` calls, with its options in range (undrift.stet and
src/rules.stet):

- The call ends, and never panics. Running out of memory isn't covered, nor is how long it takes.
- It succeeds if each direction's two arrays are the same size, `MaxDriftPPM` is at most 10,000, and the
  times of the probes that arrived are from 0 to 3×10¹⁸ ns. As Unix times, that's 1970 to 2065.
- A call that fails, by overflow or for arrays of different sizes, changes no array.
- A corrected delay is never negative. A lost probe stays lost, and no other becomes lost.
- If any probe arrived, a direction's segments cover all of its probes, in order, with no overlap.
  Only the first is a start.
- A corrected delay is exactly the probe's delay less its segment's line, whose drift is rounded to
  the nearest nanosecond. Every segment has a probe with no queueing, and no line is steeper than
  `MaxDriftPPM`.
- A shift that isn't 0 is the real jump between two segments' lines, less the drift across the gap between them.
  That's either line's drift, timed by either clock, but not by one that alone went back by over `MaxRoundTrip`.
- A route change's shift is at least `MinStep`, and never 0. A clock jump's is over `MinStep`.
- Each clock reset names a segment of the other direction that names it back. Their shifts have opposite
  signs, their sizes match within `MatchTolerance`, and one is at least `MinStep`.
- A reset's halves are listed near each other. One moment, by both clocks, could have caused both, give or take
  `MaxRoundTrip` and a quarter of a window of arrived probes in each direction. A clock that could have been set back
  may also be out by the shift.
- If both halves show clearly, that holds without the quarter of a window. A half shows clearly if the probe that
  arrived on each side of it has a corrected delay of at most half of `MinStep`.

These hold of the segments that are listed. They'd hold too if a real step were reported as queueing or as a drift
change, or a queue as steps, so finding the right segments is only tested.

For every input to the function that `CorrectNext` calls, with its options in range, and any bytes for its history:

- The call ends, and never panics. Again, that doesn't cover memory or time.
- It fails for arrays of different sizes. A call that fails, for any reason, changes no array, and none can write to the
  history that it's given.
- A corrected delay is never negative. A lost probe stays lost, and no other becomes lost.
- If any probe arrived, a direction's segments cover all of its probes, in order, and otherwise there are none. Only
  the first can be a start or continued, and its shift is then 0.
- A corrected delay is exactly the probe's delay less its segment's line, and no line is steeper than `MaxDriftPPM`.
- Each clock reset names a segment of the other direction, in the same report, that names it back. Their shifts have
  opposite signs, and their sizes match within `MatchTolerance`.

These cover repeats too. But they say less than those for `Correct`. In a series, it isn't proved that a call ever succeeds,
that a floor isn't far too low, that a shift is the real jump, or that a reset's halves are near each other in time. Those are
only tested, and REVIEWS.md has series whose floors and steps are wrong.

Two parts of the handling of repeats are proved by themselves (src/series/repeats.stet):

- Given a history's probes and a batch's, the search for repeats finds the longest run that fits.
- The repeats' segments list no step. Putting them in front of the new probes' segments changes none of those segments'
  floors, shifts or steps.

It's only tested that the history keeps the right probes and floors, and that `CorrectNext` puts these parts together rightly.

## What's only tested

- That the lines are the best fit, that steps are found in the right places, that real resets are
  called resets, and that route changes at different times aren't moved together and called one.
  That a large reset never becomes queueing, and that a shift doesn't count any other jump as time in
  which to drift. That gradual queues are kept, that slews and a coarse clock's rounding are removed
  as drift, and that a reset's halves are within two probes of the moment that one direction shows.
  These are tested on simulated hosts whose true queueing is known, with even and random gaps, fine
  and coarse clocks, and idle and busy links, and not yet on recorded traffic.
- That a direction is found to be idle, that the other then drifts at the opposite rate and keeps its queue,
  even if the clocks' rate wanders, and that the queue's filling and emptying aren't listed as steps.
- That no route change is too large for a route, that such a step is removed from both directions, and
  that a real route change isn't called a clock jump. That gradual queues in both directions aren't called a clock's step.
- That times before 0 or a higher drift limit don't overflow either. Random times within about nine
  years of the clocks' zero are all accepted, with any options.
- Of a series: that a queue is kept however the series is cut and at unequal rates, that each step is listed once with its true shift, that
  starting afresh gives `Correct`'s answer, and that a history stays small. That a good history is accepted and a damaged
  one refused, though the checksum would let 1 in 4 billion random corruptions by. That times within about nine years of the
  clocks' zero don't overflow. That a floor that's too low is given up, and a queue that keeps moving isn't. That a clock's
  steps in a one-way outage are removed when it ends.
- Of overlapping batches: that a repeat gets its earlier delay, and that the new probes get exactly the delays and steps that
  they would if the batch began after its last repeat. That a history from before batches could overlap still works.
- The Go package: that it passes on every option, field, cause and error, calls at the same time, and a
  million probes each way.

## What's checked at run time

The options' ranges and overlapping slices are checked on every call, before the first write, and
give `ErrStopped`. So does running out of memory. When a program starts, the Go package checks that
its `Lost` is the library's.
