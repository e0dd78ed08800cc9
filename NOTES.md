# Notes

README.md explains the words that are used here, such as floor, window, idle and the smallest step.

## Open questions
There are none.

## Rules that must always hold
1. **Delays.** A corrected delay is a whole number of nanoseconds, and is never negative. A lost probe stays marked as
   lost, and no other probe becomes lost.
2. **Segments.** Every probe that arrived is in exactly one listed segment, and its corrected delay is exactly its height
   above that segment's line. In one call, each segment's line touches a probe. In a series, a floor that's carried from
   earlier probes needn't touch any.
3. **Failures.** A call that fails, by overflow or otherwise, leaves every array unchanged. No call panics, and ordinary
   times never overflow.
4. **Resets.** A step is called a clock reset only when both directions shift by matching amounts in opposite senses, at
   nearly the same time. Its halves are listed at the same moment, as nearly as the clearer direction shows it. Two steps
   that each show clearly are never one reset unless one moment, give or take `MaxRoundTrip`, could have caused both.
   The exception is a step at the very edge of congestion, where a queued probe can land on the higher floor. If the three
   probes on its lower side are on their floor, and the three on its higher side aren't all, it may still be moved to the
   other direction's step and paired. Any reported shift is the real jump between two floors.
5. **Large steps.** A step that exceeds the round trip on its slower side by more than the smallest step is too large for a
   route. Where probes arrived both ways to show that, it's never a route change, and it's removed from both directions.
   So a reset of more than a few round trips is never reported as queueing, if probes arrived both ways on each side of it.
   A smallest step that noise has raised is always enough of a margin. Less will do, down to a quiet path's, where the
   probes beside the step bear out its lower floor. If such steps come in a one-way outage of a series, they're listed and
   removed both ways within two windows of its end, and a standing queue is kept.
6. **Queues.** A queue that builds gradually in one direction, while the other's floor keeps to its line, isn't removed as
   drift, and neither it nor its draining begins a segment. While just one direction is idle, the other drifts at the opposite
   rate at each moment, as nearly as rule 2 allows. Its queueing then isn't removed as drift, however long it lasts, and the
   filling and emptying of a gradual queue are never a step in either direction. If neither is idle, but just one would be apart
   from changes in its drift that sum to 15 ppm or less, that one counts as idle. A series keeps a queue that builds gradually
   from a known floor for as long as the other direction stays idle, however it's cut into batches, and with either direction
   probed up to ten times as often as the other. If queues hide both of its floors, they go on at their last drifts. Rule 10 is
   the one exception to all of this.
7. **Queues both ways.** Delays that rise and fall gradually, in the same sense both ways, are never listed as a clock reset
   or a clock jump.
8. **Slews.** A clock that's slewed within the drift limit, for eight probes or more, on a path that's quiet both ways, adds
   no more than the smallest step to any corrected delay, and is never called a route change.
9. **Coarse clocks.** A clock's rounding is never listed as a step, and adds less than the smallest step to any corrected delay.
10. **Giving up a floor.** In a series, once none of a direction's probes has come within the smallest step of its floor for an
    hour, the next level that holds for five minutes and four windows becomes its floor, whatever left the old one too low.
    That begins a drift change with a shift of 0, and the other direction's floor stays. A queue that keeps rising and falling
    is never given up that way.
11. **Repeats.** A series never lists one step twice in a direction, and never revises a delay that it returned. So while it
    carries on, a repeat gets exactly its earlier delay, and makes no difference to the new probes' delays or steps.
    A direction's repeats are the longest run of a batch's first probes to arrive that have the same two times, in order, as
    the last to arrive in the series, up to 12 windows of them. Its other probes are new, and so are any that came in a history
    from before batches could overlap. A batch of nothing but repeats counts as an empty one, for which the latest probes are
    judged again.
12. **Starting afresh.** A series starts afresh if the history is empty or was made with other options, or if either direction's
    first new probe to arrive is, by both of its times, over an hour after that direction's last, or over `MaxRoundTrip` before
    it. The whole batch, repeats and all, then gets exactly the answer that it would by itself.
13. **Histories.** Rules 1 to 3 hold whatever the history. One that's cut short or damaged is refused, and no call alters the one
    that it's given. With the default options, a history is at most 100 kB.

docs/LIMITS.md gives the known cases in which rules 4 to 9 and 11 aren't met.

## Other rules
These are the ones that neither SPEC.md, README.md nor docs/LIMITS.md gives.

### Probes
- `Lost` is the lowest 64-bit integer, since 0 and -1 are possible clock readings. A lost probe's send time is ignored, and it
  belongs to the segment before it, or to the first.
- Send times may repeat or go backward, as they do when the sender's clock is set back.
- A difference between two times or two delays that doesn't fit in 64 bits may be reported as an overflow, even if the results
  would fit.

### Floors and queues
- Where the drift changes, or the floor moves by less than a step, a drift change begins. A move of under half a step may stay
  in the corrected delays.
- A rise is sudden if half of it comes within three probes, so a gradual one takes seven or more.
- A long, perfectly steady queue is a route change if it begins suddenly, or out of noisy congestion, even if it later drains
  gradually. A level that's reached gradually is queueing, however long it stands. So is one at the start of a batch that
  drains gradually to a lower one.
- A level that's steady for under four windows is a floor only if a sudden step borders it, the direction has no better one, or
  it's in or beside a quiet stretch in which the clock is slewed.
- Any other rise that lasts under a window is queueing, unless it's at an end of the batch and mirrors a step in the other
  direction. So a clock that jumps by a few milliseconds and soon jumps back may show as two route changes one way, and as
  queueing the other.
- Probes that fall under the floor by more than half a step get a segment of their own, however few. If several such dips have
  no steady window between them, they share one with the probes between.
- A direction with too few probes for a window is one segment, unless it shows a slew or a clock's step.

### Noise, coarse clocks and slews
- On a noisy path the smallest step is 12 times the unevenness of its quietest windows, if that's more than `MinStep`. A slew
  doesn't count as unevenness. In a reset, only one direction's shift has to be that large.
- A clock's tick is noticed from the receive times, and only raises the smallest step in a direction whose delays show
  rounding. Made-up delays in whole milliseconds can count.
- A path is quiet when at least half of its round trips stay within a quarter of the smallest step of one level, for 32 probes
  or half of the batch. If noise has raised the smallest step, it takes 160.
- A drift change at the corner of a slew has a shift of 0. A few probes between a corner and a step may get a segment of their own.

### Steps
- A step shows clearly if the last probe to arrive before it and the first after it are each within half of the smallest step
  of their floors. Lost probes only widen the time in which it could have come.
- A step's slower side lasts until the direction's next step. Its round trip is the shortest that shows there, unless that's
  only short because the new level drained away.
- The opposite step to a clock jump, at that moment, is a clock jump too. It's left out if the other direction's delays rule it
  out, or that has no probes on one side of the moment.
- For rule 7, a clock's step needs a sign in one direction or the other: a jump from one probe to the next of a third of the shift
  and half a step, an outage, or a move that leaves the round trip level. Without one it's a drift change with a shift of 0.
- A jump that the round trip doesn't show begins a segment, with or without a window on either side, if it's over three times the
  queueing of the 32 probes on each side, plus a step and any drift. One that the next probe undoes also has to be over
  `MaxRoundTrip`.
- If just one clock went back by over `MaxRoundTrip` between two probes, the other times their gap. A reset that's no longer than
  the gap it falls in may be measured by the clock that jumped, and both shifts are then out by the drift across it.
- A reset's two clear halves each stay at their own probe, since moving one would invent queueing. Any other half is only moved,
  or added, where its direction's delays jump by half of the shift, unless they jump that much in more than one probe of eight,
  or the step is too large for a route.
- If congestion hides a reset both ways, it's listed midway through the time that both were hidden.
- Mirrored steps that stay listed over half a window apart, plus `MaxRoundTrip`, aren't a reset.
- If a direction has over 10,000 steps, each is compared with fewer of the other's, down to 64.

### While one direction is idle
- A change in its drift only counts toward the 15 ppm as far as it shows beyond half a step. Each begins a drift change with a
  shift of 0, in both directions unless a queue hides the other's floor.
- A direction doesn't count as idle if it's steeper than the drift limit, however straight it is. Nor does it if it bends by over
  half a step where the other's floor shows and stays straight, since that's a slow queue.
- A step in it is taken for a clock's, twice at most, if the busy direction is too rough to show that it wasn't mirrored.
- A level in the busy direction that begins suddenly, holds, and then drains gradually is a route change, followed by a drift
  change with a shift of 0. The draining is queueing.
- A move of under a step in the busy direction begins a segment only if the levels on both sides hold, for a window, or for four
  if noise has raised the smallest step.
- A small reset is removed from the busy direction only if its shift there comes out within half of the idle direction's.

### In a series
- A floor is known once it has a window of probes, and the other direction's drift is its opposite. If the other has no probes
  then, it has to show by itself.
- A batch is judged with each direction's last 12 windows of probes, and the last six of those are judged again. If the rates
  differ, that's the faster direction's last six, and the slower one's floor is judged by at least a window.
- After the first batch, a floor's drift may rise by 15 ppm with nothing to confirm it, and there's no limit on the sum of its
  changes. A faster rise is queueing, unless the round trip stays level, the other direction's lowest probes bear it out for four
  windows, or the other has been silent for an hour or has no known floor.
- The smallest step that a coarse clock called for is kept for the rest of the series.
- A first segment is continued if it holds repeats, or its floor is within half a step of the last one listed. Any other move that
  isn't a step is a drift change, whose shift is 0 if it's a step or more.
- A segment's `Time` is that of its first probe to arrive, even among repeats. The new probes are judged as if the batch began just
  after its last repeat, and lost probes between that one and the first new one to arrive are listed in the segment before.
- A rise that a queue hid is listed once the queue has gone and the new level holds, if the delays once jumped by that much. A level
  that no jump accounts for stays as queueing, until rule 10 applies.
- A fall that a queue reveals in stages is listed once, at the size that first showed. The rest of it, and one that's revealed
  gradually, are drift changes.
- A step that one direction takes alone is a clock jump if it falls by over `MaxRoundTrip`, or if the round trip is less than no
  time on one side of it.
- A step that's found while nothing arrives in its direction is listed when something does.
- For rule 10, a level holds if most delays are within half of `MinStep` of it, or a coarse clock's tick, in each of four spells in a
  row, of 75 s and a window or more. A delay that's over a step under those ends it, since no floor could be there. The new floor
  is the least of those delays, and begins when the level has held, so no delay depends on how the series was cut.
- An outage counts toward rule 10's hour, and a clock's jump doesn't. With a history from before floors were given up, the hour
  starts then.
- For rule 5, an outage is a gap in which the other direction has a quarter of a window of probes, and which is longer than the eight
  gaps before it together. If a queue hid part of a step that the other direction has listed, that part is a drift change with a
  shift of 0.
- Whatever the round trip has gained over such an outage is queueing in the direction that queued before it. If both did, the one
  that kept arriving keeps its floor if it can. If neither did, it's part of the step.
- A history that's cut to no bytes at all is an empty one, and isn't refused. One that holds no probes starts afresh, and so does
  the batch after a first one whose times were too wild to carry.
