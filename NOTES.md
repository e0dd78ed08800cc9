# Notes

## Open questions
- May a segment of one call have no probe on its line? Rule 5 says not, and the ticket on wandering clocks didn't lift it. But
  a floor can then bend only once under a queue that never empties, so the other direction's drift can't always be the idle
  one's opposite "at each moment". Rule 5 is kept, and the nearest two lines are used. With a daily swing of 1 ppm, that's
  within 1 ms for a transfer of six hours, and 1.8 ms for ten.
- Are a drift's changes "in all" their sum, or the range that they cover? They're summed, so a daily swing of 1 ppm uses up
  the 15 ppm in a batch of about four days.

## Rules that must always hold
1. A corrected delay is a whole number of nanoseconds, and is never negative.
2. A lost probe stays marked as lost, and no other probe becomes lost.
3. A step is called a clock reset only when both directions shift by matching amounts in opposite
   senses, at nearly the same time. A reported shift is the real jump between two floors.
4. A call that fails, by overflow or otherwise, leaves every array unchanged. No call panics, and
   ordinary times never overflow.
5. Queueing isn't erased or invented: a corrected delay is exactly the probe's height above the line
   of its segment, and that line touches the segment's lowest probe. In a series, a floor that's carried
   from earlier probes needn't touch any.
6. Every probe that arrived is in exactly one of the listed segments.
7. Queueing that builds gradually in one direction, while the other's floor keeps to its line, isn't
   removed as drift. Neither it nor its draining begins a segment.
8. A clock that's slewed within the drift limit, for eight probes or more, on a path that's quiet both
   ways, adds no more than the smallest step to any corrected delay, and is never called a route
   change.
9. A reset's two halves are listed at the same moment, as nearly as the clearer direction shows it.
10. A clock's rounding is never listed as a step, and adds less than the smallest step to any corrected
    delay.
11. A reset that's larger than a few round trips is never reported as queueing, if probes arrived
    both ways on each side of it.
12. Two steps that each show clearly are never one reset unless one moment, give or take
    `MaxRoundTrip`, could have caused both. The exception is a step at the very edge of congestion, where a
    queued probe can land on the higher floor. If the three probes on its lower side are on their floor, and
    the three on its higher side aren't all, it may still be moved to the other direction's step and paired.
13. No route change is larger, by more than the smallest step, than the round trip on its slower side,
    where probes arrived both ways to show it.
14. A step that's too large for a route is removed from both directions. Here and in rule 13, a smallest
    step that noise has raised is always enough. Less will do, down to a quiet path's, where the probes
    beside the step bear out its lower floor.
15. While just one direction is idle, the other drifts at the opposite rate at each moment, as nearly as rule 5
    allows, and its queueing isn't removed as drift, however long it lasts. If neither is idle, but just one would
    be apart from changes in its drift of up to 15 ppm in all, that one counts as idle.
16. The filling and emptying of a gradual queue there is never listed as a step, in either direction.
17. In a series, a queue that builds gradually from a known floor is kept for as long as the other direction
    stays idle, however the series is cut into batches, and with either direction probed up to ten times as often
    as the other. If queues hide both floors, they go on at their last drifts.
    Rule 26 is the one exception, to this and to rules 7 and 15.
18. A series never lists one step twice in a direction, and never revises a delay that it returned. So while it
    carries on, a repeat gets exactly the delay that it got before.
19. Rules 1, 2, 4, 5 and 6 hold whatever the history. One that's cut short or damaged is refused, and no call
    alters the one that it's given.
20. With the default options, a history is at most 100 kB.
21. Starting afresh gives exactly the answer for a batch by itself. It happens if the history is empty or was
    made with other options, or if either direction's first new probe to arrive is, by both of its times, over an
    hour after that direction's last, or over `MaxRoundTrip` before it. The whole batch is then corrected, repeats
    and all.
22. A direction's repeats are the longest run of a batch's first probes to arrive that have the same two times, in
    order, as the last to arrive in the series, up to 12 windows of them. Its other probes are new.
23. While a series carries on, repeats make no difference to the delays or the steps of the new probes. A series that
    has none is corrected as if batches couldn't overlap.
24. The probes in a history from before batches could overlap are never taken for repeats. A batch that goes back over
    them starts afresh, once, as in rule 21.
25. A batch of nothing but repeats counts as an empty batch, for which the latest probes are judged again.
26. In a series, once none of a direction's probes has come within the smallest step of its floor for an hour, the next
    level that holds for five minutes and four windows becomes its floor, whatever left the old one too low. That begins a
    drift change with a shift of 0, and the other direction's floor stays. A queue that keeps rising and falling is never
    given up that way.
27. In a series, within two windows of both directions' arriving again after a one-way outage, any steps in it that are too
    large for a route are listed and removed both ways, and a standing queue is kept.
28. Delays that rise and fall gradually, in the same sense both ways, are never listed as a clock reset or a clock jump.

README.md gives the cases in which the timings can't settle rules 7 to 18, 27 and 28.

## Other rules
- A lost probe is marked by a receive time of the lowest 64-bit integer, since 0 and -1 are possible
  clock readings. Only the receive times are rewritten.
- A brief slew that's followed on a quiet path keeps the idle direction from giving the drift, so that
  rule 8 holds.
- A change in an idle direction's drift only counts toward the 15 ppm as far as it shows beyond half a step. Each begins a
  drift change with a shift of 0, in both directions unless a queue hides the other's floor.
- A direction whose drift changes doesn't count as idle if the other's floor shows, and stays straight, where its own bends by
  over half a step. That's a slow queue, which rule 7 keeps.
- A direction with a route change isn't idle, so a busy direction opposite it is judged by itself. Where
  that's too rough to show that the step wasn't mirrored, it's taken for a clock's, twice at most.
- A queue that grows evenly for a whole batch keeps to one line, so its direction is idle. If the other isn't,
  that one is given its drift.
- A direction that's steeper than the drift limit isn't idle, however straight it is.
- While one direction is idle, a level in the other that begins suddenly, holds, and then drains gradually
  is a route change, followed by a drift change with a shift of 0. The draining is queueing.
- While one direction is idle, a move of under a step in the other begins a segment only if the levels on
  both sides hold, for a window, or for four if noise has raised the smallest step.
- A small reset is removed from a busy direction only if its shift there comes out within half of the idle
  direction's.
- A slew needn't be followed through congestion or heavy jitter. It can come back as queueing and a
  step, which is a clock jump if it's too large for a route.
- The default drift limit is 1000 ppm, for NTP, and doesn't cover faster slews.
- A long, perfectly steady queue is a route change if it begins suddenly, or out of noisy congestion,
  even if it later drains gradually. A level that's reached gradually is queueing, however long it
  stands.
- A step that the other direction can't confirm is a route change, unless it's too large for one.
- A step that's too large for a route is a clock jump, and so is the opposite step at that moment. If
  their shifts match, they're a clock reset instead. A clock jump names no mirror.
- For rule 28, a clock's step needs a sign in one direction or the other: a jump from one probe to the next of a third of the shift
  and half a step, an outage, or a move that leaves the round trip level. Without one it's a drift change with a shift of 0.
- A step's slower side lasts until the direction's next step. Its round trip is the shortest that shows
  there, unless that's only short because the new level drained away.
- A path is quiet when at least half of its round trips stay within a quarter of the smallest step of
  one level, for 32 probes or half of the batch. If noise has raised the smallest step, it takes 160.
- A clock's tick of up to 1 ms, or up to `MinStep` if that's more, is noticed from the receive times if
  it's whole nanoseconds or a binary fraction of a second. The smallest step becomes at least four ticks
  in each direction whose delays show rounding. Made-up delays in whole milliseconds can count.
  `MatchTolerance` stays as the caller set it.
- A lost probe's send time is ignored. It belongs to the segment before it, or to the first.
- Send times may repeat or go backward, as they do when the sender's clock is set back.
- Where the drift changes, or the floor moves by less than a step, a new segment begins with the cause
  "drift change". A move of under half a step may stay in the corrected delays.
- A rise is sudden if half of it comes within three probes, so a gradual one takes seven or more.
- A level at the start of a batch is queueing if it drains gradually to a lower one.
- Probes that fall under the floor by more than half a step get a segment of their own, however few.
  If several such dips have no steady window between them, they share one with the probes between.
- A jump that the round trip doesn't show begins a segment, with or without a window on either side,
  if it's over three times the queueing of the 32 probes on each side, plus a step and any drift. One
  that the next probe undoes also has to be over `MaxRoundTrip`.
- If just one clock went back by over `MaxRoundTrip` between two probes, the other times their gap.
- A reset that's no longer than the gap it falls in may be measured by the clock that jumped. Both
  shifts are then out by the drift across it.
- If a direction has over 10,000 steps, each is compared with fewer of the other's, down to 64.
- If congestion hides a reset both ways, it's listed midway through the time that both were hidden.
- A step shows clearly if the last probe to arrive before it and the first after it are each within half
  of the smallest step of their floors. Lost probes only widen the time in which it could have come.
- A reset's two clear halves each stay at their own probe, since moving one would invent queueing.
- A half is only moved, or added, where its direction's delays jump by half of the shift, unless they
  jump that much in more than one probe of eight, or the step is too large for a route.
- If congestion hides the floor beside a clock's step, the least queueing there is taken for the floor.
- A clock jump is listed in just one direction if the other's delays rule out the opposite step, or it
  has no probes on one side of that moment.
- Mirrored steps that stay listed over half a window apart, plus `MaxRoundTrip`, aren't a reset.
- A drift change at the corner of a slew has a shift of 0.
- A few probes between a slew's corner and a step may get a segment of their own.
- A level that's steady for under four windows is a floor only if a sudden step borders it, the
  direction has no better one, or it's in or beside a quiet stretch in which the clock is slewed.
- Any other rise that lasts under a window is queueing, unless it's at an end of the batch and mirrors
  a step in the other direction. So a clock that jumps by a few milliseconds and soon jumps back may
  show as two route changes one way, and as queueing the other.
- A direction with too few probes for a window is one segment, unless it shows a slew or a clock's step.
- On a noisy path the smallest step is 12 times the unevenness of its quietest windows, if that's more
  than `MinStep`. A slew doesn't count as unevenness. In a reset, only one direction's shift has to
  be that large.
- A difference between two times or two delays that doesn't fit in 64 bits may be reported as an
  overflow, even if the results would fit.

### In a series
- A floor is known once it has a window of probes, and the other direction's drift is its opposite. If the other has
  no probes then, it has to show by itself. Until it's known, the probes so far are judged as one batch.
- A batch is judged with each direction's last 12 windows of probes, and the last six of those are judged again. If the rates
  differ, that's the faster direction's last six, and the slower one's floor is judged by at least a window.
- After the first batch, a wandering rate is followed by the next rule, with no limit on its changes in all.
- A floor's drift may rise by 15 ppm with nothing to confirm it. A faster rise is queueing, unless the round trip stays
  level, the other direction's lowest probes bear it out for four windows, or the other has been silent for an hour or
  has no known floor.
- A first segment is continued if it holds repeats, or its floor is within half a step of the last one listed. Any other
  move that isn't a step is a drift change, whose shift is 0 if it's a step or more.
- A segment's `Time` is that of its first probe to arrive, even among repeats. Where a line that's rounded from there would
  change a repeat's delay by a nanosecond, a drift change begins at that repeat.
- The new probes are judged as if the batch began just after its last repeat. Lost probes between that one and the first
  new one to arrive are listed in the segment before.
- A rise that a queue hid is listed once the queue has gone and the new level holds, if the delays once jumped by that
  much. A level that no jump accounts for stays as queueing, until rule 26 applies.
- A level holds for rule 26 if most delays are within half of `MinStep` of it, or a coarse clock's tick, in each of four spells in
  a row, of 75 s and a window or more. A delay that's over a step under those ends it, since no floor could be there.
- The new floor is the least of those delays, and begins when the level has held, so no delay depends on how the series was cut.
- An outage counts toward rule 26's hour, and a clock's jump doesn't. With an earlier version's history, the hour starts then.
- A fall that a queue reveals in stages is listed once, at the size that first showed. The rest of it, and one that's
  revealed gradually, are drift changes.
- A step that one direction takes alone is a clock jump if it falls by over `MaxRoundTrip`, or if the round trip is less
  than no time on one side of it.
- A step that's found while nothing arrives in its direction is listed when something does.
- For rule 27, an outage is a gap in which the other direction has a quarter of a window of probes, and which is longer than the
  eight gaps before it together. The lost direction lists all of its steps as one. If a queue hid part of a step that the other
  has listed, that part is a drift change with a shift of 0.
- Whatever the round trip has gained over such an outage is queueing in the direction that queued before it. If both did, the one
  that kept arriving keeps its floor if it can. If neither did, it's part of the step.
- The smallest step that a coarse clock called for is kept for the rest of the series.
- A history that holds no probes starts afresh. So does the batch after a first one whose times were too wild to carry.
- A history that's cut to no bytes at all is an empty one, and isn't refused.
- With any error, `CorrectNext` returns the history that it was given.
