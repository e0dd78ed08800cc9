# Limits

Timings alone can't settle everything, and the library also gets some things wrong that they could settle. This page lists
the cases that are known. None of them gives an error. [README.md](../README.md) explains the words, and has the few limits that
most users will meet.

All of the rates here are from simulated hosts. Unless it says otherwise, an example has the default options, a probe each second
in each direction, and one-minute batches in a series.

## Time and memory

- `Correct` takes 0.5 to 3 s and about 170 MB for a million probes each way. Random times take 6 s and 510 MB.
- `CorrectNext` takes 1 to 3 s and about 270 MB for as many. Random times take 25 s and 600 MB.
- With the default options, a history is usually under 20 kB, and about 36 kB if each batch has one probe.

## If just one direction is idle

- **"All through the batch"** means in every two windows of probes in a row, so a window of congestion is too
  much. It takes eight probes, and no more than an eighth of the other direction's may come before its first,
  or after its last. With a coarse clock, a probe may be a tick from the line.
- **If the queue never empties, the least queueing is taken for the floor.** That's so on each side of a
  clock's step too, and its two shifts then differ.
- **Under a queue that never empties, the floor can only bend once,** since each segment touches a probe. It can't bend
  at all if a clock's step or an end of the batch cuts the queue off. The nearest lines are used instead. With a daily swing
  of 1 ppm, delays are right to 1 ms through a transfer of six hours, and to 1.8 ms through one of ten. Sharp changes of
  rate can cost several milliseconds or more. A series has no such limit.
- **A route change or a small reset that the queue hides may stay in the delays,** as queueing on its higher
  side. A route change of any size is hidden if no level holds for a window after it, and a fall also if none
  held before it. The idle direction lists such a reset as a route change.
- **One call can take a wandering queue's pause of a minute for the floor,** and lose up to 8 ms there. That happened in 3 of
  100 hours.
- **Regular resets can cost one call a standing queue.** With a clock that gains 100 ppm and is set right every ten minutes, a
  queue that never fell under 15 ms was 15 ms short between the first reset and the last. A series keeps it.
- A queue that's standing when the batch begins, and then empties at once, looks like a route change. With
  transfers that start and stop, about 1 batch in 500 has a false step, and under 1 in 2000 if they don't.
- A queue that grows evenly for the whole batch keeps to one line, so its direction counts as idle. If the
  other isn't, it's given the wrong drift. That also happens to 1 in 170 batches that are busy both ways,
  mostly where one queue grows evenly and empties just once or twice, which passes for a clock's steps.
- The idle direction doesn't give the drift if it has a route change, if over two of its steps show no sign
  in the other, if a slew is followed, or if a probe overtakes another at a clock's step. Up to 1 in 140
  batches with a reset are missed too, as when it's near an end. The limits below then apply.

## Otherwise

If both directions are idle, or neither is, or one is empty, a queue is only known by a floor beside it.
One that lasts the whole batch may be erased, and its emptying listed as steps. In these cases
each direction is judged by itself, so a steady slope within the drift limit is removed as drift, a
new steady level is a route change, and a rise that lasts less than a window is queueing:

- **The other direction is empty, lost or congested at the time.** A gradual queue may then be
  erased, and a slew of under four windows may show as queueing and a step. If it's empty or lost, a
  reset with no steady window on one side is reported as queueing, however large.
- **Both directions queue gradually at once.** The queues may be erased, and listed as drift changes or route changes, but not as a
  clock's step. That still happens to 1 batch in 2500 with such queues, nearly always a step of a millisecond or two in jitter of a third of
  that, and to 1 series in 300, mostly in such jitter or if the series began in a queue.
- **The other direction's queue has only just gone.** One call can then erase a gradual queue, and list it as two route changes.
  A queue of 20 ms that began 10 s after one of 60 ms had drained was lost for all of its ten minutes. A series keeps it.
- **A slew covers under eight probes.** It may still be followed, but may be listed as a step. So may
  the part of a slew that's cut off by a real step, and a reset there may be called a route change.
- **Each direction keeps to one line, but their drifts disagree.** Each is removed. That includes a queue
  that grows so slowly, and for so much of the batch, that the floor before or after it stays within
  half a step of the same line.

## Other limits

- **A queue that jumps to one level and stays there** looks like a route change, and is erased. If it later empties at once,
  that's a second route change.
- **A queue that builds while nothing arrives** is erased in the same way, by either call. That's so if it builds during a
  minute's outage, or over 40 minutes if the probes come in bursts of 10 s every five minutes.
- **If a route shortens in two stages, one call can report every earlier probe as queued.** With falls of 2 ms and 6 ms that
  were 10 s apart, no step was listed, and all 50 minutes before them came back as 8 ms. A series gets those delays right.
- **Queueing that grows through each burst of probes may be erased as drift,** by either call. It was with bursts of 100 probes in
  10 s, every five minutes, in which each probe waited 0.05 ms longer than the last.
- **With a clock that ticks in milliseconds,** sudden congestion can be erased as two route changes.
- **A detour under a queue may never be listed in the busy direction.** With both routes 30 ms longer for ten minutes, both calls
  returned that as the busy direction's queueing, though the idle one listed both steps.
- **A slew during congestion** isn't followed. Up to all of it is reported as queueing, and then as a step,
  which may be a clock jump in that direction alone. A slew of 100 ms in 200 s under a standing queue left over 500 of 4000 delays
  out by more than 6 ms in about 1 series in 6. It always did in one call if the queue lasted to the end of the batch.
- **A step with no steady window on one side,** as in a short batch, beside another step, or in
  congestion that lasts to an end of the batch, may be left in the delays unless it's too large for a
  route. On a quiet path, a much smaller reset is usually removed too.
- **A step is only known to be too large for a route if probes arrived the other way on its slower
  side,** before the next step. If none did, or it doesn't exceed that round trip by more than the smallest
  step, it's a route change unless the other direction matches it, and a hidden half stays as queueing.
  Queueing that never lets up on that side counts as part of the round trip.
- If congestion hides the floor on one side of a reset, the least queueing there is taken for the floor.
  The two shifts then differ, so they're listed as clock jumps, or as route changes if they're small
  enough. That also happens if the halves can't be brought to one moment, which is under 1 in 200 of the
  resets that congestion hides.
- **A step that's too large for a route can still be missed or misplaced** if both directions are
  congested. With steps of 35 to 900 ms on a round trip of 20 ms, that left false queueing in 1 batch in
  25 where both were congested throughout, or through several steps, and up to 1 in 500 otherwise. With one
  direction congested it was none in 4000, but 1 in 125 for batches of 60 probes, and 1 in 40 at 1 kHz,
  where a half can be listed a round trip from its moment. Those rates leave out a queue that wanders by
  tens of milliseconds for a whole batch. Unless the other direction is idle, that tilts the floors, and a
  step in it is often misjudged.
- A probe that overtakes another during a reset adds two false steps, which are usually clock jumps.
- A reset in a long gap may pass for drift, in one direction or both, if the clocks could have drifted
  that far. Of resets under 1 s, that's 1 in 100 in a 17-minute outage, 4 in 10 in three hours, and 1 in
  8 between bursts of probes that are a minute apart. The delays are nearly always still right.
- Slews are followed where probes typically wait less than about a sixth of the smallest step. With
  random gaps between probes, under 1 in 1000 still gets a false step or a few milliseconds of
  queueing. With coarse clocks, about 1 in 30 does, nearly always a slew of under 12 ticks in all.
- **A step within a gradual queue** goes wrong up to 1 time in 30, on a path that's otherwise idle. It's
  then misplaced or misjudged, and some or all of that queue may be erased.
- **A step within four probes of a slew's corner** is misjudged about 1 time in 15, mostly as a reset
  that's left unpaired, and 1 time in 50 a probe or two beside it is out by over 1 ms. With random gaps
  those are 1 in 4 and 1 in 14, and such a probe can be out by the whole of a route change.
- On a link whose queues seldom empty either way, 80% busy or more, some queueing is taken for drift
  and some resets for route changes. At 90%, 1 batch in 16 has a delay that's out by over 20 ms, either
  way, and 1 in 25 has a false route change. If the round trip is 20 ms or less, about 1 in 125 has a
  false clock jump. A change in a clock's rate may be missed there too.
- A queued probe that lands on the other floor can make a step look clear at the wrong probe. On a busy
  link, that leaves about 1 small reset in 400 listed as two route changes.
- On a busy link, opposite route changes of one size can pass for a reset if they're no larger than the
  queue's own jumps. At 80% load and 42 s apart, that's 1 pair in 10 for 3 ms, and 1 in 100 for 10 ms.

## In a series

A series' first batch has all of the limits above, and later ones have those that don't come from a batch's being
short. A series also has these:

- **A floor is only carried once it's known.** That takes a window of probes, and a drift that the other direction
  bears out. Until then, the probes so far are judged as one batch. So a series that begins in a queue takes the least
  queueing for the floor, and lower probes may be listed as a route change.
- **False queueing can last just over an hour, and a perfectly steady queue is only kept that long.** It's 65 minutes, or an hour and
  four windows if that's more. If such a queue later empties at once, that's listed as a route change. False queueing lasts longer
  if the delays don't keep to a level, as on a busy link, or if the clocks' rate changes while both floors are too low.
- **Two changes close together can leave a floor too low for that long,** with no step listed. A route that lengthens by 12 ms, and
  by 2 ms more 20 s later, leaves all 14 ms. A slew that begins 10 s after a route change of 4 ms leaves 4 ms in the other direction,
  and one of 10 ms under a brief queue left 9 ms in the idle direction.
- **Bursts of probes that queue as they go can give false steps, and false queueing that grows.** Take a burst every 10 s, of 50
  probes that are 1 ms apart and each wait 0.1 ms longer than the last, with a little jitter. If each burst is a batch, about 1 series
  in 6 lists false steps. One listed over 300 each way in an hour, and had delays up to 21 ms too high. One call gets them right.
- **Another path's history is accepted.** One whose forward floor was 40 ms lower added 40 ms of false queueing to a queued batch,
  which was listed as continued. On an idle path, the difference is listed as a step.
- **An hour's silence in one direction starts both afresh** when it ends. A queue that's standing in the other is then taken for
  the floor, though its probes never stopped.
- **The directions' rates may differ tenfold.** A window is counted in each direction's own probes, so a queue that begins before
  the slower one has had a window may be erased, and that one takes as much longer to show a rise or a change of rate. Beyond
  tenfold nothing is promised, though simple queues were still kept at 300 times the rate.
- **A sharp change in the clocks' rate is followed late,** by up to four windows of probes. At one a second, a change of 15 ppm can
  put delays out by 3 ms until then, and with rarer probes by that much more.
- **A rise takes a window to tell,** unless the other direction shows it as a clock's. Up to a window of probes can
  therefore be returned with a route change in their delays. About 1 reset in 100 has its halves in different reports.
- **A longer route under a queue stays in the delays until the queue has gone.** About 1 in 100 is never found, or 1 in 50
  on a link that's 80% busy, and then stays as queueing until its floor is given up. A shorter route that a queue reveals
  bit by bit may be listed as drift changes. In all, 1 in 8 route changes under a transfer isn't listed as a step.
- **A small reset under a queue** is left unpaired about 1 time in 10, or 1 in 4 in rough congestion, and 1 time in 14 it
  leaves some delays wrong for a while. A route change in the idle direction passes for such a reset up to 1 time in 50.
- With transfers that start and stop opposite an idle direction, up to 1 series in 300 has a false route change.
- **Under a queue, an idle floor that steepens by over 15 ppm may be a queue too.** It's only followed if the busy
  direction's lowest probes bear it out for four windows. So a slew or a sharp change of rate may show as queueing until
  the queue empties, and 1 in 50 for longer. With no queue, about 1 slew in 50 gets a false step if the gaps are random.
- **While queues hide both floors, the clocks aren't followed.** Any change in their rate is in the delays until a floor
  shows, and a large step can be out by the least queueing.
- **In a one-way outage, only the clocks' whole change is known afterwards.** The lost direction lists it as one step. The other may
  be wrong by any of it until then, and may list route changes. If a route changes or a clock is slewed in the same outage, or a small
  reset comes just beside it, that much may be taken for queueing, or out of it. If both directions queue, delays can be out by the
  change in their queues. False queueing that's left lasts until its floor is given up.
- **If a clock is set back by over a minute during a one-way outage,** a series with a standing queue can stay wrong until the queue
  empties, by up to the whole step. That happened in 10 of 60.
- **A change of rate in or just before an outage can be listed as a step.** A change of 2 ppm as both directions were lost for half an
  hour was called a clock reset of 3.6 ms, though the delays were right. One of 20 ppm, just before one direction was lost for 15
  minutes, put the other out by up to 19 ms until four minutes after that, and each listed a route change.
- **A hidden floor slowly goes astray,** by up to the square of the drift, since each clock times its own probes. That's
  0.1 ms a day at 35 ppm, and 3.5 ms at 200 ppm, for as long as the queue never empties.
- A coarse clock's first tick is listed as a step about 1 time in 30, since its rounding hasn't shown yet.

## In overlapping batches

- **One late probe in an overlap can cost a series its floors.** If a probe that was given as lost turns up between two that had
  arrived, no run of repeats fits. The series then starts afresh, and a standing queue is taken for the floor.
- **Fast probing leaves little room to overlap.** At 1 kHz, 12 windows are under 0.4 s. With an overlap of 2 s, every batch starts
  afresh, so a standing queue is lost, and a step in the overlap is listed by both batches.
- **A step can be listed twice, with a false opposite one,** if an overlap doesn't fit and is shorter than `MaxRoundTrip`, so that
  the series carries on. At 1 kHz, an overlap of 500 probes across a reset listed the opposite reset, and then the real one again. At
  ten probes a second, a late probe in an overlap of ten did the same with clock jumps.
- **A batch of nothing but repeats counts as an empty one,** for which the latest probes are judged again. So giving a batch
  twice can change later answers. Giving every batch twice did in 1 series in 30, and by over 10 µs in 1 in 300.
