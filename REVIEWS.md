# Reviews

## 2027-01-09

I called the release build from Go, on made-up paths whose true queueing is known, and compared `Correct` with series cut
in several ways. I tried unequal probe rates, outages that meet resets and slews, steps of up to 57 years, leap seconds,
coarse clocks, overlaps, extreme options, damaged histories and calls at the same time.

These held up. No call failed or panicked in 1500 runs with wild steps and options. Repeats changed no delay in 300 random
series. Every cut of one history was refused, and so was a flipped bit in each byte after its first. The largest history
was 37 kB, and 200,000 probes each way took under 3 s on every pattern tried.

### Bugs, worst first

All are in `CorrectNext`, and none gives an error. `Correct`, given all the probes at once, gets every delay in bugs 1 to 4
right to 0.1 ms.

Unless a bug says otherwise, the options are the defaults, and each direction sends a probe at every whole second t from 0 to
3599. Forward, it's received 10 ms + c(t) + f(t) later, and backward 10 ms − c(t) later. The clock's error c(t) is 35 µs × t,
and the true queueing f(t) is 0. Each batch has the probes sent in one minute, with no overlap. The *standing queue* q(t) is 0
before 300, 0.5 ms × (t − 300) up to 330, 15 ms + 0.5 ms × (t mod 30) up to 3300, and 0 from then on.

**1. A series erases queues if one direction is probed much less often than the other.**
- Input: backward sends only every tenth second, and both run to t = 7199. f(t) is 0 until 3600, grows by 50 µs a second to
  30 ms at 4200, and stays there.
- Right: each forward delay is f(t). Backward is idle throughout, and the queue follows a quiet hour, so rule 17 keeps it
  "however the series is cut into batches". README.md lets the directions differ in length. Two-minute batches get it right.
- Got: forward delays are over 1 ms short from 3780 on, and the standing 30 ms comes back as 0.
- Also: forward sends ten times a second and backward once, f = q, and batches are 10 s. Forward delays from 320 s to 3300 s
  are up to 30 ms short, and 99 false route changes are listed. One-minute batches get it right. A gradual queue is also lost
  in 10 s batches if it's the idle direction that sends ten times as often.

**2. An idle path shows lasting false queueing if a clock slews while the other direction's probes are lost.**
- Input: from 500 to 700, c(t) also falls by 0.5 ms a second, which is NTP's 500 ppm. Forward probes 480 to 659 are lost.
- Right: every delay is about 0, since nothing queues (rule 5). README.md lets such a slew show as queueing and a step, or
  until a queue empties. Here both directions are quiet for the 48 minutes after it.
- Got: forward lists a clock jump of −80 ms at 660, and backward lists nothing, against rule 14. Backward delays climb from
  503 on, and stay at 80 ms to the last probe. Of 42 such placings and signs of the slew and the outage, 3 did this.

**3. A reset that comes while the idle direction's probes are lost is reported as queueing, long after they return.**
- Input: f = q. c(t) is 128 ms greater from 730 on. Backward probes 700 to 999 are lost.
- Right: once backward probes return and show the step, forward delays are f(t), and the forward step is listed (rules 11
  and 14). README.md lets such a step be out only by the least queueing, which is 15 ms. If the outage lasts to 899, or to
  1499, the delays are right as soon as it ends.
- Got: backward lists a clock jump of −128 ms in the batch of 960 to 1019. But every forward delay from 730 to 3299 is 128 ms
  too high, and the forward jump is listed at 3300. With a reset of 5 s, they're all 5 s too high.

**4. Resets that come while the busy direction's probes are lost leave its floor wrong, though the idle one shows them.**
In each of these f = q, and backward is idle and loses nothing. So the forward delays should be f(t), and forward should
list the clock's whole step (rules 14 and 17).
- Forward probes 700 to 1499 are lost, and c(t) steps up by 50 ms at 900 and by 70 ms at 1200. Forward lists only a route
  change of +50 ms. All of its delays from 1500 on are 70 ms too high, even after the queue has gone.
- The same, but both steps are down. Forward lists no step at all, and its delays from 1500 to 3299 are 15 ms short.
- Forward probes 700 to 899 are lost, and c(t) steps down by 128 ms at 730. Forward is right from 900 to 1019. Its delays are
  then 15 ms short up to 3299, and a false route change of −15 ms is listed at 3300.

**5. A step is listed twice, with a false opposite one, if an overlap doesn't fit and is shorter than `MaxRoundTrip`.**
- Input: both directions send every millisecond for 20 s, and c(t) is 128 ms greater from 9.8 s on. The batches are probes 0
  to 9999, and 9500 to 19999. That overlap is too long for repeats, and too short to start afresh.
- Right: the series carries on, so the reset is listed once each way (rule 18), as it is with an overlap of 300. No clock
  ever stepped back.
- Got: the first batch lists the reset. The second lists a clock reset of −128 ms at 9500, and the real one again at 9800.
- Also: at ten probes a second, with the reset at 59.5 s, give 0 to 599 with forward 598 lost, and then 590 to 1199 with it
  arrived. Forward lists clock jumps of −128 ms and +128 ms, after the first batch's reset.

### For the owner to decide

These follow the tickets or README.md, or aren't ruled out, but could hurt a user.

- **One late probe in an overlap costs the series its floor.** With f = q, give 0 to 599 with forward 598 lost, and then 590 to
  659 with it arrived. The series starts afresh, and the standing 15 ms comes back as 0. Overlaps are there to pick up late probes.
- **Fast probing can't overlap by "a few seconds".** At 1 kHz, a 2 s overlap is over 384 probes, so every batch starts afresh.
  A standing queue is lost, and a step in the overlap is listed by both batches.
- **One direction's silence restarts both.** If idle backward probes are lost for 3601 s, a standing forward queue of 30 ms
  comes back as 0 from then on, though forward never stopped. After 3599 s it's kept.
- **Another path's history is accepted.** Given one whose forward floor was 40 ms lower, a queued batch came back `Continued`,
  with 40 ms of false queueing and no error.
- **A change of rate in an outage is called a clock reset.** With probes 700 to 2499 lost both ways, and the drift going from
  35 to 37 ppm at 700, a series lists a reset of 3.6 ms. The delays are right, and `Correct` lists no step.
- **A slew under a one-way queue often spoils the delays for long.** With a slew of 100 ms in 200 s, over 500 of the 4000 delays
  were out by over 6 ms in half of 259 runs of `Correct`, and in 1 in 6 as a series.
- **A queue that's reached at once and holds steady is erased.** 20 ms for ten minutes comes back as 0, with two route changes.

## 2027-01-09, second review

I called the release build from Go, and looked where the review above didn't: at `Correct` itself, and at two events close
together. I tried every pair of resets, slews, changes of rate, route changes, queues and outages. I also tried clocks that
wander for days, probes in bursts, gaps from 1 ms to 5 minutes, jitter, and single bad timestamps.

These held up. With no jitter, one route change or one bad timestamp on an idle path spoiled under a window of delays. Idle paths
stayed right for three days, with jitter and a wandering clock. 60,000 probes took under 0.7 s on each of 192 patterns. The Go
package gave the same answers to 3000 goroutines at once, and didn't leak in 27,000 good and refused calls.

### Bugs, worst first

None gives an error. The defaults, c(t), f(t) and q(t) are as above, and a series has one-minute batches. b(t) is backward's true
queueing, which is 0 unless given. *Hump(a, z, h)* is a queue that grows evenly to h from a to a + 30, holds, and drains evenly
from z to z + 30. *Jitter(m, s)* adds m × `ExpFloat64()` to each probe's queueing in turn, from Go's `rand.NewSource(s)`.

**6. After a route lengthens in two stages, a series reports the whole rise as queueing for good.**
- Input: nothing queues. The forward route gets 12 ms longer at 1000, and 2 ms longer again at 1020. Run to t = 86,399.
- Right: a route change is listed, and delays are 0 once the new level has held for a window, since "a sudden step to a level
  that holds is still a route change". `Correct` lists +14 ms at 1020. With the stages 33 s apart, the series lists both.
- Got: no step, and every forward delay from 1020 to the day's end is 14 ms. Batches of 1 s, 10 s and 5 minutes do the same.
  One-hour batches list the step, and then return 14 ms from 3600 on. Stages of 60 ms and 5 ms leave 65 ms.
  It happened at all 20 placings that I tried, with the stages 10 or 20 s apart.

**7. A slew just after a route change leaves a series with false queueing for good, in the direction whose route didn't change.**
- Input: nothing queues or is lost. The forward route gets 4 ms longer at 1150. From 1160 to 1220, c(t) also falls by 0.1 ms a
  second. Run to t = 86,399.
- Right: forward lists +4 ms, and backward's delays stay within 1 ms of 0 (rule 8). `Correct` does that, and so does a series
  with either event alone.
- Got: no step either way. Backward delays are over 1 ms from 1171 to the day's end, and reach 4.1 ms.

**8. `Correct` lists a clock reset where two queues drain together, and erases one of them.**
- Input: f = Hump(1000, 1200, 20 ms), and b = Hump(1001, 1201, 20 ms).
- Right: no reset. No clock stepped, no delay moves by over 0.71 ms between probes, and the two directions rise and fall in the
  *same* sense (SPEC.md, rule 3). README.md lets a queue be erased here, but not be called a reset. A series gets it all right.
- Got: a `ClockReset` of +20 ms forward at 1200, and −20 ms backward at 1202. Backward delays from 1003 to 1201 are up to 20 ms
  short. With the same hump each way and 0.1 ms of jitter, 10 runs in 400 listed such a reset.

**9. `Correct` erases a gradual queue that begins just after the other direction's has gone.**
- Input: b = Hump(1030, 1230, 60 ms), and f = Hump(1270, 1870, 20 ms). Backward is idle from 1260 on.
- Right: each forward delay is f(t), and there's no step (rule 7). The other direction isn't "congested at the time". A series
  gets it right, and so does `Correct` if the forward hump is 2 s later.
- Got: forward delays from 1300 to 1870 are 20 ms short, with route changes of +20 ms at 1300 and −20 ms at 1871. Of the 250
  starts of the forward hump from 1030 to 1279, 128 erased it, though most of those begin while backward is still queued.

**10. If the clocks' rate changes a little, `Correct` erases most of a long queue, and can invent one on the idle side.**
- Input: f = q, and the drift goes from 35 to 30 ppm at 1200. Backward never queues.
- Right: each forward delay is f(t), and there's no step. The floor shows on both sides of the queue, and backward shows the
  clocks throughout. It's none of the cases that README.md lists under "Otherwise". A series is right to 0.9 ms.
- Got: forward delays from 1401 to 3299 are 1 to 10.5 ms short, with a route change of −10.5 ms at 3300.
- Also: run to t = 86,399, add 14 ms × sin(2πt / 86,400) to c(t), which is a daily swing of 1 ppm, and let f = Hump(28,800,
  57,600, 20 ms). Forward is up to 14.7 ms short, with a false route change. Add Jitter(0.05 ms, 0) forward and Jitter(0.05 ms, 1)
  backward, and the idle backward delays also reach 16 ms, and are over 1 ms for six hours. 5 of 40 pairs of seeds put them over
  5 ms. A series is right to 0.1 ms.

**11. Bursts of probes that queue as they go give false steps, and in a series, false queueing that grows.**
- Input: every 10 s, each direction sends 50 probes, 1 ms apart. Forward probe k of a burst queues for 0.1 ms × k. Add
  Jitter(0.03 ms, 6) forward and Jitter(0.03 ms, 7) backward. Each burst is one batch of a series, for an hour.
- Right: no step, and delays of about 5 ms at most. `Correct` is right to 1 ms, for all 100 pairs of seeds that I tried.
- Got: 340 steps forward and 359 backward, and forward delays up to 21 ms too high. 15 of the 100 listed false steps, and 18
  had over 1000 delays out by over 1 ms.
- Also, in `Correct` and a series alike: every 300 s, each direction sends 100 probes, 0.1 s apart, and forward probe k queues
  for 0.05 ms × k. That queueing is erased, and forward lists 11 clock jumps of −150 ms, though no delay ever moves by over 16 ms.

**12. If a route shortens in two stages, `Correct` reports every earlier probe as queued.**
- Input: nothing queues. The forward route gets 2 ms shorter at 3000, and 6 ms shorter again at 3010.
- Right: delays are 0 up to 2999, and a step is listed. By NOTES.md, probes that fall under the floor "get a segment of their
  own, however few". README.md does let a step beside another be "left in the delays", but here a floor that held for 50 minutes
  is lost. A series gets those delays right.
- Got: one forward segment, and every delay from 0 to 2999 is 8 ms. With two falls of 4 ms, at 80,000 and 80,010 in a day's
  batch, all 80,000 before them are 8 ms.

### For the owner to decide

These follow README.md, or aren't ruled out, but could hurt a user.

- **A series never recovers from a floor that's too low,** though both directions then sit on a level round trip for a day. Bugs 2,
  6 and 7 end that way, and so does README.md's slew that shows "for longer". With f = Hump(1070, 1270, 20 ms), and c(t) also
  falling by 10 ms from 1110 to 1310, backward keeps up to 8.7 ms for the rest of the day. Nothing tells the daemon to start afresh.
- **Bug 2 needs no slew.** A change of rate from 35 to 15 ppm at 1220, with forward probes 1250 to 2149 lost, leaves backward
  delays of up to 18.7 ms to the end.
- **A queue that builds while nothing arrives is erased.** With f = Hump(1220, 1820, 60 ms), and forward probes 1200 to 1259 lost,
  the 60 ms comes back as 0, after a route change. So does a queue that takes 40 minutes to build, if probes come in 10 s bursts
  every 5 minutes. Both calls do this.
- **A detour under a queue is never listed in the busy direction.** With f = q, and both routes 30 ms longer from 1000 to 1599,
  both calls return it as forward queueing, though backward lists both steps at those moments.
- **Regular resets cost `Correct` a standing queue.** With f = q, and a clock that gains 100 ppm and is set right every 10 minutes,
  forward delays from 600 to 2999 are 15 ms short. A series gets them right.
