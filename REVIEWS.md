# Reviews

## 2027-01-09

I called the release build from Go, on made-up paths whose true queueing is known, and compared `Correct` with series cut
in several ways. I tried unequal probe rates, outages that meet resets and slews, steps of up to 57 years, leap seconds,
coarse clocks, overlaps, extreme options, damaged histories and calls at the same time.

These held up. No call failed or panicked in 1500 runs with wild steps and options. Repeats changed no delay in 300 random
series. Every cut of one history was refused, and so was a flipped bit in each byte after its first. The largest history
was 37 kB, and 200,000 probes each way took under 3 s on every pattern tried.

### Bugs, worst first

All are in `CorrectNext`, and none gives an error. `Correct`, given all the probes at once, gets every delay in bugs 1 to 4
right to 0.1 ms.

Unless a bug says otherwise, the options are the defaults, and each direction sends a probe at every whole second t from 0 to
3599. Forward, it's received 10 ms + c(t) + f(t) later, and backward 10 ms − c(t) later. The clock's error c(t) is 35 µs × t,
and the true queueing f(t) is 0. Each batch has the probes sent in one minute, with no overlap. The *standing queue* q(t) is 0
before 300, 0.5 ms × (t − 300) up to 330, 15 ms + 0.5 ms × (t mod 30) up to 3300, and 0 from then on.

**1. A series erases queues if one direction is probed much less often than the other.**
- Input: backward sends only every tenth second, and both run to t = 7199. f(t) is 0 until 3600, grows by 50 µs a second to
  30 ms at 4200, and stays there.
- Right: each forward delay is f(t). Backward is idle throughout, and the queue follows a quiet hour, so rule 17 keeps it
  "however the series is cut into batches". README.md lets the directions differ in length. Two-minute batches get it right.
- Got: forward delays are over 1 ms short from 3780 on, and the standing 30 ms comes back as 0.
- Also: forward sends ten times a second and backward once, f = q, and batches are 10 s. Forward delays from 320 s to 3300 s
  are up to 30 ms short, and 99 false route changes are listed. One-minute batches get it right. A gradual queue is also lost
  in 10 s batches if it's the idle direction that sends ten times as often.

**2. An idle path shows lasting false queueing if a clock slews while the other direction's probes are lost.**
- Input: from 500 to 700, c(t) also falls by 0.5 ms a second, which is NTP's 500 ppm. Forward probes 480 to 659 are lost.
- Right: every delay is about 0, since nothing queues (rule 5). README.md lets such a slew show as queueing and a step, or
  until a queue empties. Here both directions are quiet for the 48 minutes after it.
- Got: forward lists a clock jump of −80 ms at 660, and backward lists nothing, against rule 14. Backward delays climb from
  503 on, and stay at 80 ms to the last probe. Of 42 such placings and signs of the slew and the outage, 3 did this.

**3. A reset that comes while the idle direction's probes are lost is reported as queueing, long after they return.**
- Input: f = q. c(t) is 128 ms greater from 730 on. Backward probes 700 to 999 are lost.
- Right: once backward probes return and show the step, forward delays are f(t), and the forward step is listed (rules 11
  and 14). README.md lets such a step be out only by the least queueing, which is 15 ms. If the outage lasts to 899, or to
  1499, the delays are right as soon as it ends.
- Got: backward lists a clock jump of −128 ms in the batch of 960 to 1019. But every forward delay from 730 to 3299 is 128 ms
  too high, and the forward jump is listed at 3300. With a reset of 5 s, they're all 5 s too high.

**4. Resets that come while the busy direction's probes are lost leave its floor wrong, though the idle one shows them.**
In each of these f = q, and backward is idle and loses nothing. So the forward delays should be f(t), and forward should
list the clock's whole step (rules 14 and 17).
- Forward probes 700 to 1499 are lost, and c(t) steps up by 50 ms at 900 and by 70 ms at 1200. Forward lists only a route
  change of +50 ms. All of its delays from 1500 on are 70 ms too high, even after the queue has gone.
- The same, but both steps are down. Forward lists no step at all, and its delays from 1500 to 3299 are 15 ms short.
- Forward probes 700 to 899 are lost, and c(t) steps down by 128 ms at 730. Forward is right from 900 to 1019. Its delays are
  then 15 ms short up to 3299, and a false route change of −15 ms is listed at 3300.

**5. A step is listed twice, with a false opposite one, if an overlap doesn't fit and is shorter than `MaxRoundTrip`.**
- Input: both directions send every millisecond for 20 s, and c(t) is 128 ms greater from 9.8 s on. The batches are probes 0
  to 9999, and 9500 to 19999. That overlap is too long for repeats, and too short to start afresh.
- Right: the series carries on, so the reset is listed once each way (rule 18), as it is with an overlap of 300. No clock
  ever stepped back.
- Got: the first batch lists the reset. The second lists a clock reset of −128 ms at 9500, and the real one again at 9800.
- Also: at ten probes a second, with the reset at 59.5 s, give 0 to 599 with forward 598 lost, and then 590 to 1199 with it
  arrived. Forward lists clock jumps of −128 ms and +128 ms, after the first batch's reset.

### For the owner to decide

These follow the tickets or README.md, or aren't ruled out, but could hurt a user.

- **One late probe in an overlap costs the series its floor.** With f = q, give 0 to 599 with forward 598 lost, and then 590 to
  659 with it arrived. The series starts afresh, and the standing 15 ms comes back as 0. Overlaps are there to pick up late probes.
- **Fast probing can't overlap by "a few seconds".** At 1 kHz, a 2 s overlap is over 384 probes, so every batch starts afresh.
  A standing queue is lost, and a step in the overlap is listed by both batches.
- **One direction's silence restarts both.** If idle backward probes are lost for 3601 s, a standing forward queue of 30 ms
  comes back as 0 from then on, though forward never stopped. After 3599 s it's kept.
- **Another path's history is accepted.** Given one whose forward floor was 40 ms lower, a queued batch came back `Continued`,
  with 40 ms of false queueing and no error.
- **A change of rate in an outage is called a clock reset.** With probes 700 to 2499 lost both ways, and the drift going from
  35 to 37 ppm at 700, a series lists a reset of 3.6 ms. The delays are right, and `Correct` lists no step.
- **A slew under a one-way queue often spoils the delays for long.** With a slew of 100 ms in 200 s, over 500 of the 4000 delays
  were out by over 6 ms in half of 259 runs of `Correct`, and in 1 in 6 as a series.
- **A queue that's reached at once and holds steady is erased.** 20 ms for ten minutes comes back as 0, with two route changes.
