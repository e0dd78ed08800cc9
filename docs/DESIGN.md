# Design

This page is for someone who will change the library. [README.md](../README.md) explains the words that a user needs, and
[NOTES.md](../NOTES.md) has the rules that a change must keep.

## Where things are

| Path | What's there |
|-|-|
| undrift.stet | The exports, and what's claimed of them. src/rules.stet defines the claims' terms |
| src/ | What both calls use. Start at src/batch.stet, which judges a batch by itself |
| src/series/ | What only `CorrectNext` uses. Start at src/series/series.stet. Nothing in src/ itself imports it |
| go/ | The Go package, its tests and the demo |
| tests/ | Tests of the whole library on simulated hosts. A module's own tests are beside it |
| tests/support/ | What those tests share: simulated hosts, exact timings, random draws, the driver for a series, and stored histories |
| test/ and slow/ | The scripts that run the Go tests |
| saved/ and proofs/ | What `stet accept` and `stet prove` have recorded |

The code has a few words of its own. A *point* is a probe that arrived. A direction's *layout* is its division into *pieces*,
each of which becomes a segment. A *half* is one direction's part of a clock's step. In a series, a *track* is one direction as
it's followed through a batch, and its *footing* is what's known of it at some point.

## How a batch is judged

1. The best line beneath some delays is an edge of their lower convex hull (src/line.stet).
2. A window is steady if its delays keep returning to that line. Steady windows that share a line
   make a plateau, which reaches across congestion (src/plateau.stet). A coarse clock gets more room
   (src/ticks.stet).
3. A clock takes from one direction what it adds to the other, so it leaves the round trip level.
   Where that's level and the floor bends, the clock is being slewed, and is followed from corner to
   corner (src/timeline.stet, src/quiet.stet, src/slews.stet).
4. A plateau is a queue, and not a floor, if the round trip grows gradually along it or on the way to
   it (src/queues.stet).
5. No probe can have queued for longer than a round trip that it's part of. A jump far above that is
   a clock's, and a line that leaves many probes above it is fitted again (src/ceilings.stet).
6. The probes between plateaus are shared out, which places each step (src/piece.stet), and each
   piece becomes a segment (src/segment.stet).
7. A step that's too large for a route is a clock's (src/routes.stet), so the other direction is given
   the opposite step (src/clocks.stet, src/cuts.stet). One that congestion hides both ways is found by
   the impossible round trips across it (src/unseen.stet).
8. Steps that mirror each other at the same moment are clock resets (src/resets.stet), when both are
   measured by one clock (src/gaps.stet). A half that's hidden is looked for where the other direction
   shows it (src/ends.stet, src/spanned.stet), and is listed at that moment (src/moments.stet), unless
   its own delays rule that out (src/jumps.stet).
9. If just one direction is idle (src/sections.stet), and shows all that the clocks did (src/guides.stet), it gives the
   drift for both, and they're laid out again (src/idle.stet).
   The busy one then has a segment only at a clock's step (src/halves.stet), or at a sudden step to a level
   that holds (src/busy.stet). If the clocks' rate wanders, the idle floor is traced through its bends
   (src/wander.stet), and the busy one bends with it (src/bends.stet).
10. A clock's step at which neither direction's delays jump, or move as in a slew, is only queueing, and is listed as a
    drift change (src/gradual.stet). In a series, that's done last, to the steps that were taken
    (src/series/unlisting.stet).

## How a series is judged

In a series, all of that is done to the history's probes and the batch's together (history.stet), and its floors and steps
are only proposals (proposals.stet). The files in this section are in src/series.

11. Both carried floors are followed through the proposed segments (carry.stet, track.stet), from one clock's step or end of an
    outage to the next (events.stet). A direction that shows its floor leads, and the other mirrors it (views.stet, lead.stet,
    floors.stet).
12. At a clock's step, both move by what the clearer direction shows (crossings.stet, sights.stet).
13. Any other step is measured from the carried floor (lone.stet), and is taken (steps.stet) even if its other half may come
    later (matches.stet). A jump in a queue is remembered, in case the queue empties to that height (rises.stet).
14. When a direction returns from an outage, the two floors must make the round trip that they did before it (outages.stet).
15. A floor that's been out of reach for an hour is raised to the next level that holds (lapse.stet).
16. The floors that were followed become the batch's segments (course.stet), and the next history (handover.stet).
17. Any repeats are left out of all that, and get the floors that the history kept for them (repeats.stet).
