# Notes

## Open questions
SPEC.md is a brief, so these were decided here. The owner may want them otherwise.
- **How is a lost probe marked?** By a receive time of the lowest 64-bit integer, since 0 and -1 are
  possible clock readings.
- **Which arrays are rewritten?** The receive times. The send times are only read.
- **How closely must two shifts match?** Within a tolerance that the caller sets. They also have to
  happen at the same time, which SPEC.md doesn't ask.
- **Is a long, perfectly steady queue a route change?** The timings can't tell them apart, so it's
  reported as one.

## Rules that must always hold
1. A corrected delay is a whole number of nanoseconds, and is never negative.
2. A lost probe stays marked as lost, and no other probe becomes lost.
3. A step is called a clock reset only when both directions shift by matching amounts in opposite
   senses.
4. A call that fails, by overflow or otherwise, leaves every array unchanged.
5. Queueing isn't erased or invented: a corrected delay is exactly the probe's height above the line
   of its segment, and that line touches the segment's lowest probe.
6. Every probe that arrived is in exactly one of the listed segments.
