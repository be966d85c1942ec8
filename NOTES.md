# Notes

## Open questions about the spec

- **At what moment is the station judged?** The spec doesn't say. The program takes the worst one:
  every part is at the end of its test interval, so it has failed with probability
  1 − exp(−rate × interval). That is exact when the tests fall due together, and an upper bound at
  any other time. Tools that average over the interval give about half as much for each part, but
  multiplying those averages understates the risk of parts that are tested on the same day.
- **Does "help most" allow for cost?** The spec names no costs, so upgrades are ranked only by how
  far each, on its own, lowers the probability that the station stops.

## Rules that must always hold

1. A part that appears in several places counts as one part.
2. A rare failure is never rounded into an impossible one.
3. Every reported combination really stops the station, and no longer does if any one of its faults
   is removed.
4. No combination is left out in favor of a larger one, and the report says how many it leaves out.
5. Each node's probability lies between those of its two branches.
6. An upgrade that helps more is never ranked below one that helps less.
7. A tree that is malformed or too large is refused, and never given a partial or approximate answer.
