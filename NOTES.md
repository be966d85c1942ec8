# Notes

## Open questions about the spec

- **At what moment is the station judged?** The spec doesn't say. The program takes the worst one:
  every part is at the end of its test interval, so it has failed with probability
  1 − exp(−rate × interval). That is exact when the tests fall due together, and an upper bound at
  any other time. Tools that average over the interval give about half as much for each part, but
  multiplying those averages understates the risk of parts that are tested on the same day. The
  choice can change the ranking, since averaging halves a part with a rate and not one with a chance.
- **Does "help most" allow for cost?** The spec names no costs, so upgrades are ranked only by how
  far each, on its own, lowers the probability that the station stops.
- **Where should an upgrade that's too close to call be ranked?** If what it gains and what it loses
  agree to about ten digits, the program says `cancels out` and ranks it with no change. That is the
  one known exception to rule 6. Say that a pump with a chance of 1e-2 is redefined as any of a motor
  at 1e-2 and a new fault at 1e-12. That `cancels out`, and ranks above an upgrade that adds only
  1e-15. The report could give a bound, such as ±2e-12, and leave the upgrade unranked. Ranking it
  rightly would take exact arithmetic on the figures as they're written.

## Rules that must always hold

1. A part that appears in several places counts as one part.
2. A rare failure is never rounded into an impossible one.
3. Every reported combination really stops the station, and no longer does if any one of its faults
   is removed.
4. No combination is left out in favor of a larger one, and the report says how many it leaves out.
5. Each node's probability lies between those of its two branches.
6. An upgrade that helps more is never ranked below one that helps less.
7. A tree that is malformed or too large is refused, and never given a partial or approximate answer.

## Other rules

- A number in a file is 0 or from about 2.2e-308 to 1.8e308. One that's smaller is refused, and not
  read as 0. Computed probabilities have no such floor.
- Probabilities are printed to four digits, and one that's halfway is rounded up.
- A test interval is above 0. A rate or a chance may be 0, and combinations with such a part are
  still listed, with a probability of 0.
- Only a part with a chance of 1 is certain to fail. A chance is read to about 16 decimal places, so
  one within 1e-12 of 1 leaves fewer right digits for a change that only matters while it works.
- A part that's expected to fail over a billion times, between tests or on its demands, is taken to
  fail a billion times. It then works with a probability of about 1e-434294482.
- An upgrade leaves a part unchanged if its figures come to the same thing to about 15 digits, which
  is as closely as they're read. So writing it in other units, or by the other failure model, is no
  change. A change past the 11th digit is reported with fewer right digits.
- A gate can't list an input twice, and no two upgrades can have the same title.
- An upgrade can't be empty or name another top event. It may leave present definitions unused.
- Upgrades whose effects agree to about ten digits share a rank, and stay in the file's order.
- An upgrade's change is `none` if it never alters whether the station stops, and `cancels out` if
  what it gains and loses agree to about ten digits. The two rank equally, below any gain.
- If combinations tie at the end of a shortened list, any of them may be the ones shown.
- The limit of 10,000 parts counts those that the upgrades add, all together.
- If any one diagram is too large, even an upgrade's, nothing is reported.
- A line may end in LF, CR LF or CR.
- Only the first mistake in a file is reported, with its line and column.
