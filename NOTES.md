# Notes

## Rules that must always hold

1. A part that appears in several places counts as one part.
2. A rare failure is never rounded into an impossible one.
3. Every reported combination really stops the station, and no longer does if any one of its faults
   is removed. Any parts that are down have failed throughout, and are in no combination.
4. No combination is left out in favor of a larger one, and the report says how many it leaves out.
5. Each node's probability lies between those of its two branches.
6. Upgrades that help equally share a rank, and one that helps more is never ranked below one that
   helps less. The owner accepts two limits:
   - Upgrades tie if they agree as far as their right digits go, which is about ten digits at most,
     and such a tie can join others in a run. So upgrades that really differ can share a rank.
   - A change `cancels out` if what it gains and loses agree to about ten digits. It then ranks with
     `none`, so a smaller gain or loss can be on the wrong side of it.
7. An upgrade leaves a part unchanged if its figures come to the same thing to about 15 digits, in any
   units and by either failure model. Even then, a plain chance is used as written unless it matches
   the part's old probability to twelve digits.
8. A tree that is malformed or too large is refused, and never given a partial or approximate answer.
9. No plan is better than the last one shown, and none shown is over budget or holds alternatives.
10. A plan's figures are those of one upgrade that makes all its changes.
11. No plan that's shown has a loop of gates that the top event would depend on once every part is
    back. No other loop rules a plan out.
12. The probabilities of the station, its upgrades and its plans are what they'd be if each name
    that's down were a part with a chance of 1 in every design.

## Other rules

Reading a file:
- A line may end in LF, CR LF or CR.
- A number is 0 or from about 2.2e-308 to 1.8e308. One that's smaller is refused, and not read as 0.
  Computed probabilities have no such floor.
- A test interval is above 0. A rate or a chance may be 0, and combinations with such a part are
  still listed, with a probability of 0.
- A cost or a budget may have leading zeros, which aren't printed.
- A gate can't list an input twice, and no two upgrades can have the same title.
- An upgrade can't be empty or name another top event. It may leave present definitions unused.

Refusals:
- They come in this order: a mistake in the tree, which includes a cost that `--budget` lacks, the
  first `--down` that isn't a part, too many plans, and then a diagram that's too large.
- A file with several mistakes gets one reported, with its line and column. It needn't be the earliest.
- A loop that an upgrade makes is reported with the upgrade's title. It's listed from the upgrade's
  first definition that's on it, and the line and column are those of that name.
- The file is checked as it's written, whatever is down. So a mistake in an upgrade's definition of a
  name that's down is still refused.
- The limit of 10,000 parts counts all those that the upgrades add, whatever is down.
- If any one diagram is too large, even an upgrade's or that of a plan that wouldn't be shown,
  nothing is reported.

Figures:
- Only a part with a chance of 1 is certain to fail. One that's expected to fail over a billion times,
  between tests or on its demands, is taken to fail a billion times. It then works with a probability
  of about 1e-434294482.
- A change has fewer right digits if a part's figures only change past their 11th digit, if a gain and
  a loss nearly cancel, or if it only matters while a part works that's all but certain to fail. A
  chance is read to about 16 decimal places, so that includes any chance within 1e-12 of 1.
- Probabilities are printed to four digits, and one that's halfway is rounded up.
- A gain's share of the present risk is shown as `<0.1%` or `>99.9%` if it's beyond those figures. One
  that agrees with either to about ten digits counts as that figure.

Combinations:
- If combinations tie at the end of a shortened list, any of them may be the ones shown.
- If the parts that are down stop the station by themselves, the report says so even with `-n 0`.

Plans:
- A part and a gate are never alike. An upgrade that only restates a present definition is still an
  alternative to one that changes it.
- Where a plan's upgrades write one definition in different ways, the file's first is used.
- Two plans tie if the change from one to the other is `none` or `cancels out`. A plan that beats the
  best one so far never loses a tie to one that doesn't, and is shown even if it `cancels out` against
  another cheaper plan.
