# Reviews

## 2027-01-06, after `--down`

I found one bug, a small one. No probability, combination or choice of plan came out wrong.

What I tried, on the built program:
- 10,000 random stations with up to 11 parts, 7 upgrades and 3 parts down, against a new exact
  model of the probabilities, combinations, ranks and plans. All agreed.
- Wrong and odd `--down` names, keywords as names, decimal commas, extreme numbers, titles with
  control characters, a file cut at every byte, the same file twice, links, a full disk, and a report
  piped back in.
- 10,000 parts in several shapes, a chain of 500,000 gates, a list of 499,500 combinations, 1,000
  alternatives, and 65,535 plans on 205 parts. The last was the slowest, at 21 seconds.
- A search of two million three-pump stations for equal upgrades that rounding might tell apart.

### Bug: equal upgrades can get different ranks

    top stop
    gate stop  = any of pumps, switchboard, signal
    gate pumps = 2 of a, b, c
    part switchboard = chance 5e-4
    part signal      = chance 4e-5
    part a = rate 4.5e-4/h, tested every 3mo
    part b = rate 4.5e-4/h, tested every 3mo
    part c = rate 4.5e-4/h, tested every 3mo
    upgrade "Test a" { part a = rate 4.5e-4/h, tested every 1w }
    upgrade "Test b" { part b = rate 4.5e-4/h, tested every 1w }
    upgrade "Test c" { part c = rate 4.5e-4/h, tested every 1w }

The pumps are interchangeable, so the three effects are exactly equal. NOTES.md says that upgrades
whose effects agree to about ten digits share a rank and stay in the file's order, so all three should
have rank 1, in the order a, b, c. With no options, the program printed:

    Rank  Probability  Change             Upgrade
       1  4.272e-1     -2.590e-1 (37.7%)  Test b
       1  4.272e-1     -2.590e-1 (37.7%)  Test c
       3  4.272e-1     -2.590e-1 (37.7%)  Test a

It's rare. The search found only this station, and the same one with its two chances swapped.

### For the owner to decide

The spec, README.md or NOTES.md allows each of these, but they could hurt a user.

1. **Should a small station be refused because of how its upgrades are arranged?** Take `any of` 20
   pumps, `p0` to `p19`. Upgrade A replaces each with `gate p0 = any of m0`, and upgrade B with
   `gate p0 = all of m0, s0`, and so on. With B first in the file, the report is instant. With A first,
   it exits 3, and the advice to "list related inputs next to each other" doesn't help, as they already
   are. Plans meet this too: on 19 one-pump lines, an upgrade that twins each pump and one that gives
   each line a standby are refused under `--budget`, though one upgrade with both changes is instant.
2. **Should a plan be shown that can't be built once the part is back?** This is the open question in
   NOTES.md. With `--down left --budget 2`, the station below ends its plans with `A + B`, at 98.0%, and
   nothing warns that `left` and `right` would then depend on each other.

       top s  gate s = all of left, right, w
       part left = chance 0.1  part right = chance 0.1  part w = chance 0.5
       upgrade "A" costs 1 { gate left = any of right  part w = chance 0.1 }
       upgrade "B" costs 1 { gate right = all of left, y  part y = chance 0.01 }

3. **Should the report say that a part which is down has been swapped out?** Take `all of a, b`, each
   with a chance of 0.01, and `--down a`. An overhaul of `a` to 0.001 shows `none`. Replacing it with a
   worse part under a new name, `a2` at 0.02, ranks first at 98.0%. Both follow the ticket.
4. **`cancels out` can hide the better upgrade.** Take `any of bus, rare`, at 1e-3 and 1e-13. An upgrade
   that swaps `bus` for a new part just like it and removes `rare` shows `cancels out`. It loses the
   ranking and the plan to one that only trims `rare` by a tenth. README.md warns of this.

## 2027-01-06, a second look

I found four new bugs: one of speed, and three small ones. The bug above is still open, and can also
put a better upgrade below a worse one. No probability, combination or choice of plan came out wrong.

What I tried, on the built program, where the last review didn't:
- 1,733 random stations of 15 to 80 parts, with shuffled statements, shortened lists, plans and parts
  down, against a new 400-digit model. All agreed. Another 667 were too large for the model.
- The C library missing, its process killed or paused during a run, 40 runs at once, one core, an
  empty environment and closed streams. Each gave the usual answer, or an error and no report.
- Sixteen upgrades on stations of up to 50 parts with shared buses, mains, wells and alarms.
- Percentages at their edges, files with several mistakes, titles that look like notation, and
  figures written as `5%`, `1/1000` or `1y 6mo`, which are refused.

### Bug: sixteen upgrades on a 50-part station can take minutes

This script writes the station, in which an alarm watches the pumps of sixteen lines:

    echo "top stop  gate stop = any of unnoticed, too_few
      gate unnoticed = all of tripped, alarm, operator
      gate tripped = any of $(seq -s, -f pump%.0f 16)
      gate too_few = 4 of $(seq -s, -f line%.0f 16)
      part alarm = chance 1e-3  part operator = chance 0.1"
    for i in $(seq 16); do echo "gate line$i = any of pump$i, valve$i, starter$i
      part pump$i = chance ${i}e-3  part valve$i = chance 1e-3  part starter$i = chance 1e-3
      upgrade \"Overhaul $i\" costs 1 { part pump$i = chance 1e-4 }"
    done

The ticket for plans (066da0c) says "Sixteen upgrades on a 50-part station should take under a
minute", and README.md says that they usually take 10 to 20 seconds. With `--budget 16`, this took
136 seconds on an idle machine. With `5 of`, I stopped it after seven minutes. If the first gate is
written `any of too_few, unnoticed`, the same report takes 5 seconds, and `5 of` takes 6. Nothing
tells the user that the order is what's slow.

### More on the open bug: a better upgrade can rank below worse ones

In the three-pump station of the last review, add `seal` to the inputs of `stop`, with
`part seal = chance 1e-20`, and add `part seal = chance 0` to "Test a". That upgrade now helps
slightly more than the other two, so by rule 6 of NOTES.md it can't rank below them. It still got
rank 3, and they got rank 1. So the bug breaks a rule that must always hold, though by a tiny amount.

### Bug: a loop that an upgrade makes is blamed on the present station

Add this to examples/riverside.tree, as line 35:

    upgrade "Cross-feed" { gate pump_c = any of no_trains }

NOTES.md says that a mistake is reported with its line and column, so the message should point into
that upgrade. It points to line 5, in the present station, which has no loop, and it doesn't say that
an upgrade is at fault, or which:

    5:6: no_trains depends on itself: no_trains -> train_c -> pump_c -> no_trains

### Bug: exactly 99.9% can be shown as `>99.9%`, and exactly 0.1% as `<0.1%`

    top a  part a = chance 0.05  upgrade "U" { part a = chance 5e-5 }
    top a  part a = chance 0.02  upgrade "U" { part a = chance 0.01998 }

These two stations should show `99.9%` and `0.1%`. They showed `-4.995e-2 (>99.9%)` and
`-2.000e-5 (<0.1%)`, and both bounds are false. Ordinary figures do it: a standby generator with a
chance of 1e-3 showed `>99.9%` beside mains at 0.05, and `99.9%` beside mains at 0.02.

### Bug: the mistake that's reported isn't always the file's first

    top s
    gate s = any of a, typo
    part a = chance 0.1
    part a = chance 0.1

NOTES.md says that "the first mistake in a file is reported", which is `2:20: typo isn't defined`.
The program printed `4:6: a is defined twice`. It does little harm, and the note may just say too much.

### For the owner to decide

1. **Should upgrades share a rank when the report shows that one leaves less risk?** Take one part at
   1e-3, an upgrade A to 1e-15, and then B to 0. Both get rank 1, with A on top, while at equal costs
   the plans choose B. NOTES.md allows it, as their changes agree to ten digits.
2. **Should a title be allowed to contain ` + `?** With upgrades "Pump", "Valve" and a dearer package,
   "Pump + Valve", two rows of the plans both read `Pump + Valve`, and mean different purchases.
