# Reviews

## 2027-01-06, after `--down`

I found one bug, a small one. No probability, combination or choice of plan came out wrong.

What I tried, on the built program:
- 10,000 random stations with up to 11 parts, 7 upgrades and 3 parts down, against a new exact
  model of the probabilities, combinations, ranks and plans. All agreed.
- Wrong and odd `--down` names, keywords as names, decimal commas, extreme numbers, titles with
  control characters, a file cut at every byte, the same file twice, links, a full disk, and a report
  piped back in.
- 10,000 parts in several shapes, a chain of 500,000 gates, a list of 499,500 combinations, 1,000
  alternatives, and 65,535 plans on 205 parts. The last was the slowest, at 21 seconds.
- A search of two million three-pump stations for equal upgrades that rounding might tell apart.

### Bug: equal upgrades can get different ranks

    top stop
    gate stop  = any of pumps, switchboard, signal
    gate pumps = 2 of a, b, c
    part switchboard = chance 5e-4
    part signal      = chance 4e-5
    part a = rate 4.5e-4/h, tested every 3mo
    part b = rate 4.5e-4/h, tested every 3mo
    part c = rate 4.5e-4/h, tested every 3mo
    upgrade "Test a" { part a = rate 4.5e-4/h, tested every 1w }
    upgrade "Test b" { part b = rate 4.5e-4/h, tested every 1w }
    upgrade "Test c" { part c = rate 4.5e-4/h, tested every 1w }

The pumps are interchangeable, so the three effects are exactly equal. NOTES.md says that upgrades
whose effects agree to about ten digits share a rank and stay in the file's order, so all three should
have rank 1, in the order a, b, c. With no options, the program printed:

    Rank  Probability  Change             Upgrade
       1  4.272e-1     -2.590e-1 (37.7%)  Test b
       1  4.272e-1     -2.590e-1 (37.7%)  Test c
       3  4.272e-1     -2.590e-1 (37.7%)  Test a

It's rare. The search found only this station, and the same one with its two chances swapped.

### For the owner to decide

The spec, README.md or NOTES.md allows each of these, but they could hurt a user.

1. **Should a small station be refused because of how its upgrades are arranged?** Take `any of` 20
   pumps, `p0` to `p19`. Upgrade A replaces each with `gate p0 = any of m0`, and upgrade B with
   `gate p0 = all of m0, s0`, and so on. With B first in the file, the report is instant. With A first,
   it exits 3, and the advice to "list related inputs next to each other" doesn't help, as they already
   are. Plans meet this too: on 19 one-pump lines, an upgrade that twins each pump and one that gives
   each line a standby are refused under `--budget`, though one upgrade with both changes is instant.
2. **Should a plan be shown that can't be built once the part is back?** This is the open question in
   NOTES.md. With `--down left --budget 2`, the station below ends its plans with `A + B`, at 98.0%, and
   nothing warns that `left` and `right` would then depend on each other.

       top s  gate s = all of left, right, w
       part left = chance 0.1  part right = chance 0.1  part w = chance 0.5
       upgrade "A" costs 1 { gate left = any of right  part w = chance 0.1 }
       upgrade "B" costs 1 { gate right = all of left, y  part y = chance 0.01 }

3. **Should the report say that a part which is down has been swapped out?** Take `all of a, b`, each
   with a chance of 0.01, and `--down a`. An overhaul of `a` to 0.001 shows `none`. Replacing it with a
   worse part under a new name, `a2` at 0.02, ranks first at 98.0%. Both follow the ticket.
4. **`cancels out` can hide the better upgrade.** Take `any of bus, rare`, at 1e-3 and 1e-13. An upgrade
   that swaps `bus` for a new part just like it and removes `rare` shows `cancels out`. It loses the
   ranking and the plan to one that only trims `rare` by a tenth. README.md warns of this.
