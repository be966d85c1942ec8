import server/scenarios { CommandResult }
import ./helpers { run_tool, two_trains, two_trains_upgrades }

fn outcome(effect: Effect, probability: F64 = 0.5, error: F64 = 0.0) -> Outcome {
  Outcome.new("", wide.of(probability), Comparison { effect, error: wide.of(error) })
}

fn gain(amount: F64, leaving: F64, error: F64 = 0.0) -> Outcome {
  outcome(:lowers(wide.of(amount)), leaving, error)
}

// Returns each row's rank, and its upgrade's position in the file.
fn rows(outcomes: [Outcome]) -> List<(Int, Int)> {
  rank(outcomes).map(row => (row.rank, Int(row.position)))
}

test "gains come first from the largest, and losses last from the smallest" {
  outcomes = [
    outcome(:raises(wide.of(0.2)), 0.7),
    outcome(:cancels_out, 0.5 + 1e-10),
    gain(1e-300, 0.5),
    outcome(:raises(wide.of(0.1)), 0.6),
    gain(0.3, 0.2),
    outcome(:no_change),
    gain(0.3, 0.2),
  ]

  expect rows(outcomes) == [(1, 4), (1, 6), (3, 2), (4, 1), (4, 5), (6, 3), (7, 0)]
}

test "upgrades tie if both their changes and what they leave agree to about ten digits" (n: u16) {
  (share, is_tie) = each((0.0, true), (1e-15, true), (5e-11, true), (5e-10, false), (0.1, false))
  small = (F64(n) + 1.0) * 1e-25
  more = small * (1.0 + share)
  worse_first = each(
    [gain(small, 0.5), gain(more, 0.5)],
    [gain(0.5, more), gain(0.5, small)],
    [outcome(:raises(wide.of(more))), outcome(:raises(wide.of(small)))],
  )

  expect rows(worse_first) == if is_tie { [(1, 0), (1, 1)] } else { [(1, 1), (2, 0)] }
}

test "leaving no risk beats leaving any" {
  expect rows([gain(0.5, 1e-300), gain(0.5, 0.0), gain(0.5, 0.0)]) == [(1, 1), (1, 2), (3, 0)]
}

test "a run of ties shares a rank, in the file's order" {
  outcomes = [0.0, 3.0, 1.5, 9.0].map(step => gain(1e-20 * (1.0 + step * 1e-10), 0.5))
  expect rows(outcomes) == [(1, 3), (2, 0), (2, 1), (2, 2)]
}

test "two that may be equal tie, even if another comes between them" {
  rough = gain(1e-12, 0.5, error: 1e-18)
  outcomes = [gain(0.9999995e-12, 0.5), gain(0.9999998e-12, 0.5), rough, gain(0.99e-12, 0.5)]
  expect rows(outcomes) == [(1, 0), (1, 1), (1, 2), (4, 3)]
}

// The remaining tests run the real main.

// By hand, a second board gives (1 − 0.9 × 0.99) × (1 − 0.8 × 0.99) = 0.022672.
test "upgrades are ranked, and equal ones share a rank" with scenarios {
  expected = """

    Upgrades, each on its own, with the most helpful first:
    Rank  Probability  Change              Upgrade
       1  2.980e-6     -2.980e-2 (>99.9%)  Gravity bypass
       2  1.990e-2     -9.900e-3 (33.2%)   Better pump A
       2  1.990e-2     -9.900e-3 (33.2%)   Better pump B
       4  2.267e-2     -7.128e-3 (23.9%)   Second board
       5  2.979e-2     -9.800e-6 (<0.1%)   Oil the board
       6  2.980e-2     none                Repaint
       6  2.980e-2     cancels out         Swap the pumps
       8  3.960e-2     +9.800e-3 (worse)   Cheaper board

    """
  expect run_tool("", two_trains + two_trains_upgrades)
    == CommandResult { stdout: run_tool("", two_trains).stdout + expected }
}

test "a change that cancels out ranks with none, between the gains and the losses" with scenarios {
  input = """
    top stop
    gate stop = all of duty, standby
    part duty = chance 0.19
    part standby = chance 0.3
    upgrade "Skip the service" \{ part duty = chance 0.4 }
    upgrade "Swap the pumps" \{ part duty = chance 0.3  part standby = chance 0.19 }
    upgrade "Count each start" \{ part duty = chance 0.1, 2 demands }
    upgrade "New standby" \{ part standby = chance 0.1 }
    """
  expected = """
    Probability that pumping stops: 5.700e-2 (about 1 in 18)

    Smallest combinations of faults that stop it (all 1):
    Faults  Probability  Parts
         2  5.700e-2     duty, standby

    Upgrades, each on its own, with the most helpful first:
    Rank  Probability  Change             Upgrade
       1  1.900e-2     -3.800e-2 (66.7%)  New standby
       2  5.700e-2     cancels out        Swap the pumps
       2  5.700e-2     none               Count each start
       4  1.200e-1     +6.300e-2 (worse)  Skip the service

    """
  expect run_tool("", input) == CommandResult { stdout: expected }
}

test "the same test on three identical pumps has one rank" with scenarios {
  input = """
    top stop
    gate stop  = any of pumps, switchboard, signal
    gate pumps = 2 of a, b, c
    part switchboard = chance 5e-4
    part signal      = chance 4e-5
    part a = rate 4.5e-4/h, tested every 3mo
    part b = rate 4.5e-4/h, tested every 3mo
    part c = rate 4.5e-4/h, tested every 3mo
    upgrade "Test a" \{ part a = rate 4.5e-4/h, tested every 1w }
    upgrade "Test b" \{ part b = rate 4.5e-4/h, tested every 1w }
    upgrade "Test c" \{ part c = rate 4.5e-4/h, tested every 1w }
    """
  expected = """
    Probability that pumping stops: 6.862e-1

    Smallest combinations of faults that stop it (all 5):
    Faults  Probability  Parts
         1  5.000e-4     switchboard
         1  4.000e-5     signal
         2  3.928e-1     a, b
         2  3.928e-1     a, c
         2  3.928e-1     b, c

    Upgrades, each on its own, with the most helpful first:
    Rank  Probability  Change             Upgrade
       1  4.272e-1     -2.590e-1 (37.7%)  Test a
       1  4.272e-1     -2.590e-1 (37.7%)  Test b
       1  4.272e-1     -2.590e-1 (37.7%)  Test c

    """
  expect run_tool("", input) == CommandResult { stdout: expected }
}

test "an upgrade that helps slightly more isn't ranked lower" with scenarios {
  input = """
    top stop
    gate stop  = any of pumps, switchboard, signal, seal
    gate pumps = 2 of a, b, c
    part switchboard = chance 5e-4
    part signal      = chance 4e-5
    part seal = chance 1e-20
    part a = rate 4.5e-4/h, tested every 3mo
    part b = rate 4.5e-4/h, tested every 3mo
    part c = rate 4.5e-4/h, tested every 3mo
    upgrade "Test a" \{ part seal = chance 0  part a = rate 4.5e-4/h, tested every 1w }
    upgrade "Test b" \{ part b = rate 4.5e-4/h, tested every 1w }
    upgrade "Test c" \{ part c = rate 4.5e-4/h, tested every 1w }
    """
  expected = """
    Probability that pumping stops: 6.862e-1

    Smallest combinations of faults that stop it (3 of 6):
    Faults  Probability  Parts
         1  5.000e-4     switchboard
         1  4.000e-5     signal
         1  1.000e-20    seal

    Upgrades, each on its own, with the most helpful first:
    Rank  Probability  Change             Upgrade
       1  4.272e-1     -2.590e-1 (37.7%)  Test a
       1  4.272e-1     -2.590e-1 (37.7%)  Test b
       1  4.272e-1     -2.590e-1 (37.7%)  Test c

    """
  expect run_tool("-n 3", input) == CommandResult { stdout: expected }
}

test "upgrades that leave different risks don't tie" with scenarios {
  input = """
    top stop
    gate stop = any of main, seal
    part main = chance 1e-3
    part seal = chance 1e-20
    upgrade "New seal" \{ part seal = chance 5e-21 }
    upgrade "No seal" \{ part seal = chance 0 }
    upgrade "Better main" \{ part main = chance 1e-15 }
    upgrade "Best main" \{ part main = chance 0 }
    upgrade "Both" \{ part main = chance 0  part seal = chance 0 }
    """
  expected = """
    Probability that pumping stops: 1.000e-3 (about 1 in 1,000)

    Smallest combinations of faults that stop it (all 2):
    Faults  Probability  Parts
         1  1.000e-3     main
         1  1.000e-20    seal

    Upgrades, each on its own, with the most helpful first:
    Rank  Probability  Change              Upgrade
       1  0            -1.000e-3 (>99.9%)  Both
       2  1.000e-20    -1.000e-3 (>99.9%)  Best main
       3  1.000e-15    -1.000e-3 (>99.9%)  Better main
       4  1.000e-3     -9.990e-21 (<0.1%)  No seal
       5  1.000e-3     -4.995e-21 (<0.1%)  New seal

    """
  expect run_tool("", input) == CommandResult { stdout: expected }
}

// 0.30000000000000004 is the next number after 0.3, so that change has no right digits.
test "a change in a chance's last digit doesn't blur an upgrade's other changes" with scenarios {
  input = """
    top stop
    gate stop = any of common, rare
    gate rare = all of a, b
    part common = chance 0.1  part a = chance 0.3  part b = chance 1e-30
    upgrade "Good" \{ part a = chance 0.30000000000000004  part b = chance 5.00001e-31 }
    upgrade "Better" \{ part b = chance 5e-31 }
    """
  expected = """
       1  1.000e-1     -1.350e-31 (<0.1%)  Better
       2  1.000e-1     -1.350e-31 (<0.1%)  Good

    """
  expect run_tool("", input).stdout.ends_with(expected)
}

// A and B each make the station ten times as likely to work, and C a little more than that.
test "equal upgrades tie even if their parts are all but certain to fail" with scenarios {
  input = """
    top stop
    gate stop = any of a, b
    part a = chance 0.9999998  part b = chance 0.9999999
    upgrade "A" \{ part a = chance 0.999998 }
    upgrade "B" \{ part b = chance 0.999999 }
    upgrade "C" \{ part b = chance 0.999998999999 }
    """
  expected = """
       1  1.000e0      -1.800e-13 (<0.1%)  C
       2  1.000e0      -1.800e-13 (<0.1%)  A
       2  1.000e0      -1.800e-13 (<0.1%)  B

    """
  expect run_tool("", input).stdout.ends_with(expected)
}

// All three of the pump's definitions expect 0.0216 failures between tests.
test "rounding isn't taken for an improvement, or ranked above a real one" with scenarios {
  input = """
    top stopped
    gate stopped = any of pump, seal
    part pump = rate 3e-5/h, tested every 30d
    part seal = chance 1e-20
    upgrade "Worse pump, more tests" \{ part pump = rate 3e-4/h, tested every 3d }
    upgrade "Same pump" \{ part pump = rate 0.2628/y, tested every 30d }
    upgrade "Better seal" \{ part seal = chance 1e-21 }
    """
  expected = """
    Rank  Probability  Change              Upgrade
       1  2.137e-2     -8.808e-21 (<0.1%)  Better seal
       2  2.137e-2     none                Worse pump, more tests
       2  2.137e-2     none                Same pump

    """
  expect run_tool("", input).stdout.ends_with(expected)
}

// 1 − 0.93² is exactly 0.1351.
test "a part that's rewritten with another failure model isn't taken to have changed"
    with scenarios {
  input = """
    top stopped
    gate stopped = any of pump, seal
    part pump = chance 0.07, 2 demands
    part seal = chance 1e-20
    upgrade "Same pump" \{ part pump = chance 0.1351 }
    upgrade "Better seal" \{ part seal = chance 1e-21 }
    """
  expected = """
    Rank  Probability  Change              Upgrade
       1  1.351e-1     -7.784e-21 (<0.1%)  Better seal
       2  1.351e-1     none                Same pump

    """
  expect run_tool("", input).stdout.split_text("first:\n").last() == expected
}

// The starter survives its demands with probability 0.99^8760 = 5.8e-39, and the better one with
// 0.995^8760 = 8.515e-20.
test "an upgrade to a part that's almost certain to fail has its true effect" with scenarios {
  input = """
    top stopped
    gate stopped = any of no_start, seal
    gate no_start = all of starter, standby
    part starter = chance 0.01, 8760 demands
    part standby = chance 1e-3
    part seal = chance 1e-25
    upgrade "Better seal" \{ part seal = chance 1e-26 }
    upgrade "Better starter" \{ part starter = chance 0.005, 8760 demands }
    upgrade "Soft starter" \{ part starter = rate 34/y, tested every 1y }
    """
  expected = """
    Rank  Probability  Change              Upgrade
       1  1.000e-3     -1.714e-18 (<0.1%)  Soft starter
       2  1.000e-3     -8.515e-23 (<0.1%)  Better starter
       3  1.000e-3     -8.991e-26 (<0.1%)  Better seal

    """
  expect run_tool("", input).stdout.split_text("first:\n").last() == expected
}
