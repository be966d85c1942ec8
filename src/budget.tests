// Which plans --budget shows, and what it refuses. These tests run the real main.
import server/scenarios { CommandResult }
import ./helpers { refusal, run_tool, two_trains, two_trains_upgrades }

test "the best plan needn't hold the best upgrade" with scenarios {
  input = """
    top flooding
    gate flooding   = any of no_pumps, no_supply, screen
    gate no_pumps   = all of pump_1, pump_2
    gate no_supply  = all of mains, no_standby
    gate no_standby = any of generator, changeover
    part pump_1     = rate 3e-5/h, tested every 30d
    part pump_2     = rate 3e-5/h, tested every 30d
    part mains      = chance 0.05
    part generator  = rate 4e-5/h, tested every 1mo
    part changeover = chance 2e-3
    part screen     = chance 6e-4
    upgrade "Second generator" costs 40000 \{
      gate no_standby  = any of generators, changeover
      gate generators  = all of generator, generator_2
      part generator_2 = rate 4e-5/h, tested every 1mo
    }
    upgrade "Weekly tests" costs 2000 \{ part generator = rate 4e-5/h, tested every 1w }
    upgrade "Raked screen" costs 12000 \{ part screen = chance 6e-5 }
    upgrade "Third pump" costs 30000 \{
      gate no_pumps = all of pump_1, pump_2, pump_3
      part pump_3   = rate 3e-5/h, tested every 30d
    }
    """
  expected = """
    Probability that pumping stops: 2.591e-3 (about 1 in 386)
    
    Smallest combinations of faults that stop it (all 4):
    Faults  Probability  Parts
         1  6.000e-4     screen
         2  1.439e-3     generator, mains
         2  4.566e-4     pump_1, pump_2
         2  1.000e-4     changeover, mains
    
    Upgrades, each on its own, with the most helpful first:
    Rank  Probability  Change             Upgrade
       1  1.198e-3     -1.393e-3 (53.8%)  Second generator
       2  1.490e-3     -1.101e-3 (42.5%)  Weekly tests
       3  2.052e-3     -5.389e-4 (20.8%)  Raked screen
       4  2.145e-3     -4.459e-4 (17.2%)  Third pump
    
    Plans within a budget of 54000, each better than any that costs less:
     Cost  Probability  Change             Upgrades
     2000  1.490e-3     -1.101e-3 (42.5%)  Weekly tests
    14000  9.506e-4     -1.640e-3 (63.3%)  Weekly tests + Raked screen
    44000  5.039e-4     -2.087e-3 (80.5%)  Weekly tests + Raked screen + Third pump

    """
  expect run_tool("--budget 54000", input) == CommandResult { stdout: expected }
}

test "upgrades that are useless alone can make a plan" with scenarios {
  input = """
    top stop
    gate stop       = any of no_supply, pump
    gate no_supply  = all of mains, no_standby
    gate no_standby = any of generator, changeover
    part mains      = chance 0.1
    part generator  = chance 1
    part changeover = chance 1
    part pump       = chance 0.02
    upgrade "New pump" costs 7 \{ part pump = chance 0.003 }
    upgrade "Repair the generator" costs 6 \{ part generator = chance 0.03 }
    upgrade "Fit a changeover" costs 4 \{ part changeover = chance 0.01 }
    """
  expected = """
    Probability that pumping stops: 1.180e-1
    
    Smallest combinations of faults that stop it (0 of 3):
    
    Upgrades, each on its own, with the most helpful first:
    Rank  Probability  Change             Upgrade
       1  1.027e-1     -1.530e-2 (13.0%)  New pump
       2  1.180e-1     none               Repair the generator
       2  1.180e-1     none               Fit a changeover
    
    Plans within a budget of 16, each better than any that costs less:
    Cost  Probability  Change             Upgrades
       7  1.027e-1     -1.530e-2 (13.0%)  New pump
      10  2.389e-2     -9.411e-2 (79.8%)  Repair the generator + Fit a changeover

    """
  expect run_tool("-n 0 --budget 16", input) == CommandResult { stdout: expected }
}

test "a plan shares a new part, and holds no alternatives" with scenarios {
  input = """
    top stop
    gate stop    = all of train_a, train_b
    gate train_a = any of pump_a, board
    gate train_b = any of pump_b, board
    part pump_a  = chance 0.01
    part pump_b  = chance 0.03
    part board   = chance 0.004
    upgrade "Second feed to A" costs 300 \{
      gate train_a = any of pump_a, boards
      gate boards  = all of board, board_2
      part board_2 = rate 0.001/d, tested every 1w
    }
    upgrade "Second feed to B" costs 300 \{
      gate train_b = any of pump_b, boards
      gate boards  = 2 of board_2, board
      part board_2 = rate 0.001/d, tested every 7d
    }
    upgrade "Overhaul B" costs 100 \{ part pump_b = chance 0.02 }
    upgrade "Replace B" costs 200 \{ part pump_b = chance 0.005 }
    upgrade "Bypass for A" costs 9000 \{
      gate train_a = all of pump_a, bypass
      part bypass  = chance 0.1
      part board_2 = chance 0.5
      gate pump_a  = any of motor_a, board_2
      part motor_a = chance 0.01
    }
    """
  expected = """
    Probability that pumping stops: 4.299e-3 (about 1 in 233)
    
    Smallest combinations of faults that stop it (0 of 2):
    
    Upgrades, each on its own, with the most helpful first:
    Rank  Probability  Change             Upgrade
       1  3.664e-4     -3.932e-3 (91.5%)  Second feed to A
       2  4.459e-4     -3.853e-3 (89.6%)  Second feed to B
       3  1.711e-3     -2.588e-3 (60.2%)  Bypass for A
       4  4.050e-3     -2.490e-4 (5.8%)   Replace B
       5  4.199e-3     -9.960e-5 (2.3%)   Overhaul B
    
    Plans within a budget of 1000, each better than any that costs less:
    Cost  Probability  Change             Upgrades
     100  4.199e-3     -9.960e-5 (2.3%)   Overhaul B
     200  4.050e-3     -2.490e-4 (5.8%)   Replace B
     300  3.664e-4     -3.932e-3 (91.5%)  Second feed to A
     400  2.668e-4     -4.032e-3 (93.8%)  Second feed to A + Overhaul B
     500  9.756e-5     -4.201e-3 (97.7%)  Second feed to B + Replace B
     800  7.790e-5     -4.221e-3 (98.2%)  Second feed to A + Second feed to B + Replace B
    
    Alternatives, which no plan combines:
    Second feed to A / Bypass for A (both define board_2)
    Second feed to B / Bypass for A (both define board_2)
    Overhaul B / Replace B (both define pump_b)

    """
  expect run_tool("-n 0 --budget 1000", input) == CommandResult { stdout: expected }
}

test "ties go to fewer and earlier upgrades, and the smallest gain counts" with scenarios {
  input = """
    top stop
    gate stop = any of a, b, rare
    part a    = chance 0.01
    part b    = chance 0.01
    part rare = chance 1e-30
    upgrade "Both" costs 10 \{ part a = chance 0.002 part b = chance 0.002 }
    upgrade "B" costs 5 \{ part b = chance 0.002 }
    upgrade "A" costs 5 \{ part a = chance 0.002 }
    upgrade "Paint" costs 0 \{ gate stop = any of rare, b, a }
    upgrade "Rare" costs 7 \{ part rare = chance 1e-31 }
    """
  expected = """
    Probability that pumping stops: 1.990e-2 (about 1 in 50)
    
    Smallest combinations of faults that stop it (0 of 3):
    
    Upgrades, each on its own, with the most helpful first:
    Rank  Probability  Change              Upgrade
       1  3.996e-3     -1.590e-2 (79.9%)   Both
       2  1.198e-2     -7.920e-3 (39.8%)   B
       2  1.198e-2     -7.920e-3 (39.8%)   A
       4  1.990e-2     -8.821e-31 (<0.1%)  Rare
       5  1.990e-2     none                Paint
    
    Plans within a budget of 1000000000000, each better than any that costs less:
    Cost  Probability  Change             Upgrades
       5  1.198e-2     -7.920e-3 (39.8%)  B
      10  3.996e-3     -1.590e-2 (79.9%)  Both
      17  3.996e-3     -1.590e-2 (79.9%)  Both + Rare

    """
  expect run_tool("-n 0 --budget 1000000000000", input) == CommandResult { stdout: expected }
}

test "a plan with a loop is passed over" with scenarios {
  input = """
    top stop
    gate stop  = any of left, right
    part left  = chance 0.03
    part right = chance 0.02
    upgrade "Right backs left" costs 1 \{
      gate left   = all of left_1, right
      part left_1 = chance 0.03
    }
    upgrade "Left backs right" costs 2 \{
      gate right   = all of right_1, left
      part right_1 = chance 0.02
    }
    upgrade "New station" costs 4 \{
      gate stop  = all of new_1, new_2
      part new_1 = chance 0.05
      part new_2 = chance 0.07
    }
    """
  expected = """
    Probability that pumping stops: 4.940e-2 (about 1 in 20)
    
    Smallest combinations of faults that stop it (0 of 2):
    
    Upgrades, each on its own, with the most helpful first:
    Rank  Probability  Change             Upgrade
       1  3.500e-3     -4.590e-2 (92.9%)  New station
       2  2.000e-2     -2.940e-2 (59.5%)  Right backs left
       3  3.000e-2     -1.940e-2 (39.3%)  Left backs right
    
    Plans within a budget of 7, each better than any that costs less:
    Cost  Probability  Change             Upgrades
       1  2.000e-2     -2.940e-2 (59.5%)  Right backs left
       4  3.500e-3     -4.590e-2 (92.9%)  New station

    """
  expect run_tool("-n 0 --budget 7", input) == CommandResult { stdout: expected }
}

test "no plan may help" with scenarios {
  input = """
    top pump
    part pump = chance 0.02
    upgrade "New pump" costs 501 \{ part pump = chance 0.003 }
    upgrade "Skip the service" costs 0 \{ part pump = chance 0.05 }
    """
  expected = """
    Probability that pumping stops: 2.000e-2 (about 1 in 50)
    
    Smallest combinations of faults that stop it (all 1):
    Faults  Probability  Parts
         1  2.000e-2     pump
    
    Upgrades, each on its own, with the most helpful first:
    Rank  Probability  Change             Upgrade
       1  3.000e-3     -1.700e-2 (85.0%)  New pump
       2  5.000e-2     +3.000e-2 (worse)  Skip the service
    
    No plan within a budget of 500 lowers the probability.
    
    Alternatives, which no plan combines:
    New pump / Skip the service (both define pump)

    """
  expect run_tool("--budget 500", input) == CommandResult { stdout: expected }
}

test "with a budget, an upgrade without a cost is a mistake" with scenarios {
  input = """
    top pump
    part pump = chance 0.02
    upgrade "New pump" costs 400 \{ part pump = chance 0.003 }
    upgrade "Overhaul" \{ part pump = chance 0.01 }
    """
  expect run_tool("--budget 500", input)
    == refusal(1, "-:4:9: Overhaul has no cost, which --budget needs")
}

test "too many plans are refused" with scenarios {
  names = List.filled_by(30, n => "p{n + 1}")
  var input = "top stop gate stop = any of {names.join(", ")}"
  for name in names {
    input.add(" part {name} = chance 0.01")
    input.add(" upgrade \"{name}\" costs 1 \{ part {name} = chance 0.001 }")
  }

  expect run_tool("--budget 5", input)
    == refusal(3, "there are more than 100,000 plans: lower --budget, or propose fewer upgrades")
}

test "a budget is plain digits, up to a trillion" with scenarios {
  text = each("", "-1", "+1", "1.0", "1e3", "1_000", "1,000", "0x10", "1000000000001")
  result = run_tool("--budget={text}", "top a part a = chance 1")
  expect result.exit_code == 2 and result.stdout == "" and result.stderr.contains("plain digits")
}

// Returns each shown plan's cost and upgrades.
fn rows_shown(budget: Int, input: Str) -> List<Text> {
  report = run_tool("--budget {budget}", input).stdout
  section = report.cut_text("costs less:\n").1 else return []
  section.cut_text("\n\n").0.lines()[1..].map(row => {
    "{row.words().first() else ""} {row.cut_text("%)").1?.trim() else ""}"
  })
}

const twins = """
  top stop
  gate stop = any of a, b, rare
  part a = chance 0.01
  part b = chance 0.01
  part rare = chance 1e-30
  upgrade "Rare" costs 1 \{ part rare = chance 1e-31 }
  upgrade "A" costs 5 \{ part a = chance 0.002 }

  """

// Rare + A cancels out against B. At a cost of 5, B is a cheaper plan, and at 6 it would win a tie.
test "no plan is better than the last one shown, even where others cancel out" with scenarios {
  input = twins + "upgrade \"B\" costs {each(5, 6)} \{ part b = chance 0.002 }"
  expect rows_shown(6, input) == ["1 Rare", "5 A", "6 Rare + A"]
}

test "restating a part doesn't make a plan better, or hide a tiny gain" with scenarios {
  (was, restated) = each(
    ("chance 0.07, 2 demands", "chance 0.1351"),
    ("chance 0.1351", "chance 0.07, 2 demands"),
    ("rate 3e-5/h, tested every 30d", "rate 0.2628/y, tested every 30d"),
    ("rate 0.2628/y, tested every 30d", "rate 3e-5/h, tested every 30d"),
  )

  input = twins.replace("b = chance 0.01", "b = {was}")
    + "upgrade \"Same\" costs {each(0, 2)} \{ part b = {restated} }"
  expect rows_shown(9, input) == ["1 Rare", "5 A", "6 Rare + A"]
}

// Left and Right make a loop, which the bypass cuts off from the top event.
test "a plan is shown even if it leaves a loop unused" with scenarios {
  input = """
    top stop
    gate stop = any of feed, x, y
    gate feed = all of left, right
    part left = chance 0.1  part right = chance 0.1  part x = chance 0.1  part y = chance 0.1
    upgrade "Left" costs 1 \{ gate left = all of right  part x = chance 0 }
    upgrade "Right" costs 1 \{ gate right = all of left  part y = chance 0 }
    upgrade "Bypass" costs 5 \{ part feed = chance 0.001 }
    """
  expect rows_shown(7, input) == ["1 Left", "6 Left + Bypass", "7 Left + Right + Bypass"]
}

test "a plan with an unused loop has the figures of what's left" with scenarios {
  input = """
    top stop
    gate stop = any of feed, x, y
    gate feed = all of left, right
    part left = chance 0.1
    part right = chance 0.1
    part x = chance 0.2
    part y = chance 0.1
    upgrade "Left" costs 1 \{ gate left = all of right  part x = chance 0 }
    upgrade "Right" costs 1 \{ gate right = all of left  part y = chance 0 }
    upgrade "Bypass" costs 5 \{ part feed = chance 0.001 }
    """
  expected = """
    Probability that pumping stops: 2.872e-1

    Smallest combinations of faults that stop it (0 of 3):

    Upgrades, each on its own, with the most helpful first:
    Rank  Probability  Change             Upgrade
       1  1.900e-1     -9.720e-2 (33.8%)  Left
       2  2.800e-1     -7.200e-3 (2.5%)   Right
       3  2.807e-1     -6.480e-3 (2.3%)   Bypass

    Plans within a budget of 7, each better than any that costs less:
    Cost  Probability  Change             Upgrades
       1  1.900e-1     -9.720e-2 (33.8%)  Left
       6  1.009e-1     -1.863e-1 (64.9%)  Left + Bypass
       7  1.000e-3     -2.862e-1 (99.7%)  Left + Right + Bypass

    """
  expect run_tool("-n 0 --budget 7", input) == CommandResult { stdout: expected }
}

test "a plan's oversized diagram is refused, even if the plan does harm" with scenarios {
  var input = "top stop gate stop = any of a, b part a = chance 0 part b = chance 0"
  for name in ["a", "b"] {
    parts = List.filled_by(20, n => "{name}{n}")
    input.add(" upgrade \"{name}\" costs 1 \{ gate {name} = 10 of {parts.join(", ")}")
    input.add(parts.map(it => " part {it} = chance 0.1").join("") + " }")
  }

  expect run_tool("--max-size 280 --budget 1", input).exit_code == 0
  expect run_tool("--max-size 280 --budget 2", input) == refusal(
    3,
    "a diagram needs more than 280 entries: raise --max-size, or list related inputs next to each other",
  )
}

test "a station without upgrades has no plan" with scenarios {
  expect run_tool("--budget 007", "top a part a = chance 1").stdout
    .ends_with("  a\n\nNo plan within a budget of 7 lowers the probability.\n")
}

test "a title's control characters never reach the report" with scenarios {
  input = twins + "upgrade \"\u{1b}[2J\" costs 2 \{ part a = chance 0.005 }"
  report = run_tool("--budget 3", input).stdout
  expect report.ends_with("A / \u{fffd}[2J (both define a)\n") and not report.contains("\u{1b}")
}

// test/watched_lines.sh times this station with every plan affordable.
test "an alarm that watches sixteen lines is planned for" with scenarios {
  numbers = List.filled_by(16, at => at + 1)
  var input: Text = """
    top stop
    gate stop = any of unnoticed, too_few
    gate unnoticed = all of tripped, alarm, operator
    gate tripped = any of {numbers.map(n => "pump{n}").join(", ")}
    gate too_few = 5 of {numbers.map(n => "line{n}").join(", ")}
    part alarm = chance 1e-3
    part operator = chance 0.1

    """
  for n in numbers {
    input.add("gate line{n} = any of pump{n}, valve{n}, starter{n}\n")
    input.add("part pump{n} = chance {n}e-3\n")
    input.add("part valve{n} = chance 1e-3\npart starter{n} = chance 1e-3\n")
    input.add("upgrade \"Overhaul {n}\" costs 1 \{ part pump{n} = chance 1e-4 }\n")
  }

  expected = """
    Probability that pumping stops: 1.322e-5 (about 1 in 75,625)

    Smallest combinations of faults that stop it (0 of 1061440):

    Upgrades, each on its own, with the most helpful first:
    Rank  Probability  Change             Upgrade
       1  1.164e-5     -1.588e-6 (12.0%)  Overhaul 16
       2  1.173e-5     -1.490e-6 (11.3%)  Overhaul 15
       3  1.183e-5     -1.393e-6 (10.5%)  Overhaul 14
       4  1.193e-5     -1.295e-6 (9.8%)   Overhaul 13
       5  1.203e-5     -1.197e-6 (9.1%)   Overhaul 12
       6  1.212e-5     -1.099e-6 (8.3%)   Overhaul 11
       7  1.222e-5     -1.000e-6 (7.6%)   Overhaul 10
       8  1.232e-5     -9.016e-7 (6.8%)   Overhaul 9
       9  1.242e-5     -8.023e-7 (6.1%)   Overhaul 8
      10  1.252e-5     -7.026e-7 (5.3%)   Overhaul 7
      11  1.262e-5     -6.025e-7 (4.6%)   Overhaul 6
      12  1.272e-5     -5.018e-7 (3.8%)   Overhaul 5
      13  1.282e-5     -4.006e-7 (3.0%)   Overhaul 4
      14  1.292e-5     -2.989e-7 (2.3%)   Overhaul 3
      15  1.303e-5     -1.965e-7 (1.5%)   Overhaul 2
      16  1.313e-5     -9.341e-8 (0.7%)   Overhaul 1

    Plans within a budget of 5, each better than any that costs less:
    Cost  Probability  Change             Upgrades
       1  1.164e-5     -1.588e-6 (12.0%)  Overhaul 16
       2  1.019e-5     -3.038e-6 (23.0%)  Overhaul 15 + Overhaul 16
       3  8.852e-6     -4.371e-6 (33.1%)  Overhaul 14 + Overhaul 15 + Overhaul 16
       4  7.621e-6     -5.602e-6 (42.4%)  Overhaul 13 + Overhaul 14 + Overhaul 15 + Overhaul 16
       5  6.485e-6     -6.738e-6 (51.0%)  Overhaul 12 + Overhaul 13 + Overhaul 14 + Overhaul 15 + Overhaul 16

    """
  expect run_tool("-n 0 --budget 5", input) == CommandResult { stdout: expected }
}

test "without a budget, costs change nothing" with scenarios {
  priced =
    two_trains_upgrades.replace(`board" {`, `board" costs 900 {`).replace(`A" {`, `A" costs 0 {`)
  expect priced.count("costs") == 4
  expect run_tool("", two_trains + priced) == run_tool("", two_trains + two_trains_upgrades)
}
