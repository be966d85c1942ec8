// What the report says, and how it writes its figures. These tests run the real main.
import server/scenarios { CommandResult }
import ./helpers { run_tool, two_trains }

fn first_line(text: Str) -> Text { run_tool("", text).stdout.lines()[0] }

test "a shared switchboard counts once" with scenarios {
  expected = """
    Probability that pumping stops: 2.980e-2 (about 1 in 34)

    Smallest combinations of faults that stop it (all 2):
    Faults  Probability  Parts
         1  1.000e-2     board
         2  2.000e-2     pump_a, pump_b

    """
  expect run_tool("", two_trains) == CommandResult { stdout: expected }
}

test "a shortened list says how many combinations there are" with scenarios {
  expect run_tool("-n 1", two_trains).stdout
    .ends_with("(1 of 2):\nFaults  Probability  Parts\n     1  1.000e-2     board\n")
  expect run_tool("--combinations 0", two_trains).stdout.ends_with("(0 of 2):\n")
}

test "certain, impossible and very rare failures" with scenarios {
  expect first_line("top a part a = chance 1") == "Probability that pumping stops: 1.000e0"
  expect first_line("top a part a = rate 0/h, tested every 1y")
    == "Probability that pumping stops: 0"
  expect first_line("top a part a = rate 1e-20/h, tested every 1d")
    == "Probability that pumping stops: 2.400e-19"
  expect first_line(
    "top a gate a = all of b, c part b = chance 1e-300 part c = chance 1e-300, 7 demands"
  ) == "Probability that pumping stops: 7.000e-600"
}

test "a combination and an upgrade keep their figures far below an F64's range" with scenarios {
  input = """
    top stop
    gate stop = all of seal, relay
    part seal = chance 1e-300
    part relay = chance 1e-300, 7 demands
    upgrade "Fewer starts" \{ part relay = chance 1e-300, 2 demands }
    """
  expected = """
    Probability that pumping stops: 7.000e-600

    Smallest combinations of faults that stop it (all 1):
    Faults  Probability  Parts
         2  7.000e-600   relay, seal

    Upgrades, each on its own, with the most helpful first:
    Rank  Probability  Change               Upgrade
       1  2.000e-600   -5.000e-600 (71.4%)  Fewer starts

    """
  expect run_tool("", input) == CommandResult { stdout: expected }
}

test "a station isn't shown as safer than its only combination" with scenarios {
  expected = """
    Probability that pumping stops: 1.235e-3 (about 1 in 810)

    Smallest combinations of faults that stop it (all 1):
    Faults  Probability  Parts
         1  1.235e-3     a

    """
  expect run_tool("", "top a part a = chance 0.0012345").stdout == expected
}

test "a part that can't fail is still listed, in a file whose lines end in CR" with scenarios {
  input = """
    top stop
    gate stop = any of pipe, screen  # either is enough
    part screen = chance 0.0012345
    part pipe = rate 0/h, tested every 1y

    """
  expected = """
    Probability that pumping stops: 1.235e-3 (about 1 in 810)

    Smallest combinations of faults that stop it (all 2):
    Faults  Probability  Parts
         1  1.235e-3     screen
         1  0            pipe

    """
  expect run_tool("", input.replace("\n", "\r")) == CommandResult { stdout: expected }
}

test "exactly 99.9% isn't shown as more, for an upgrade or a plan" with scenarios {
  input = """
    top mains
    part mains = chance 0.05
    upgrade "Trim" costs 1 \{ part mains = chance 0.04996 }
    upgrade "Generator" costs 2 \{ gate mains = all of grid, generator  part grid = chance 0.05  part generator = chance 1e-3 }
    upgrade "Second feed" costs 3 \{ part mains = chance 5e-5 }
    upgrade "Buried feed" costs 4 \{ part mains = chance 3e-5 }
    """
  expected = """
    Probability that pumping stops: 5.000e-2 (about 1 in 20)

    Smallest combinations of faults that stop it (all 1):
    Faults  Probability  Parts
         1  5.000e-2     mains

    Upgrades, each on its own, with the most helpful first:
    Rank  Probability  Change              Upgrade
       1  3.000e-5     -4.997e-2 (>99.9%)  Buried feed
       2  5.000e-5     -4.995e-2 (99.9%)   Generator
       2  5.000e-5     -4.995e-2 (99.9%)   Second feed
       4  4.996e-2     -4.000e-5 (<0.1%)   Trim

    Plans within a budget of 4, each better than any that costs less:
    Cost  Probability  Change              Upgrades
       1  4.996e-2     -4.000e-5 (<0.1%)   Trim
       2  5.000e-5     -4.995e-2 (99.9%)   Generator
       4  3.000e-5     -4.997e-2 (>99.9%)  Buried feed

    Alternatives, which no plan combines:
    Trim / Generator (both define mains)
    Trim / Second feed (both define mains)
    Trim / Buried feed (both define mains)
    Generator / Second feed (both define mains)
    Generator / Buried feed (both define mains)
    Second feed / Buried feed (both define mains)

    """
  expect run_tool("--budget 4", input) == CommandResult { stdout: expected }
}

test "exactly 0.1% isn't shown as less, for an upgrade or a plan" with scenarios {
  input = """
    top a
    part a = chance 0.02
    upgrade "U" costs 1 \{ part a = chance 0.01998 }
    """
  expected = """
    Probability that pumping stops: 2.000e-2 (about 1 in 50)

    Smallest combinations of faults that stop it (all 1):
    Faults  Probability  Parts
         1  2.000e-2     a

    Upgrades, each on its own, with the most helpful first:
    Rank  Probability  Change            Upgrade
       1  1.998e-2     -2.000e-5 (0.1%)  U

    Plans within a budget of 1, each better than any that costs less:
    Cost  Probability  Change            Upgrades
       1  1.998e-2     -2.000e-5 (0.1%)  U

    """
  expect run_tool("--budget 1", input) == CommandResult { stdout: expected }
}

// Each change is exactly 43.75% of the risk, but its product is taken in another order.
test "equal changes show the same percentage, even halfway between two" with scenarios {
  var input = "top stop gate stop = all of a, b, c"
  for name in ["a", "b", "c"] {
    input.add(" part {name} = chance 0.1 upgrade \"{name}\" \{ part {name} = chance 0.05625 }")
  }

  expect run_tool("", input).stdout.count("-4.375e-4 (43.8%)") == 3
}
