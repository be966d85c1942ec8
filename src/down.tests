// How --down changes each part of a report, and which names it refuses. These tests run the real
// main.
import server/scenarios { CommandResult }
import ./helpers { refusal, run_tool }

fn not_a_part(name: Str) -> CommandResult {
  refusal(2, "--down: \"{name}\" isn't a part of the present station")
}

const three_pumps = """
  top stop
  gate stop = any of pumps, switchboard, signal
  gate pumps = all of pump_a, pump_b, pump_c
  gate signal = all of float, sonar
  part pump_a = rate 3e-5/h, tested every 30d
  part pump_b = chance 0.02
  part pump_c = chance 0.03
  part switchboard = chance 2e-4
  part float = chance 0.01
  part sonar = chance 4e-3

  """

test "a part that's down isn't one of the faults" with scenarios {
  expected = """
    Down for repair: pump_a
    Probability that pumping stops: 8.398e-4 (about 1 in 1,191)

    Smallest combinations of faults that stop it (all 3):
    Faults  Probability  Parts
         1  2.000e-4     switchboard
         2  6.000e-4     pump_b, pump_c
         2  4.000e-5     float, sonar

    """
  expect run_tool("--down pump_a", three_pumps) == CommandResult { stdout: expected }
}

test "the names that are down are sorted, and each is given once" with scenarios {
  expected = """
    Down for repair: pump_a, pump_b, sonar
    Probability that pumping stops: 3.989e-2 (about 1 in 25)

    Smallest combinations of faults that stop it (2 of 3):
    Faults  Probability  Parts
         1  3.000e-2     pump_c
         1  1.000e-2     float

    """
  expect run_tool("--down sonar --down pump_b --down sonar --down pump_a -n 2", three_pumps)
    == CommandResult { stdout: expected }
}

test "an upgrade to a part that's down changes nothing, even as a gate" with scenarios {
  upgrades = """
    upgrade "Test pump A weekly" \{ part pump_a = rate 3e-5/h, tested every 1w }
    upgrade "A fourth pump" \{
      gate pumps = all of pump_a, pump_b, pump_c, pump_d
      part pump_d = chance 0.05
    }
    upgrade "Twin motors on pump A" \{
      gate pump_a = all of motor_1, motor_2
      part motor_1 = chance 0.01
      part motor_2 = chance 0.01
    }
    upgrade "A better switchboard" \{ part switchboard = chance 5e-5 }
    """
  expected = """
    Down for repair: pump_a
    Probability that pumping stops: 8.398e-4 (about 1 in 1,191)

    Smallest combinations of faults that stop it (all 3):
    Faults  Probability  Parts
         1  2.000e-4     switchboard
         2  6.000e-4     pump_b, pump_c
         2  4.000e-5     float, sonar

    Upgrades, each on its own, with the most helpful first:
    Rank  Probability  Change             Upgrade
       1  2.700e-4     -5.699e-4 (67.9%)  A fourth pump
       2  6.899e-4     -1.499e-4 (17.8%)  A better switchboard
       3  8.398e-4     none               Test pump A weekly
       3  8.398e-4     none               Twin motors on pump A

    """
  expect run_tool("--down pump_a", three_pumps + upgrades) == CommandResult { stdout: expected }
}

test "the parts that are down can stop it by themselves" with scenarios {
  upgrades = """
    upgrade "A better switchboard" \{ part switchboard = chance 5e-5 }
    upgrade "A fourth pump" \{
      gate pumps = all of pump_a, pump_b, pump_c, pump_d
      part pump_d = chance 0.05
    }
    """
  expected = """
    Down for repair: pump_a, pump_b, pump_c
    Probability that pumping stops: 1.000e0

    The parts that are down stop it by themselves.

    Upgrades, each on its own, with the most helpful first:
    Rank  Probability  Change             Upgrade
       1  5.023e-2     -9.498e-1 (95.0%)  A fourth pump
       2  1.000e0      none               A better switchboard

    """
  expect run_tool("--down pump_a --down pump_b --down pump_c", three_pumps + upgrades)
    == CommandResult { stdout: expected }
}

test "plans are judged with the same parts down" with scenarios {
  upgrades = """
    upgrade "Overhaul B" costs 1000 \{ part pump_b = chance 0.005 }
    upgrade "A better switchboard" costs 3000 \{ part switchboard = chance 5e-5 }
    upgrade "A fourth pump" costs 9000 \{
      gate pumps = all of pump_a, pump_b, pump_c, pump_d
      part pump_d = chance 0.05
    }
    """
  expected = """
    Down for repair: pump_b
    Probability that pumping stops: 8.809e-4 (about 1 in 1,135)

    Smallest combinations of faults that stop it (all 3):
    Faults  Probability  Parts
         1  2.000e-4     switchboard
         2  6.411e-4     pump_a, pump_c
         2  4.000e-5     float, sonar

    Upgrades, each on its own, with the most helpful first:
    Rank  Probability  Change             Upgrade
       1  2.720e-4     -6.089e-4 (69.1%)  A fourth pump
       2  7.310e-4     -1.499e-4 (17.0%)  A better switchboard
       3  8.809e-4     none               Overhaul B

    Plans within a budget of 12000, each better than any that costs less:
     Cost  Probability  Change             Upgrades
     3000  7.310e-4     -1.499e-4 (17.0%)  A better switchboard
     9000  2.720e-4     -6.089e-4 (69.1%)  A fourth pump
    12000  1.220e-4     -7.588e-4 (86.1%)  A better switchboard + A fourth pump

    """
  expect run_tool("--down pump_b --budget 12000", three_pumps + upgrades)
    == CommandResult { stdout: expected }
}

test "a gate can't be down" with scenarios {
  expect run_tool("--down signal", three_pumps) == not_a_part("signal")
}

test "a part that only an upgrade adds can't be down" with scenarios {
  upgrades = """
    upgrade "A fourth pump" \{
      gate pumps = all of pump_a, pump_b, pump_c, pump_d
      part pump_d = chance 0.05
    }
    """
  expect run_tool("--down pump_a --down pump_d", three_pumps + upgrades) == not_a_part("pump_d")
}

test "a mistake in the tree comes before a wrong name" with scenarios {
  expect run_tool("--down nothing", three_pumps.replace("part sonar = chance 4e-3\n", ""))
    == refusal(1, "-:4:29: sonar isn't defined")
}

test "a missing cost comes before a wrong name, and that comes before any limit" with scenarios {
  expect run_tool("--down x --budget 1", three_pumps + `upgrade "A" { part sonar = chance 0 }`)
    == refusal(1, "-:11:9: A has no cost, which --budget needs")

  var input: Text = three_pumps
  for n in 0..17 {
    input.add("upgrade \"{n}\" costs 0 \{ part sonar = chance 0 }\n")
  }

  expect run_tool("--down sonar --budget 1", input).exit_code == 3
  expect run_tool("--down x --budget 1 --max-size 1", input) == not_a_part("x")
}

test "an upgrade's mistake is refused, even in a name that's down" with scenarios {
  expect run_tool("--down sonar", three_pumps + `upgrade "A" { gate sonar = any of probe }`)
    == refusal(1, "-:11:35: probe isn't defined")
  expect run_tool("--down sonar", three_pumps + `upgrade "A" { gate sonar = any of signal }`)
    == refusal(1, `-:11:20: sonar depends on itself in the upgrade "A": sonar -> signal -> sonar`)
}

test "a part is down whatever its figures, even as the top event and with no list" with scenarios {
  figures = each("chance 0", "chance 1", "rate 0/h, tested every 1d")
  expected = """
    Down for repair: a
    Probability that pumping stops: 1.000e0

    The parts that are down stop it by themselves.

    """
  expect run_tool("--down a -n {each(0, 1, 20)}", "top a part a = {figures}")
    == CommandResult { stdout: expected }
}

test "a part with a chance of 1 is still a fault unless it's down" with scenarios {
  expected = """
    Down for repair: a
    Probability that pumping stops: 1.000e0

    Smallest combinations of faults that stop it (all 1):
    Faults  Probability  Parts
         1  1.000e0      b

    """
  expect run_tool(
    "--down a",
    "top stop gate stop = all of a, b part a = chance 1 part b = chance 1",
  ) == CommandResult { stdout: expected }
}

test "names are in ASCII order, and one that starts with a dash is joined on" with scenarios {
  names = ["b", "_a", "p10", "p9", "Z", "-x"]
  input = "top stop gate stop = all of {names.join(", ")}"
    + names.map(name => " part {name} = chance 0.5").join("")
  expect run_tool(names.map(name => "--down={name}").join(" "), input).stdout.lines()[0]
    == "Down for repair: -x, Z, _a, b, p10, p9"
}

test "a wrong name is taken whole, and its control characters aren't printed" with scenarios {
  expect run_tool("--down pump_a,pump_b", three_pumps) == not_a_part("pump_a,pump_b")
  expect run_tool("--down=", three_pumps) == not_a_part("")

  result = run_tool("--down \u{1b}[2J", three_pumps)
  expect result.exit_code == 2 and result.stdout == "" and not result.stderr.contains("\u{1b}")
}

test "upgrades that differ only in a name that's down are still alternatives" with scenarios {
  upgrades = """
    upgrade "A" costs 1 \{ part pump_a = chance 0.01  part pump_b = chance 0 }
    upgrade "B" costs 1 \{ part pump_a = chance 0.02  part switchboard = chance 0 }
    """
  expected = """
    Cost  Probability  Change             Upgrades
       1  2.400e-4     -5.999e-4 (71.4%)  A

    Alternatives, which no plan combines:
    A / B (both define pump_a)

    """
  expect run_tool("--down pump_a --budget 2", three_pumps + upgrades).stdout.cut_text("less:\n").1
    == expected
}

test "a name with a dash can be down, and still makes its upgrades alternatives" with scenarios {
  input = """
    top stop
    gate stop = any of pumps, board
    gate pumps = all of -a, b
    part -a = chance 0.05
    part b = chance 0.02
    part board = chance 0.01
    upgrade "Pumps" costs 1 \{ part -a = chance 0.01  part b = chance 0.005 }
    upgrade "Board" costs 1 \{ part -a = chance 0.02  part board = chance 0 }
    """
  expected = """
    Down for repair: -a
    Probability that pumping stops: 2.980e-2 (about 1 in 34)

    Smallest combinations of faults that stop it (all 2):
    Faults  Probability  Parts
         1  2.000e-2     b
         1  1.000e-2     board

    Upgrades, each on its own, with the most helpful first:
    Rank  Probability  Change             Upgrade
       1  1.495e-2     -1.485e-2 (49.8%)  Pumps
       2  2.000e-2     -9.800e-3 (32.9%)  Board

    Plans within a budget of 2, each better than any that costs less:
    Cost  Probability  Change             Upgrades
       1  1.495e-2     -1.485e-2 (49.8%)  Pumps

    Alternatives, which no plan combines:
    Pumps / Board (both define -a)

    """
  expect run_tool("--down=-a --budget 2", input) == CommandResult { stdout: expected }
}

test "a name that's down doesn't break a plan's loop of gates" with scenarios {
  input = """
    top stop
    gate stop = any of feed, x, y
    gate feed = all of left, right, spare
    part left = chance 0.1  part right = chance 0.1  part spare = chance 0.1
    part x = chance 0.2  part y = chance 0.2
    upgrade "Left" costs 1 \{ gate left = all of right  part x = chance 0 }
    upgrade "Right" costs 1 \{ gate right = all of left  part y = chance 0 }
    """
  expect run_tool("--budget 2 --down left", input).stdout
    .ends_with("Upgrades\n   1  2.080e-1     -1.584e-1 (43.2%)  Left\n")
  expect run_tool("--budget 2 --down spare", input).stdout.ends_with("%)  Left\n")
}

test "a plan that couldn't be built once the part is back isn't shown" with scenarios {
  input = """
    top s
    gate s = all of left, right, w
    part left = chance 0.1
    part right = chance 0.1
    part w = chance 0.5
    upgrade "A" costs 1 \{ gate left = any of right  part w = chance 0.1 }
    upgrade "B" costs 1 \{ gate right = all of left, y  part y = chance 0.01 }
    """
  expected = """
    Down for repair: left
    Probability that pumping stops: 5.000e-2 (about 1 in 20)

    Smallest combinations of faults that stop it (all 1):
    Faults  Probability  Parts
         2  5.000e-2     right, w

    Upgrades, each on its own, with the most helpful first:
    Rank  Probability  Change             Upgrade
       1  5.000e-3     -4.500e-2 (90.0%)  B
       2  1.000e-2     -4.000e-2 (80.0%)  A

    Plans within a budget of 2, each better than any that costs less:
    Cost  Probability  Change             Upgrades
       1  5.000e-3     -4.500e-2 (90.0%)  B

    """
  expect run_tool("--budget 2 --down left", input) == CommandResult { stdout: expected }
}
