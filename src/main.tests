// These tests run the real main on a simulated machine.
import tasks
import server/scenarios { CommandResult, run_command, start_command, write_file }
import ./helpers { refusal, two_trains }
import ./libm { Libm }

fn with_tool(scene: fn()) {
  scenarios.run(main, autostart: false, files: [("in", two_trains)], scene)
}

fn headline(text: Str) -> Text { run_command("-", input: text).stdout.lines()[0] }

test "a shared switchboard counts once" with scenarios {
  with_tool(() => {
    expected = """
      Probability that pumping stops: 2.980e-2 (about 1 in 34)

      Smallest combinations of faults that stop it (all 2):
      Faults  Probability  Parts
           1  1.000e-2     board
           2  2.000e-2     pump_a, pump_b

      """
    expect run_command("in") == CommandResult { stdout: expected }
  })
}

test "a shortened list says how many combinations there are" with scenarios {
  with_tool(() => {
    expect run_command("in -n 1").stdout
      .ends_with("(1 of 2):\nFaults  Probability  Parts\n     1  1.000e-2     board\n")
    expect run_command("in --combinations 0").stdout.ends_with("(0 of 2):\n")
  })
}

const proposals = """
  upgrade "Cheaper board" \{ part board = chance 0.02 }
  upgrade "Better pump A" \{ part pump_a = chance 0.05 }
  upgrade "Repaint" \{ part board = chance 0.01 }
  upgrade "Better pump B" \{ part pump_b = chance 0.1 }
  upgrade "Oil the board" \{ part board = chance 0.00999 }
  upgrade "Swap the pumps" \{ part pump_a = chance 0.2  part pump_b = chance 0.1 }
  upgrade "Gravity bypass" \{
    gate stopped = all of train_a, train_b, bypass
    part bypass = chance 1e-4
  }
  upgrade "Second board" \{
    gate train_b = any of pump_b, board_2
    part board_2 = chance 0.01
  }
  """

// By hand, a second board gives (1 − 0.9 × 0.99) × (1 − 0.8 × 0.99) = 0.022672.
test "upgrades are ranked, and equal ones share a rank" with scenarios {
  with_tool(() => {
    expected = """

      Upgrades, each on its own, with the most helpful first:
      Rank  Probability  Change              Upgrade
         1  2.980e-6     -2.980e-2 (>99.9%)  Gravity bypass
         2  1.990e-2     -9.900e-3 (33.2%)   Better pump A
         2  1.990e-2     -9.900e-3 (33.2%)   Better pump B
         4  2.267e-2     -7.128e-3 (23.9%)   Second board
         5  2.979e-2     -9.800e-6 (<0.1%)   Oil the board
         6  2.980e-2     none                Repaint
         6  2.980e-2     cancels out         Swap the pumps
         8  3.960e-2     +9.800e-3 (worse)   Cheaper board

      """
    expect run_command("-", input: two_trains + proposals)
      == CommandResult { stdout: run_command("in").stdout + expected }
  })
}

test "the same test on three identical pumps has one rank" with scenarios {
  input = """
    top stop
    gate stop  = any of pumps, switchboard, signal
    gate pumps = 2 of a, b, c
    part switchboard = chance 5e-4
    part signal      = chance 4e-5
    part a = rate 4.5e-4/h, tested every 3mo
    part b = rate 4.5e-4/h, tested every 3mo
    part c = rate 4.5e-4/h, tested every 3mo
    upgrade "Test a" \{ part a = rate 4.5e-4/h, tested every 1w }
    upgrade "Test b" \{ part b = rate 4.5e-4/h, tested every 1w }
    upgrade "Test c" \{ part c = rate 4.5e-4/h, tested every 1w }
    """
  expected = """
    Probability that pumping stops: 6.862e-1

    Smallest combinations of faults that stop it (all 5):
    Faults  Probability  Parts
         1  5.000e-4     switchboard
         1  4.000e-5     signal
         2  3.928e-1     a, b
         2  3.928e-1     a, c
         2  3.928e-1     b, c

    Upgrades, each on its own, with the most helpful first:
    Rank  Probability  Change             Upgrade
       1  4.272e-1     -2.590e-1 (37.7%)  Test a
       1  4.272e-1     -2.590e-1 (37.7%)  Test b
       1  4.272e-1     -2.590e-1 (37.7%)  Test c

    """
  with_tool(() => {
    expect run_command("-", input: input) == CommandResult { stdout: expected }
  })
}

test "an upgrade that helps slightly more isn't ranked lower" with scenarios {
  input = """
    top stop
    gate stop  = any of pumps, switchboard, signal, seal
    gate pumps = 2 of a, b, c
    part switchboard = chance 5e-4
    part signal      = chance 4e-5
    part seal = chance 1e-20
    part a = rate 4.5e-4/h, tested every 3mo
    part b = rate 4.5e-4/h, tested every 3mo
    part c = rate 4.5e-4/h, tested every 3mo
    upgrade "Test a" \{ part seal = chance 0  part a = rate 4.5e-4/h, tested every 1w }
    upgrade "Test b" \{ part b = rate 4.5e-4/h, tested every 1w }
    upgrade "Test c" \{ part c = rate 4.5e-4/h, tested every 1w }
    """
  expected = """
    Probability that pumping stops: 6.862e-1

    Smallest combinations of faults that stop it (3 of 6):
    Faults  Probability  Parts
         1  5.000e-4     switchboard
         1  4.000e-5     signal
         1  1.000e-20    seal

    Upgrades, each on its own, with the most helpful first:
    Rank  Probability  Change             Upgrade
       1  4.272e-1     -2.590e-1 (37.7%)  Test a
       1  4.272e-1     -2.590e-1 (37.7%)  Test b
       1  4.272e-1     -2.590e-1 (37.7%)  Test c

    """
  with_tool(() => {
    expect run_command("- -n 3", input: input) == CommandResult { stdout: expected }
  })
}

test "upgrades that leave different risks don't tie" with scenarios {
  input = """
    top stop
    gate stop = any of main, seal
    part main = chance 1e-3
    part seal = chance 1e-20
    upgrade "New seal" \{ part seal = chance 5e-21 }
    upgrade "No seal" \{ part seal = chance 0 }
    upgrade "Better main" \{ part main = chance 1e-15 }
    upgrade "Best main" \{ part main = chance 0 }
    upgrade "Both" \{ part main = chance 0  part seal = chance 0 }
    """
  expected = """
    Probability that pumping stops: 1.000e-3 (about 1 in 1,000)

    Smallest combinations of faults that stop it (all 2):
    Faults  Probability  Parts
         1  1.000e-3     main
         1  1.000e-20    seal

    Upgrades, each on its own, with the most helpful first:
    Rank  Probability  Change              Upgrade
       1  0            -1.000e-3 (>99.9%)  Both
       2  1.000e-20    -1.000e-3 (>99.9%)  Best main
       3  1.000e-15    -1.000e-3 (>99.9%)  Better main
       4  1.000e-3     -9.990e-21 (<0.1%)  No seal
       5  1.000e-3     -4.995e-21 (<0.1%)  New seal

    """
  with_tool(() => {
    expect run_command("-", input: input) == CommandResult { stdout: expected }
  })
}

// 0.30000000000000004 is the next number after 0.3, so that change has no right digits.
test "a change in a chance's last digit doesn't blur an upgrade's other changes" with scenarios {
  input = """
    top stop
    gate stop = any of common, rare
    gate rare = all of a, b
    part common = chance 0.1  part a = chance 0.3  part b = chance 1e-30
    upgrade "Good" \{ part a = chance 0.30000000000000004  part b = chance 5.00001e-31 }
    upgrade "Better" \{ part b = chance 5e-31 }
    """
  expected = """
       1  1.000e-1     -1.350e-31 (<0.1%)  Better
       2  1.000e-1     -1.350e-31 (<0.1%)  Good

    """
  with_tool(() => {
    expect run_command("-", input: input).stdout.ends_with(expected)
  })
}

// A and B each make the station ten times as likely to work, and C a little more than that.
test "equal upgrades tie even if their parts are all but certain to fail" with scenarios {
  input = """
    top stop
    gate stop = any of a, b
    part a = chance 0.9999998  part b = chance 0.9999999
    upgrade "A" \{ part a = chance 0.999998 }
    upgrade "B" \{ part b = chance 0.999999 }
    upgrade "C" \{ part b = chance 0.999998999999 }
    """
  expected = """
       1  1.000e0      -1.800e-13 (<0.1%)  C
       2  1.000e0      -1.800e-13 (<0.1%)  A
       2  1.000e0      -1.800e-13 (<0.1%)  B

    """
  with_tool(() => {
    expect run_command("-", input: input).stdout.ends_with(expected)
  })
}

test "without a budget, costs change nothing" with scenarios {
  with_tool(() => {
    priced = proposals.replace(`board" {`, `board" costs 900 {`).replace(`A" {`, `A" costs 0 {`)
    expect priced.count("costs") == 4
    expect run_command("-", input: two_trains + priced)
      == run_command("-", input: two_trains + proposals)
  })
}

// All three of the pump's definitions expect 0.0216 failures between tests.
test "rounding isn't taken for an improvement, or ranked above a real one" with scenarios {
  with_tool(() => {
    input = """
      top stopped
      gate stopped = any of pump, seal
      part pump = rate 3e-5/h, tested every 30d
      part seal = chance 1e-20
      upgrade "Worse pump, more tests" \{ part pump = rate 3e-4/h, tested every 3d }
      upgrade "Same pump" \{ part pump = rate 0.2628/y, tested every 30d }
      upgrade "Better seal" \{ part seal = chance 1e-21 }
      """
    expected = """
      Rank  Probability  Change              Upgrade
         1  2.137e-2     -8.808e-21 (<0.1%)  Better seal
         2  2.137e-2     none                Worse pump, more tests
         2  2.137e-2     none                Same pump

      """
    expect run_command("-", input: input).stdout.ends_with(expected)
  })
}

// 1 − 0.93² is exactly 0.1351.
test "a part that's rewritten with another failure model isn't taken to have changed"
    with scenarios {
  with_tool(() => {
    input = """
      top stopped
      gate stopped = any of pump, seal
      part pump = chance 0.07, 2 demands
      part seal = chance 1e-20
      upgrade "Same pump" \{ part pump = chance 0.1351 }
      upgrade "Better seal" \{ part seal = chance 1e-21 }
      """
    expected = """
      Rank  Probability  Change              Upgrade
         1  1.351e-1     -7.784e-21 (<0.1%)  Better seal
         2  1.351e-1     none                Same pump

      """
    expect run_command("-", input: input).stdout.split_text("first:\n").last() == expected
  })
}

// The starter survives its demands with probability 0.99^8760 = 5.8e-39, and the better one with
// 0.995^8760 = 8.515e-20.
test "an upgrade to a part that's almost certain to fail has its true effect" with scenarios {
  with_tool(() => {
    input = """
      top stopped
      gate stopped = any of no_start, seal
      gate no_start = all of starter, standby
      part starter = chance 0.01, 8760 demands
      part standby = chance 1e-3
      part seal = chance 1e-25
      upgrade "Better seal" \{ part seal = chance 1e-26 }
      upgrade "Better starter" \{ part starter = chance 0.005, 8760 demands }
      upgrade "Soft starter" \{ part starter = rate 34/y, tested every 1y }
      """
    expected = """
      Rank  Probability  Change              Upgrade
         1  1.000e-3     -1.714e-18 (<0.1%)  Soft starter
         2  1.000e-3     -8.515e-23 (<0.1%)  Better starter
         3  1.000e-3     -8.991e-26 (<0.1%)  Better seal

      """
    expect run_command("-", input: input).stdout.split_text("first:\n").last() == expected
  })
}

const riverside: [u8] = embed "../examples/riverside.tree"
const storm_drain: [u8] = embed "../examples/storm_drain.tree"

test "the example stations" with scenarios {
  with_tool(() => {
    write_file("riverside", riverside)
    write_file("storm_drain", storm_drain)
    expected = """
      Probability that pumping stops: 1.813e-3 (about 1 in 552)

      Smallest combinations of faults that stop it (all 5):
      Faults  Probability  Parts
           1  1.750e-3     switchboard
           2  1.594e-5     level_1, level_2
           2  1.594e-5     level_1, level_3
           2  1.594e-5     level_2, level_3
           3  1.477e-5     pump_a, pump_b, pump_c

      Upgrades, each on its own, with the most helpful first:
      Rank  Probability  Change             Upgrade
         1  1.228e-4     -1.690e-3 (93.2%)  A separate switchboard for pump C
         2  5.003e-4     -1.312e-3 (72.4%)  Test the switchboard quarterly
         3  1.798e-3     -1.443e-5 (0.8%)   A fourth pump

      """
    expect run_command("riverside") == CommandResult { stdout: expected }

    // The mains and the battery already stop the pumps, so the operator makes no third fault.
    listing = run_command("storm_drain -n 99").stdout
    expect listing.contains("(all 31)") and listing.contains("battery, mains\n")
    expect not listing.contains("mains, operator")
  })
}

test "an upgrade's loop is reported in that upgrade" with scenarios {
  with_tool(() => {
    write_file("in", concat([riverside, `upgrade "Cross-feed" { gate pump_c = any of no_trains }`]))
    expect run_command("in") == refusal(
      1,
      `in:35:29: pump_c depends on itself in the upgrade "Cross-feed": `
        + "pump_c -> no_trains -> train_c -> pump_c",
    )
  })
}

test "a title's control characters never reach a loop's message" with scenarios {
  with_tool(() => {
    input = two_trains + "upgrade \"\u{1b}[2J\" \{ gate board = any of stopped }"
    result = run_command("-", input: input)
    expect result.exit_code == 1 and result.stderr.contains("[2J\": board -> stopped")
    expect not result.stderr.contains("\u{1b}")
  })
}

test "certain, impossible and very rare failures" with scenarios {
  with_tool(() => {
    expect headline("top a part a = chance 1") == "Probability that pumping stops: 1.000e0"
    expect headline("top a part a = rate 0/h, tested every 1y")
      == "Probability that pumping stops: 0"
    expect headline("top a part a = rate 1e-20/h, tested every 1d")
      == "Probability that pumping stops: 2.400e-19"
    expect headline(
      "top a gate a = all of b, c part b = chance 1e-300 part c = chance 1e-300, 7 demands"
    ) == "Probability that pumping stops: 7.000e-600"
  })
}

test "a station isn't shown as safer than its only combination" with scenarios {
  with_tool(() => {
    expected = """
      Probability that pumping stops: 1.235e-3 (about 1 in 810)

      Smallest combinations of faults that stop it (all 1):
      Faults  Probability  Parts
           1  1.235e-3     a

      """
    expect run_command("-", input: "top a part a = chance 0.0012345").stdout == expected
  })
}

test "a file from Windows is read" with scenarios {
  with_tool(() => {
    expect run_command("-", input: "\u{feff}" + two_trains.replace("\n", "\r\n"))
      == run_command("in")
  })
}

test "a comment ends with its line, even if that's only a carriage return" with scenarios {
  with_tool(() => {
    expect headline("top a\rpart a = chance 0.001  # each start\r, 100 demands\r")
      == "Probability that pumping stops: 9.521e-2 (about 1 in 11)"
  })
}

table LineEnd | text: Str {
  unix        | "\n"
  windows     | "\r\n"
  old_mac     | "\r"
}

test "how each line ends changes neither a report nor a mistake's position" (
  ends: List<LineEnd>,
  has_mistake: Bool,
) with scenarios {
  lines = (two_trains + proposals + if has_mistake { "\nmistake" } else { "" }).lines()
  var input = ""
  for at, line in lines {
    input.add("{line}  # a comment{(ends.get(at) else LineEnd.old_mac).text}")
  }

  with_tool(() => {
    expect run_command("-", input: input) == run_command("-", input: lines.join("\n"))
  })
}

test "each refusal has its own exit code, and prints no report" with scenarios {
  with_tool(() => {
    write_file("typo", two_trains.replace("of pump_b", "of pmup_b"))
    write_file("binary", [0xff])
    expect run_command("typo") == refusal(1, "typo:4:23: pmup_b isn't defined")
    expect run_command("x") == refusal(2, "\"x\": no such file or folder")
    expect run_command("binary") == refusal(2, "binary isn't UTF-8")
    expect run_command("in --max-size 1") == refusal(
      3,
      "a diagram needs more than 1 entries: raise --max-size, or list related inputs next to each other",
    )
    expect run_command("in --max-size -1").exit_code == 2
    expect run_command("--help").stdout.contains("usage")
  })
}

test "an impossible answer from C gives no report" with scenarios {
  with_tool(() => {
    Libm.expm1.answer_next(0.0)
    expect run_command("-", input: "top a part a = rate 1e-20/h, tested every 1d")
      == refusal(4, "the C library gave an impossible answer")
  })
}

// The chance is 1 − exp(−0.001), so it restates the part, but C has put that at 0.5.
test "an upgrade's plain chance is used as written, whatever C said of the old part"
    with scenarios {
  with_tool(() => {
    Libm.expm1.answer_next(-0.5)
    input = """
      top a
      part a = rate 1e-3/h, tested every 1h
      upgrade "Measured" \{ part a = chance 9.995001666250083e-4 }
      """
    expect run_command("-", input: input).stdout
      .ends_with("1  9.995e-4     -4.990e-1 (99.8%)  Measured\n")
    expect run_command("-", input: input).stdout.ends_with("1  9.995e-4     none    Measured\n")
  })
}

test "damaged input is analyzed or refused, and never hangs" (position: u16, new_byte: u8?) {
  var input = concat([two_trains.replace("chance 0.2", "rate 2e-5/h, tested every 30d"), proposals])
  index = Int(position) % input.size
  if new_byte is some(byte) { input[index] = byte } else { input.truncate(index) }
  text = input.utf8_lossy()
  source = tasks.isolated(
    limits: tasks.Limits { cpu: :total(1s) },
    () => station.read(text),
  ) catch notation.Mistake(mistake) {
    expect mistake.offset <= text.size
    return
  }

  result = analysis.analyze(source, analysis.Limits { max_listed: 20, max_entries: 1000 })
  expect report.text(result, source).starts_with("Probability")
}

// Any of the parts stops it, and each has an upgrade with these definitions, where N is its number.
fn with_an_upgrade_each(part_count: Size, definitions: Str) -> Text {
  names = List.filled_by(part_count, n => "p{n}")
  var text = "top stopped gate stopped = any of {names.join(", ")}"
  for n, name in names {
    text.add(" part {name} = chance 1e-6 upgrade \"{n}\" \{ {definitions.replace("N", "{n}")} }")
  }

  text
}

fn ranked_within(memory: Int, text: Str) -> Int {
  tasks.isolated(limits: tasks.Limits { memory }, () => {
    limits = analysis.Limits { max_listed: 20, max_entries: 10_000 }
    analysis.analyze(station.read(text), limits).upgrades.size
  })
}

test "an upgrade for each of 400 parts needs little memory" {
  expect ranked_within(8 << 20, with_an_upgrade_each(400, "part pN = chance 1e-7")) == 400
}

test "memory grows with the file's size, whatever the upgrades do" {
  definitions = each(
    "part pN = rate 1e-9/h, tested every 1d",
    "gate pN = all of aN, bN part aN = chance 1e-6 part bN = chance 0.1",
    "gate stopped = any of pN",
  )

  text = with_an_upgrade_each(each(150, 300), definitions)
  expect ranked_within(200 * text.size, text) == text.count("upgrade")
}

test "a reader that goes away ends the tool with 141" with scenarios {
  with_tool(() => {
    process = start_command("in")
    process.close_output()
    expect process.wait_for_exit(1m) == 141
  })
}
