// The command itself: the files that it reads, its refusals and its exit codes. These tests run the
// real main on a simulated machine.
import tasks
import server/scenarios { CommandResult, run_command, start_command, write_file }
import ./helpers { refusal, run_tool, two_trains, two_trains_upgrades }
import ./libm { Libm }

fn with_tool(scene: fn()) {
  scenarios.run(main, autostart: false, files: [("in", two_trains)], scene)
}

const riverside: [u8] = embed "../examples/riverside.tree"
const storm_drain: [u8] = embed "../examples/storm_drain.tree"

test "the example stations" with scenarios {
  with_tool(() => {
    write_file("riverside", riverside)
    write_file("storm_drain", storm_drain)
    expected = """
      Probability that pumping stops: 1.813e-3 (about 1 in 552)

      Smallest combinations of faults that stop it (all 5):
      Faults  Probability  Parts
           1  1.750e-3     switchboard
           2  1.594e-5     level_1, level_2
           2  1.594e-5     level_1, level_3
           2  1.594e-5     level_2, level_3
           3  1.477e-5     pump_a, pump_b, pump_c

      Upgrades, each on its own, with the most helpful first:
      Rank  Probability  Change             Upgrade
         1  1.228e-4     -1.690e-3 (93.2%)  A separate switchboard for pump C
         2  5.003e-4     -1.312e-3 (72.4%)  Test the switchboard quarterly
         3  1.798e-3     -1.443e-5 (0.8%)   A fourth pump

      """
    expect run_command("riverside") == CommandResult { stdout: expected }

    // The mains and the battery already stop the pumps, so the operator makes no third fault.
    listing = run_command("storm_drain -n 99").stdout
    expect listing.contains("(all 31)") and listing.contains("battery, mains\n")
    expect not listing.contains("mains, operator")
  })
}

test "a loop in the present station isn't blamed on an upgrade" with scenarios {
  input = """
    top stop
    gate stop = any of feed
    gate feed = any of bus
    gate bus = any of feed, mains
    part mains = chance 0.1
    upgrade "Buried cable" \{ part mains = chance 0.01 }
    """
  expect run_tool("", input) == refusal(1, "-:3:6: feed depends on itself: feed -> bus -> feed")
}

test "an upgrade's loop is reported in that upgrade" with scenarios {
  with_tool(() => {
    write_file("in", concat([riverside, `upgrade "Cross-feed" { gate pump_c = any of no_trains }`]))
    expect run_command("in") == refusal(
      1,
      `in:35:29: pump_c depends on itself in the upgrade "Cross-feed": `
        + "pump_c -> no_trains -> train_c -> pump_c",
    )
  })
}

test "a title's control characters never reach a loop's message" with scenarios {
  with_tool(() => {
    input = two_trains + "upgrade \"\u{1b}[2J\" \{ gate board = any of stopped }"
    result = run_command("-", input: input)
    expect result.exit_code == 1 and result.stderr.contains("[2J\": board -> stopped")
    expect not result.stderr.contains("\u{1b}")
  })
}

test "a misspelled name in an upgrade is refused" with scenarios {
  input = """
    top pump
    part pump = chance 0.02
    upgrade "Overhaul" \{ part pmup = chance 0.01 }
    """
  expect run_tool("", input) == refusal(1, "-:3:27: pmup doesn't lead to the top event, pump")
}

test "a file from Windows is read" with scenarios {
  with_tool(() => {
    expect run_command("-", input: "\u{feff}" + two_trains.replace("\n", "\r\n"))
      == run_command("in")
  })
}

test "a comment ends with its line, even if that's only a carriage return" with scenarios {
  with_tool(() => {
    input = "top a\rpart a = chance 0.001  # each start\r, 100 demands\r"
    expect run_command("-", input: input).stdout
      .starts_with("Probability that pumping stops: 9.521e-2 (about 1 in 11)\n")
  })
}

table LineEnd | text: Str {
  unix        | "\n"
  windows     | "\r\n"
  old_mac     | "\r"
}

test "how each line ends changes neither a report nor a mistake's position" (
  ends: List<LineEnd>,
  has_mistake: Bool,
) with scenarios {
  lines = (two_trains + two_trains_upgrades + if has_mistake { "\nmistake" } else { "" }).lines()
  var input = ""
  for at, line in lines {
    input.add("{line}  # a comment{(ends.get(at) else LineEnd.old_mac).text}")
  }

  with_tool(() => {
    expect run_command("-", input: input) == run_command("-", input: lines.join("\n"))
  })
}

test "each refusal has its own exit code, and prints no report" with scenarios {
  with_tool(() => {
    write_file("typo", two_trains.replace("of pump_b", "of pmup_b"))
    write_file("binary", [0xff])
    expect run_command("typo") == refusal(1, "typo:4:23: pmup_b isn't defined")
    expect run_command("x") == refusal(2, "\"x\": no such file or folder")
    expect run_command("binary") == refusal(2, "binary isn't UTF-8")
    expect run_command("in --max-size 1") == refusal(
      3,
      "a diagram needs more than 1 entries: raise --max-size, or list related inputs next to each other",
    )
    expect run_command("in --max-size -1").exit_code == 2
    expect run_command("--help").stdout.contains("usage")
  })
}

test "a vote that needs more than --max-size is refused" with scenarios {
  input = """
    top stop
    gate stop = 2 of a, b, c, d
    part a = chance 0.1
    part b = chance 0.1
    part c = chance 0.1
    part d = chance 0.1
    """
  expect run_tool("--max-size 1", input) == refusal(
    3,
    "a diagram needs more than 1 entries: raise --max-size, or list related inputs next to each other",
  )
}

test "an impossible answer from C gives no report" with scenarios {
  with_tool(() => {
    Libm.expm1.answer_next(0.0)
    expect run_command("-", input: "top a part a = rate 1e-20/h, tested every 1d")
      == refusal(4, "the C library gave an impossible answer")
  })
}

// The chance is 1 − exp(−0.001), so it restates the part, but C has put that at 0.5.
test "an upgrade's plain chance is used as written, whatever C said of the old part"
    with scenarios {
  with_tool(() => {
    Libm.expm1.answer_next(-0.5)
    input = """
      top a
      part a = rate 1e-3/h, tested every 1h
      upgrade "Measured" \{ part a = chance 9.995001666250083e-4 }
      """
    expect run_command("-", input: input).stdout
      .ends_with("1  9.995e-4     -4.990e-1 (99.8%)  Measured\n")
    expect run_command("-", input: input).stdout.ends_with("1  9.995e-4     none    Measured\n")
  })
}

test "damaged input is analyzed or refused, and never hangs" (position: u16, new_byte: u8?) {
  var input =
    concat([two_trains.replace("chance 0.2", "rate 2e-5/h, tested every 30d"), two_trains_upgrades])
  index = Int(position) % input.size
  if new_byte is some(byte) { input[index] = byte } else { input.truncate(index) }
  text = input.utf8_lossy()
  source = tasks.isolated(
    limits: tasks.Limits { cpu: :total(1s) },
    () => station.read(text),
  ) catch notation.Mistake(mistake) {
    expect mistake.offset <= text.size
    return
  }

  result = analysis.analyze(source, analysis.Limits { max_listed: 20, max_entries: 1000 })
  expect report.text(result, source).starts_with("Probability")
}

test "a reader that goes away ends the tool with 141" with scenarios {
  with_tool(() => {
    process = start_command("in")
    process.close_output()
    expect process.wait_for_exit(1m) == 141
  })
}
