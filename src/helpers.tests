// What several files of tests share: a way to run the real main, and a small station with its
// upgrades.
import server/scenarios { CommandResult, run_command }
import ./main

// Runs the tool on a simulated machine, with the station on its standard input.
pub fn run_tool(options: Str, input: Str) -> CommandResult {
  var result = CommandResult {}
  scenarios.run(main.main, autostart: false, () => {
    result = run_command("- {options}", input: input)
  })

  result
}

pub fn refusal(exit_code: u8, message: Str) -> CommandResult {
  CommandResult { exit_code, stderr: "faulttree: {message}\n" }
}

// By hand, it stops with probability 0.01 + 0.99 × 0.1 × 0.2 = 0.0298.
pub const two_trains = """
  top stopped
  gate stopped = all of train_a, train_b
  gate train_a = any of pump_a, board
  gate train_b = any of pump_b, board
  part board = chance 0.01
  part pump_a = chance 0.1
  part pump_b = chance 0.2

  """

// An upgrade of each kind, for `two_trains`.
pub const two_trains_upgrades = """
  upgrade "Cheaper board" \{ part board = chance 0.02 }
  upgrade "Better pump A" \{ part pump_a = chance 0.05 }
  upgrade "Repaint" \{ part board = chance 0.01 }
  upgrade "Better pump B" \{ part pump_b = chance 0.1 }
  upgrade "Oil the board" \{ part board = chance 0.00999 }
  upgrade "Swap the pumps" \{ part pump_a = chance 0.2  part pump_b = chance 0.1 }
  upgrade "Gravity bypass" \{
    gate stopped = all of train_a, train_b, bypass
    part bypass = chance 1e-4
  }
  upgrade "Second board" \{
    gate train_b = any of pump_b, board_2
    part board_2 = chance 0.01
  }
  """
