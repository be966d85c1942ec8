// faulttree [OPTIONS] FILE
//
// Reads a pumping station's fault tree, and reports how likely the station is to stop, which
// combinations of faults would stop it, and which upgrade would help most. Given a budget, it also
// finds the best sets of upgrades to buy. It can do all this with some parts down for repair.
import cli
import io
import scan
import system
import ./analysis
import ./cost { Cost }
import ./diagram
import ./failure_model
import ./mistakes
import ./notation
import ./plans
import ./report
import ./station

// Analyzes a pumping station's fault tree.
data Options {
  file: cli.FileOrDash,        // the station, or - for standard input
  combinations: Size = 20,     // list at most N combinations of faults
  max_size: Size = 2_000_000,  // give up on a diagram that needs more than N entries
  budget: Budget?,             // find the best sets of upgrades that cost at most N
  down: List<Text>,            // count this part as already failed
}

data Budget { amount: Cost }

Budget is Shown {
  fn text(self) -> Text { "{@amount}" }
}

Budget is FromText {
  misfit = "must be {cost.form}"
  fn read(text: Str) -> Budget? { Budget { amount: try cost.parse(text) } }
}

Options is cli.Cli {
  file as "FILE",
  combinations as "-n --combinations N",
  max_size as "--max-size N",
  budget as "--budget N",
  down as "--down NAME"
}

table Cause | exit_code: u8 {
  bad_tree  | 1
  bad_file  | 2
  bad_name  | 2
  too_large | 3
  no_answer | 4
}

data Failure { cause: Cause, message: Text }

fn read_text(file: cli.FileOrDash) -> Text {
  bytes = io.reader_or_stdin(file.path()).read_all() catch e {
    fail Failure { cause: :bad_file, message: "{e}" }
  }

  text = bytes.utf8() else fail Failure { cause: :bad_file, message: "{file.text()} isn't UTF-8" }

  // Only LF ends a comment, or counts as a line in a mistake's position.
  text.trim_prefix("\u{feff}").replace("\r\n", "\n").replace("\r", "\n")
}

fn run(options: Options) {
  // A station that's refused gets no part of a report.
  claim before io.with_stdout(_) { station.read returned _ and analysis.analyze returned _ }
  claim never uses Stdout except [io.with_stdout]

  // The report is for the station that was read, with the parts down and the limits that were
  // asked for.
  claim before analysis.analyze(analyzed, limits) {
    limits.max_listed == options.combinations
      and limits.budget == options.budget?.amount
      and (every name: Text { analyzed.down.has(name) == options.down.has(name) })
      and any station.read(_) returned source {
        identical(source.document, analyzed.document)
          and source.part_names == analyzed.part_names
          and if options.down.is_empty() { identical(source, analyzed) }
      }
  }

  claim if succeeds {
    any analysis.analyze(source, _) returned findings {
      io.printed() == report.text(findings, source)
    }
  }

  text = read_text(options.file)
  source = {
    as_written = station.read(text)

    // A missing cost is a mistake in the tree, so it comes before a wrong name too.
    if options.budget is not none { mistakes.check_costs(as_written.document.proposals) }
    as_written.with_down(options.down)
  } catch e {
    fail match e {
      notation.Mistake(mistake) => located(mistake, options.file, text)
      station.NotAPart(wrong) => Failure {
        cause: :bad_name,
        message: "--down: \"{wrong.name}\" isn't a part of the present station",
      }
    }
  }

  limits = analysis.Limits {
    max_listed: options.combinations,
    max_entries: options.max_size,
    budget: options.budget?.amount,
  }

  result = analysis.analyze(source, limits) catch e {
    fail match e {
      plans.TooMany(_) => Failure {
        cause: :too_large,
        message: "there are more than {plans.max_plans.with_commas()} plans: "
          + "lower --budget, or propose fewer upgrades",
      }
      diagram.TooLarge(excess) => Failure { cause: :too_large, message: advice(excess, options) }
      failure_model.WrongAnswer(_) => Failure {
        cause: :no_answer,
        message: "the C library gave an impossible answer",
      }
    }
  }

  io.with_stdout(print => print(report.text(result, source))) catch e {
    fail Failure { cause: :no_answer, message: "the report is incomplete: {e}" }
  }
}

fn located(mistake: notation.Mistake, file: cli.FileOrDash, text: Str) -> Failure {
  at = scan.position(text, mistake.offset)
  Failure { cause: :bad_tree, message: "{file.text()}:{at.line}:{at.column}: {mistake.message}" }
}

fn advice(excess: diagram.TooLarge, options: Options) -> Text {
  match excess {
    :too_many_parts => "the station has more than {diagram.max_parts.with_commas()} parts"
    :too_many_entries => "a diagram needs more than {options.max_size.with_commas()} entries: "
      + "raise --max-size, or list related inputs next to each other"
  }
}

pub fn main() -> u8 {
  options = cli.read<Options>("faulttree") catch e { return cli.report(e) }
  run(options) catch failure {
    return io.report(failure.cause.exit_code, "faulttree: {system.unquoted_line(failure.message)}")
  }

  0
}
