// between [--pace WORDS] [SCRIPT]
//
// Reads a marked script, and prints its booth script.
import cli
import io
import system
import ./booth
import ./planner
import ./reader { BadScript }
import ./timing { Pace }

// Fits an audio describer's notes into the pauses of a play, and prints a booth script.
data Options {
  script: cli.FileOrDash?,  // the marked script, or standard input if there's none
  pace: Pace?,              // words a minute, in place of the script's own pace
}

Options is cli.Cli { script as "SCRIPT", pace as "-p --pace WORDS" }

const exit_bad_script: u8 = 1
const exit_unreadable: u8 = 2
const exit_output_lost: u8 = 3

fn report(exit_code: u8, message: Str) -> u8 {
  io.report(exit_code, "between: {system.unquoted_line(message)}")
}

fn report_bad_script(problem: BadScript) -> u8 {
  match problem {
    :no_pace =>
      report(exit_bad_script, `no pace is given: add a mark like {pace 160}, or --pace 160`)
    :mistakes(mistakes) => {
      for mistake in mistakes {
        _ = report(exit_bad_script, "line {mistake.line}: {mistake.message}")
      }

      exit_bad_script
    }
  }
}

fn main() -> u8 {
  options = cli.read<Options>("between") catch e { return cli.report(e) }
  bytes = io.reader_or_stdin(options.script?.path()).read_all() catch e {
    return report(exit_unreadable, "{e}")
  }

  text = bytes.utf8() else return report(exit_unreadable, "the script isn't plain text in UTF-8")
  play = reader.read(text.trim_prefix("\u{feff}"), options.pace) catch e {
    return report_bad_script(e)
  }

  page = booth.render(play, planner.best_plan(play))
  io.with_stdout(add => add(page.text)) catch e {
    return report(exit_output_lost, "the booth script is incomplete: {e}")
  }

  0
}
