// between [--pace WORDS] [--fallbacks] [SCRIPT]
//
// Reads a marked script, and prints its booth script.
import cli
import io
import system
import ./booth
import ./planner
import ./reader { BadScript }
import ./script { Script }
import ./specs/plan_spec
import ./specs/reader_spec
import ./timing { Pace }

// Fits an audio describer's notes into the pauses of a play, and prints a booth script.
data Options {
  script: cli.FileOrDash?,  // the marked script, or standard input if there's none
  pace: Pace?,              // words a minute, in place of the script's own pace
  fallbacks: Bool,          // give a quicker wording to fall back on, where there is one
}

Options is cli.Cli { script as "SCRIPT", pace as "-p --pace WORDS" }

const exit_bad_script: u8 = 1
const exit_unreadable: u8 = 2
const exit_output_lost: u8 = 3

fn report(exit_code: u8, message: Str) -> u8 {
  io.report(exit_code, "between: {system.unquoted_line(message)}")
}

fn report_bad_script(problem: BadScript) -> u8 {
  match problem {
    :no_pace =>
      report(exit_bad_script, `no pace is given: add a mark like {pace 160}, or --pace 160`)
    :mistakes(mistakes) => {
      for mistake in mistakes {
        _ = report(exit_bad_script, "line {mistake.line}: {mistake.message}")
      }

      exit_bad_script
    }
  }
}

fn print_booth_script(play: Script, with_fallbacks: Bool) fails io.Error {
  proved require script.pauses_match_beats(play.pauses, play.beats)
  proved require reader_spec.needs_look_back(play) and reader_spec.has_surprises(play.descriptions)
  claim if succeeds {
    io.printed() == booth.render(play, planner.best_plan(play), with_fallbacks).text
  }

  plan = planner.best_plan(play)
  proof plan_spec.surprises_are_kept(play, plan)
  page = booth.render(play, plan, with_fallbacks)
  io.with_stdout(add => add(page.text))
}

fn main() -> u8 {
  // What's printed is the booth script for the very script that was read, at the pace asked for.
  claim before print_booth_script(play, _) { reader.read returned play }
  claim before reader.read(text, _) {
    any io.Reader.read_all returned bytes { bytes == text.bytes }
  }

  claim before reader.read(_, pace) {
    any cli.read<Options>(_, _, _, _, _) returned options { pace == options.pace }
  }

  claim before print_booth_script(_, with_fallbacks) {
    any cli.read<Options>(_, _, _, _, _) returned options { with_fallbacks == options.fallbacks }
  }

  claim print_booth_script.calls.size <= 1
  claim never uses Stdout except [print_booth_script, cli.read, cli.report]

  options = cli.read<Options>("between") catch e { return cli.report(e) }
  bytes = io.reader_or_stdin(options.script?.path()).read_all() catch e {
    return report(exit_unreadable, "{e}")
  }

  text = bytes.utf8() else return report(exit_unreadable, "the script isn't plain text in UTF-8")
  play = reader.read(text, options.pace) catch e { return report_bad_script(e) }

  print_booth_script(play, options.fallbacks) catch e {
    return report(exit_output_lost, "the booth script is incomplete: {e}")
  }

  0
}
