// These tests run the real main on a simulated machine. Those of its options, input and output are
// here, and the rest are in command/, by subject.
import server/scenarios { CommandResult, run_command, write_file }

const play = `
  {pace 120}
  # Act One
  ANN: Who's there? {pause 9}
  BEN: Only me.
  {describe: Ben slips in, dripping wet. | Ben slips in.} {describe low: Ann sighs.} {pause 3}
  ANN: She's gone, Ben. {silence 5}
  `

const booth_script = `
  BOOTH SCRIPT
  2 of 2 descriptions placed, at 120 words a minute.

  == Act One ==

  1. Pause of 3s, with 2.5s to say (line 5)
      After  ANN: Who's there?
             BEN: Only me.
      SAY    Ben slips in.
      SAY    Ann sighs.
      Out    ANN: She's gone, Ben.

  2. Protected silence of 5s (line 6)
      After  ANN: She's gone, Ben.
      HOLD   Say nothing.

  == SHORTENED ==

  Line 5
      From   Ben slips in, dripping wet.
      To     Ben slips in.

  `

pub fn with_tool(scene: fn()) {
  scenarios.run(main, autostart: false, files: [("play.txt", play)], scene)
}

// Expects just this booth script, with no message and an exit code of 0.
pub fn expect_booth_script(arguments: Str, input: Str, expected: Str) {
  with_tool(() => expect run_command(arguments, input: input) == CommandResult { stdout: expected })
}

// Expects just this message, with no booth script and an exit code of 1.
pub fn expect_refusal(arguments: Str, input: Str, message: Str) {
  refusal = CommandResult { exit_code: 1, stderr: "between: {message}\n" }
  with_tool(() => expect run_command(arguments, input: input) == refusal)
}

test "it prints the booth script for a file or for standard input" with scenarios {
  with_tool(() => {
    expect run_command("play.txt") == CommandResult { stdout: booth_script }
    expect run_command("", input: play) == CommandResult { stdout: booth_script }
    expect run_command("-", input: play) == CommandResult { stdout: booth_script }
  })
}

const readme: [u8] = embed "../README.md"

fn in_readme(start: Str, end: Str) -> Text {
  text = readme.utf8_lossy()
  (_, some(rest)) = text.cut_text(start) else panic("the README has an example")
  rest.cut_text(end).0
}

test "the README's example runs as it's shown" with scenarios {
  expect_booth_script("", in_readme("<<'END'\n", "END\n"), in_readme("```text\n", "```"))
}

test "a script that was saved on Windows reads the same" with scenarios {
  with_tool(() => {
    expect run_command("", input: "\u{feff}" + play.replace("\n", "\r\n")).stdout == booth_script
    expect run_command("-p 99", input: "\u{feff}# One").stdout.contains("== One ==")
  })
}

test "--pace takes the place of the script's pace" with scenarios {
  with_tool(() => {
    expect run_command("play.txt --pace 140").stdout.contains("SAY    Ben slips in, dripping wet.")
    expect run_command("play.txt --pace 0").exit_code == 2
  })
}

test "a long wording is wrapped, and control codes aren't passed on" with scenarios {
  with_tool(() => {
    page = run_command("-p 99", input: "\{describe: \u{1b}[2J{" word".repeat(14)}} \{pause 60}")
    expect page.stdout.ends_with(
      "    SAY    \u{fffd}[2J{" word".repeat(12)}\n           word word\n"
    )
  })
}

test "a script that can't be read" with scenarios {
  with_tool(() => {
    expect run_command("x")
      == CommandResult { exit_code: 2, stderr: "between: \"x\": no such file or folder\n" }
    expect run_command("--pace 120 missing.txt") == CommandResult {
      exit_code: 2,
      stderr: "between: \"missing.txt\": no such file or folder\n",
    }

    write_file("binary", [u8(0xff), 0xfe])
    expect run_command("binary")
      == CommandResult { exit_code: 2, stderr: "between: the script isn't plain text in UTF-8\n" }
  })
}

test "--fallbacks takes no value" with scenarios {
  with_tool(() => {
    expect run_command("--fallbacks play.txt") == CommandResult { stdout: booth_script }
    expect run_command("--fallbacks=yes play.txt").exit_code == 2
  })
}
