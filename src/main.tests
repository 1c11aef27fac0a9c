// These tests run the real main on a simulated machine.
import server/scenarios { CommandResult, run_command, write_file }

const play = `
  {pace 120}
  # Act One
  ANN: Who's there? {pause 9}
  BEN: Only me.
  {describe: Ben slips in, dripping wet. | Ben slips in.} {describe low: Ann sighs.} {pause 3}
  ANN: She's gone, Ben. {silence 5}
  `

const booth_script = `
  BOOTH SCRIPT
  2 of 2 descriptions placed, at 120 words a minute.

  == Act One ==

  1. Pause of 3s, with 2.5s to say (line 5)
      After  ANN: Who's there?
             BEN: Only me.
      SAY    Ben slips in.
      SAY    Ann sighs.
      Out    ANN: She's gone, Ben.

  2. Protected silence of 5s (line 6)
      After  ANN: She's gone, Ben.
      HOLD   Say nothing.

  == SHORTENED ==

  Line 5
      From   Ben slips in, dripping wet.
      To     Ben slips in.

  `

pub fn with_tool(scene: fn()) {
  scenarios.run(main, autostart: false, files: [("play.txt", play)], scene)
}

// Expects just this booth script, with no message and an exit code of 0.
pub fn expect_booth_script(arguments: Str, input: Str, expected: Str) {
  with_tool(() => expect run_command(arguments, input: input) == CommandResult { stdout: expected })
}

// Expects just this message, with no booth script and an exit code of 1.
pub fn expect_refusal(arguments: Str, input: Str, message: Str) {
  refusal = CommandResult { exit_code: 1, stderr: "between: {message}\n" }
  with_tool(() => expect run_command(arguments, input: input) == refusal)
}

test "it prints the booth script for a file or for standard input" with scenarios {
  with_tool(() => {
    expect run_command("play.txt") == CommandResult { stdout: booth_script }
    expect run_command("", input: play) == CommandResult { stdout: booth_script }
    expect run_command("-", input: play) == CommandResult { stdout: booth_script }
  })
}

test "what didn't fit is listed, with the reason" with scenarios {
  input = `
    {describe low: Rain.} One.
    {describe: Snow.} {silence 3} Two.
    {pause 3} {describe high surprise: Ben fires.} Three.
    {describe: Ann slowly sits down. | Ann sits down.} {pause 2.5} Four.
    {describe low: Dusk.} {describe: Night.} {pause 1}
    `
  with_tool(() => {
    result = run_command("-p 60", input: input)
    expect result.exit_code == 0 and result.stdout.contains("1 of 6 descriptions placed")
    expect result.stdout.ends_with(`
      == DIDN'T FIT ==

      Line 1, low priority
          Text   Rain.
          Why    No pause is marked in its stretch.

      Line 2, medium priority
          Text   Snow.
          Why    Its stretch has only protected silence.

      Line 3, high priority, a surprise
          Text   Ben fires.
          Why    Every open pause in its stretch comes before the surprise.

      Line 4, medium priority
          Text   Ann slowly sits down.
          Why    Its shortest wording has 3 words. The longest pause that it may use
                 (2.5s, line 4) holds 2.

      Line 5, low priority
          Text   Dusk.
          Why    Saying it in order would push out a description of the same or
                 higher priority.

      `)
  })
}

test "a script that was saved on Windows reads the same" with scenarios {
  with_tool(() => {
    expect run_command("", input: "\u{feff}" + play.replace("\n", "\r\n")).stdout == booth_script
    expect run_command("-p 99", input: "\u{feff}# One").stdout.contains("== One ==")
  })
}

test "letters that touch a digit take time to say" with scenarios {
  input = `
    ANN: Look. {describe: 9pm, 5km. | 9pm.} {pause 1}
    BEN: Where? {describe: 1920's B2B, 3rd FBI.} {pause 5.4}
    ANN: There. {describe: 1920s A4.} {pause 3.5}
    `
  expected = `
    BOOTH SCRIPT
    2 of 3 descriptions placed, at 120 words a minute.

    1. Pause of 1s, with 1s to say (line 1)
        After  ANN: Look.
        SAY    9pm.
        Out    BEN: Where?

    2. Pause of 3.5s, with 3.5s to say (line 3)
        After  BEN: Where?
               ANN: There.
        SAY    1920s A4.

    == SHORTENED ==

    Line 1
        From   9pm, 5km.
        To     9pm.

    == DIDN'T FIT ==

    Line 2, medium priority
        Text   1920's B2B, 3rd FBI.
        Why    Its shortest wording has 11 words. The longest pause that it may
               use (5.4s, line 2) holds 10.

    `
  expect_booth_script("-p 120", input, expected)
}

test "--pace takes the place of the script's pace" with scenarios {
  with_tool(() => {
    expect run_command("play.txt --pace 140").stdout.contains("SAY    Ben slips in, dripping wet.")
    expect run_command("play.txt --pace 0").exit_code == 2
  })
}

test "a long wording is wrapped, and control codes aren't passed on" with scenarios {
  with_tool(() => {
    page = run_command("-p 99", input: "\{describe: \u{1b}[2J{" word".repeat(14)}} \{pause 60}")
    expect page.stdout.ends_with(
      "    SAY    \u{fffd}[2J{" word".repeat(12)}\n           word word\n"
    )
  })
}

test "a script that can't be read" with scenarios {
  with_tool(() => {
    expect run_command("x")
      == CommandResult { exit_code: 2, stderr: "between: \"x\": no such file or folder\n" }
    write_file("binary", [u8(0xff), 0xfe])
    expect run_command("binary")
      == CommandResult { exit_code: 2, stderr: "between: the script isn't plain text in UTF-8\n" }
  })
}

test "--fallbacks takes no value" with scenarios {
  with_tool(() => {
    expect run_command("--fallbacks play.txt") == CommandResult { stdout: booth_script }
    expect run_command("--fallbacks=yes play.txt").exit_code == 2
  })
}

test "a surprise that doesn't fit isn't given away by the next description" with scenarios {
  input = `
    ANN: Put it down. {describe: Ben aims.} {pause 4} [He fires.]
    {describe surprise: Ben shoots Ann.} {describe: Ann lies dead.} {pause 1}
    `
  expected = `
    BOOTH SCRIPT
    1 of 3 descriptions placed, at 160 words a minute.

    1. Pause of 4s, with 0.8s to say (line 1)
        After  ANN: Put it down.
        SAY    Ben aims.

    == DIDN'T FIT ==

    Line 2, medium priority, a surprise
        Text   Ben shoots Ann.
        Why    Its shortest wording has 3 words. The longest pause that it may use
               (1s, line 2) holds 2.

    Line 2, medium priority
        Text   Ann lies dead.
        Why    Its shortest wording has 3 words. The longest pause that it may use
               (1s, line 2) holds 2.

    `
  expect_booth_script("-p 160", input, expected)
}

test "a surprise isn't dropped so that later descriptions can be said early" with scenarios {
  input = `
    ANN: Put it down. {pause 6} [He fires.]
    {describe surprise before "Ann": Ben shoots Ann.}
    {describe: Ann lies dead.} {describe high: Ben kneels beside her.} {silence 3}
    BEN: Oh. {pause 1.5} Ann!
    `
  expected = `
    BOOTH SCRIPT
    1 of 3 descriptions placed, at 160 words a minute.

    1. Protected silence of 3s (line 3)
        After  ANN: Put it down.
        Wait   6s
        Then   [He fires.]
        HOLD   Say nothing.
        Out    BEN: Oh.

    2. Pause of 1.5s, with 1.2s to say (line 4)
        After  BEN: Oh.
        SAY    Ben shoots Ann.
        Out    BEN: Ann!

    == DIDN'T FIT ==

    Line 3, medium priority
        Text   Ann lies dead.
        Why    Every open pause in its stretch comes before line 2's surprise.

    Line 3, high priority
        Text   Ben kneels beside her.
        Why    Every open pause in its stretch comes before line 2's surprise.

    `
  expect_booth_script("-p 160", input, expected)
}
