// The rows that tell her when a pause starts and ends.
import server/scenarios { CommandResult, run_command, write_file }
import ../main { expect_booth_script, with_tool }

test "a pause with no words before it is cued from what came last" with scenarios {
  input = `
    ANN: Goodnight.
    # Two
    {describe: Dawn.} {pause 1} {silence 4} [A shot.] {pause 2}
    {describe surprise: Ben falls.} {pause 2}
    `
  with_tool(
    () => expect run_command("-p 60", input: input).stdout.ends_with(`
      == Two ==

      1. Pause of 1s, with 1s to say (line 3)
          After  the start of the scene
          SAY    Dawn.

      2. Protected silence of 4s (line 3)
          After  the whole 1s of number 1
          HOLD   Say nothing.

      3. Pause of 2s, with 2s to say (line 4)
          After  the whole 4s of number 2
          Then   [A shot.]
          Wait   2s
          SAY    Ben falls.

      `)
  )
}

test "repeated cue words come with a warning" with scenarios {
  input = "la ".repeat(6) + "stop " + "la ".repeat(6) + `{describe: Hi.} {pause 1}`
  with_tool(() => {
    expect run_command("-p 60", input: input).stdout.contains("said 2 times. Go on the last.")
  })
}

test "a chant is cued whole, with no count to wait for" with scenarios {
  input = `
    LEAR: No, no, no, no, no, no, no! {describe: He falls.} {pause 3}
    ANN: Sit.
    `
  expected = `
    BOOTH SCRIPT
    1 of 1 description placed, at 120 words a minute.

    1. Pause of 3s, with 1s to say (line 1)
        After  LEAR: No, no, no, no, no, no, no!
        SAY    He falls.
        Out    ANN: Sit.

    `
  expect_booth_script("-p 120", input, expected)
}

test "a cue reaches back if any two of its sayings overlap, and only then" with scenarios {
  input = `
    ANN: Go, go, go, go, go, go, go!
    BEN: Run! Oh, go, go, go, go, go, go! {describe: She runs.} {pause 1}
    ANN: We will sail on the tide. I said we will sail on the tide. {describe: He nods.} {pause 1}
    `
  expected = `
    BOOTH SCRIPT
    2 of 2 descriptions placed, at 120 words a minute.

    1. Pause of 1s, with 1s to say (line 2)
        After  BEN: … Oh, go, go, go, go, go, go!
        SAY    She runs.
        Out    ANN: We will sail on …

    2. Pause of 1s, with 1s to say (line 3)
        After  ANN: … we will sail on the tide.
               (This is said 2 times. Go on the last.)
        SAY    He nods.

    `
  expect_booth_script("-p 120", input, expected)
}

test "punctuation after a mark or a direction stays in the cue" with scenarios {
  input = `
    ANN: Well (she sits), you killed him{describe: After a moment: darkness.}? {pause 3}
    BEN: No. [He turns]. Never. {describe: Needs must, and he goes.} {pause 3}
    `
  expected = `
    BOOTH SCRIPT
    2 of 2 descriptions placed, at 160 words a minute.

    1. Pause of 3s, with 1.5s to say (line 1)
        After  ANN: Well, you killed him?
        SAY    After a moment: darkness.
        Out    BEN: No. Never.

    2. Pause of 3s, with 1.9s to say (line 2)
        After  BEN: No. Never.
        SAY    Needs must, and he goes.

    `
  expect_booth_script("-p 160", input, expected)
}

test "a cue may be the start of the play, and unused pauses are one wait" with scenarios {
  input = `
    {pace 200}
    [Dark.] {describe: A lamp is lit.} {pause 2.09}
    # Two
    {pause 1} {pause .5s} [A bell.] {describe surprise: Dawn breaks.} {pause 1}
    ANN: Up!

    `
  expected = `
    BOOTH SCRIPT
    2 of 2 descriptions placed, at 120 words a minute.

    1. Pause of 2s, with 2s to say (line 2)
        After  the start
        Then   [Dark.]
        SAY    A lamp is lit.

    == Two ==

    2. Pause of 1s, with 1s to say (line 4)
        After  the start of the scene
        Wait   1.5s
        Then   [A bell.]
        SAY    Dawn breaks.
        Out    ANN: Up!

    `
  with_tool(() => {
    write_file("play.txt", "\u{feff}" + input.replace("\n", "\r\n"))
    expect run_command("-p 120 play.txt") == CommandResult { stdout: expected }
  })
}
