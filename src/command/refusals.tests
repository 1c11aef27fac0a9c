// What the command prints for a script with mistakes.
import server/scenarios { CommandResult, run_command }
import ../main { expect_refusal, with_tool }

test "a script with mistakes gets a list of them, and no booth script" with scenarios {
  with_tool(() => {
    expect run_command("-p 99", input: "\{describe after \"tea\": Hi.}\n\{silence}")
      == CommandResult {
        exit_code: 1,
        stderr: `
          between: line 1: nobody says "tea" earlier in this scene
          between: line 2: a silence needs its length in seconds, as in {silence 2.5}

          `,
      }
  })
}

test "a script with no pace is refused" with scenarios {
  input = each("ANN: Hello.", "ANN: Hello. \{describe: She waves.} \{pause 2}\n")
  expect_refusal("", input, `no pace is given: add a mark like {pace 160}, or --pace 160`)
}

test "a mistake's message is printed whole, and can't act on the terminal" with scenarios {
  quote = "don’t go ".repeat(40)
  with_tool(() => {
    expect run_command("-p 99", input: "\{describe after \"{quote}\u{1b}[2J\": Hi.}").stderr
      == "between: line 1: nobody says \"{quote}\\x1b[2J\" earlier in this scene\n"
  })
}

test "a mistyped heading is refused, and doesn't join two scenes" with scenarios {
  (heading, line) = each(("#Two", 3), ("\n\{pause 1} #", 4), ("#1 fan", 3))
  input = `
    # One
    ANN: Hello. {pause 5} Goodbye.
    HEADING
    BEN: Good day. {describe after start: A ship at night.}
    `.replace("HEADING", heading)
  expect_refusal(
    "-p 120",
    input,
    "line {line}: a heading needs a space and a title after its #, "
      + "and speech can't begin a line with #",
  )
}

test "an open bracket that would swallow an actor's line is refused" with scenarios {
  input = `
    ANN: Hello. {describe: She waves.} (She sits.
    BEN: Two things: a) {pause 3} money.
    ANN: Sit.
    `
  expect_refusal(
    "-p 120",
    input,
    "line 1: this ( isn't closed in its paragraph before line 2 names a speaker",
  )
}

test "a need with no source is refused" with scenarios {
  input = `
    ANN: Mind the urn. [An urn.] {describe: She turns to the urns.} {pause 3}
    BEN: Yes. {describe: He lifts the urn. | needs "urn": He lifts it.} {pause 3}
    ANN: Careful. {describe: The urn cracks.} {pause 3}
    `
  expect_refusal("-p 120", input, `line 2: no earlier description has the words "urn"`)
}

test "a ninth open need is refused" with scenarios {
  input = `
    ANN: Look. {describe: Cup, pen, key, map, hat, gun, urn, rope, lamp.} {pause 5}
    BEN: Mine. {describe needs "cup" needs "pen" needs "key" needs "map": He takes four.} {pause 2}
    ANN: Mine. {describe needs "hat" needs "gun" needs "urn" needs "rope": She takes four.} {pause 2}
    BEN: Tea? {describe needs "CUP": He drinks.} {pause 2}
    ANN: Dark. {describe needs "lamp": She lights it.} {pause 2}
    `
  expect_refusal(
    "-p 120",
    input,
    "line 5: this makes more than 8 needs open at once: drop a need, or "
      + "repeat its words in a nearer description",
  )
}

test "a wording with a second colon for its needs is refused" with scenarios {
  input = `
    {describe: Ben has a hat and a gun.} {pause 4}
    ANN: Don't.
    {describe: Ben shoots through his hat. | needs "hat": needs "gun": He fires.} {pause 3}
    `
  expect_refusal(
    "--pace 120",
    input,
    "line 3: a wording's needs all go before one colon, as in "
      + "needs \"hat\" needs \"gun\": He fires.",
  )
}

test "a need in single quotes is refused, and isn't printed as words to say" with scenarios {
  input = `
    ANN: Hi. {describe: He draws a letter.}
    BEN: So. {describe: Nora takes the letter to the fire. | needs ‘a letter’: She burns it.} {pause 2.5}
    ANN: No.
    `
  expect_refusal(
    "-p 160",
    input,
    "line 2: a wording that begins with 'needs' takes double quotes and one "
      + "colon, as in needs \"a letter\": She burns it.",
  )
}

test "a second need in single quotes is refused for its quotes" with scenarios {
  input = `
    ANN: Look. {describe: Ben has a hat and a gun.} {pause 4}
    BEN: So. {describe: needs "hat": needs 'gun': He fires.} {pause 3}

    `
  expect_refusal(
    "--pace 120",
    input,
    "line 2: a wording that begins with 'needs' takes double quotes and one "
      + "colon, as in needs \"a letter\": She burns it.",
  )
}

test "an option after the mark's colon is refused, and isn't printed as words to say"
    with scenarios {
  input = `
    ANN: What's in the drawer? {pause 3}
    [He opens it.] {describe high: surprise: A gun.}
    BEN: Nothing.
    `
  expect_refusal(
    "-p 160",
    input,
    "line 2: a mark's options all go before its first colon, as in "
      + "\{describe high surprise: A gun.}",
  )
}
