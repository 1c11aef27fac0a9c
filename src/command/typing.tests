// How headings, names and words are read, however they were typed.
import server/scenarios
import ../main { expect_booth_script }

const two_scenes = `
  # One
  ANN: Goodnight. {describe before end: She blows out the candle.}
  # Two
  BEN: Morning. {pause 5}
  `

test "a description stays in its scene, however the next heading was typed" with scenarios {
  input = each(
    two_scenes.replace("# ", "\u{feff}# "),  // Two files from Windows, joined.
    two_scenes.replace("# Two", "\u{200b}# Two"),
    two_scenes.replace("# Two", "#\u{a0}Two"),
    two_scenes.replace("# Two", "#\tTwo"),
    two_scenes.replace("\n# Two", "\r# Two"),
    two_scenes.replace("\n# Two", "\u{2028}# Two"),
  )
  expected = `
    BOOTH SCRIPT
    0 of 1 description placed, at 120 words a minute.

    == One ==

    == Two ==

    == DIDN'T FIT ==

    Line 2, medium priority
        Text   She blows out the candle.
        Why    No pause is marked in its stretch.

    `
  expect_booth_script("-p 120", input, expected)
}

test "a direction in front of a name or a heading doesn't hide it" with scenarios {
  input = `
    # One
    ANN: Hello. {describe: Ben enters.}
    [Enter Ben.] BEN: {pause 2} Good day. {pause 5}
    [Blackout.] # Two
    BEN: Cold. {describe after start: A ship at night.}
    `
  expected = `
    BOOTH SCRIPT
    1 of 2 descriptions placed, at 120 words a minute.

    == One ==

    1. Pause of 2s, with 1s to say (line 3)
        After  ANN: Hello.
        Then   [Enter Ben.]
        SAY    Ben enters.
        Out    BEN: Good day.

    == Two ==

    == DIDN'T FIT ==

    Line 5, medium priority
        Text   A ship at night.
        Why    No pause is marked in its stretch.

    `
  expect_booth_script("-p 120", input, expected)
}

test "a page break doesn't hide a heading or a name" with scenarios {
  input = `
    # One
    ANN: Well. [She picks up
    <FF>her coat.] Bye. {describe before end: She leaves the garden.}<FF># Two
    ANN: Who's there?<FF>BEN: Only me. {describe: He waves.} {pause 3}
    `.replace("<FF>", "\u{c}")
  expected = `
    BOOTH SCRIPT
    1 of 2 descriptions placed, at 160 words a minute.

    == One ==

    == Two ==

    1. Pause of 3s, with 0.8s to say (line 6)
        After  ANN: Who's there?
               BEN: Only me.
        SAY    He waves.

    == DIDN'T FIT ==

    Line 3, medium priority
        Text   She leaves the garden.
        Why    No pause is marked in its stretch.

    `
  expect_booth_script("-p 160", input, expected)
}

test "a time of day doesn't name a speaker" with scenarios {
  input = `
    NORA (to
    ANN): When?
    OK, 10:30 then. {describe: Door
    #5 opens.} {pause 2}
    ANN: #1 fan.
    `
  expected = `
    BOOTH SCRIPT
    1 of 1 description placed, at 120 words a minute.

    1. Pause of 2s, with 2s to say (line 4)
        After  NORA: When? OK, 10:30 then.
        SAY    Door #5 opens.
        Out    ANN: #1 fan.

    `
  expect_booth_script("-p 120", input, expected)
}

test "a comment inside a word doesn't hide it from a quote" with scenarios {
  input = `
    ANN: Look. {describe before "Ben's hat": She hides it behind her back.}
    CAL: That is Ben{comment: or Bill?}'s hat. Give it here. {describe: He reaches out.} {pause 4}
    ANN: It is not Ben's hat.
    `
  expected = `
    BOOTH SCRIPT
    1 of 2 descriptions placed, at 160 words a minute.

    1. Pause of 4s, with 1.2s to say (line 2)
        After  CAL: … is Ben's hat. Give it here.
        SAY    He reaches out.
        Out    ANN: It is not Ben's …

    == DIDN'T FIT ==

    Line 1, medium priority
        Text   She hides it behind her back.
        Why    No pause is marked in its stretch.

    `
  expect_booth_script("-p 160", input, expected)
}

test "an emoji isn't an actor's word, and takes no time to say" with scenarios {
  input = `
    ANN: Who can that be? {describe high: She lifts the receiver.} ☎️ {pause 3}
    ANN: Hello? {describe: ⚠️ Strobe lights.} {pause 0.8}
    `
  expected = `
    BOOTH SCRIPT
    2 of 2 descriptions placed, at 160 words a minute.

    1. Pause of 3s, with 1.5s to say (line 1)
        After  ANN: Who can that be?
        SAY    She lifts the receiver.
        Out    ANN: Hello?

    2. Pause of 0.8s, with 0.8s to say (line 2)
        After  ANN: Hello?
        SAY    ⚠️ Strobe lights.

    `
  expect_booth_script("-p 160", input, expected)
}

test "directions may nest, wrap and hold marks, among names and words" with scenarios {
  input = `
    NORA (to Ann (her aunt),
    softly) {comment: cut?}: Is that well{comment: hyphen?}-known
    McDUFF: [He stops]! Quite (he {pause 1} coughs), yes {describe: He turns.} [He turns {silence 2} away.] {pause 1}
    ANN: Go.

    `
  expected = `
    BOOTH SCRIPT
    1 of 1 description placed, at 120 words a minute.

    1. Protected silence of 2s (line 3)
        After  NORA: Is that well-known
               McDUFF: Quite, yes
        Then   [He turns]
        HOLD   Say nothing.

    2. Pause of 1s, with 1s to say (line 3)
        After  the whole 2s of number 1
        Then   [away.]
        SAY    He turns.
        Out    ANN: Go.

    `
  expect_booth_script("--pace 120", input, expected)
}
