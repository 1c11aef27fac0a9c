// What --fallbacks adds to a booth script.
import server/scenarios { run_command }
import ../main { expect_booth_script, with_tool }

test "--fallbacks adds the quickest wording, and the time with it" with scenarios {
  input = `
    ANN: Who's there?
    {describe: Ben edges in, shaking rain from his hat. | Ben edges in, wet. | Ben enters.} {pause 5}
    BEN: Only me.
    `
  expected = `
    BOOTH SCRIPT
    1 of 1 description placed, at 120 words a minute.

    1. Pause of 5s, with 4s to say, or 1s (line 2)
        After  ANN: Who's there?
        SAY    Ben edges in, shaking rain from his hat.
        Or     Ben enters.
        Out    BEN: Only me.

    `
  expect_booth_script("--fallbacks --pace 120", input, expected)
  without = expected.replace(", or 1s", "").replace("    Or     Ben enters.\n", "")
  expect_booth_script("--pace 120", input, without)
}

test "the second time is for the whole entry, and is rounded up once" with scenarios {
  input = `
    {pace 160}
    ANN: Sit down.
    {describe: Ben sinks into the old armchair. | Ben sits down.}
    {describe: Lights flicker.}
    {describe: Ann pours him a glass of brandy. | Ann pours brandy.}
    {pause 6}
    BEN: Thank you.
    `
  expected = `
    BOOTH SCRIPT
    3 of 3 descriptions placed, at 160 words a minute.

    1. Pause of 6s, with 5.7s to say, or 3s (line 6)
        After  ANN: Sit down.
        SAY    Ben sinks into the old armchair.
        Or     Ben sits down.
        SAY    Lights flicker.
        SAY    Ann pours him a glass of brandy.
        Or     Ann pours brandy.
        Out    BEN: Thank you.

    `
  expect_booth_script("--fallbacks", input, expected)
}

test "the second time is given even if it rounds to the first" with scenarios {
  with_tool(() => {
    expect run_command(
      "--fallbacks -p 1200",
      input: `{describe: He goes. | Gone.} {pause 1}`,
    ).stdout.contains("1. Pause of 1s, with 0.1s to say, or 0.1s (line 1)")
  })
}

test "a fallback is quicker than the wording that's said, and changes neither list" with scenarios {
  input = `
    ANN: Go.
    {describe: Ben drags his trunk to the door. | Ben drags his trunk. | Ben goes.} {pause 2}
    BEN: I will.
    {describe: Ann turns her face to the wall. | Ann turns away.} {pause 1.5}
    ANN: Good.
    {describe low: The lamp gutters and dies. | The lamp dies.} {pause 1}
    `
  expected = `
    BOOTH SCRIPT
    2 of 3 descriptions placed, at 120 words a minute.

    1. Pause of 2s, with 2s to say, or 1s (line 2)
        After  ANN: Go.
        SAY    Ben drags his trunk.
        Or     Ben goes.
        Out    BEN: I will.

    2. Pause of 1.5s, with 1.5s to say (line 4)
        After  BEN: I will.
        SAY    Ann turns away.
        Out    ANN: Good.

    == SHORTENED ==

    Line 2
        From   Ben drags his trunk to the door.
        To     Ben drags his trunk.

    Line 4
        From   Ann turns her face to the wall.
        To     Ann turns away.

    == DIDN'T FIT ==

    Line 6, low priority
        Text   The lamp gutters and dies.
        Why    Its shortest wording has 3 words. The longest pause that it may use
               (1s, line 6) holds 2.

    `
  expect_booth_script("--pace 120 --fallbacks", input, expected)
}

test "fallbacks are counted as for timing, and the first of a tie is taken" with scenarios {
  input = `
    ANN: Which room?
    {describe: Ben stops outside a numbered door. | Room 101. | A numbered door. | He stops outside. | Ben finds the door.} {pause 3}
    BEN: This one.
    `
  expected = `
    BOOTH SCRIPT
    1 of 1 description placed, at 120 words a minute.

    1. Pause of 3s, with 3s to say, or 1.5s (line 2)
        After  ANN: Which room?
        SAY    Ben stops outside a numbered door.
        Or     A numbered door.
        Out    BEN: This one.

    `
  expect_booth_script("--fallbacks --pace 120", input, expected)
}

test "a wording that only looks shorter is no fallback" with scenarios {
  input = `
    ANN: Well?
    {describe: Ben shrugs extravagantly. | He is mum. | He gives a shrug.}
    {describe: The clock shows nine. | It's 9:00.} {pause 4}
    ANN: I see.
    `
  expected = `
    BOOTH SCRIPT
    2 of 2 descriptions placed, at 120 words a minute.

    1. Pause of 4s, with 3.5s to say (line 3)
        After  ANN: Well?
        SAY    Ben shrugs extravagantly.
        SAY    The clock shows nine.
        Out    ANN: I see.

    `
  expect_booth_script("--fallbacks --pace 120", input, expected)
}

test "a fallback is wrapped, and a silence has none" with scenarios {
  input = `
    # The Attic
    ANN: Open it. [He lifts the lid.]
    {describe high surprise: In the trunk lies a wedding dress, yellow with age, and folded on top of it a soldier's torn grey coat.
     | In the trunk lies a yellowed wedding dress, and on top of it a soldier's coat.}
    {pause 8} {silence 4}
    BEN: Oh.
    `
  expected = `
    BOOTH SCRIPT
    1 of 1 description placed, at 180 words a minute.

    == The Attic ==

    1. Pause of 8s, with 7s to say, or 5.4s (line 5)
        After  ANN: Open it.
        Then   [He lifts the lid.]
        SAY    In the trunk lies a wedding dress, yellow with age, and folded on
               top of it a soldier's torn grey coat.
        Or     In the trunk lies a yellowed wedding dress, and on top of it a
               soldier's coat.

    2. Protected silence of 4s (line 5)
        After  the whole 8s of number 1
        HOLD   Say nothing.
        Out    BEN: Oh.

    `
  expect_booth_script("--fallbacks --pace 180", input, expected)
}

test "a fallback comes after the rows to keep, and breaks no need" with scenarios {
  input = `
    ANN: Look. {describe: She lifts out a brass urn. | A brass urn. | An urn. | She stoops.} {pause 3}
    BEN: Oh. {describe needs "brass urn": Ben takes it from her hands.
      | needs "lifts": He helps. | needs "urn": He takes it.} {pause 3}
    `
  expected = `
    BOOTH SCRIPT
    2 of 2 descriptions placed, at 120 words a minute.

    1. Pause of 3s, with 3s to say, or 1.5s (line 1)
        After  ANN: Look.
        SAY    She lifts out a brass urn.
        Keep   "brass urn" for number 2
        Or     A brass urn.
        Out    BEN: Oh.

    2. Pause of 3s, with 3s to say, or 1.5s (line 3)
        After  BEN: Oh.
        SAY    Ben takes it from her hands.
        Or     He takes it.

    `
  expect_booth_script("--fallbacks -p 120", input, expected)
}

test "a fallback gives way if its source's fallback cuts the words that it needs" with scenarios {
  input = `
    ANN: Look. {describe: Ben draws a sealed letter. | Ben draws a letter. | Ben fumbles.} {pause 3}
    BEN: Mine. {describe needs "letter": He slits it open with a knife. | needs "sealed": He unseals. | He opens it.} {pause 4}

    `
  expected = `
    BOOTH SCRIPT
    2 of 2 descriptions placed, at 120 words a minute.

    1. Pause of 3s, with 2.5s to say, or 2s (line 1)
        After  ANN: Look.
        SAY    Ben draws a sealed letter.
        Keep   "letter" for number 2
        Or     Ben draws a letter.
        Out    BEN: Mine.

    2. Pause of 4s, with 3.5s to say, or 1.5s (line 2)
        After  BEN: Mine.
        SAY    He slits it open with a knife.
        Or     He opens it.

    `
  expect_booth_script("--pace 120 --fallbacks", input, expected)
}
