// How needs change the plan, and the rows and reasons that they add.
import server/scenarios
import ../main { expect_booth_script }

test "a source in an earlier scene is kept for a high description that needs it" with scenarios {
  input = `
    # One
    ANN: Sit. {describe: Ben sits down.} {describe low: She hides a gun.} {pause 2}
    BEN: Thanks.
    # Two
    BEN: What's this? {pause 3} {describe high surprise needs "A GUN": He finds it.} {silence 2} {pause 1.5}
    `
  expected = `
    BOOTH SCRIPT
    2 of 3 descriptions placed, at 120 words a minute.

    == One ==

    1. Pause of 2s, with 2s to say (line 2)
        After  ANN: Sit.
        SAY    She hides a gun.
        Keep   "A GUN" for number 3
        Out    BEN: Thanks.

    == Two ==

    2. Protected silence of 2s (line 5)
        After  BEN: What's this?
        Wait   3s
        HOLD   Say nothing.

    3. Pause of 1.5s, with 1.5s to say (line 5)
        After  the whole 2s of number 2
        SAY    He finds it.

    == DIDN'T FIT ==

    Line 2, medium priority
        Text   Ben sits down.
        Why    Saying it in order would push out a description of the same or
               higher priority.

    `
  expect_booth_script("-p 120", input, expected)
}

test "a source stays long, and is marked to keep, in the pause that needs it" with scenarios {
  input = `
    ANN: Look. {describe low: She lifts out a brass urn. | She stoops.}
    {describe high: Ben takes a step back. | Ben recoils.}
    {describe low needs “brass urn”: It gleams.} {pause 5}
    BEN: Oh.
    `
  expected = `
    BOOTH SCRIPT
    3 of 3 descriptions placed, at 120 words a minute.

    1. Pause of 5s, with 5s to say (line 3)
        After  ANN: Look.
        SAY    She lifts out a brass urn.
        Keep   "brass urn" for number 1
        SAY    Ben recoils.
        SAY    It gleams.
        Out    BEN: Oh.

    == SHORTENED ==

    Line 2
        From   Ben takes a step back.
        To     Ben recoils.

    `
  expect_booth_script("-p 120", input, expected)
}

test "the rows to keep are in the order of their needs, and none is repeated" with scenarios {
  input = `
    ANN: Look. {describe: A red hat, a gun.} {pause 3}
    BEN: Mine. {describe needs "gun" needs "red hat": He takes both.}
    {describe needs "gun": He aims it.} {pause 3}
    ANN: Stop. {describe: needs "red hat": He doffs it and fires. | needs "Gun" needs "aims": It fires.} {pause 1}
    `
  expected = `
    BOOTH SCRIPT
    4 of 4 descriptions placed, at 120 words a minute.

    1. Pause of 3s, with 2.5s to say (line 1)
        After  ANN: Look.
        SAY    A red hat, a gun.
        Keep   "gun" for number 2
        Keep   "red hat" for number 2
        Keep   "Gun" for number 3
        Out    BEN: Mine.

    2. Pause of 3s, with 3s to say (line 3)
        After  BEN: Mine.
        SAY    He takes both.
        SAY    He aims it.
        Keep   "aims" for number 3
        Out    ANN: Stop.

    3. Pause of 1s, with 1s to say (line 4)
        After  ANN: Stop.
        SAY    It fires.

    == SHORTENED ==

    Line 4
        From   He doffs it and fires.
        To     It fires.

    `
  expect_booth_script("-p 120", input, expected)
}

test "a chain of needs is left out with its first source" with scenarios {
  input = `
    ANN: Look. {describe: She draws a sealed letter from her coat.} {pause 2}
    BEN: Give it here. {describe high needs "letter": He snatches it.} {pause 2}
    ANN: No! {describe needs "snatches": She grabs it back.} {pause 2}
    BEN: Ow. {describe: needs "grabs it": She burns it. | Ann burns a letter.} {pause 2}
    `
  expected = `
    BOOTH SCRIPT
    1 of 4 descriptions placed, at 120 words a minute.

    1. Pause of 2s, with 2s to say (line 4)
        After  ANN: Look.
               BEN: Give it here.
               ANN: No!
               BEN: Ow.
        SAY    Ann burns a letter.

    == SHORTENED ==

    Line 4
        From   She burns it.
        To     Ann burns a letter.

    == DIDN'T FIT ==

    Line 1, medium priority
        Text   She draws a sealed letter from her coat.
        Why    Its shortest wording has 8 words. The longest pause that it may use
               (2s, line 1) holds 4.

    Line 2, high priority
        Text   He snatches it.
        Why    It needs "letter" from line 1, which isn't said.

    Line 3, medium priority
        Text   She grabs it back.
        Why    It needs "snatches" from line 2, which isn't said.

    `
  expect_booth_script("-p 120", input, expected)
}

test "a source that's shortened past the needed words doesn't meet the need" with scenarios {
  input = `
    ANN: Post! {describe: A letter drops.} {pause 2}
    BEN: Mine. {describe: Ben picks up the letter. | Ben stoops.} {pause 1}
    ANN: Read the letter. [The letter shakes.]
    {describe: Ben slowly tears his post in half. | needs "letter": He tears it.} {pause 2}
    BEN: No. {describe needs "stoops" needs "letter": He drops it.} {pause 2}
    `
  expected = `
    BOOTH SCRIPT
    2 of 4 descriptions placed, at 120 words a minute.

    1. Pause of 2s, with 1.5s to say (line 1)
        After  ANN: Post!
        SAY    A letter drops.
        Out    BEN: Mine.

    2. Pause of 1s, with 1s to say (line 2)
        After  BEN: Mine.
        SAY    Ben stoops.
        Out    ANN: Read the letter.

    == SHORTENED ==

    Line 2
        From   Ben picks up the letter.
        To     Ben stoops.

    == DIDN'T FIT ==

    Line 4, medium priority
        Text   Ben slowly tears his post in half.
        Why    It needs "letter" from line 2, which isn't said.

    Line 5, medium priority
        Text   He drops it.
        Why    It needs "letter" from line 2, which isn't said.

    `
  expect_booth_script("-p 120", input, expected)
}

test "a description that would push out its own source is left out" with scenarios {
  input = `
    ANN: Look. {describe low: She has a knife.}
    {describe high needs "knife": She drops it.} {pause 3}
    BEN: Oh. {describe needs "drops": He kicks it under the sofa.} {pause 1}
    `
  expected = `
    BOOTH SCRIPT
    1 of 3 descriptions placed, at 120 words a minute.

    1. Pause of 3s, with 2s to say (line 2)
        After  ANN: Look.
        SAY    She has a knife.
        Out    BEN: Oh.

    == DIDN'T FIT ==

    Line 2, high priority
        Text   She drops it.
        Why    Saying it in order would push out what it needs, or a description
               of the same or higher priority.

    Line 3, medium priority
        Text   He kicks it under the sofa.
        Why    Its shortest wording has 6 words. The longest pause that it may use
               (1s, line 3) holds 2.

    `
  expect_booth_script("-p 120", input, expected)
}
