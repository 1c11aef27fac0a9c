// What doesn't fit, for lack of time or because of a surprise.
import server/scenarios { run_command }
import ../main { expect_booth_script, with_tool }

test "what didn't fit is listed, with the reason" with scenarios {
  input = `
    {describe low: Rain.} One.
    {describe: Snow.} {silence 3} Two.
    {pause 3} {describe high surprise: Ben fires.} Three.
    {describe: Ann slowly sits down. | Ann sits down.} {pause 2.5} Four.
    {describe low: Dusk.} {describe: Night.} {pause 1}
    `
  with_tool(() => {
    result = run_command("-p 60", input: input)
    expect result.exit_code == 0 and result.stdout.contains("1 of 6 descriptions placed")
    expect result.stdout.ends_with(`
      == DIDN'T FIT ==

      Line 1, low priority
          Text   Rain.
          Why    No pause is marked in its stretch.

      Line 2, medium priority
          Text   Snow.
          Why    Its stretch has only protected silence.

      Line 3, high priority, a surprise
          Text   Ben fires.
          Why    Every open pause in its stretch comes before the surprise.

      Line 4, medium priority
          Text   Ann slowly sits down.
          Why    Its shortest wording has 3 words. The longest pause that it may use
                 (2.5s, line 4) holds 2.

      Line 5, low priority
          Text   Dusk.
          Why    Saying it in order would push out a description of the same or
                 higher priority.

      `)
  })
}

test "letters that touch a digit take time to say" with scenarios {
  input = `
    ANN: Look. {describe: 9pm, 5km. | 9pm.} {pause 1}
    BEN: Where? {describe: 1920's B2B, 3rd FBI.} {pause 5.4}
    ANN: There. {describe: 1920s A4.} {pause 3.5}
    `
  expected = `
    BOOTH SCRIPT
    2 of 3 descriptions placed, at 120 words a minute.

    1. Pause of 1s, with 1s to say (line 1)
        After  ANN: Look.
        SAY    9pm.
        Out    BEN: Where?

    2. Pause of 3.5s, with 3.5s to say (line 3)
        After  BEN: Where?
               ANN: There.
        SAY    1920s A4.

    == SHORTENED ==

    Line 1
        From   9pm, 5km.
        To     9pm.

    == DIDN'T FIT ==

    Line 2, medium priority
        Text   1920's B2B, 3rd FBI.
        Why    Its shortest wording has 11 words. The longest pause that it may
               use (5.4s, line 2) holds 10.

    `
  expect_booth_script("-p 120", input, expected)
}

test "a surprise that doesn't fit isn't given away by the next description" with scenarios {
  input = `
    ANN: Put it down. {describe: Ben aims.} {pause 4} [He fires.]
    {describe surprise: Ben shoots Ann.} {describe: Ann lies dead.} {pause 1}
    `
  expected = `
    BOOTH SCRIPT
    1 of 3 descriptions placed, at 160 words a minute.

    1. Pause of 4s, with 0.8s to say (line 1)
        After  ANN: Put it down.
        SAY    Ben aims.

    == DIDN'T FIT ==

    Line 2, medium priority, a surprise
        Text   Ben shoots Ann.
        Why    Its shortest wording has 3 words. The longest pause that it may use
               (1s, line 2) holds 2.

    Line 2, medium priority
        Text   Ann lies dead.
        Why    Its shortest wording has 3 words. The longest pause that it may use
               (1s, line 2) holds 2.

    `
  expect_booth_script("-p 160", input, expected)
}

test "a surprise isn't dropped so that later descriptions can be said early" with scenarios {
  input = `
    ANN: Put it down. {pause 6} [He fires.]
    {describe surprise before "Ann": Ben shoots Ann.}
    {describe: Ann lies dead.} {describe high: Ben kneels beside her.} {silence 3}
    BEN: Oh. {pause 1.5} Ann!
    `
  expected = `
    BOOTH SCRIPT
    1 of 3 descriptions placed, at 160 words a minute.

    1. Protected silence of 3s (line 3)
        After  ANN: Put it down.
        Wait   6s
        Then   [He fires.]
        HOLD   Say nothing.
        Out    BEN: Oh.

    2. Pause of 1.5s, with 1.2s to say (line 4)
        After  BEN: Oh.
        SAY    Ben shoots Ann.
        Out    BEN: Ann!

    == DIDN'T FIT ==

    Line 3, medium priority
        Text   Ann lies dead.
        Why    Every open pause in its stretch comes before line 2's surprise.

    Line 3, high priority
        Text   Ben kneels beside her.
        Why    Every open pause in its stretch comes before line 2's surprise.

    `
  expect_booth_script("-p 160", input, expected)
}

test "each description waits for the last surprise, and its reason says whose that is"
    with scenarios {
  input = `
    ANN: Wait. {describe low: She stiffens.} {silence 2}
    BEN: Hush. {pause 5} {describe surprise: A shot.}
    {describe high surprise: Ben falls.}
    {describe: Ann runs to him.}
    ANN: Ben! {describe: Blackout.} {pause 0.4}

    `
  expected = `
    BOOTH SCRIPT
    0 of 5 descriptions placed, at 120 words a minute.

    1. Protected silence of 2s (line 1)
        After  ANN: Wait.
        HOLD   Say nothing.
        Out    BEN: Hush.

    == DIDN'T FIT ==

    Line 1, low priority
        Text   She stiffens.
        Why    Its stretch has only protected silence.

    Line 2, medium priority, a surprise
        Text   A shot.
        Why    Every open pause in its stretch comes before the surprise.

    Line 3, high priority, a surprise
        Text   Ben falls.
        Why    Every open pause in its stretch comes before the surprise.

    Line 4, medium priority
        Text   Ann runs to him.
        Why    Every open pause in its stretch comes before line 3's surprise.

    Line 5, medium priority
        Text   Blackout.
        Why    Its shortest wording has 1 word. The longest pause that it may use
               (0.4s, line 5) holds 0.

    `
  expect_booth_script("--pace 120", input, expected)
}
