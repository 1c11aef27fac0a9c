import ./reader

fn reasons(text: Str) -> List<Reason> {
  play = reader.read(text, pace: 60)
  plan = planner.best_plan(play)
  left_out(play, plan).map(at => reason(play, plan, play.descriptions[at]))
}

test "a description that's placed isn't listed" {
  expect reasons(`{describe: a a | a} {pause 1}`).is_empty()
}

test "there may be nowhere that it's allowed" {
  expect reasons(`{pause 9} Yes. {describe: a} No. {pause 9}`) == [:no_pause]
  expect reasons(`{describe: a} {silence 9}`) == [:only_silence]
  expect reasons(`{pause 9} {describe surprise: a} {silence 9}`)
    == [:would_spoil(Surprise { line: 1, event: 1 })]
}

test "one that's too long is measured against the longest pause that it may use" {
  found = reasons(`{pause 9} {describe surprise: a a a a | a a a} {pause 1} {silence 9} {pause 2}`)
  expect found is [:too_long(longest)] and longest.length == 20
}

test "one that would fit by itself was crowded out, for time or for order" {
  expect reasons(`{describe: a a a | a a} {describe high: b} {pause 2}`) == [:crowded_out]
  expect reasons(`{describe before end: a a} {describe high: b} {pause 1} No. {pause 2}`)
    == [:crowded_out]
}

test "the need that's named is the first unmet one of the first wording that would fit" {
  found = reasons(`
    {describe: x y z} Yes. {describe: w} {pause 1} No.
    {describe needs "w": needs "x": a a | needs "y" needs "x": a | needs "z": a} {pause 1}
    `)
  expect found is [:no_pause, :unmet(need)] and need.quote == "y"
}

test "no need is named if a wording that would fit has all that it needs" {
  expect reasons(`{describe: x} Yes. {describe low: needs "x": a | b} {describe: c} {pause 1}`)
    == [:no_pause, :crowded_out]
}
