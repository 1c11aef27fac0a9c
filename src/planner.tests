import ./reader

// Lists each wording that's said, after its pause's position. At this pace a word takes a second.
fn said(text: Str) -> List<Text> {
  play = reader.read(text, pace: 60)
  best_plan(play).map(placement => {
    wording = play.descriptions[placement.description].wordings[placement.wording]
    "{placement.pause}: {wording.text}"
  })
}

test "the fullest wording that fits is chosen" {
  note = `{describe: a b c | a b | a}`
  expect said(note + `{pause 3}`) == ["0: a b c"]
  expect said(note + `{pause 2.9}`) == ["0: a b"]
  expect said(note + `{pause 1}`) == ["0: a"]
  expect said(note + `{pause 0.9}`).is_empty()
}

test "descriptions share a pause, and the lower priority is shortened first" {
  expect said(`{describe low: a a | a} {describe high: b b | b} {pause 3}`) == ["0: a", "0: b b"]
}

test "a description is shortened before another is dropped" {
  expect said(`{describe high: a a | a} {describe low: b} {pause 2}`) == ["0: a", "0: b"]
}

test "one description outweighs any number of lower priority" {
  expect said(`{describe: a} {describe: b} {describe: c} {describe high: d d d} {pause 3}`)
    == ["0: d d d"]
}

test "a description moves to an earlier pause to make room for a later one" {
  expect said(`{pause 2} Yes. {describe after start: a a} {describe: b b} {pause 2}`)
    == ["0: a a", "1: b b"]
}

test "a description goes in the nearest pause, unless a further one holds a fuller wording" {
  play = `{pause 3} Far too long ago. {pause 2} No. {describe after start: WORDINGS}`
  expect said(play.replace("WORDINGS", "a a | a")) == ["1: a a"]
  expect said(play.replace("WORDINGS", "a a a | a")) == ["0: a a a"]
}

test "a surprise waits for its event, or isn't said" {
  expect said(`{pause 9} {describe surprise before end: a a | a} No! {pause 1}`) == ["1: a"]
  expect said(`{pause 9} {describe high surprise after start: a}`).is_empty()
}

test "whatever is written after a surprise waits for it, even if the surprise isn't said" {
  expect said(`{describe: a} {pause 9} {describe surprise: b b} {describe: c}`) == ["0: a"]
  expect said(`{pause 9} {describe surprise: b b} {pause 1} {describe: c c | c}`) == ["1: c"]
}

test "descriptions don't swap to fit" {
  expect said(`{describe before end: a a} {describe high: b} {pause 1} Yes. {pause 2}`) == ["0: b"]
}

test "a protected silence stays empty" {
  expect said(`{describe high: a} {silence 60}`).is_empty()
  expect said(`{describe high: a} {silence 60} {pause 1}`) == ["1: a"]
}

test "a script may have no descriptions or no pauses" {
  expect said(each("", `{pause 1}`, `{describe: a}`)).is_empty()
}

test "a wording is only said after what it needs, which may be in the same pause" {
  play = `{describe: a a} {describe high: needs "a": b | c c} {pause N}`
  expect said(play.replace("N", "3")) == ["0: a a", "0: b"]
  expect said(play.replace("N", "2")) == ["0: c c"]
}

test "a need isn't met by a wording without its words, or by a description that isn't its source" {
  expect said(`{describe: a a | b} {pause 1} Yes. {describe needs "a": c} {pause 1}`) == ["0: b"]
  expect said(`{describe: a} {pause 1} Yes. {describe: a} No. {describe needs "a": c} {pause 1}`)
    == ["0: a"]
}

test "a low source displaces a medium description for a high one, but not for another low one" {
  play = `{describe: a} {describe low: b} {pause 1} Yes. {describe RANK needs "b": c} {pause 1}`
  expect said(play.replace("RANK", "high")) == ["0: b", "1: c"]
  expect said(play.replace("RANK", "low")) == ["0: a"]
}

test "a source stays long while another is shortened" {
  expect said(`{describe low: a a | z} {describe high: b b | b} {describe needs "a": c} {pause 4}`)
    == ["0: a a", "0: b", "0: c"]
}

test "a source may have needs too" {
  play = `{describe low: a} {describe low needs "a": b} {describe high needs "b": c} {pause N}`
  expect said(play.replace("N", "3")) == ["0: a", "0: b", "0: c"]
  expect said(play.replace("N", "1")) == ["0: a"]
}

test "no need overruns a pause, spoils a surprise or breaks a silence" {
  source = each(
    `{describe: a a} {pause 1.9}`,
    `{pause 9} {describe surprise: a}`,
    `{describe: a} {silence 9}`,
  )
  expect said(source + ` Yes. {describe high needs "a": b} {pause 9}`).is_empty()
}
