import ./reader

// Lists each wording that's said, with any fallback after a slash. A word takes a second.
fn rows(text: Str) -> List<Text> {
  play = reader.read(text, pace: 60)
  plan = planner.best_plan(play)
  fallbacks = choose_fallbacks(play, plan)
  plan.map(placement => {
    wordings = play.descriptions[placement.description].wordings
    said = wordings[placement.wording].text
    if fallbacks.get(placement.description) is some(at) {
      "{said} / {wordings[at].text}"
    } else {
      said
    }
  })
}

test "the fallback is the first of the quickest wordings" {
  expect rows(`{describe: a a a a | b b b | c c | d d | e e e} {pause 9}`) == ["a a a a / c c"]
  expect rows(`{describe: a a a a | 101 | b b} {pause 9}`) == ["a a a a / b b"]
}

test "there's no fallback unless it has fewer words than what's said" {
  expect rows(`{describe: a a} {describe: b b | c c | d d d} {pause 9}`) == ["a a", "b b"]
  expect rows(`{describe: a a a | b b | c c} {pause 2}`) == ["b b"]
  expect rows(`{describe: a a a | b b} {pause 1}`).is_empty()
  expect rows("").is_empty()
}

test "a fallback keeps all the words that later wordings need" {
  source = `{describe: a red hat and gun | red hat gun | hat gun | red hat | hat | it}`
  expect rows(source + `{describe needs "hat": b} {pause 9}`)[0].ends_with("/ hat")
  expect rows(source + `{describe needs "red hat": b} {describe needs "gun": c} {pause 9}`)[0]
    .ends_with("/ red hat gun")
  expect rows(source + `{describe needs "and": b} {pause 9}`)[0] == "a red hat and gun"
}

test "it keeps them even if the later fallback could do without" {
  expect rows(`{describe: a hat | it} {describe: needs "hat": b b | c} {pause 9}`)
    == ["a hat", "b b / c"]
}

test "it needn't keep words for a wording that isn't said" {
  source = `{describe: a hat | it} {pause 2} Yes. `
  expect rows(source + `{describe needs "hat": b}`) == ["a hat / it"]
  expect rows(source + `{describe: needs "hat": b b | c} {pause 1}`) == ["a hat / it", "c"]
}

const needy = `{describe: b b b | needs "hat": c | d d} {pause 3}`

test "a fallback's own needs are met by both rows of their source" {
  expect rows(`{describe: a hat} {pause 2} Yes. ` + needy) == ["a hat", "b b b / c"]
  expect rows(`{describe: a hat | hat} {pause 2} Yes. ` + needy) == ["a hat / hat", "b b b / c"]
}

test "a wording is passed over if its source is left out, or either row of it lacks the words" {
  expect rows(`{describe: a hat} Yes. ` + needy) == ["b b b / d d"]
  expect rows(`{describe: a hat | it} {pause 1} Yes. ` + needy) == ["it", "b b b / d d"]
  expect rows(`{describe: a cap | hat} {pause 2} Yes. ` + needy) == ["a cap / hat", "b b b / d d"]
  expect rows(`{describe: a red hat | a hat | it} {pause 3} Yes. ` + needy)
    == ["a red hat / it", "b b b / d d"]
}
