import ./reader

fn last_cue(text: Str) -> Cue {
  play = reader.read(text, pace: 60)
  cue(play, 0, play.pauses[play.pauses.size - 1].place)
}

fn first_out_cue(text: Str) -> Text? {
  play = reader.read(text, pace: 60)
  out_cue(play, play.pauses[0].place)
}

test "the cue is the last six words that are spoken" {
  expect last_cue(`ANN: I said that I'd never (sitting) come back, Ben. {pause 1} Not ever.`)
    == Cue { quotes: ["ANN: … that I'd never come back, Ben."], times_said: 1, steps: [] }
}

test "a short speech is cued with the end of the one before" {
  expect last_cue("ANN: Tell me, will you ever come back?\nBEN (low): No. \{pause 1}").quotes
    == ["ANN: … will you ever come back?", "BEN: No."]
}

test "a speaker isn't carried into the next scene" {
  play = reader.read("ANN: Goodnight.\n# Two\nWho's there? \{pause 1} Speak!", pace: 60)
  expect cue(play, 2, play.pauses[0].place).quotes == ["Who's there?"]
  expect out_cue(play, play.pauses[0].place) == "Speak!"
}

test "the colon after a speaker's name isn't quoted" {
  name = each("ANN:", "ANN :", "ANN (low):", "ANN [low] :")
  expect last_cue("{name}“Go: now.” \{pause 1}").quotes == ["ANN: “Go: now.”"]
}

test "a name is a speaker's, whatever directions and marks come before its colon" {
  between = each(
    "(taking off her\ncoat)",
    "(to Ann (her aunt))",
    "(off) [calling]",
    `{comment: the understudy}`,
    `(turning {describe: She turns (slowly).})`,
  )
  expect last_cue("ANN: Who is it?\nNORA {between}: Only me. \{pause 1}").quotes
    == ["ANN: Who is it?", "NORA: Only me."]
}

test "a mark in front of a name doesn't give the speech to the last speaker" {
  mark = each(`{pause 2}`, `{comment: cut?}`, "\{describe: She enters.\n} \{silence 1}")
  expect last_cue("ANN: Who is it?\n{mark} NORA: Only me. \{pause 1}").quotes
    == ["ANN: Who is it?", "NORA: Only me."]
}

test "a name is first on its line, wherever the direction or mark in front of it began" {
  aside =
    each("[She\nwaits.]", "\{describe: She\nwaits.}", "(She \{comment:\n} waits.) [Enter Nora.]")
  expect last_cue("ANN: Who is it? {aside} NORA: Only me. \{pause 1}").quotes
    == ["ANN: Who is it?", "NORA: Only me."]
}

test "a refrain is counted, so that a surprise isn't cued early" {
  refrain = "Here we go round the bush. "
  expect last_cue("{refrain} Again! {refrain} \{pause 1}").times_said == 2
  expect last_cue("{refrain.repeat(4)} \{pause 1}").times_said == 4
}

test "a cue that has reached back may quote several speakers" {
  expect last_cue("ANN: Stop. No, no, no, no!\nBEN: No, no, no, no! \{pause 1}")
    == Cue { quotes: ["ANN: … No, no, no, no!", "BEN: No, no, no, no!"], times_said: 1, steps: [] }
}

test "directions and unused pauses after the words are part of the cue" {
  expect last_cue(`{pause 9} Go. {pause 1} {pause 1.5} [A shot.] {pause 2} {pause 3}`).steps
    == [:wait(25), :direction("A shot."), :wait(20)]
}

test "there may be no words to go on" {
  expect last_cue(`{pause 1}`) == Cue { quotes: [], times_said: 0, steps: [] }
}

test "the out cue is the start of the next speech" {
  expect first_out_cue("\{pause 1} [He sits.]\nBEN: So this is it, then.")
    == "BEN: So this is it, …"
  expect first_out_cue("\{pause 1}\nBEN: No.\nANN: Yes.") == "BEN: No."
  expect first_out_cue(each("\{pause 1} \{silence 1} No.", "\{pause 1}\n# Two\nNo.")) is none
}
