import ./reader

// Lists each spoken word, after its speaker, as a cue would quote it.
fn spoken(text: Str) -> List<Text> {
  reader.read(text, pace: 60).beats.filter_map(beat => {
    :word(said) = beat else return none
    "{said.speaker}>{said.word.text.trim_end()}"
  })
}

test "comments anywhere inside a word leave it as it was" {
  word = each("Ben's", "'tis", "well-known", "1920s")
  at = each(1..word.size)
  comments = each(`{comment}`, `{comment: a}{comment: b}`, "\{comment: a\nb}")
  expect spoken("A: so {word[..at]}{comments}{word[at..]} so") == spoken("A: so {word} so")
}

test "any other mark, a direction or a space still splits a word" {
  between = each(
    `{pause 1}`,
    `{silence 1}`,
    `{pace 90}`,
    `{describe: Hi.}`,
    `{comment}{pause 1}{comment}`,
    `[{comment}]`,
    `(){comment}`,
    `{comment} {comment}`,
    "\n\{comment}",
    "\{comment}\n",
  )
  expect spoken("A: to{between}day") == ["A>to", "A>day"]
}

test "a comment in a word doesn't hide a name or a heading" {
  expect spoken("A: Bye\{comment:\n}BEN (low): Hi") == ["A>Bye", "BEN>Hi"]
  expect spoken("A: Bye\{comment:\n}# Two\nHi") == ["A>Bye", ">Hi"]
  expect spoken("A: Bye\nBEN\{comment}:Hi") == ["A>Bye", "BEN>Hi"]
}
