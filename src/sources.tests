import ./reader { mistakes }

// Lists each need as its description, its wording, its words and its source.
fn found(text: Str) -> List<Text> {
  var listed = List<Text>()
  for at, description in reader.read(text, pace: 60).descriptions {
    for wording, needs in description.needs {
      for need in needs {
        listed.push("{at}.{wording} {need.quote}: {need.mention.source} {need.mention.said_in}")
      }
    }
  }

  listed
}

test "the source is the nearest earlier description with the words in any wording, in any scene" {
  expect found(`
    {describe: A gun.} {describe: A thing. | Gun. | It. | Her gun.} {describe: A hat.}
    # Two
    {describe needs "gun": Bang.}
    {describe: Smoke. | needs "gun": The gun smokes.}
    {describe needs "gun": Ow. | needs "hat": Oh.}
    `)
    == [
      "3.0 gun: 1 [false, true, false, true]",
      "4.1 gun: 1 [false, true, false, true]",
      "5.0 gun: 4 [false, true]",
      "5.1 gun: 4 [false, true]",
      "5.1 hat: 2 [true]",
    ]
}

test "a need matches whatever its case and punctuation" {
  quote = each("ann's red hat", "ANNS RED-HAT!", "Ann’s", "hat")
  expect found("\{describe: Ann's red, hat.} \{describe needs \"{quote}\": Oh.}")
    == ["1.0 {quote}: 0 [true]"]
}

test "a source has whole words, together and in order, in one wording of an earlier description" {
  quote = each("urn", "hat red", "red big", "hat box", "box box", "mind", "shakes", "own", "late")
  expect mistakes(
    `
      ANN: Mind the urn. [It shakes.] {comment: urn} {describe: Urns, a red hat, big hat | box.}
      {describe needs "QUOTE": Its own. | Words.}
      {describe: Too late.}
      `.replace("QUOTE", quote)
  ) == ["2: no earlier description has the words \"{quote}\""]
}

test "another need is no source" {
  expect found(`{describe: A hat.} {describe: needs "hat": Oh.} {describe needs "hat": Ah.}`)
    == ["1.0 hat: 0 [true]", "2.0 hat: 0 [true]"]
}

test "a description whose stretch has a mistake is still a source" {
  expect mistakes(`{describe after "tea": A hat.} {describe needs "hat": Oh.}`)
    == [`1: nobody says "tea" earlier in this scene`]
}

// Each letter is a word, and each mark has a line of its own.
fn giving(letters: Str, needing: Str = "") -> Text {
  options = needing.words().map(letter => " needs \"{letter}\"").join("")
  "\{describe{options}: {letters}}\n"
}

fn too_many(line: Int) -> List<Text> {
  [
    "{line}: this makes more than 8 needs open at once: drop a need, or repeat its words in a "
      + "nearer description",
  ]
}

test "eight needs may be open at once, and only the first description to make nine is reported" {
  eight = giving("a b c d e f g h i j") + giving("x", "a b c d") + giving("x", "e f g h")
  expect mistakes(eight).is_empty()
  expect mistakes(eight + giving("x") + giving("x", "i") + giving("x", "j")) == too_many(5)
}

test "needs of matching words from one source count as one" {
  eight = giving("a b c d e f g h") + giving("x", "a b c d e f g h A b!")
  expect mistakes(eight + giving("x", "H a")).is_empty()
  expect mistakes(eight + `{describe: x | needs "a b": x}`) == too_many(3)
}

test "a need isn't open at its source or at its description" {
  first = giving("a b c d e f g h i")
  second = giving("s t u v w x y z", "a b c d e f g h")
  expect mistakes(first + second + giving("k", "s t u v w x y z")).is_empty()
  expect mistakes(first + second + giving("k", "s t u v w x y i")) == too_many(3)
}

test "a need stays open until the last description that has it" {
  play = giving("z") + giving("a b c d e f g h", "z") + giving("x", "a b c d e f g h")
  expect mistakes(play).is_empty()
  expect mistakes(play + giving("x", "z")) == too_many(4)
  expect mistakes(play + giving("z") + giving("x", "z")).is_empty()
}
