import random
import ./reader

// Lists each spoken word, after its speaker, as a cue would quote it.
fn spoken(text: Str) -> List<Text> {
  reader.read(text, pace: 60).beats.filter_map(beat => {
    :word(said) = beat else return none
    "{said.speaker}>{said.word.text.trim_end()}"
  })
}

test "comments anywhere inside a word leave it as it was" {
  word = each("Ben's", "'tis", "well-known", "1920s")
  at = each(1..word.size)
  comments = each(`{comment}`, `{comment: a}{comment: b}`, "\{comment: a\nb}")
  expect spoken("A: so {word[..at]}{comments}{word[at..]} so") == spoken("A: so {word} so")
}

test "any other mark, a direction or a space still splits a word" {
  between = each(
    `{pause 1}`,
    `{silence 1}`,
    `{pace 90}`,
    `{describe: Hi.}`,
    `{comment}{pause 1}{comment}`,
    `[{comment}]`,
    `(){comment}`,
    `{comment} {comment}`,
    "\n\{comment}",
    "\{comment}\n",
  )
  expect spoken("A: to{between}day") == ["A>to", "A>day"]
}

test "a comment in a word doesn't hide a name or a heading" {
  expect spoken("A: Bye\{comment:\n}BEN (low): Hi") == ["A>Bye", "BEN>Hi"]
  expect spoken("A: Bye\{comment:\n}# Two\nHi") == ["A>Bye", ">Hi"]
  expect spoken("A: Bye\nBEN\{comment}:Hi") == ["A>Bye", "BEN>Hi"]
}

// A word as it should be quoted. `scene` counts the headings before it.
data Said { scene: Int, speaker: Text, text: Text, is_punctuated: Bool }

const drawn_words = [("so", false), ("“café", false), ("5€", false), ("oh,", true), ("no —", true)]
const drawn_punctuation = ["?", ",", "…”", "—", "!?", ".", "»", "。"]

const drawn_asides = [
  "(she sits)",
  "[He\nturns.]",
  "[…]",
  `[He {pause 1}, turns]`,
  `{pause 1}`,
  `{silence 1}`,
  `{comment}`,
  "\{describe: She\nsits.}",
]

test "punctuation after any mark or direction goes to just the word that it should" {
  var rng = random.new(1), joined = 0
  for _ in 0..3000 {
    var text = "", said = List<Said>(), scene = 0, speaker = ""
    for _ in 0..12 {
      aside = ["", " ", "\n"][rng.below(3)] + drawn_asides[rng.below(drawn_asides.size)]
      punctuation = drawn_punctuation[rng.below(drawn_punctuation.size)]
      match rng.below(14) {
        0 => {
          text += "\n# Scene\n"
          (scene, speaker) = (scene + 1, "")
        }
        1 | 2 => {
          speaker = ["ANN", "BEN"][rng.below(2)]
          text += "\n{speaker}{["", " (low)"][rng.below(2)]}:"
        }
        3..=6 => {
          (word, is_punctuated) = drawn_words[rng.below(drawn_words.size)]
          text += " {word}"
          said.push(Said { scene, speaker, text: word, is_punctuated })
        }
        7 => {
          text += "{aside}{punctuation}go"
          said.push(Said { scene, speaker, text: "{punctuation}go", is_punctuated: false })
        }
        8 => text += aside + ["", " {punctuation}", "½"][rng.below(3)]
        else => {
          text += aside + punctuation
          edit last = said.last() else continue
          if last.scene != scene or last.speaker != speaker or last.is_punctuated { continue }
          last.text += punctuation
          last.is_punctuated = true
          joined += 1
        }
      }
    }

    expect (text, spoken(text)) == (text, said.map(word => "{word.speaker}>{word.text}"))
  }

  expect joined > 2000
}

test "a variation selector changes no word, whatever marks and punctuation are around it" {
  symbols: List<Text> = ["☎", "ℹ", "‼", "5", "↔"]
  parts = symbols + ["so", " ", "'", "-", "?", `{comment}`, `{pause 1}`, "[Off.]"]
  var rng = random.new(1)
  for _ in 0..5000 {
    drawn = List.filled_by(6, _ => parts[rng.below(parts.size)])
    text = drawn.map(part => if symbols.has(part) { "{part}\u{fe0f}" } else { part }).join("")
    var expected = spoken(drawn.join("")).join("|")
    for symbol in symbols { expected = expected.replace(symbol, "{symbol}\u{fe0f}") }
    expect (text, spoken(text).join("|")) == (text, expected)
  }
}
