import random
import unicode

fn refusal(inside: Str) -> Text {
  _ = parse(inside) catch e { return e.message }
  "accepted"
}

// Lists each wording's needs, its text and the words that it's timed as.
fn needs_of(inside: Str) -> List<Text> {
  :describe(note) = parse(inside) else panic("it's a description")
  note.wordings.map(wording => "{wording.needs.join("/")} > {wording.text} > {wording.word_count}")
}

// Wherever a wording's words to say may begin.
const wording_starts = ["describe:", "describe low: Hi. |", `describe: needs "hat":`]

test "the simple marks" {
  expect parse("pace 160") == :pace(160)
  expect parse(" Pause\n 2.5s ") == :pause(25)
  expect parse("silence 4") == :silence(40)
  expect parse("comment: ask about the hat") == :comment
}

test "a description needs only a wording" {
  expect parse("describe: She waves.") == :describe(Note {
    priority: :medium,
    is_surprise: false,
    after: :nearest_word,
    before: :nearest_word,
    wordings: [Wording { text: "She waves.", word_count: 2 }],
  })
}

test "a description with every option" {
  expect parse(`describe before “Look: there” surprise high after start: A sign: Exit. | A sign.`)
    == :describe(Note {
      priority: :high,
      is_surprise: true,
      after: :scene_edge,
      before: :quote("Look: there"),
      wordings: [
        Wording { text: "A sign: Exit.", word_count: 3 },
        Wording { text: "A sign.", word_count: 2 },
      ],
    })
}

test "the options mean the same in every order" {
  priority = each(Priority.all)
  var left: List<Text> = [priority.name, "surprise", `after "a b"`, "before end"], options = ""
  while not left.is_empty() { options += " " + left.remove(each(0..left.size)) }
  :describe(note) = parse("describe{options}: Hi.") else panic("it's a description")
  expect (note.priority, note.is_surprise) == (priority, true)
  expect note.after == :quote("a b") and note.before == :scene_edge
}

test "an option's name means nothing inside a quote or a wording" {
  expect parse(`describe after "high surprise": low surprise`) is :describe(note)
    and note.priority == :medium
    and not note.is_surprise
}

test "a misspelled surprise is refused, and not taken for an ordinary description" {
  expect refusal("describe suprise: He fires.")
    == "expected high, medium, low, surprise, after, before, needs or a colon and the wordings, "
      + "but found 'suprise'"
}

test "each mistake is explained" {
  expect refusal("puase 3") == "a mark begins with describe, pause, silence, pace or comment"
  expect refusal("pause") == `a pause needs its length in seconds, as in {pause 2.5}`
  expect refusal("silence long") == `a silence needs its length in seconds, as in {silence 2.5}`
  expect refusal("pace 0") == `a pace is a whole number of words a minute, as in {pace 160}`
  expect refusal("describe high")
    == "expected high, medium, low, surprise, after, before, needs or a colon and the wordings"
  expect refusal("describe high low: Hi.") == "a priority is given twice"
  expect refusal(`describe after "a" after "b": Hi.`) == "'after' is given twice"
  expect refusal(each("describe:", "describe: Hi. |", "describe: …")) == "a wording has no words"
}

test "a bound is a quote or the right edge of the scene" {
  bound = each("", "end", "home", `"home`, `""`, `"…"`)
  expect refusal("describe after {bound}: Hi.")
    == "'after' needs some of the actors' words in double quotes, or the word start"
}

test "a mark's needs apply to every wording, and come before a wording's own" {
  expect needs_of(`describe needs "hat" low NEEDS “A gun!”: Bang. | needs "x" Needs"y" : He fires.`)
    == ["hat/A gun! > Bang. > 1", "hat/A gun!/x/y > He fires. > 2"]
  expect needs_of(`describe: needs "a letter": She burns it. | Fire.`)
    == ["a letter > She burns it. > 3", " > Fire. > 1"]
}

test "only the first colon after a wording's needs ends them" {
  expect needs_of(`describe needs "a|b": needs "sign: exit": It says: go.`)
    == ["a|b/sign: exit > It says: go. > 3"]
}

test "the words after a wording's colon can't begin with another need" {
  rest = each(` needs "gun": Bang.`, `NEEDS“gun”: Bang.`, "\n needs \"gun\" badly.", ` needs "`)
  start = each("describe:", `describe needs "x": Hi. |`)
  expect refusal("{start} needs \"hat\":{rest}")
    == `a wording's needs all go before one colon, as in needs "hat" needs "gun": He fires.`
}

test "a wording has no needs unless it begins with the keyword and a quotation mark" {
  text = each("Needs a wash.", `He needs "help": now.`, `Needless "to say": no.`, "needs")
  expect needs_of("describe: {text}")[0].starts_with(" > {text} > ")
  expect needs_of("describe: needs \"hat\": {text}")[0].starts_with("hat > {text} > ")
}

test "words to say can't begin with the keyword and have a colon anywhere" {
  text = each("Needs a wash: badly.", "needs: Hi.", "Needs must, at 10:30.")
  expect refusal("{each(wording_starts)} {text}").starts_with("a wording that begins with 'needs'")
}

test "a wording that only resembles a need or an option is said" {
  text = each("After a moment: darkness.", "Needs must, and he goes.", "Highs: lows.", ": Hi.")
  expect needs_of("describe: {text}")[0].starts_with(" > {text} > ")
}

test "a need has some words, in quotes" {
  expect refusal(
    each(
      `describe needs: Hi.`,
      `describe needs hat: Hi.`,
      `describe needs "": Hi.`,
      `describe needs " … ": Hi.`,
      `describe needs "hat: Hi.`,
      `describe: needs "": Hi.`,
      `describe: Hello. | needs "hat: Hi.`,
      `describe: needs "hat: Hello. | needs "hat": Hi.`,
    )
  ) == "'needs' takes some words of an earlier description, in double quotes"
}

test "a wording's needs are followed by a colon and words to say" {
  rest = each("", " Hi.", " high: Hi.", " needs gun: Hi.", `, needs "gun": Hi.`, " | Hi: there.")
  expect refusal("describe: needs \"hat\"{rest}")
    == "a wording's needs end with a colon, before the words to say"
  expect refusal(`describe: needs "hat":` + each("", " …", " | Hi.")) == "a wording has no words"
}

// Returns every character that Unicode calls a quotation mark, and others that are typed for one.
fn quotation_marks() -> List<Text> {
  ranges = unicode.property_ranges("Quotation_Mark") else panic("Unicode has this property")
  var found: List<Text> = ["`", "❛", "\u{275d}", "❮"]
  for range in ranges.chunks(2) {
    for code in range[0]..=range[1] {
      found.push("{Char.of(u32(code)) else panic("it's a character")}")
    }
  }

  found
}

test "a need is read or refused, and never said, however it's quoted" {
  mark = each(quotation_marks() + [""])
  (keyword, start) = (each("needs ", "NEEDS\n"), each(wording_starts))
  colon = if mark == "" { ":" } else { each(":", "") }
  inside = "{start} {keyword}{mark}a letter{mark}{colon} She burns it."
  is_well_typed = mark is "\"" | "“" | "”" and colon == ":" and not start.contains("needs")
  if is_well_typed {
    expect needs_of(inside).last() == "a letter > She burns it. > 3"
  } else {
    expect refusal(inside) != "accepted"
  }
}

test "options that end with a colon are never said, and the same words in a sentence are" {
  options = [
    "high",
    "Medium",
    "LOW",
    "surprise",
    "after start",
    "Before end",
    `after "a: b"`,
    "before“go”",
    `needs "hat"`,
  ]
  var rng = random.new(1)
  for _ in 0..3000 {
    // A wording may begin with its own needs, so the first option is another kind.
    var run: Text = options[rng.below(options.size - 1)]
    for _ in 0..rng.below(4) { run += " {options[rng.below(options.size)]}" }
    start = wording_starts[rng.below(wording_starts.size)]
    misplaced = "{start} {run}{[":", " : ", "\n:"][rng.below(3)]}A gun."
    expect (misplaced, refusal(misplaced) == "accepted") == (misplaced, false)

    sentence = ["{run}.", "{run} tide: boats.", "Ben is {run}: boats."][rng.below(3)]
    expect needs_of("{start} {sentence}").last() is some(read) and read.contains("> {sentence} >")
  }
}
