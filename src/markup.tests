import random
import ./drawn

fn contents(text: Str) -> List<Content> {
  markup = read(text)
  expect markup.mistakes.is_empty()
  markup.pieces.map(piece => piece.content)
}

fn mistakes(text: Str) -> List<Text> {
  read(text).mistakes.map(mistake => "{mistake.line}: {mistake.message}")
}

test "a script is cut into its pieces" {
  expect contents("## Act One\r\n\r\nMRS. LINDE: Nora! \{pause 2} [She\r\n  sits.]") == [
    :heading("Act One"),
    :speaker("MRS. LINDE"),
    :speech(" Nora! "),
    :mark(:pause(20)),
    :direction("She sits."),
  ]
}

test "a speaker may have a direction before the colon" {
  expect contents("McDUFF (aside: low): No.")
    == [:speaker("McDUFF"), :direction("aside: low"), :speech(" No.")]
}

test "other lines are speech" {
  line = each("I said this: go.", "I SAY THIS — go.", "Ben: Go.", "NO!", "My #1 fan", "10: ten")
  expect contents(line) == [:speech(line)]
}

test "any capitals that begin a line and end with a colon are a name" {
  expect contents("I SAY THIS: go.") == [:speaker("I SAY THIS"), :speech(" go.")]
}

test "capitals are only a name if they begin the line, and a colon is the next text on it" {
  text = each("NO! (She stops.) Listen: go.", "NO! (She stops.)\n: go.", "Oh [off] NO: go.")
  expect not contents(text).any(content => content is :speaker(_))
}

test "a closing bracket with no opening one is ordinary text" {
  expect contents("1) ANN: a] b") == [:speaker("1) ANN"), :speech(" a] b")]
}

test "a direction may hold brackets, marks and names" {
  expect contents("[He (slowly) [sic] turns \{silence 1}\ntoward NORA: his wife]") == [
    :direction("He (slowly) [sic] turns"),
    :mark(:silence(10)),
    :direction("toward NORA: his wife"),
  ]
}

test "a line in a direction can't name a speaker, whatever is around the name" {
  line = each(
    "NORA: his wife",
    "1) NORA: his wife",
    "[Enter Nora.] \{pause 1} NORA (low: sad) \{comment: x} [off]: Hi",
    "(Enter Nora.) VOICE AT 10:30 (a [b): Hi]",
  )
  expect mistakes("ANN: Hi.\n[He turns to\n{line}]")
    == ["2: this [ isn't closed in its paragraph before line 3 names a speaker"]
}

test "an inner bracket that closes doesn't excuse the direction" {
  expect mistakes(each("(He turns (to\nNORA): a)", "(He turns (to\nANN) NORA: a)"))
    == ["1: this ( isn't closed in its paragraph before line 2 names a speaker"]
}

test "a direction may wrap before capitals, if they don't name a speaker inside it" {
  line = each("NORA", "NORA, and slowly: sad", "NORA [low: sad]", "NORA 10:30", "(NORA: off)")
  expect contents("ANN (to\n{line}): Hi.")
    == [:speaker("ANN"), :direction("to {line}"), :speech(" Hi.")]
}

test "a mark may run over several lines, and brackets in it mean nothing" {
  expect read("\{comment (\n\n# NORA: }\n\{pause 1}").pieces
    == [Piece { line: 1, content: :mark(:comment) }, Piece { line: 4, content: :mark(:pause(10)) }]
}

test "a bracket that's left open doesn't hide the next scene" {
  expect mistakes("[Exit\n# Two\nANN: Well]") == ["1: this [ isn't closed in its paragraph"]
}

test "a # means nothing later in a line, or inside a mark or a direction" {
  text = each("ANN: #1 fan", "Oh \{pause 1} # Two", "[Door\n#5 \{pause 1} # 6]", "\{comment\n#5}")
  expect not contents(text).any(content => content is :heading(_))
}

test "a page break makes no blank line, but one alone on its line leaves that line blank" {
  expect mistakes("[She\u{c}\u{c}goes\u{c}\n\u{c}out.]\u{c}}") == [`4: this } has no { before it`]
  expect mistakes("a\u{c}\u{200b}\r\n\u{200b}\u{c}}") == [`2: this } has no { before it`]
  expect mistakes("[She\n\u{c}\ngoes.]") == ["1: this [ isn't closed in its paragraph"]
}

test "only a speaker's own colon is dropped" {
  expect contents("ANN:: a\n# Two\n: b")
    == [:speaker("ANN"), :speech(": a"), :heading("Two"), :speech(": b")]
}

test "every mistake is reported with its line" {
  text = `
    # One {pause 1}
    A: Well {pause 2
    B: {pause} (aside so

    describe: He goes.}
    [Exit
    `
  expect mistakes(text) == [
    "1: a heading can't hold a mark",
    `2: this { is never closed`,
    `3: a pause needs its length in seconds, as in {pause 2.5}`,
    "3: this ( isn't closed in its paragraph",
    `5: this } has no { before it`,
    "6: this [ isn't closed in its paragraph",
  ]
}

test "each line that begins with # starts a scene or is reported, and no other is" {
  var refused = 0
  for seed in 0..500 {
    play = drawn.play_with_mistyped_headings(seed)
    markup = read(play.text)
    headings = play.positions(token => token is :heading(_)).map(at => play.lines[at])
    mistyped = play.positions(token => token is :mistyped_heading(_)).map(at => play.lines[at])
    scenes = markup.pieces.filter(piece => piece.content is :heading(_)).map(piece => piece.line)
    expect (seed, scenes, markup.mistakes.map(each => each.line)) == (seed, headings, mistyped)
    if not mistyped.is_empty() { refused += 1 }
  }

  expect 100 < refused < 450
}

test "a direction is reported just if it would hide a name" {
  var refused = 0
  for seed in 0..3000 {
    play = drawn.play_with_stray_brackets(seed)
    markup = read(play.text)
    [open, close] = play.positions(token => token is :stray_bracket(_)) else panic("there are two")
    hides_name = play.tokens[open..close].any(token => token is :speaker(_))
    expected: List<Int> = if hides_name { [play.lines[open]] } else { [] }
    expect (seed, markup.mistakes.map(each => each.line)) == (seed, expected)
    if hides_name { refused += 1 }
  }

  expect 1000 < refused < 2000
}

// Returns the pieces with each · in their text turned into a colon.
fn with_colons(pieces: [Content]) -> List<Content> {
  pieces.map(piece => match piece {
    :speaker(name) => Content.speaker(name.replace("·", ":"))
    :speech(text) => Content.speech(text.replace("·", ":"))
    else => piece
  })
}

test "a colon between two digits is read as other punctuation is" {
  parts = ["OK", "then", " ", "\n", "(off)", ": ", " :", "7", "10·30", "1·2·3", "٩·٠٥"]
  var rng = random.new(1), names_with_times = 0
  for _ in 0..5000 {
    text = List.filled_by(8, _ => parts[rng.below(parts.size)]).join("")
    found = contents(text.replace("·", ":"))
    expect (text, found) == (text, with_colons(contents(text)))
    names_with_times += found.count(piece => piece is :speaker(name) and name.contains(":"))
  }

  expect names_with_times > 100
}

test "a colon with a digit on only one side ends a name" {
  line = each("GUARD 1: 2 men", "GUARD 1 :2 men", "GUARD 1:Halt", "GUARD:2 men", "GUARD 1(off):2")
  expect contents(line)[0] is :speaker(_)
}
