// Draws random scripts for the model tests. A script is a list of tokens, and what it means is
// worked out from those, with none of the program's code. Every position here is among the tokens.
import random
import unicode

// There are few words, so that quotes and cues are often said more than once.
pub table Word | spellings: [Str; 3] {
  oh           | ["oh", "Oh,", "OH!"]
  dont         | ["don't", "Don’t.", "dont?"]
  cafe         | ["café", "Cafe\u{301};", "‘CAFÉ’"]
}

pub type Bound = nearest_word | scene_edge | quote(List<Word>)

// The words that a need may quote. The actors say one of them too, which mustn't count.
pub table Thing | spellings: [Str; 3] {
  oh            | ["oh", "Oh,", "OH!"]
  urn           | ["urn", "Urn:", "URN"]
  urns          | ["urns", "urn's", "Urn’s"]
  red           | ["red", "(red)", "Red…"]
}

pub data Need { things: List<Thing>, typed: Text }

// `things` are the last words of `text`.
pub data Wording { text: Text, word_count: Int, things: List<Thing> = [], needs: List<Need> = [] }

pub data Note {
  rank: Int,  // 0 is the highest priority.
  is_surprise: Bool,
  after: Bound,
  before: Bound,
  wordings: List<Wording>,
  needs: List<Need> = [],
}

pub type Token =
  | heading(Text)
  | speaker(Text)
  | word(Word, spelling: Text)
  | direction(Text)
  | pause(Int)
  | silence(Int)
  | note(Note)
  | mistyped_heading(Text)
  | stray_bracket(Text)

// `lines` has each token's line in `text`.
pub data Play { pace: Int, tokens: List<Token>, text: Text, lines: List<Int> }

// Draws a script whose quotes are all said.
pub fn play(seed: Int, size: Int, note_count: Int) -> Play {
  var rng = random.new(u64(seed))
  tokens = careful_tokens(edit rng, size, note_count)
  written(edit rng, tokens)
}

fn careful_tokens(edit rng: random.Rng, size: Int, note_count: Int) -> List<Token> {
  var tokens = random_tokens(edit rng, size, note_count)
  for at in 0..size {
    var :note(note) = tokens[at] else continue
    if stretch_edge(tokens, at, note.after, step: -1) is none { note.after = :scene_edge }
    if stretch_edge(tokens, at, note.before, step: 1) is none { note.before = :scene_edge }
    tokens[at] = :note(note)
  }

  tokens
}

// Draws a script with needs. One in `slip` of those that have no source is kept, or none if it's 0.
pub fn play_with_needs(
  seed: Int,
  size: Int,
  note_count: Int,
  slip: Int = 0,
  spare_tenths: Int = 10,
) -> Play {
  var rng = random.new(u64(seed))
  var tokens = careful_tokens(edit rng, size, note_count)
  for at in 0..size {
    // A source takes more words, so the pauses are longer.
    if tokens[at] is :pause(tenths) { tokens[at] = :pause(tenths + spare_tenths) }
    var :note(note) = tokens[at] else continue
    note.needs = random_needs(edit rng, tokens, at, slip)
    for edit wording in note.wordings {
      wording.needs = random_needs(edit rng, tokens, at, slip)
      wording.things = random_things(edit rng, count: rng.below(3))
      wording.text = "{wording.text} {spelled(edit rng, wording.things)}".trim()
      wording.word_count += wording.things.size
    }

    tokens[at] = :note(note)
  }

  written(edit rng, tokens)
}

fn random_things(edit rng: random.Rng, count: Int) -> List<Thing> {
  List.filled_by(count, _ => Thing.all[rng.below(Thing.all.size)])
}

fn spelled(edit rng: random.Rng, things: [Thing]) -> Text {
  things.map(thing => thing.spellings[rng.below(3)]).join(" ")
}

fn random_needs(edit rng: random.Rng, tokens: [Token], at: Int, slip: Int) -> List<Need> {
  var needs = List<Need>()
  while rng.below(3) == 0 {
    things = random_things(edit rng, count: if rng.below(4) == 0 { 2 } else { 1 })
    need = Need { things, typed: spelled(edit rng, things) }
    if source(tokens, at, need) is not none or (slip > 0 and rng.below(slip) == 0) {
      needs.push(need)
    }
  }

  needs
}

pub fn Wording.has(self, need: Need) -> Bool {
  for first in 0..@things.size {
    if @things[first..].starts_with(need.things) { return true }
  }

  false
}

// Returns the position of the source of a need of the note at `at`.
pub fn source(tokens: [Token], at: Int, need: Need) -> Int? {
  tokens[..at].find_last_where(
    token => token is :note(note) and note.wordings.any(wording => wording.has(need))
  )
}

pub fn Note.needs_of(self, wording: Int) -> List<Need> { @needs + @wordings[wording].needs }

pub fn Note.all_needs(self) -> List<Need> { @needs + @wordings.flat_map(wording => wording.needs) }

// Draws a script that may quote words which aren't said.
pub fn careless_play(seed: Int, size: Int, note_count: Int) -> Play {
  var rng = random.new(u64(seed))
  tokens = random_tokens(edit rng, size, note_count)
  written(edit rng, tokens)
}

// Draws a script that mostly repeats a short refrain, so that a cue's sayings often overlap.
pub fn chant(seed: Int) -> Play {
  var rng = random.new(u64(seed))
  var tokens = List<Token>(), sung = 0
  refrain = List.filled_by(rng.between(1, 7), _ => Word.all[rng.below(3)])
  for other in random_tokens(edit rng, size: 30, note_count: 0) {
    for _ in 0..rng.below(8) {
      word = refrain[sung % refrain.size]
      tokens.push(:word(word, word.spellings[rng.below(3)]))
      sung += 1
    }

    tokens.push(other)
  }

  tokens.push(:silence(10))
  written(edit rng, tokens)
}

// Draws a script in which some of the headings and names give way to a mistyped heading.
pub fn play_with_mistyped_headings(seed: Int) -> Play {
  var rng = random.new(u64(seed))
  var tokens = random_tokens(edit rng, size: 40, note_count: 4)
  for edit token in tokens {
    if token is :heading(_) | :speaker(_) and rng.below(4) == 0 {
      rest = one_of(edit rng, ["", " ", " \u{200b}", "Two", "1 fan", "2 GUARD:", "\u{200b} Two"])
      token = :mistyped_heading("#".repeat(rng.between(1, 3)) + rest)
    }
  }

  written(edit rng, tokens)
}

// Draws a scene with a bracket that's left open, and a later one that happens to close it.
pub fn play_with_stray_brackets(seed: Int) -> Play {
  var rng = random.new(u64(seed))
  var tokens = random_tokens(edit rng, size: 40, note_count: 4)
  tokens.retain(token => token is not :heading(_))
  (opener, closer) = [("(She sits.", "a)"), ("[", "]")][rng.below(2)]
  start = rng.below(tokens.size)
  tokens.insert(start, :stray_bracket(opener))
  tokens.insert(rng.between(start + 1, tokens.size), :stray_bracket(closer))
  written(edit rng, tokens)
}

fn random_tokens(edit rng: random.Rng, size: Int, note_count: Int) -> List<Token> {
  // Some scripts are nearly all talk, and others have little but pauses.
  talk = rng.between(5, 40)
  var tokens = List<Token>()
  for at in 0..size {
    word = Word.all[rng.below(3)]
    tokens.push(match rng.below(20 + talk) {
      0 => :heading("Scene {at}")
      1 | 2 => :silence(rng.below(90))
      3 => :direction(one_of(edit rng, ["Sound {at}.", "To ANN"]))
      4 => :direction("Sound (off): [{at}].")
      5..=7 => :speaker(["ANN", "McDUFF", "MRS. LINDE"][rng.below(3)])
      8..=19 => :pause(rng.below(40))
      else => :word(word, word.spellings[rng.below(3)])
    })
  }

  for _ in 0..note_count {
    at = rng.below(size)
    tokens[at] = :note(Note {
      rank: rng.below(3),
      is_surprise: rng.below(3) == 0,
      after: random_bound(edit rng),
      before: random_bound(edit rng),
      wordings: List.filled_by(1 + rng.below(3), version => random_wording(edit rng, at, version)),
    })
  }

  tokens
}

fn random_bound(edit rng: random.Rng) -> Bound {
  match rng.below(6) {
    0 => :scene_edge
    1 | 2 => :nearest_word
    else => :quote(List.filled_by(1 + rng.below(3), _ => Word.all[rng.below(3)]))
  }
}

const phrases = [
  ("go", 1),
  ("she's", 1),
  ("&", 1),
  ("well-known", 2),
  ("5%", 2),
  ("£12", 3),
  ("9pm", 2),
  ("B2B", 3),
]

// The first word is like no other, so that a page can't show the wrong wording unnoticed.
fn random_wording(edit rng: random.Rng, at: Int, version: Int) -> Wording {
  letters = "{at}".bytes.map(digit => "{Char(digit - '0' + 'a')}").join("")
  var text = "N{letters}'{"i".repeat(version + 1)}", word_count = 1
  for _ in 0..rng.below(4) {
    (phrase, count) = phrases[rng.below(phrases.size)]
    text += " {phrase}"
    word_count += count
  }

  Wording { text: text + ".", word_count }
}

// An editor shows all of these as a line's end, as a space, and as an empty margin.
const line_ends = ["\n", "\r\n", "\r", "\u{b}", "\u{85}", "\u{2028}", "\u{2029}"]
const page_breaks = ["\u{c}", " \u{c}\u{c} ", "\u{c}\n", "\n\u{c}", "\u{c}\t\r\n \u{c}"]
const spaces = [" ", " ", " ", "\t", "\u{a0}", "\u{202f}", "\u{3000}"]
const margins = ["", "", " ", "\u{a0}", "\u{c}", "\u{feff}", "\u{200b}", " \u{200e} "]

fn one_of(edit rng: random.Rng, choices: [Str]) -> Text { choices[rng.below(choices.size)] }

// Types out `text` with any kind of space and line end. A page break after some text is one too.
fn typed(edit rng: random.Rng, text: Str) -> Text {
  var output = ""
  for c in text.chars {
    output += match c {
      '\n' if not output.is_empty() and rng.below(4) == 0 => one_of(edit rng, page_breaks)
      '\n' => one_of(edit rng, line_ends)
      ' ' => one_of(edit rng, spaces)
      else => "{c}"
    }
  }

  output
}

fn Token.is_aside(self) -> Bool { self is :direction(_) | :pause(_) | :silence(_) | :note(_) }

fn Token.is_whole_line(self) -> Bool { self is :heading(_) | :mistyped_heading(_) }

fn Token.begins_line(self) -> Bool { @is_whole_line() or self is :speaker(_) }

fn written(edit rng: random.Rng, tokens: [Token]) -> Play {
  pace = rng.between(90, 179)
  var text = "", line = 1, lines = List<Int>(), owes_colon = false, line_has_text = false
  for at, token in tokens {
    // A name's colon may come after any of the directions and marks that follow the name.
    if owes_colon and (not token.is_aside() or rng.below(3) == 0) {
      text += one_of(edit rng, [":", " :"])
      (owes_colon, line_has_text) = (false, true)
    }

    // Only marks and directions may come before a heading or a name on its line.
    needs_line =
      (token.begins_line() and line_has_text) or (at > 0 and tokens[at - 1].is_whole_line())
    gap: Str = if needs_line or (not owes_colon and rng.below(3) == 0) { "\n" } else { " " }
    gap_line = line
    margin = if token.begins_line() { one_of(edit rng, margins) } else { "" }

    // A form feed after a mark or a direction has text on both sides.
    if gap == "\n" or (margin == "\u{c}" and at > 0) { line += 1 }
    lines.push(line)
    token_text = token.text(edit rng)
    line += token_text.count("\n")
    text += gap + margin + token_text
    if token is :speaker(_) { owes_colon = true }
    line_has_text = not token.is_aside() or (line_has_text and line == gap_line)
  }

  if owes_colon { text += ":" }
  Play { pace, tokens: copy tokens, text: typed(edit rng, text + "\n\{pace {pace}}"), lines }
}

fn Token.text(self, edit rng: random.Rng) -> Text {
  match self {
    :heading(title) => "# {title}"
    :speaker(name) => name
    :word(_, spelling) => with_comments(edit rng, spelling)
    :direction(text) => {
      wrapped = text.replace(" ", one_of(edit rng, [" ", "\n"]))
      if rng.below(2) == 0 { "[{wrapped}]" } else { "({wrapped})" }
    }
    :pause(tenths) => "\{pause {tenths / 10}.{tenths % 10}}"
    :silence(tenths) => "\{silence {tenths / 10}.{tenths % 10}}"
    :note(note) => note.text(edit rng)
    :mistyped_heading(text) | :stray_bracket(text) => text
  }
}

// Now and then, puts comments between a word's letters, accents and apostrophes.
fn with_comments(edit rng: random.Rng, spelling: Str) -> Text {
  var text = "", has_begun = false
  for c in spelling.chars {
    is_in_word = unicode.is_letter(c) or c is '\'' | '’' | '\u{301}'
    while has_begun and is_in_word and rng.below(12) == 0 {
      text += one_of(edit rng, [`{comment}`, `{comment: or (Bill?}`, "\{Comment: cut\nthis}"])
    }

    text.push_char(c)
    has_begun = is_in_word
  }

  text
}

pub fn Note.priority(self) -> Text { ["high", "medium", "low"][@rank] }

fn Note.text(self, edit rng: random.Rng) -> Text {
  var options: List<Text> = [
    if @rank == 1 and rng.below(2) == 0 { "" } else { @priority() },
    if @is_surprise { "surprise" } else { "" },
    @after.text(edit rng, "after", edge: "start"),
    @before.text(edit rng, "before", edge: "end"),
  ]
  rng.shuffle(edit options)
  var place = 0
  for need in @needs {
    place = rng.between(place, options.size)
    options.insert(place, need.text(edit rng))
    place += 1
  }

  wordings = @wordings.map(wording => wording.marked(edit rng))
  bar = ["|", " | ", "\n  | "][rng.below(3)]
  "\{describe {options.join(" ")}: {wordings.join(bar)}}"
}

fn Need.text(self, edit rng: random.Rng) -> Text {
  one_of(edit rng, [`needs "_"`, `Needs “_”`, `needs"_"`]).replace("_", @typed)
}

fn Wording.marked(self, edit rng: random.Rng) -> Text {
  if @needs.is_empty() { return @text }
  @needs.map(need => need.text(edit rng)).join(" ") + one_of(edit rng, [": ", ":", " : "]) + @text
}

fn Bound.text(self, edit rng: random.Rng, option: Str, edge: Str) -> Text {
  match self {
    :nearest_word => ""
    :scene_edge => "{option} {edge}"
    :quote(words) => "{option} \"{words.map(word => word.spellings[rng.below(3)]).join(" ")}\""
  }
}

// Walks away from a note, and returns the first position that's outside its stretch. Returns none
// if the bound is a quote that isn't said on that side.
pub fn stretch_edge(tokens: [Token], note: Int, bound: Bound, step: Int) -> Int? {
  var at = note, places = List<Int>(), said = List<Word>()
  while tokens.get(at) is some(token) and token is not :heading(_) {
    if token is :word(word, _) {
      places.push(at)
      said.push(word)
    }

    at += step
  }

  match bound {
    :scene_edge => at
    :nearest_word => places.first() else at
    :quote(words) => {
      wanted = if step == 1 { words } else { words.reversed() }
      for first, place in places {
        if said[first..].first_items(wanted.size) == wanted { return place }
      }

      none
    }
  }
}

pub fn Play.note(self, at: Int) -> read Note {
  :note(note) = @tokens[at] else panic("there's a note here")
  note
}

// Returns the positions of the tokens of one kind.
pub fn Play.positions(self, is_wanted: fn(Token) -> Bool) -> List<Int> {
  var found = List<Int>()
  for at, token in @tokens {
    if is_wanted(token) { found.push(at) }
  }

  found
}

pub fn Play.notes(self) -> List<Int> { @positions(token => token is :note(_)) }

pub fn Play.pauses(self) -> List<Int> { @positions(token => token is :pause(_) | :silence(_)) }

// Returns true if a surprise is marked after the pause, and is the note at `at` or comes before it.
pub fn Play.is_too_early(self, at: Int, pause: Int) -> Bool {
  pause < at and @tokens[pause..at + 1].any(token => token is :note(note) and note.is_surprise)
}

// Returns the pauses and silences in the stretch of the note at `at`.
pub fn Play.pauses_in_stretch(self, at: Int) -> List<Int> {
  after = stretch_edge(@tokens, at, @note(at).after, step: -1) else panic("its quote is said")
  before = stretch_edge(@tokens, at, @note(at).before, step: 1) else panic("its quote is said")
  @pauses().filter(pause => after < pause < before)
}
