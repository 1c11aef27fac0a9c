// Reads one of the describer's marks, which is the text between a pair of braces.
import unicode
import ./timing { Pace, Tenths }
import ./words

pub type Priority = high | medium | low

pub data Wording { text: Text, word_count: Size }

// One end of the stretch of text in which a description makes sense.
pub type Bound = nearest_word | quote(Text) | scene_edge

pub data Note {
  priority: Priority = :medium,
  is_surprise: Bool = false,
  after: Bound = :nearest_word,
  before: Bound = :nearest_word,
  // The preferred wording, and then the shorter ones.
  wordings: List<Wording> = [],
}

pub type Mark = pace(Pace) | pause(Tenths) | silence(Tenths) | describe(Note) | comment

pub data BadMark { message: Text }

pub fn parse(inside: Str) -> Mark {
  text = words.on_one_line(inside)
  (name, rest) = cut_keyword(text)
  match name {
    "pace" => :pace(parse_pace(rest))
    "pause" => :pause(parse_length(name, rest))
    "silence" => :silence(parse_length(name, rest))
    "describe" => :describe(parse_note(rest))
    "comment" => :comment
    else => fail BadMark { message: "a mark begins with describe, pause, silence, pace or comment" }
  }
}

// Returns the letters at the start of `text`, in lower case, and what follows them.
fn cut_keyword(text: Str) -> (Text, Str) {
  (keyword, rest) = unicode.split_prefix_where(text, c => unicode.is_letter(c))
  (keyword.lower_ascii(), rest.trim_start())
}

fn parse_pace(text: Str) -> Pace {
  timing.parse_pace(text)
    else fail BadMark { message: `a pace is a whole number of words a minute, as in {pace 160}` }
}

fn parse_length(name: Str, text: Str) -> Tenths {
  timing.parse_seconds(text)
    else fail BadMark { message: "a {name} needs its length in seconds, as in \{{name} 2.5}" }
}

// Reads what follows "describe": the options, in any order, and then a colon and the wordings.
fn parse_note(text: Str) -> Note {
  var note = Note {}, given = Set<Text>(), rest = text
  while not rest.starts_with(":") {
    (option, after_option) = cut_keyword(rest)
    rest = after_option
    priority = Priority.from_name(option)
    if priority is some(level) {
      note.priority = level
    } else if option == "surprise" {
      note.is_surprise = true
    } else if option == "after" {
      (note.after, rest) = cut_bound(rest, option, edge: "start")
    } else if option == "before" {
      (note.before, rest) = cut_bound(rest, option, edge: "end")
    } else {
      fail unknown_option(option)
    }

    kind = if priority is none { "'{option}'" } else { "a priority" }
    if not given.add(kind) { fail BadMark { message: "{kind} is given twice" } }
  }

  note.wordings = parse_wordings(rest.trim_prefix(":"))
  note
}

fn unknown_option(option: Str) -> BadMark {
  found = if option.is_empty() { "" } else { ", but found '{option}'" }
  BadMark {
    message: "expected high, medium, low, surprise, after, before or a colon and the wordings{found}",
  }
}

// Word processors turn straight quotation marks into curly ones, so either kind will do.
fn is_quotation_mark(c: Char) -> Bool { c is '"' | '“' | '”' }

// Returns the bound at the start of `text`, and what follows it.
fn cut_bound(text: Str, option: Str, edge: Str) -> (Bound, Str) {
  from text

  (keyword, after_keyword) = cut_keyword(text)
  if keyword == edge { return (:scene_edge, after_keyword) }

  (opening, inside) = unicode.split_prefix_where(text, c => is_quotation_mark(c))
  (quote, at_closing) = unicode.split_prefix_where(inside, c => not is_quotation_mark(c))
  (closing, rest) = unicode.split_prefix_where(at_closing, c => is_quotation_mark(c))
  if opening.is_empty() or closing.is_empty() or words.split(quote).is_empty() {
    fail BadMark {
      message: "'{option}' needs some of the actors' words in double quotes, or the word {edge}",
    }
  }

  (:quote(quote), rest.trim_start())
}

fn parse_wordings(text: Str) -> List<Wording> {
  var wordings = List<Wording>()
  for wording in text.split('|') {
    word_count = words.spoken_count(wording)
    if word_count == 0 { fail BadMark { message: "a wording has no words" } }
    wordings.push(Wording { text: wording.trim(), word_count })
  }

  wordings
}
