// Reads one of the describer's marks, which is the text between a pair of braces.
import unicode
import ./timing { Pace, Tenths }
import ./words

pub type Priority = high | medium | low

pub type Wording {
  pub readonly text: Text,
  pub readonly word_count: Size,
  // The words that have to be said before it, as they were typed. The mark's come before its own.
  pub readonly needs: List<Text> = [],
}
  // A wording is timed by the very text that's printed for it.
  claim @word_count == words.spoken_count(@text) and @word_count > 0

Wording is Equal

// One end of the stretch of text in which a description makes sense.
pub type Bound = nearest_word | quote(Text) | scene_edge

pub data Note {
  priority: Priority,
  is_surprise: Bool,
  after: Bound,
  before: Bound,
  // The preferred wording, and then the shorter ones.
  wordings: List<Wording>,
}

pub type Mark = pace(Pace) | pause(Tenths) | silence(Tenths) | describe(Note) | comment

pub data BadMark { message: Text }

pub fn parse(inside: Str) -> Mark {
  text = words.on_one_line(inside)
  (name, rest) = cut_keyword(text)
  match name {
    "pace" => :pace(parse_pace(rest))
    "pause" => :pause(parse_length(name, rest))
    "silence" => :silence(parse_length(name, rest))
    "describe" => :describe(parse_note(rest))
    "comment" => :comment
    else => fail BadMark { message: "a mark begins with describe, pause, silence, pace or comment" }
  }
}

// Returns the letters at the start of `text`, in lower case, and what follows them.
fn cut_keyword(text: Str) -> (Text, Str) {
  (keyword, rest) = unicode.split_prefix_where(text, c => unicode.is_letter(c))
  (keyword.lower_ascii(), rest.trim_start())
}

fn parse_pace(text: Str) -> Pace {
  timing.parse_pace(text)
    else fail BadMark { message: `a pace is a whole number of words a minute, as in {pace 160}` }
}

fn parse_length(name: Str, text: Str) -> Tenths {
  timing.parse_seconds(text)
    else fail BadMark { message: "a {name} needs its length in seconds, as in \{{name} 2.5}" }
}

type Option = priority(Priority) | surprise | after(Bound) | before(Bound) | needs(Text)

table option_kind(option: Option) -> Str {
  :priority(_) => "a priority"
  :surprise    => "'surprise'"
  :after(_)    => "'after'"
  :before(_)   => "'before'"
  :needs(_)    => "'needs'"
}

// All that's given between "describe" and the colon, and the text that follows the colon.
data Options {
  priority: Priority = :medium,
  is_surprise: Bool = false,
  after: Bound = :nearest_word,
  before: Bound = :nearest_word,
  needs: List<Text> = [],
  rest: Str,
}

// Reads what follows "describe": the options, in any order, and then a colon and the wordings.
fn parse_note(text: Str) -> Note {
  // The note is a surprise just if its options say so, and their needs apply to every wording.
  claim if succeeds {
    cut_options(text) returns options
      and result.is_surprise == options.is_surprise
      and every quote in options.needs {
        every wording in result.wordings { wording.needs.has(quote) }
      }
  }

  Options { priority, is_surprise, after, before, needs, rest } = cut_options(text)
  Note { priority, is_surprise, after, before, wordings: parse_wordings(rest, needs) }
}

fn cut_options(text: Str) -> Options {
  // It's a surprise just if that option was read, whatever came before or after it.
  claim if succeeds {
    result.is_surprise == any cut_option(_) returned (option, _) { option is :surprise }
  }

  // No need that was read is lost.
  claim if succeeds {
    every cut_option(_) returned cut {
      if cut is (:needs(quote), _) { result.needs.has(quote) }
    }
  }

  var options = Options { rest: text }, given = Set<Text>()
  while not options.rest.starts_with(":") {
    (option, after_option) = cut_option(options.rest)
    options.rest = after_option
    kind = option_kind(option)
    if option is not :needs(_) and not given.add(kind) {
      fail BadMark { message: "{kind} is given twice" }
    }

    match option {
      :priority(priority) => options.priority = priority
      :surprise => options.is_surprise = true
      :after(bound) => options.after = bound
      :before(bound) => options.before = bound
      :needs(quote) => options.needs.push(quote)
    }
  }

  options.rest = options.rest.trim_prefix(":")
  options
}

// Returns the option at the start of `text`, and what follows it.
fn cut_option(text: Str) -> (Option, Str) {
  from text
  claim if succeeds {
    (result.0 is :surprise) == (cut_keyword(text).0 == "surprise")
  }

  (name, rest) = cut_keyword(text)
  if Priority.from_name(name) is some(priority) { return (:priority(priority), rest) }
  match name {
    "surprise" => (:surprise, rest)
    "after" => {
      (bound, after_bound) = cut_bound(rest, name, edge: "start")
      (:after(bound), after_bound)
    }
    "before" => {
      (bound, after_bound) = cut_bound(rest, name, edge: "end")
      (:before(bound), after_bound)
    }
    "needs" => {
      (quote, after_quote) = cut_need(rest)
      (:needs(quote), after_quote)
    }
    else => fail unknown_option(name)
  }
}

fn unknown_option(option: Str) -> BadMark {
  found = if option.is_empty() { "" } else { ", but found '{option}'" }
  BadMark {
    message: "expected high, medium, low, surprise, after, before, needs or a colon and the "
      + "wordings{found}",
  }
}

// Word processors turn straight quotation marks into curly ones, so either kind will do.
fn is_quotation_mark(c: Char) -> Bool { c is '"' | '“' | '”' }

// Returns the bound at the start of `text`, and what follows it.
fn cut_bound(text: Str, option: Str, edge: Str) -> (Bound, Str) {
  from text

  (keyword, after_keyword) = cut_keyword(text)
  if keyword == edge { return (:scene_edge, after_keyword) }

  (quote, rest) = cut_quote(text) else fail BadMark {
    message: "'{option}' needs some of the actors' words in double quotes, or the word {edge}",
  }

  (:quote(quote), rest)
}

// Returns the quoted words at the start of `text`, and what follows them.
fn cut_quote(text: Str) -> (Str, Str)? {
  (opening, inside) = unicode.split_prefix_where(text, c => is_quotation_mark(c))
  (quote, at_closing) = unicode.split_prefix_where(inside, c => not is_quotation_mark(c))
  (closing, rest) = unicode.split_prefix_where(at_closing, c => is_quotation_mark(c))
  if opening.is_empty() or closing.is_empty() or words.split(quote).is_empty() { return none }
  (quote, rest.trim_start())
}

// Reads what follows "needs".
fn cut_need(text: Str) -> (Str, Str) {
  cut_quote(text) else fail BadMark {
    message: "'needs' takes some words of an earlier description, in double quotes",
  }
}

// How a wording begins, or what's left of one.
type Opening =
  | need(from_quote: Str)  // "needs" and a double quotation mark.
  | mistyped_need  // "needs", and either another kind of quotation mark or a colon later on.
  | other

fn opening_of(text: Str) -> Opening {
  (keyword, rest) = cut_keyword(text)
  if keyword != "needs" { return :other }
  next = rest.chars.first() else return :other
  if is_quotation_mark(next) { return :need(rest) }
  if looks_like_quotation_mark(next) or rest.has(':') { :mistyped_need } else { :other }
}

// The first and the last code of each range, in turn.
const quotation_mark_ranges: List<Int> =
  unicode.property_ranges("Quotation_Mark") else panic("Unicode has this property")

// Backticks and ornaments are typed in place of quotation marks too.
fn looks_like_quotation_mark(c: Char) -> Bool {
  c is '`' | '❛'..='❠' | '❮' | '❯'
    or quotation_mark_ranges.chunks(2).any(range => range[0] <= Int(c) <= range[1])
}

data WordingParts { own_needs: List<Text>, to_say: Str }

fn cut_own_needs(text: Str) -> WordingParts {
  // A wording that doesn't begin with a need is said whole, and one that does never loses it.
  claim if opening_of(text) is :need(_) {
    if succeeds { not result.own_needs.is_empty() }
  } else {
    succeeds and result.own_needs.is_empty() and result.to_say == text
  }

  var own_needs = List<Text>(), rest = text
  while opening_of(rest) is :need(from_quote) {
    (quote, after_quote) = cut_need(from_quote)
    own_needs.push(quote)
    rest = after_quote
  }

  if own_needs.is_empty() { return WordingParts { own_needs, to_say: text } }
  after_colon = rest.strip_prefix(":")
    else fail BadMark { message: "a wording's needs end with a colon, before the words to say" }
  WordingParts { own_needs, to_say: after_colon.trim_start() }
}

// Returns true if `text` begins with one or more options and then a colon.
fn begins_with_options(text: Str) -> Bool {
  if not text.has(':') { return false }
  var rest = text
  loop {
    (_, after_option) = cut_option(rest) catch _ { return false }
    if after_option.starts_with(":") { return true }
    rest = after_option
  }
}

// If a stray need or option were taken for words to say, she would read it out, and it would hold
// nothing back. A need is an option too, so where both fit, the message is the one about needs.
fn check_words_to_say(text: Str) {
  message: Text = match opening_of(text) {
    :need(_) =>
      `a wording's needs all go before one colon, as in needs "hat" needs "gun": He fires.`
    :mistyped_need => "a wording that begins with 'needs' takes double quotes and one colon, as in "
      + `needs "a letter": She burns it.`
    :other if begins_with_options(text) =>
      `a mark's options all go before its first colon, as in {describe high surprise: A gun.}`
    :other => return
  }

  fail BadMark { message }
}

// `shared_needs` are the mark's, which apply to every wording.
fn parse_wordings(text: Str, shared_needs: List<Text>) -> List<Wording> {
  claim if succeeds {
    result.size == text.parts('|').size and every at, wording in result {
      cut_own_needs(text.parts('|')[at].trim()) returns parts
        and wording.text == parts.to_say
        and wording.needs == shared_needs + parts.own_needs
    }
  }

  // A need is never taken for words to say, even if it's mistyped.
  claim if succeeds {
    every wording in result { opening_of(wording.text) is :other }
  }

  var wordings = List<Wording>()
  for part in text.split('|') {
    WordingParts { own_needs, to_say } = cut_own_needs(part.trim())
    check_words_to_say(to_say)
    word_count = words.spoken_count(to_say)
    if word_count == 0 { fail BadMark { message: "a wording has no words" } }
    wordings.push(Wording { text: to_say, word_count, needs: shared_needs + own_needs })
  }

  wordings
}
