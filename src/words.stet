// Splits text into spoken words, for timing a description and for quoting the actors.
import unicode

pub data Word {
  // The word as it's written, with the punctuation and space around it, so that joining
  // neighboring words gives back their text.
  text: Text,
  // The word without case or punctuation, for comparing it with another.
  key: Text,
}

// A selector only chooses how the character before it is drawn, though Unicode classes it with the
// accents. It stays with that character, and never makes a word or changes one.
pub fn is_variation_selector(c: Char) -> Bool {
  c is '\u{fe00}'..='\u{fe0f}' | '\u{e0100}'..='\u{e01ef}'
}

fn is_word_char(c: Char) -> Bool {
  unicode.is_letter(c)
    or unicode.is_digit(c)
    or (unicode.category(c) is :nonspacing_mark | :spacing_mark and not is_variation_selector(c))
}

fn is_apostrophe(c: Char) -> Bool { c is '\'' | '’' }

// A hyphen counts here, so that "well-known" is quoted in one piece.
fn may_be_in_word(c: Char) -> Bool { is_word_char(c) or is_apostrophe(c) or c == '-' }

pub fn may_continue_word(text: Str) -> Bool { text.chars.first() is some(c) and may_be_in_word(c) }

pub fn may_end_mid_word(text: Str) -> Bool {
  (shown, _) = unicode.split_suffix_where(text, c => is_variation_selector(c))
  (_, ending) = unicode.split_suffix_where(shown, c => may_be_in_word(c))
  not ending.is_empty()
}

pub fn is_punctuation(c: Char) -> Bool { unicode.category(c).label.starts_with("P") }

// Returns what follows the last word's last letter or digit, or none if `text` has no word.
pub fn after_last_word(text: Str) -> Str? {
  (head, ending) = unicode.split_suffix_where(text, c => not is_word_char(c))
  if head.is_empty() { none } else { ending }
}

// Puts text on one line, with single spaces between its words and none around them.
pub fn on_one_line(text: Str) -> Text { unicode.words(text).join(" ") }

// A word may have these in it, but they aren't in its key.
fn is_silent(c: Char) -> Bool { is_apostrophe(c) or is_variation_selector(c) }

fn key_of(word: Str) -> Text {
  var letters = ""
  for c in word.chars {
    if not is_silent(c) { letters.push_char(c) }
  }

  unicode.name_key(letters)
}

// Any punctuation but an apostrophe ends a word, so "well-known" is two words and "don't" is one.
pub fn split(text: Str) -> List<Word> {
  var found = List<Word>()
  for chunk in unicode.words(text) {
    var (opening, rest) = unicode.split_prefix_where(chunk, c => not is_word_char(c))
    while not rest.is_empty() {
      (word, after) = unicode.split_prefix_where(rest, c => is_word_char(c) or is_silent(c))
      (closing, next) = unicode.split_prefix_where(after, c => not is_word_char(c))
      found.push(Word { text: "{opening}{word}{closing}", key: key_of(word) })
      opening = ""
      rest = next
    }

    // If `opening` is left, the chunk is punctuation alone, such as a dash between spaces.
    if edit found.last() is some(last) { last.text.add("{opening} ") }
  }

  found
}

// Returns the words by which a quote is matched.
pub fn keys(text: Str) -> List<Text> { split(text).map(word => word.key) }

fn is_spoken_symbol(c: Char) -> Bool {
  c is '&' | '%' | '@' | '+' | '=' | '#' | '°' | '×' | '÷'
    or unicode.category(c) is :currency_symbol | :other_number | :letter_number
}

// The symbols that NOTES.md lists. The claim has a list of its own, so that none is dropped
// unnoticed.
spec fn is_read_aloud(c: Char) -> Bool {
  ['&', '%', '@', '+', '=', '#', '°', '×', '÷'].has(c)
    or unicode.category(c) is :currency_symbol | :other_number | :letter_number
}

// Counts a word's digits, and the runs of letters around them, so "9pm" is two. The key has no
// apostrophes to break a run.
fn spoken_parts(word: Word) -> Size {
  runs = unicode.split_where(word.key, c => unicode.is_digit(c))
  digits = word.key.char_list().count(c => unicode.is_digit(c))
  digits + runs.count(run => run.char_list().any(c => unicode.is_letter(c)))
}

// Counts the words that it takes to say `text`. A number takes longer to say than to write, so each
// digit counts as a word, and so does a symbol such as &.
pub fn spoken_count(text: Str) -> Size {
  // No word and no symbol is said in no time.
  claim result >= split(text).size + text.char_list().count(c => is_read_aloud(c))

  symbols = text.char_list().count(c => is_spoken_symbol(c))
  symbols + split(text).sum(word => max(spoken_parts(word), 1))
}
