// Collects a stage direction's text, and matches its brackets.
import ./names { LineSoFar }
import ./words

// An opening bracket, and what had been read of its line in front of it.
pub data Bracket { line: Int, before: LineSoFar }

// A stage direction whose closing bracket is still to come.
pub type OpenDirection {
  pub readonly line: Int,
  opener: Char,
  text: Text = "",
  // The brackets that are open, including the direction's own. Each kind is matched by itself, so
  // "(a [b)" is a whole direction.
  round: List<Bracket> = [],
  square: List<Bracket> = [],
}

const ends_round = ascii_set("\{}[()\n")
const ends_square = ascii_set("\{}[](\n")
const ends_both = ascii_set("\{}[]()\n")

pub fn OpenDirection.new(opener: Char, take bracket: Bracket) -> OpenDirection {
  var direction = OpenDirection { line: bracket.line, opener }
  direction.brackets_like(opener).push(bracket)
  direction
}

fn OpenDirection.brackets_like(self, c: Char) -> edit List<Bracket> {
  if c is '[' | ']' { @square } else { @round }
}

// Returns the characters that end a run of its text. A closing bracket with no opening one doesn't.
pub fn OpenDirection.text_ends(self) -> AsciiSet {
  if @square.is_empty() { ends_round } else if @round.is_empty() { ends_square } else { ends_both }
}

pub fn OpenDirection.add_text(edit self, text: Str) { @text.add(text) }

pub fn OpenDirection.open_bracket(edit self, c: Char, take bracket: Bracket) {
  @text.push_char(c)
  @brackets_like(c).push(bracket)
}

// Returns the bracket that `c` closes.
pub fn OpenDirection.close_bracket(edit self, c: Char) -> Bracket {
  opening = @brackets_like(c).pop() else panic("a bracket like it is open")
  if not @has_ended() { @text.push_char(c) }
  opening
}

pub fn OpenDirection.has_ended(self) -> Bool { @brackets_like(@opener).is_empty() }

// Removes the text so far, and returns it if it has a word.
pub fn OpenDirection.take_text(edit self) -> Text? {
  text = words.on_one_line(replace(edit @text, ""))
  if words.split(text).is_empty() { none } else { text }
}

pub fn OpenDirection.unclosed(self) -> Text { "this {@opener} isn't closed in its paragraph" }
