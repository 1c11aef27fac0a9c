// Follows a speaker's name from the start of its line to its colon.
//
// Marks and directions may come between the two, as in `ANN (to Ben) {pause 1}:`. So capitals that
// begin a line are only a guess at a name. A colon confirms the guess, and any other text drops it.
import unicode
import ./lines
import ./words

// Until its colon comes, a name is taken for speech, and is the piece at this position.
data Guess { name: Text, piece: Size }

// What has been read of a line, apart from its marks and whatever is in its closed brackets.
pub type LineSoFar { has_text: Bool = false, guess: Guess? = none }

// A name whose colon has been read, and the rest of the text that had the colon.
pub data Found {
  name: Text,
  // The piece that was taken for speech, or none if the name and its colon came together.
  guessed_piece: Size?,
  speech: Str,
}

pub fn LineSoFar.new() -> LineSoFar { LineSoFar {} }

pub fn LineSoFar.is_at_start(self) -> Bool { not @has_text }

// Reads a run of text that has no mark, direction or line end in it. If it's taken for speech, it
// will be the piece at `piece`.
pub fn LineSoFar.read(edit self, text: Str, piece: Size) -> Found? {
  from text

  if lines.is_blank(text) { return none }
  begins_line = @is_at_start()
  @has_text = true
  (head, after_colon) = cut_at_colon(text)
  if after_colon is some(speech) and lines.is_blank(head) {
    guess = try @guess.take()
    return Found { name: guess.name, guessed_piece: guess.piece, speech }
  }

  @guess = none
  if not (begins_line and is_name(head)) { return none }
  name = words.on_one_line(lines.trim(head))
  if after_colon is some(speech) { return Found { name, guessed_piece: none, speech } }
  @guess = Guess { name, piece }
  none
}

// A mark or a bracket has run on to a new line. A name may begin that line, and a colon may still
// confirm the guess from the line before.
pub fn LineSoFar.wrap(edit self) { @has_text = false }

// Returns the line as it was in front of an opening bracket, for `leave_bracket`. Nothing after the
// bracket begins this line, or confirms its guess, until the bracket closes.
pub fn LineSoFar.enter_bracket(edit self) -> LineSoFar {
  replace(edit self, LineSoFar { has_text: true })
}

// Goes back to the line as it was `before` a bracket that has now closed. If a direction is still
// open around that bracket, a guess from inside is kept, since the direction would hide that name.
pub fn LineSoFar.leave_bracket(edit self, take before: LineSoFar, is_in_direction: Bool) {
  inside = replace(edit self, before)
  if is_in_direction and inside.guess is not none { @guess = inside.guess }
}

// Cuts text at the first colon that could end a name, which the one in "10:30" can't.
fn cut_at_colon(text: Str) -> (Str, Str?) {
  for at, byte in text.bytes {
    if byte != ':' { continue }
    (head, rest) = (text[..at], text[at + 1..])
    (_, digits_before) = unicode.split_suffix_where(head, c => unicode.is_digit(c))
    (digits_after, _) = unicode.split_prefix_where(rest, c => unicode.is_digit(c))
    if digits_before.is_empty() or digits_after.is_empty() { return (head, rest) }
  }

  (text, none)
}

// A name is mostly in capitals, which allows "McDUFF:" and leaves "I said this: …" as speech.
fn is_name(text: Str) -> Bool {
  letters = text.char_list()
  letters.count(c => unicode.is_upper(c)) > letters.count(c => unicode.is_lower(c))
}
