// Cuts a marked script into its pieces: headings, speakers, speech, stage directions and marks.
import scan
import unicode
import ./lines
import ./marks { Mark }
import ./seams { Seam }
import ./words

pub type Content = heading(Text) | speaker(Text) | speech(Text) | direction(Text) | mark(Mark)

pub data Piece { line: Int, content: Content, seam: Seam = :other }

pub data Mistake { line: Int, message: Text }

// A mark that has a mistake is left out of the pieces.
pub data Markup { pieces: List<Piece> = [], mistakes: List<Mistake> = [] }

// A stage direction whose closing bracket is still to come.
data OpenDirection {
  line: Int,
  opener: Char,
  text: Text = "",
  // For each bracket that's open, including the direction's own, the progress in front of it.
  round: List<Progress> = [],
  square: List<Progress> = [],
}

// Text that began a line, and is a speaker's name if a colon is next. Its place among the pieces is
// `piece`.
data Name { piece: Size, text: Text }

// How far the reader is into a line. Marks and whole directions leave this as it is.
data Progress {
  text_line: Int = 0,  // The line on which there has been text, or 0 if there hasn't.
  name: Name? = none,
}

type Reader {
  scanner: scan.Scanner,
  line: Int = 1,
  direction: OpenDirection? = none,
  progress: Progress = Progress {},
  // The seam that speech would have if it came next.
  seam: Seam = :other,
  markup: Markup = Markup {},
}

const braces = ascii_set(`{}`)
const ends_speech = ascii_set("\{}[(\n")
const ends_round = ascii_set("\{}[()\n")
const ends_square = ascii_set("\{}[](\n")
const ends_both = ascii_set("\{}[]()\n")

const mistyped_heading =
  "a heading needs a space and a title after its #, and speech can't begin a line with #"

// A closing bracket with no opening one is ordinary text.
fn OpenDirection.text_ends(self) -> AsciiSet {
  if @square.is_empty() { ends_round } else if @round.is_empty() { ends_square } else { ends_both }
}

fn OpenDirection.brackets_like(self, bracket: Char) -> edit List<Progress> {
  if bracket is '[' | ']' { @square } else { @round }
}

fn OpenDirection.unclosed(self) -> Text { "this {@opener} isn't closed in its paragraph" }

pub fn read(text: Str) -> Markup {
  plain = lines.plain_text(text)
  var reader = Reader { scanner: scan.new(plain) }
  reader.start_line()
  while not reader.scanner.is_at_end() { reader.read_next() }
  reader.end_paragraph()
  Markup { pieces, mistakes } = take reader.markup
  Markup { pieces: seams.mend(pieces), mistakes }
}

fn Reader.add(edit self, take content: Content) {
  @markup.pieces.push(Piece { line: @line, content })
}

fn Reader.add_speech(edit self, text: Str, seam: Seam) {
  @markup.pieces.push(Piece { line: @line, content: :speech(text), seam })
  @seam = seams.after_speech(text)
}

fn Reader.report(edit self, line: Int, message: Str) {
  @markup.mistakes.push(Mistake { line, message })
}

fn Reader.read_next(edit self) {
  ends = if @direction is some(open) { open.text_ends() } else { ends_speech }
  @add_text(@scanner.eat_until_one_of(ends))
  c = @scanner.next() else return
  match c {
    '\n' => {
      @add_text(" ")
      @line += 1
      @start_line()
    }
    '{' => @read_mark()
    '}' => @report(@line, `this } has no { before it`)
    '[' | '(' => @open_bracket(c)
    else => @close_bracket(c)
  }

  if c is '{' | ']' | ')' and @direction is none and @is_at_start() { @read_heading() }
}

// Returns true if the line has had nothing but marks and directions so far.
fn Reader.is_at_start(self) -> Bool { @progress.text_line != @line }

// Directions and marks may come between a name and its colon, so a name stands as speech until the
// colon has been read. Names are looked for inside a direction too, so that it can't hide one.
fn Reader.add_text(edit self, text: Str) {
  if text.is_empty() { return }
  seam = replace(edit @seam, :other)
  if edit @direction is some(open) { open.text.add(text) }
  if lines.is_blank(text) { return }

  (head, after_colon) = cut_at_colon(text)
  if @is_at_start() and is_name(head) {
    @progress.name = Name { piece: @markup.pieces.size, text: words.on_one_line(lines.trim(head)) }
  } else if not lines.is_blank(head) {
    @progress.name = none
  }

  @progress.text_line = @line
  if after_colon is some(speech) and @progress.name.take() is some(name) {
    @add_speaker(name)
    @add_speech(speech, :other)
  } else if @direction is none {
    @add_speech(text, seam)
  }
}

fn Reader.add_speaker(edit self, name: Name) {
  if @direction.take() is some(open) {
    @report(open.line, "{open.unclosed()} before line {@line} names a speaker")
  } else if edit @markup.pieces.get(name.piece) is some(piece) {
    piece.content = :speaker(name.text)
  } else {
    @add(:speaker(name.text))
  }
}

fn Reader.start_line(edit self) {
  var ahead = copy @scanner
  if lines.is_blank(ahead.eat_until('\n')) { @end_paragraph() }
  @read_heading()
  @progress = Progress {}
}

// Reads the rest of the line, if it's a heading. Outside a direction, any other # here is a
// mistake.
fn Reader.read_heading(edit self) {
  var ahead = copy @scanner
  _ = ahead.eat_chars_while(c => c != '\n' and lines.looks_blank(c))
  if ahead.peek() != '#' { return }
  title = heading_title(ahead.eat_until('\n')) else {
    if @direction is none { @report(@line, mistyped_heading) }
    return
  }

  @end_paragraph()
  if title.find_in(braces) is not none { @report(@line, "a heading can't hold a mark") }
  @add(:heading(words.on_one_line(title)))
  @scanner = ahead
}

fn heading_title(line: Str) -> Str? {
  (hashes, rest) = unicode.split_prefix_where(lines.trim(line), c => c == '#')
  (gap, title) = unicode.split_prefix_where(rest, c => c.is_space())
  if hashes.is_empty() or gap.is_empty() { none } else { title }
}

// Cuts text at the first colon that could end a name, which the one in "10:30" can't.
fn cut_at_colon(text: Str) -> (Str, Str?) {
  for at, byte in text.bytes {
    if byte != ':' { continue }
    (head, rest) = (text[..at], text[at + 1..])
    (_, digits_before) = unicode.split_suffix_where(head, c => unicode.is_digit(c))
    (digits_after, _) = unicode.split_prefix_where(rest, c => unicode.is_digit(c))
    if digits_before.is_empty() or digits_after.is_empty() { return (head, rest) }
  }

  (text, none)
}

// A name is mostly in capitals, which allows "McDUFF:" and leaves "I said this: …" as speech.
fn is_name(text: Str) -> Bool {
  letters = text.char_list()
  letters.count(c => unicode.is_upper(c)) > letters.count(c => unicode.is_lower(c))
}

// Reads a mark whose opening brace has been read. A mark may run over several lines.
fn Reader.read_mark(edit self) {
  @flush_direction()
  inside = @scanner.eat_until_one_of(braces)
  if @scanner.eat("}") {
    @add_mark(marks.parse(inside)) catch e { @report(@line, e.message) }
  } else {
    @report(@line, `this { is never closed`)
  }

  @line += inside.count("\n")
}

fn Reader.add_mark(edit self, take mark: Mark) {
  @seam = seams.after_mark(@seam, mark)
  @add(:mark(mark))
}

fn Reader.open_bracket(edit self, bracket: Char) {
  if edit @direction is some(open) {
    open.text.push_char(bracket)
  } else {
    @direction = OpenDirection { line: @line, opener: bracket }
  }

  edit open = @direction else panic("a direction is open")
  open.brackets_like(bracket).push(replace(edit @progress, Progress { text_line: @line }))
}

fn Reader.close_bracket(edit self, bracket: Char) {
  // There's no direction if a name in the text just before this bracket has ended it.
  edit open = @direction else return @add_text("{bracket}")
  before = open.brackets_like(bracket).pop() else panic("a bracket like it is open")
  inside = replace(edit @progress, before)
  if open.brackets_like(open.opener).is_empty() {
    @flush_direction()
    @direction = none
    @seam = :aside
  } else {
    open.text.push_char(bracket)

    // The direction is still open, so it would hide a name whose colon follows this bracket.
    if inside.name is not none { @progress.name = inside.name }
  }
}

// Adds as much of a stage direction as has been read, so that a mark inside one keeps its place.
fn Reader.flush_direction(edit self) {
  edit open = @direction else return
  text = words.on_one_line(replace(edit open.text, ""))
  if not words.split(text).is_empty() { @add(:direction(text)) }
}

// A bracket that stayed open would hide the actors' lines, so it has to close in its paragraph.
fn Reader.end_paragraph(edit self) {
  open = @direction.take() else return
  @report(open.line, open.unclosed())
}
