// Cuts a marked script into its pieces: headings, speakers, speech, stage directions and marks.
//
// The reader walks the text and adds the pieces. It leaves line ends to lines.stet, speakers' names
// to names.stet, brackets to directions.stet, and words that a mark has cut to seams.stet.
import scan
import unicode
import ./directions { Bracket, OpenDirection }
import ./lines
import ./marks { Mark }
import ./names { LineSoFar }
import ./seams { Seam }
import ./words

pub type Content = heading(Text) | speaker(Text) | speech(Text) | direction(Text) | mark(Mark)

pub data Piece { line: Int, content: Content, seam: Seam = :other }

pub data Mistake { line: Int, message: Text }

// A mark that has a mistake is left out of the pieces.
pub data Markup { pieces: List<Piece> = [], mistakes: List<Mistake> = [] }

type Reader {
  scanner: scan.Scanner,
  line: Int = 1,
  direction: OpenDirection? = none,
  line_so_far: LineSoFar = LineSoFar(),
  // The seam that speech would have if it came next.
  seam: Seam = :other,
  markup: Markup = Markup {},
}

const braces = ascii_set(`{}`)
const ends_speech = ascii_set("\{}[(\n")

const mistyped_heading =
  "a heading needs a space and a title after its #, and speech can't begin a line with #"

pub fn read(text: Str) -> Markup {
  plain = lines.plain_text(text)
  var reader = Reader { scanner: scan.new(plain) }
  reader.start_line()
  while not reader.scanner.is_at_end() { reader.read_next() }
  reader.end_paragraph()
  Markup { pieces, mistakes } = take reader.markup
  Markup { pieces: seams.mend(pieces), mistakes }
}

fn Reader.add(edit self, take content: Content) {
  @markup.pieces.push(Piece { line: @line, content })
}

fn Reader.report(edit self, line: Int, message: Str) {
  @markup.mistakes.push(Mistake { line, message })
}

fn Reader.read_next(edit self) {
  ends = if @direction is some(open) { open.text_ends() } else { ends_speech }
  @read_text(@scanner.eat_until_one_of(ends))
  c = @scanner.next() else return
  match c {
    '\n' => {
      if edit @direction is some(open) { open.add_text(" ") }
      @line += 1
      @start_line()
    }
    '{' => @read_mark()
    '}' => @report(@line, `this } has no { before it`)
    '[' | '(' => @open_bracket(c)
    else => @close_bracket(c)
  }

  // Marks and directions may stand in front of a heading.
  if c is '{' | ']' | ')' and @direction is none and @line_so_far.is_at_start() { @read_heading() }
}

fn Reader.read_text(edit self, text: Str) {
  if text.is_empty() { return }

  // Names are looked for inside a direction too, so that it can't hide one.
  if @line_so_far.read(text, piece: @markup.pieces.size) is some(found) {
    if @direction is none { @add_speaker(found) } else { @refuse_hidden_name() }
    @seam = :other
    @add_speech(found.speech)
  } else if edit @direction is some(open) {
    open.add_text(text)
  } else if lines.is_blank(text) {
    @seam = :other
  } else {
    @add_speech(text)
  }
}

fn Reader.add_speech(edit self, text: Str) {
  @markup.pieces.push(Piece { line: @line, content: :speech(text), seam: @seam })
  @seam = seams.after_speech(text)
}

// A name that was taken for speech keeps its place, in front of the marks and directions since.
fn Reader.add_speaker(edit self, found: names.Found) {
  at = found.guessed_piece else return @add(:speaker(found.name))
  @markup.pieces[at].content = :speaker(found.name)
}

// Drops the open direction, so that the rest of the script is still read for mistakes.
fn Reader.refuse_hidden_name(edit self) {
  open = @direction.take() else panic("a direction is open")
  @report(open.line, "{open.unclosed()} before line {@line} names a speaker")
}

fn Reader.start_line(edit self) {
  var ahead = copy @scanner
  if lines.is_blank(ahead.eat_until('\n')) { @end_paragraph() }
  @read_heading()
  @line_so_far = LineSoFar()
  @seam = :other
}

// Reads the rest of the line, if it's a heading. Outside a direction, any other # here is a
// mistake.
fn Reader.read_heading(edit self) {
  var ahead = copy @scanner
  _ = ahead.eat_chars_while(c => c != '\n' and lines.looks_blank(c))
  if ahead.peek() != '#' { return }
  title = heading_title(ahead.eat_until('\n')) else {
    if @direction is none { @report(@line, mistyped_heading) }
    return
  }

  @end_paragraph()
  if title.find_in(braces) is not none { @report(@line, "a heading can't hold a mark") }
  @add(:heading(words.on_one_line(title)))
  @scanner = ahead
}

fn heading_title(line: Str) -> Str? {
  (hashes, rest) = unicode.split_prefix_where(lines.trim(line), c => c == '#')
  (gap, title) = unicode.split_prefix_where(rest, c => c.is_space())
  if hashes.is_empty() or gap.is_empty() { none } else { title }
}

// Reads a mark whose opening brace has been read. A mark may run over several lines.
fn Reader.read_mark(edit self) {
  @flush_direction()
  inside = @scanner.eat_until_one_of(braces)
  if @scanner.eat("}") {
    @add_mark(marks.parse(inside)) catch e { @report(@line, e.message) }
  } else {
    @report(@line, `this { is never closed`)
  }

  line_ends = inside.count("\n")
  @line += line_ends
  if line_ends > 0 { @line_so_far.wrap() }
}

fn Reader.add_mark(edit self, take mark: Mark) {
  @seam = seams.after_mark(@seam, mark)
  @add(:mark(mark))
}

fn Reader.open_bracket(edit self, c: Char) {
  bracket = Bracket { line: @line, before: @line_so_far.enter_bracket() }
  if edit @direction is some(open) {
    open.open_bracket(c, bracket)
  } else {
    @direction = OpenDirection(c, bracket)
  }
}

fn Reader.close_bracket(edit self, c: Char) {
  // There's no direction if a name in the text just before this bracket has ended it.
  edit open = @direction else return @read_text("{c}")
  opening = open.close_bracket(c)
  @line_so_far.leave_bracket(opening.before, is_in_direction: not open.has_ended())
  if opening.line < @line { @line_so_far.wrap() }
  if open.has_ended() {
    @flush_direction()
    @direction = none
    @seam = :aside
  }
}

// Adds as much of a stage direction as has been read, so that a mark inside one keeps its place.
fn Reader.flush_direction(edit self) {
  edit open = @direction else return
  if open.take_text() is some(text) { @add(:direction(text)) }
}

// A bracket that stayed open would hide the actors' lines, so it has to close in its paragraph.
fn Reader.end_paragraph(edit self) {
  open = @direction.take() else return
  @report(open.line, open.unclosed())
}
