// Mends the actors' text where it has been cut. This waits until the whole script has been read,
// since text that looks like speech may turn out to be a name.
import unicode
import ./marks { Mark }
import ./markup { Piece }
import ./words

// What stands directly in front of a piece of speech.
pub type Seam =
  | word   // A character that may be inside a word, with at most comments after it.
  | aside  // A direction, or any other mark.
  | other  // A space, punctuation, a speaker's name or the start of a line.

pub fn after_speech(text: Str) -> Seam {
  if words.may_end_mid_word(text) { :word } else { :other }
}

// A comment is the only mark that doesn't split a word.
pub table after_mark(before: Seam, mark: Mark) -> Seam {
  :word | :comment => :word
  _     | _        => :aside
}

pub fn mend(take pieces: List<Piece>) -> List<Piece> {
  var mended = join_words(pieces)
  join_punctuation(edit mended)
  mended
}

// Gives the rest of a word, and the speech after it, to the piece in which that word began.
fn join_words(take pieces: List<Piece>) -> List<Piece> {
  var joined = List<Piece>(), last_speech = 0
  for piece in take pieces {
    if piece.content is :speech(text) {
      if piece.seam is :word and words.may_continue_word(text) {
        add_to_last_word(edit joined[last_speech], text)
        continue
      }

      last_speech = joined.size
    }

    joined.push(piece)
  }

  joined
}

// The position of the piece that a word is last in, and who says it.
data LastWord { piece: Size, speaker: Text }

// Punctuation that begins a piece and touches no word is in none of that piece's words. If it
// follows a mark or a direction, this gives it to the word before.
fn join_punctuation(edit pieces: [Piece]) {
  // `bare` is the scene's last word so far, unless that ends in punctuation.
  var speaker = "", bare: LastWord? = none
  for at in 0..pieces.size {
    if pieces[at].content is :heading(_) { (speaker, bare) = ("", none) }
    if pieces[at].content is :speaker(name) { speaker = name }
    if punctuation_after_aside(pieces[at]) is some(punctuation)
        and bare is some(word)
        and word.speaker == speaker {
      add_to_last_word(edit pieces[word.piece], punctuation)
      bare = none
    }

    if pieces[at].content is :speech(text) and words.after_last_word(text) is some(ending) {
      is_bare = not ending.chars.any(c => words.is_punctuation(c))
      bare = if is_bare { LastWord { piece: at, speaker } } else { none }
    }
  }
}

fn punctuation_after_aside(piece: Piece) -> Text? {
  if piece.seam is :other { return none }
  :speech(text) = piece.content else return none
  (chunk, _) = unicode.split_prefix_where(text, c => not c.is_space())
  (punctuation, _) = unicode.split_prefix_where(
    chunk,
    c => words.is_punctuation(c) or words.is_variation_selector(c),
  )
  if punctuation.is_empty() or not words.split(chunk).is_empty() { return none }
  punctuation
}

fn add_to_last_word(edit piece: Piece, ending: Str) {
  :speech(text) = edit piece.content else panic("a word is in speech")
  (_, spaces) = unicode.split_suffix_where(text, c => c.is_space())
  text.truncate(text.size - spaces.size)
  text.add(ending)
}
