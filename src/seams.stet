// Mends the actors' text where it has been cut. This waits until the whole script has been read,
// since text that looks like speech may turn out to be a name.
import ./markup { Piece }
import ./words

// What stands directly in front of a piece of speech.
pub type Seam =
  | comment_after_word  // Only comments have come since the last character of a word.
  | other

// Gives the rest of a word, and the speech after it, to the piece in which that word began.
pub fn join_words(take pieces: List<Piece>) -> List<Piece> {
  var joined = List<Piece>(), last_speech = 0
  for piece in take pieces {
    if piece.content is :speech(text) {
      if piece.seam is :comment_after_word and words.may_continue_word(text) {
        :speech(earlier) = edit joined[last_speech].content else panic("the word began in speech")
        earlier.add(text)
        continue
      }

      last_speech = joined.size
    }

    joined.push(piece)
  }

  joined
}
