// What it means for a Script to say what its pieces do, written for the prover. It shares no code
// with the reader, apart from the splitting of speech into words.
import ./markup { Content, Piece }
import ./script { Beat, Description, Pause }
import ./words { Word }

pub spec fn is_pause(piece: Piece) -> Bool { piece.content is :mark(:pause(_) | :silence(_)) }

pub spec fn is_note(piece: Piece) -> Bool { piece.content is :mark(:describe(_)) }

// To a proof this is none if the call doesn't return, which lets `beat_count` be summed.
fn try_split(text: Str) -> List<Word>? { words.split(text) }

pub spec fn words_in(text: Str) -> [Word] {
  if try_split(text) is some(said) { said } else { [] }
}

pub spec fn beat_count(piece: Piece) -> Int {
  claim result >= 0

  match piece.content {
    :heading(_) | :direction(_) | :mark(:pause(_) | :silence(_)) => 1
    :speech(text) => words_in(text).size
    else => 0
  }
}

// Returns the place that the script has reached after these pieces.
pub spec fn place_after(pieces: [Piece]) -> Int { pieces.sum(piece => beat_count(piece)) }

// There's one pause for each pause or silence mark, in order, with its line, place and length.
pub spec fn has_pauses(pieces: [Piece], pauses: [Pause]) -> Bool {
  pauses.size == pieces.count(piece => is_pause(piece)) and every at, piece in pieces {
    if is_pause(piece) {
      pauses.get(pieces[..at].count(each => is_pause(each))) is some(pause)
        and pause.line == piece.line
        and pause.place == place_after(pieces[..at])
        and match piece.content {
          :mark(:pause(length)) => pause.length == length and not pause.is_protected
          :mark(:silence(length)) => pause.length == length and pause.is_protected
          else => false
        }
    }
  }
}

pub spec fn gives_pace(pieces: [Piece], pace: Int) -> Bool {
  any piece in pieces { piece.content is :mark(:pace(given)) and given == pace }
}

// Returns the last name that was given since the last heading, or nothing.
pub spec fn speaker_after(pieces: [Piece]) -> [u8] {
  last = pieces.last() else return []
  match last.content {
    :heading(_) => []
    :speaker(name) => name.bytes
    else => speaker_after(pieces[..pieces.size - 1])
  }
}

// The piece's heading, direction or words are the beats from `place` on.
pub spec fn is_at(content: Content, speaker: [u8], beats: [Beat], place: Int) -> Bool {
  match content {
    :heading(title) => beats.get(place) is some(:heading(found)) and found == title
    :direction(text) => beats.get(place) is some(:direction(found)) and found == text
    :speech(text) => every offset, word in words_in(text) {
      beats.get(place + offset) is some(:word(spoken))
        and spoken.word == word
        and spoken.speaker.bytes == speaker
    }
    else => true
  }
}

// Every heading, direction and spoken word is in its place, and each word has its own speaker.
pub spec fn has_beats(pieces: [Piece], beats: [Beat]) -> Bool {
  beats.size == place_after(pieces) and every at, piece in pieces {
    is_at(piece.content, speaker_after(pieces[..at]), beats, place_after(pieces[..at]))
  }
}

pub proof fn one_more_piece(pieces: [Piece], at: Int, before: [Beat], beats: [Beat]) {
  require 0 <= at < pieces.size, has_beats(pieces[..at], before), before.is_prefix_of(beats)
  require beats.size == before.size + beat_count(pieces[at])
  require is_at(pieces[at].content, speaker_after(pieces[..at]), beats, before.size)
  claim has_beats(pieces[..at + 1], beats)
}
