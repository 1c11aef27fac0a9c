// What it means for a Script to say what its pieces do, written for the prover. It shares no code
// with the reader, apart from the splitting of speech into words.
import ../marks { Bound, Note, Wording }
import ../markup { Content, Piece }
import ../needs { Mention, Need }
import ../script { Beat, Description, Pause, Script }
import ../words { Word }

pub spec fn is_pause(piece: Piece) -> Bool { piece.content is :mark(:pause(_) | :silence(_)) }

pub spec fn is_note(piece: Piece) -> Bool { piece.content is :mark(:describe(_)) }

// To a proof this is none if the call doesn't return, which lets `beat_count` be summed.
fn try_split(text: Str) -> List<Word>? { words.split(text) }

pub spec fn words_in(text: Str) -> [Word] {
  if try_split(text) is some(said) { said } else { [] }
}

pub spec fn beat_count(piece: Piece) -> Int {
  claim result >= 0

  match piece.content {
    :heading(_) | :direction(_) | :mark(:pause(_) | :silence(_)) => 1
    :speech(text) => words_in(text).size
    else => 0
  }
}

// Returns the place that the script has reached after these pieces.
pub spec fn place_after(pieces: [Piece]) -> Int { pieces.sum(piece => beat_count(piece)) }

// There's one pause for each pause or silence mark, in order, with its line, place and length.
pub spec fn has_pauses(pieces: [Piece], pauses: [Pause]) -> Bool {
  pauses.size == pieces.count(piece => is_pause(piece)) and every at, piece in pieces {
    if is_pause(piece) {
      pauses.get(pieces[..at].count(each => is_pause(each))) is some(pause)
        and pause.line == piece.line
        and pause.place == place_after(pieces[..at])
        and match piece.content {
          :mark(:pause(length)) => pause.length == length and not pause.is_protected
          :mark(:silence(length)) => pause.length == length and pause.is_protected
          else => false
        }
    }
  }
}

pub spec fn gives_pace(pieces: [Piece], pace: Int) -> Bool {
  any piece in pieces { piece.content is :mark(:pace(given)) and given == pace }
}

// Returns the last name that was given since the last heading, or nothing.
pub spec fn speaker_after(pieces: [Piece]) -> [u8] {
  last = pieces.last() else return []
  match last.content {
    :heading(_) => []
    :speaker(name) => name.bytes
    else => speaker_after(pieces[..pieces.size - 1])
  }
}

// The piece's heading, direction or words are the beats from `place` on.
pub spec fn is_at(content: Content, speaker: [u8], beats: [Beat], place: Int) -> Bool {
  match content {
    :heading(title) => beats.get(place) is some(:heading(found)) and found == title
    :direction(text) => beats.get(place) is some(:direction(found)) and found == text
    :speech(text) => every offset, word in words_in(text) {
      beats.get(place + offset) is some(:word(spoken))
        and spoken.word == word
        and spoken.speaker.bytes == speaker
    }
    else => true
  }
}

// Every heading, direction and spoken word is in its place, and each word has its own speaker.
pub spec fn has_beats(pieces: [Piece], beats: [Beat]) -> Bool {
  beats.size == place_after(pieces) and every at, piece in pieces {
    is_at(piece.content, speaker_after(pieces[..at]), beats, place_after(pieces[..at]))
  }
}

pub proof fn one_more_piece(pieces: [Piece], at: Int, before: [Beat], beats: [Beat]) {
  require 0 <= at < pieces.size, has_beats(pieces[..at], before), before.is_prefix_of(beats)
  require beats.size == before.size + beat_count(pieces[at])
  require is_at(pieces[at].content, speaker_after(pieces[..at]), beats, before.size)
  claim has_beats(pieces[..at + 1], beats)
}

// Returns the first place in the scene that has a mark at `event`.
pub spec fn scene_start(beats: [Beat], event: Int) -> Int {
  claim if 0 <= event <= beats.size { 0 <= result <= event }
  decreases event

  if event <= 0 or event > beats.size or beats[event - 1] is :heading(_) { return event }
  scene_start(beats, event - 1)
}

// Returns the first place past that scene.
pub spec fn scene_end(beats: [Beat], event: Int) -> Int {
  claim if 0 <= event <= beats.size { event <= result <= beats.size }
  decreases beats.size - event

  if event < 0 or event >= beats.size or beats[event] is :heading(_) { return event }
  scene_end(beats, event + 1)
}

pub spec fn is_word(beats: [Beat], place: Int) -> Bool { beats.get(place) is some(:word(_)) }

// Returns the keys of the words that are spoken from `start` up to `end`.
pub spec fn heard(beats: [Beat], start: Int, end: Int) -> [Text] {
  decreases end - start

  if end <= start { return [] }
  earlier = heard(beats, start, end - 1)
  if beats.get(end - 1) is some(:word(spoken)) { earlier + [spoken.word.key] } else { earlier }
}

pub spec fn quoted(quote: Str) -> [Text] { words_in(quote).map(word => word.key) }

// The words up to the one at `place` end with `keys`, in the scene that begins at `start`.
pub spec fn quote_ends_at(beats: [Beat], start: Int, place: Int, keys: [Text]) -> Bool {
  said = heard(beats, start, place + 1)
  is_word(beats, place) and keys.size <= said.size and said[said.size - keys.size..] == keys
}

// The words from the one at `place` begin with `keys`, in the scene that stops at `end`.
pub spec fn quote_starts_at(beats: [Beat], place: Int, end: Int, keys: [Text]) -> Bool {
  is_word(beats, place) and keys.is_prefix_of(heard(beats, place, end))
}

// A stretch begins at the start of its scene, or after the last word or quote before its event.
pub spec fn starts_stretch(beats: [Beat], event: Int, after: Bound, start: Int) -> Bool {
  opaque
  edge = scene_start(beats, event)
  edge <= start <= event and match after {
    :scene_edge => start == edge
    :nearest_word => (start == edge or is_word(beats, start - 1))
      and every place in start..event { not is_word(beats, place) }
    :quote(quote) => edge < start
      and quote_ends_at(beats, edge, start - 1, quoted(quote))
      and every place in start..event { not quote_ends_at(beats, edge, place, quoted(quote)) }
  }
}

// A stretch stops at the end of its scene, or at the first word or quote after its event.
pub spec fn ends_stretch(beats: [Beat], event: Int, before: Bound, end: Int) -> Bool {
  opaque
  edge = scene_end(beats, event)
  event <= end <= edge and match before {
    :scene_edge => end == edge
    :nearest_word => (end == edge or is_word(beats, end))
      and every place in event..end { not is_word(beats, place) }
    :quote(quote) => end < edge
      and quote_starts_at(beats, end, edge, quoted(quote))
      and every place in event..end { not quote_starts_at(beats, place, edge, quoted(quote)) }
  }
}

// The description is what a note on this line, and at this place, asks for.
pub spec fn is_as_marked(
  description: Description,
  note: Note,
  line: Int,
  event: Int,
  beats: [Beat],
) -> Bool {
  description.line == line
    and description.event == event
    and description.priority == note.priority
    and description.is_surprise == note.is_surprise
    and description.wordings == note.wordings
    and starts_stretch(beats, event, note.after, description.stretch_start)
    and ends_stretch(beats, event, note.before, description.stretch_end)
}

// There's one description for each describe mark, in order, and its event is where the mark stands.
pub spec fn has_descriptions(pieces: [Piece], beats: [Beat], descriptions: [Description]) -> Bool {
  descriptions.size == pieces.count(piece => is_note(piece)) and every at, piece in pieces {
    if piece.content is :mark(:describe(note)) {
      descriptions.get(pieces[..at].count(each => is_note(each))) is some(description)
        and is_as_marked(description, note, piece.line, place_after(pieces[..at]), beats)
    }
  }
}

// The events are in order. A surprise waits for its own, and any other description waits for what
// the one before it does.
pub spec fn has_surprises(descriptions: [Description]) -> Bool {
  every at, description in descriptions {
    (every earlier in descriptions[..at] { earlier.event <= description.event })
      and if description.is_surprise {
        description.waits_for is some(surprise)
          and surprise.line == description.line
          and surprise.event == description.event
      } else if at == 0 {
        description.waits_for is none
      } else {
        description.waits_for == descriptions[at - 1].waits_for
      }
  }
}

pub spec fn has_run(said: [Text], keys: [Text]) -> Bool {
  opaque
  any start in 0..said.size - keys.size + 1 { said[start..start + keys.size] == keys }
}

pub spec fn has_words(wording: Wording, keys: [Text]) -> Bool {
  has_run(quoted(wording.text), keys)
}

// `all_wordings` has each description's wordings, and none from `start` up to `end` has the words.
pub spec fn lack_words(all_wordings: [List<Wording>], start: Int, end: Int, keys: [Text]) -> Bool {
  every at, wordings in all_wordings {
    if start <= at < end {
      every wording in wordings { not has_words(wording, keys) }
    }
  }
}

// The mention is of the last description before `end` that has the words, and knows which of its
// wordings do.
pub spec fn is_source(
  all_wordings: [List<Wording>],
  end: Int,
  keys: [Text],
  mention: Mention,
) -> Bool {
  mention.source < end
    and all_wordings.get(mention.source) is some(wordings)
    and mention.said_in.size == wordings.size
    and (every at, wording in wordings { mention.said_in[at] == has_words(wording, keys) })
    and mention.said_in.has(true)
    and lack_words(all_wordings, mention.source + 1, end, keys)
}

// These are just the needs that the description at `at` was marked with, each with its source.
pub spec fn are_needs_of(all_wordings: [List<Wording>], at: Int, needs: [List<Need>]) -> Bool {
  opaque
  wordings = all_wordings.get(at) else return false

  needs.size == wordings.size and every position, wording in wordings {
    (every need in needs[position] {
      wording.needs.has(need.quote)
        and is_source(all_wordings, at, quoted(need.quote), need.mention)
    })
      and every quote in wording.needs {
        any need in needs[position] { need.quote == quote }
      }
  }
}

pub spec fn wordings_of(descriptions: [Description]) -> [List<Wording>] {
  descriptions.map(description => description.wordings)
}

pub spec fn needs_are_as_marked(descriptions: [Description]) -> Bool {
  every at, description in descriptions {
    are_needs_of(wordings_of(descriptions), at, description.needs)
  }
}

// Each need's source comes before it.
pub spec fn needs_look_back(play: Script) -> Bool {
  every at, description in play.descriptions {
    every needs in description.needs {
      every need in needs { need.mention.source < at }
    }
  }
}

// A pause counts as being after an event just if it's marked after that description.
pub proof fn event_is_at_its_mark(pieces: [Piece], play: Script, note: Int, pause: Int) {
  require has_pauses(pieces, play.pauses), has_descriptions(pieces, play.beats, play.descriptions)
  require 0 <= note < pieces.size, is_note(pieces[note])
  require 0 <= pause < pieces.size, is_pause(pieces[pause])
  claim play.pauses.get(pieces[..pause].count(each => is_pause(each))) is some(found)
    and play.descriptions.get(pieces[..note].count(each => is_note(each))) is some(description)
    and (found.place >= description.event) == (pause > note)
}
