// Turns a marked script's text into a Script, or lists its mistakes.
import ./marks { Mark, Note }
import ./markup { Mistake, Piece }
import ./needs { Needs }
import ./script { Beat, Description, Pause, Place, Script, Spoken, Surprise }
import ./sources
import ./specs/plan_spec
import ./specs/reader_spec
import ./stretches { Scene }
import ./timing { Pace, Tenths }
import ./words

pub type BadScript =
  | mistakes(List<Mistake>)  // These are in the order of their lines.
  | no_pace

// A description whose stretch can't be found until the rest of its scene has been read.
pub data MarkedNote { line: Int, event: Place, note: Note }

type Draft {
  mistakes: List<Mistake>,
  pace: Pace? = none,
  speaker: Text = "",
  beats: List<Beat> = [],
  pauses: List<Pause> = [],
  notes: List<MarkedNote> = [],
}

// `pace` takes the place of the script's own.
pub fn read(text: Str, pace: Pace? = none) -> Script {
  claim if succeeds {
    reader_spec.has_pauses(markup.read(text).pieces, result.pauses)
  }

  claim if succeeds {
    reader_spec.has_beats(markup.read(text).pieces, result.beats)
  }

  claim if succeeds {
    reader_spec.has_descriptions(markup.read(text).pieces, result.beats, result.descriptions)
  }

  claim if succeeds { reader_spec.has_surprises(result.descriptions) }
  claim if succeeds { reader_spec.needs_are_as_marked(result.descriptions) }
  claim if succeeds { reader_spec.needs_look_back(result) }
  claim if succeeds { script.pauses_match_beats(result.pauses, result.beats) }

  // A mark that couldn't be read is never passed over.
  claim if succeeds { markup.read(text).mistakes.is_empty() }

  // The pace is the caller's, or else the script's own.
  claim if succeeds {
    if pace is some(given) {
      result.pace == given
    } else {
      reader_spec.gives_pace(markup.read(text).pieces, result.pace)
    }
  }

  found = markup.read(text)
  var draft = Draft.of(found.pieces, found.mistakes)
  needs = sources.find_needs(draft.notes, edit draft.mistakes)
  descriptions = draft.build_descriptions(needs)
  if not draft.mistakes.is_empty() {
    fail BadScript.mistakes(draft.mistakes.sorted_by(mistake => mistake.line))
  }

  prove reader_spec.wordings_of(descriptions) == sources.wordings_of(draft.notes)

  chosen_pace = (pace else draft.pace) else fail BadScript.no_pace
  Script { pace: chosen_pace, beats: take draft.beats, pauses: take draft.pauses, descriptions }
}

spec fn has_notes(pieces: [Piece], notes: [MarkedNote]) -> Bool {
  notes.size == pieces.count(piece => reader_spec.is_note(piece)) and every at, piece in pieces {
    if piece.content is :mark(:describe(note)) {
      notes.get(pieces[..at].count(each => reader_spec.is_note(each))) is some(marked)
        and marked.line == piece.line
        and marked.event == reader_spec.place_after(pieces[..at])
        and marked.note == note
    }
  }
}

spec fn describe_notes(descriptions: [Description], notes: [MarkedNote], beats: [Beat]) -> Bool {
  descriptions.size == notes.size and every at, marked in notes {
    reader_spec.is_as_marked(descriptions[at], marked.note, marked.line, marked.event, beats)
  }
}

spec fn are_in_order(notes: [MarkedNote]) -> Bool {
  every later in 0..notes.size {
    every earlier in 0..later { notes[earlier].event <= notes[later].event }
  }
}

fn Draft.of(pieces: [Piece], take mistakes: List<Mistake>) -> Draft {
  claim reader_spec.has_pauses(pieces, result.pauses)
  claim reader_spec.has_beats(pieces, result.beats)
  claim script.pauses_match_beats(result.pauses, result.beats)
  claim has_notes(pieces, result.notes) and are_in_order(result.notes)
  claim every marked in result.notes { marked.event <= result.beats.size }
  claim result.mistakes.size >= (old mistakes).size
  claim if result.pace is some(pace) { reader_spec.gives_pace(pieces, pace) }

  var draft = Draft { mistakes }
  for at, piece in pieces {
    // The draft's beats are at all times those of the pieces so far.
    invariant reader_spec.has_beats(pieces[..at], draft.beats)
    invariant draft.speaker.bytes == reader_spec.speaker_after(pieces[..at])
    invariant script.pauses_match_beats(draft.pauses, draft.beats)

    spec before = draft.beats
    draft.add(piece.line, piece.content)
    proof reader_spec.one_more_piece(pieces, at, before, draft.beats)
  }

  draft
}

fn Draft.add(edit self, line: Int, content: markup.Content) {
  claim (old @beats).is_prefix_of(@beats)
  claim reader_spec.is_at(content, (old @speaker).bytes, @beats, (old @beats).size)

  match content {
    :heading(title) => {
      @beats.push(:heading(title))
      @speaker = ""
    }
    :speaker(name) => @speaker = name
    :speech(text) => for word in words.split(text) {
      @beats.push(:word(Spoken { speaker: @speaker, word }))
    }
    :direction(text) => @beats.push(:direction(text))
    :mark(mark) => @add_mark(line, mark)
  }
}

fn Draft.add_mark(edit self, line: Int, mark: Mark) {
  match mark {
    :pace(pace) => {
      if @pace is not none {
        @mistakes.push(Mistake { line, message: "the pace is given twice" })
      }

      @pace = pace
    }
    :pause(length) => @add_pause(line, length, is_protected: false)
    :silence(length) => @add_pause(line, length, is_protected: true)
    :describe(note) => @notes.push(MarkedNote { line, event: @beats.size, note })
    :comment => {}
  }
}

fn Draft.add_pause(edit self, line: Int, length: Tenths, is_protected: Bool) {
  place = @beats.size
  @beats.push(:pause(@pauses.size))
  @pauses.push(Pause { line, place, length, is_protected })
}

// Gives each note its stretch, its needs and the surprise that it waits for. Adds a mistake for
// each quote that isn't found.
fn Draft.build_descriptions(edit self, take needs: List<Needs>) -> List<Description> {
  proved require needs.size == @notes.size
  claim @mistakes.size >= (old @mistakes).size
  claim if @mistakes.is_empty() { describe_notes(result, @notes, @beats) }
  claim if @mistakes.is_empty() and are_in_order(@notes) { reader_spec.has_surprises(result) }
  claim if @mistakes.is_empty() {
    every at, description in result { (old needs).get(at) == description.needs }
  }

  var descriptions = List<Description>(), scene = Scene.around(@beats, 0)
  var last_surprise: Surprise? = none
  for at, own_needs in take needs {
    MarkedNote { line, event, note } = @notes[at]
    if note.is_surprise { last_surprise = Surprise { line, event } }
    if not scene.holds(event) { scene = Scene.around(@beats, event) }
    start = scene.stretch_start(event, note.after, proof_only(@beats))
    end = scene.stretch_end(event, note.before, proof_only(@beats))
    if start is none and note.after is :quote(quote) {
      @mistakes.push(quote_not_found(line, quote, "earlier"))
    }

    if end is none and note.before is :quote(quote) {
      @mistakes.push(quote_not_found(line, quote, "later"))
    }

    (some(stretch_start), some(stretch_end)) = (start, end) else continue
    descriptions.push(Description {
      line,
      event,
      stretch_start,
      stretch_end,
      priority: note.priority,
      is_surprise: note.is_surprise,
      waits_for: last_surprise,
      wordings: note.wordings,
      needs: own_needs,
    })
  }

  descriptions
}

fn quote_not_found(line: Int, quote: Str, side: Str) -> Mistake {
  Mistake { line, message: "nobody says \"{quote}\" {side} in this scene" }
}
