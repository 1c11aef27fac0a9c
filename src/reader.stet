// Turns a marked script's text into a Script, or lists its mistakes.
import ./marks { Mark, Note }
import ./markup { Mistake }
import ./script { Beat, Description, Pause, Place, Script, Spoken }
import ./stretches { Scene }
import ./timing { Pace, Tenths }
import ./words

pub type BadScript =
  | mistakes(List<Mistake>)  // These are in the order of their lines.
  | no_pace

// A description whose stretch can't be found until the rest of its scene has been read.
data MarkedNote { line: Int, event: Place, note: Note }

type Draft {
  mistakes: List<Mistake>,
  pace: Pace? = none,
  speaker: Text = "",
  beats: List<Beat> = [],
  pauses: List<Pause> = [],
  notes: List<MarkedNote> = [],
}

// `pace` takes the place of the script's own.
pub fn read(text: Str, pace: Pace? = none) -> Script {
  found = markup.read(text)
  var draft = Draft { mistakes: found.mistakes }
  for piece in found.pieces { draft.add(piece.line, piece.content) }
  descriptions = draft.find_stretches()
  if not draft.mistakes.is_empty() {
    fail BadScript.mistakes(draft.mistakes.sorted_by(mistake => mistake.line))
  }

  chosen_pace = (pace else draft.pace) else fail BadScript.no_pace
  Script { pace: chosen_pace, beats: take draft.beats, pauses: take draft.pauses, descriptions }
}

fn Draft.add(edit self, line: Int, content: markup.Content) {
  match content {
    :heading(title) => {
      @beats.push(:heading(title))
      @speaker = ""
    }
    :speaker(name) => @speaker = name
    :speech(text) => for word in words.split(text) {
      @beats.push(:word(Spoken { speaker: @speaker, word }))
    }
    :direction(text) => @beats.push(:direction(text))
    :mark(mark) => @add_mark(line, mark)
  }
}

fn Draft.add_mark(edit self, line: Int, mark: Mark) {
  match mark {
    :pace(pace) => {
      if @pace is not none {
        @mistakes.push(Mistake { line, message: "the pace is given twice" })
      }

      @pace = pace
    }
    :pause(length) => @add_pause(line, length, is_protected: false)
    :silence(length) => @add_pause(line, length, is_protected: true)
    :describe(note) => @notes.push(MarkedNote { line, event: @beats.size, note })
    :comment => {}
  }
}

fn Draft.add_pause(edit self, line: Int, length: Tenths, is_protected: Bool) {
  place = @beats.size
  @beats.push(:pause(@pauses.size))
  @pauses.push(Pause { line, place, length, is_protected })
}

// Returns the descriptions, and adds a mistake for each quote that isn't found.
fn Draft.find_stretches(edit self) -> List<Description> {
  var descriptions = List<Description>(), scene = Scene.around(@beats, 0)
  for marked in @notes {
    MarkedNote { line, event, note } = marked
    if not scene.holds(event) { scene = Scene.around(@beats, event) }
    start = scene.stretch_start(event, note.after)
    end = scene.stretch_end(event, note.before)
    if start is none and note.after is :quote(quote) {
      @mistakes.push(quote_not_found(line, quote, "earlier"))
    }

    if end is none and note.before is :quote(quote) {
      @mistakes.push(quote_not_found(line, quote, "later"))
    }

    (some(stretch_start), some(stretch_end)) = (start, end) else continue
    descriptions.push(Description {
      line,
      event,
      stretch_start,
      stretch_end,
      priority: note.priority,
      is_surprise: note.is_surprise,
      wordings: note.wordings,
    })
  }

  descriptions
}

fn quote_not_found(line: Int, quote: Str, side: Str) -> Mistake {
  Mistake { line, message: "nobody says \"{quote}\" {side} in this scene" }
}
