// A marked script, in the form that the planner and the booth script use.
import ./marks { Priority, Wording }
import ./needs { Needs }
import ./timing { Pace, Tenths }
import ./words { Word }

// A position in `Script.beats`.
pub type Place = Size

// One thing that the audience hears or sees.
pub type Beat =
  | heading(Text)
  | word(Spoken)
  | direction(Text)
  | pause(Size)  // The pause's position in `Script.pauses`.

// `speaker` is empty if the scene hasn't named one yet.
pub data Spoken { speaker: Text, word: Word }

pub data Pause { line: Int, place: Place, length: Tenths, is_protected: Bool }

// The line of a surprise's mark, and the place of its event.
pub data Surprise { line: Int, event: Place }

pub data Description {
  line: Int,
  // The place of the first beat after the description's mark, which is where its event happens.
  event: Place,
  // The stretch in which it makes sense. It includes its start, and not its end.
  stretch_start: Place,
  stretch_end: Place,
  priority: Priority,
  is_surprise: Bool,
  // The last surprise so far, which may be this description. It can't be said before that event.
  waits_for: Surprise?,
  // The preferred wording, and then the shorter ones.
  wordings: List<Wording>,
  needs: Needs,
}

// Each list is in the order of the script.
pub data Script {
  pace: Pace,
  beats: List<Beat>,
  pauses: List<Pause>,
  descriptions: List<Description>,
}

// Each pause has a beat of its own, and they're in the same order.
pub spec fn pauses_match_beats(pauses: [Pause], beats: [Beat]) -> Bool {
  (every at, pause in pauses {
    beats.get(pause.place) is some(:pause(found)) and found == at
  })
    and (every place, beat in beats {
      if beat is :pause(at) { at < pauses.size and pauses[at].place == place }
    })
    and is_in_order(pauses)
}

pub spec fn is_in_order(pauses: [Pause]) -> Bool {
  every later in 0..pauses.size {
    every earlier in 0..later { pauses[earlier].place < pauses[later].place }
  }
}
