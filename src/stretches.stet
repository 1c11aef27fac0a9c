// Finds the ends of a description's stretch. A stretch never leaves its scene.
import ./marks { Bound }
import ./script { Beat, Place }
import ./words

// The beats between two headings.
pub type Scene {
  start: Place,
  end: Place,
  // The place and the key of each spoken word.
  word_places: List<Place> = [],
  word_keys: List<Text> = [],
}

// Returns the scene that holds a mark which comes just before the beat at `event`.
pub fn Scene.around(beats: [Beat], event: Place) -> Scene {
  start = beats[..event].find_last_where(beat => beat is :heading(_)).map(at => at + 1) else 0
  end = beats[event..].find_where(beat => beat is :heading(_)).map(at => event + at) else beats.size
  var scene = Scene { start, end }
  for place in start..end {
    if beats[place] is :word(spoken) {
      scene.word_places.push(place)
      scene.word_keys.push(spoken.word.key)
    }
  }

  scene
}

pub fn Scene.holds(self, event: Place) -> Bool { @start <= event <= @end }

fn Scene.words_before(self, event: Place) -> Size {
  @word_places.partition_point(place => place < event)
}

fn quoted_keys(quote: Str) -> List<Text> { words.split(quote).map(word => word.key) }

// Returns the first place in the stretch, or none if the quote isn't said before the event.
pub fn Scene.stretch_start(self, event: Place, after: Bound) -> Place? {
  said = @words_before(event)
  match after {
    :scene_edge => @start
    :nearest_word => if said == 0 { @start } else { @word_places[said - 1] + 1 }
    :quote(quote) => {
      keys = quoted_keys(quote)
      for last in reverse keys.size - 1..said {
        if @word_keys[last + 1 - keys.size..last + 1] == keys { return @word_places[last] + 1 }
      }

      none
    }
  }
}

// Returns the first place past the stretch, or none if the quote isn't said after the event.
pub fn Scene.stretch_end(self, event: Place, before: Bound) -> Place? {
  said = @words_before(event)
  match before {
    :scene_edge => @end
    :nearest_word => @word_places.get(said) else @end
    :quote(quote) => {
      keys = quoted_keys(quote)
      for first in said..=@word_keys.size - keys.size {
        if @word_keys[first..first + keys.size] == keys { return @word_places[first] }
      }

      none
    }
  }
}
