// Finds the ends of a description's stretch. A stretch never leaves its scene.
part proofs/stretches

import ./marks { Bound }
import ./script { Beat, Place }
import ./specs/reader_spec { heard, is_word }
import ./words

// The beats between two headings.
pub type Scene {
  start: Place,
  end: Place,
  // The place and the key of each spoken word.
  word_places: List<Place> = [],
  word_keys: List<Text> = [],
}

// The scene runs from one heading to the next, and has just the words that are spoken there.
pub spec fn Scene.is_in(self, beats: [Beat]) -> Bool {
  @start <= @end <= beats.size
    and (every event in @start..=@end {
      reader_spec.scene_start(beats, event) == @start
        and reader_spec.scene_end(beats, event) == @end
    })
    and @has_words(beats, @end)
}

spec fn Scene.has_words(self, beats: [Beat], end: Int) -> Bool {
  @word_keys == heard(beats, @start, end)
    and @word_places.size == @word_keys.size
    and (every at, place in @word_places {
      @start <= place < end and is_word(beats, place) and heard(beats, @start, place).size == at
    })
    and (every place in @start..end {
      if is_word(beats, place) {
        @word_places.get(heard(beats, @start, place).size) is some(found) and found == place
      }
    })
    and every later in 0..@word_places.size {
      every earlier in 0..later { @word_places[earlier] < @word_places[later] }
    }
}

// Returns the scene that holds a mark which comes just before the beat at `event`.
pub fn Scene.around(beats: [Beat], event: Place) -> Scene {
  claim result.is_in(beats) and result.holds(event)

  start = beats[..event].find_last_where(beat => beat is :heading(_)).map(at => at + 1) else 0
  end = beats[event..].find_where(beat => beat is :heading(_)).map(at => event + at) else beats.size
  var scene = Scene { start, end }
  prove every place in start..=end {
    reader_spec.scene_start(beats, place) == start and reader_spec.scene_end(beats, place) == end
  }

  for place in start..end {
    invariant scene.start == start and scene.end == end and scene.has_words(beats, place)

    if beats[place] is :word(spoken) {
      scene.word_places.push(place)
      scene.word_keys.push(spoken.word.key)
    }
  }

  scene
}

pub fn Scene.holds(self, event: Place) -> Bool { @start <= event <= @end }

fn Scene.words_before(self, event: Place) -> Size {
  @word_places.partition_point(place => place < event)
}

// Returns the first place in the stretch, or none if the quote isn't said before the event.
pub fn Scene.stretch_start(self, event: Place, after: Bound, beats: ProofOnly<[Beat]>) -> Place? {
  proved require @is_in(beats) and @holds(event)
  claim if result is some(start) { reader_spec.starts_stretch(beats, event, after, start) }
  claim if result is none {
    after is :quote(quote) and every place in @start..event {
      not reader_spec.quote_ends_at(beats, @start, place, reader_spec.quoted(quote))
    }
  }

  said = @words_before(event)
  match after {
    :scene_edge => @start
    :nearest_word => if said == 0 { @start } else { @word_places[said - 1] + 1 }
    :quote(quote) => {
      keys = words.keys(quote)
      prove keys == reader_spec.quoted(quote)
      for last in reverse keys.size - 1..said {
        invariant every at in max(last, 0)..said {
          not reader_spec.quote_ends_at(beats, @start, @word_places[at], keys)
        }

        proof if last >= 0 { quote_at_word(self, beats, last, keys) }
        if @word_keys[last + 1 - keys.size..last + 1] == keys { return @word_places[last] + 1 }
      }

      none
    }
  }
}

// Returns the first place past the stretch, or none if the quote isn't said after the event.
pub fn Scene.stretch_end(self, event: Place, before: Bound, beats: ProofOnly<[Beat]>) -> Place? {
  proved require @is_in(beats) and @holds(event)
  claim if result is some(end) { reader_spec.ends_stretch(beats, event, before, end) }
  claim if result is none {
    before is :quote(quote) and every place in event..@end {
      not reader_spec.quote_starts_at(beats, place, @end, reader_spec.quoted(quote))
    }
  }

  said = @words_before(event)
  match before {
    :scene_edge => @end
    :nearest_word => @word_places.get(said) else @end
    :quote(quote) => {
      keys = words.keys(quote)
      prove keys == reader_spec.quoted(quote)
      for first in said..@word_keys.size - keys.size + 1 {
        invariant every at in said..min(first, @word_places.size) {
          not reader_spec.quote_starts_at(beats, @word_places[at], @end, keys)
        }

        proof if first < @word_places.size { quote_at_word(self, beats, first, keys) }
        if @word_keys[first..first + keys.size] == keys { return @word_places[first] }
      }

      // The last few words are too few to hold the quote.
      prove every at in said..@word_places.size {
        not reader_spec.quote_starts_at(beats, @word_places[at], @end, keys)
      } by {
        quote_at_word(self, beats, at, keys)
      }

      none
    }
  }
}
