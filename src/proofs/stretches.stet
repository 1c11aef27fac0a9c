// The lemmas behind the claims about stretches.
part of stretches

proof fn heard_in_parts(beats: [Beat], start: Int, middle: Int, end: Int) {
  require start <= middle <= end
  claim heard(beats, start, end) == heard(beats, start, middle) + heard(beats, middle, end)
}

// A quote is said at a word's place just if it's at that word's position among the keys.
proof fn quote_at_word(scene: Scene, beats: [Beat], at: Int, keys: [Text]) {
  require scene.is_in(beats), 0 <= at < scene.word_places.size
  claim reader_spec.quote_ends_at(beats, scene.start, scene.word_places[at], keys)
    == (keys.size <= at + 1 and scene.word_keys[at + 1 - keys.size..at + 1] == keys)
  claim reader_spec.quote_starts_at(beats, scene.word_places[at], scene.end, keys)
    == (at + keys.size <= scene.word_keys.size and scene.word_keys[at..at + keys.size] == keys)

  place = scene.word_places[at]
  heard_in_parts(beats, scene.start, place, scene.end)
  heard_in_parts(beats, scene.start, place + 1, scene.end)
}
