// Works out what the describer listens and watches for, to know when a pause starts and ends.
import ./script { Beat, Place, Script, Spoken }

const cue_word_count = 6
const out_word_count = 4

// Something that comes between the cue words and the pause.
pub type Step =
  | direction(Text)
  | wait(Int)  // Pauses that aren't used, in tenths of a second.

pub data Cue {
  // The last words before the pause, with an item for each speaker in turn.
  quotes: List<Text>,
  // How often those words are said since the previous cue, so that she doesn't go too soon.
  times_said: Size,
  steps: List<Step>,
}

// Returns the cue for the pause at `place`, for a describer who has been listening from `since`.
pub fn cue(play: Script, since: Place, place: Place) -> Cue {
  beats = play.beats[since..place]
  spoken = spoken_words(beats)
  (size, times_said) = choose_words(spoken.map(each => each.word.key))
  first = spoken.size - size
  var quotes = List<Text>()
  for speech in spoken[first..].chunks_by(word => word.speaker[..]) {
    is_cut = quotes.is_empty() and first > 0 and spoken[first - 1].speaker == speech[0].speaker
    quotes.push(quote(speech, lead_in: if is_cut { "… " } else { "" }))
  }

  after_words = beats.find_last_where(beat => beat is :word(_)).map(at => at + 1) else 0
  Cue { quotes, times_said, steps: steps(play, beats[after_words..]) }
}

// Returns the words that end the pause at `place`, or none if it runs into another pause or the end
// of the scene.
pub fn out_cue(play: Script, place: Place) -> Text? {
  var next = List<Spoken>()
  for beat in play.beats[place + 1..] {
    match beat {
      :heading(_) | :pause(_) => break
      :direction(_) => {}
      :word(word) => {
        if next.first() is some(first) and first.speaker != word.speaker { break }
        if next.size == out_word_count { return quote(next) + " …" }
        next.push(word)
      }
    }
  }

  if next.is_empty() { none } else { quote(next) }
}

fn spoken_words(beats: [Beat]) -> List<Spoken> {
  beats.filter_map(beat => if beat is :word(word) { word } else { none })
}

// `speech` is one speaker's words.
fn quote(speech: [Spoken], lead_in: Str = "") -> Text {
  text = speech.map(spoken => spoken.word.text).join("")
  name = if speech[0].speaker.is_empty() { "" } else { "{speech[0].speaker}: " }
  "{name}{lead_in}{text.trim_end()}"
}

// Returns how many of the last words make the cue, and how often they're said. Sayings that overlap
// can't be counted by ear, so then the cue reaches back until it's said just once.
fn choose_words(keys: [Text]) -> (Size, Size) {
  size = min(keys.size, cue_word_count)
  echoes = echo_sizes(keys)
  var times_said = 0, clear_from = 0
  for back, echo in echoes {
    if echo < size { continue }
    if back < clear_from {
      return ((echoes[1..].max() else panic("there's an echo")) + 1, 1)
    }

    times_said += 1
    clear_from = back + size
  }

  (size, times_said)
}

// For each distance back from the end, returns how many of the last words were also said that much
// earlier. This is the Z algorithm, run backward, so that a long chant takes linear time.
fn echo_sizes(keys: [Text]) -> List<Size> {
  var echoes: List<Size> = List.filled(keys.size, keys.size)

  // The echo that reaches furthest back so far covers the distances from `start` up to `reach`.
  var start = 0, reach = 0
  for back in 1..keys.size {
    known = if back < reach { min(echoes[back - start], reach - back) } else { 0 }
    rest = keys[..keys.size - known]
    echoes[back] = known + rest[..rest.size - back].common_suffix(rest).size
    if back + echoes[back] > reach { (start, reach) = (back, back + echoes[back]) }
  }

  echoes
}

fn steps(play: Script, beats: [Beat]) -> List<Step> {
  var found = List<Step>()
  for beat in beats {
    if beat is :direction(text) { found.push(:direction(text)) }
    :pause(at) = beat else continue
    length = play.pauses[at].length
    if edit found.last() is some(:wait(total)) {
      total += length
    } else {
      found.push(:wait(length))
    }
  }

  found
}
