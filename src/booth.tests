// Compares the whole booth script, to the letter, with one that's written from the script's tokens
// and the plan. It shares no code with the booth script, the cues or the reasons.
import ./drawn { Play, Word }
import ./model { Choice }
import ./reader

data Heard { speaker: Text, word: Word, spelling: Text }

fn seconds(tenths: Int) -> Text { "{tenths / 10}.{tenths % 10}s".replace(".0s", "s") }

fn row(label: Str, text: Str) -> Text {
  var rows = "", line = "    {label}".pad_end(10)
  for word in text.split(' ') {
    if line.replace("\u{301}", "").char_count() + 1 + word.replace("\u{301}", "").char_count()
        > 78 {
      rows += line + "\n"
      line = " ".repeat(10)
    }

    line += " {word}"
  }

  rows + line + "\n"
}

fn heard(play: Play, start: Int, end: Int) -> List<Heard> {
  var found = List<Heard>(), speaker = ""
  for at, token in play.tokens[..end] {
    if token is :heading(_) { speaker = "" }
    if token is :speaker(name) { speaker = name }
    if token is :word(word, spelling) and at >= start {
      found.push(Heard { speaker, word, spelling })
    }
  }

  found
}

fn name_of(word: Heard) -> Text {
  if word.speaker == "" { "" } else { "{word.speaker}: " }
}

// Returns where each saying of the last `size` words ends.
fn sayings(words: [Heard], size: Int) -> List<Int> {
  said = words.map(each => each.word)
  var ends = List<Int>()
  for end in 0..=said.size {
    if said[..end].last_items(size) == said.last_items(size) { ends.push(end) }
  }

  ends
}

// A cue is six words. If any two sayings of them overlap, it grows until it's said just once.
fn cue_size(words: [Heard]) -> Int {
  var size = 6
  ends = sayings(words, size)
  if ends.any(one => ends.any(other => one < other < one + 6)) {
    while sayings(words, size).size > 1 { size += 1 }
  }

  size
}

// The rows that quote the cue. `words` isn't empty.
fn quote_rows(words: [Heard]) -> Text {
  size = cue_size(words)
  cue = words.last_items(size)
  is_cut = words.size > size and words[words.size - size - 1].speaker == cue[0].speaker
  var rows = "", label = "After", line = name_of(cue[0]) + if is_cut { "… " } else { "" }
  for at, word in cue {
    if at > 0 and word.speaker != cue[at - 1].speaker {
      rows += row(label, line.trim_end())
      (label, line) = ("", name_of(word))
    }

    line += word.spelling + " "
  }

  rows += row(label, line.trim_end())
  times = sayings(words, size).size
  if times > 1 {
    rows + row("", "(This is said {times} times. Go on the last.)")
  } else {
    rows
  }
}

// The rows for what comes between the last word and the pause.
fn step_rows(play: Play, since: Int, pause: Int) -> Text {
  var rows = "", waited: Int? = none
  for token in play.tokens[since..pause] {
    if token is :word(_, _) { (rows, waited) = ("", none) }
    if token is :pause(tenths) { waited = (waited else 0) + tenths }
    if token is :direction(text) {
      if waited.take() is some(tenths) { rows += row("Wait", seconds(tenths)) }
      rows += row("Then", "[{text}]")
    }
  }

  if waited is some(tenths) { rows + row("Wait", seconds(tenths)) } else { rows }
}

fn out_row(play: Play, pause: Int) -> Text {
  stops = play.positions(token => token is :heading(_) | :pause(_) | :silence(_))
  words = heard(play, pause, stops.first_where(at => at > pause) else play.tokens.size)
  first = words.first() else return ""
  speech = words[..words.find_where(word => word.speaker != first.speaker) else words.size]
  text = speech.first_items(4).map(word => word.spelling).join(" ")
  row("Out", name_of(first) + text + if speech.size > 4 { " …" } else { "" })
}

fn length(play: Play, pause: Int) -> Int {
  (:pause(tenths) | :silence(tenths)) = play.tokens[pause] else panic("there's a pause here")
  tenths
}

fn rows_to_keep(play: Play, choices: [Choice], source: Int) -> Text {
  var rows = List<Text>()
  for choice in choices {
    for need in play.note(choice.note).needs_of(choice.wording) {
      if drawn.source(play.tokens, choice.note, need) != source { continue }
      number = play.pauses().count(at => {
        at <= choice.pause
          and (play.tokens[at] is :silence(_) or choices.any(other => other.pause == at))
      })

      rows.push_unique(row("Keep", "\"{need.typed}\" for number {number}"))
    }
  }

  rows.join("")
}

fn time_to_say(play: Play, choices: [Choice]) -> Text {
  words = choices.sum(choice => play.note(choice.note).wordings[choice.wording].word_count)
  var tenths = 0
  while tenths * play.pace < words * 600 { tenths += 1 }
  seconds(tenths)
}

// `fallbacks` has the choices with every fallback taken.
fn entries(play: Play, choices: [Choice], fallbacks: [Choice]) -> Text {
  var page = "", number = 0, since = 0, previous = "the start"
  for at, token in play.tokens {
    if token is :heading(title) {
      page += "\n== {title} ==\n"
      (since, previous) = (at + 1, "the start of the scene")
    }

    here = choices.filter(choice => choice.pause == at)
    said = here.map(choice => play.note(choice.note).wordings[choice.wording])
    if said.is_empty() and token is not :silence(_) { continue }

    quick = fallbacks.filter(choice => choice.pause == at)
    second_time = if quick == here { "" } else { ", or {time_to_say(play, quick)}" }
    whole = seconds(length(play, at))
    title = if token is :silence(_) {
      "Protected silence of {whole}"
    } else {
      "Pause of {whole}, with {time_to_say(play, here)} to say{second_time}"
    }

    number += 1
    words = heard(play, since, at)
    page += "\n{number}. {title} (line {play.lines[at]})\n"
    page += if words.is_empty() { row("After", previous) } else { quote_rows(words) }
    page += step_rows(play, since, at)
    if token is :silence(_) { page += row("HOLD", "Say nothing.") }
    for index, choice in here {
      page += row("SAY", said[index].text) + rows_to_keep(play, choices, choice.note)
      if quick[index] != choice {
        page += row("Or", play.note(choice.note).wordings[quick[index].wording].text)
      }
    }

    page += out_row(play, at)
    (since, previous) = (at + 1, "the whole {whole} of number {number}")
  }

  page
}

// The reason for a note that has a wording of at most `room` words.
fn reason_if_it_fits(play: Play, choices: [Choice], at: Int, room: Int) -> Text {
  note = play.note(at)
  var unmet = List<List<drawn.Need>>()
  for index, wording in note.wordings {
    if wording.word_count <= room {
      unmet.push(note.needs_of(index).filter(need => not model.is_met(play, choices, at, need)))
    }
  }

  if unmet.all(needs => needs.size > 0) {
    source = drawn.source(play.tokens, at, unmet[0][0]) else panic("it has a source")
    return "It needs \"{unmet[0][0].typed}\" from line {play.lines[source]}, which isn't said."
  }

  own = if note.all_needs().is_empty() { "" } else { "what it needs, or " }
  "Saying it in order would push out {own}a description of the same or higher priority."
}

fn reason(play: Play, choices: [Choice], at: Int) -> Text {
  note = play.note(at)
  in_stretch = play.pauses_in_stretch(at)
  open = in_stretch.filter(pause => play.tokens[pause] is :pause(_))
  usable = open.filter(pause => not play.is_too_early(at, pause))
  if in_stretch.is_empty() { return "No pause is marked in its stretch." }
  if open.is_empty() { return "Its stretch has only protected silence." }
  if usable.is_empty() {
    surprises = play.notes().filter(other => other <= at and play.note(other).is_surprise)
    line = play.lines[surprises[surprises.size - 1]]
    whose = if note.is_surprise { "the" } else { "line {line}'s" }
    return "Every open pause in its stretch comes before {whose} surprise."
  }

  longest = usable.sorted_by(pause => -length(play, pause))[0]
  room = length(play, longest) * play.pace / 600
  fewest = note.wordings.map(wording => wording.word_count).sorted()[0]
  if fewest <= room { return reason_if_it_fits(play, choices, at, room) }

  "Its shortest wording has {fewest} word{if fewest == 1 { "" } else { "s" }}. The longest pause "
    + "that it may use ({seconds(length(play, longest))}, line {play.lines[longest]}) holds {room}."
}

fn expected_page(play: Play, choices: [Choice], fallbacks: [Choice]) -> Text {
  var shortened = "", left_out = ""
  for at in play.notes() {
    note = play.note(at)
    choice = choices.first_where(each => each.note == at) else {
      surprise = if note.is_surprise { ", a surprise" } else { "" }
      left_out += "\nLine {play.lines[at]}, {note.priority()} priority{surprise}\n"
      left_out += row("Text", note.wordings[0].text) + row("Why", reason(play, choices, at))
      continue
    }

    if choice.wording > 0 {
      shortened += "\nLine {play.lines[at]}\n"
      shortened += row("From", note.wordings[0].text)
        + row("To", note.wordings[choice.wording].text)
    }
  }

  total = play.notes().size
  "BOOTH SCRIPT\n{choices.size} of {total} description{if total == 1 { "" } else { "s" }} placed, "
    + "at {play.pace} words a minute.\n"
    + entries(play, choices, fallbacks)
    + section("SHORTENED", shortened)
    + section("DIDN'T FIT", left_out)
}

fn section(title: Str, body: Str) -> Text {
  if body == "" { "" } else { "\n== {title} ==\n{body}" }
}

// Checks the page without fallbacks and with them, and returns the second.
fn checked_page(seed: Int, drawn_play: Play) -> Text {
  play = reader.read(drawn_play.text)
  plan = planner.best_plan(play)
  choices = model.as_choices(drawn_play, plan)
  plain_page = render(play, plan, with_fallbacks: false).text
  expect (seed, plain_page) == (seed, expected_page(drawn_play, choices, fallbacks: choices))
  page = render(play, plan, with_fallbacks: true).text
  expect (seed, page)
    == (seed, expected_page(drawn_play, choices, model.with_every_fallback(drawn_play, choices)))
  page
}

// Checks the pages of so many scripts, and returns them.
fn checked_pages(count: Int, size: Int, note_count: Int) -> List<Text> {
  List.filled_by(count, seed => checked_page(seed, drawn.play(seed, size, note_count)))
}

test "a crowded script's page has the right wordings, times, cues and reasons" {
  set_time_limit(120s)
  pages = checked_pages(1000, size: 20, note_count: 6)
  for part in [
    "HOLD",
    "Then",
    "Wait",
    "    Or ",
    "the whole",
    "the start of the scene",
    "SHORTENED",
    "No pause is",
    "only protected",
    "before the surprise",
    "comes before line",
    "Its shortest",
    "push out",
  ] {
    expect (part, pages.count(page => page.contains(part)) >= 20) == (part, true)
  }
}

test "a long script's page is right too, with its cut and repeated cues" {
  set_time_limit(120s)
  pages = checked_pages(900, size: 150, note_count: 8)
  for part in [": … ", " …\n", "This is said"] {
    expect (part, pages.count(page => page.contains(part)) >= 3) == (part, true)
  }
}

test "a page with needs has the right rows to keep, and the right reasons" {
  set_time_limit(120s)
  pages = model.plays_with_needs(600, size: 40, note_count: 10)
    .map(((seed, play)) => checked_page(seed, play))
  for part in ["Keep", "It needs", "push out what it needs", "push out a description"] {
    expect (part, pages.count(page => page.contains(part)) >= 50) == (part, true)
  }
}

test "a page with fallbacks is right where needs rule out the quickest wordings" {
  set_time_limit(120s)
  var offered = 0, passed_over = 0
  for (seed, play) in model.plays_with_needs(400, size: 30, note_count: 10, spare_tenths: 100) {
    offered += checked_page(seed, play).count("    Or ")
    choices = model.as_choices(play, planner.best_plan(reader.read(play.text)))
    passed_over += model.with_every_fallback(play, choices).count(choice => {
      wordings = play.note(choice.note).wordings
      wordings.any(other => other.word_count < wordings[choice.wording].word_count)
    })
  }

  expect offered > 300 and passed_over > 100
}

test "a chant's page is right, whether or not its cue's sayings overlap" {
  set_time_limit(120s)
  var longer = 0, counted = 0
  for seed in 0..500 {
    chant = drawn.chant(seed)
    if checked_page(seed, chant).contains("This is said") { counted += 1 }
    stops = chant.positions(token => token is :heading(_) | :silence(_))
    if cue_size(heard(chant, stops.get(stops.size - 2) else 0, chant.tokens.size)) > 6 {
      longer += 1
    }
  }

  expect longer > 100 and counted > 100
}

const sample: [u8] = embed "../examples/night-ferry.txt"

fn page_for(text: Str, with_fallbacks: Bool = false) -> Text {
  play = reader.read(text)
  render(play, planner.best_plan(play), with_fallbacks).text
}

test "the sample scene gets its booth script" {
  page = page_for(sample.utf8_lossy())
  expect page.contains("5 of 7 descriptions placed, at 160 words a minute.")
  expect page.contains("Then   [She lifts the lid.]\n    SAY    Inside, a brass urn.\n")
}

test "a damaged sample is laid out or refused" (position: u16, removed: u8, inserted: Text) {
  at = Int(position) % sample.size
  damaged = concat([sample[..at], inserted, sample[min(at + removed % 8, sample.size)..]])
  page = page_for(
    damaged.utf8_lossy(),
    with_fallbacks: each(false, true),
  ) catch reader.BadScript(_) {
    return
  }

  expect page.starts_with("BOOTH SCRIPT\n")
}
