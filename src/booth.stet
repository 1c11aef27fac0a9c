// Lays out the booth script: what to say in each pause, what was shortened, and what didn't fit.
import printf
import unicode
import unicode/wrapping
import ./cues { Cue }
import ./marks { Wording }
import ./omissions
import ./planner { Placement }
import ./script { Description, Pause, Script }
import ./timing { seconds_text }

const page_width = 78
const label_width = 11

pub fn render(play: Script, plan: [Placement]) -> Text {
  var page = Page {}
  page.add_line("BOOTH SCRIPT")
  total = play.descriptions.size.with_noun("description", "descriptions")
  page.add_line("{plan.size.with_commas()} of {total} placed, at {play.pace} words a minute.")
  page.add_entries(play, plan)
  page.add_shortened(play, plan)
  page.add_left_out(play, plan)
  take page.text
}

type Page { text: Text = "" }

// A script's text could hold codes that a terminal would act on.
fn Page.add_line(edit self, line: Str) { @text.add("{printf.replace_control_chars(line)}\n") }

fn Page.add_heading(edit self, title: Str) {
  @add_line("")
  @add_line("== {title} ==")
}

// Adds an indented label, with its text wrapped in a column beside it.
fn Page.add_row(edit self, label: Str, text: Str) {
  rows = wrapping.at_spaces(
    text,
    F64(page_width - label_width),
    word => F64(unicode.display_width(word)),
  )
  for at, row in rows {
    margin = if at == 0 { "    {label}" } else { "" }
    @add_line(margin.pad_end(label_width) + row)
  }
}

fn chosen_wording(play: Script, placement: Placement) -> read Wording {
  from play

  play.descriptions[placement.description].wordings[placement.wording]
}

// Adds a numbered entry for each pause that's used, and for each protected silence.
fn Page.add_entries(edit self, play: Script, plan: [Placement]) {
  var said_in = List.filled(play.pauses.size, List<Wording>())
  for placement in plan {
    said_in[placement.pause].push(chosen_wording(play, placement))
  }

  // Each cue is worked out from the previous entry, or from the start of the scene.
  var number = 0, since = 0, previous = "the start"
  for place, beat in play.beats {
    if beat is :heading(title) {
      @add_heading(title)
      (since, previous) = (place + 1, "the start of the scene")
    }

    :pause(at) = beat else continue
    pause = play.pauses[at]
    if said_in[at].is_empty() and not pause.is_protected { continue }
    number += 1
    @add_line("")
    @add_line("{number}. {entry_title(pause, said_in[at], play.pace)} (line {pause.line})")
    @add_cue(cues.cue(play, since, place), previous)
    if pause.is_protected { @add_row("HOLD", "Say nothing.") }
    for wording in said_in[at] { @add_row("SAY", wording.text) }
    if cues.out_cue(play, place) is some(words) { @add_row("Out", words) }
    (since, previous) = (place + 1, "the whole {seconds_text(pause.length)} of number {number}")
  }
}

// `previous` is what to go on if nobody has spoken since.
fn Page.add_cue(edit self, cue: Cue, previous: Str) {
  if cue.quotes.is_empty() { @add_row("After", previous) }
  for at, quote in cue.quotes {
    @add_row(if at == 0 { "After" } else { "" }, quote)
  }

  if cue.times_said > 1 {
    @add_row("", "(This is said {cue.times_said} times. Go on the last.)")
  }

  for step in cue.steps {
    match step {
      :direction(text) => @add_row("Then", "[{text}]")
      :wait(tenths) => @add_row("Wait", seconds_text(tenths))
    }
  }
}

fn entry_title(pause: Pause, said: [Wording], pace: timing.Pace) -> Text {
  if pause.is_protected { return "Protected silence of {seconds_text(pause.length)}" }
  needed = timing.speaking_time(said.sum(wording => wording.word_count), pace)
  "Pause of {seconds_text(pause.length)}, with {seconds_text(needed)} to say"
}

fn Page.add_shortened(edit self, play: Script, plan: [Placement]) {
  shortened = plan.filter(placement => placement.wording > 0)
  if not shortened.is_empty() { @add_heading("SHORTENED") }
  for placement in shortened {
    description = play.descriptions[placement.description]
    @add_line("")
    @add_line("Line {description.line}")
    @add_row("From", description.wordings[0].text)
    @add_row("To", chosen_wording(play, placement).text)
  }
}

fn Page.add_left_out(edit self, play: Script, plan: [Placement]) {
  left_out = omissions.left_out(play, plan)
  if not left_out.is_empty() { @add_heading("DIDN'T FIT") }
  for at in left_out {
    description = play.descriptions[at]
    surprise = if description.is_surprise { ", a surprise" } else { "" }
    @add_line("")
    @add_line("Line {description.line}, {description.priority.name} priority{surprise}")
    @add_row("Text", description.wordings[0].text)
    @add_row("Why", explanation(play, description))
  }
}

fn explanation(play: Script, description: Description) -> Text {
  match omissions.reason(play, description) {
    :no_pause => "No pause is marked in its stretch."
    :only_silence => "Its stretch has only protected silence."
    :would_spoil => "Every open pause in its stretch comes before the surprise."
    :too_long(pause) => {
      needed = omissions.fewest_words(description).with_noun("word", "words")
      room = timing.words_that_fit(pause.length, play.pace)
      "Its shortest wording has {needed}. The longest pause that it may use "
        + "({seconds_text(pause.length)}, line {pause.line}) holds {room}."
    }
    :crowded_out =>
      "Saying it in order would push out a description of the same or higher priority."
  }
}
