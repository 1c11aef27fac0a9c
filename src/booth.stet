// Lays out the booth script: what to say in each pause, what was shortened, and what didn't fit.
import ./cues { Cue }
import ./marks { Wording }
import ./omissions
import ./page { Entry, LeftOut, Page }
import ./planner { Placement }
import ./script { Description, Script }
import ./timing { seconds_text }

pub fn render(play: Script, plan: [Placement]) -> Page {
  var page = Page()
  page.add(:summary(plan.size, play.descriptions.size, play.pace))
  add_entries(edit page, play, plan)
  add_shortened(edit page, play, plan)
  add_left_out(edit page, play, plan)
  page
}

fn chosen_wording(play: Script, placement: Placement) -> read Wording {
  from play

  play.descriptions[placement.description].wordings[placement.wording]
}

// Returns the placements in each pause.
fn by_pause(play: Script, plan: [Placement]) -> List<List<Placement>> {
  var said_in = List.filled(play.pauses.size, List<Placement>())
  for placement in plan { said_in[placement.pause].push(placement) }
  said_in
}

// Adds a numbered entry for each pause that's used, and for each protected silence.
fn add_entries(edit page: Page, play: Script, plan: [Placement]) {
  said_in = by_pause(play, plan)

  // Each cue is worked out from the previous entry, or from the start of the scene.
  var number = 0, since = 0, previous = "the start"
  for place, beat in play.beats {
    if beat is :heading(title) {
      page.add(:heading(title))
      (since, previous) = (place + 1, "the start of the scene")
    }

    :pause(at) = beat else continue
    pause = play.pauses[at]
    if said_in[at].is_empty() and not pause.is_protected { continue }
    number += 1
    word_count = said_in[at].sum(placement => chosen_wording(play, placement).word_count)
    page.add(:entry(Entry { number, pause, needed: timing.speaking_time(word_count, play.pace) }))
    add_cue(edit page, cues.cue(play, since, place), previous)
    if pause.is_protected { page.add(:hold) }
    add_wordings(edit page, play, said_in[at])
    if cues.out_cue(play, place) is some(words) { page.add(:row(:out, words)) }
    (since, previous) = (place + 1, "the whole {seconds_text(pause.length)} of number {number}")
  }
}

fn add_wordings(edit page: Page, play: Script, said: [Placement]) {
  for placement in said { page.add(:say(chosen_wording(play, placement).text)) }
}

// `previous` is what to go on if nobody has spoken since.
fn add_cue(edit page: Page, cue: Cue, previous: Str) {
  if cue.quotes.is_empty() { page.add(:row(:after, previous)) }
  for at, quote in cue.quotes {
    page.add(:row(if at == 0 { :after } else { :continued }, quote))
  }

  if cue.times_said > 1 {
    page.add(:row(:continued, "(This is said {cue.times_said} times. Go on the last.)"))
  }

  for step in cue.steps {
    match step {
      :direction(text) => page.add(:row(:then, "[{text}]"))
      :wait(tenths) => page.add(:row(:wait, seconds_text(tenths)))
    }
  }
}

fn add_shortened(edit page: Page, play: Script, plan: [Placement]) {
  shortened = plan.filter(placement => placement.wording > 0)
  if not shortened.is_empty() { page.add(:heading("SHORTENED")) }
  for placement in shortened {
    description = play.descriptions[placement.description]
    page.add(:shortened(description.line))
    page.add(:row(:full, description.wordings[0].text))
    page.add(:row(:shorter, chosen_wording(play, placement).text))
  }
}

fn add_left_out(edit page: Page, play: Script, plan: [Placement]) {
  left_out = omissions.left_out(play, plan)
  if not left_out.is_empty() { page.add(:heading("DIDN'T FIT")) }
  for at in left_out {
    description = play.descriptions[at]
    page.add(:left_out(LeftOut {
      line: description.line,
      priority: description.priority,
      is_surprise: description.is_surprise,
      text: description.wordings[0].text,
    }))

    page.add(:row(:why, explanation(play, description)))
  }
}

fn explanation(play: Script, description: Description) -> Text {
  match omissions.reason(play, description) {
    :no_pause => "No pause is marked in its stretch."
    :only_silence => "Its stretch has only protected silence."
    :would_spoil => "Every open pause in its stretch comes before the surprise."
    :too_long(pause) => {
      needed = omissions.fewest_words(description).with_noun("word", "words")
      room = timing.words_that_fit(pause.length, play.pace)
      "Its shortest wording has {needed}. The longest pause that it may use "
        + "({seconds_text(pause.length)}, line {pause.line}) holds {room}."
    }
    :crowded_out =>
      "Saying it in order would push out a description of the same or higher priority."
  }
}
