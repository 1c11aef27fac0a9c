// Lays out the booth script's numbered entries, each with its cue and what to say.
import ./cues { Cue }
import ./fallbacks { Fallbacks }
import ./marks { Wording }
import ./needs { Demand }
import ./page { Entry, Page }
import ./planner { Placement, planned_wording }
import ./script { Place, Script }
import ./specs/booth_spec { in_parts }
import ./specs/fallback_spec
import ./specs/plan_spec
import ./timing { seconds_text }

// What the entries are made from.
type Layout {
  play: read Script,
  plan: [Placement],
  fallbacks: read Fallbacks,
  // For each pause, its placements and its entry's number.
  said_in: List<List<Placement>>,
  numbers: List<Int?>,
  // For each description, the words that later ones need from it.
  demands: List<List<Demand>>,
}

// The last entry or heading, or the start of the play. She listens for her next cue from `place`
// on, and if nobody has spoken by then, her cue is `name`.
data Landmark { place: Place, name: Text }

// Adds a numbered entry for each pause that's used, and for each protected silence.
pub fn add_entries(edit page: Page, play: Script, plan: [Placement], fallbacks: Fallbacks) {
  proved require plan_spec.is_valid(play, plan)
  proved require script.pauses_match_beats(play.pauses, play.beats)
  claim in_parts(page.parts)
    == in_parts((old page).parts) + booth_spec.for_pauses(play, plan, fallbacks, play.pauses.size)

  said_in = by_pause(play, plan)
  numbers = entry_numbers(play, said_in)
  layout = Layout { play, plan, fallbacks, said_in, numbers, demands: needs.demands(play, plan) }

  var since = Landmark { place: 0, name: "the start" }
  spec var done = 0
  for place, beat in play.beats {
    invariant 0 <= done <= play.pauses.size
    invariant every at, pause in play.pauses { (at < done) == (pause.place < place) }
    invariant in_parts(page.parts)
      == in_parts((old page).parts) + booth_spec.for_pauses(play, plan, fallbacks, done)

    if beat is :heading(title) {
      page.add(:heading(title))
      since = Landmark { place: place + 1, name: "the start of the scene" }
    }

    :pause(at) = beat else continue
    prove at == done
    spec done += 1
    number = layout.numbers[at] else continue
    layout.add_entry(edit page, at, number, since)
    length = seconds_text(play.pauses[at].length)
    since = Landmark { place: place + 1, name: "the whole {length} of number {number}" }
  }
}

// Returns the placements in each pause.
fn by_pause(play: Script, plan: [Placement]) -> List<List<Placement>> {
  claim result.size == play.pauses.size
  claim every pause, said in result { said == booth_spec.placed_in(plan, pause) }

  var said_in = List.filled(play.pauses.size, List<Placement>())
  for placement in plan { said_in[placement.pause].push(placement) }
  said_in
}

// Returns each pause's entry number, or none if it's neither used nor protected.
fn entry_numbers(play: Script, said_in: [List<Placement>]) -> List<Int?> {
  claim result.size == play.pauses.size
  claim every at, pause in play.pauses {
    (result[at] is none) == (said_in[at].is_empty() and not pause.is_protected)
  }

  var numbers = List<Int?>(), count = 0
  for at, pause in play.pauses {
    if said_in[at].is_empty() and not pause.is_protected {
      numbers.push(none)
    } else {
      count += 1
      numbers.push(count)
    }
  }

  numbers
}

// Adds the entry for the pause at `at`.
fn Layout.add_entry(self, edit page: Page, at: Size, number: Int, since: Landmark) {
  proved require plan_spec.is_valid(@play, @plan) and at < @play.pauses.size == @said_in.size
  proved require @said_in[at] == booth_spec.placed_in(@plan, at)
  proved require @play.pauses[at].is_protected or @said_in[at].size > 0
  claim in_parts(page.parts)
    == in_parts((old page).parts) + booth_spec.for_pause(@play, @plan, @fallbacks, at)

  pause = @play.pauses[at]
  said = @said_in[at]
  word_count = said.sum(placement => planned_wording(@play, placement).word_count)
  prove word_count == plan_spec.words_said(@play, @plan, at)
  prove if pause.is_protected { said.is_empty() }
  time_to_say = timing.speaking_time(word_count, @play.pace)
  page.add(:entry(Entry { number, pause, time_to_say, fallback_time: @fallback_time(said) }))
  add_cue(edit page, cues.cue(@play, since.place, pause.place), since)
  if pause.is_protected { page.add(:hold) }
  @add_wordings(edit page, said)
  if cues.out_cue(@play, pause.place) is some(words) { page.add(:row(:out, words)) }
}

fn Layout.fallback_wording(self, placement: Placement) -> read Wording? {
  @play.descriptions[placement.description].wordings[try @fallbacks.get(placement.description)]
}

// Returns the time to say an entry with every fallback taken, or none if it has no fallback.
fn Layout.fallback_time(self, said: [Placement]) -> Int? {
  proved require every placement in said { plan_spec.is_in_script(@play, placement) }
  claim result == booth_spec.fallback_time(@play, @fallbacks, said)

  if not said.any(placement => @fallbacks.has(placement.description)) { return none }
  var word_count = 0
  for done, placement in said {
    invariant word_count == said[..done].sum(
      each => plan_spec.word_count(@play, fallback_spec.with_fallback(@fallbacks, each))
    )

    wording = @fallback_wording(placement) else planned_wording(@play, placement)
    word_count += wording.word_count
  }

  timing.speaking_time(word_count, @play.pace)
}

fn Layout.add_wordings(self, edit page: Page, said: [Placement]) {
  claim in_parts(page.parts)
    == in_parts((old page).parts) + booth_spec.to_say(@play, @fallbacks, said)

  for placement in said {
    page.add(:say(planned_wording(@play, placement).text))
    @add_keeps(edit page, placement.description)
    if @fallback_wording(placement) is some(wording) { page.add(:fallback(wording.text)) }
  }
}

// Says what mustn't be cut from a description, and which entry needs it. No row is repeated.
fn Layout.add_keeps(self, edit page: Page, description: Size) {
  claim in_parts(page.parts) == in_parts((old page).parts)

  var rows = Set<Text>()
  for demand in @demands[description] {
    number = @numbers[demand.pause] else panic("a pause that's used has an entry")
    rows.add("\"{demand.need.quote}\" for number {number}")
  }

  for row in rows { page.add(:row(:keep, row)) }
}

fn add_cue(edit page: Page, cue: Cue, since: Landmark) {
  claim in_parts(page.parts) == in_parts((old page).parts)

  if cue.quotes.is_empty() { page.add(:row(:after, since.name)) }
  for at, quote in cue.quotes {
    page.add(:row(if at == 0 { :after } else { :continued }, quote))
  }

  if cue.times_said > 1 {
    page.add(:row(:continued, "(This is said {cue.times_said} times. Go on the last.)"))
  }

  for step in cue.steps {
    match step {
      :direction(text) => page.add(:row(:then, "[{text}]"))
      :wait(tenths) => page.add(:row(:wait, seconds_text(tenths)))
    }
  }
}
