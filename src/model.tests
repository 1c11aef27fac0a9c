// Compares the reader and the planner with a model that tries every plan for a small script, and
// fills in a table for a long one. It works from the script's tokens, and shares no code with them.
import ./drawn { Need, Play }
import ./planner
import ./reader

// `note` and `pause` are positions among the tokens.
pub data Choice { note: Int, pause: Int, wording: Int }

fn word_count(model: Play, choice: Choice) -> Int {
  model.note(choice.note).wordings[choice.wording].word_count
}

// Returns the choices that would be allowed for a note if it were the only one.
fn choices_for(model: Play, at: Int) -> List<Choice> {
  note = model.note(at)
  var choices = List<Choice>()
  for pause in model.pauses_in_stretch(at) {
    if model.is_too_early(at, pause) { continue }
    for wording in 0..note.wordings.size {
      if holds(model, pause, note.wordings[wording].word_count) {
        choices.push(Choice { note: at, pause, wording })
      }
    }
  }

  choices
}

fn holds(model: Play, pause: Int, words: Int) -> Bool {
  model.tokens[pause] is :pause(tenths) and words * 600 <= tenths * model.pace
}

// Returns true if the need of the note at `at` is met by one of the choices.
pub fn is_met(model: Play, made: [Choice], at: Int, need: Need) -> Bool {
  made.any(choice => {
    drawn.source(model.tokens, at, need) == choice.note
      and model.note(choice.note).wordings[choice.wording].has(need)
  })
}

fn has_its_needs(model: Play, made: [Choice], choice: Choice) -> Bool {
  model.note(choice.note)
    .needs_of(choice.wording)
    .all(need => is_met(model, made, choice.note, need))
}

fn can_follow(model: Play, made: [Choice], choice: Choice) -> Bool {
  sharing = made.filter(other => other.pause == choice.pause) + [choice]

  holds(model, choice.pause, sharing.sum(other => word_count(model, other)))
    and made.all(other => other.note < choice.note and other.pause <= choice.pause)
    and has_its_needs(model, made, choice)
}

// A greater score is better: most said, then least shortened, then nearest.
fn score(model: Play, choices: [Choice]) -> List<Int> {
  var total = List.filled(7, 0)
  for choice in choices {
    rank = model.note(choice.note).rank
    between = model.tokens[min(choice.note, choice.pause)..max(choice.note, choice.pause)]
    total[rank] += 1
    total[3 + rank] -= choice.wording
    total[6] -= between.count(token => token is not :note(_) | :speaker(_))
  }

  total
}

// Tries every way to go on. `left` has the choices for each note that's still to come.
fn best_score(model: Play, made: List<Choice>, left: [List<Choice>]) -> List<Int> {
  choices = left.first() else return score(model, made)
  var best = best_score(model, made, left[1..])
  for choice in choices {
    if not can_follow(model, made, choice) { continue }
    found = best_score(model, made + [choice], left[1..])
    if found > best { best = found }
  }

  best
}

// Keeps the best score for every pause and number of words in it that a plan could end with, and
// every choice of wordings for the sources that are still needed. Unlike the planner, it never
// takes one ending to be better than another.
fn tabled_score(model: Play) -> List<Int> {
  var best = Map.of_pairs([((-1, 0, List<Choice>()), score(model, []))])
  for note in model.notes() {
    sources = open_needs(model, note, model.tokens.size).map(((source, _)) => source)
    choices = choices_for(model, note).map(choice => (choice, score(model, [choice])))
    for ((pause, used, made), so_far) in replace(edit best, Map()).into_list() {
      kept = made.filter(other => sources.has(other.note))
      keep_best(edit best, (pause, used, kept), so_far)
      for (choice, gain) in choices {
        words = word_count(model, choice) + if pause == choice.pause { used } else { 0 }
        if pause > choice.pause or not holds(model, choice.pause, words) { continue }
        if not has_its_needs(model, made, choice) { continue }
        total = List.filled_by(gain.size, at => so_far[at] + gain[at])
        now_made = if sources.has(note) { kept + [Choice { ..choice, pause: 0 }] } else { kept }
        keep_best(edit best, (choice.pause, words, now_made), total)
      }
    }
  }

  best.values().sorted()[best.size - 1]
}

type Ending = (Int, Int, List<Choice>)

fn keep_best(edit best: Map<Ending, List<Int>>, ending: Ending, total: List<Int>) {
  edit entry = best.get_or_insert(ending, total)
  if total > entry { entry = total }
}

// Returns the source and the words of each need that spans the point just after `point`, among the
// notes up to `last`.
fn open_needs(model: Play, point: Int, last: Int) -> List<(Int, List<drawn.Thing>)> {
  var open = List<(Int, List<drawn.Thing>)>()
  for at in model.notes().filter(at => point < at <= last) {
    for need in model.note(at).all_needs() {
      if drawn.source(model.tokens, at, need) is some(source) and source <= point {
        open.push_unique((source, need.things))
      }
    }
  }

  open
}

// Returns the first note that makes more than eight needs open at once.
fn first_with_too_many(model: Play) -> Int? {
  notes = model.notes()
  notes.first_where(last => notes.any(point => open_needs(model, point, last).size > 8))
}

// Draws scripts with needs, and returns those that are within the limit, with their seeds.
pub fn plays_with_needs(
  count: Int,
  size: Int,
  note_count: Int,
  spare_tenths: Int = 10,
) -> List<(Int, Play)> {
  List
    .filled_by(
      count,
      seed => (seed, drawn.play_with_needs(seed, size, note_count, spare_tenths: spare_tenths)),
    )
    .filter(((_, model)) => model.notes().all(at => open_needs(model, at, size).size <= 8))
}

pub fn as_choices(model: Play, plan: [planner.Placement]) -> List<Choice> {
  (notes, pauses) = (model.notes(), model.pauses())
  plan.map(placement => Choice {
    note: notes[placement.description],
    pause: pauses[placement.pause],
    wording: placement.wording,
  })
}

fn keeps_the_rules(model: Play, choices: [Choice]) -> Bool {
  for at, choice in choices {
    if not can_follow(model, choices[..at], choice) { return false }
  }

  true
}

// Returns the choices with every fallback taken. Each is the first of the quickest wordings that
// keeps the rules in every show that she could give with the fallbacks before it.
pub fn with_every_fallback(model: Play, choices: List<Choice>) -> List<Choice> {
  var shows: List<List<Choice>> = [choices]
  for at, choice in choices {
    others =
      List.filled_by(model.note(choice.note).wordings.size, wording => Choice { ..choice, wording })
    for other in others.sorted_by(each => word_count(model, each)) {
      if word_count(model, other) >= word_count(model, choice) { break }
      changed = shows.map(show => show[..at] + [other] + show[at + 1..])
      if changed.all(show => keeps_the_rules(model, show)) {
        shows += changed
        break
      }
    }
  }

  shows[shows.size - 1]
}

// Returns the planner's choices, once they've been checked against the rules.
fn checked_choices(model: Play) -> List<Choice> {
  choices = as_choices(model, planner.best_plan(reader.read(model.text)))
  for at, choice in choices {
    expect choices_for(model, choice.note).has(choice) and can_follow(model, choices[..at], choice)
  }

  choices
}

test "the plan keeps every rule, and no other plan is better" {
  set_time_limit(120s)
  var placed = 0, dropped = 0, shortened = 0
  for seed in 0..3000 {
    model = drawn.play(seed, size: 20, note_count: 6)
    choices = checked_choices(model)
    best = best_score(model, [], model.notes().map(note => choices_for(model, note)))
    expect (seed, score(model, choices)) == (seed, best)
    expect (seed, tabled_score(model)) == (seed, best)
    placed += choices.size
    dropped += model.notes().size - choices.size
    shortened += choices.count(choice => choice.wording > 0)
  }

  // The scripts are tight enough to force hard choices, and loose enough to allow some.
  expect placed > 3000 and dropped > 3000 and shortened > 1000
}

test "no other plan is better for a long script, whether it's crowded or roomy" {
  set_time_limit(120s)
  note_count = each(20, 60, 200)
  for seed in 0..40 {
    model = drawn.play(seed, size: 400, note_count)
    expect (seed, score(model, checked_choices(model))) == (seed, tabled_score(model))
  }
}

test "each stretch holds the pauses that the model finds in it" {
  set_time_limit(120s)
  var long_quotes = 0
  for seed in 0..300 {
    model = drawn.play(seed, size: 80, note_count: 12)
    play = reader.read(model.text)
    expect play.descriptions.size == model.notes().size
    for at, description in play.descriptions {
      (start, end) = planner.pauses_in_stretch(play, description)
      note = model.notes()[at]
      expect (seed, model.pauses()[start..end]) == (seed, model.pauses_in_stretch(note)[..])
      if model.note(note).after is :quote(words) and words.size > 1 { long_quotes += 1 }
    }
  }

  expect long_quotes > 300
}

test "a script is refused for just the quotes that aren't said" {
  var refused = 0
  for seed in 0..500 {
    model = drawn.careless_play(seed, size: 60, note_count: 3)
    var expected = List<(Int, Bool)>(), found = List<(Int, Bool)>()
    for at in model.notes() {
      for (bound, step) in [(model.note(at).after, -1), (model.note(at).before, 1)] {
        if drawn.stretch_edge(model.tokens, at, bound, step) is none {
          expected.push((model.lines[at], step == 1))
        }
      }
    }

    _ = reader.read(model.text) catch :mistakes(mistakes) {
      refused += 1
      found = mistakes.map(each => (each.line, each.message.ends_with("later in this scene")))
    }

    expect (seed, found) == (seed, expected)
  }

  expect 50 < refused < 450
}

test "with needs, the plan keeps every rule, and no other plan is better" {
  set_time_limit(120s)
  var met = 0, blocked = 0
  for (seed, model) in plays_with_needs(2300, size: 20, note_count: 7) {
    choices = checked_choices(model)
    best = best_score(model, [], model.notes().map(note => choices_for(model, note)))
    expect (seed, score(model, choices)) == (seed, best)
    expect (seed, tabled_score(model)) == (seed, best)
    met += choices.sum(choice => model.note(choice.note).needs_of(choice.wording).size)
    blocked += model.notes().count(
      note => choices_for(model, note).any(choice => not has_its_needs(model, choices, choice))
    )
  }

  expect met > 1000 and blocked > 1000
}

test "with needs, no other plan is better for a long script" {
  set_time_limit(120s)
  plays = plays_with_needs(40, size: 200, note_count: each(15, 40))
  for (seed, model) in plays {
    expect (seed, score(model, checked_choices(model))) == (seed, tabled_score(model))
  }

  expect plays.size >= 15
}

test "a script is refused for just the needs with no source, and the first that makes nine open" {
  set_time_limit(120s)
  var accepted = 0, unfound = 0, too_many = 0
  for seed in 0..200 {
    model = drawn.play_with_needs(seed, size: 80, note_count: 80, slip: 12)
    var expected = List<(Int, Text)>(), found = List<(Int, Text)>()
    for at in model.notes() {
      needs = model.note(at).all_needs()
      missing = needs.filter(need => drawn.source(model.tokens, at, need) is none)
      for typed in Set.of(missing.map(need => need.typed)) {
        expected.push((model.lines[at], "no earlier description has the words \"{typed}\""))
        unfound += 1
      }
    }

    if first_with_too_many(model) is some(at) {
      expected.push((model.lines[at], "this makes more than 8 needs open at once"))
      too_many += 1
    }

    _ = reader.read(model.text) catch :mistakes(mistakes) {
      found = mistakes.map(each => (each.line, copy each.message.cut_text(": drop").0))
    }

    expect (seed, found.sorted()) == (seed, expected.sorted())
    if found.is_empty() { accepted += 1 }
  }

  expect accepted > 20 and unfound > 20 and too_many > 20
}
