// Compares the reader and the planner with a model that tries every plan for a small script, and
// fills in a table for a long one. It works from the script's tokens, and shares no code with them.
import ./drawn { Play }
import ./planner
import ./reader

// `note` and `pause` are positions among the tokens.
pub data Choice { note: Int, pause: Int, wording: Int }

fn word_count(model: Play, choice: Choice) -> Int {
  model.note(choice.note).wordings[choice.wording].word_count
}

// Returns the choices that would be allowed for a note if it were the only one.
fn choices_for(model: Play, at: Int) -> List<Choice> {
  note = model.note(at)
  var choices = List<Choice>()
  for pause in model.pauses_in_stretch(at) {
    if note.is_surprise and pause < at { continue }
    for wording in 0..note.wordings.size {
      if holds(model, pause, note.wordings[wording].word_count) {
        choices.push(Choice { note: at, pause, wording })
      }
    }
  }

  choices
}

fn holds(model: Play, pause: Int, words: Int) -> Bool {
  model.tokens[pause] is :pause(tenths) and words * 600 <= tenths * model.pace
}

fn can_follow(model: Play, made: [Choice], choice: Choice) -> Bool {
  sharing = made.filter(other => other.pause == choice.pause) + [choice]

  holds(model, choice.pause, sharing.sum(other => word_count(model, other)))
    and made.all(other => other.note < choice.note and other.pause <= choice.pause)
}

// A greater score is better: most said, then least shortened, then nearest.
fn score(model: Play, choices: [Choice]) -> List<Int> {
  var total = List.filled(7, 0)
  for choice in choices {
    rank = model.note(choice.note).rank
    between = model.tokens[min(choice.note, choice.pause)..max(choice.note, choice.pause)]
    total[rank] += 1
    total[3 + rank] -= choice.wording
    total[6] -= between.count(token => token is not :note(_) | :speaker(_))
  }

  total
}

// Tries every way to go on. `left` has the choices for each note that's still to come.
fn best_score(model: Play, made: List<Choice>, left: [List<Choice>]) -> List<Int> {
  choices = left.first() else return score(model, made)
  var best = best_score(model, made, left[1..])
  for choice in choices {
    if not can_follow(model, made, choice) { continue }
    found = best_score(model, made + [choice], left[1..])
    if found > best { best = found }
  }

  best
}

// Keeps the best score for every pause and number of words in it that a plan could end with. Unlike
// the planner, it never takes one ending to be better than another.
fn tabled_score(model: Play) -> List<Int> {
  var best = Map.of_pairs([((-1, 0), score(model, []))])
  for note in model.notes() {
    earlier = copy best
    for choice in choices_for(model, note) {
      gain = score(model, [choice])
      for (pause, used), so_far in earlier {
        words = word_count(model, choice) + if pause == choice.pause { used } else { 0 }
        if pause > choice.pause or not holds(model, choice.pause, words) { continue }
        total = List.filled_by(gain.size, at => so_far[at] + gain[at])
        edit entry = best.get_or_insert((choice.pause, words), total)
        if total > entry { entry = total }
      }
    }
  }

  best.values().sorted()[best.size - 1]
}

pub fn as_choices(model: Play, plan: [planner.Placement]) -> List<Choice> {
  (notes, pauses) = (model.notes(), model.pauses())
  plan.map(placement => Choice {
    note: notes[placement.description],
    pause: pauses[placement.pause],
    wording: placement.wording,
  })
}

// Returns the planner's choices, once they've been checked against the rules.
fn checked_choices(model: Play) -> List<Choice> {
  choices = as_choices(model, planner.best_plan(reader.read(model.text)))
  for at, choice in choices {
    expect choices_for(model, choice.note).has(choice) and can_follow(model, choices[..at], choice)
  }

  choices
}

test "the plan keeps every rule, and no other plan is better" {
  set_time_limit(120s)
  var placed = 0, dropped = 0, shortened = 0
  for seed in 0..3000 {
    model = drawn.play(seed, size: 20, note_count: 6)
    choices = checked_choices(model)
    best = best_score(model, [], model.notes().map(note => choices_for(model, note)))
    expect (seed, score(model, choices)) == (seed, best)
    expect (seed, tabled_score(model)) == (seed, best)
    placed += choices.size
    dropped += model.notes().size - choices.size
    shortened += choices.count(choice => choice.wording > 0)
  }

  // The scripts are tight enough to force hard choices, and loose enough to allow some.
  expect placed > 3000 and dropped > 3000 and shortened > 1000
}

test "no other plan is better for a long script, whether it's crowded or roomy" {
  set_time_limit(120s)
  note_count = each(20, 60, 200)
  for seed in 0..40 {
    model = drawn.play(seed, size: 400, note_count)
    expect (seed, score(model, checked_choices(model))) == (seed, tabled_score(model))
  }
}

test "each stretch holds the pauses that the model finds in it" {
  set_time_limit(120s)
  var long_quotes = 0
  for seed in 0..300 {
    model = drawn.play(seed, size: 80, note_count: 12)
    play = reader.read(model.text)
    expect play.descriptions.size == model.notes().size
    for at, description in play.descriptions {
      (start, end) = planner.pauses_in_stretch(play, description)
      note = model.notes()[at]
      expect (seed, model.pauses()[start..end]) == (seed, model.pauses_in_stretch(note)[..])
      if model.note(note).after is :quote(words) and words.size > 1 { long_quotes += 1 }
    }
  }

  expect long_quotes > 300
}

test "a script is refused for just the quotes that aren't said" {
  var refused = 0
  for seed in 0..500 {
    model = drawn.careless_play(seed, size: 60, note_count: 3)
    var expected = List<(Int, Bool)>(), found = List<(Int, Bool)>()
    for at in model.notes() {
      for (bound, step) in [(model.note(at).after, -1), (model.note(at).before, 1)] {
        if drawn.stretch_edge(model.tokens, at, bound, step) is none {
          expected.push((model.lines[at], step == 1))
        }
      }
    }

    _ = reader.read(model.text) catch :mistakes(mistakes) {
      refused += 1
      found = mistakes.map(each => (each.line, each.message.ends_with("later in this scene")))
    }

    expect (seed, found) == (seed, expected)
  }

  expect 50 < refused < 450
}
