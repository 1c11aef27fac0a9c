// Compares the reader and the planner with a model that tries every plan for a small script. The
// model works from the script's tokens, and shares no code with them.
import random
import ./booth
import ./planner
import ./reader
import ./script { Script }

data Note {
  rank: Int,  // 0 is the highest priority.
  is_surprise: Bool,
  // The positions of the quoted words. With none, the stretch runs to the edge of the scene.
  after: Int?,
  before: Int?,
  word_counts: List<Int>,
}

type Token = word | heading | pause(Int) | silence | note(Note)

// `note` and `pause` are positions among the tokens.
data Choice { note: Int, pause: Int, wording: Int }

data Play { pace: Int, tokens: List<Token> }

fn random_play(seed: Int) -> Play {
  var rng = random.new(u64(seed)), tokens = List<Token>()
  for _ in 0..16 {
    tokens.push(match rng.below(20) {
      0 => :heading
      1 => :silence
      2..=7 => :pause(rng.below(40))
      else => :word
    })
  }

  var slots = List.filled_by(6, _ => rng.below(tokens.size))
  for slot in slots { tokens[slot] = :silence }
  for slot in slots {
    tokens[slot] = :note(Note {
      rank: rng.below(3),
      is_surprise: rng.below(3) == 0,
      after: random_word(edit rng, tokens, slot, step: -1),
      before: random_word(edit rng, tokens, slot, step: 1),
      word_counts: List.filled_by(1 + rng.below(3), _ => 1 + rng.below(6)),
    })
  }

  Play { pace: 90 + rng.below(90), tokens }
}

// Walks away from a note, and stops at some word or at the edge of the scene.
fn random_word(edit rng: random.Rng, tokens: [Token], start: Int, step: Int) -> Int? {
  var at = start
  while tokens.get(at) is some(token) and token is not :heading {
    if token is :word and rng.below(3) == 0 { return at }
    at += step
  }

  none
}

fn bound_text(word: Int?, edge: Str) -> Text {
  if word is some(at) { "\"w{at}\"" } else { edge }
}

fn Note.text(self) -> Text {
  priority = ["high", "medium", "low"][@rank]
  surprise = if @is_surprise { "surprise" } else { "" }
  stretch = "after {bound_text(@after, "start")} before {bound_text(@before, "end")}"
  wordings = @word_counts.map(count => "go ".repeat(count)).join("|")
  "\{describe {priority} {surprise} {stretch}: {wordings}}"
}

// Each token has a line to itself, so that its line number gives its position.
fn Play.text(self) -> Text {
  var text = ""
  for at, token in @tokens {
    text += match token {
      :word => "w{at}\n"
      :heading => "# Scene\n"
      :pause(tenths) => "\{pause {tenths / 10}.{tenths % 10}}\n"
      :silence => "\{silence 9}\n"
      :note(note) => note.text() + "\n"
    }
  }

  text + "\{pace {@pace}}"
}

fn Play.note(self, choice: Choice) -> Note {
  :note(note) = @tokens[choice.note] else panic("a choice names a note")
  note
}

fn Play.between(self, choice: Choice) -> [Token] {
  @tokens[min(choice.note, choice.pause)..max(choice.note, choice.pause)]
}

// Returns whether `choice` may follow those that have been made.
fn Play.allows(self, made: [Choice], choice: Choice) -> Bool {
  :pause(tenths) = @tokens[choice.pause] else return false
  note = @note(choice)
  sharing = made.filter(other => other.pause == choice.pause) + [choice]
  word_count = sharing.sum(other => @note(other).word_counts[other.wording])

  word_count * 600 <= tenths * @pace
    and made.all(other => other.note < choice.note and other.pause <= choice.pause)
    and (note.after else -1) < choice.pause < (note.before else @tokens.size)
    and not @between(choice).has(:heading)
    and not (note.is_surprise and choice.pause < choice.note)
}

// A greater score is better: most said, then least shortened, then nearest.
fn Play.score(self, choices: [Choice]) -> List<Int> {
  var score = List.filled(7, 0)
  for choice in choices {
    rank = @note(choice).rank
    score[rank] += 1
    score[3 + rank] -= choice.wording
    score[6] -= @between(choice).count(token => token is not :note(_))
  }

  score
}

// Tries every way to go on from the token at `at`.
fn Play.best_score(self, made: List<Choice>, at: Int) -> List<Int> {
  token = @tokens.get(at) else return @score(made)
  var best = @best_score(made, at + 1)
  :note(note) = token else return best
  for pause in 0..@tokens.size {
    for wording in 0..note.word_counts.size {
      choice = Choice { note: at, pause, wording }
      if not @allows(made, choice) { continue }
      score = @best_score(made + [choice], at + 1)
      if score > best { best = score }
    }
  }

  best
}

fn as_choices(play: Script, plan: [planner.Placement]) -> List<Choice> {
  plan.map(placement => Choice {
    note: play.descriptions[placement.description].line - 1,
    pause: play.pauses[placement.pause].line - 1,
    wording: placement.wording,
  })
}

test "the plan keeps every rule, and no other plan is better" {
  set_time_limit(120s)
  var placed = 0, dropped = 0, shortened = 0
  for seed in 0..3000 {
    model = random_play(seed)
    play = reader.read(model.text())
    choices = as_choices(play, planner.best_plan(play))
    for at, choice in choices { expect model.allows(choices[..at], choice) }
    expect (seed, model.score(choices)) == (seed, model.best_score([], 0))
    placed += choices.size
    dropped += play.descriptions.size - choices.size
    shortened += choices.count(choice => choice.wording > 0)
  }

  // The scripts are tight enough to force hard choices, and loose enough to allow some.
  expect placed > 3000 and dropped > 3000 and shortened > 1000
}

// What a booth script tells the describer. Each number but a word count is a token's position.
type Printed = say(pause: Int, word_count: Int) | hold(Int) | left_out(Int)

fn read_page(page: Str) -> List<Printed> {
  var printed = List<Printed>(), entry = -1
  for line in page.lines() {
    if line.cut_text("(line ").1 is some(number) { entry = token_on_line(number.trim_suffix(")")) }
    if line.starts_with("    SAY ") { printed.push(:say(entry, line.count("go"))) }
    if line.starts_with("    HOLD ") { printed.push(:hold(entry)) }
    if line.contains(" priority") and line.strip_prefix("Line ") is some(rest) {
      printed.push(:left_out(token_on_line(rest.cut(',').0)))
    }
  }

  printed
}

fn token_on_line(number: Str) -> Int { (number.to_int() else panic("a line has a number")) - 1 }

test "the page shows the plan, every silence and everything that was left out" {
  for seed in 0..1000 {
    model = random_play(seed)
    play = reader.read(model.text())
    plan = planner.best_plan(play)
    choices = as_choices(play, plan)

    var entries = List<Printed>(), left_out = List<Printed>()
    for at, token in model.tokens {
      if token is :silence { entries.push(:hold(at)) }
      if token is :note(_) and not choices.any(choice => choice.note == at) {
        left_out.push(:left_out(at))
      }

      for choice in choices.filter(choice => choice.pause == at) {
        entries.push(:say(at, model.note(choice).word_counts[choice.wording]))
      }
    }

    expect (seed, read_page(booth.render(play, plan))) == (seed, entries + left_out)
  }
}
