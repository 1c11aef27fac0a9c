// The rules that every plan has to keep, written for the prover. They share no code with the
// planner, so a slip there can't change them.
import ../fallbacks { Fallbacks }
import ../marks { Priority }
import ../planner { Placement }
import ../script { Mention, Pause, Script }
import ./reader_spec

pub spec fn is_in_script(play: Script, placement: Placement) -> Bool {
  placement.description < play.descriptions.size
    and placement.pause < play.pauses.size
    and placement.wording < play.descriptions[placement.description].wordings.size
}

// The placement is in its stretch, outside any protected silence, and not ahead of the surprise
// that it waits for.
pub spec fn is_allowed(play: Script, placement: Placement) -> Bool {
  if not is_in_script(play, placement) { return false }
  description = play.descriptions[placement.description]
  pause = play.pauses[placement.pause]

  description.stretch_start <= pause.place < description.stretch_end
    and not pause.is_protected
    and if description.waits_for is some(surprise) { pause.place >= surprise.event }
}

// The pause is marked before a surprise that's the description at `at`, or is written before it.
pub spec fn is_too_early(play: Script, at: Int, pause: Pause) -> Bool {
  any earlier, description in play.descriptions {
    earlier <= at and description.is_surprise and pause.place < description.event
  }
}

// Until a surprise has happened, the listener hears nothing of it, or of anything after it.
pub spec fn gives_nothing_away(play: Script, plan: [Placement]) -> Bool {
  every placement in plan {
    play.pauses.get(placement.pause) is some(pause)
      and not is_too_early(play, placement.description, pause)
  }
}

// Waiting for the last surprise bars every pause that's too early for any of them, and no other.
pub proof fn waits_just_long_enough(play: Script, at: Int, pause: Pause) {
  require reader_spec.has_surprises(play.descriptions), 0 <= at < play.descriptions.size
  claim is_too_early(play, at, pause)
    == (play.descriptions[at].waits_for is some(surprise) and pause.place < surprise.event)
  decreases at

  if at > 0 { waits_just_long_enough(play, at - 1, pause) }
}

// This holds for any plan that keeps the rules, so it does whichever fallbacks she takes.
pub proof fn surprises_are_kept(play: Script, plan: [Placement]) {
  require reader_spec.has_surprises(play.descriptions), is_valid(play, plan)
  claim gives_nothing_away(play, plan)

  prove every placement in plan {
    not is_too_early(play, placement.description, play.pauses[placement.pause])
  } by {
    waits_just_long_enough(play, placement.description, play.pauses[placement.pause])
  }
}

// Descriptions are said in the script's order, and none is said twice.
pub spec fn is_in_order(plan: [Placement]) -> Bool {
  every later in 0..plan.size {
    every earlier in 0..later {
      plan[earlier].description < plan[later].description
        and plan[earlier].pause <= plan[later].pause
    }
  }
}

pub spec fn word_count(play: Script, placement: Placement) -> Int {
  if not is_in_script(play, placement) { return 0 }
  play.descriptions[placement.description].wordings[placement.wording].word_count
}

pub spec fn words_said(play: Script, plan: [Placement], pause: Int) -> Int {
  plan.sum(placement => if placement.pause == pause { word_count(play, placement) } else { 0 })
}

// In each pause, words / pace is at most tenths / 600. Both are minutes, and nothing is rounded.
pub spec fn never_overruns(play: Script, plan: [Placement]) -> Bool {
  every pause in 0..play.pauses.size {
    words_said(play, plan, pause) * 600 <= play.pauses[pause].length * play.pace
  }
}

// The plan has the mention's source, in a wording that has its words.
pub spec fn is_said(plan: [Placement], mention: Mention) -> Bool {
  any placement in plan {
    placement.description == mention.source and mention.said_in.get(placement.wording) == true
  }
}

// All that the placement's wording needs is said in `earlier`.
pub spec fn may_follow(play: Script, earlier: [Placement], placement: Placement) -> Bool {
  description = play.descriptions.get(placement.description) else return true
  every need in description.needs {
    if need.wording == placement.wording { is_said(earlier, need.mention) }
  }
}

pub spec fn meets_needs(play: Script, plan: [Placement]) -> Bool {
  every at, placement in plan { may_follow(play, plan[..at], placement) }
}

pub spec fn is_valid(play: Script, plan: [Placement]) -> Bool {
  (every placement in plan { is_allowed(play, placement) })
    and is_in_order(plan)
    and never_overruns(play, plan)
    and meets_needs(play, plan)
}

// Returns the positions of the descriptions that aren't in the plan, in order.
pub spec fn unplaced(play: Script, plan: [Placement]) -> [Int] {
  range_list(0, play.descriptions.size).filter(description => not is_placed(plan, description))
}

pub spec fn is_placed(plan: [Placement], description: Int) -> Bool {
  plan.any(placement => placement.description == description)
}

// A number for each priority.
pub spec data Tally { high: Int = 0, medium: Int = 0, low: Int = 0 }

// How many descriptions a plan places, how many steps it goes down their lists of wordings, and how
// many beats lie between them and their events.
pub spec data Score { placed: Tally = Tally {}, shortened: Tally = Tally {}, distance: Int = 0 }

pub spec fn Tally.plus(self, priority: Priority, amount: Int) -> Tally {
  match priority {
    :high => Tally { ..self, high: @high + amount }
    :medium => Tally { ..self, medium: @medium + amount }
    :low => Tally { ..self, low: @low + amount }
  }
}

pub spec fn Tally.exceeds(self, other: Tally) -> Bool {
  if @high != other.high { return @high > other.high }
  if @medium != other.medium { return @medium > other.medium }
  @low > other.low
}

pub spec fn Score.plus(self, play: Script, placement: Placement) -> Score {
  if not is_in_script(play, placement) { return self }
  description = play.descriptions[placement.description]
  place = play.pauses[placement.pause].place
  Score {
    placed: @placed.plus(description.priority, 1),
    shortened: @shortened.plus(description.priority, placement.wording),
    distance: @distance + max(place - description.event, description.event - place),
  }
}

// Placing more is best, then shortening less, and then staying nearer.
pub spec fn Score.beats(self, other: Score) -> Bool {
  if @placed != other.placed { return @placed.exceeds(other.placed) }
  if @shortened != other.shortened { return other.shortened.exceeds(@shortened) }
  @distance < other.distance
}

pub spec fn score(play: Script, plan: [Placement]) -> Score {
  last = plan.last() else return Score {}
  score(play, plan[..plan.size - 1]).plus(play, last)
}

// No plan that keeps the rules is better.
pub spec fn is_best(play: Script, plan: [Placement]) -> Bool {
  every other: List<Placement> {
    if is_valid(play, other) { not score(play, other).beats(score(play, plan)) }
  }
}

pub spec fn count_placed(play: Script, plan: [Placement], priority: Priority) -> Int {
  plan.count(placement => {
    is_in_script(play, placement) and play.descriptions[placement.description].priority == priority
  })
}

proof fn score_counts_placements(play: Script, plan: [Placement]) {
  claim score(play, plan).placed == Tally {
    high: count_placed(play, plan, :high),
    medium: count_placed(play, plan, :medium),
    low: count_placed(play, plan, :low),
  }
}

// To say more descriptions of any priority, the best plan would have to give up one of a higher.
pub proof fn none_is_dropped_needlessly(play: Script, plan: [Placement], other: List<Placement>) {
  require is_best(play, plan), is_valid(play, other)

  spec high = count_placed(play, other, :high) - count_placed(play, plan, :high)
  spec medium = count_placed(play, other, :medium) - count_placed(play, plan, :medium)
  spec low = count_placed(play, other, :low) - count_placed(play, plan, :low)
  claim high <= 0
  claim if medium > 0 { high < 0 }
  claim if low > 0 { high < 0 or medium < 0 }

  // Both scores begin with these counts.
  score_counts_placements(play, plan)
  score_counts_placements(play, other)
}

// She isn't left with nothing to say, if any description would fit by itself and needs nothing.
pub proof fn something_is_said(play: Script, plan: [Placement], placement: Placement) {
  require is_best(play, plan), is_allowed(play, placement), may_follow(play, [], placement)
  require word_count(play, placement) * 600 <= play.pauses[placement.pause].length * play.pace
  claim plan.size > 0

  none_is_dropped_needlessly(play, plan, [placement])
}

// `said` has the nearest description before `later` that has the words, in a wording that does.
pub spec fn supplies(play: Script, said: [Placement], later: Placement, keys: [Text]) -> Bool {
  opaque
  all_wordings = reader_spec.wordings_of(play.descriptions)

  any earlier in said {
    is_in_script(play, earlier)
      and reader_spec.has_words(all_wordings[earlier.description][earlier.wording], keys)
      and reader_spec.lack_words(all_wordings, earlier.description + 1, later.description, keys)
  }
}

// She never says a wording unless she has already said the words that it was marked as needing,
// from their source.
pub proof fn needed_words_come_first(play: Script, plan: [Placement], at: Int, quote: Text) {
  require reader_spec.needs_are_as_marked(play.descriptions),
    is_valid(play, plan),
    0 <= at < plan.size
  require play.descriptions[plan[at].description].wordings[plan[at].wording].needs.has(quote)
  claim supplies(play, plan[..at], plan[at], reader_spec.quoted(quote))
}

// The placement as it's said if she takes any fallback that it has.
pub spec fn hurried(quicker: Fallbacks, placement: Placement) -> Placement {
  Placement { ..placement, wording: quicker.get(placement.description) else placement.wording }
}

// Each need's source comes before it.
pub spec fn needs_look_back(play: Script) -> Bool {
  every at, description in play.descriptions {
    every need in description.needs { need.mention.source < at }
  }
}

// The mention is said whether or not she takes its source's fallback.
pub spec fn is_always_said(plan: [Placement], quicker: Fallbacks, mention: Mention) -> Bool {
  is_said(plan, mention)
    and if quicker.get(mention.source) is some(wording) { mention.said_in.get(wording) == true }
}

// One of the plan's wordings needs the mention.
pub spec fn is_needed(play: Script, plan: [Placement], mention: Mention) -> Bool {
  any placement in plan {
    play.descriptions.get(placement.description) is some(description)
      and any need in description.needs {
        need.wording == placement.wording and need.mention == mention
      }
  }
}

// This wording of the description at `at` has all that it needs, and all that the plan needs of it.
pub spec fn may_stand_in(
  play: Script,
  plan: [Placement],
  quicker: Fallbacks,
  at: Int,
  wording: Int,
) -> Bool {
  description = play.descriptions.get(at) else return false

  (every need in description.needs {
    if need.wording == wording { is_always_said(plan, quicker, need.mention) }
  })
    and every mention: Mention {
      if mention.source == at and is_needed(play, plan, mention) {
        mention.said_in.get(wording) == true
      }
    }
}

// `found` is the first of the quickest wordings that may stand in for the placement's and have
// fewer words. It's none just if there are no such wordings.
pub spec fn is_fallback(
  play: Script,
  plan: [Placement],
  quicker: Fallbacks,
  placement: Placement,
  found: Size?,
) -> Bool {
  wordings = play.descriptions.get(placement.description)?.wordings else return false
  planned = word_count(play, placement)

  (if found is some(at) {
    at < wordings.size
      and wordings[at].word_count < planned
      and may_stand_in(play, plan, quicker, placement.description, at)
  })
    and every other, wording in wordings {
      if wording.word_count < planned
          and may_stand_in(play, plan, quicker, placement.description, other) {
        found is some(at)
          and at < wordings.size
          and (wordings[at].word_count, Int(at)) <= (wording.word_count, Int(other))
      }
    }
}

pub spec fn are_fallbacks(play: Script, plan: [Placement], quicker: Fallbacks) -> Bool {
  every placement in plan {
    is_fallback(play, plan, quicker, placement, quicker.get(placement.description))
  }
}

// `show` is the plan as she says it one night, having taken any of the fallbacks.
pub spec fn is_mix(plan: [Placement], quicker: Fallbacks, show: [Placement]) -> Bool {
  show.size == plan.size
    and every at, said in show { said == plan[at] or said == hurried(quicker, plan[at]) }
}

// Whichever fallbacks she takes, she overruns no pause, and says nothing without what it needs.
pub proof fn any_mix_is_valid(
  play: Script,
  plan: [Placement],
  quicker: Fallbacks,
  show: [Placement],
) {
  require needs_look_back(play), is_valid(play, plan), are_fallbacks(play, plan, quicker)
  require is_mix(plan, quicker, show)
  claim is_valid(play, show)
}
