// The rules that every plan has to keep, written for the prover. They share no code with the
// planner, so a slip there can't change them.
import ../needs { Mention, Need }
import ../planner { Placement }
import ../script { Description, Pause, Script }
import ./reader_spec

pub spec fn is_in_script(play: Script, placement: Placement) -> Bool {
  placement.description < play.descriptions.size
    and placement.pause < play.pauses.size
    and placement.wording < play.descriptions[placement.description].wordings.size
}

// The placement is in its stretch, outside any protected silence, and not ahead of the surprise
// that it waits for.
pub spec fn is_allowed(play: Script, placement: Placement) -> Bool {
  if not is_in_script(play, placement) { return false }
  description = play.descriptions[placement.description]
  pause = play.pauses[placement.pause]

  description.stretch_start <= pause.place < description.stretch_end
    and not pause.is_protected
    and if description.waits_for is some(surprise) { pause.place >= surprise.event }
}

// The pause is marked before a surprise that's the description at `at`, or is written before it.
pub spec fn is_too_early(play: Script, at: Int, pause: Pause) -> Bool {
  any earlier, description in play.descriptions {
    earlier <= at and description.is_surprise and pause.place < description.event
  }
}

// Until a surprise has happened, the listener hears nothing of it, or of anything after it.
pub spec fn gives_nothing_away(play: Script, plan: [Placement]) -> Bool {
  every placement in plan {
    play.pauses.get(placement.pause) is some(pause)
      and not is_too_early(play, placement.description, pause)
  }
}

// Waiting for the last surprise bars every pause that's too early for any of them, and no other.
pub proof fn waits_just_long_enough(play: Script, at: Int, pause: Pause) {
  require reader_spec.has_surprises(play.descriptions), 0 <= at < play.descriptions.size
  claim is_too_early(play, at, pause)
    == (play.descriptions[at].waits_for is some(surprise) and pause.place < surprise.event)
  decreases at

  if at > 0 { waits_just_long_enough(play, at - 1, pause) }
}

// This holds for any plan that keeps the rules, so it does whichever fallbacks she takes.
pub proof fn surprises_are_kept(play: Script, plan: [Placement]) {
  require reader_spec.has_surprises(play.descriptions), is_valid(play, plan)
  claim gives_nothing_away(play, plan)

  prove every placement in plan {
    not is_too_early(play, placement.description, play.pauses[placement.pause])
  } by {
    waits_just_long_enough(play, placement.description, play.pauses[placement.pause])
  }
}

// Descriptions are said in the script's order, and none is said twice.
pub spec fn is_in_order(plan: [Placement]) -> Bool {
  every later in 0..plan.size {
    every earlier in 0..later {
      plan[earlier].description < plan[later].description
        and plan[earlier].pause <= plan[later].pause
    }
  }
}

pub spec fn word_count(play: Script, placement: Placement) -> Int {
  if not is_in_script(play, placement) { return 0 }
  play.descriptions[placement.description].wordings[placement.wording].word_count
}

pub spec fn words_said(play: Script, plan: [Placement], pause: Int) -> Int {
  plan.sum(placement => if placement.pause == pause { word_count(play, placement) } else { 0 })
}

// In each pause, words / pace is at most tenths / 600. Both are minutes, and nothing is rounded.
pub spec fn never_overruns(play: Script, plan: [Placement]) -> Bool {
  every pause in 0..play.pauses.size {
    words_said(play, plan, pause) * 600 <= play.pauses[pause].length * play.pace
  }
}

// The plan has the mention's source, in a wording that has its words.
pub spec fn is_said(plan: [Placement], mention: Mention) -> Bool {
  any placement in plan {
    placement.description == mention.source and mention.said_in.get(placement.wording) == true
  }
}

pub spec fn needs_of(description: Description, wording: Int) -> [Need] {
  description.needs.get(wording) else []
}

// All that the placement's wording needs is said in `earlier`.
pub spec fn may_follow(play: Script, earlier: [Placement], placement: Placement) -> Bool {
  description = play.descriptions.get(placement.description) else return true
  every need in needs_of(description, placement.wording) { is_said(earlier, need.mention) }
}

pub spec fn meets_needs(play: Script, plan: [Placement]) -> Bool {
  every at, placement in plan { may_follow(play, plan[..at], placement) }
}

pub spec fn is_valid(play: Script, plan: [Placement]) -> Bool {
  (every placement in plan { is_allowed(play, placement) })
    and is_in_order(plan)
    and never_overruns(play, plan)
    and meets_needs(play, plan)
}

// Returns the positions of the descriptions that aren't in the plan, in order.
pub spec fn unplaced(play: Script, plan: [Placement]) -> [Int] {
  range_list(0, play.descriptions.size).filter(description => not is_placed(plan, description))
}

pub spec fn is_placed(plan: [Placement], description: Int) -> Bool {
  plan.any(placement => placement.description == description)
}

// `said` has the nearest description before `later` that has the words, in a wording that does.
pub spec fn supplies(play: Script, said: [Placement], later: Placement, keys: [Text]) -> Bool {
  opaque
  all_wordings = reader_spec.wordings_of(play.descriptions)

  any earlier in said {
    is_in_script(play, earlier)
      and reader_spec.has_words(all_wordings[earlier.description][earlier.wording], keys)
      and reader_spec.lack_words(all_wordings, earlier.description + 1, later.description, keys)
  }
}

// She never says a wording unless she has already said the words that it was marked as needing,
// from their source.
pub proof fn needed_words_come_first(play: Script, plan: [Placement], at: Int, quote: Text) {
  require reader_spec.needs_are_as_marked(play.descriptions),
    is_valid(play, plan),
    0 <= at < plan.size
  require play.descriptions[plan[at].description].wordings[plan[at].wording].needs.has(quote)
  claim supplies(play, plan[..at], plan[at], reader_spec.quoted(quote))
}

// One of the plan's wordings needs the mention.
pub spec fn is_needed(play: Script, plan: [Placement], mention: Mention) -> Bool {
  any placement in plan {
    play.descriptions.get(placement.description) is some(description)
      and any need in needs_of(description, placement.wording) { need.mention == mention }
  }
}
