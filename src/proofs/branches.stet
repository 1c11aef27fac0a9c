// Why the branches lose no plan, and meet every need. Each plan that keeps the rules is covered on
// a branch that has said all that it has, of the mentions that are still open.
part of planner

// The plan meets its own needs, and has said these mentions.
spec fn is_grounded(play: Script, plan: [Placement], said: [Mention]) -> Bool {
  plan_spec.meets_needs(play, plan) and every mention in said { plan_spec.is_said(plan, mention) }
}

spec fn Branch.is_sound(self, play: Script, done: Int) -> Bool {
  is_rising(@frontier) and every partial in @frontier {
    is_sound(play, partial, done) and is_grounded(play, trail_placements(partial.trail), @said)
  }
}

spec fn are_sound(play: Script, branches: [Branch], done: Int) -> Bool {
  every branch in branches { branch.is_sound(play, done) }
}

spec fn needs_are_among(play: Script, at: Int, wording: Int, said: [Mention]) -> Bool {
  description = play.descriptions.get(at) else return true
  every need in plan_spec.needs_of(description, wording) { said.has(need.mention) }
}

spec fn said_without(open: [Mention], said: [Mention]) -> [Mention] {
  open.filter(mention => said.has(mention))
}

spec fn said_with(open: [Mention], said: [Mention], description: Int, wording: Int) -> [Mention] {
  open.filter(mention => {
    said.has(mention) or (mention.source == description and mention.said_in.get(wording) == true)
  })
}

// `before` asks for all that the description does, and all that `after` asks of earlier ones.
spec fn looks_ahead(play: Script, at: Int, before: Outlook, after: Outlook) -> Bool {
  description = play.descriptions.get(at) else return false

  (every needs in description.needs {
    every need in needs { need.mention.source >= at or before.open.has(need.mention) }
  })
    and (every mention in after.open { mention.source >= at or before.open.has(mention) })
    and before.first_pause <= after.first_pause
    and every pause in 0..min(before.first_pause, play.pauses.size) {
      not (description.stretch_start <= play.pauses[pause].place < description.stretch_end)
    }
}

// If nothing more can go before `pause`, a plan that ends earlier might as well end at its start.
spec fn Outcome.moved_to(self, pause: Int) -> Outcome {
  if @pause < pause { Outcome { pause, words_used: 0, score: @score } } else { self }
}

spec fn holds(branches: [Branch], said: [Mention], outcome: Outcome) -> Bool {
  any branch in branches { branch.said == said and is_covered(outcome, branch.frontier) }
}

// Whatever is covered on `other` is covered on one of the branches that has said the same.
spec fn absorbs(branches: [Branch], other: Branch) -> Bool {
  every outcome: Outcome {
    if is_covered(outcome, other.frontier) { holds(branches, other.said, outcome) }
  }
}

spec fn absorbs_all(branches: [Branch], others: [Branch]) -> Bool {
  every other in others { absorbs(branches, other) }
}

spec fn is_choice(
  play: Script,
  description: Int,
  open: [Mention],
  said: [Mention],
  choice: Choice,
) -> Bool {
  every wording in choice.wordings {
    needs_are_among(play, description, wording, said)
      and choice.said == said_with(open, said, description, wording)
  }
}

spec fn is_choice_tried(
  play: Script,
  description: Int,
  choice: Choice,
  frontier: [Partial],
  offshoots: [Branch],
) -> Bool {
  every placement: Placement {
    if placement.description == description and choice.wordings.has(placement.wording) {
      every partial in frontier {
        if partial.outcome().has_room(play, placement) {
          holds(offshoots, choice.said, partial.outcome().after(play, placement))
        }
      }
    }
  }
}

// `branch` has some of the plans of `whole`, and is as good for all that goes in `pause` or later.
spec fn is_trimmed(branch: Branch, whole: Branch, pause: Int) -> Bool {
  branch.said == whole.said
    and is_rising(branch.frontier)
    and (every partial in branch.frontier { whole.frontier.has(partial) })
    and every partial in whole.frontier {
      is_covered(partial.outcome().moved_to(pause), branch.frontier)
    }
}

// The offshoots cover every way to follow a plan on `branch` with the description.
spec fn has_offshoots(
  play: Script,
  description: Int,
  open: [Mention],
  branch: Branch,
  offshoots: [Branch],
) -> Bool {
  every placement: Placement {
    if placement.description == description
        and needs_are_among(play, description, placement.wording, branch.said) {
      every partial in branch.frontier {
        if partial.outcome().has_room(play, placement) {
          holds(
            offshoots,
            said_with(open, branch.said, description, placement.wording),
            partial.outcome().after(play, placement),
          )
        }
      }
    }
  }
}

// The family covers every plan on `branch`, with the description and without it.
spec fn is_grown(
  play: Script,
  description: Int,
  outlook: Outlook,
  branch: Branch,
  family: [Branch],
) -> Bool {
  opaque

  (every partial in branch.frontier {
    holds(
      family,
      said_without(outlook.open, branch.said),
      partial.outcome().moved_to(outlook.first_pause),
    )
  })
    and every placement: Placement {
      if placement.description == description
          and needs_are_among(play, description, placement.wording, branch.said) {
        every partial in branch.frontier {
          if partial.outcome().has_room(play, placement) {
            holds(
              family,
              said_with(outlook.open, branch.said, description, placement.wording),
              partial.outcome().after(play, placement).moved_to(outlook.first_pause),
            )
          }
        }
      }
    }
}

spec fn has_said_as_much(said: [Mention], open: [Mention], plan: [Placement]) -> Bool {
  every mention in open {
    if plan_spec.is_said(plan, mention) { said.has(mention) }
  }
}

spec fn Branch.stands_for(self, play: Script, outlook: Outlook, plan: [Placement]) -> Bool {
  has_said_as_much(@said, outlook.open, plan)
    and is_covered(outcome_of(play, plan).moved_to(outlook.first_pause), @frontier)
}

spec fn is_held(play: Script, outlook: Outlook, branches: [Branch], plan: [Placement]) -> Bool {
  any branch in branches { branch.stands_for(play, outlook, plan) }
}

// The branches cover every plan for the first `done` descriptions.
spec fn is_complete(play: Script, outlook: Outlook, branches: [Branch], done: Int) -> Bool {
  opaque

  every plan: List<Placement> {
    if plan_spec.is_valid(play, plan) and places_only(plan, done) {
      is_held(play, outlook, branches, plan)
    }
  }
}

proof fn stays_grounded(
  play: Script,
  plan: [Placement],
  placement: Placement,
  open: [Mention],
  said: [Mention],
) {
  require is_grounded(play, plan, said)
  require needs_are_among(play, placement.description, placement.wording, said)
  claim is_grounded(
    play,
    plan + [placement],
    said_with(open, said, placement.description, placement.wording),
  )
}

proof fn offshoot_is_sound(
  play: Script,
  description: Size,
  open: [Mention],
  branch: Branch,
  choice: Choice,
  offshoot: Branch,
) {
  require branch.is_sound(play, description),
    is_choice(play, description, open, branch.said, choice)
  require offshoot.said == choice.said, is_rising(offshoot.frontier)
  require every way in offshoot.frontier {
    is_way(play, way, description, choice.wordings, branch.frontier)
  }

  claim offshoot.is_sound(play, description + 1)

  prove every way in offshoot.frontier {
    is_grounded(play, trail_placements(way.trail), choice.said)
  } by {
    prove every partial in branch.frontier {
      every wording in choice.wordings {
        is_grounded(
          play,
          trail_placements(partial.trail) + [Placement { description, pause: way.pause, wording }],
          choice.said,
        )
      }
    } by {
      stays_grounded(
        play,
        trail_placements(partial.trail),
        Placement { description, pause: way.pause, wording },
        open,
        branch.said,
      )
    }
  }
}

proof fn covering_absorbs(branches: [Branch], at: Int, other: Branch) {
  require 0 <= at < branches.size, branches[at].said == other.said
  require are_covered(other.frontier, branches[at].frontier)
  claim absorbs(branches, other)
}

spec fn are_trimmed(family: [Branch], joined: [Branch], pause: Int) -> Bool {
  family.size == joined.size
    and every at in 0..family.size { is_trimmed(family[at], joined[at], pause) }
}

proof fn trimming_holds(
  pause: Int,
  joined: [Branch],
  family: [Branch],
  said: [Mention],
  outcome: Outcome,
) {
  require are_trimmed(family, joined, pause), holds(joined, said, outcome), outcome.words_used >= 0
  claim holds(family, said, outcome.moved_to(pause))
}

proof fn family_is_grown(
  play: Script,
  description: Int,
  outlook: Outlook,
  branch: Branch,
  without: Branch,
  offshoots: [Branch],
  joined: [Branch],
  family: [Branch],
) {
  require without.said == said_without(outlook.open, branch.said),
    without.frontier == branch.frontier
  require has_offshoots(play, description, outlook.open, branch, offshoots)
  require absorbs(joined, without), absorbs_all(joined, offshoots)
  require are_trimmed(family, joined, outlook.first_pause)
  claim is_grown(play, description, outlook, branch, family)

  prove every partial in branch.frontier {
    holds(family, without.said, partial.outcome().moved_to(outlook.first_pause))
  } by {
    trimming_holds(outlook.first_pause, joined, family, without.said, partial.outcome())
  }
}

proof fn stays_grown(
  play: Script,
  description: Int,
  outlook: Outlook,
  branch: Branch,
  family: [Branch],
  branches: [Branch],
) {
  require is_grown(play, description, outlook, branch, family), absorbs_all(branches, family)
  claim is_grown(play, description, outlook, branch, branches)
}

proof fn holding_is_enough(
  play: Script,
  outlook: Outlook,
  branches: [Branch],
  said: [Mention],
  outcome: Outcome,
  plan: [Placement],
) {
  require holds(branches, said, outcome), has_said_as_much(said, outlook.open, plan)
  require outcome.covers(outcome_of(play, plan).moved_to(outlook.first_pause))
  claim is_held(play, outlook, branches, plan)
}

// The plan leaves the description out, so the one that covered it still does.
proof fn held_without(
  play: Script,
  description: Int,
  outlook: Outlook,
  next: Outlook,
  branch: Branch,
  branches: [Branch],
  plan: [Placement],
) {
  require looks_ahead(play, description, outlook, next), places_only(plan, description)
  require branch.stands_for(play, outlook, plan),
    is_grown(play, description, next, branch, branches)
  claim is_held(play, next, branches, plan)

  spec said = said_without(next.open, branch.said)
  prove every partial in branch.frontier {
    if partial.outcome().covers(outcome_of(play, plan).moved_to(outlook.first_pause)) {
      is_held(play, next, branches, plan)
    }
  } by {
    holding_is_enough(
      play,
      next,
      branches,
      said,
      partial.outcome().moved_to(next.first_pause),
      plan,
    )
  }
}

// The plan ends with the description, which can also follow the one that covered the rest of it.
proof fn held_with(
  play: Script,
  outlook: Outlook,
  next: Outlook,
  branch: Branch,
  branches: [Branch],
  plan: [Placement],
) {
  require plan_spec.is_valid(play, plan), plan.size > 0
  require looks_ahead(play, plan[plan.size - 1].description, outlook, next)
  require branch.stands_for(play, outlook, plan[..plan.size - 1])
  require is_grown(play, plan[plan.size - 1].description, next, branch, branches)
  claim is_held(play, next, branches, plan)

  without_last(play, plan)
  last = plan[plan.size - 1]
  spec said = said_with(next.open, branch.said, last.description, last.wording)
  spec earlier = outcome_of(play, plan[..plan.size - 1]).moved_to(outlook.first_pause)

  // The description couldn't go before the first pause.
  prove last.pause >= outlook.first_pause

  // So moving the rest of the plan there changes nothing.
  prove earlier.has_room(play, last) and earlier.after(play, last) == outcome_of(play, plan)
  prove needs_are_among(play, last.description, last.wording, branch.said)
  prove has_said_as_much(said, next.open, plan)
  prove every partial in branch.frontier {
    if partial.outcome().covers(earlier) { is_held(play, next, branches, plan) }
  } by {
    // This is why a covered plan can be thrown away.
    covering_lasts(play, partial.outcome(), earlier, last)
    holding_is_enough(
      play,
      next,
      branches,
      said,
      partial.outcome().after(play, last).moved_to(next.first_pause),
      plan,
    )
  }
}

proof fn plan_stays_held(
  play: Script,
  description: Int,
  outlook: Outlook,
  next: Outlook,
  before: [Branch],
  branches: [Branch],
  plan: List<Placement>,
) {
  require is_complete(play, outlook, before, description),
    looks_ahead(play, description, outlook, next)
  require every branch in before { is_grown(play, description, next, branch, branches) }
  require plan_spec.is_valid(play, plan), places_only(plan, description + 1)
  claim is_held(play, next, branches, plan)

  if places_only(plan, description) {
    prove every branch in before {
      if branch.stands_for(play, outlook, plan) { is_held(play, next, branches, plan) }
    } by {
      held_without(play, description, outlook, next, branch, branches, plan)
    }
  } else {
    without_last(play, plan)
    prove every branch in before {
      if branch.stands_for(play, outlook, plan[..plan.size - 1]) {
        is_held(play, next, branches, plan)
      }
    } by {
      held_with(play, outlook, next, branch, branches, plan)
    }
  }
}

proof fn stays_complete(
  play: Script,
  description: Int,
  outlook: Outlook,
  next: Outlook,
  before: [Branch],
  branches: [Branch],
) {
  require is_complete(play, outlook, before, description),
    looks_ahead(play, description, outlook, next)
  require every branch in before { is_grown(play, description, next, branch, branches) }
  claim is_complete(play, next, branches, description + 1)

  prove every plan: List<Placement> {
    if plan_spec.is_valid(play, plan) and places_only(plan, description + 1) {
      is_held(play, next, branches, plan)
    }
  } by {
    plan_stays_held(play, description, outlook, next, before, branches, plan)
  }
}

proof fn last_is_best(play: Script, outlook: Outlook, branches: [Branch], plan: [Placement]) {
  require is_complete(play, outlook, branches, play.descriptions.size), branches.size == 1
  require is_rising(branches[0].frontier)
  require branches[0].frontier.last() is some(best)
    and best.merit.score() == score_spec.score(play, plan)
  claim score_spec.is_best(play, plan)
}
