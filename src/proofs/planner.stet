// Why the planner's plan is the best one. Each plan that keeps the rules is covered by one on the
// frontier, which has reached no further and scores no worse. That stays true from one description
// to the next, since whatever can follow a plan can also follow the one that covers it.
part of planner

// All that matters about a plan, for what can follow it and what that's worth.
spec data Outcome { pause: Int = 0, words_used: Int = 0, score: Score = Score {} }

spec fn Merit.score(self) -> Score {
  Score {
    placed: Tally { high: @placed[0], medium: @placed[1], low: @placed[2] },
    shortened: Tally { high: -@fullness[0], medium: -@fullness[1], low: -@fullness[2] },
    distance: -@nearness,
  }
}

spec fn Partial.outcome(self) -> Outcome {
  Outcome { pause: @pause, words_used: @words_used, score: @merit.score() }
}

spec fn outcome_of(play: Script, plan: [Placement]) -> Outcome {
  last = plan.last() else return Outcome {}
  Outcome {
    pause: last.pause,
    words_used: plan_spec.words_said(play, plan, last.pause),
    score: score_spec.score(play, plan),
  }
}

spec fn Outcome.after(self, play: Script, placement: Placement) -> Outcome {
  Outcome {
    pause: placement.pause,
    words_used: plan_spec.word_count(play, placement)
      + if @pause == placement.pause { @words_used } else { 0 },
    score: @score.plus(play, placement),
  }
}

spec fn Outcome.has_room(self, play: Script, placement: Placement) -> Bool {
  plan_spec.is_allowed(play, placement)
    and @pause <= placement.pause
    and @after(play, placement).words_used * 600 <= play.pauses[placement.pause].length * play.pace
}

spec fn Outcome.goes_past(self, other: Outcome) -> Bool {
  @pause > other.pause or (@pause == other.pause and @words_used > other.words_used)
}

spec fn Outcome.covers(self, other: Outcome) -> Bool {
  not @goes_past(other) and not other.score.beats(@score)
}

spec fn is_covered(outcome: Outcome, partials: [Partial]) -> Bool {
  any partial in partials { partial.outcome().covers(outcome) }
}

// Both reach and merit rise along the frontier.
spec fn is_rising(frontier: [Partial]) -> Bool {
  every later in 0..frontier.size {
    every earlier in 0..later {
      frontier[later].outcome().goes_past(frontier[earlier].outcome())
        and frontier[later].merit.score().beats(frontier[earlier].merit.score())
    }
  }
}

// If the placement can follow the partial plan, then one of the ways covers the result.
spec fn is_tried(play: Script, partial: Partial, placement: Placement, ways: [Partial]) -> Bool {
  not partial.outcome().has_room(play, placement)
    or is_covered(partial.outcome().after(play, placement), ways)
}

spec fn places_only(plan: [Placement], done: Int) -> Bool {
  every placement in plan { placement.description < done }
}

// The way is a plan on the frontier, followed by one of the wordings.
spec fn is_way(
  play: Script,
  way: Partial,
  description: Size,
  wordings: [Size],
  frontier: [Partial],
) -> Bool {
  is_sound(play, way, description + 1) and any partial in frontier {
    any wording in wordings {
      trail_placements(way.trail)
        == trail_placements(partial.trail) + [Placement { description, pause: way.pause, wording }]
    }
  }
}

spec fn step_outcome(
  play: Script,
  description: Size,
  pause: Size,
  frontier: [Partial],
  step: Step,
) -> Outcome {
  partial = frontier.get(step.partial) else return Outcome {}
  partial.outcome().after(play, Placement { description, pause, wording: step.wording })
}

// The step is allowed, fits, and knows how far it reaches.
spec fn is_step(
  play: Script,
  description: Size,
  wordings: [Size],
  pause: Size,
  frontier: [Partial],
  step: Step,
) -> Bool {
  wordings.has(step.wording)
    and frontier.get(step.partial) is some(partial)
    and partial.outcome().has_room(play, Placement { description, pause, wording: step.wording })
    and step.words_used == step_outcome(play, description, pause, frontier, step).words_used
}

// If the placement can follow the plan that's at `at` on the frontier, then it's one of the steps.
spec fn has_step(
  play: Script,
  placement: Placement,
  at: Int,
  partial: Partial,
  steps: [Step],
) -> Bool {
  not partial.outcome().has_room(play, placement)
    or any step in steps { step.partial == at and step.wording == placement.wording }
}

// There are steps from each plan before `end`, unless the next one would also begin the pause.
spec fn has_steps(
  play: Script,
  description: Size,
  wordings: [Size],
  pause: Size,
  frontier: [Partial],
  end: Int,
  steps: [Step],
) -> Bool {
  every at, partial in frontier {
    if at < end and (at + 1 == frontier.size or frontier[at + 1].pause >= pause) {
      every wording in wordings {
        has_step(play, Placement { description, pause, wording }, at, partial, steps)
      }
    }
  }
}

spec fn is_pause_tried(
  play: Script,
  description: Int,
  wordings: [Size],
  pause: Int,
  partials: [Partial],
  ways: [Partial],
) -> Bool {
  every placement: Placement {
    if placement.description == description
        and wordings.has(placement.wording)
        and placement.pause == pause {
      every partial in partials { is_tried(play, partial, placement, ways) }
    }
  }
}

// Every way to add one of the wordings to a plan on the frontier is covered.
spec fn are_all_tried(
  play: Script,
  description: Int,
  wordings: [Size],
  frontier: [Partial],
  ways: [Partial],
) -> Bool {
  every placement: Placement {
    if placement.description == description and wordings.has(placement.wording) {
      every partial in frontier { is_tried(play, partial, placement, ways) }
    }
  }
}

spec fn are_covered(partials: [Partial], frontier: [Partial]) -> Bool {
  every partial in partials { is_covered(partial.outcome(), frontier) }
}

// Whatever can follow a plan can follow the one that covers it, and ends up no worse there.
proof fn covering_lasts(play: Script, better: Outcome, worse: Outcome, placement: Placement) {
  require better.covers(worse), worse.words_used >= 0, worse.has_room(play, placement)
  claim better.has_room(play, placement)
  claim better.after(play, placement).covers(worse.after(play, placement))
}

proof fn covering_is_transitive(outcome: Outcome, partials: [Partial], frontier: [Partial]) {
  require is_covered(outcome, partials), are_covered(partials, frontier)
  claim is_covered(outcome, frontier)
}

proof fn all_stay_covered(partials: [Partial], before: [Partial], frontier: [Partial]) {
  require are_covered(partials, before), are_covered(before, frontier)
  claim are_covered(partials, frontier)
}

proof fn stays_tried(
  play: Script,
  description: Int,
  wordings: [Size],
  pause: Int,
  frontier: [Partial],
  before: [Partial],
  ways: [Partial],
) {
  require is_pause_tried(play, description, wordings, pause, frontier, before)
  require are_covered(before, ways)
  claim is_pause_tried(play, description, wordings, pause, frontier, ways)
}

// A plan that has no steps needn't be tried, since a later one would also begin the pause, and with
// more merit.
proof fn step_is_enough(
  play: Script,
  wordings: [Size],
  frontier: [Partial],
  steps: [Step],
  ways: [Partial],
  placement: Placement,
  at: Int,
) {
  require is_rising(frontier), wordings.has(placement.wording), 0 <= at < frontier.size
  require has_steps(
    play, placement.description, wordings, placement.pause, frontier, frontier.size, steps,
  )
  require every step in steps {
    is_covered(step_outcome(play, placement.description, placement.pause, frontier, step), ways)
  }

  claim is_tried(play, frontier[at], placement, ways)
  decreases frontier.size - at

  if at + 1 < frontier.size and frontier[at + 1].pause < placement.pause {
    step_is_enough(play, wordings, frontier, steps, ways, placement, at + 1)
  }
}

proof fn steps_are_enough(
  play: Script,
  description: Size,
  wordings: [Size],
  pause: Size,
  frontier: [Partial],
  steps: [Step],
  ways: [Partial],
) {
  require is_rising(frontier)
  require has_steps(play, description, wordings, pause, frontier, frontier.size, steps)
  require every step in steps {
    is_covered(step_outcome(play, description, pause, frontier, step), ways)
  }

  claim is_pause_tried(play, description, wordings, pause, frontier, ways)

  prove every placement: Placement {
    if placement.description == description
        and wordings.has(placement.wording)
        and placement.pause == pause {
      every at in 0..frontier.size { is_tried(play, frontier[at], placement, ways) }
    }
  } by {
    prove every at in 0..frontier.size { is_tried(play, frontier[at], placement, ways) } by {
      step_is_enough(play, wordings, frontier, steps, ways, placement, at)
    }
  }
}

// A plan that keeps the rules is a shorter one that keeps them, followed by its last placement.
proof fn without_last(play: Script, plan: [Placement]) {
  require plan_spec.is_valid(play, plan), plan.size > 0
  claim plan_spec.is_valid(play, plan[..plan.size - 1])
  claim plan_spec.may_follow(play, plan[..plan.size - 1], plan[plan.size - 1])
  claim places_only(plan[..plan.size - 1], plan[plan.size - 1].description)
  claim outcome_of(play, plan[..plan.size - 1]).words_used >= 0
  claim outcome_of(play, plan[..plan.size - 1]).has_room(play, plan[plan.size - 1])
  claim outcome_of(play, plan)
    == outcome_of(play, plan[..plan.size - 1]).after(play, plan[plan.size - 1])
}
