// Why the planner's plan is the best one. Each plan that keeps the rules is covered by one on the
// frontier, which has reached no further and scores no worse. That stays true from one description
// to the next, since whatever can follow a plan can also follow the one that covers it.
part of planner

// All that matters about a plan, for what can follow it and what that's worth.
spec data Outcome { pause: Int = 0, words_used: Int = 0, score: Score = Score {} }

spec fn Merit.score(self) -> Score {
  Score {
    placed: Tally { high: @placed[0], medium: @placed[1], low: @placed[2] },
    shortened: Tally { high: -@fullness[0], medium: -@fullness[1], low: -@fullness[2] },
    distance: -@nearness,
  }
}

spec fn Partial.outcome(self) -> Outcome {
  Outcome { pause: @pause, words_used: @words_used, score: @merit.score() }
}

spec fn outcome_of(play: Script, plan: [Placement]) -> Outcome {
  last = plan.last() else return Outcome {}
  Outcome {
    pause: last.pause,
    words_used: rules.words_said(play, plan, last.pause),
    score: rules.score(play, plan),
  }
}

spec fn Outcome.after(self, play: Script, placement: Placement) -> Outcome {
  Outcome {
    pause: placement.pause,
    words_used: rules.word_count(play, placement)
      + if @pause == placement.pause { @words_used } else { 0 },
    score: @score.plus(play, placement),
  }
}

spec fn Outcome.has_room(self, play: Script, placement: Placement) -> Bool {
  rules.is_allowed(play, placement)
    and @pause <= placement.pause
    and @after(play, placement).words_used * 600 <= play.pauses[placement.pause].length * play.pace
}

spec fn Outcome.goes_past(self, other: Outcome) -> Bool {
  @pause > other.pause or (@pause == other.pause and @words_used > other.words_used)
}

spec fn Outcome.covers(self, other: Outcome) -> Bool {
  not @goes_past(other) and not other.score.beats(@score)
}

spec fn is_covered(outcome: Outcome, partials: [Partial]) -> Bool {
  any partial in partials { partial.outcome().covers(outcome) }
}

// Both reach and merit rise along the frontier.
spec fn is_rising(frontier: [Partial]) -> Bool {
  every later in 0..frontier.size {
    every earlier in 0..later {
      frontier[later].outcome().goes_past(frontier[earlier].outcome())
        and frontier[later].merit.score().beats(frontier[earlier].merit.score())
    }
  }
}

// If the placement can follow the partial plan, then one of the ways covers the result.
spec fn is_tried(play: Script, partial: Partial, placement: Placement, ways: [Partial]) -> Bool {
  not partial.outcome().has_room(play, placement)
    or is_covered(partial.outcome().after(play, placement), ways)
}

spec fn places_only(plan: [Placement], done: Int) -> Bool {
  every placement in plan { placement.description < done }
}

// The frontier covers every plan for the first `done` descriptions.
spec fn is_complete(play: Script, frontier: [Partial], done: Int) -> Bool {
  opaque

  every plan: List<Placement> {
    if rules.is_valid(play, plan) and places_only(plan, done) {
      is_covered(outcome_of(play, plan), frontier)
    }
  }
}

spec fn is_pause_tried(
  play: Script,
  description: Int,
  pause: Int,
  partials: [Partial],
  ways: [Partial],
) -> Bool {
  every placement: Placement {
    if placement.description == description and placement.pause == pause {
      every partial in partials { is_tried(play, partial, placement, ways) }
    }
  }
}

// Every way to add the description to a plan on the frontier is covered.
spec fn are_all_tried(
  play: Script,
  description: Int,
  frontier: [Partial],
  ways: [Partial],
) -> Bool {
  every placement: Placement {
    if placement.description == description {
      every partial in frontier { is_tried(play, partial, placement, ways) }
    }
  }
}

spec fn are_covered(partials: [Partial], frontier: [Partial]) -> Bool {
  every partial in partials { is_covered(partial.outcome(), frontier) }
}

// Whatever can follow a plan can follow the one that covers it, and ends up no worse there.
proof fn covering_lasts(play: Script, better: Outcome, worse: Outcome, placement: Placement) {
  require better.covers(worse), worse.words_used >= 0, worse.has_room(play, placement)
  claim better.has_room(play, placement)
  claim better.after(play, placement).covers(worse.after(play, placement))
}

proof fn covering_is_transitive(outcome: Outcome, partials: [Partial], frontier: [Partial]) {
  require is_covered(outcome, partials), are_covered(partials, frontier)
  claim is_covered(outcome, frontier)
}

proof fn all_stay_covered(partials: [Partial], before: [Partial], frontier: [Partial]) {
  require are_covered(partials, before), are_covered(before, frontier)
  claim are_covered(partials, frontier)
}

// The plans before `first` needn't be tried, since they'd also begin the pause, and with less
// merit.
proof fn skipped_are_tried(
  play: Script,
  description: Int,
  pause: Int,
  frontier: [Partial],
  first: Int,
  ways: [Partial],
) {
  require is_rising(frontier),
    first == 0 or (0 < first < frontier.size and frontier[first].pause < pause)
  require is_pause_tried(play, description, pause, frontier[first..], ways)
  claim is_pause_tried(play, description, pause, frontier, ways)
}

// A plan that keeps the rules is a shorter one that keeps them, followed by its last placement.
proof fn without_last(play: Script, plan: [Placement]) {
  require rules.is_valid(play, plan), plan.size > 0
  claim rules.is_valid(play, plan[..plan.size - 1])
  claim places_only(plan[..plan.size - 1], plan[plan.size - 1].description)
  claim outcome_of(play, plan[..plan.size - 1]).words_used >= 0
  claim outcome_of(play, plan[..plan.size - 1]).has_room(play, plan[plan.size - 1])
  claim outcome_of(play, plan)
    == outcome_of(play, plan[..plan.size - 1]).after(play, plan[plan.size - 1])
}

proof fn plan_stays_covered(
  play: Script,
  description: Int,
  before: [Partial],
  ways: [Partial],
  frontier: [Partial],
  plan: List<Placement>,
) {
  require is_complete(play, before, description), are_all_tried(play, description, before, ways)
  require are_covered(before, frontier), are_covered(ways, frontier)
  require rules.is_valid(play, plan), places_only(plan, description + 1)
  claim is_covered(outcome_of(play, plan), frontier)

  // A plan that leaves this description out was covered already.
  if not places_only(plan, description) {
    without_last(play, plan)
    last = plan[plan.size - 1]
    earlier = outcome_of(play, plan[..plan.size - 1])
    prove last.description == description
    prove every partial in before {
      if partial.outcome().covers(earlier) { is_covered(outcome_of(play, plan), ways) }
    } by {
      // This is why a covered plan can be thrown away.
      covering_lasts(play, partial.outcome(), earlier, last)
      prove is_tried(play, partial, last, ways)
    }

    covering_is_transitive(outcome_of(play, plan), ways, frontier)
  }
}

proof fn stays_complete(
  play: Script,
  description: Int,
  before: [Partial],
  ways: [Partial],
  frontier: [Partial],
) {
  require is_complete(play, before, description), are_all_tried(play, description, before, ways)
  require are_covered(before, frontier), are_covered(ways, frontier)
  claim is_complete(play, frontier, description + 1)

  prove every plan: List<Placement> {
    if rules.is_valid(play, plan) and places_only(plan, description + 1) {
      is_covered(outcome_of(play, plan), frontier)
    }
  } by {
    plan_stays_covered(play, description, before, ways, frontier, plan)
  }
}

proof fn last_is_best(play: Script, frontier: [Partial], plan: [Placement]) {
  require is_complete(play, frontier, play.descriptions.size),
    is_rising(frontier),
    frontier.size > 0
  require frontier[frontier.size - 1].merit.score() == rules.score(play, plan)
  claim rules.is_best(play, plan)
}
