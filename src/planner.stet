// Finds the best plan: which descriptions to say, in which pauses and with which wordings.
//
// It takes the descriptions in order, and keeps a frontier of partial plans. All that a partial
// plan's future depends on is how far into the pauses it has reached. So it's only worth keeping if
// it has more merit than every plan that has reached no further.
//
// With needs, its future also depends on which of the open ones it has met. So there's a frontier
// for each set of those, and plans only compete within one (see branches.stet).
part branches, proofs/planner, proofs/branches

import ./marks { Wording }
import ./needs { Mention }
import ./script { Description, Pause, Script }
import ./specs/plan_spec
import ./specs/score_spec { Score, Tally }
import ./timing

// Each field is a position: in the script's descriptions, in its pauses, and in that description's
// wordings.
pub data Placement { description: Size, pause: Size, wording: Size }

pub fn planned_wording(play: Script, placement: Placement) -> read Wording {
  from play

  play.descriptions[placement.description].wordings[placement.wording]
}

// Plans are compared by these fields in turn, and each array goes from high priority to low.
type Merit {
  placed: [Int; 3] = [0; 3],
  // This loses one for each step down a list of wordings.
  fullness: [Int; 3] = [0; 3],
  // This loses one for each beat between a description and its event.
  nearness: Int = 0,
}

Merit is Ordered

// A list of placements, last first, whose earlier part is shared with other plans.
type Trail { last: Placement, earlier: Frozen<Trail>? }

// A plan for the descriptions so far, which has reached `words_used` words into `pause`.
type Partial {
  pause: Size = 0,
  words_used: Size = 0,
  merit: Merit = Merit {},
  trail: Frozen<Trail>? = none,
}

// Following the plan at `partial` on a frontier with a wording, to end `words_used` into a pause.
data Step { partial: Size, wording: Size, words_used: Size }

spec fn trail_placements(trail: Frozen<Trail>?) -> [Placement] {
  step = trail else return []
  trail_placements(step.earlier) + [step.last]
}

// The plan keeps the rules, places only the first `done` descriptions, and knows its own reach and
// merit.
spec fn is_sound(play: Script, partial: Partial, done: Int) -> Bool {
  plan = trail_placements(partial.trail)

  (every placement in plan {
    plan_spec.is_allowed(play, placement)
      and placement.description < done
      and placement.pause <= partial.pause
  })
    and plan_spec.is_in_order(plan)
    and plan_spec.never_overruns(play, plan)
    and partial.words_used == plan_spec.words_said(play, plan, partial.pause)
    and partial.merit.score() == score_spec.score(play, plan)
}

// Returns the placements in the order in which they're said.
pub fn best_plan(play: Script) -> List<Placement> {
  claim every placement in result { plan_spec.is_allowed(play, placement) }
  claim plan_spec.is_in_order(result)
  claim plan_spec.never_overruns(play, result)
  claim plan_spec.meets_needs(play, result)
  claim if script.is_in_order(play.pauses) { score_spec.is_best(play, result) }

  ahead = outlooks(play)
  var branches: List<Branch> = [Branch { said: [], frontier: [Partial {}] }]
  for description in 0..play.descriptions.size {
    // Every plan on every branch keeps the rules, so it is safe to return any of them.
    invariant are_sound(play, branches, description)

    // No plan is better than all of those.
    invariant if script.is_in_order(play.pauses) {
      is_complete(play, ahead[description], branches, description)
    }

    spec before = branches
    branches = advance(play, description, ahead[description + 1], branches)
    proof if script.is_in_order(play.pauses) {
      stays_complete(
        play,
        description,
        ahead[description],
        ahead[description + 1],
        before,
        branches,
      )
    }
  }

  [only] = branches else panic("no need is open at the end")
  best = only.frontier.last() else panic("the frontier always has a plan")
  proof if script.is_in_order(play.pauses) {
    last_is_best(play, ahead[play.descriptions.size], branches, trail_placements(best.trail))
  }

  best.placements()
}

// Returns the start and the end of the range of pauses that lie in a description's stretch.
pub fn pauses_in_stretch(play: Script, description: Description) -> (Size, Size) {
  claim if script.is_in_order(play.pauses) {
    every at, pause in play.pauses {
      (result.0 <= at < result.1)
        == (description.stretch_start <= pause.place < description.stretch_end)
    }
  }

  start = play.pauses.partition_point(pause => pause.place < description.stretch_start)
  end = play.pauses.partition_point(pause => pause.place < description.stretch_end)
  (start, end)
}

pub fn would_spoil(description: Description, pause: Pause) -> Bool {
  description.waits_for is some(surprise) and pause.place < surprise.event
}

pub fn may_go_in(description: Description, pause: Pause) -> Bool {
  description.stretch_start <= pause.place < description.stretch_end
    and not pause.is_protected
    and not would_spoil(description, pause)
}

// Returns the frontier of the plans that add `description`, in one of `wordings`, to a plan on
// `frontier`.
fn ways_to_place(
  play: Script,
  description: Size,
  wordings: [Size],
  frontier: [Partial],
) -> List<Partial> {
  proved require every partial in frontier { is_sound(play, partial, description) }
  proved require is_rising(frontier)
  claim every way in result { is_way(play, way, description, wordings, frontier) }
  claim is_rising(result)
  claim if script.is_in_order(play.pauses) {
    are_all_tried(play, description, wordings, frontier, result)
  }

  var ways = List<Partial>()
  (start, end) = pauses_in_stretch(play, play.descriptions[description])
  for pause in start..end {
    spec before = ways
    add_ways(play, description, wordings, pause, frontier, edit ways)
    prove every earlier in start..pause {
      is_pause_tried(play, description, wordings, earlier, frontier, ways)
    } by {
      stays_tried(play, description, wordings, earlier, frontier, before, ways)
    }
  }

  prove every placement: Placement {
    if script.is_in_order(play.pauses)
        and placement.description == description
        and wordings.has(placement.wording) {
      every partial in frontier { is_tried(play, partial, placement, ways) }
    }
  } by {
    prove if plan_spec.is_allowed(play, placement) {
      start <= placement.pause < end
        and is_pause_tried(play, description, wordings, placement.pause, frontier, ways)
    }
  }

  ways
}

// Adds the plans that are worth keeping which say `description` in `pause`.
fn add_ways(
  play: Script,
  description: Size,
  wordings: [Size],
  pause: Size,
  frontier: [Partial],
  edit ways: List<Partial>,
) {
  proved require every partial in frontier { is_sound(play, partial, description) }
  proved require is_rising(frontier) and is_rising(ways)
  proved require every way in ways {
    is_way(play, way, description, wordings, frontier) and way.pause < pause
  }

  claim every way in ways {
    is_way(play, way, description, wordings, frontier) and way.pause <= pause
  }

  claim is_rising(ways) and are_covered(old ways, ways)
  claim is_pause_tried(play, description, wordings, pause, frontier, ways)

  found = steps_into(play, description, wordings, pause, frontier)
  spec unsorted = found
  steps = found.sorted_by(step => step.words_used)
  for at, step in steps {
    invariant every way in ways {
      is_way(play, way, description, wordings, frontier)
        and way.pause <= pause
        and (way.pause < pause or (at > 0 and way.words_used <= steps[at - 1].words_used))
    }

    spec before = ways
    placement = Placement { description, pause, wording: step.wording }
    prove is_step(play, description, wordings, pause, frontier, step)
    add_way(play, frontier[step.partial], placement, step.words_used, edit ways)
    prove every done in steps[..at] {
      is_covered(step_outcome(play, description, pause, frontier, done), ways)
    } by {
      covering_is_transitive(step_outcome(play, description, pause, frontier, done), before, ways)
    }
  }

  proof steps_are_enough(play, description, wordings, pause, frontier, unsorted, ways)
}

// Follows `partial` with the placement, and admits the result to `ways`.
fn add_way(
  play: Script,
  partial: Partial,
  placement: Placement,
  words_used: Size,
  edit ways: List<Partial>,
) {
  proved require is_sound(play, partial, placement.description) and is_rising(ways)
  proved require partial.outcome().has_room(play, placement)
  proved require words_used == partial.outcome().after(play, placement).words_used
  proved require every way in ways {
    not way.outcome().goes_past(partial.outcome().after(play, placement))
  }

  claim is_rising(ways) and are_covered(old ways, ways)
  claim is_covered(partial.outcome().after(play, placement), ways)
  claim every way in ways {
    (old ways).has(way)
      or (is_sound(play, way, placement.description + 1)
        and trail_placements(way.trail) == trail_placements(partial.trail) + [placement]
        and way.pause == placement.pause
        and way.words_used == words_used)
  }

  // Most ways lose, and a trail is the costliest part of a plan, so none is made for those.
  merit = partial.merit.plus(play, placement)
  prove merit.score() == partial.outcome().after(play, placement).score
  if ways.last() is some(last) and merit <= last.merit { return }
  trail = Frozen.of(Trail { last: placement, earlier: partial.trail })
  way = Partial { pause: placement.pause, words_used, merit, trail }
  prove is_sound(play, way, placement.description + 1)
  admit(edit ways, way)
}

// Returns the steps that are worth trying, of those that are allowed and fit in `pause`.
fn steps_into(
  play: Script,
  description: Size,
  wordings: [Size],
  pause: Size,
  frontier: [Partial],
) -> List<Step> {
  proved require is_rising(frontier)
  claim every step in result { is_step(play, description, wordings, pause, frontier, step) }
  claim has_steps(play, description, wordings, pause, frontier, frontier.size, result)

  var steps = List<Step>()
  if not may_go_in(play.descriptions[description], play.pauses[pause]) { return steps }
  room = timing.words_that_fit(play.pauses[pause].length, play.pace)
  first = best_before(frontier, pause)
  for at in first..frontier.size {
    partial = frontier[at]
    if partial.pause > pause { break }
    already_used = if partial.pause == pause { partial.words_used } else { 0 }
    for done, wording in wordings {
      invariant every step in steps { is_step(play, description, wordings, pause, frontier, step) }
      invariant has_steps(play, description, wordings, pause, frontier, at, steps)
      invariant every tried in wordings[..done] {
        has_step(play, Placement { description, pause, wording: tried }, at, partial, steps)
      }

      word_count = play.descriptions[description].wordings[wording].word_count
      if word_count <= room - already_used {
        steps.push(Step { partial: at, wording, words_used: already_used + word_count })
      }
    }
  }

  steps
}

// Of the plans that haven't reached `pause`, the last is the best. Returns its position, or else 0.
fn best_before(frontier: [Partial], pause: Size) -> Size {
  claim result == 0 or (result < frontier.size and frontier[result].pause < pause)
  claim if is_rising(frontier) {
    every at in result + 1..frontier.size { frontier[at].pause >= pause }
  }

  max(frontier.partition_point(partial => partial.pause < pause) - 1, 0)
}

fn Merit.plus(self, play: Script, placement: Placement) -> Merit {
  description = play.descriptions[placement.description]
  var merit = self
  merit.placed[Int(description.priority)] += 1
  merit.fullness[Int(description.priority)] -= placement.wording
  merit.nearness -= (play.pauses[placement.pause].place - description.event).abs()
  merit
}

fn Partial.reach(self) -> (Size, Size) { (@pause, @words_used) }

// Adds `ways` to the frontier, along which both reach and merit rise. The plans that are already
// there stand for leaving the latest description out.
fn merge(edit frontier: List<Partial>, take ways: List<Partial>) {
  proved require is_rising(frontier) and is_rising(ways)
  claim is_rising(frontier)
  claim are_covered(old frontier, frontier) and are_covered(old ways, frontier)
  claim every partial in frontier { (old frontier).has(partial) or (old ways).has(partial) }

  // Only the end of the frontier can change, so a long play takes no longer for each description.
  earliest = ways.first()?.pause else return
  var rivals = frontier.split_off(frontier.partition_point(partial => partial.pause < earliest))
  rivals.append(ways)
  rivals.sort_by(partial => partial.reach())
  spec kept = frontier
  spec sorted = rivals
  for at, rival in take rivals {
    invariant every partial in frontier { kept.has(partial) or sorted[..at].has(partial) }
    invariant are_covered(kept, frontier) and are_covered(sorted[..at], frontier)

    spec before = frontier
    admit(edit frontier, rival)
    proof all_stay_covered(sorted[..at], before, frontier)
  }
}

// Puts `rival` at the end of the frontier, unless the plan that's there has as much merit.
fn admit(edit frontier: List<Partial>, take rival: Partial) {
  proved require is_rising(frontier)
  proved require every partial in frontier { not partial.outcome().goes_past(rival.outcome()) }
  claim is_rising(frontier)
  claim are_covered(old frontier, frontier) and is_covered((old rival).outcome(), frontier)
  claim every partial in frontier { (old frontier).has(partial) or partial == old rival }

  if frontier.last() is some(last) {
    if rival.merit <= last.merit { return }
    if rival.reach() == last.reach() { _ = frontier.pop() }
  }

  frontier.push(rival)
}

fn Partial.placements(self) -> List<Placement> {
  claim result == trail_placements(@trail)

  var placements = List<Placement>(), trail = @trail
  while trail is some(step) {
    invariant trail_placements(trail) + placements.reversed() == trail_placements(@trail)

    placements.push(step.last)
    trail = step.earlier
  }

  placements.reverse()
  placements
}
