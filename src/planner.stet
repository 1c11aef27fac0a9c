// Finds the best plan: which descriptions to say, in which pauses and with which wordings.
//
// It takes the descriptions in order, and keeps a frontier of partial plans. All that a partial
// plan's future depends on is how far into the pauses it has reached. So it's only worth keeping if
// it has more merit than every plan that has reached no further.
import ./marks { Priority }
import ./rules
import ./script { Description, Pause, Script }
import ./timing

// Each field is a position: in the script's descriptions, in its pauses, and in that description's
// wordings.
pub data Placement { description: Size, pause: Size, wording: Size }

// Plans are compared by these fields in turn, and each array goes from high priority to low.
type Merit {
  placed: [Int; 3] = [0; 3],
  // This loses one for each step down a list of wordings.
  fullness: [Int; 3] = [0; 3],
  // This loses one for each beat between a description and its event.
  nearness: Int = 0,
}

Merit is Ordered

// A list of placements, last first, whose earlier part is shared with other plans.
type Trail { last: Placement, earlier: Frozen<Trail>? }

// A plan for the descriptions so far, which has reached `words_used` words into `pause`.
type Partial {
  pause: Size = 0,
  words_used: Size = 0,
  merit: Merit = Merit {},
  trail: Frozen<Trail>? = none,
}

spec fn trail_placements(trail: Frozen<Trail>?) -> [Placement] {
  step = trail else return []
  trail_placements(step.earlier) + [step.last]
}

// The plan keeps the rules, places only the first `done` descriptions, and knows its own reach.
spec fn is_sound(play: Script, partial: Partial, done: Int) -> Bool {
  plan = trail_placements(partial.trail)

  (every placement in plan {
    rules.is_allowed(play, placement)
      and placement.description < done
      and placement.pause <= partial.pause
  })
    and rules.is_in_order(plan)
    and rules.never_overruns(play, plan)
    and partial.words_used == rules.words_said(play, plan, partial.pause)
}

// Returns the placements in the order in which they're said.
pub fn best_plan(play: Script) -> List<Placement> {
  claim every placement in result { rules.is_allowed(play, placement) }
  claim rules.is_in_order(result)
  claim rules.never_overruns(play, result)

  var frontier: List<Partial> = [Partial {}]
  for description in 0..play.descriptions.size {
    // Every plan on the frontier keeps the rules, so it is safe to return any of them.
    invariant every partial in frontier { is_sound(play, partial, description) }

    merge(edit frontier, ways_to_place(play, description, frontier))
  }

  best = frontier.last() else panic("the frontier always has a plan")
  best.placements()
}

// Returns the start and the end of the range of pauses that lie in a description's stretch.
pub fn pauses_in_stretch(play: Script, description: Description) -> (Size, Size) {
  start = play.pauses.partition_point(pause => pause.place < description.stretch_start)
  end = play.pauses.partition_point(pause => pause.place < description.stretch_end)
  (start, end)
}

pub fn would_spoil(description: Description, pause: Pause) -> Bool {
  description.is_surprise and pause.place < description.event
}

pub fn may_go_in(description: Description, pause: Pause) -> Bool {
  description.stretch_start <= pause.place < description.stretch_end
    and not pause.is_protected
    and not would_spoil(description, pause)
}

// Returns the plans that are worth trying which add `description` to one on the frontier.
fn ways_to_place(play: Script, description: Size, frontier: [Partial]) -> List<Partial> {
  proved require every partial in frontier { is_sound(play, partial, description) }
  claim every way in result { is_sound(play, way, description + 1) }

  var ways = List<Partial>()
  (start, end) = pauses_in_stretch(play, play.descriptions[description])
  for pause in start..end {
    // Of the plans that haven't reached this pause, the last is the best.
    first = max(frontier.partition_point(partial => partial.pause < pause) - 1, 0)
    for partial in frontier[first..] {
      if partial.pause > pause { break }
      for wording in 0..play.descriptions[description].wordings.size {
        placement = Placement { description, pause, wording }
        if partial.followed_by(play, placement) is some(way) { ways.push(way) }
      }
    }
  }

  ways
}

// Returns none if the placement isn't allowed, or if its words don't fit.
fn Partial.followed_by(self, play: Script, placement: Placement) -> Partial? {
  proved require @pause <= placement.pause and is_sound(play, self, placement.description)
  claim if result is some(way) { is_sound(play, way, placement.description + 1) }

  description = play.descriptions[placement.description]
  pause = play.pauses[placement.pause]
  if not may_go_in(description, pause) { return none }

  already_used = if @pause == placement.pause { @words_used } else { 0 }
  word_count = description.wordings[placement.wording].word_count
  if word_count > timing.words_that_fit(pause.length, play.pace) - already_used { return none }

  Partial {
    pause: placement.pause,
    words_used: already_used + word_count,
    merit: @merit.plus(description.priority, placement.wording, pause.place - description.event),
    trail: Frozen.of(Trail { last: placement, earlier: @trail }),
  }
}

fn Merit.plus(self, priority: Priority, wording: Size, beats_from_event: Int) -> Merit {
  var merit = self
  merit.placed[Int(priority)] += 1
  merit.fullness[Int(priority)] -= wording
  merit.nearness -= beats_from_event.abs()
  merit
}

fn Partial.reach(self) -> (Size, Size) { (@pause, @words_used) }

// Adds `ways` to the frontier, along which both reach and merit rise. The plans that are already
// there stand for leaving the latest description out.
fn merge(edit frontier: List<Partial>, take ways: List<Partial>) {
  claim every partial in frontier { (old frontier).has(partial) or (old ways).has(partial) }

  // Only the end of the frontier can change, so a long play takes no longer for each description.
  earliest = ways.first()?.pause else return
  var rivals = frontier.split_off(frontier.partition_point(partial => partial.pause < earliest))
  rivals.append(ways)
  rivals.sort_by(partial => partial.reach())
  for rival in take rivals {
    if frontier.last() is some(last) {
      if rival.merit <= last.merit { continue }
      if rival.reach() == last.reach() { _ = frontier.pop() }
    }

    frontier.push(rival)
  }
}

fn Partial.placements(self) -> List<Placement> {
  claim result == trail_placements(@trail)

  var placements = List<Placement>(), trail = @trail
  while trail is some(step) {
    invariant trail_placements(trail) + placements.reversed() == trail_placements(@trail)

    placements.push(step.last)
    trail = step.earlier
  }

  placements.reverse()
  placements
}
