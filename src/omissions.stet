// Finds the descriptions that a plan leaves out, and why.
import ./planner { Placement }
import ./rules
import ./script { Description, Pause, Script }
import ./timing

pub type Reason =
  | no_pause
  | only_silence
  // The only open pauses come before the surprise.
  | would_spoil
  | too_long(longest: Pause)
  // It would fit by itself. Since the plan is the best one, it can't be added without losing a
  // description of at least its own priority.
  | crowded_out

// Returns the positions of the descriptions that aren't in the plan.
pub fn left_out(play: Script, plan: [Placement]) -> List<Size> {
  claim every description in 0..play.descriptions.size {
    result.has(description) == not plan.any(placement => placement.description == description)
  }

  claim result.map(at => Int(at)) == rules.unplaced(play, plan)

  var is_placed = List.filled(play.descriptions.size, false)
  for at, placement in plan {
    invariant every other in 0..is_placed.size {
      is_placed[other] == plan[..at].any(done => done.description == other)
    }

    is_placed[placement.description] = true
  }

  var missing = List<Size>()
  for description in 0..play.descriptions.size {
    invariant missing.map(at => Int(at))
      == range_list(0, description).filter(at => not rules.is_placed(plan, at))

    if not is_placed[description] { missing.push(description) }
  }

  missing
}

pub fn fewest_words(description: Description) -> Size {
  description.wordings.map(wording => wording.word_count).min()
    else panic("a description has a wording")
}

pub fn reason(play: Script, description: Description) -> Reason {
  (start, end) = planner.pauses_in_stretch(play, description)
  in_stretch = play.pauses[start..end]
  if in_stretch.is_empty() { return :no_pause }
  open = in_stretch.filter(pause => not pause.is_protected)
  if open.is_empty() { return :only_silence }

  allowed = open.filter(pause => planner.may_go_in(description, pause))
  longest = allowed.max_by(pause => pause.length) else return :would_spoil
  room = timing.words_that_fit(longest.length, play.pace)
  if fewest_words(description) > room { :too_long(longest) } else { :crowded_out }
}
