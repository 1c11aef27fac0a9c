// Finds the descriptions that a plan leaves out, and why.
import ./needs { Need }
import ./planner { Placement }
import ./script { Description, Pause, Script, Surprise }
import ./specs/plan_spec
import ./timing

pub type Reason =
  | no_pause
  | only_silence
  // The only open pauses come before the surprise that it waits for.
  | would_spoil(Surprise)
  | too_long(longest: Pause)
  // Each wording that would fit by itself has an unmet need, and this is the first of the first.
  | unmet(Need)
  // It would fit by itself, in a wording whose needs are met. Since the plan is the best one, it
  // can't be added without losing what it needs, or a description of at least its own priority.
  | crowded_out

// Returns the positions of the descriptions that aren't in the plan.
pub fn left_out(play: Script, plan: [Placement]) -> List<Size> {
  claim every description in 0..play.descriptions.size {
    result.has(description) == not plan.any(placement => placement.description == description)
  }

  claim result.map(at => Int(at)) == plan_spec.unplaced(play, plan)

  var is_placed = List.filled(play.descriptions.size, false)
  for at, placement in plan {
    invariant every other in 0..is_placed.size {
      is_placed[other] == plan[..at].any(done => done.description == other)
    }

    is_placed[placement.description] = true
  }

  var missing = List<Size>()
  for description in 0..play.descriptions.size {
    invariant missing.map(at => Int(at))
      == range_list(0, description).filter(at => not plan_spec.is_placed(plan, at))

    if not is_placed[description] { missing.push(description) }
  }

  missing
}

pub fn fewest_words(description: Description) -> Size {
  claim every wording in description.wordings { result <= wording.word_count }
  claim any wording in description.wordings { result == wording.word_count }

  description.wordings.map(wording => wording.word_count).min()
    else panic("a description has a wording")
}

spec fn is_in_stretch(description: Description, pause: Pause) -> Bool {
  description.stretch_start <= pause.place < description.stretch_end
}

spec fn is_open(description: Description, pause: Pause) -> Bool {
  is_in_stretch(description, pause) and not pause.is_protected
}

spec fn is_usable(description: Description, pause: Pause) -> Bool {
  is_open(description, pause)
    and not (description.waits_for is some(surprise) and pause.place < surprise.event)
}

spec fn fits_alone(play: Script, description: Description, wording: Int) -> Bool {
  0 <= wording < description.wordings.size and any pause in play.pauses {
    is_usable(description, pause)
      and description.wordings[wording].word_count * 600 <= pause.length * play.pace
  }
}

spec fn lacks_a_need(plan: [Placement], description: Description, wording: Int) -> Bool {
  any need in plan_spec.needs_of(description, wording) { not plan_spec.is_said(plan, need.mention) }
}

spec fn is_true(reason: Reason, play: Script, plan: [Placement], description: Description) -> Bool {
  match reason {
    :no_pause => not play.pauses.any(pause => is_in_stretch(description, pause))
    :only_silence => play.pauses.any(pause => is_in_stretch(description, pause))
      and not play.pauses.any(pause => is_open(description, pause))
    :would_spoil(surprise) => description.waits_for == surprise
      and play.pauses.any(pause => is_open(description, pause))
      and not play.pauses.any(pause => is_usable(description, pause))
    :too_long(longest) => play.pauses.has(longest)
      and is_usable(description, longest)
      and play.pauses.all(
        pause => not is_usable(description, pause) or pause.length <= longest.length
      )
      and every wording in 0..description.wordings.size {
        not fits_alone(play, description, wording)
      }
    :unmet(need) => not plan_spec.is_said(plan, need.mention)
      and (any wording in 0..description.wordings.size {
        fits_alone(play, description, wording)
          and plan_spec.needs_of(description, wording).has(need)
      })
      and every wording in 0..description.wordings.size {
        if fits_alone(play, description, wording) { lacks_a_need(plan, description, wording) }
      }
    :crowded_out => any wording in 0..description.wordings.size {
      fits_alone(play, description, wording) and not lacks_a_need(plan, description, wording)
    }
  }
}

pub fn reason(play: Script, plan: [Placement], description: Description) -> Reason {
  proved require plan_spec.is_in_order(plan)
  claim if script.is_in_order(play.pauses) { is_true(result, play, plan, description) }

  (start, end) = planner.pauses_in_stretch(play, description)
  in_stretch = play.pauses[start..end]
  if in_stretch.is_empty() { return :no_pause }
  open = in_stretch.filter(pause => not pause.is_protected)
  var longest = open.max_by(pause => pause.length) else return :only_silence
  if description.waits_for is some(surprise) {
    allowed = open.filter(pause => planner.may_go_in(description, pause))
    longest = allowed.max_by(pause => pause.length) else return :would_spoil(surprise)
  }

  room = timing.words_that_fit(longest.length, play.pace)
  if fewest_words(description) > room { return :too_long(longest) }
  prove every at, wording in description.wordings {
    if script.is_in_order(play.pauses) {
      fits_alone(play, description, at) == (wording.word_count <= room)
    }
  }

  if need_in_the_way(plan, description, room) is some(need) { :unmet(need) } else { :crowded_out }
}

// Returns the first unmet need of the first wording that fits in `room` words, or none if any such
// wording has all that it needs.
fn need_in_the_way(plan: [Placement], description: Description, room: Size) -> Need? {
  proved require plan_spec.is_in_order(plan)
  proved require any wording in description.wordings { wording.word_count <= room }
  claim (result is not none) == every at, wording in description.wordings {
    if wording.word_count <= room { lacks_a_need(plan, description, at) }
  }

  claim if result is some(need) {
    not plan_spec.is_said(plan, need.mention) and any at, wording in description.wordings {
      wording.word_count <= room and plan_spec.needs_of(description, at).has(need)
    }
  }

  var first: Need? = none
  for at, wording in description.wordings {
    invariant (first is none)
      == (every done in 0..at { description.wordings[done].word_count > room })
    invariant every done in 0..at {
      description.wordings[done].word_count > room or lacks_a_need(plan, description, done)
    }

    if wording.word_count > room { continue }
    unmet = description.needs[at].first_where(need => not needs.is_met(plan, need)) else return none
    if first is none { first = unmet }
  }

  first
}
