// Which wording a description's fallback has to be, written for the prover. It shares no code with
// src/fallbacks.stet.
import ../fallbacks { Fallbacks }
import ../needs { Mention }
import ../planner { Placement }
import ../script { Script }
import ./plan_spec { is_needed, is_said, is_valid, needs_of, word_count }
import ./reader_spec { needs_look_back }

// The placement as it's said if she takes any fallback that it has.
pub spec fn with_fallback(fallbacks: Fallbacks, placement: Placement) -> Placement {
  Placement { ..placement, wording: fallbacks.get(placement.description) else placement.wording }
}

// The mention is said whether or not she takes its source's fallback.
pub spec fn is_always_said(plan: [Placement], fallbacks: Fallbacks, mention: Mention) -> Bool {
  is_said(plan, mention)
    and if fallbacks.get(mention.source) is some(wording) { mention.said_in.get(wording) == true }
}

// This wording of the description at `at` has all that it needs, and all that the plan needs of it.
pub spec fn may_stand_in(
  play: Script,
  plan: [Placement],
  fallbacks: Fallbacks,
  at: Int,
  wording: Int,
) -> Bool {
  description = play.descriptions.get(at) else return false

  (every need in needs_of(description, wording) { is_always_said(plan, fallbacks, need.mention) })
    and every mention: Mention {
      if mention.source == at and is_needed(play, plan, mention) {
        mention.said_in.get(wording) == true
      }
    }
}

// `found` is the first of the quickest wordings that may stand in for the placement's and have
// fewer words. It's none just if there are no such wordings.
pub spec fn is_fallback(
  play: Script,
  plan: [Placement],
  fallbacks: Fallbacks,
  placement: Placement,
  found: Size?,
) -> Bool {
  wordings = play.descriptions.get(placement.description)?.wordings else return false
  planned = word_count(play, placement)

  (if found is some(at) {
    at < wordings.size
      and wordings[at].word_count < planned
      and may_stand_in(play, plan, fallbacks, placement.description, at)
  })
    and every other, wording in wordings {
      if wording.word_count < planned
          and may_stand_in(play, plan, fallbacks, placement.description, other) {
        found is some(at)
          and at < wordings.size
          and (wordings[at].word_count, Int(at)) <= (wording.word_count, Int(other))
      }
    }
}

pub spec fn are_fallbacks(play: Script, plan: [Placement], fallbacks: Fallbacks) -> Bool {
  every placement in plan {
    is_fallback(play, plan, fallbacks, placement, fallbacks.get(placement.description))
  }
}

// `show` is the plan as she says it one night, having taken any of the fallbacks.
pub spec fn is_mix(plan: [Placement], fallbacks: Fallbacks, show: [Placement]) -> Bool {
  show.size == plan.size and every at, said in show {
    said == plan[at] or said == with_fallback(fallbacks, plan[at])
  }
}

// Whichever fallbacks she takes, she overruns no pause, and says nothing without what it needs.
pub proof fn any_mix_is_valid(
  play: Script,
  plan: [Placement],
  fallbacks: Fallbacks,
  show: [Placement],
) {
  require needs_look_back(play), is_valid(play, plan), are_fallbacks(play, plan, fallbacks)
  require is_mix(plan, fallbacks, show)
  claim is_valid(play, show)
}
