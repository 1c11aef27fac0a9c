// Chooses the quicker wordings that the describer may say in place of the plan's.
//
// She chooses row by row, so every need has to be met by any mix of planned wordings and fallbacks.
// They're chosen in order, so where two can't both be taken, the source's stays.
import ./needs { Demand, Need }
import ./planner { Placement }
import ./script { Script }
import ./specs/fallback_spec
import ./specs/plan_spec
import ./specs/reader_spec

// The wording to fall back on, for each description that has one. Both are positions.
pub type Fallbacks = Map<Size, Size>

pub fn choose_fallbacks(play: Script, plan: [Placement]) -> Fallbacks {
  proved require reader_spec.needs_look_back(play) and plan_spec.is_valid(play, plan)
  claim fallback_spec.are_fallbacks(play, plan, result)

  demands = needs.demands(play, plan)
  var fallbacks: Fallbacks = Map()
  for done, placement in plan {
    invariant every at, _ in fallbacks { done > 0 and at <= plan[done - 1].description }
    invariant every placed in plan[..done] {
      fallback_spec.is_fallback(play, plan, fallbacks, placed, fallbacks.get(placed.description))
    }

    at = placement.description
    if quickest(play, plan, placement, demands[at], fallbacks) is some(wording) {
      fallbacks[at] = wording
    }
  }

  fallbacks
}

// Returns the first of the quickest wordings that could be said, if it's quicker than the plan's.
// `fallbacks` has those of the descriptions before it.
fn quickest(
  play: Script,
  plan: [Placement],
  placement: Placement,
  demands: [Demand],
  fallbacks: Fallbacks,
) -> Size? {
  proved require plan_spec.is_in_order(plan) and plan_spec.is_in_script(play, placement)
  proved require needs.are_demands_on(play, plan, placement.description, demands)
  claim fallback_spec.is_fallback(play, plan, fallbacks, placement, result)

  description = play.descriptions[placement.description]
  var best = placement.wording
  for at, wording in description.wordings {
    invariant best == placement.wording
      or (best < at
        and description.wordings[best].word_count < plan_spec.word_count(play, placement)
        and fallback_spec.may_stand_in(play, plan, fallbacks, placement.description, best))
    invariant every other in 0..at {
      if description.wordings[other].word_count < plan_spec.word_count(play, placement)
          and fallback_spec.may_stand_in(play, plan, fallbacks, placement.description, other) {
        (description.wordings[best].word_count, Int(best))
          <= (description.wordings[other].word_count, Int(other))
      }
    }

    if wording.word_count < description.wordings[best].word_count
        and demands.all(demand => demand.need.mention.said_in[at])
        and description.needs[at].all(need => is_always_met(plan, fallbacks, need)) {
      best = at
    }
  }

  if best == placement.wording { none } else { best }
}

// The need is met whether or not she takes its source's fallback.
fn is_always_met(plan: [Placement], fallbacks: Fallbacks, need: Need) -> Bool {
  claim if plan_spec.is_in_order(plan) {
    result == fallback_spec.is_always_said(plan, fallbacks, need.mention)
  }

  if not needs.is_met(plan, need) { return false }
  fallback = fallbacks.get(need.mention.source) else return true
  need.mention.said_in[fallback]
}
