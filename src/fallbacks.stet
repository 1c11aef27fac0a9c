// Chooses the quicker wordings that the describer may say in place of the plan's.
//
// She chooses row by row, so every need has to be met by any mix of planned wordings and fallbacks.
// They're chosen in order, so where two can't both be taken, the source's stays.
import ./omissions
import ./planner { Placement }
import ./script { Description, Mention, Need, Script }

// The wording to fall back on, for each description that has one. Both are positions.
pub type Fallbacks = Map<Size, Size>

pub fn choose(play: Script, plan: [Placement]) -> Fallbacks {
  kept = words_to_keep(play, plan)
  var chosen: Fallbacks = Map()
  for placement in plan {
    at = placement.description
    if quickest(play.descriptions[at], placement.wording, kept[at], plan, chosen) is some(wording) {
      chosen[at] = wording
    }
  }

  chosen
}

// Returns what the plan's wordings need from each description.
fn words_to_keep(play: Script, plan: [Placement]) -> List<List<Mention>> {
  var kept = List.filled(play.descriptions.size, List<Mention>())
  for placement in plan {
    for need in play.descriptions[placement.description].needs {
      if need.wording == placement.wording { kept[need.mention.source].push(need.mention) }
    }
  }

  kept
}

// Returns the first of the quickest wordings that could be said, if it's quicker than `planned`.
fn quickest(
  description: Description,
  planned: Size,
  kept: [Mention],
  plan: [Placement],
  earlier: Fallbacks,
) -> Size? {
  var best = planned
  for at, wording in description.wordings {
    if wording.word_count < description.wordings[best].word_count
        and kept.all(mention => mention.said_in[at])
        and description.needs.all(
          need => need.wording != at or is_always_met(plan, earlier, need)
        ) {
      best = at
    }
  }

  if best == planned { none } else { best }
}

// The need is met whether or not she takes its source's fallback.
fn is_always_met(plan: [Placement], earlier: Fallbacks, need: Need) -> Bool {
  if not omissions.is_met(plan, need) { return false }
  fallback = earlier.get(need.mention.source) else return true
  need.mention.said_in[fallback]
}
