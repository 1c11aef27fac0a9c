// What a wording needs to have been said before it, and what that asks of a plan. Each need's
// source is found by sources.stet.
import ./planner { Placement }
import ./script { Script }
import ./specs/plan_spec

// Some words in the description at `source`. `said_in` tells which of its wordings have them.
pub data Mention { source: Size, said_in: List<Bool> }

pub fn Mention.is_said_by(self, description: Size, wording: Size) -> Bool {
  description == @source and @said_in[wording]
}

// A wording that has this need may only be said after the mention has been.
pub data Need { quote: Text, mention: Mention }

// A description's needs, with a list for each of its wordings.
pub type Needs = List<List<Need>>

pub fn is_met(plan: [Placement], need: Need) -> Bool {
  claim if plan_spec.is_in_order(plan) { result == plan_spec.is_said(plan, need.mention) }

  at = plan.partition_point(placement => placement.description < need.mention.source)
  plan.get(at) is some(found) and need.mention.is_said_by(found.description, found.wording)
}

// A need of a wording that the plan says in `pause`. Its source has to keep the words.
pub data Demand { need: read Need, pause: Size }

// Returns what the plan demands of each description, in the order that the needs are written.
pub fn demands(play: Script, plan: [Placement]) -> List<List<Demand>> {
  from play
  claim result.size == play.descriptions.size
  claim every at, own in result { are_demands_on(play, plan, at, own) }

  var found = List.filled(play.descriptions.size, List<Demand>())
  for done, placement in plan {
    needs = play.descriptions[placement.description].needs[placement.wording]
    for seen, need in needs {
      invariant every at, own in found {
        every mention: Mention {
          own.any(demand => demand.need.mention == mention)
            == (mention.source == at
              and (plan_spec.is_needed(play, plan[..done], mention)
                or needs[..seen].any(other => other.mention == mention)))
        }
      }

      found[need.mention.source].push(Demand { need, pause: placement.pause })
    }
  }

  found
}

// The demands are for just the mentions that the plan needs of the description at `at`.
pub spec fn are_demands_on(play: Script, plan: [Placement], at: Int, demands: [Demand]) -> Bool {
  every mention: Mention {
    demands.any(demand => demand.need.mention == mention)
      == (mention.source == at and plan_spec.is_needed(play, plan, mention))
  }
}
