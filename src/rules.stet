// The rules that every plan has to keep, written for the prover. They share no code with the
// planner, so a slip there can't change them.
import ./planner { Placement }
import ./script { Script }

pub spec fn is_in_script(play: Script, placement: Placement) -> Bool {
  placement.description < play.descriptions.size
    and placement.pause < play.pauses.size
    and placement.wording < play.descriptions[placement.description].wordings.size
}

// The placement is in its stretch, outside any protected silence, and not ahead of a surprise.
pub spec fn is_allowed(play: Script, placement: Placement) -> Bool {
  if not is_in_script(play, placement) { return false }
  description = play.descriptions[placement.description]
  pause = play.pauses[placement.pause]

  description.stretch_start <= pause.place < description.stretch_end
    and not pause.is_protected
    and (if description.is_surprise { pause.place >= description.event } else { true })
}

// Descriptions are said in the script's order, and none is said twice.
pub spec fn is_in_order(plan: [Placement]) -> Bool {
  every later in 0..plan.size {
    every earlier in 0..later {
      plan[earlier].description < plan[later].description
        and plan[earlier].pause <= plan[later].pause
    }
  }
}

pub spec fn word_count(play: Script, placement: Placement) -> Int {
  if not is_in_script(play, placement) { return 0 }
  play.descriptions[placement.description].wordings[placement.wording].word_count
}

pub spec fn words_said(play: Script, plan: [Placement], pause: Int) -> Int {
  plan.sum(placement => if placement.pause == pause { word_count(play, placement) } else { 0 })
}

// In each pause, words / pace is at most tenths / 600. Both are minutes, and nothing is rounded.
pub spec fn never_overruns(play: Script, plan: [Placement]) -> Bool {
  every pause in 0..play.pauses.size {
    words_said(play, plan, pause) * 600 <= play.pauses[pause].length * play.pace
  }
}
