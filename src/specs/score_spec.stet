// What makes one plan better than another, written for the prover. It shares no code with the
// planner.
import ../marks { Priority }
import ../planner { Placement }
import ../script { Script }
import ./plan_spec { is_allowed, is_in_script, is_valid, may_follow, word_count }

// A number for each priority.
pub spec data Tally { high: Int = 0, medium: Int = 0, low: Int = 0 }

// How many descriptions a plan places, how many steps it goes down their lists of wordings, and how
// many beats lie between them and their events.
pub spec data Score { placed: Tally = Tally {}, shortened: Tally = Tally {}, distance: Int = 0 }

pub spec fn Tally.plus(self, priority: Priority, amount: Int) -> Tally {
  match priority {
    :high => Tally { ..self, high: @high + amount }
    :medium => Tally { ..self, medium: @medium + amount }
    :low => Tally { ..self, low: @low + amount }
  }
}

pub spec fn Tally.exceeds(self, other: Tally) -> Bool {
  if @high != other.high { return @high > other.high }
  if @medium != other.medium { return @medium > other.medium }
  @low > other.low
}

pub spec fn Score.plus(self, play: Script, placement: Placement) -> Score {
  if not is_in_script(play, placement) { return self }
  description = play.descriptions[placement.description]
  place = play.pauses[placement.pause].place
  Score {
    placed: @placed.plus(description.priority, 1),
    shortened: @shortened.plus(description.priority, placement.wording),
    distance: @distance + max(place - description.event, description.event - place),
  }
}

// Placing more is best, then shortening less, and then staying nearer.
pub spec fn Score.beats(self, other: Score) -> Bool {
  if @placed != other.placed { return @placed.exceeds(other.placed) }
  if @shortened != other.shortened { return other.shortened.exceeds(@shortened) }
  @distance < other.distance
}

pub spec fn score(play: Script, plan: [Placement]) -> Score {
  last = plan.last() else return Score {}
  score(play, plan[..plan.size - 1]).plus(play, last)
}

// No plan that keeps the rules is better.
pub spec fn is_best(play: Script, plan: [Placement]) -> Bool {
  every other: List<Placement> {
    if is_valid(play, other) { not score(play, other).beats(score(play, plan)) }
  }
}

pub spec fn count_placed(play: Script, plan: [Placement], priority: Priority) -> Int {
  plan.count(placement => {
    is_in_script(play, placement) and play.descriptions[placement.description].priority == priority
  })
}

proof fn score_counts_placements(play: Script, plan: [Placement]) {
  claim score(play, plan).placed == Tally {
    high: count_placed(play, plan, :high),
    medium: count_placed(play, plan, :medium),
    low: count_placed(play, plan, :low),
  }
}

// To say more descriptions of any priority, the best plan would have to give up one of a higher.
pub proof fn none_is_dropped_needlessly(play: Script, plan: [Placement], other: List<Placement>) {
  require is_best(play, plan), is_valid(play, other)

  spec high = count_placed(play, other, :high) - count_placed(play, plan, :high)
  spec medium = count_placed(play, other, :medium) - count_placed(play, plan, :medium)
  spec low = count_placed(play, other, :low) - count_placed(play, plan, :low)
  claim high <= 0
  claim if medium > 0 { high < 0 }
  claim if low > 0 { high < 0 or medium < 0 }

  // Both scores begin with these counts.
  score_counts_placements(play, plan)
  score_counts_placements(play, other)
}

// She isn't left with nothing to say, if any description would fit by itself and needs nothing.
pub proof fn something_is_said(play: Script, plan: [Placement], placement: Placement) {
  require is_best(play, plan), is_allowed(play, placement), may_follow(play, [], placement)
  require word_count(play, placement) * 600 <= play.pauses[placement.pause].length * play.pace
  claim plan.size > 0

  none_is_dropped_needlessly(play, plan, [placement])
}
