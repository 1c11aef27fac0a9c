// What a booth script has to tell the describer, written for the prover. It shares no code with the
// booth script. Cues, headings and reasons aren't instructions, and are only tested.
import ../fallbacks { Fallbacks }
import ../marks { Priority }
import ../page { Part }
import ../planner { Placement }
import ../script { Pause, Script }
import ./fallback_spec
import ./plan_spec

pub spec type Instruction =
  | summary(placed: Int, total: Int, pace: Int)
  | entry(Pause, time_to_say: Int, fallback_time: Int?)
  | say([u8])
  | fallback([u8])
  | hold
  | left_out(line: Int, Priority, is_surprise: Bool, text: [u8])

pub spec fn in_part(part: Part) -> [Instruction] {
  match part {
    :summary(placed, total, pace) => [:summary(placed, total, pace)]
    :entry(entry) => [:entry(entry.pause, entry.time_to_say, entry.fallback_time)]
    :say(text) => [:say(text.bytes)]
    :fallback(text) => [:fallback(text.bytes)]
    :hold => [:hold]
    :left_out(left) => [:left_out(left.line, left.priority, left.is_surprise, left.text.bytes)]
    :heading(_) | :shortened(_) | :row(_, _) => []
  }
}

pub spec fn in_parts(parts: [Part]) -> [Instruction] {
  opaque

  parts.flat_map(part => in_part(part))
}

pub spec fn wording_text(play: Script, description: Int, wording: Int) -> [u8] {
  wordings = play.descriptions.get(description)?.wordings else return []
  if wordings.get(wording) is some(found) { found.text.bytes } else { [] }
}

pub spec fn placed_in(plan: [Placement], pause: Int) -> [Placement] {
  plan.filter(placement => placement.pause == pause)
}

// The planned wording, and then any fallback from the same description.
pub spec fn for_placement(
  play: Script,
  fallbacks: Fallbacks,
  placement: Placement,
) -> [Instruction] {
  say = Instruction.say(wording_text(play, placement.description, placement.wording))
  wording = fallbacks.get(placement.description) else return [say]
  [say, :fallback(wording_text(play, placement.description, wording))]
}

pub spec fn to_say(play: Script, fallbacks: Fallbacks, said: [Placement]) -> [Instruction] {
  said.flat_map(placement => for_placement(play, fallbacks, placement))
}

// If anything in `said` has a fallback, this is the time with all of them taken, rounded up once.
pub spec fn fallback_time(play: Script, fallbacks: Fallbacks, said: [Placement]) -> Int? {
  if not said.any(placement => fallbacks.has(placement.description)) { return none }
  words = said.sum(
    placement => plan_spec.word_count(play, fallback_spec.with_fallback(fallbacks, placement))
  )
  (words * 600).ceil_div(play.pace)
}

// A silence gets an entry that says to hold. A pause gets one if it's used, with its wordings in
// the plan's order and their time rounded up.
pub spec fn for_pause(
  play: Script,
  plan: [Placement],
  fallbacks: Fallbacks,
  at: Int,
) -> [Instruction] {
  pause = play.pauses.get(at) else return []
  if pause.is_protected { return [:entry(pause, 0, none), :hold] }
  said = placed_in(plan, at)
  if said.is_empty() { return [] }
  time_to_say = (plan_spec.words_said(play, plan, at) * 600).ceil_div(play.pace)
  [Instruction.entry(pause, time_to_say, fallback_time(play, fallbacks, said))]
    + to_say(play, fallbacks, said)
}

pub spec fn for_pauses(
  play: Script,
  plan: [Placement],
  fallbacks: Fallbacks,
  count: Int,
) -> [Instruction] {
  decreases count

  if count <= 0 {
    []
  } else {
    for_pauses(play, plan, fallbacks, count - 1) + for_pause(play, plan, fallbacks, count - 1)
  }
}

pub spec fn for_left_out(play: Script, at: Int) -> [Instruction] {
  description = play.descriptions.get(at) else return []
  [
    :left_out(
      description.line,
      description.priority,
      description.is_surprise,
      wording_text(play, at, 0),
    ),
  ]
}

// The summary, then the pauses in order, and then every description that isn't in the plan.
pub spec fn for_plan(play: Script, plan: [Placement], fallbacks: Fallbacks) -> [Instruction] {
  [Instruction.summary(plan.size, play.descriptions.size, play.pace)]
    + for_pauses(play, plan, fallbacks, play.pauses.size)
    + plan_spec.unplaced(play, plan).flat_map(at => for_left_out(play, at))
}

// No entry gives her more to say than its pause lasts, and a silence never gives her anything.
pub proof fn no_entry_overruns(play: Script, plan: [Placement], fallbacks: Fallbacks, at: Int) {
  require plan_spec.is_valid(play, plan), 0 <= at < play.pauses.size
  claim every instruction in for_pause(play, plan, fallbacks, at) {
    match instruction {
      :entry(pause, time_to_say, _) => time_to_say <= pause.length
      :say(_) | :fallback(_) => not play.pauses[at].is_protected
      else => true
    }
  }
}

// What's left once the Or rows and the second times are struck out.
spec fn without_fallbacks(given: [Instruction]) -> [Instruction] {
  given.flat_map(instruction => match instruction {
    :fallback(_) => []
    :entry(pause, time_to_say, _) => [Instruction.entry(pause, time_to_say, none)]
    else => [instruction]
  })
}

// Asking for fallbacks never changes what she's told to say, or where.
pub proof fn fallbacks_change_nothing_else(play: Script, plan: [Placement], fallbacks: Fallbacks) {
  claim without_fallbacks(for_plan(play, plan, fallbacks)) == for_plan(play, plan, Map())

  pauses_are_unchanged(play, plan, fallbacks, play.pauses.size)
  left_out_is_unchanged(play, plan_spec.unplaced(play, plan))
}

proof fn pauses_are_unchanged(play: Script, plan: [Placement], fallbacks: Fallbacks, count: Int) {
  claim without_fallbacks(for_pauses(play, plan, fallbacks, count))
    == for_pauses(play, plan, Map(), count)
  decreases count

  if count > 0 {
    pauses_are_unchanged(play, plan, fallbacks, count - 1)
    rows_are_unchanged(play, fallbacks, placed_in(plan, count - 1))
  }
}

proof fn rows_are_unchanged(play: Script, fallbacks: Fallbacks, said: [Placement]) {
  claim without_fallbacks(to_say(play, fallbacks, said)) == to_say(play, Map(), said)
}

proof fn left_out_is_unchanged(play: Script, unplaced: [Int]) {
  claim without_fallbacks(unplaced.flat_map(at => for_left_out(play, at)))
    == unplaced.flat_map(at => for_left_out(play, at))
}
