// Keeps apart the plans that have met different needs. With n needs open, there may be 2^n
// branches.
part of planner

// A frontier whose plans have all said these of the open mentions.
type Branch { said: List<Mention>, frontier: List<Partial> }

// What the descriptions that are still to come may ask of a plan: the earlier mentions that they
// need, and room from `first_pause` on.
data Outlook { open: List<Mention> = [], first_pause: Size }

// Returns the outlook just before each description, and at the end.
fn outlooks(play: Script) -> List<Outlook> {
  claim result.size == play.descriptions.size + 1
  claim if script.is_in_order(play.pauses) {
    every at in 0..play.descriptions.size { looks_ahead(play, at, result[at], result[at + 1]) }
  }

  var found = List.filled(play.descriptions.size + 1, Outlook { first_pause: play.pauses.size })
  for at, description in reverse play.descriptions {
    found[at] = found[at + 1].before(play, at, description)
  }

  found
}

fn Outlook.before(self, play: Script, at: Size, description: Description) -> Outlook {
  claim if script.is_in_order(play.pauses) and play.descriptions.get(at) == description {
    looks_ahead(play, at, result, self)
  }

  var needed = copy @open
  for needs in description.needs {
    for need in needs { needed.push_unique(need.mention) }
  }

  (start, _) = pauses_in_stretch(play, description)
  Outlook {
    open: needed.filter(mention => mention.source < at),
    first_pause: min(start, @first_pause),
  }
}

// Returns the branches once `description` has been said or left out. `outlook` is the one after it.
fn advance(
  play: Script,
  description: Size,
  outlook: Outlook,
  take branches: List<Branch>,
) -> List<Branch> {
  proved require are_sound(play, branches, description)
  claim are_sound(play, result, description + 1)
  claim if script.is_in_order(play.pauses) {
    every branch in old branches { is_grown(play, description, outlook, branch, result) }
  }

  families = grow_all(play, description, outlook, branches)
  spec grown = families
  var next = List<Branch>()
  for family in take families {
    join_all(edit next, family, proof_only(play), proof_only(description + 1))
  }

  prove every at, branch in old branches {
    if script.is_in_order(play.pauses) { is_grown(play, description, outlook, branch, next) }
  } by {
    stays_grown(play, description, outlook, branch, grown[at], next)
  }

  next
}

// Each branch grows into a family of them, apart from the others, so all cores can share the work.
fn grow_all(
  play: Script,
  description: Size,
  outlook: Outlook,
  take branches: List<Branch>,
) -> List<List<Branch>> {
  proved require are_sound(play, branches, description)
  claim result.size == (old branches).size
  claim every family in result { are_sound(play, family, description + 1) }
  claim if script.is_in_order(play.pauses) {
    every at, branch in old branches { is_grown(play, description, outlook, branch, result[at]) }
  }

  var families = List<List<Branch>>()
  for at, branch in take branches {
    invariant families.size == at
      and every done in 0..at { families[done] == [(old branches)[done]] }

    families.push([branch])
  }

  families.parallel_each((at, edit family) => {
    invariant every done in 0..at {
      are_sound(play, families[done], description + 1)
        and if script.is_in_order(play.pauses) {
          is_grown(play, description, outlook, (old branches)[done], families[done])
        }
    }

    parent = family.remove(0)
    family = grow(play, description, outlook, parent)
  })

  families
}

// Returns the branches that come of one, by leaving `description` out or by saying it.
fn grow(play: Script, description: Size, outlook: Outlook, take branch: Branch) -> List<Branch> {
  proved require branch.is_sound(play, description)
  claim are_sound(play, result, description + 1)
  claim if script.is_in_order(play.pauses) {
    is_grown(play, description, outlook, old branch, result)
  }

  offshoots = offshoots_of(play, description, outlook.open, branch)
  said = outlook.open.filter(mention => branch.said.has(mention))
  var family: List<Branch> = [Branch { said, frontier: take branch.frontier }]
  spec without = family[0]
  spec added = offshoots
  join_all(edit family, offshoots, proof_only(play), proof_only(description + 1))
  spec joined = family
  for edit member in family { member.forget_before(outlook.first_pause) }

  proof if script.is_in_order(play.pauses) {
    family_is_grown(play, description, outlook, old branch, without, added, joined, family)
  }

  family
}

// Plans that end before `pause` all leave the same room from there on, so only the best is kept.
fn Branch.forget_before(edit self, pause: Size) {
  proved require is_rising(@frontier)
  claim is_trimmed(self, old self, pause)

  @frontier.remove_range(0, best_before(@frontier, pause))
}

// Returns the branches whose plans add `description` to one of those on `branch`.
fn offshoots_of(play: Script, description: Size, open: [Mention], branch: Branch) -> List<Branch> {
  proved require branch.is_sound(play, description)
  claim are_sound(play, result, description + 1)
  claim if script.is_in_order(play.pauses) {
    has_offshoots(play, description, open, branch, result)
  }

  var offshoots = List<Branch>()
  found = choices(play, description, open, branch.said)
  for at, choice in found {
    invariant if script.is_in_order(play.pauses) {
      every done in found[..at] {
        is_choice_tried(play, description, done, branch.frontier, offshoots)
      }
    }

    frontier = ways_to_place(play, description, choice.wordings, branch.frontier)
    offshoot = Branch { said: choice.said, frontier }
    proof offshoot_is_sound(play, description, open, branch, choice, offshoot)
    if not offshoot.frontier.is_empty() { offshoots.push(offshoot) }
  }

  offshoots
}

// Wordings after any of which the same open mentions have been said.
data Choice { said: List<Mention>, wordings: List<Size> }

// Groups the wordings whose needs are all in `said`.
fn choices(play: Script, at: Size, open: [Mention], said: [Mention]) -> List<Choice> {
  claim every choice in result { is_choice(play, at, open, said, choice) }
  claim every wording in 0..play.descriptions[at].wordings.size {
    if needs_are_among(play, at, wording, said) {
      any choice in result { choice.wordings.has(wording) }
    }
  }

  description = play.descriptions[at]
  var found = List<Choice>()
  for wording in 0..description.wordings.size {
    if not description.needs[wording].all(need => said.has(need.mention)) { continue }
    now_said = open.filter(mention => said.has(mention) or mention.is_said_by(at, wording))
    if found.find_where(choice => choice.said == now_said) is some(same) {
      found[same].wordings.push(wording)
    } else {
      found.push(Choice { said: now_said, wordings: [wording] })
    }
  }

  found
}

fn join_all(
  edit branches: List<Branch>,
  take others: List<Branch>,
  play: ProofOnly<Script>,
  done: ProofOnly<Int>,
) {
  proved require are_sound(play, branches, done) and are_sound(play, others, done)
  claim are_sound(play, branches, done)
  claim absorbs_all(branches, old branches) and absorbs_all(branches, old others)

  for other in take others { join(edit branches, other, play, done) }
}

// Adds a branch, or merges it into the one that has said the same.
fn join(
  edit branches: List<Branch>,
  take other: Branch,
  play: ProofOnly<Script>,
  done: ProofOnly<Int>,
) {
  proved require are_sound(play, branches, done) and other.is_sound(play, done)
  claim are_sound(play, branches, done)
  claim absorbs_all(branches, old branches) and absorbs(branches, old other)

  if branches.find_where(branch => branch.said == other.said) is some(same) {
    merge(edit branches[same].frontier, take other.frontier)
    proof covering_absorbs(branches, same, (old branches)[same])
    proof covering_absorbs(branches, same, old other)
  } else {
    branches.push(other)
  }
}
