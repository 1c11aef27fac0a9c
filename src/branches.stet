// Keeps apart the plans that have met different needs. With n needs open, there may be 2^n
// branches.
part of planner

// A frontier whose plans have all said these of the open mentions.
type Branch { said: List<Mention>, frontier: List<Partial> }

// What the descriptions that are still to come may ask of a plan: the earlier mentions that they
// need, and room from `first_pause` on.
data Outlook { open: List<Mention> = [], first_pause: Size }

// Returns the outlook just before each description, and at the end.
fn outlooks(play: Script) -> List<Outlook> {
  var found = List.filled(play.descriptions.size + 1, Outlook { first_pause: play.pauses.size })
  for at, description in reverse play.descriptions {
    var needed = copy found[at + 1].open
    for need in description.needs { needed.push_unique(need.mention) }
    (start, _) = pauses_in_stretch(play, description)
    found[at] = Outlook {
      open: needed.filter(mention => mention.source < at),
      first_pause: min(start, found[at + 1].first_pause),
    }
  }

  found
}

// Returns the branches once `description` has been said or left out. `outlook` is the one after it.
fn advance(
  play: Script,
  description: Size,
  outlook: Outlook,
  take branches: List<Branch>,
) -> List<Branch> {
  // Each branch grows into a family of them, apart from the others, so all cores can share the
  // work.
  var families = List<List<Branch>>()
  for branch in take branches { families.push([branch]) }
  families.parallel_each((_, edit family) => {
    family = grow(play, description, outlook, family.remove(0))
  })

  var next = List<Branch>()
  for family in take families { join_all(edit next, family) }
  next
}

// Returns the branches that come of one, by leaving `description` out or by saying it.
fn grow(play: Script, description: Size, outlook: Outlook, take branch: Branch) -> List<Branch> {
  offshoots = offshoots_of(play, description, outlook.open, branch)
  said = outlook.open.filter(mention => branch.said.has(mention))
  var family: List<Branch> = [Branch { said, frontier: take branch.frontier }]
  join_all(edit family, offshoots)
  for edit member in family { forget_early(edit member.frontier, outlook.first_pause) }
  family
}

// Plans that end before `first_pause` all leave the same room, so only the best of them is kept.
fn forget_early(edit frontier: List<Partial>, first_pause: Size) {
  frontier.remove_range(0, best_before(frontier, first_pause))
}

// Returns the branches whose plans add `description` to one of those on `branch`.
fn offshoots_of(play: Script, description: Size, open: [Mention], branch: Branch) -> List<Branch> {
  var offshoots = List<Branch>()
  for choice in choices(play, description, open, branch.said) {
    frontier = ways_to_place(play, description, choice.wordings, branch.frontier)
    if not frontier.is_empty() { offshoots.push(Branch { said: choice.said, frontier }) }
  }

  offshoots
}

// Wordings after any of which the same open mentions have been said.
data Choice { said: List<Mention>, wordings: List<Size> }

// Groups the wordings whose needs are all in `said`.
fn choices(play: Script, at: Size, open: [Mention], said: [Mention]) -> List<Choice> {
  description = play.descriptions[at]
  var found = List<Choice>()
  for wording in 0..description.wordings.size {
    if description.needs.any(need => need.wording == wording and not said.has(need.mention)) {
      continue
    }

    now_said = open.filter(mention => said.has(mention) or mention.is_said_by(at, wording))
    if found.find_where(choice => choice.said == now_said) is some(same) {
      found[same].wordings.push(wording)
    } else {
      found.push(Choice { said: now_said, wordings: [wording] })
    }
  }

  found
}

fn join_all(edit branches: List<Branch>, take others: List<Branch>) {
  for other in take others { join(edit branches, other) }
}

// Adds a branch, or merges it into the one that has said the same.
fn join(edit branches: List<Branch>, take other: Branch) {
  if branches.find_where(branch => branch.said == other.said) is some(same) {
    merge(edit branches[same].frontier, take other.frontier)
  } else {
    branches.push(other)
  }
}
