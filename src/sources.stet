// Finds each need's source, which is the nearest earlier description that has its words.
import ./markup { Mistake }
import ./reader { MarkedNote }
import ./script { Mention, Need }
import ./words

// The planner's work can double with each need that's open.
const max_open_needs = 8

// What was found for some words, among the descriptions before `end`.
data Search { end: Size = 0, found: Mention? = none }

type Finder {
  // The keys of each description's wordings, as far as any need has had to look.
  keys: List<List<List<Text>>> = [],
  // With these, words that are needed again and again aren't looked for from the start each time.
  searches: Map<List<Text>, Search> = Map(),
}

// Returns each note's needs, and adds a mistake for each that has no source, or if too many are
// open.
pub fn find_needs(notes: [MarkedNote], edit mistakes: List<Mistake>) -> List<List<Need>> {
  var finder = Finder {}, found = List<List<Need>>()
  for at, marked in notes {
    var needs = List<Need>(), missing = List<Text>()
    for wording, written in marked.note.wordings {
      for quote in written.needs {
        if finder.find(notes, at, words.keys(quote)) is some(mention) {
          needs.push(Need { wording, quote, mention })
        } else {
          missing.push_unique(quote)
        }
      }
    }

    for quote in missing {
      mistakes.push(Mistake {
        line: marked.line,
        message: "no earlier description has the words \"{quote}\"",
      })
    }

    found.push(needs)
  }

  if first_over_limit(found) is some(at) {
    mistakes.push(Mistake {
      line: notes[at].line,
      message: "this makes more than {max_open_needs} needs open at once: drop a need, or "
        + "repeat its words in a nearer description",
    })
  }

  found
}

// Returns the first description whose needs leave too many open at some point.
fn first_over_limit(needs: [List<Need>]) -> Size? {
  // How many needs are open just after each description, and how far each need has been counted.
  var open_counts = List.filled(needs.size, 0), counted_to = Map<(Size, List<Text>), Size>()
  for at, own in needs {
    for need in own {
      source = need.mention.source
      start = counted_to.put((source, words.keys(need.quote)), at) else source
      for gap in start..at {
        open_counts[gap] += 1
        if open_counts[gap] > max_open_needs { return at }
      }
    }
  }

  none
}

// Looks for the words among the notes before `end`.
fn Finder.find(edit self, notes: [MarkedNote], end: Size, wanted: List<Text>) -> Mention? {
  while @keys.size < end {
    @keys.push(notes[@keys.size].note.wordings.map(wording => words.keys(wording.text)))
  }

  earlier = @searches.get(wanted) else Search {}
  found = last_mention(@keys, earlier.end, end, wanted) else earlier.found
  @searches[wanted] = Search { end, found }
  found
}

fn last_mention(keys: [List<List<Text>>], start: Size, end: Size, wanted: [Text]) -> Mention? {
  for source in reverse start..end {
    said_in = keys[source].map(said => has_run(said, wanted))
    if said_in.has(true) { return Mention { source, said_in } }
  }

  none
}

fn has_run(said: [Text], wanted: [Text]) -> Bool {
  for start in 0..said.size - wanted.size + 1 {
    if said[start..start + wanted.size] == wanted { return true }
  }

  false
}
