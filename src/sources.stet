// Finds each need's source, which is the nearest earlier description that has its words.
import ./markup { Mistake }
import ./reader { MarkedNote }
import ./script { Mention, Need }
import ./words

// What was found for some words, among the descriptions before `end`.
data Search { end: Size = 0, found: Mention? = none }

type Finder {
  // The keys of each description's wordings, as far as any need has had to look.
  keys: List<List<List<Text>>> = [],
  // With these, words that are needed again and again aren't looked for from the start each time.
  searches: Map<List<Text>, Search> = Map(),
}

// Returns each note's needs, and adds a mistake for each that has no source.
pub fn find_needs(notes: [MarkedNote], edit mistakes: List<Mistake>) -> List<List<Need>> {
  var finder = Finder {}, found = List<List<Need>>()
  for at, marked in notes {
    var needs = List<Need>(), missing = List<Text>()
    for wording, written in marked.note.wordings {
      for quote in written.needs {
        if finder.find(notes, at, words.keys(quote)) is some(mention) {
          needs.push(Need { wording, quote, mention })
        } else {
          missing.push_unique(quote)
        }
      }
    }

    for quote in missing {
      mistakes.push(Mistake {
        line: marked.line,
        message: "no earlier description has the words \"{quote}\"",
      })
    }

    found.push(needs)
  }

  found
}

// Looks for the words among the notes before `end`.
fn Finder.find(edit self, notes: [MarkedNote], end: Size, wanted: List<Text>) -> Mention? {
  while @keys.size < end {
    @keys.push(notes[@keys.size].note.wordings.map(wording => words.keys(wording.text)))
  }

  earlier = @searches.get(wanted) else Search {}
  found = last_mention(@keys, earlier.end, end, wanted) else earlier.found
  @searches[wanted] = Search { end, found }
  found
}

fn last_mention(keys: [List<List<Text>>], start: Size, end: Size, wanted: [Text]) -> Mention? {
  for source in reverse start..end {
    said_in = keys[source].map(said => has_run(said, wanted))
    if said_in.has(true) { return Mention { source, said_in } }
  }

  none
}

fn has_run(said: [Text], wanted: [Text]) -> Bool {
  for start in 0..said.size - wanted.size + 1 {
    if said[start..start + wanted.size] == wanted { return true }
  }

  false
}
