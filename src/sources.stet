// Finds each need's source, which is the nearest earlier description that has its words.
import ./marks { Wording }
import ./markup { Mistake }
import ./needs { Mention, Need, Needs }
import ./reader { MarkedNote }
import ./specs/reader_spec { quoted }
import ./words

// The planner's work can double with each need that's open.
const max_open_needs = 8

// What was found for some words, among the descriptions before `end`.
data Search { end: Size = 0, found: Mention? = none }

type Finder {
  // The keys of each description's wordings, as far as any need has had to look.
  keys: List<List<List<Text>>> = [],
  // With these, words that are needed again and again aren't looked for from the start each time.
  searches: Map<List<Text>, Search> = Map(),
}

pub spec fn wordings_of(notes: [MarkedNote]) -> [List<Wording>] {
  notes.map(marked => marked.note.wordings)
}

spec fn are_keys_of(keys: [List<List<Text>>], all_wordings: [List<Wording>]) -> Bool {
  keys.size <= all_wordings.size and every at, own in keys {
    own.size == all_wordings[at].size
      and every wording, said in own { said == quoted(all_wordings[at][wording].text) }
  }
}

spec fn Search.is_right(self, all_wordings: [List<Wording>], wanted: [Text]) -> Bool {
  if @found is some(mention) {
    reader_spec.is_source(all_wordings, @end, wanted, mention)
  } else {
    reader_spec.lack_words(all_wordings, 0, @end, wanted)
  }
}

// All that the finder remembers is true, and is of the descriptions before `end`.
spec fn Finder.is_right(self, all_wordings: [List<Wording>], end: Int) -> Bool {
  are_keys_of(@keys, all_wordings) and every wanted, search in @searches {
    search.end <= end and search.is_right(all_wordings, wanted)
  }
}

// Returns the needs of each note's wordings, and adds a mistake for each that has no source, or if
// too many are open.
pub fn find_needs(notes: [MarkedNote], edit mistakes: List<Mistake>) -> List<Needs> {
  claim mistakes.size >= (old mistakes).size and result.size == notes.size
  claim if mistakes.is_empty() {
    every at, needs in result { reader_spec.are_needs_of(wordings_of(notes), at, needs) }
  }

  var finder = Finder {}, found = List<Needs>()
  for at, marked in notes {
    invariant mistakes.size >= (old mistakes).size and found.size == at

    (needs, missing) = finder.needs_of(notes, at)
    for quote in missing {
      mistakes.push(Mistake {
        line: marked.line,
        message: "no earlier description has the words \"{quote}\"",
      })
    }

    found.push(needs)
  }

  if first_over_limit(found) is some(at) {
    mistakes.push(Mistake {
      line: notes[at].line,
      message: "this makes more than {max_open_needs} needs open at once: drop a need, or "
        + "repeat its words in a nearer description",
    })
  }

  found
}

// Returns the first description whose needs leave too many open at some point.
fn first_over_limit(needs: [Needs]) -> Size? {
  // How many needs are open just after each description, and how far each need has been counted.
  var open_counts = List.filled(needs.size, 0), counted_to = Map<(Size, List<Text>), Size>()
  for at, own in needs {
    for wording_needs in own {
      for need in wording_needs {
        source = need.mention.source
        start = counted_to.put((source, words.keys(need.quote)), at) else source
        for gap in start..at {
          open_counts[gap] += 1
          if open_counts[gap] > max_open_needs { return at }
        }
      }
    }
  }

  none
}

// Returns the needs of the note at `at` that have a source, and the words of those that don't.
fn Finder.needs_of(edit self, notes: [MarkedNote], at: Size) -> (Needs, List<Text>) {
  proved require at < notes.size and @is_right(wordings_of(notes), at)
  claim @is_right(wordings_of(notes), at)
  claim if result.1.is_empty() { reader_spec.are_needs_of(wordings_of(notes), at, result.0) }

  var needs = Needs(), missing = List<Text>()
  for wording in notes[at].note.wordings {
    var own = List<Need>()
    for quote in wording.needs {
      wanted = words.keys(quote)
      prove wanted == quoted(quote)
      if @find(notes, at, wanted) is some(mention) {
        own.push(Need { quote, mention })
      } else {
        missing.push_unique(quote)
      }
    }

    needs.push(own)
  }

  (needs, missing)
}

// Looks for the words among the notes before `end`.
fn Finder.find(edit self, notes: [MarkedNote], end: Size, wanted: List<Text>) -> Mention? {
  proved require end <= notes.size and @is_right(wordings_of(notes), end)
  claim @is_right(wordings_of(notes), end)
  claim if result is some(mention) {
    reader_spec.is_source(wordings_of(notes), end, wanted, mention)
  }

  claim if result is none { reader_spec.lack_words(wordings_of(notes), 0, end, wanted) }

  while @keys.size < end {
    invariant are_keys_of(@keys, wordings_of(notes))

    @keys.push(keys_of(notes[@keys.size].note.wordings))
  }

  earlier = @searches.get(wanted) else Search {}
  found =
    last_mention(@keys, earlier.end, end, wanted, proof_only(wordings_of(notes))) else earlier.found
  @searches[wanted] = Search { end, found }
  found
}

fn keys_of(wordings: [Wording]) -> List<List<Text>> {
  claim result.size == wordings.size
  claim every at, keys in result { keys == quoted(wordings[at].text) }

  wordings.map(wording => words.keys(wording.text))
}

fn last_mention(
  keys: [List<List<Text>>],
  start: Size,
  end: Size,
  wanted: [Text],
  all_wordings: ProofOnly<[List<Wording>]>,
) -> Mention? {
  proved require end <= keys.size and are_keys_of(keys, all_wordings)
  claim if result is some(mention) { reader_spec.is_source(all_wordings, end, wanted, mention) }
  claim if result is none { reader_spec.lack_words(all_wordings, start, end, wanted) }

  for source in reverse start..end {
    said_in = keys[source].map(said => has_run(said, wanted))
    if said_in.has(true) { return Mention { source, said_in } }
  }

  none
}

fn has_run(said: [Text], wanted: [Text]) -> Bool {
  claim result == reader_spec.has_run(said, wanted)

  for start in 0..said.size - wanted.size + 1 {
    if said[start..start + wanted.size] == wanted { return true }
  }

  false
}
