# Notes

## Open questions
There are none.

## Rules that must always hold
Rules 1 to 6 hold whatever is needed, and whichever `Or` rows I take.

1. I never talk over the actors: the descriptions in a pause never add up to more than its length.
2. I never spoil a surprise: neither it nor any description written after it is said in a pause
   that's marked before it, whether or not the surprise is said.
3. My descriptions keep their order, and none is said twice.
4. A protected silence stays empty.
5. A description is only said in the stretch of text where it makes sense.
6. I never say a wording unless I've already said the words that it needs, from their source.
7. Nothing vanishes: each description is either in the booth script or listed as not fitting.
8. Nothing is dropped or shortened needlessly: no plan that keeps every rule is better.
9. A line that begins with `#` outside a mark or a direction starts a scene, or I'm told of it.
10. A stage direction never hides a line that names a speaker.
11. An `Or` row is one of that description's own wordings, whole, and has fewer words than its
    `SAY`. Asking for fallbacks never changes a `SAY` row, or where it's said.

## Other rules

### Reading a script
- A line may end with LF, CR, both, or any of Unicode's other line breaks. A form feed ends a line,
  and counts in line numbers, only if it has text on both sides in that line. Marks and directions
  are text, and spaces and invisible characters aren't. Several form feeds with no text between them
  end one line, so a page break never makes a blank line.
- A speaker's name has more capitals than small letters, begins its line and ends with a colon,
  which may follow directions and marks. A colon directly between two digits never ends a name, so
  `OK, 10:30` is speech, and `VOICE AT 10:30:` is a name.
- Marks and directions may stand in front of a name or a `#` on its line, in any mix, even if they
  began on an earlier line. In front of a heading, they belong to the scene before. Invisible
  characters around a heading or a name are ignored, and any kind of space may follow the `#`.
- A stage direction has to close in its paragraph, or it's reported at its opening bracket's line.
  A closing bracket with no opening one is ordinary text.
- A comment is inside an actor's word if it has a letter, a digit, an apostrophe or a hyphen
  directly on each side, even if it runs over several lines. A direction splits the word.
- Keywords may be in any case, so a wording that begins `Needs "` has a need or is a mistake. A `|`
  ends a wording even inside the quotes of its own need. The mark's colon isn't the one that ends a
  wording's needs, so `{describe needs "hat": needs "gun": He fires.}` has two needs.
- Where README.md says how words to say may not begin, a quotation mark is any of Unicode's, a
  backtick or an ornament such as ❛, and the colon in "10:30" counts. An option counts if it's typed
  as a mark would take it, even if it's repeated.
- Actors' words, directions, other needs and marks that can't be read are never a need's source.
- A need isn't open at its source or at its description, so a description may close eight needs and
  be the source of eight more.

### Words and time
- Any punctuation but an apostrophe ends a word, so "well-known" is two, and so does a soft hyphen.
  In a quote or a cue, a run of letters and digits such as "B2B" is one word, and in a quote "we'll"
  and "well" are the same.
- Each currency sign, each numeral such as ½ or Ⅳ, and each of `& % @ + = # ° × ÷` is timed as a
  word. An apostrophe takes no time, so "1920's" is five words, as "1920s" is.
- A variation selector, such as the U+FE0F that ends many emoji, is never a word, isn't timed, and
  is ignored when words are matched. It's printed as it was typed.
- A pause is rounded down to a tenth of a second, and speaking time is rounded up. A pace is a whole
  number up to 65,535, and a pause is at most 429,496,729.5 seconds, to keep the arithmetic in
  range.

### The booth script
- Wordings are preferred in the order that they're written, and any after the first is listed under
  SHORTENED, even if it's longer. A description is shortened before another of any priority is
  dropped, unless a need stands in the way. So give no shorter version to one that must be whole.
- Two pause marks in a row stay two pauses. Each one that's used has its own entry, and the first
  has no `Out` row.
- A cue is the last six words spoken since the previous entry or heading. If those words are said
  more than once in that time, the entry says so. But if any two of those sayings overlap, as in a
  chant, the cue reaches back until its words are said just once in that time, and has no count.
- Punctuation that directly follows a mark or a direction, and touches no word, joins the word
  before it in the scene, if that's the same speaker's and doesn't end in punctuation. So
  `Well (she sits), you` is cued as `Well, you`. Otherwise it's left out of cues. Punctuation is
  what Unicode calls so, which includes a last apostrophe, `%` and a dash after a space, but not ☎
  or €.
- `Keep` rows are in the order that their needs are written, with a mark's before a wording's own.
  Under one `SAY`, identical rows are printed once, but "gun" and "Gun" each get a row.
- An `Or` may be a wording that's written before the one that's said. An entry with an `Or` row
  gives its second time even if that rounds up to the same as the first.
- If rule 2 bars every open pause of a description that isn't itself a surprise, its reason gives
  the line of the nearest earlier surprise's mark.
- A description that would fit alone is left out for a need if every wording that would fit has an
  unmet one, and the first unmet need of the first is named. Otherwise, if its mark has any need, it
  "would push out what it needs, or a description of the same or higher priority".
- Control codes in a script are printed as U+FFFD, so that they can't act on the terminal.
