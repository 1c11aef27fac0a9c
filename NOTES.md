# Notes

## Open questions
There are none.

## Rules that must always hold
1. I never talk over the actors: the descriptions in a pause never add up to more than its length.
2. I never spoil a surprise: neither it nor any description written after it is said in a pause
   that's marked before it, whether or not the surprise is said.
3. My descriptions keep their order, and none is said twice.
4. A protected silence stays empty.
5. A description is only said in the stretch of text where it makes sense.
6. Nothing vanishes: each description is either in the booth script or listed as not fitting.
7. Nothing is dropped or shortened needlessly: no plan that keeps every rule is better. Each
   description counts at its own priority, so a low source may displace a medium description when a
   high one needs it.
8. A line that begins with `#` outside a mark or a direction starts a scene, or I'm told of it.
9. A stage direction never hides a line that names a speaker.
10. I never say a wording unless I've already said the words that it needs, from their source. That
    is the nearest earlier description, in any scene, that has them in one of its wordings.
11. No need makes me talk over the actors, spoil a surprise or break a protected silence.
12. An `Or` row is one of that description's own wordings, whole, and has fewer words than its `SAY`.
13. Asking for fallbacks never changes a `SAY` row, or where it's said.
14. Whichever `Or` rows I take, in any mix with the `SAY` rows, rules 1 to 5, 10 and 11 still hold.

## Other rules
- A description is shortened before another is dropped, whatever their priorities, unless a need
  stands in the way. One that must be said whole is given no shorter version.
- If rule 2 bars every open pause of a description that isn't itself a surprise, its reason gives
  the line of the nearest earlier surprise's mark.
- Time is a count of words, at a pace that includes breaths, with no margin added. "FBI" is one
  word, and so is a run of Chinese.
- `Ben:` is speech, a line that begins `I SAY THIS:` names a speaker, and a symbol alone isn't an
  actor's word. None of these is warned of.
- A pause is rounded down to a tenth of a second, and speaking time is rounded up.
- Any punctuation but an apostrophe ends a word, so "well-known" is two. Each digit counts as a
  word, and so does each currency sign, each numeral such as ½ or Ⅳ, and each of
  `& % @ + = # ° × ÷`. A soft hyphen ends a word too, and in a quote "we'll" and "well" are the
  same word.
- A comment is inside an actor's word if it has a letter, a digit, an apostrophe or a hyphen
  directly on each side, even if it runs over several lines. Any other mark, or a direction, splits
  the word. A name or a heading that follows a wrapped comment is still read as one.
- Punctuation that directly follows a mark or a direction, and touches no word, joins the word
  before it in the scene, if that's the same speaker's and doesn't end in punctuation. Otherwise
  it's left out of cues. Punctuation is what Unicode calls so, which includes a last apostrophe, `%`
  and a dash after a space, but not ☎ or €.
- A variation selector, such as the U+FE0F that ends many emoji, is never a word, isn't timed, and
  is ignored when words are matched. It's printed as it was typed.
- In a wording, each run of letters that touches a digit counts as a word besides the digits, so
  "9pm" and "3rd" are two, "B2B" is three and "1920's" is five. In a quote or a cue, each is one.
- A pace is a whole number up to 65,535, and a pause is at most 429,496,729.5 seconds. These only
  keep the arithmetic in range.
- A speaker's name has more capitals than small letters, begins its line and ends with a colon,
  which may follow directions and marks. Any other name counts as speech, so it shows in cues, and
  it ends a stretch as a spoken word does.
- A colon directly between two digits never ends a name, so `OK, 10:30` is speech, and
  `VOICE AT 10:30:` is a name.
- Marks and directions may stand in front of a name or a `#` on its line, in any mix. In front of a
  heading, they belong to the scene before.
- The end of a wrapped direction or mark stands in front of a name or a `#` on its line. So if
  `ANN: Bye. [She goes` is followed by the line `out.] BEN: Alone.`, then Ben speaks.
- A line may end with LF, CR, both, or any of Unicode's other line breaks. Any kind of space may
  follow a heading's `#`, and invisible characters around a heading or a name are ignored.
- A form feed ends a line only if it has text on both sides in that line, and then it counts in line
  numbers. Marks and directions are text, and spaces and invisible characters aren't. Several form
  feeds with no text between them end one line, so a page break never makes a blank line.
- A stage direction has to close in its paragraph, so that a stray bracket can't hide the rest of
  the play. It also has to close before the colon of any line in it that names a speaker. Either
  mistake is reported at the opening bracket's line. A closing bracket with no opening one is
  ordinary text.
- Control codes in a script are printed as U+FFFD, so that they can't act on the terminal.
- Two pause marks in a row stay two pauses. Each one that's used has its own entry, and the first
  has no `Out` row.
- Shorter versions are preferred in the order that they're written, whatever their lengths. Any
  wording after the first is listed under SHORTENED, even if it's longer.
- A cue is the last six words spoken since the previous entry or heading. If those words are said
  more than once in that time, the entry says so. But if any two of those sayings overlap, the cue
  reaches back, word by word, until its words are said just once in that time, and has no count.
- `needs` may be in any case, like the other keywords, so a wording that begins `Needs "` has a need
  or is a mistake. A `|` ends a wording even inside the quotes of its own need.
- A wording's needs have one colon. The mark's own colon doesn't count, so
  `{describe needs "hat": needs "gun": He fires.}` has two needs.
- README.md lists how a wording's words to say may not begin. There, a quotation mark is any of
  Unicode's, a backtick or an ornament such as ❛, and the colon in "10:30" counts. An option counts
  if it's typed as a mark would take it, even if it's repeated.
- A need's words have to be together in one wording of its source. Actors' words, directions, other
  needs and marks that can't be read are never a source.
- A wording's needs are in the order that they're written, so the mark's come before its own.
- `Keep` rows are in the order that their needs are written. Under one `SAY`, identical rows are
  printed once, but "gun" and "Gun" each get a row.
- A description that would fit alone is left out for a need if every wording that would fit has an
  unmet one, and the first unmet need of the first is named. Otherwise, if its mark has any need, it
  "would push out what it needs, or a description of the same or higher priority".
- A need is open between its source and its description, and not at either. So a description may
  close eight needs and be the source of eight more. Only the first description that makes nine open
  is reported.
- An `Or` row never breaks a need, so it isn't always the description's quickest wording, and there
  may be none. It has all the words of its `Keep` rows, and its own needs are met whichever row of
  their source was said.
- If a source's `Or` would cut words that only a later `Or` needs, the later one gives way. It
  becomes the next quickest wording, or is left off.
- An `Or` may be written before the wording that's said, and it never adds a `Keep` row.
- An entry with an `Or` row gives its second time even if that rounds up to the same as the first.
