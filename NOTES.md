# Notes

## Open questions
- **Does the end of a wrapped direction stand in front of a name on its line?** We say that it does,
  and that a wrapped mark's does too. If `ANN: Bye. [She goes` is followed by the line
  `out.] BEN: Alone.`, then Ben speaks, and a `#` there would be a heading or a mistake. If it were
  read as the rest of Ann's line, a name or a scene could be missed with no warning.

## Rules that must always hold
1. I never talk over the actors: the descriptions in a pause never add up to more than its length.
2. I never spoil a surprise: it is never placed before its event.
3. My descriptions keep their order, and none is said twice.
4. A protected silence stays empty.
5. A description is only said in the stretch of text where it makes sense.
6. Nothing vanishes: each description is either in the booth script or listed as not fitting.
7. Nothing is dropped or shortened needlessly, and nothing is dropped for the sake of descriptions
   of lower priority.
8. A line that begins with `#` outside a mark or a direction starts a scene, or I'm told of it.
9. A stage direction never hides a line that names a speaker.

## Other rules
- A description is shortened before another is dropped, whatever their priorities. One that must be
  said whole is given no shorter version.
- A pause that's marked before a surprise is too early for it.
- Time is a count of words, at a pace that includes breaths, with no margin added. "FBI" is one
  word, and so is a run of Chinese.
- `Ben:` is speech, a line that begins `I SAY THIS:` names a speaker, and a symbol alone isn't an
  actor's word. None of these is warned of.
- A pause is rounded down to a tenth of a second, and speaking time is rounded up.
- Any punctuation but an apostrophe ends a word, so "well-known" is two. Each digit counts as a
  word, and so does each currency sign, each numeral such as ½ or Ⅳ, and each of
  `& % @ + = # ° × ÷`. A soft hyphen ends a word too, and in a quote "we'll" and "well" are the
  same word.
- In a wording, each run of letters that touches a digit counts as a word besides the digits, so
  "9pm" and "3rd" are two, "B2B" is three and "1920's" is five. In a quote or a cue, each is one.
- A pace is a whole number up to 65,535, and a pause is at most 429,496,729.5 seconds. These only
  keep the arithmetic in range.
- A speaker's name has more capitals than small letters, begins its line and ends with a colon,
  which may follow directions and marks. Any other name counts as speech, so it shows in cues, and
  it ends a stretch as a spoken word does.
- A colon directly between two digits never ends a name, so `OK, 10:30` is speech, and
  `VOICE AT 10:30:` is a name.
- Marks and directions may stand in front of a name or a `#` on its line, in any mix, even if one
  began on an earlier line. In front of a heading, they belong to the scene before.
- A line may end with LF, CR, both, or any of Unicode's line breaks. Any kind of space may follow a
  heading's `#`, and invisible characters around a heading or a name are ignored.
- A stage direction has to close in its paragraph, so that a stray bracket can't hide the rest of
  the play. It also has to close before the colon of any line in it that names a speaker. Either
  mistake is reported at the opening bracket's line. A closing bracket with no opening one is
  ordinary text.
- Control codes in a script are printed as U+FFFD, so that they can't act on the terminal.
- Two pause marks in a row stay two pauses. Each one that's used has its own entry, and the first
  has no `Out` row.
- Shorter versions are preferred in the order that they're written, whatever their lengths.
- A cue is the last six words spoken since the previous entry or heading. If those words are said
  more than once in that time, the entry says so. But if any two of those sayings overlap, the cue
  reaches back, word by word, until its words are said just once in that time, and has no count.
