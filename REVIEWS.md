# Reviews

## 2027-01-07, at ee07068

I read all of the code, and ran the built program on:
- the 24 given cases, which all give their answers;
- 12,000 random scripts with needs, stray brackets, control codes and odd Unicode, each with and
  without `--fallbacks`. None crashed, the option changed only `Or` rows and second times, and no
  `Or` came before its `Keep`;
- bad options, UTF-16, an empty script, a full disk, and a booth script piped back in;
- large scripts. A million descriptions took 5 s. With 500 descriptions, eight needs open and
  stretches as wide as their scenes, ten scenes took up to 3 s, and one scene up to 18 s and 550 MB.

### Bugs, worst first

Both were run with `--pace 160`, and both exit with 0 and no warning.

**1. A wording's need in single quotation marks is ignored, and printed as words to say.**

```text
ANN: Hi. {describe: He draws a letter.}
BEN: So. {describe: Nora takes the letter to the fire. | needs ‘a letter’: She burns it.} {pause 3}
ANN: No.
```

- Right answer: a mistake at line 2, with exit 1, as `{describe needs 'a letter': …}` already gets.
  Or else it's a need, which is unmet, so that there's no `Or` row, as with double quotes. README.md
  and the tickets say that a wording which begins with `needs` and "a quotation mark" has a need or
  is refused, and neither README.md nor NOTES.md says that it must be a double one. Single ones are
  usual in Britain.
- What it did: "He draws a letter" doesn't fit, yet `--fallbacks` prints
  `Or     needs ‘a letter’: She burns it.`, and times all six words. With `{pause 2.5}`, that wording
  is the `SAY`. So she's told to say "it" with no letter (rule 10).
- The same goes for `'a letter'`, `„a letter“` and `«a letter»`. And
  `needs "hat": needs 'gun': He fires.` escapes the last ticket's refusal, and prints
  `SAY    needs 'gun': He fires.`

**2. A form feed doesn't end a line, so a heading or a name after a page break is missed.**

```sh
printf '# One\nANN: Bye. {describe before end: She leaves the garden.}\f# Two\nBEN: Hello there. {pause 3} Anyone?\n'
```

- Right answer: two scenes, with the description under DIDN'T FIT, which is what `\v` gives in place
  of `\f`. NOTES.md says that a line may end with "any of Unicode's line breaks", and the form feed
  is one. Rule 8 then says that `# Two` starts a scene, or she's told of it.
- What it did: there's no scene Two. `SAY    She leaves the garden.` is put in Ben's pause, outside
  its stretch, after the cue `ANN: Bye. Two`. Likewise `ANN: Bye.\fBEN: Hello.` is all cued as Ann's.
  A form feed that follows an ordinary line end does no harm.

### For the owner to decide

These follow README.md or NOTES.md, or could be meant, but each could hurt in the booth, and none
gives a warning.

- **A `Keep` row doesn't protect what an `Or` needs.** Take `He draws a letter.`, and later
  `Nora burns the letter. | needs "a letter": Burns it.` The second gets `Or     Burns it.`, and the
  first gets no `Keep`. If she cuts the first on the spot, nothing warns her off that `Or`.
- **A need can be met by the wrong words,** since symbols and apostrophes are ignored. `needs "£5"`
  took a nearer "She finds 5 keys" as its source. `needs "well"` took "We'll be back", so "He falls
  into it" was said although "A well" was dropped.
- **An option in the wrong place is said aloud.** `{pause 3} {describe high: surprise: A gun.}` gives
  `SAY    surprise: A gun.`, before the event. `| needs a letter: She burns it.` is said whole too.
- **A mark can hide scenes.** If a `{comment:` lacks its `}`, and the next mark lacks its `{`, all
  that's between them vanishes, even blank lines, names and headings. That takes two slips.
- **A cue can begin or end inside a number.** "He left me £1,000 a year for my trouble" is cued as
  `… 000 a year for my trouble.`, and "I got only £2,500 myself" gives `Out    BEN: I got only £2, …`.
- **Some names are speech, and some speech is a name.** `Ben:` and `BEN.` go to the last speaker, and
  `Ben:` ends a stretch, which cost a description its pause. A wrapped line that begins
  `STOP THIEF, and then: nothing.` invents a speaker.
- **Some wordings are timed short,** so she may overrun. "FBI" and a whole sentence of Chinese are
  each one word.

## 2027-01-07, a second review, at 1f9e9af

The code is as it was for the review above, so its two bugs still stand. I looked elsewhere, and ran
the built program on:
- 1,500 random scripts, each also rewrapped, with its accents typed as two characters, with comments
  between its words, and twice over. None of those changed what's said, or its cue;
- marks inside words, emoji, other alphabets and apostrophes, and 21 spellings of a pause's length;
- open, nested and wrapped directions around names and headings, and two scripts joined;
- links, pipes, odd file names, repeated options, and closed input and output;
- long pauses. With 500 descriptions and eight needs open, ten equal scenes took up to 14 s, and one
  scene up to 51 s.

### Bugs, worst first

All were run with `--pace 160`, and exit with 0 and no warning. Each takes uncommon text.

**1. A comment inside a word splits it, so a quote misses it and the stretch runs on.**

```text
ANN: Look. {describe before "Ben's hat": She hides it behind her back.}
CAL: That is Ben{comment: or Bill?}'s hat. Give it here. {pause 3}
ANN: It is not Ben's hat.
```

- Right answer: the description is under DIDN'T FIT, as it is without the comment. README.md says
  that marks go "anywhere in the dialogue", and that a comment is ignored. So the stretch ends at
  Cal's "Ben's hat", before the pause.
- What it did: it took Ann's later words as the end, and printed `SAY    She hides it behind her back.`
  outside its stretch (rule 5), after the cue `CAL: … Ben 's hat. Give it here.`
- Punctuation just after a mark or a direction is lost from the cue too:
  `ANN: You killed him{describe: She steps back.}? {pause 3}` is cued as `ANN: You killed him`.

**2. Some emoji count as spoken words, so a description that fits is dropped.**

```text
ANN: Who can that be? {describe high: She lifts the receiver.} ☎️ {pause 3}
ANN: Hello?
```

The telephone is U+260E U+FE0F, which is the usual form of that emoji.

- Right answer: `SAY    She lifts the receiver.`, as with 📞 or a bare U+260E. README.md and NOTES.md
  say that a symbol alone isn't an actor's word, and README.md that stretches ignore it.
- What it did: DIDN'T FIT, with "No pause is marked in its stretch." ❤️ does the same.
- Such an emoji is timed too, though it isn't among NOTES.md's symbols. So
  `{describe: ⚠️ Strobe lights.} {pause 0.8}` is left out as "3 words", and fits with a bare U+26A0.

**3. A quote doesn't ignore the case of a Turkish İ.**

```text
ANN: Hi. {describe before "içeri gel": She hides it.}
BEN: İçeri gel. {pause 3}
ANN: Sen içeri gel.
```

- Right answer: DIDN'T FIT. README.md says that quotes ignore case, so the stretch ends at Ben's words.
- What it did: it took Ann's later words as the end, and said the description in Ben's pause, outside
  its stretch. With no other match, the script is refused: `after "ışık yok"` doesn't find "Işık yok".

### For the owner to decide

These follow README.md or NOTES.md, or could be meant. The first matters more than the bugs above.

- **The description after a surprise can give it away.** Only the one that's marked `surprise` is
  held back, so if it's left out, those after it may move ahead of the event. Here "Ann lies dead"
  is said in the 4 s before the shot. It can also drop a surprise that fits, to make room for two
  that follow it. Marking each of them `surprise` avoids it, but README.md doesn't say to.

  ```text
  ANN: Put it down. {pause 4} [He fires.]
  {describe surprise: Ben shoots Ann.} {describe: Ann lies dead.} {pause 1}
  ```
- **An open bracket can still hide a scene,** if a mark or a direction stands in front of the `#`.
  `(She goes.`, `[Blackout.] # Two` and `A kitchen :) {pause 3}`, on three lines, are one direction,
  and scene One's description is said in the kitchen. With a plain `# Two`, it's refused.
- **Joined files can lose a scene.** If the first has no final line end, `cat` puts `# Two` at the
  end of its last line, where it's speech, even after a byte-order mark.
- **Two speakers with a direction each aren't a name.** `ANN (off) and BEN (off): Surprise!` is cued
  as the last speaker saying "ANN and BEN Surprise!", and the names end a stretch.
- **A quote silently skips words that are typed a little differently,** and ends at a later saying.
  `before "don't"` passes over `don‘t`, whose apostrophe curls the wrong way, and
  `before "tomorrow"` over a `to-` and `morrow` that are split across lines.
- **A long passage without words can take gigabytes.** 400 of 500 descriptions in one 30-minute
  pause, with eight needs open, took 49 s and 3.9 GB on four cores. README.md warns of the time but
  not the memory, and its cure, narrower stretches, can't help with one pause.
- **Right-to-left marks are printed as �.** A Hebrew wording that has U+200F before its full stop
  shows that in its `SAY` row, since the mark counts as a control code.
