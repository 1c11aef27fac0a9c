# Reviews

## 2027-01-07, at ee07068

I read all of the code, and ran the built program on:
- the 24 given cases, which all give their answers;
- 12,000 random scripts with needs, stray brackets, control codes and odd Unicode, each with and
  without `--fallbacks`. None crashed, the option changed only `Or` rows and second times, and no
  `Or` came before its `Keep`;
- bad options, UTF-16, an empty script, a full disk, and a booth script piped back in;
- large scripts. A million descriptions took 5 s. With 500 descriptions, eight needs open and
  stretches as wide as their scenes, ten scenes took up to 3 s, and one scene up to 18 s and 550 MB.

### Bugs, worst first

Both were run with `--pace 160`, and both exit with 0 and no warning.

**1. A wording's need in single quotation marks is ignored, and printed as words to say.**

```text
ANN: Hi. {describe: He draws a letter.}
BEN: So. {describe: Nora takes the letter to the fire. | needs ‘a letter’: She burns it.} {pause 3}
ANN: No.
```

- Right answer: a mistake at line 2, with exit 1, as `{describe needs 'a letter': …}` already gets.
  Or else it's a need, which is unmet, so that there's no `Or` row, as with double quotes. README.md
  and the tickets say that a wording which begins with `needs` and "a quotation mark" has a need or
  is refused, and neither README.md nor NOTES.md says that it must be a double one. Single ones are
  usual in Britain.
- What it did: "He draws a letter" doesn't fit, yet `--fallbacks` prints
  `Or     needs ‘a letter’: She burns it.`, and times all six words. With `{pause 2.5}`, that wording
  is the `SAY`. So she's told to say "it" with no letter (rule 10).
- The same goes for `'a letter'`, `„a letter“` and `«a letter»`. And
  `needs "hat": needs 'gun': He fires.` escapes the last ticket's refusal, and prints
  `SAY    needs 'gun': He fires.`

**2. A form feed doesn't end a line, so a heading or a name after a page break is missed.**

```sh
printf '# One\nANN: Bye. {describe before end: She leaves the garden.}\f# Two\nBEN: Hello there. {pause 3} Anyone?\n'
```

- Right answer: two scenes, with the description under DIDN'T FIT, which is what `\v` gives in place
  of `\f`. NOTES.md says that a line may end with "any of Unicode's line breaks", and the form feed
  is one. Rule 8 then says that `# Two` starts a scene, or she's told of it.
- What it did: there's no scene Two. `SAY    She leaves the garden.` is put in Ben's pause, outside
  its stretch, after the cue `ANN: Bye. Two`. Likewise `ANN: Bye.\fBEN: Hello.` is all cued as Ann's.
  A form feed that follows an ordinary line end does no harm.

### For the owner to decide

These follow README.md or NOTES.md, or could be meant, but each could hurt in the booth, and none
gives a warning.

- **A `Keep` row doesn't protect what an `Or` needs.** Take `He draws a letter.`, and later
  `Nora burns the letter. | needs "a letter": Burns it.` The second gets `Or     Burns it.`, and the
  first gets no `Keep`. If she cuts the first on the spot, nothing warns her off that `Or`.
- **A need can be met by the wrong words,** since symbols and apostrophes are ignored. `needs "£5"`
  took a nearer "She finds 5 keys" as its source. `needs "well"` took "We'll be back", so "He falls
  into it" was said although "A well" was dropped.
- **An option in the wrong place is said aloud.** `{pause 3} {describe high: surprise: A gun.}` gives
  `SAY    surprise: A gun.`, before the event. `| needs a letter: She burns it.` is said whole too.
- **A mark can hide scenes.** If a `{comment:` lacks its `}`, and the next mark lacks its `{`, all
  that's between them vanishes, even blank lines, names and headings. That takes two slips.
- **A cue can begin or end inside a number.** "He left me £1,000 a year for my trouble" is cued as
  `… 000 a year for my trouble.`, and "I got only £2,500 myself" gives `Out    BEN: I got only £2, …`.
- **Some names are speech, and some speech is a name.** `Ben:` and `BEN.` go to the last speaker, and
  `Ben:` ends a stretch, which cost a description its pause. A wrapped line that begins
  `STOP THIEF, and then: nothing.` invents a speaker.
- **Some wordings are timed short,** so she may overrun. "FBI" and a whole sentence of Chinese are
  each one word.
