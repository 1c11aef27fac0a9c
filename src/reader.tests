import tasks

// Returns the lengths of the pauses in the first description's stretch, in seconds.
fn pauses_in_stretch(text: Str) -> List<Int> {
  play = read(text, pace: 160)
  note = play.descriptions[0]
  play.pauses
    .filter(pause => note.stretch_start <= pause.place < note.stretch_end)
    .map(pause => pause.length / 10)
}

// Lists each of the script's mistakes, after its line.
pub fn mistakes(text: Str) -> List<Text> {
  _ = read(text, pace: 160) catch :mistakes(found) {
    return found.map(mistake => "{mistake.line}: {mistake.message}")
  }

  []
}

fn scene_with(options: Str) -> Text {
  `
    # One
    A: Far away. {pause 1}
    # Two
    {pause 2}
    A: Come home. {pause 3} Now.
    B: Come {pause 4} home? {pause 5} Never! {pause 6} [He turns.]
    {describe OPTIONS: He turns.} {pause 7}
    A: Then {pause 8} don't—go. {pause 9} Then go. {pause 10}
    # Three
    {pause 11}
    A: Later.
    `.replace("OPTIONS", options)
}

test "a stretch is the break between two words, unless it's widened" {
  expect pauses_in_stretch(scene_with("")) == [6, 7]
}

test "a quote matches its nearest occurrence, whatever its case and punctuation" {
  expect pauses_in_stretch(scene_with(`after "come HOME"`)) == [5, 6, 7]
  expect pauses_in_stretch(scene_with(`before "go"`)) == [6, 7, 8]
  expect pauses_in_stretch(scene_with(`before "Don’t go!"`)) == [6, 7, 8]
  expect pauses_in_stretch(scene_with(`before "then go"`)) == [6, 7, 8, 9]
}

test "a quote may run from one speech into the next" {
  expect pauses_in_stretch(scene_with(`after "now come"`)) == [4, 5, 6, 7]
}

test "a stretch stops at the edges of its scene" {
  expect pauses_in_stretch(scene_with("after start before end")) == [2, 3, 4, 5, 6, 7, 8, 9, 10]
  expect pauses_in_stretch("\{pause 1}\n# A\n\{describe: Hi.}\n# B\n\{pause 2}").is_empty()
  expect pauses_in_stretch("\{describe: Hi.}\{pause 1}\n# B\n\{pause 2}") == [1]
}

test "a mark in front of a heading doesn't join two scenes" {
  expect pauses_in_stretch("\{describe before end: Hi.}\n\{pause 1} # Two\n\{pause 2}") == [1]
}

test "a quote has to be whole spoken words, on its own side and in its own scene" {
  quote = each("far away", "he turns", "hom", "B", "then go")
  expect mistakes(scene_with("after \"{quote}\" before \"later\"")) == [
    "7: nobody says \"{quote}\" earlier in this scene",
    `7: nobody says "later" later in this scene`,
  ]
}

test "a surprise's event lies between the pauses around its mark" {
  play = read(`{pace 100} {pause 1} {describe surprise: Bang.} {silence 2}`)
  expect play.pauses[0].place < play.descriptions[0].event <= play.pauses[1].place
  expect play.descriptions[0].is_surprise
  expect play.pauses.map(pause => pause.is_protected) == [false, true]
}

test "the pace is given once, by the script or by the caller" {
  expect read(`{pace 150}`).pace == 150
  expect read(`{pace 150}`, pace: 180).pace == 180
  expect read("A: Hello.") fails :no_pace
  expect mistakes("\{pace 150}\n\{pace 160}\n}")
    == ["2: the pace is given twice", `3: this } has no { before it`]
}

test "a damaged script is read or refused" (position: u16, removed: u8, inserted: Text) {
  text = scene_with(`high surprise after "come home" before "go"`)
  at = Int(position) % text.size
  damaged = text.first_bytes(at) + inserted + text.last_bytes(max(text.size - at - removed, 0))
  _ = tasks.isolated(limits: tasks.Limits { cpu: :total(1s) }, () => mistakes(damaged).size)
}
