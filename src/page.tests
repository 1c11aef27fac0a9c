type Letters = Int where 1 <= it <= 90

test "a wording of any length is printed whole and in order" (lengths: List<Letters>) {
  wording = "first" + lengths.map(length => " " + "w".repeat(length)).join("")
  rows = Part.say(wording).text()
  expect rows.words().list().join(" ") == "SAY {wording}"

  // Only a word that's wider than the column can run past the page's edge.
  expect rows.lines().all(line => line.size <= 78 or line[11..].words().count() == 1)
}

test "no part passes a control code on" {
  text = "a\u{1b}[2J\u{202e}b"
  part = each(
    Part.heading(text),
    Part.say(text),
    Part.fallback(text),
    Part.row(:after, text),
    Part.left_out(LeftOut { line: 1, priority: :low, is_surprise: false, text }),
  )
  expect part.text().contains("a\u{fffd}[2J\u{fffd}b")
}
