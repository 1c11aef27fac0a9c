import random

test "punctuation ends a word, and an apostrophe doesn't" {
  expect keys("A well-known face—no...yes/no") == ["a", "well", "known", "face", "no", "yes", "no"]
  expect keys("Don't, don’t! 'Tis") == ["dont", "dont", "tis"]
  expect keys(each(" — ... ", "½")).is_empty()
}

test "an accent is part of its word, however it was typed" {
  expect keys("RE\u{301}SUME\u{301}") == keys("résumé")
  expect keys("résumé").size == 1
  expect keys("किताब").size == 1
}

test "words keep their punctuation" {
  expect split("“Oh,\n  well-known” — yes?").map(word => word.text)
    == ["“Oh, ", "well-", "known” — ", "yes? "]
}

test "joining the words gives back the text" (rest: Text) {
  text = "so {rest}"
  expect split(text).map(word => word.text).join("") == on_one_line(text) + " "
}

test "each digit counts as a word" {
  expect spoken_count("She waves.") == 2
  expect spoken_count("Norway, 1879.") == 5
  expect spoken_count("…") == 0
  expect spoken_count("Dial 02079460018") == 12
  expect spoken_count("١٨٧٩") == 4
}

test "each run of letters that touches a digit counts as a word" {
  expect spoken_count(each("9pm", "5km", "A4", "3rd", "9 pm")) == 2
  expect spoken_count(each("B2B", "9p.m.", "3.5km")) == 3
  expect spoken_count(each("1920s", "1920's", "1920’s")) == 5
}

test "digits and letters take as long to say together as they do apart" {
  digits = ["0", "7", "٣"]
  letters = ["s", "km", "B", "o'clock", "’s", "e\u{301}e", "किमी", "个人"]
  var rng = random.new(1)
  for _ in 0..2000 {
    var parts = List<Text>(), is_after_letters = false
    for _ in 0..rng.between(1, 6) {
      is_after_letters = not is_after_letters and rng.below(2) == 0
      parts.push(
        if is_after_letters { letters[rng.below(letters.size)] } else { digits[rng.below(3)] }
      )
    }

    text = parts.join("")
    expect (text, spoken_count(text), spoken_count(parts.join(" ")))
      == (text, parts.size, parts.size)

    // Quotes and cues still take it as one word.
    expect split(text).size == 1
  }
}

test "an accent or an apostrophe on a digit isn't a word" {
  expect spoken_count(each("5\u{301}", "5\u{fe0f}\u{20e3}", "5'")) == 1
}

test "letters alone are one word, however long they take to say" {
  expect spoken_count(each("FBI", "她慢慢走到窗前")) == 1
  expect spoken_count("F.B.I.") == 3
}

test "a symbol that's read aloud counts as a word" {
  expect spoken_count("Ann & Ben") == 3
  expect spoken_count("A £5 note.") == 4
}

test "each such symbol counts, alone, repeated or against a word" {
  symbol = each("&", "%", "@", "+", "=", "$", "£", "€", "¥")
  expect spoken_count(symbol) == 1
  expect spoken_count("this {symbol} that") == 3
  expect spoken_count("this{symbol}{symbol}that") == 4
}

test "fractions, numerals and the signs of measurement take time to say" {
  expect spoken_count("A ½ pint") == 3
  expect spoken_count("Henry Ⅳ") == 2
  expect spoken_count("90° in room #2") == 7
  expect spoken_count("3 × 4 ÷ 2²") == 6
}

test "other punctuation takes no time" {
  mark = each(".", ",", ";", ":", "!", "?", "-", "—", "…", "\"", "'", "“", "(", "]")
  expect spoken_count("{mark}this {mark} that{mark}") == 2
}

test "every emoji counts the same with a variation selector, wherever it stands" {
  selector = each("\u{fe0f}", "\u{fe0e}", "\u{fe00}", "\u{e0100}")
  pattern = each("_", "_ so _", "so_", "_so", "so_so", "so'_'s", "5_pm", "__", "_\u{200d}_")
  ranges = unicode.property_ranges("Emoji") else panic("Unicode has this property")
  for range in ranges.chunks(2) {
    for code in range[0]..=range[1] {
      emoji = Char.of(u32(code)) else panic("it's a character")
      (bare, text) = (pattern.replace("_", "{emoji}"), pattern.replace("_", "{emoji}{selector}"))
      expect (text, keys(text), spoken_count(text)) == (text, keys(bare), spoken_count(bare))
    }
  }
}
