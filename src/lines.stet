// Cleans up a script's line ends and page breaks, so that its lines are those that an editor shows.
import unicode

const other_line_ends = ["\r\n", "\r", "\u{b}", "\u{85}", "\u{2028}", "\u{2029}"]
const form_feed: Ascii = '\u{c}'

// Ends every line with LF, and drops byte-order marks, which joined files have in the middle too.
pub fn plain_text(text: Str) -> Text {
  var plain = text.replace("\u{feff}", "")
  for line_end in other_line_ends { plain = plain.replace(line_end, "\n") }
  if not plain.has(form_feed) { return plain }
  plain.split('\n').map(line => cut_at_page_breaks(line)).join("\n")
}

// Ends the line at each form feed between two pieces of text. Any other is left as a space, so that
// it makes no blank line.
fn cut_at_page_breaks(line: Str) -> Text {
  var cut = "", has_text = false
  for at, part in line.split(form_feed).list() {
    is_text = not is_blank(part)
    if at > 0 {
      cut.push(if has_text and is_text { '\n' } else { form_feed })
    }

    cut.add(part)
    if is_text { has_text = true }
  }

  cut
}

pub fn looks_blank(c: Char) -> Bool { c.is_space() or unicode.is_default_ignorable(c) }

pub fn trim(text: Str) -> Str { unicode.trim_where(text, c => looks_blank(c)) }

pub fn is_blank(text: Str) -> Bool { trim(text).is_empty() }
