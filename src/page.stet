// Prints the parts of a booth script. The parts that tell the describer what to say, and where,
// have cases of their own, so that claims can tie them to the plan.
import printf
import unicode
import unicode/wrapping
import ./marks { Priority }
import ./script { Pause }
import ./specs/booth_spec { in_part, in_parts }
import ./timing { seconds_text }

const page_width = 78
const label_width = 11

pub table Label | text: Str {
  after         | "After"
  continued     | ""
  then          | "Then"
  wait          | "Wait"
  keep          | "Keep"
  out           | "Out"
  full          | "From"
  shorter       | "To"
  why           | "Why"
}

// The start of an entry. Both times are in tenths of a second. If any of its descriptions has a
// fallback, `fallback_time` is the time to say them all with every fallback taken.
pub data Entry { number: Int, pause: Pause, time_to_say: Int, fallback_time: Int? }

pub data LeftOut { line: Int, priority: Priority, is_surprise: Bool, text: Text }

pub type Part =
  | summary(placed: Int, total: Int, pace: Int)
  | heading(Text)
  | entry(Entry)
  | say(Text)
  | fallback(Text)
  | hold
  | shortened(line: Int)
  | left_out(LeftOut)
  | row(Label, Text)

pub type Page {
  pub readonly text: Text = "",
  pub readonly parts: ProofOnly<List<Part>> = proof_only([]),
}
  // The page holds its parts, in order, and nothing else.
  claim @text.bytes == @parts.flat_map(part => printed(part))

pub fn Page.new() -> Page {
  claim result.parts == []

  Page {}
}

pub fn Page.add(edit self, part: Part) {
  claim @parts == old @parts + [part]
  claim in_parts(@parts) == in_parts(old @parts) + in_part(part)

  @text.add(part.text())
  @parts = proof_only(@parts + [part])
}

// To a proof this is none if the call doesn't return, which lets `printed` be mapped over a list.
fn try_text(part: Part) -> Text? { part.text() }

spec fn printed(part: Part) -> [u8] {
  if try_text(part) is some(text) { text.bytes } else { [] }
}

fn Part.text(self) -> Text {
  match self {
    :summary(placed, total, pace) => {
      descriptions = total.with_noun("description", "descriptions")
      "BOOTH SCRIPT\n{placed.with_commas()} of {descriptions} placed, at {pace} words a minute.\n"
    }
    :heading(title) => "\n" + safe_line("== {title} ==")
    :entry(entry) => "\n{entry.number}. {entry.title()} (line {entry.pause.line})\n"
    :say(text) => row("SAY", text)
    :fallback(text) => row("Or", text)
    :hold => row("HOLD", "Say nothing.")
    :shortened(line) => "\nLine {line}\n"
    :left_out(left) => {
      surprise = if left.is_surprise { ", a surprise" } else { "" }
      "\nLine {left.line}, {left.priority.name} priority{surprise}\n" + row("Text", left.text)
    }
    :row(label, text) => row(label.text, text)
  }
}

fn Entry.title(self) -> Text {
  length = seconds_text(@pause.length)
  if @pause.is_protected { return "Protected silence of {length}" }
  second_time = if @fallback_time is some(tenths) { ", or {seconds_text(tenths)}" } else { "" }
  "Pause of {length}, with {seconds_text(@time_to_say)} to say{second_time}"
}

// A script's text could hold codes that a terminal would act on.
fn safe_line(line: Str) -> Text { "{printf.replace_control_chars(line)}\n" }

// Returns an indented label, with its text wrapped in a column beside it.
fn row(label: Str, text: Str) -> Text {
  lines = wrapping.at_spaces(
    text,
    F64(page_width - label_width),
    word => F64(unicode.display_width(word)),
  )
  var rows = ""
  for at, line in lines {
    margin = if at == 0 { "    {label}" } else { "" }
    rows.add(safe_line(margin.pad_end(label_width) + line))
  }

  rows
}
