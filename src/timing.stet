// Converts between words and time. Times are whole tenths of a second, and every rounding is
// against the describer, so that it can't make her talk over an actor.

// Words a minute.
pub type Pace = Int where 1 <= it <= 65_535

// A measured length, in tenths of a second.
pub type Tenths = Int where 0 <= it <= 4_294_967_295

const tenths_per_minute = 600

// Returns how many words can be said in `length`.
pub fn words_that_fit(length: Tenths, pace: Pace) -> Size {
  claim result * 600 <= length * pace < (result + 1) * 600

  length * pace / tenths_per_minute
}

// Returns the tenths of a second that it takes to say so many words.
pub fn speaking_time(word_count: Size, pace: Pace) -> Int {
  claim (result - 1) * pace < word_count * 600 <= result * pace

  (word_count * tenths_per_minute).ceil_div(pace)
}

pub fn parse_pace(text: Str) -> Pace? { Pace.of(try text.parse_digits(10)) }

// Reads seconds, such as "3", "2.5", ".5" or "2.75s". Hundredths are dropped.
pub fn parse_seconds(text: Str) -> Tenths? {
  (whole, fraction) = text.trim_suffix("s").cut('.')
  if fraction is some(digits) {
    if digits.is_empty() or not digits.bytes.all(digit => digit.is_digit()) { return none }
    return Tenths.of(try "{whole}{digits.first_bytes(1)}".parse_digits(10))
  }

  if whole.is_empty() { return none }
  Tenths.of(try "{whole}0".parse_digits(10))
}

pub fn seconds_text(tenths: Int) -> Text {
  if tenths % 10 == 0 { "{tenths / 10}s" } else { "{tenths / 10}.{tenths % 10}s" }
}
