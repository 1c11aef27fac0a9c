test "a pause holds only whole words" {
  expect words_that_fit(30, 160) == 8
  expect words_that_fit(29, 160) == 7
  expect words_that_fit(3, 160) == 0
}

test "speaking time is rounded up" {
  expect speaking_time(8, 160) == 30
  expect speaking_time(1, 160) == 4
}

test "words fit just when their speaking time does" (length: Tenths, pace: Pace) {
  room = words_that_fit(length, pace)
  expect speaking_time(room, pace) <= length < speaking_time(room + 1, pace)
}

test "seconds are read to the tenth below" {
  expect parse_seconds("3") == 30
  expect parse_seconds("2.5") == 25
  expect parse_seconds(".5") == 5
  expect parse_seconds("2.79s") == 27
}

test "what isn't a length is refused" {
  text = each("", "s", ".", "3.", "-1", "+1", "1,5", "1.2.3", "2m", "1e3", "99999999999999999999")
  expect parse_seconds(text) is none
}

test "a length reads back as it's printed" (length: Tenths) {
  expect parse_seconds(seconds_text(length)) == length
}

test "a pace is a whole number above zero" {
  expect parse_pace("160") == 160
  expect parse_pace(each("0", "-160", "160.5", "fast", "")) is none
}

test "a length is never rounded up" (whole: u16, thousandths: u16) {
  fraction = Int(thousandths) % 1000
  expect parse_seconds("{whole}.{fraction.zero_pad(3)}") == Int(whole) * 10 + fraction / 100
}
