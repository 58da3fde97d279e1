// Times are counted in minutes from the midnight that begins the service day, so ten past the next
// midnight is 24:10.

pub const day = 24 * 60

// A bus that's printed as leaving before this may belong to the evening before.
pub const night_ends_at = 4 * 60

// A time as it's printed. A page may count on past midnight itself, as in 25.30.
pub type Printed = Int where 0 <= it < 2 * day

// Tells a time, even an impossible one such as 7.75, from the other words on a page.
pub fn looks_like_time(text: Str) -> Bool {
  (4 <= text.size <= 5)
    and text[text.size - 3] is '.' | ':'
    and text.bytes.count(byte => byte.is_digit()) == text.size - 1
}

// Reads 5.30, 05.30 or 5:30.
pub fn parse(text: Str) -> Printed? {
  if not looks_like_time(text) { return none }
  hours = try text[..text.size - 3].to_int()
  minutes = try text[text.size - 2..].to_int()
  if minutes >= 60 { return none }
  Printed.of(hours * 60 + minutes)
}

pub fn format(time: Int) -> Text { "{(time / 60).zero_pad(2)}:{(time % 60).zero_pad(2)}" }

// Places a printed time after the one above it in its column. A time that reads as earlier is
// either past midnight or a misprint, and the nearer reading decides: 23.50 to 0.05 is 15 minutes
// forward, but 8.15 to 8.05 is 10 minutes backward, which gives none.
pub fn following(previous: Int, printed: Printed) -> Int? {
  require previous >= 0
  claim if result is some(time) { time >= previous and time % day == printed % day }
  claim if printed >= previous { result == Int(printed) }
  claim if printed < previous and result is some(time) { time - previous < 12 * 60 }
  claim if result is none {
    every wait in 0..12 * 60 { (previous + wait) % day != printed % day }
  }

  if printed >= previous { return printed }
  wait = (printed - previous).floor_mod(day)
  if wait < day / 2 { previous + wait } else { none }
}

test "times are read with a dot or a colon" {
  expect parse(each("5.30", "05.30", "5:30")) == 330
  expect parse("47.59") == 2879
}

expect parse(each("", "5.3", "5.60", "48.00", "530", "+5.30", "5.3O", "105.30", "ä.30")) is none

test "a time reads back as it's written" (time: Printed) { expect parse(format(time)) == time }

test "an earlier time is past midnight only if that's the nearer reading" {
  expect following(23 * 60 + 50, 5) == day + 5
  expect following(8 * 60 + 15, 8 * 60 + 5) is none
  expect following(day + 5, 23 * 60 + 58) is none
  expect following(20 * 60, 8 * 60 - 1) == day + 8 * 60 - 1
  expect following(20 * 60, 8 * 60) is none
  expect following(6 * 60, 19 * 60) == 19 * 60
}
