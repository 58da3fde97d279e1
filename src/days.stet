// Days of the week, and the letters and words that timetables use for them.
import unicode
import ./ranges

// `letters` may head a column. `words` are for headings and legends.
pub table Weekday | label: Str | letters: Str | words: Str {
  monday          | "Mon"      | "m ma mon"   | "maanantai maanantaisin monday mondays"
  tuesday         | "Tue"      | "ti tue"     | "tiistai tiistaisin tuesday tuesdays"
  wednesday       | "Wed"      | "k ke wed"   | "keskiviikko keskiviikkoisin wednesday wednesdays"
  thursday        | "Thu"      | "to thu"     | "torstai torstaisin thursday thursdays"
  friday          | "Fri"      | "p pe fri"   | "perjantai perjantaisin friday fridays"
  saturday        | "Sat"      | "l la sat"   | "lauantai lauantaisin saturday saturdays"
  sunday          | "Sun"      | "s su sun"   | "sunnuntai sunnuntaisin sunday sundays"
}

// A set of weekdays, indexed from Monday.
pub data Days { runs: [Bool; 7] }

pub const daily = Days { runs: [true; 7] }
pub const no_days = Days { runs: [false; 7] }

pub fn only(day: Weekday) -> Days {
  claim every at in 0..7 { result.runs[at] == (at == Int(day)) }

  var one = no_days
  one.runs[Int(day)] = true
  one
}

pub fn Days.has(self, day: Weekday) -> Bool { @runs[Int(day)] }

pub fn Days.is_empty(self) -> Bool {
  claim result == every day in 0..7 { not @runs[day] }

  self == no_days
}

pub fn Days.is_one_day(self) -> Bool { @runs.count(runs => runs) == 1 }

pub fn Days.restricted_to(self, other: Days) -> Days {
  claim every day in 0..7 { result.runs[day] == (@runs[day] and other.runs[day]) }

  var both = no_days
  for at in 0..7 { both.runs[at] = @runs[at] and other.runs[at] }
  both
}

pub fn Days.joined_with(self, other: Days) -> Days {
  claim every day in 0..7 { result.runs[day] == (@runs[day] or other.runs[day]) }

  var either = no_days
  for at in 0..7 { either.runs[at] = @runs[at] or other.runs[at] }
  either
}

// Moves each day on by one, so that Mon-Fri becomes Tue-Sat.
pub fn Days.day_after(self) -> Days {
  claim result.has(:monday) == @has(:sunday)
  claim every day in 1..7 { result.runs[day] == @runs[day - 1] }

  var moved = no_days
  for at in 0..7 { moved.runs[(at + 1) % 7] = @runs[at] }
  moved
}

// Writes three or more days in a row as a range, as in "Mon-Thu,Sat,Sun".
pub fn Days.label(self) -> Text {
  var parts = List<Text>(), first = 0
  for end in 0..=7 {
    if end < 7 and @runs[end] { continue }
    if end - first >= 3 {
      parts.push("{Weekday.all[first].label}-{Weekday.all[end - 1].label}")
    } else {
      for at in first..end { parts.push(Weekday.all[at].label) }
    }

    first = end + 1
  }

  parts.join(",")
}

fn by_letters(name: Str) -> Weekday? {
  Weekday.all.first_where(day => day.letters.words().has(name))
}

// Finds a day by any of its names, such as "L", "la", "lauantai" or "Saturday".
pub fn weekday(name: Str) -> Weekday? {
  lower = unicode.lower(name)
  by_letters(lower) else Weekday.all.first_where(day => day.words.words().has(lower))
}

// `name` is in small letters.
fn in_english(name: Str) -> Weekday? {
  day = try weekday(name)
  if name.trim_suffix("s") == day.name or name == day.label.lower_ascii() { day } else { none }
}

// The Finnish endings for "from" and "to", as in "maanantaista perjantaihin".
table Ending | printed: Str | plain: Str | means_from: Bool {
  taista     | "taista"     | "tai"      | true
  viikosta   | "viikosta"   | "viikko"   | true
  taihin     | "taihin"     | "tai"      | false
  viikkoon   | "viikkoon"   | "viikko"   | false
}

// In a list, a day that has an ending for "from" makes a range with the word after it, so the space
// between them becomes a dash. With no such word, it keeps its ending.
fn without_endings(take lower: Text, is_list: Bool) -> Text {
  for ending in Ending.all {
    if not lower.contains(ending.printed) { continue }
    lower = if is_list and ending.means_from {
      lower.replace("{ending.printed} ", "{ending.plain}-")
    } else {
      lower.replace(ending.printed, ending.plain)
    }
  }

  lower
}

// Tells a day's name or letters, also with an ending, as in "Maanantaista".
pub fn is_name(word: Str) -> Bool {
  weekday(without_endings(unicode.lower(word), is_list: false)) is not none
}

// "Arkisin" includes Saturday in older timetables, but not in newer ones, so only a calendar can
// say which days it means. Even with no calendar it's plainly about days, and mustn't pass for part
// of a route or a stop's name. `lower` is in small letters.
pub fn needs_calendar(lower: Str) -> Bool { lower == "arkisin" }

// Reads a list of days and ranges. A range may wrap around the weekend, as P-M does.
fn parse_list(text: Str, find_day: fn(Str) -> Weekday?) -> Days? {
  var days = no_days
  for part in ranges.split(text) {
    (from, to) = part.cut('-')
    first = Int(try find_day(from.trim()))
    last = Int(try find_day((to else from).trim()))
    for step in 0..=(last - first).floor_mod(7) { days.runs[(first + step) % 7] = true }
  }

  days
}

// Reads the short form that heads a column, such as "M-P" or "ti,to".
pub fn parse_letters(text: Str) -> Days? { parse_list(unicode.lower(text), by_letters) }

// Reads letters or words, such as "Lauantaisin ja sunnuntaisin" or "Maanantaista perjantaihin".
pub fn parse_words(text: Str) -> Days? {
  lower = unicode.lower(text)
  if lower is "päivittäin" | "joka päivä" | "daily" { return daily }
  list = without_endings(lower, is_list: true).replace(" ja ", ",").replace(" and ", ",")

  // "to" is also Thursday, as in "ti to la", so it only makes a range among English names.
  parse_list(list, weekday) else parse_list(list.replace(" to ", "-"), in_english)
}

// Writes a heading's days as a column's are written: "L ja S" as "L,S", and "Mon to Fri" as
// "Mon-Fri".
pub fn without_spaces(text: Str) -> Text {
  words = text.words().map(word => if unicode.lower(word) is "ja" | "and" { "," } else { word })
  list = words.join("")
  if parse_words(list) is not none { return list }
  words.map(word => if unicode.lower(word) == "to" { "-" } else { word }).join("")
}

pub fn without_punctuation(text: Str) -> Text {
  chars = text.char_list()
  first = chars.find_where(unicode.is_letter) else return ""
  last = chars.find_last_where(unicode.is_letter) else panic("it has a letter")
  chars[first..=last].map(c => "{c}").join("")
}

// Tells if the text is days, or has a word that is. One day's letters, as in "Laituri L", are too
// common to count as such a word.
pub fn are_named_in(text: Str) -> Bool {
  parse_words(without_punctuation(text)) is not none or text.words().any(printed => {
    word = unicode.lower(without_punctuation(printed))
    needs_calendar(word) or (parse_words(word) is not none and by_letters(word) is none)
  })
}
