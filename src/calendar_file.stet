// Reads a calendar, which has lines such as "voimassa = 1.6.1990-31.5.1991" and "6.12.1990 = su".
import time
import unicode
import ./calendar { Calendar, Span }
import ./dates { Date, Dates }
import ./days { Days, Weekday }
import ./misprint { Misprint, Place }
import ./names { Name }
import ./ranges
import ./restriction
import ./token { Token }

// The words on each side of the "=".
data Entry { name: List<Token>, meaning: List<Token> }

data Range { first: time.Date, last: time.Date }

const needs_span = "a calendar begins with its span, as in 'voimassa = 1.6.1990-31.5.1991'"

// Gives none for a blank line or a remark.
fn parse_entry(line: Str, line_number: Int) -> Entry? {
  if unicode.trim(line).starts_with("#") { return none }
  start = (try token.split(line, line_number).first()).place
  (before, after) = line.cut('=')
  name = token.split(before, line_number)
  meaning = token.split("{before} {after else ""}", line_number).split_off(name.size)
  if name.is_empty() or meaning.is_empty() {
    fail start.misprint("this line isn't an entry, such as '6.12.1990 = su'")
  }

  Entry { name, meaning }
}

fn Entry.gives_span(self) -> Bool { unicode.name_key(token.join(@name)) == "voimassa" }

fn Entry.given_twice(self) -> Misprint {
  @name[0].place.misprint("'{token.join(@name)}' is given twice")
}

// Points at the first of the words that has the text.
fn fault(words: [Token], text: Str, problem: Str) -> Misprint {
  word = words.first_where(word => word.text.contains(text)) else words[0]
  word.place.misprint("'{text}' {problem}")
}

// `text` is a part of `words`, here and below.
fn parse_date(text: Str, words: [Token]) -> time.Date {
  calendar.parse_date(text) else fail fault(words, text, "isn't a date")
}

fn position_in(calendar: Calendar, date: time.Date, text: Str, words: [Token]) -> Date {
  calendar.position_of(date) else fail fault(words, text, "is outside the calendar's span")
}

// A date by itself is a range of one day.
fn parse_range(text: Str, words: [Token]) -> Range {
  (from, to) = text.cut('-')
  range = Range {
    first: parse_date(from.trim(), words),
    last: parse_date((to else from).trim(), words),
  }

  if range.last < range.first { fail fault(words, text, "runs backward") }
  range
}

fn parse_span(entry: Entry) -> Span {
  if not entry.gives_span() { fail entry.name[0].place.misprint(needs_span) }
  words = entry.meaning
  [text] = ranges.split(token.join(words)) else fail words[0].place.misprint(needs_span)
  range = parse_range(text, words)
  if time.days_between(range.first, range.last) >= dates.longest_span {
    fail fault(words, text, "is over {dates.longest_span.with_commas()} days")
  }

  range.first.through(range.last)
}

// Gives none for a dash.
fn parse_weekday(words: [Token], calendar: Calendar) -> Weekday? {
  if words is [word] and word.is_single_dash() { return none }
  text = token.join(words)
  if calendar.names.weekdays(text) is some(named) and named.is_one_day() {
    return Weekday.all.first_where(day => named.has(day))
  }

  fail fault(words, text, "isn't one weekday, or a dash")
}

fn add_holiday(edit calendar: Calendar, entry: Entry) {
  text = token.join(entry.name)
  date = position_in(calendar, parse_date(text, entry.name), text, entry.name)
  if calendar.holidays.has(date) { fail entry.given_twice() }
  calendar.add_holiday(date, parse_weekday(entry.meaning, calendar))
}

// Tells a date, even one that's badly copied, from a word.
fn has_date(word: Token) -> Bool {
  word.text.split('.').list()[1..].any(part => part.get(0) is some(byte) and byte.is_digit())
}

fn Entry.gives_name(self) -> Bool {
  not @name.any(has_date) and @name.any(word => word.text.chars.any(unicode.is_letter))
}

fn parse_weekdays(words: [Token], calendar: Calendar) -> Days {
  text = token.join(words)
  calendar.names.weekdays(text) else fail fault(words, text, "isn't a list of weekdays")
}

fn parse_dates(words: [Token], calendar: Calendar) -> Dates {
  var listed = dates.no_dates
  for part in ranges.split(token.join(words)) {
    text = part.trim()
    range = parse_range(text, words)
    first = position_in(calendar, range.first, text, words)
    for date in first..=position_in(calendar, range.last, text, words) { listed.add(date) }
  }

  listed
}

fn parse_name(take spelling: Text, words: [Token], calendar: Calendar) -> Name {
  match words.find_where(has_date) {
    none => Name { spelling, days: parse_weekdays(words, calendar), listed: none }
    some(at) => Name {
      spelling,
      days: if at == 0 { days.daily } else { parse_weekdays(words[..at], calendar) },
      listed: parse_dates(words[at..], calendar),
    }
  }
}

// A list that has a name in it may be defined too, if that changes nothing.
fn already_means_days(name: Name, calendar: Calendar) -> Bool {
  if days.parse_words(name.spelling) is not none or days.is_name(name.spelling) { return true }
  meaning = restriction.parse(name.spelling, calendar) else return false
  not (meaning.extent is :unsaid and meaning.weekdays?.days == name.days and name.listed is none)
}

fn add_name(edit calendar: Calendar, entry: Entry) {
  spelling = token.join(entry.name)
  if calendar.names.find(spelling) is not none { fail entry.given_twice() }
  name = parse_name(spelling, entry.meaning, calendar)
  if already_means_days(name, calendar) {
    fail fault(entry.name, name.spelling, "already means days")
  }

  calendar.names.add(name)
}

pub fn read(text: Str) -> Calendar {
  var found: Calendar? = none
  for index, line in text.lines() {
    entry = parse_entry(line, index + 1) else continue
    if edit found is some(calendar) {
      if entry.gives_span() { fail entry.given_twice() }
      if entry.gives_name() {
        add_name(edit calendar, entry)
      } else {
        add_holiday(edit calendar, entry)
      }
    } else {
      found = Calendar.new(parse_span(entry))
    }
  }

  found else fail Place { line: 1, column: 1 }.misprint(needs_span)
}
