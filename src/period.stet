// Periods, such as "koulupäivinä", "1.10.-30.4." and "ei kesällä".
import time
import unicode
import ./calendar { Calendar, dates_where, parse_date }
import ./dates { Dates }
import ./days { Days }
import ./ranges

// What makes two periods the same, however they're spelled.
pub data Id { name: Text, is_negated: Bool }

Id is Ordered

// `label` is how the period is written in the output.
pub data Period { id: Id, label: Text, dates: Dates }

// A month and a day in it.
type DayOfYear = (Int, Int)

const leap_year = 2000

// Reads a day such as "1.10.".
fn parse_day(text: Str) -> DayOfYear? {
  if not text.ends_with(".") { return none }
  date = try parse_date("{text}{leap_year}")
  (date.month, date.day)
}

// Tells if a word has part of a season in it, such as "1.10.", whether or not there's such a day.
pub fn has_day_and_month(word: Str, calendar: Calendar) -> Bool {
  if not calendar.is_given { return false }
  parts = word.split('.').list()
  any at in 2..parts.size {
    parts[at - 2].bytes.last() is some('0'..='9') and parts[at - 1].parse_digits(10) is not none
  }
}

// A season that ends earlier in the year than it begins runs over New Year.
fn is_in_season(date: time.Date, first: DayOfYear, last: DayOfYear) -> Bool {
  day: DayOfYear = (date.month, date.day)
  if first <= last { first <= day and day <= last } else { first <= day or day <= last }
}

fn parse_season(text: Str, calendar: Calendar) -> Period? {
  [range] = ranges.split(text) else return none
  (from, to) = range.cut('-')
  (first, last) = (try parse_day(from.trim()), try parse_day((try to).trim()))
  Period {
    id: Id { name: "{first.1}.{first.0}.-{last.1}.{last.0}.", is_negated: false },
    label: text,
    dates: dates_where(calendar.span, date => is_in_season(date, first, last)),
  }
}

fn parse_name_or_season(text: Str, calendar: Calendar) -> Period? {
  name = calendar.names.find(text) else return parse_season(text, calendar)
  Period {
    id: Id { name: name.spelling, is_negated: false },
    label: name.spelling,
    dates: (try name.listed).restricted_to(calendar.dates_on(name.days)),
  }
}

fn Period.negated(self, calendar: Calendar) -> Period {
  claim every date: Int {
    if calendar.falls_on(date, days.daily) { result.dates.holds(date) == not @dates.holds(date) }
  }

  Period {
    id: Id { ..@id, is_negated: true },
    label: "not {@label}",
    dates: calendar.dates_on(days.daily).without(@dates),
  }
}

// `text` has single spaces.
pub fn parse(text: Str, calendar: Calendar) -> Period? {
  if parse_name_or_season(text, calendar) is some(found) { return found }
  (word, rest) = text.cut(' ')
  if unicode.lower(word) != "ei" { return none }
  (try parse_name_or_season(try rest, calendar)).negated(calendar)
}

// Many journeys share one list, which has each period once.
pub type Periods = Frozen<List<Period>>

pub fn add(edit periods: Periods, take added: Period) {
  if periods.any(known => known.id == added.id) { return }
  periods.edit_value(list => list.push(added))
}

// Gives the same for two lists that have the same periods, in any order.
pub fn ids_of(periods: [Period]) -> List<Id> {
  if periods.is_empty() { [] } else { periods.map(listed => listed.id).sorted() }
}

// Gives the dates that the calendar, the weekdays and all the periods allow.
pub fn dates_allowed(calendar: Calendar, weekdays: Days, periods: [Period]) -> Dates {
  claim every date: Int {
    result.holds(date)
      == (calendar.falls_on(date, weekdays)
        and every listed in periods { listed.dates.holds(date) })
  }

  var allowed = calendar.dates_on(weekdays)
  for listed in periods { allowed = allowed.restricted_to(listed.dates) }
  allowed
}
