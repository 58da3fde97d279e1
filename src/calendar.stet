// The dates on which a book is valid, and the weekday that each of them counts as.
import time
import ./dates { Date, Dates }
import ./days { Days, Weekday }
import ./names { Names }

pub type Span = List<time.Date> where 1 <= it.size <= dates.longest_span

// A Date is a position in `span`. A holiday counts as the weekday that's given, or else as none.
// `is_given` is false only for `one_week`, under which no period is understood.
pub type Calendar {
  pub readonly span: Span,
  pub readonly holidays: Map<Int, Weekday?>,
  pub readonly is_given: Bool,
  pub names: Names,
  by_weekday: [Dates; 7],
}
  claim every day in 0..7 {
    every date: Int {
      @by_weekday[day].holds(date) == counts_as(@span, @holidays, date, day)
    }
  }

// Holds if the date is in the span, and counts as this day, with Monday as 0.
spec fn counts_as(span: [time.Date], holidays: Map<Int, Weekday?>, date: Int, day: Int) -> Bool {
  0 <= date < span.size and match holidays.get(date) {
    some(given) => given is some(weekday) and Int(weekday) == day
    none => span[date].weekday() == day + 1
  }
}

pub fn dates_where(span: Span, is_wanted: fn(time.Date) -> Bool) -> Dates {
  claim every date: Int {
    result.holds(date) == (0 <= date < span.size and is_wanted(span[date]))
  }

  var found = dates.no_dates
  for at, date in span {
    if is_wanted(date) { found.add(at) }
  }

  found
}

pub fn Calendar.new(take span: Span, is_given: Bool = true) -> Calendar {
  claim result.span == old span and result.holidays.is_empty()

  var by_weekday: [Dates; 7] = [dates.no_dates; 7]
  for day in 0..7 {
    by_weekday[day] = dates_where(span, date => date.weekday() == day + 1)
  }

  Calendar { span, holidays: Map(), is_given, names: Names.new(), by_weekday }
}

const a_monday = time.Date { year: 2001, month: 1, day: 1 }

// Pages that come with no calendar are read against this, which has one date for each weekday.
pub const one_week = Calendar.new(a_monday.through(a_monday.with_day(7)), is_given: false)

pub fn Calendar.add_holiday(edit self, date: Date, weekday: Weekday?) {
  require date < @span.size
  claim @span == old @span and every other: Int {
    @holidays.get(other) == if other == date { some(weekday) } else { (old @holidays).get(other) }
  }

  @holidays[date] = weekday
  for day in 0..7 {
    @by_weekday[day] = @by_weekday[day].without(dates.only(date))
  }

  if weekday is some(day) { @by_weekday[Int(day)].add(date) }
}

// Reads a date such as 6.12.1990.
pub fn parse_date(text: Str) -> time.Date? {
  [day, month, year] = text.split('.').list() else return none
  if day.size > 2 or month.size > 2 or year.size != 4 { return none }
  time.Date.of(try year.parse_digits(10), try month.parse_digits(10), try day.parse_digits(10))
}

// None if the date is outside the span.
pub fn Calendar.position_of(self, date: time.Date) -> Date? {
  at = try Date.of(time.days_between(@span[0], date))
  if at < @span.size { at } else { none }
}

// Holds if the date is in the span, and counts as one of the weekdays.
pub spec fn Calendar.falls_on(self, date: Int, running: Days) -> Bool {
  any day in 0..7 { running.runs[day] and counts_as(@span, @holidays, date, day) }
}

pub fn Calendar.dates_on(self, running: Days) -> Dates {
  claim every date: Int { result.holds(date) == @falls_on(date, running) }

  var found = dates.no_dates
  for day in 0..7 {
    if running.runs[day] { found = found.joined_with(@by_weekday[day]) }
  }

  found
}

// Gives the weekdays that some of the dates count as.
pub fn Calendar.weekdays_of(self, running: Dates) -> Days {
  claim every day in 0..7 {
    result.runs[day] == any date: Int {
      running.holds(date) and counts_as(@span, @holidays, date, day)
    }
  }

  var found = days.no_days
  for day in 0..7 { found.runs[day] = running.overlaps(@by_weekday[day]) }
  found
}
