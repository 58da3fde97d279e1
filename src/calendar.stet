// The dates on which a book is valid, and the weekday that each of them counts as.
import ./dates { Dates }
import ./days { Days, Weekday }

// A date counts as no weekday if no bus runs on it.
type CountsAs = List<Weekday?> where it.size <= dates.longest_span

spec fn counts_as_day(counts_as: [Weekday?], date: Int, day: Int) -> Bool {
  0 <= date < counts_as.size and counts_as[date] is some(weekday) and Int(weekday) == day
}

pub type Calendar { pub readonly counts_as: CountsAs, by_weekday: [Dates; 7] }
  claim every day in 0..7 {
    every date: Int {
      @by_weekday[day].holds(date) == counts_as_day(@counts_as, date, day)
    }
  }

fn dates_counted_as(counts_as: CountsAs, day: Weekday) -> Dates {
  claim every date: Int {
    result.holds(date) == counts_as_day(counts_as, date, Int(day))
  }

  var found = dates.no_dates
  for date, weekday in counts_as {
    if weekday == day { found.add(date) }
  }

  found
}

pub fn Calendar.new(take counts_as: CountsAs) -> Calendar {
  var by_weekday = [dates.no_dates; 7]
  for day in 0..7 {
    by_weekday[day] = dates_counted_as(counts_as, Weekday.all[day])
  }

  Calendar { counts_as, by_weekday }
}

// Pages that come with no calendar are read against this, which has one date for each weekday.
pub const one_week = Calendar.new(Weekday.all.map(day => some(day)))

// Holds if the date is in the span, and counts as one of the weekdays.
pub spec fn Calendar.falls_on(self, date: Int, running: Days) -> Bool {
  0 <= date < @counts_as.size and @counts_as[date] is some(day) and running.runs[Int(day)]
}

pub fn Calendar.dates_on(self, running: Days) -> Dates {
  claim every date: Int { result.holds(date) == @falls_on(date, running) }

  var found = dates.no_dates
  for day in 0..7 {
    if running.runs[day] { found = found.joined_with(@by_weekday[day]) }
  }

  found
}

// Gives the weekdays that some of the dates count as.
pub fn Calendar.weekdays_of(self, running: Dates) -> Days {
  claim every day in 0..7 {
    result.runs[day]
      == any date: Int { running.holds(date) and counts_as_day(@counts_as, date, day) }
  }

  var found = days.no_days
  for day in 0..7 { found.runs[day] = running.overlaps(@by_weekday[day]) }
  found
}
