// Makes up a calendar and a service, prints both, and expects each bus on just the right dates.
// Those are worked out a date at a time, without any of the reader's code.
import time
import ./calendar_file
import ./helpers
import ./report
import ./timetable
import ./days

const weekday_letters: List<Text> = ["ma", "ti", "ke", "to", "pe", "la", "su"]
const weekday_labels: List<Text> = ["Mon", "Tue", "Wed", "Thu", "Fri", "Sat", "Sun"]

type DayOfWeek = Int where 0 <= it < 7

// A set of weekdays, with Monday in the lowest bit.
type Week = Int where 1 <= it < 128

fn has_day(week: Int, day: Int) -> Bool { ((week >> day) & 1) == 1 }

fn print_week(week: Int) -> Text {
  weekday_letters.filter(letters => has_day(week, weekday_letters.find(letters) else 0)).join(", ")
}

// These count days on from the span's first, and start again when they reach its end.
type Offset = Int where 0 <= it < 1000
type Ranges = List<(Offset, Offset)> where 1 <= it.size <= 3

data Named { week: Week?, ranges: Ranges }

// Its span has the leap day of 1992 in reach, and `extra_days` dates after its first.
data Year {
  start: Offset,
  extra_days: Offset,
  holidays: List<(Offset, DayOfWeek?)>,
  named: [Named; 2],
}

fn Year.size(self) -> Int { @extra_days + 1 }

fn Year.date(self, at: Int) -> time.Date {
  time.Date { year: 1990, month: 1, day: 1 }.plus_days(@start + at) else panic("it's near 1990")
}

fn Year.print_date(self, at: Int) -> Text {
  date = @date(at)
  "{date.day}.{date.month}.{date.year}"
}

// 1.1.1990 was a Monday.
fn Year.counts_as(self, at: Int) -> Int? {
  holiday =
    @holidays.first_where(((offset, _)) => offset % @size() == at) else return (@start + at) % 7
  Int(try holiday.1)
}

fn Year.ends_of(self, range: (Offset, Offset)) -> (Int, Int) {
  (one, other) = (range.0 % @size(), range.1 % @size())
  (min(one, other), max(one, other))
}

fn Year.print(self) -> Text {
  var text = "voimassa = {@print_date(0)}-{@print_date(@extra_days)}\n", done = Set<Int>()
  for at, named in @named {
    ranges = named.ranges.map(range => {
      (first, last) = @ends_of(range)
      if first == last { @print_date(first) } else { "{@print_date(first)}-{@print_date(last)}" }
    })

    text += "Jakso {at} = {named.week.map(week => print_week(week)) else ""} {ranges.join(", ")}\n"
  }

  for (offset, day) in @holidays {
    if not done.add(offset % @size()) { continue }
    meaning = if day is some(at) { weekday_letters[at] } else { "-" }
    text += "{@print_date(offset % @size())} = {meaning}\n"
  }

  text
}

// A season's ends are written as the month times 100, plus the day.
table Kind   | printed: Str  | label: Str    | from: Int | to: Int {
  first_name | "JAKSO 0"     | "Jakso 0"     | 0         | 0
  other_name | "jakso 1"     | "Jakso 1"     | 0         | 0
  winter     | "1.10.-29.2." | "1.10.-29.2." | 1001      | 229
  spring     | "15.1.-31.5." | "15.1.-31.5." | 115       | 531
}

data Period { kind: Kind, is_negated: Bool }

fn Period.print(self) -> Text { "{if @is_negated { "ei " } else { "" }}{@kind.printed}" }

fn Period.has(self, year: Year, at: Int, weekday: Int) -> Bool {
  kind = @kind
  day = year.date(at).month * 100 + year.date(at).day
  is_inside = match kind {
    :first_name | :other_name => {
      named = year.named[Int(kind)]
      has_day(named.week else 127, weekday)
        and named.ranges.any(range => year.ends_of(range).0 <= at <= year.ends_of(range).1)
    }
    :winter => day >= kind.from or day <= kind.to
    :spring => kind.from <= day <= kind.to
  }

  is_inside != @is_negated
}

// A bus leaves a multiple of 20 minutes after 23.00, so that repeats often match printed buses.
type Slots = Int where 1 <= it <= 3

data Bus {
  week: Week?,
  period: Period?,
  after_previous: Slots,
  closes_panel: Bool,
  to_last_time: Slots?,
  is_slow: Bool,
}

type Buses = List<Bus> where 1 <= it.size <= 4
type Periods = List<Period> where it.size <= 2

// An empty list of periods is printed as "Ympäri vuoden".
data Section { begins_line: Bool, week: Week?, periods: Periods?, buses: Buses }

type Sections = List<Section> where 1 <= it.size <= 4

// `until` is the slot of the bus that closes the panel on its right, or the one after its last
// time.
data Run {
  line: Int,
  slot: Int,
  is_slow: Bool,
  periods: List<Period>,
  dates: List<Int>,
  until: Int? = none,
}

fn dates_of(year: Year, week: Int, periods: [Period]) -> List<Int> {
  List.filled_by(year.size(), at => Int(at)).filter(at => {
    year.counts_as(at) is some(day)
      and has_day(week, day)
      and periods.all(period => period.has(year, at, day))
  })
}

fn print_time(slot: Int, minutes: Int) -> Text {
  "{23 + slot / 3}.{(slot % 3 * 20 + minutes).zero_pad(2)}"
}

fn print_heading(section: Section, line: Int, page: Int) -> Text {
  var text = "Sivu {page}  Linja {line}  {section.week.map(week => print_week(week)) else ""}"
  if section.periods is some(periods) {
    text += " " + if periods.is_empty() { "Ympäri vuoden" } else { "" }
    text += periods.map(period => period.print()).join("  ")
  }

  text
}

// `undated` is a table that would have to be refused, were it added to the pages.
data Book { pages: Text = "", printed: List<Run> = [], undated: Text? = none }

fn make_book(year: Year, sections: [Section]) -> Book {
  var book = Book {}, line = 0, week = 127, periods = List<Period>()
  for page, section in sections {
    if section.begins_line { (line, week, periods) = (line + 1, 127, []) }
    week = section.week else week
    if section.periods is some(own) { periods = own }

    var runs = List<Run>(), slot = 0, upper = "Turku", lower = "Aura ", legend = ""
    for at, bus in section.buses {
      slot += bus.after_previous
      letter = "abcd"[at..at + 1]
      meaning = "{print_week(bus.week else 127)} {bus.period.map(own => own.print()) else ""}"
      var all = copy periods
      if bus.period is some(own) { all.push(own) }
      var run = Run {
        line,
        slot,
        is_slow: bus.is_slow,
        periods: all,
        dates: dates_of(year, week & (bus.week else 127), all),
      }

      if run.dates.is_empty() {
        book.undated = "{book.pages}{print_heading(section, line, page)}\n"
          + "Turku  6.00x\nAura   6.10\nx = {meaning}"
        continue
      }

      var words = ""
      if bus.closes_panel and edit runs.last() is some(left) {
        if left.until is none and Set.of(left.dates).has_any(Set.of(run.dates)) {
          (left.until, words) = (slot, "joka 20 min")
        }
      }

      upper += "  {words.pad_end(11)}  {print_time(slot, 0)}{letter}"
      lower += "  {" ".repeat(11)}  {print_time(slot, if bus.is_slow { 15 } else { 10 })} "
      if bus.to_last_time is some(slots) {
        run.until = slot + slots + 1
        upper += "  klo {print_time(slot + slots, 0)} asti"
        lower += "  joka 20 min   "
      }

      legend += "{letter} = {meaning}\n"
      runs.push(run)
    }

    // A heading with no table would pass its days on to the next line, so a bus is always needed.
    if runs.is_empty() { break }
    book.pages += "{print_heading(section, line, page)}\n{upper}\n{lower}\n{legend}"
    book.printed.append(runs)
  }

  book
}

// `lost` has the dates on which a repeat gives way to another bus.
data Trip { run: Run, lost: List<Int> = [] }

fn with_repeats(printed: [Run]) -> List<Trip> {
  var trips = List<Trip>()
  for column, run in printed {
    trips.push(Trip { run })
    for slot in run.slot + 1..(run.until else 0) {
      var taken = Set<Int>()
      for other_column, other in printed {
        if other.line != run.line or other.slot != slot { continue }
        if other.is_slow == run.is_slow or other_column == column + 1 { taken.extend(other.dates) }
      }

      for earlier in trips {
        if (earlier.run.line, earlier.run.slot, earlier.run.is_slow)
            == (run.line, slot, run.is_slow) {
          taken.extend(earlier.run.dates)
        }
      }

      dates = run.dates.filter(at => not taken.has(at))
      if dates.is_empty() { continue }
      trips.push(Trip {
        run: Run { ..run, slot, dates },
        lost: run.dates.filter(at => taken.has(at)),
      })
    }
  }

  trips
}

// Gives the weekdays as a list, with no ranges.
fn expected_days(year: Year, trip: Trip) -> List<Text> {
  weekdays = Set.of(trip.run.dates.map(at => year.counts_as(at)))
  var parts: List<Text> = [
    weekday_labels.filter(label => weekdays.has(weekday_labels.find(label))).join(","),
  ]
  for period in trip.run.periods {
    _ = parts.push_unique("{if period.is_negated { "not " } else { "" }}{period.kind.label}")
  }

  if trip.lost.any(at => weekdays.has(year.counts_as(at))) { parts.push("with exceptions") }
  parts
}

fn without_ranges(label: Str) -> List<Text> {
  var parts = label.split_text("; ").map(part => "{part}")
  parts[0] = parts[0].split(',')
    .map(part => {
      (from, to) = part.cut('-')
      ends = [from, to else from].map(end => weekday_labels.find("{end}") else panic("no weekday"))
      weekday_labels[ends[0]..=ends[1]].join(",")
    })
    .join(",")
  parts
}

test "each bus runs on the dates that its calendar, weekdays and periods allow" (
  year: Year,
  sections: Sections,
  offset: Offset,
  weekday: days.Weekday,
) {
  (book, calendar) = (make_book(year, sections), calendar_file.read(year.print()))
  if book.undated is some(text) {
    expect helpers.journeys(text, calendar)[0].ends_with(" to run on")
  }

  if book.printed.is_empty() { return }
  (found, trips) = (timetable.read(book.pages, calendar), with_repeats(book.printed))
  var written = List<u8>(), expected = "journey,date\n"
  report.write_dates(found, bytes => written.extend(bytes))
  for number, trip in trips {
    for at in trip.run.dates { expected += "{number + 1},{year.date(at)}\n" }
  }

  expect written.utf8_lossy() == expected
  expect found.journeys.map(trip => without_ranges(report.days_of(trip, calendar)))
    == trips.map(trip => expected_days(year, trip))

  date = offset % year.size()
  choices: List<report.Choice> = [:date(date), :day(weekday)]
  for choice in choices {
    running = trips.filter(trip => trip.run.dates.any(at => {
      if choice is :date(_) { at == date } else { year.counts_as(at) == Int(weekday) }
    }))

    sheet = report.departure_sheet(found, 0, choice).lines().filter(row => row.get(2) == ':')
    expect sheet.map(row => row[..5].replace(":", "."))
      == running.map(trip => print_time(trip.run.slot, 0)).sorted()
  }
}
