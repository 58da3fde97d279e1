// Reads one column of one table. That's a whole journey, unless it continues on a later page.
import ./calendar { Calendar }
import ./dates
import ./days { Days }
import ./grid { Column }
import ./heading
import ./journey { Entry, Mark, Service, Stop }
import ./legend { Legend }
import ./misprint { Misprint, Place }
import ./pages { Table }
import ./period

// The page number under a column that continues.
pub data Foot { page: Int, place: Place }

// The last of a column's day letters, and the days that all of them allow, whatever its heading
// says.
pub data Letters { text: Text, place: Place, days: Days }

fn Letters.leave_no_day(self) -> Misprint {
  @place.misprint("'{@text}' leaves this journey no day to run on")
}

// `dated_days` are the weekdays on which the column would have a date, were it a whole journey.
pub data Leg {
  place: Place,
  service: Service,
  heading_days: Days,
  heading_periods: List<period.Id>,
  dated_days: Days = days.no_days,
  letters: Letters? = none,
  entries: List<Entry> = [],
  continues: Foot? = none,
}

pub fn Leg.has_no_date(self) -> Misprint {
  if @letters is some(letters) and @service.days.is_empty() { return letters.leave_no_day() }
  (@letters?.place else @place).misprint("the calendar leaves this journey no date to run on")
}

// Tells if the column's heading has the same days and periods as a table's, in any order.
pub fn Leg.has_heading_of(self, other: Table) -> Bool {
  @heading_days == other.days and @heading_periods == period.ids_of(other.periods)
}

// None if the bus passes every stop of this table.
pub fn Leg.first_time(self) -> Int? { journey.first_time(@entries) }

fn Leg.restrict(edit self, letters: Str, place: Place, legend: Legend) {
  // Further down, letters might mean that only this stop is left out on the other days.
  if @first_time() is not none {
    fail place.misprint(
      "'{letters}' isn't a time, and day letters can't be below a column's first time"
    )
  }

  meaning = legend.meaning_of(letters, @service.page, place)
  named = meaning.days
  all = Letters { text: letters, place, days: named.restricted_to(@letters?.days else days.daily) }
  if all.days.is_empty() { fail all.leave_no_day() }

  // This may leave none, which is a fault only in the column that begins a journey.
  @service.days = @service.days.restricted_to(named)
  if meaning.period is some(added) { period.add(edit @service.periods, added.value) }
  @letters = all
}

// `row_stops` has the stop of each of the table's rows that has one.
pub fn read(
  column: Column,
  source: Table,
  row_stops: [Stop?],
  legend: Legend,
  calendar: Calendar,
) -> Leg {
  claim if succeeds {
    every date: Int {
      result.service.dates.holds(date)
        == (calendar.falls_on(date, result.service.days)
          and every listed in result.service.periods { listed.dates.holds(date) })
    }
  }

  // Whatever its letters say, no bus runs outside its heading, the span, or on a date with no
  // buses.
  claim if succeeds {
    every date: Int {
      if result.service.dates.holds(date) {
        date < calendar.span.size
          and calendar.holidays.get(date) is not some(none)
          and calendar.falls_on(date, source.days)
          and every listed in source.periods { listed.dates.holds(date) }
      }
    }
  }

  var leg = Leg {
    place: column.cells[0].token.place,
    service: Service {
      line: source.line,
      number: "",
      days: source.days,
      periods: source.periods,
      dates: dates.no_dates,
      page: source.page,
    },
    heading_days: source.days,
    heading_periods: period.ids_of(source.periods),
  }

  for cell in column.cells {
    invariant every day in 0..7 {
      if leg.service.days.runs[day] { source.days.runs[day] }
    }

    invariant source.periods.value.is_prefix_of(leg.service.periods.value)

    text = cell.token.text
    place = cell.token.place
    match source.rows[cell.row].label {
      :numbers => {
        if not leg.service.number.is_empty() { fail place.misprint("this column has two numbers") }
        leg.service.number = text
      }
      :continuations => {
        if leg.continues is not none { fail place.misprint("this column continues twice") }
        leg.continues = Foot { page: heading.page_number(cell.token), place }
      }
      :days | :unlabeled => leg.restrict(text, place, legend)
      :stop(_, role) => {
        stop = row_stops[cell.row] else panic("a stop's row has a stop")
        match cell.token.kind {
          :bar => leg.entries.push(Entry { stop, role, mark: :pass, place })
          :time(printed, letters) => {
            if not letters.is_empty() { leg.restrict(letters, place, legend) }
            leg.entries.push(Entry { stop, role, mark: :time(printed), place })
          }
          // A badly copied bar would otherwise turn a daily bus into a Saturday one.
          :word if text == "l" =>
            fail place.misprint("'l' could be a bar or Saturday: write | or L")
          :word => leg.restrict(text, place, legend)
          :filler | :last_time(_) => panic("a column has no fillers or last times")
        }
      }
    }
  }

  leg.service.dates = period.dates_allowed(calendar, leg.service.days, leg.service.periods)
  leg.dated_days = calendar.weekdays_of(leg.service.dates)
  leg
}
