// The program's output.
import csv
import unicode
import ./clock
import ./calendar { Calendar }
import ./dates { Date }
import ./days { Weekday }
import ./journey { Journey, Stop }
import ./period
import ./sheet
import ./timetable { Timetable }

// Says when a journey runs.
pub fn days_of(trip: Journey, calendar: Calendar) -> Text {
  weekdays = calendar.weekdays_of(trip.service.dates)
  var label = weekdays.label()
  if not calendar.is_given { return label }
  for listed in trip.service.periods { label.add("; {listed.label}") }

  // A repeat gives way to printed journeys and to earlier repeats, which may take only some of a
  // weekday's dates.
  implied = period.dates_allowed(calendar, weekdays, trip.service.periods)
  if not implied.without(trip.service.dates).is_empty() { label.add("; with exceptions") }
  label
}

// Writes CSV with a row for each call. Journeys are numbered from 1, since their printed numbers
// may be missing or used twice.
pub fn write_journeys<E>(found: Timetable, write: fn([u8]) fails E) {
  var writer = csv.Writer.for_programs(',', line_ending: :lf)
  writer.write_row([
    "journey", "line", "trip", "days", "page", "source", "stop", "arrival", "departure",
  ])
  for at, trip in found.journeys {
    service = trip.service
    head: List<Text> = [
      "{at + 1}",
      service.line,
      service.number,
      days_of(trip, found.calendar),
      "{service.page}",
      if trip.is_repeat { "repeat" } else { "printed" },
    ]
    for call in trip.calls {
      for cell in head { writer.write_cell(cell) }
      writer.write_cell(found.stops.name(call.stop))
      writer.write_cell(clock.format(call.arrives))
      writer.write_cell(if call.departs { clock.format(call.leaves) } else { "" })
      writer.end_row()
    }

    write(writer.take_text())
  }
}

// Writes CSV with a row for each service date of each journey, numbered as in `write_journeys`.
pub fn write_dates<E>(found: Timetable, write: fn([u8]) fails E) {
  labels = found.calendar.span.map(date => "{date}")
  write("journey,date\n")
  for at, trip in found.journeys {
    number = "{at + 1}"
    var rows = ""
    for date, label in labels {
      if trip.service.dates.has(date) { rows.add("{number},{label}\n") }
    }

    write(rows)
  }
}

// What a sheet is for.
pub type Choice = every_day | day(Weekday) | date(Date)

fn date_title(calendar: Calendar, at: Date) -> Text {
  date = calendar.span[at]
  service = if calendar.holidays.get(at) is some(some(day)) { " ({day.label} service)" } else { "" }
  "{Weekday.all[date.weekday() - 1].label} {date.day}.{date.month}.{date.year.zero_pad(4)}{service}"
}

const after_midnight = "Times from 24:00 on are in the night that follows the days shown."

pub fn departure_sheet(found: Timetable, stop: Stop, choice: Choice) -> Text {
  (on_day, chosen) = match choice {
    :every_day => ("", found.calendar.dates_on(days.daily))
    :day(day) => (" on {day.label}", found.calendar.dates_on(days.only(day)))
    :date(date) => (" on {date_title(found.calendar, date)}", dates.only(date))
  }

  where_and_when = "from {found.stops.name(stop)}{on_day}"
  departures = sheet.departures(found.journeys, stop, chosen)
  if departures.is_empty() { return "No departures {where_and_when}\n" }

  var rows: List<List<Text>> = [["Time", "Days", "Line", "Trip", "To", "Arrives"]]
  var latest_time = 0
  for departure in departures {
    trip = found.journeys[departure.trip]
    end = trip.calls[trip.calls.size - 1]
    latest_time = max(latest_time, end.arrives)
    rows.push([
      clock.format(departure.time),
      days_of(trip, found.calendar),
      trip.service.line,
      trip.service.number,
      found.stops.name(end.stop),
      clock.format(end.arrives),
    ])
  }

  footnote = if latest_time >= clock.day { "\n{after_midnight}\n" } else { "" }
  "Departures {where_and_when}\n\n{unicode.format_table(rows, [])}{footnote}"
}
