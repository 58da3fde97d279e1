import ./calendar { Calendar, one_week }
import ./calendar_file
import ./clock
import ./journey { Journey }
import ./misprint { Misprint }
import ./report
import ./timetable { Timetable }

fn describe(found: Timetable, trip: Journey) -> Text {
  calls = trip.calls.map(call => {
    wait = if call.arrives < call.leaves { "{clock.format(call.arrives)}-" } else { "" }
    "{found.stops.name(call.stop)} {wait}{clock.format(call.leaves)}"
  })

  "{report.days_of(trip, found.calendar)}: {calls.join(", ")}"
}

// Gives a line for each journey, or else one for the misprint.
pub fn journeys(text: Str, calendar: Calendar = one_week) -> List<Text> {
  found = timetable.read(text, calendar) catch Misprint(fault) {
    return ["{fault.place.line}:{fault.place.column} {fault.message}"]
  }

  found.journeys.map(trip => describe(found, trip))
}

pub const school_calendar = """
  voimassa = 1.6.1990-31.5.1991
  arkisin = ma-la
  sunnuntai- ja pyhäpäivinä = su
  koulupäivinä = ma-pe 15.8.1990-21.12.1990, 7.1.1991-31.5.1991

  # pyhät
  6.12.1990 = su
  25.12.1990 = -
  """

// Gives the days of each journey under that calendar, or else the misprint.
pub fn days_in_school_year(text: Str) -> List<Text> {
  journeys(text, calendar_file.read(school_calendar)).map(line => "{line.cut_text(": ").0}")
}
