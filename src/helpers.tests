import ./calendar { Calendar, one_week }
import ./calendar_file
import ./clock
import ./journey { Journey }
import ./misprint { Misprint }
import ./report
import ./timetable { Timetable }

fn describe(found: Timetable, trip: Journey) -> Text {
  calls = trip.calls.map(call => {
    wait = if call.arrives < call.leaves { "{clock.format(call.arrives)}-" } else { "" }
    "{found.stops.name(call.stop)} {wait}{clock.format(call.leaves)}"
  })

  "{report.days_of(trip, found.calendar)}: {calls.join(", ")}"
}

// Gives a line for each journey, or else one for the misprint.
pub fn journeys(text: Str, calendar: Calendar = one_week) -> List<Text> {
  found = timetable.read(text, calendar) catch Misprint(fault) {
    return ["{fault.place.line}:{fault.place.column} {fault.message}"]
  }

  found.journeys.map(trip => describe(found, trip))
}

// Gives each line of `journeys` up to its first comma, as in "Fri: Turku 24:20".
pub fn starts(text: Str) -> List<Text> { journeys(text).map(line => "{line.cut(',').0}") }

// The same, but a daily journey that begins at this stop is just its time.
pub fn starts_from(stop: Str, text: Str) -> List<Text> {
  starts(text).map(line => line.replace("Mon-Sun: {stop} ", ""))
}

pub const two_stops = "Turku  6.00\nAura   6.30\n"

pub const school_calendar = """
  voimassa = 1.6.1990-31.5.1991
  arkisin = ma-la
  sunnuntai- ja pyhäpäivinä = su
  koulupäivinä = ma-pe 15.8.1990-21.12.1990, 7.1.1991-31.5.1991

  # pyhät
  6.12.1990 = su
  25.12.1990 = -
  """

// Gives the days of each journey under that calendar, or else the misprint.
pub fn days_in_school_year(text: Str) -> List<Text> {
  journeys(text, calendar_file.read(school_calendar)).map(line => "{line.cut_text(": ").0}")
}
