import ./calendar { Calendar, one_week }
import ./clock
import ./journey { Journey }
import ./misprint { Misprint }
import ./report
import ./timetable { Timetable }

fn describe(found: Timetable, trip: Journey) -> Text {
  calls = trip.calls.map(call => {
    wait = if call.arrives < call.leaves { "{clock.format(call.arrives)}-" } else { "" }
    "{found.stops.name(call.stop)} {wait}{clock.format(call.leaves)}"
  })

  "{report.days_of(found, trip.service)}: {calls.join(", ")}"
}

// Gives a line for each journey, or else one for the misprint.
pub fn journeys(text: Str, calendar: Calendar = one_week) -> List<Text> {
  found = timetable.read(text, calendar) catch Misprint(fault) {
    return ["{fault.place.line}:{fault.place.column} {fault.message}"]
  }

  found.journeys.map(trip => describe(found, trip))
}
