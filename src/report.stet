// The program's output.
import csv
import ./clock
import ./timetable { Timetable }

// Writes CSV with a row for each call. Journeys are numbered from 1, since their printed numbers
// may be missing or used twice.
pub fn write_journeys<E>(found: Timetable, write: fn([u8]) fails E) {
  var writer = csv.Writer.for_programs(',', line_ending: :lf)
  writer.write_row([
    "journey", "line", "trip", "days", "page", "source", "stop", "arrival", "departure",
  ])
  for at, trip in found.journeys {
    service = trip.service
    head: List<Text> = [
      "{at + 1}",
      service.line,
      service.number,
      service.days.label(),
      "{service.page}",
      if service.is_repeat { "repeat" } else { "printed" },
    ]
    for call in trip.calls {
      for cell in head { writer.write_cell(cell) }
      writer.write_cell(found.stops.name(call.stop))
      writer.write_cell(clock.format(call.arrives))
      writer.write_cell(if call.departs { clock.format(call.leaves) } else { "" })
      writer.end_row()
    }

    write(writer.take_text())
  }
}
