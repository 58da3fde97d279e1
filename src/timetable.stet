// Turns the text of the pages into journeys.
import ./grid
import ./journey { Journey }
import ./leg
import ./misprint { Place }
import ./pages
import ./stops { Stops }

pub data Timetable { stops: Stops, journeys: List<Journey> }

// Journeys come in the order in which they're printed.
pub fn read(text: Str) -> Timetable {
  printed = pages.read(text)
  var stops = Stops.new(), journeys = List<Journey>()
  for source in printed.tables {
    row_stops = source.rows.map(each_row => each_row.stop_name().map(name => stops.add(name)))
    layout = grid.lay_out(source.rows)
    for gap in layout.gaps {
      if gap.first() is some(word) { fail word.place.misprint("repeat panels aren't read yet") }
    }

    for column in layout.columns {
      found = leg.read(column, source, row_stops, printed.legend)
      journeys.push(journey.follow(found.service, found.entries, begins_after_midnight: false))
    }
  }

  if journeys.is_empty() {
    fail Place { line: 1, column: 1 }.misprint("there's no timetable here")
  }

  Timetable { stops, journeys }
}
