// Gathers the columns of all the tables, in the order in which they're printed.
import ./grid
import ./journey { Stop }
import ./leg { Leg }
import ./pages { Pages, Table }
import ./stops { Stops }

// Tables of one line between the same two stops are read as one wide table, from left to right.
pub data Route { line: Text, from: Stop, to: Stop }

// routes[n] is the route of the table that has legs[n].
pub data Columns { stops: Stops, legs: List<Leg> = [], routes: List<Route> = [] }

fn Columns.add_table(edit self, source: Table, printed: Pages) {
  row_stops = source.rows.map(each_row => each_row.stop_name().map(name => @stops.add(name)))
  listed = row_stops.filter_map(stop => stop)
  route = Route { line: source.line, from: listed[0], to: listed[listed.size - 1] }

  layout = grid.lay_out(source.rows)
  for gap in layout.gaps {
    if gap.first() is some(word) { fail word.place.misprint("repeat panels aren't read yet") }
  }

  for column in layout.columns {
    @legs.push(leg.read(column, source, row_stops, printed.legend))
    @routes.push(route)
  }
}

pub fn gather(printed: Pages) -> Columns {
  var found = Columns { stops: Stops.new() }
  for source in printed.tables { found.add_table(source, printed) }
  found
}
