// Refuses the rows that show that two tables have been taken for one.
import ./grid
import ./journey { Stop }
import ./pages { Table }
import ./row { Row }
import ./stops { NameKey }

fn has_mark(source: Row) -> Bool { source.cells.any(cell => cell.is_mark()) }

// Gives the name keys of the stops that have no time or bar in any of the tables.
pub fn unserved_in(tables: [Table]) -> Set<NameKey> {
  var unserved = Set<NameKey>()
  for source in tables {
    for each_row in source.rows {
      if not has_mark(each_row) and each_row.stop_name() is some(name) {
        _ = unserved.add(stops.key_of(name))
      }
    }
  }

  for source in tables {
    for each_row in source.rows {
      if unserved.is_empty() { return unserved }
      if has_mark(each_row) and each_row.stop_name() is some(name) {
        _ = unserved.swap_remove(stops.key_of(name))
      }
    }
  }

  unserved
}

// `row_stops` has the stop of each row that has one.
pub fn check(rows: [Row], row_stops: [Stop?], columns: [grid.Column], unserved: Set<NameKey>) {
  var first_rows = Map<Stop, Size>(), rows_above_break: Size = 0
  for at, each_row in rows {
    (some(name), some(stop)) = (each_row.stop_name(), row_stops[at]) else continue

    // A subheading such as "Paluu ......" looks like a stop that no bus comes to.
    if not has_mark(each_row)
        and unserved.has(stops.key_of(name))
        and not grid.has_dash_under_column(each_row, columns) {
      fail each_row.place.misprint(
        "'{name}' has no time or bar anywhere. If it's a stop, put a single dash under a column. "
          + "If it begins a table, put a heading such as 'Linja 12' in its place"
      )
    }

    // A return table that begins at a new stop reads like the rest of a circular route.
    if each_row.is_below_break { rows_above_break = at }
    if first_rows.get_or_insert(stop, at) < rows_above_break {
      fail each_row.place.misprint(
        "'{name}' is also above a blank or ruled line in this table. If another table begins at "
          + "that line, put a heading such as 'Linja 12' there. If none does, take the line out"
      )
    }
  }
}
