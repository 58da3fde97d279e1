// Refuses the rows that show that two tables have been taken for one.
import unicode
import ./grid
import ./pages { Table }
import ./row { Row }

fn has_mark(source: Row) -> Bool { source.cells.any(cell => cell.is_mark()) }

// Gives the name keys of the stops that have a time or a bar.
pub fn served_in(tables: [Table]) -> Set<Text> {
  var served = Set<Text>()
  for source in tables {
    for each_row in source.rows {
      if each_row.stop_name() is some(name) and has_mark(each_row) {
        _ = served.add(unicode.name_key(name))
      }
    }
  }

  served
}

// A subheading such as "Paluu ......" looks like a stop that no bus comes to.
pub fn check(rows: [Row], columns: [grid.Column], served: Set<Text>) {
  for each_row in rows {
    name = each_row.stop_name() else continue
    if not (has_mark(each_row)
        or served.has(unicode.name_key(name))
        or grid.has_dash_under_column(each_row, columns)) {
      fail each_row.place.misprint(
        "'{name}' has no time or bar anywhere. If it's a stop, put a single dash under a column. "
          + "If it begins a table, put a heading such as 'Linja 12' in its place"
      )
    }
  }
}
