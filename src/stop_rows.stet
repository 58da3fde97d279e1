// Refuses the rows that show that two tables have been taken for one.
import unicode
import ./grid
import ./pages { Table }
import ./row { Row }

fn has_mark(source: Row) -> Bool { source.cells.any(cell => cell.is_mark()) }

// Gives the name keys of the stops that have a time or a bar.
pub fn served_in(tables: [Table]) -> Set<Text> {
  var served = Set<Text>()
  for source in tables {
    for each_row in source.rows {
      if each_row.stop_name() is some(name) and has_mark(each_row) {
        _ = served.add(unicode.name_key(name))
      }
    }
  }

  served
}

// A subheading such as "Paluu ......" looks like a stop that no bus comes to.
fn is_stop(source: Row, key: Str, columns: [grid.Column], served: Set<Text>) -> Bool {
  has_mark(source) or served.has(key) or grid.has_dash_under_column(source, columns)
}

pub fn check(rows: [Row], columns: [grid.Column], served: Set<Text>) {
  var first_rows = Map<Text, Size>(), rows_above_break: Size = 0
  for at, each_row in rows {
    name = each_row.stop_name() else continue
    key = unicode.name_key(name)
    if not is_stop(each_row, key, columns, served) {
      fail each_row.place.misprint(
        "'{name}' has no time or bar anywhere. If it's a stop, put a single dash under a column. "
          + "If it begins a table, put a heading such as 'Linja 12' in its place"
      )
    }

    // A return table that begins at a new stop reads like the rest of a circular route.
    if each_row.is_below_break { rows_above_break = at }
    if first_rows.get_or_insert(key, at) < rows_above_break {
      fail each_row.place.misprint(
        "'{name}' is also above a blank or ruled line in this table. If another table begins at "
          + "that line, put a heading such as 'Linja 12' there. If none does, take the line out"
      )
    }
  }
}
