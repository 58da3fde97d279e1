// Finds a table's columns from how its times line up, and sorts every cell into a column or a gap.
import ./row { Row }
import ./token { Token }

// `row` is a position in the table's rows.
pub data Cell { row: Size, token: Token }

// The cells are in order from the top, with at most one from each row.
pub data Column { start: Int, end: Int, cells: List<Cell> = [] }

// gaps[n] has the words just left of columns[n], in reading order. The last has those at the right.
pub data Grid { columns: List<Column>, gaps: List<List<Token>> }

// Times and bars that overlap, directly or through others, are one column. So it doesn't matter
// whether a page aligns them to the left, the right or the middle.
pub fn find_columns(rows: [Row]) -> List<Column> {
  var spans = List<(Int, Int)>()
  for each_row in rows {
    for cell in each_row.cells {
      if cell.is_mark() { spans.push((cell.start(), cell.end)) }
    }
  }

  spans.sort()
  var columns = List<Column>()
  for (start, end) in spans {
    if edit columns.last() is some(last) and start < last.end {
      last.end = max(last.end, end)
    } else {
      columns.push(Column { start, end })
    }
  }

  columns
}

// The position of the first column that isn't wholly to the left of the token.
fn next_column(columns: [Column], cell: Token) -> Size {
  columns.partition_point(column => column.end <= cell.start())
}

// A rule that's typed as "- - - -" has more than one under each column that it crosses.
pub fn has_dash_under_column(source: Row, columns: [Column]) -> Bool {
  under = source.dashes.filter_map(dash => {
    next = next_column(columns, dash)
    if (try columns.get(next)).start < dash.end { next } else { none }
  })

  under.chunks_by(column => column).any(same => same.size == 1)
}

fn Grid.add(edit self, rows: [Row], at: Size, cell: Token) {
  next = next_column(@columns, cell)
  overlapped = @columns[next..].first_items(2).count(column => column.start < cell.end)
  if overlapped > 1 {
    fail cell.place.misprint("'{cell.text}' reaches across two columns")
  }

  if overlapped == 0 {
    // A stray journey number or page number mustn't become part of a repeat panel.
    if rows[at].label is :numbers | :days | :continuations {
      fail cell.place.misprint("'{cell.text}' doesn't line up with a column of times")
    }

    @gaps[next].push(cell)
    return
  }

  edit cells = @columns[next].cells
  if cells.last() is some(other) and other.row == at {
    fail cell.place.misprint("'{other.token.text}' and '{cell.text}' are in the same column")
  }

  cells.push(Cell { row: at, token: cell })
}

// `columns` are those that `find_columns` gives.
pub fn lay_out(rows: [Row], take columns: List<Column>) -> Grid {
  require rows.size > 0

  first_column = columns.first()?.start else fail rows[0].place.misprint(row.not_understood)
  names_end = rows
      .filter(each_row => each_row.label is :stop(_, _))
      .map(each_row => each_row.label_end)
      .max()
    else 1

  var grid = Grid { gaps: List.filled(columns.size + 1, List<Token>()), columns }
  for at, each_row in rows {
    // Otherwise a damaged time, such as 5.3O, could pass for the end of a name.
    if each_row.label_end > first_column {
      fail each_row.place.misprint("this row's name reaches into the first column of times")
    }

    if each_row.label is :unlabeled and each_row.cells.first() is some(word) {
      if word.start() < min(names_end, first_column) and word.end <= first_column {
        fail word.place.misprint(row.not_understood)
      }
    }

    for cell in each_row.cells { grid.add(rows, at, cell) }
  }

  grid
}
