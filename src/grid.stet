// Finds a table's columns from how its times line up, and sorts every cell into a column or a gap.
import ./row { Row }
import ./token { Token }

// `row` is a position in the table's rows.
pub data Cell { row: Size, token: Token }

// The cells are in order from the top, with at most one from each row.
pub data Column { start: Int, end: Int, cells: List<Cell> = [] }

// gaps[n] has the words just left of columns[n], in reading order. The last has those at the right.
pub data Grid { columns: List<Column>, gaps: List<List<Token>> }

// Times and bars that overlap, directly or through others, are one column. So it doesn't matter
// whether a page aligns them to the left, the right or the middle.
pub fn find_columns(rows: [Row]) -> List<Column> {
  var spans = List<(Int, Int)>()
  for each_row in rows {
    for cell in each_row.cells {
      if cell.is_mark() { spans.push((cell.start(), cell.end)) }
    }
  }

  spans.sort()
  var columns = List<Column>()
  for (start, end) in spans {
    if edit columns.last() is some(last) and start < last.end {
      last.end = max(last.end, end)
    } else {
      columns.push(Column { start, end })
    }
  }

  columns
}

// The position of the first column that isn't wholly to the left of the token.
fn next_column(columns: [Column], cell: Token) -> Size {
  columns.partition_point(column => column.end <= cell.start())
}

// A sign is one character wide, so it's either under a column or in the gap on the left of one.
type Spot = under(Size) | before(Size)

fn spot_of(sign: Token, columns: [Column]) -> Spot {
  next = next_column(columns, sign)
  if columns.get(next) is some(column) and column.start < sign.end {
    :under(next)
  } else {
    :before(next)
  }
}

// Leaves out the signs of a rule or a leader, such as "- - - -", which has several in one spot.
fn lone_signs(signs: [Token], columns: [Column]) -> List<(Spot, Token)> {
  signs
    .chunks_by(sign => (sign.place.line, sign.text[..], spot_of(sign, columns)))
    .filter(same => same.size == 1)
    .map(same => (spot_of(same[0], columns), same[0]))
}

pub fn has_dash_under_column(source: Row, columns: [Column]) -> Bool {
  lone_signs(source.signs, columns)
    .any(((spot, sign)) => spot is :under(_) and sign.is_single_dash())
}

fn is_digit(word: Token) -> Bool { word.text.size == 1 and word.text[0].is_digit() }

fn is_before(first: Token, second: Token) -> Bool {
  (first.place.line, first.start()) < (second.place.line, second.start())
}

// Puts back the dash of "5-7" or the dot of "1.5", which stands alone if a panel is spelled
// downward. A dot that isn't lined up with the digits is a leader.
fn with_signs(words: [Token], signs: [Token]) -> List<Token> {
  var all = List<Token>()
  for at, word in words {
    if is_digit(word)
        and words[..at].last_where(earlier => not earlier.is_last_time()) is some(previous)
        and is_digit(previous) {
      from = signs.partition_point(sign => is_before(sign, previous))
      to = signs.partition_point(sign => is_before(sign, word))
      all.extend(
        signs[from..to].filter(sign => sign.is_single_dash() or sign.start() == word.start())
      )
    }

    all.push(word)
  }

  all
}

fn Grid.add_signs(edit self, rows: [Row]) {
  if @gaps.all(words => words.is_empty()) { return }
  var by_gap = Map<Size, List<Token>>()
  for each_row in rows {
    for (spot, sign) in lone_signs(each_row.signs + each_row.signs_below, @columns) {
      if spot is :before(gap) { by_gap.get_or_insert(gap, []).push(sign) }
    }
  }

  for gap, signs in by_gap { @gaps[gap] = with_signs(@gaps[gap], signs) }
}

// A last time belongs to no column. It's in the gap where it begins, or else the next on the right.
fn Grid.add_last_time(edit self, label: row.Label, cell: Token) {
  if label is :numbers | :days | :continuations {
    fail cell.place.misprint("'{cell.text}' belongs to a repeat panel, so it can't be in this row")
  }

  @gaps[@columns.partition_point(column => column.start <= cell.start())].push(cell)
}

fn Grid.add(edit self, rows: [Row], at: Size, cell: Token) {
  if cell.is_last_time() { return @add_last_time(rows[at].label, cell) }
  next = next_column(@columns, cell)
  overlapped = @columns[next..].first_items(2).count(column => column.start < cell.end)
  if overlapped > 1 {
    fail cell.place.misprint("'{cell.text}' reaches across two columns")
  }

  if overlapped == 0 {
    // A stray journey number or page number mustn't become part of a repeat panel.
    if rows[at].label is :numbers | :days | :continuations {
      fail cell.place.misprint("'{cell.text}' doesn't line up with a column of times")
    }

    @gaps[next].push(cell)
    return
  }

  edit cells = @columns[next].cells
  if cells.last() is some(other) and other.row == at {
    fail cell.place.misprint("'{other.token.text}' and '{cell.text}' are in the same column")
  }

  cells.push(Cell { row: at, token: cell })
}

// `columns` are those that `find_columns` gives.
pub fn lay_out(rows: [Row], take columns: List<Column>) -> Grid {
  require rows.size > 0

  first_column = columns.first()?.start else fail rows[0].place.misprint(row.not_understood)
  names_end =
    rows.filter_map(each_row => each_row.stop_name().map(_ => each_row.label_end)).max() else 1

  var grid = Grid { gaps: List.filled(columns.size + 1, List<Token>()), columns }
  for at, each_row in rows {
    // Otherwise a damaged time, such as 5.3O, could pass for the end of a name.
    if each_row.label_end > first_column {
      fail each_row.place.misprint("this row's name reaches into the first column of times")
    }

    if each_row.label is :unlabeled and each_row.cells.first() is some(word) {
      if word.start() < min(names_end, first_column) and word.end <= first_column {
        fail word.place.misprint(row.not_understood)
      }
    }

    for cell in each_row.cells { grid.add(rows, at, cell) }
  }

  grid.add_signs(rows)
  grid
}
