import ./misprint { Misprint }

// Shows the gaps in parentheses and the columns in brackets.
fn sketch(text: Str) -> Text {
  var rows = List<Row>(), shown = ""
  for at, line in text.lines() { rows.push(row.parse(token.split(line, at + 1), none)) }
  grid = lay_out(rows, find_columns(rows))
  for at, gap in grid.gaps {
    if not gap.is_empty() { shown.add("({token.join(gap)})") }
    if grid.columns.get(at) is some(column) {
      shown.add("[{token.join(column.cells.map(cell => cell.token))}]")
    }
  }

  shown
}

fn refusal(text: Str) -> Text {
  sketch(text) catch Misprint(fault) { "{fault.place.line}:{fault.place.column} {fault.message}" }
}

test "cells go by their position, so blanks don't shift a row" {
  expect sketch("""
    Vuoro     1      3     5
    Aura   9.50         11.00
    Kyrö    |    10.15    -
    Oripää 10.05 10.30  11.20
    """)
    == "[1 9.50 | 10.05][3 10.15 10.30][5 11.00 11.20]"
}

test "words between columns are gathered in reading order" {
  expect sketch("""
             M-P
    Aura    6.00  sitten joka  9.00  ja
                    20 min
    Oripää  6.30               9.30  niin
    """)
    == "[M-P 6.00 6.30](sitten joka 20 min)[9.00 9.30](ja niin)"
}

test "cells that don't line up are refused" {
  expect refusal("Aura  6.00 7.00\nKyrö     6.10")
    == "1:12 '6.00' and '7.00' are in the same column"
  expect refusal("Aura  6.00 7.00\n        sitten") == "2:9 'sitten' reaches across two columns"
  expect refusal("Vuoro        1\nAura  6.00") == "1:14 '1' doesn't line up with a column of times"
  expect refusal("Aura 6.00 7.00\nKyrö 6.1O 7.10")
    == "2:1 this row's name reaches into the first column of times"
}

test "a remark isn't taken for a stop or a panel" {
  expect refusal("Aura        6.00\nEi kesällä") == "2:1 {row.not_understood}"
  expect refusal("Ei kesällä") == "1:1 {row.not_understood}"
}

test "day letters or a page number that miss their column are refused, and not lost" {
  expect refusal("Päivät       L\nAura  6.00") == "1:14 'L' doesn't line up with a column of times"
  expect refusal("Aura  6.00\nJatkuu       2") == "2:14 '2' doesn't line up with a column of times"
}

test "times that touch without overlapping are two columns" {
  expect sketch("Aura  6.00\nKyrö      6.10") == "[6.00][6.10]"
}
