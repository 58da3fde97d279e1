import ./helpers { journeys, two_stops }
import ./misprint { Misprint }

// Shows each table as its page, line, days and number of rows.
pub fn outline(text: Str) -> List<Text> {
  read(text).tables.map(found => "{found.page}/{found.line}/{found.days.label()}/{found.rows.size}")
}

test "headings hold until others replace them, and a new line runs daily" {
  text = "Linja 12  Turku - Aura    Lauantaisin    Sivu 4\n{two_stops}Sivu 5\nLinja 12\n{two_stops}"
    + "      Sunnuntaisin\n{two_stops}Linja 13\n{two_stops}M-P\nLine 14\n{two_stops}"
  expect outline(text)
    == ["4/12/Sat/2", "5/12/Sat/2", "5/12/Sun/2", "5/13/Mon-Sun/2", "5/14/Mon-Fri/2"]
}

test "a form feed turns the page" {
  expect outline("\u{c}{two_stops}\u{c}{two_stops}\u{c}\nSivu 9\n{two_stops}")
    == ["1//Mon-Sun/2", "2//Mon-Sun/2", "9//Mon-Sun/2"]
}

test "a blank line ends a table only if a stop comes again" {
  expect outline("{two_stops}\n-----\n# remark\nOripää  6.40") == ["1//Mon-Sun/3"]
  expect outline("{two_stops}\n        L\nAURA   7.00\nTurku  7.20")
    == ["1//Mon-Sun/2", "1//Mon-Sun/3"]
}

test "a ruled line divides tables as a blank one does" {
  expect outline("{two_stops}------\n{two_stops}") == ["1//Mon-Sun/2", "1//Mon-Sun/2"]
}

test "a break between a stop's arrival and departure ends the table only if the route turns back" {
  halves = "Aura     6.00\nKyrö t.  6.20\n{each("", "-----")}\nKyrö l.  6.25\n"
  expect outline("{halves}Oripää   6.45") == ["1//Mon-Sun/4"]
  expect outline("{halves}Aura     6.45") == ["1//Mon-Sun/2", "1//Mon-Sun/2"]
}

test "a table's head and foot divide it from the next" {
  expect outline("Vuoro  1\nPäivät L\n{two_stops}Vuoro  2\n{two_stops}\nJatkuu 2\n{two_stops}")
    == ["1//Mon-Sun/4", "1//Mon-Sun/4", "1//Mon-Sun/2"]
}

test "a heading that might be about days is never skipped" {
  heading_line =
    each("Linja 12  Arkisin", "Linja 12 Turku - Aura M-P", "Sivu x", "Linja  1  2", "L  S")
  expect outline("{heading_line}\n{two_stops}") fails Misprint { .. }
}

test "a line that has no table doesn't pass its days to the next" {
  expect outline("Linja 13  Sunnuntaisin\n# ei liikennettä\nLinja 14\n{two_stops}")
    == ["1/14/Mon-Sun/2"]
}

// Where a line's days are printed. Below a line with no table, they'd read as above the next line.
type DaysAt = nowhere | above | before | after | below

data LinePages { days_at: DaysAt, day: days.Weekday, has_table: Bool, turns_page: Bool }

test "a table has its own line's days, whatever the other lines have" (lines: List<LinePages>) {
  var text = "", expected = List<Text>()
  for number, line in lines {
    day = line.day.label
    if line.turns_page { text += "Sivu {number}\n" }
    text += match line.days_at {
      :nowhere => "Linja {number}\n"
      :above => "{day}\nLinja {number}\n"
      :before => "{day}  Linja {number}\n"
      :after => "Linja {number}  {day}\n"
      :below => "Linja {number}\n{day}\n"
    }

    if line.has_table or line.days_at is :below {
      text += two_stops
      expected.push("{number} {if line.days_at is :nowhere { "Mon-Sun" } else { day }}")
    }
  }

  expect read(text).tables.map(found => "{found.line} {found.days.label()}") == expected
}

// A table's head belongs above its stops, and its foot below them. Only a departure can go without
// its stop's name.
table Stray | text: Str      | from: Size | to: Size {
  numbers   | "Vuoro      1" | 3          | 3
  letters   | "Päivät     L" | 3          | 3
  foot      | "Jatkuu     3" | 0          | 0
  bare_foot | "Continued"    | 0          | 0
  arrival   | "  tulo  6.15" | 0          | 3
}

test "a row that's out of place is refused where it stands, on any page" {
  (stray, page) = (each(Stray.all), each(1..=3))
  (above, has_form_feeds) = (each("", "\n", "-----\n"), each(false, true))
  position = each(stray.from..=stray.to)
  var text = "", line_number = 0
  for number in 1..=3 {
    text += if has_form_feeds { "\u{c}" } else { "Sivu {number}\n" }
    for at, stop in ["Turku   6.00\n", "Lieto   6.10\n", "Aura    6.20\n", ""] {
      if number == page and at == position {
        text += "{above}{stray.text}\n"
        line_number = text.count("\n")
      }

      text += stop
    }
  }

  expect journeys(text)[0].cut(':').0 == "{line_number}"
}

// What may be printed between two tables.
table Piece    | text: Str        | is_head: Bool | parts: Bool {
  numbers      | "Vuoro    1"     | true          | false
  letters      | "Päivät   L"     | true          | false
  blank        | "  "             | false         | true
  days_heading | "Ma-la"          | false         | true
  same_line    | "Linja 4  Ma-la" | false         | true
  other_line   | "Ma-la  Linja 5" | false         | true
  rule         | "----------"     | false         | false
  remark       | "# huom."        | false         | false
  legend       | "x = la"         | false         | false
}

type Pieces = List<Piece> where it.size <= 5

// What the page has above them.
table PageTop   | text: Str                                  | has_table: Bool {
  nothing       | ""                                         | false
  stops         | "Turku  6.00\nAura   6.30\n"               | true
  grouped_stops | "Turku  6.00\n\nAura   6.30\n"             | true
  foot          | "Turku  6.00\nAura   6.30\n\nJatkuu   2\n" | true
  form_feed     | "Turku  6.00\nAura   6.30\u{c}"            | false
  page_heading  | "Turku  6.00\nAura   6.30\nSivu 2\n"       | false
}

test "a Vuoro or Päivät row is refused just if it may not be the next table's" (
  top: PageTop,
  pieces: Pieces,
) {
  text = "Linja 4\n{top.text}{pieces.map(piece => "{piece.text}\n").join("")}{two_stops}"
  stray = List.filled_by(pieces.size, at => at).first_where(at => {
    (above, below) = (pieces[..at], pieces[at + 1..])
    is_under_table = top.has_table and not above.any(piece => piece.parts)
    pieces[at].is_head
      and below.any(piece => piece is :same_line | :other_line or (piece.parts and is_under_table))
  })

  if stray is some(at) {
    line = top.text.count("\n") + at + 2
    expect journeys(text)[0].starts_with("{line}:1 this row may not belong")
  } else {
    heads = read(text).tables.last()?.rows.count(found => found.label is :numbers | :days)
    expect heads == pieces.count(piece => piece.is_head)
  }
}

test "a rule above a stop's departure doesn't cut its journeys in two" {
  expect journeys("""
    Turku       6.00          8.00
    Aura tulo   6.20          8.20
                      hourly
    ------------------------------
         lähtö  6.25          8.25
    Kyrö        6.40          8.40
    """)
    == [
      "Mon-Sun: Turku 06:00, Aura 06:20-06:25, Kyrö 06:40",
      "Mon-Sun: Turku 07:00, Aura 07:20-07:25, Kyrö 07:40",
      "Mon-Sun: Turku 08:00, Aura 08:20-08:25, Kyrö 08:40",
    ]
}

test "a table's last row isn't given to the next table for being ruled off" {
  expect journeys("""
    Turku       6.00
    Aura tulo   6.20
    ----------------
         lähtö  6.25

    Vuoro          2
    Kyrö        7.40
    Turku       8.00
    """)
    == ["Mon-Sun: Turku 06:00, Aura 06:20-06:25", "Mon-Sun: Kyrö 07:40, Turku 08:00"]
}

test "a rule between a stop's two rows changes nothing, unless the route turns back there" {
  (arrival, departure) = each(
    ("Aura tulo ", "Aura lähtö"),
    ("AURA tulo ", "Aura lähtö"),
    ("Aura tulo ", "Aura      "),
    ("Aura tulo ", "     lähtö"),
    ("Aura      ", "     lähtö"),
  )

  // Between the rule and a named stop, words would be the head of another table.
  words = "                  hourly\n"
  words_above = each("", words)
  words_below = if words_above.is_empty() and departure.starts_with(" ") {
    each("", words)
  } else {
    ""
  }

  upper = "Turku       6.00          8.00\n{arrival}  6.20          8.20\n{words_above}"
  head = each("\n", "Vuoro          2\n", "\nPäivät         L\n", "\n               L\n", "\u{c}")
  lower = "{words_below}{departure}  6.25          8.25\n"
    + each("", "Kyrö        6.40          8.40\n")
    + each("", "{head}Aura        9.00\nTurku       9.20\n")

  unruled = journeys(upper + lower)
  expect unruled[0].starts_with("Mon-Sun: Turku 06:00")
  expect journeys("{upper}{each("", "-----")}\n{lower}") == unruled
}

test "day letters below a break head another table, even if it leaves from the last arrival" {
  expect journeys("Turku    6.00\nAura t.  6.20\n\n            L\nAura l.  6.25\nKyrö     6.40")
    == ["Mon-Sun: Turku 06:00, Aura 06:20", "Sat: Aura 06:25, Kyrö 06:40"]
}

const whose_days = "these days are parted from the line's heading below them. If they're that "
  + "line's, put them in its heading. If they aren't, begin them with #"

test "days with no service under them don't pass to the next line" {
  expect journeys("""
    Linja 12  M-P
    Turku  6.00
    Aura   6.30

    Sunnuntaisin
    # ei liikennettä

    Linja 14
    Turku   7.00
    Raisio  7.20
    """)
    == ["5:1 {whose_days}"]
}

table Between | text: Str              | parts: Bool {
  nothing     | ""                     | false
  blank       | "\n-----\n"            | false
  page        | "Sivu 7\n"             | false
  legend      | "x = la\n"             | false
  remark      | "# ei liikennettä\n"   | true
  indented    | "\n  # ----\nSivu 7\n" | true
  form_feed   | "\u{c}"                | true
  blank_page  | "\u{c}\n\u{c}Sivu 7\n" | true
}

// What follows the days. `days` is none if the first table takes those above it.
table NextLine | text: Str                            | days: Str? {
  bare         | "Linja 14\n"                         | none
  with_route   | "Linja 14  Turku - Aura\n# remark\n" | none
  twice        | "Linja 14\n\u{c}Linja 14\n"          | none
  with_letters | "Linja 14\nPäivät S\n"               | none
  same_line    | "Linja 12\n"                         | none
  days_after   | "Linja 14  M-P\n"                    | "Mon-Fri"
  days_before  | "M-P  Linja 14\n"                    | "Mon-Fri"
  days_below   | "Linja 14\n# remark\nSivu 8\nM-P\n"  | "Mon-Fri"
  days_above   | "M-P\nLinja 14\n"                    | "Mon-Fri"
  no_table     | "Linja 13\nLinja 14\n"               | "Mon-Sun"
  no_line      | ""                                   | "Sun"
}

test "a line takes the days above its heading only if no remark or form feed parts them from it" {
  above = each("", "Linja 12  L\n{two_stops}# remark\n", "Linja 12\n")
  (before_days, between, next) =
    (each("", "   ", "Sivu 6  "), each(Between.all), each(NextLine.all))

  // A later table's days come too late for the first.
  text = "{above}{before_days}Sunnuntaisin\n{between.text}{next.text}{two_stops}L\n{two_stops}"
  found = journeys(text)
  if between.parts and next.days is none {
    expect found == ["{above.count("\n") + 1}:{before_days.size + 1} {whose_days}"]
  } else {
    expect found[found.size - 2] == "{next.days else "Sun"}: Turku 06:00, Aura 06:30"
  }
}

test "days that a table has used aren't doubted for a remark below it" {
  expect outline(
    "Linja 12\nL\n{two_stops}# remark\n\u{c}Linja 12\n{two_stops}#\nLinja 14\n{two_stops}"
  ) == ["1/12/Sat/2", "2/12/Sat/2", "2/14/Mon-Sun/2"]
}
