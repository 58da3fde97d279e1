import ./columns
import ./helpers { journeys }
import ./misprint { Misprint }
import ./pages

test "a subheading with dots or a rule after it doesn't join two tables" {
  (name, leader) = each(("Paluu", "......"), ("Koulupäivinä", "------"))
  expect journeys("""
    Linja 12  M-P
    Turku           6.00
    Aura            6.30
    {name} {leader}
    Aura            7.00
    Turku           7.30
    """)
    == [
      "4:1 '{name}' has no time or bar anywhere. If it's a stop, put a single dash under a column. "
        + "If it begins a table, put a heading such as 'Linja 12' in its place",
    ]
}

// What follows a name that takes up 14 characters. The table's columns are at 17-20 and 25-28.
table Rest       | text: Str          | has_dash: Bool {
  dots           | "......"           | false
  long_dots      | "................" | false
  spaced_dots    | ". . . . . . . ."  | false
  one_dot        | "   ."             | false
  rule           | "----------------" | false
  short_rule     | "   --"            | false
  spaced_rule    | "- - - - - - - -"  | false
  double_rule    | "   ="             | false
  before_columns | " -"               | false
  between        | "      -   "       | false
  past_columns   | "              -"  | false
  first_edge     | "  -"              | true
  last_edge      | "             -"   | true
  both           | "    –       –"    | true
  long_dash      | "   —"             | true
  after_dots     | "... -"            | true
}

// Another line's table, in which `#` stands for the same name.
table Elsewhere | text: Str | is_served: Bool {
  nowhere       | ""        | false
  with_dash     | "Kyrö          8.00\n#      -\nOripää        8.30" | false
  with_time     | "Kyrö          8.00\n#   8.15\nOripää        8.30" | true
  with_bar      | "Kyrö          8.00\n#      |\nOripää        8.30" | true
}

test "a row with no time is a stop just if it's served somewhere or has a dash under a column" {
  (is_other_first, has_blank_above, position) = (each(false, true), each(false, true), each(0..=2))
  name = each("Paluu", "Ala - Kyrö")
  (rest, elsewhere) = (each(Rest.all), each(Elsewhere.all))
  other = "Linja 13\n{elsewhere.text.replace("#", name.upper_ascii().pad_end(11))}\n"
  var above = "", below = ""
  if is_other_first { above += other }
  above += "Linja 12\n"
  for at, stop in ["Turku           6.00    7.00\n", "Aura            6.30    7.30\n"] {
    if at < position { above += stop } else { below += stop }
  }

  if has_blank_above { above += "\n" }
  if not is_other_first { below += other }

  found = journeys("{above}{name.pad_end(14)}{rest.text}\n{below}")
  if rest.has_dash or elsewhere.is_served {
    expect found.size >= 2
    expect found.map(line => line.lower_ascii())
      == journeys(above + below).map(line => line.lower_ascii())
  } else {
    expect found.size == 1
      and found[0].starts_with("{above.count("\n") + 1}:1 '{name}' has no time")
  }
}

test "a return table that begins at a new stop isn't joined to the one above" {
  expect journeys("""
    Linja 12  M-P
    Turku  6.00
    Lieto  6.15
    Aura   6.30

    Kyrö   7.00
    Lieto  7.30
    Turku  7.45
    """)
    == [
      "7:1 'Lieto' is also above a blank or ruled line in this table. If another table begins at "
        + "that line, put a heading such as 'Linja 12' there. If none does, take the line out",
    ]
}

type Name = turku | lieto | aura | oripaa | loimaa

table Above | text: Str       | is_break: Bool {
  nothing   | ""              | false
  remark    | "# ---------\n" | false
  blank     | "\n"            | true
  rule      | "-----------\n" | true
  several   | "\n=====\n#\n"  | true
}

data StopRow { above: Above, name: Name, has_capitals: Bool }

// Gives the number of rows in each table, or else the place of the misprint.
fn table_sizes(text: Str) -> Text {
  found = columns.gather(pages.read(text)) catch Misprint(fault) {
    return "{fault.place.line}:{fault.place.column}"
  }

  "{found.legs.map(column => column.entries.size)}"
}

test "a table never has one stop on both sides of a blank or ruled line" (rows: List<StopRow>) {
  var text = "", refusal: Text? = none, tables = List<List<Name>>(), above_break = List<Name>()
  for each_row in rows {
    name = each_row.name
    printed = if each_row.has_capitals { name.name.upper_ascii() } else { "{name.name}" }
    text += "{each_row.above.text}{printed.pad_end(8)}6.00\n"
    if tables.is_empty() or (each_row.above.is_break and tables[tables.size - 1].has(name)) {
      tables.push([])
    }

    if each_row.above.is_break { above_break = tables[tables.size - 1] }
    if above_break.has(name) and refusal is none { refusal = "{text.count("\n")}:1" }
    tables[tables.size - 1].push(name)
  }

  expect table_sizes(text) == (refusal else "{tables.map(names => names.size)}")
}

test "a circular route may have a line between a stop's arrival and departure, and no other" {
  (arrival, departure) = ("Aura tulo   6.20\n", each("Aura lähtö  6.25\n", "     lähtö  6.25\n"))
  (out, back) = ("Turku       6.00\n", "Kyrö        6.40\nTurku       7.00\n")
  line = each("\n", "-----\n")
  expect journeys("{out}{arrival}{line}{departure}{back}")
    == ["Mon-Sun: Turku 06:00, Aura 06:20-06:25, Kyrö 06:40, Turku 07:00"]
  expect table_sizes("{out}{line}{arrival}{line}{departure}{back}") == "7:1"
  expect table_sizes("{out}{arrival}{line}{departure}{line}{back}") == "7:1"
}

test "a subheading below a blank line is reported before the stops that come again" {
  expect table_sizes("Turku  6.00\nAura   6.30\n\nPaluu ......\nAura   7.00\nTurku  7.30") == "4:1"
}
