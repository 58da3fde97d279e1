import ./helpers { journeys }

test "a subheading with dots or a rule after it doesn't join two tables" {
  (name, leader) = each(("Paluu", "......"), ("Koulupäivinä", "------"))
  expect journeys("""
    Linja 12  M-P
    Turku           6.00
    Aura            6.30
    {name} {leader}
    Aura            7.00
    Turku           7.30
    """)
    == [
      "4:1 '{name}' has no time or bar anywhere. If it's a stop, put a single dash under a column. "
        + "If it begins a table, put a heading such as 'Linja 12' in its place",
    ]
}

// What follows a name that takes up 14 characters. The table's columns are at 17-20 and 25-28.
table Rest       | text: Str          | has_dash: Bool {
  dots           | "......"           | false
  long_dots      | "................" | false
  spaced_dots    | ". . . . . . . ."  | false
  one_dot        | "   ."             | false
  rule           | "----------------" | false
  short_rule     | "   --"            | false
  spaced_rule    | "- - - - - - - -"  | false
  double_rule    | "   ="             | false
  before_columns | " -"               | false
  between        | "      -   "       | false
  past_columns   | "              -"  | false
  first_edge     | "  -"              | true
  last_edge      | "             -"   | true
  both           | "    –       –"    | true
  long_dash      | "   —"             | true
  after_dots     | "... -"            | true
}

// Another line's table, in which `#` stands for the same name.
table Elsewhere | text: Str | is_served: Bool {
  nowhere       | ""        | false
  with_dash     | "Kyrö          8.00\n#      -\nOripää        8.30" | false
  with_time     | "Kyrö          8.00\n#   8.15\nOripää        8.30" | true
  with_bar      | "Kyrö          8.00\n#      |\nOripää        8.30" | true
}

test "a row with no time is a stop just if it's served somewhere or has a dash under a column" {
  (is_other_first, has_blank_above, position) = (each(false, true), each(false, true), each(0..=2))
  name = each("Paluu", "Ala - Kyrö")
  (rest, elsewhere) = (each(Rest.all), each(Elsewhere.all))
  other = "Linja 13\n{elsewhere.text.replace("#", name.upper_ascii().pad_end(11))}\n"
  var above = "", below = ""
  if is_other_first { above += other }
  above += "Linja 12\n"
  for at, stop in ["Turku           6.00    7.00\n", "Aura            6.30    7.30\n"] {
    if at < position { above += stop } else { below += stop }
  }

  if has_blank_above { above += "\n" }
  if not is_other_first { below += other }

  found = journeys("{above}{name.pad_end(14)}{rest.text}\n{below}")
  if rest.has_dash or elsewhere.is_served {
    expect found.size >= 2
    expect found.map(line => line.lower_ascii())
      == journeys(above + below).map(line => line.lower_ascii())
  } else {
    expect found.size == 1
      and found[0].starts_with("{above.count("\n") + 1}:1 '{name}' has no time")
  }
}

test "a return table that begins at a new stop isn't joined to the one above" {
  expect journeys("""
    Linja 12  M-P
    Turku  6.00
    Lieto  6.15
    Aura   6.30

    Kyrö   7.00
    Lieto  7.30
    Turku  7.45
    """)
    == [
      "7:1 'Lieto' is also above a blank or ruled line in this table. If another table begins at "
        + "that line, put a heading such as 'Linja 12' there. If none does, take the line out",
    ]
}
