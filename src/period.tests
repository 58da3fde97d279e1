import ./calendar_file
import ./helpers { days_in_school_year, two_stops }

// Puts a table under each heading.
fn under(headings: [Str]) -> List<Text> {
  days_in_school_year(headings.map(heading => "{heading}\n{two_stops}").join(""))
}

test "a heading gives a period, or weekdays and then a period" {
  expect under([each("Koulupäivinä", "KOULUPÄIVINÄ", "Linja 12 Arkisin koulupäivinä")])
    == ["Mon-Fri; koulupäivinä"]
  expect under([each("L ei 1.10. - 30.4.", "Sivu 2  ei 1.10. - 30.4.  L")])
    == ["Sat; not 1.10. - 30.4."]
}

test "an indented heading with a period is refused at its first character" {
  heading = each(
    "KOULUPÄIVINÄ",
    "1.10. - 30.4.",
    "ei 1.6.-15.8.",
    "M-P koulupäivinä",
    "Arkisin  Turku - Aura  1.6.-15.8.",
    "Ympäri vuoden  Koulupäivinä",
    "1.6.-15.8.  x",
    "P koulupäivinä  L 1.6.-15.8.",
  )

  (indent, column) = each((" ", 2), ("       ", 8), ("\t", 9), ("\u{c} ", 2))
  expect under([indent + heading])[0]
    .starts_with("1:{column} this period may be meant for one column")
}

test "a period may be off the margin beside a line or a page, or in a heading that begins there" {
  heading = each(
    "   Linja 12 koulupäivinä",
    "   Koulupäivinä  Linja 12",
    "   KOULUPÄIVINÄ  Sivu 2",
    "M-P      Koulupäivinä",
    "\u{c}Koulupäivinä",
  )

  expect under([heading]) == ["Mon-Fri; koulupäivinä"]
}

test "a heading with no period may be indented" {
  expect under(["Koulupäivinä", "   Arkisin", "   Ympäri vuoden", "   Lauantaisin"])
    == ["Mon-Fri; koulupäivinä", "Mon-Fri; koulupäivinä", "Mon-Sat", "Sat"]
}

test "a heading's periods all hold, and each is written once" {
  expect under(["1.10.-30.4.  P koulupäivinä  01.10.–30.04.  Ympäri vuoden"])
    == ["Fri; 1.10.-30.4.; koulupäivinä"]
  expect under(["Koulupäivinä  1.6.-14.8."])
    == ["2:8 the calendar leaves this journey no date to run on"]
  expect under(["M-P koulupäivinä  L 1.6.-14.8."])
    == ["1:19 'L 1.6.-14.8.' isn't a line, a page, a route or days"]
}

test "weekdays and periods each hold until their own kind replaces them, or another line begins" {
  expect under([
    "Linja 12  M-P  Koulupäivinä",
    "Sivu 2  Linja 12  P",
    "1.6.-15.8.",
    "Ympäri vuoden",
    "Ei koulupäivinä",
    "Linja 14",
    "1.6.-15.8.\nLinja 15  L",
  ])
    == [
      "Mon-Fri; koulupäivinä",
      "Fri; koulupäivinä",
      "Fri; 1.6.-15.8.",
      "Fri",
      "Fri; not koulupäivinä",
      "Mon-Sun",
      "Sat; 1.6.-15.8.",
    ]
}

test "a period that's parted from a line's heading is refused, unless the line has its own" {
  parted = "Koulupäivinä\n{each("# ei liikennettä\n", "\u{c}")}Linja 14"
  expect under(["{parted}  {each("", "M-P")}"])[0].starts_with("1:1 these days are parted")
  expect under(["{parted}  Ympäri vuoden"]) == ["Mon-Sun"]
  expect under(["L\n#\nLinja 14  1.6.-15.8."])[0].starts_with("1:1 these days are parted")
}

test "the letters before a period are checked against the legend" {
  expect under(["P koulupäivinä\nP = la"])[0].starts_with("1:1 a legend changes what 'P' means")
}

test "a continuation needs the same periods in its heading, in any order" {
  upper = "Koulupäivinä  1.10.-30.4.\nTurku  6.00\nJatkuu    2\nSivu 2  "
  expect days_in_school_year("{upper}{each("", "01.10.-30.4.  koulupäivinä")}\nAura   6.30")
    == ["Mon-Fri; koulupäivinä; 1.10.-30.4."]

  other = each("Koulupäivinä", "Ympäri vuoden", "Koulupäivinä  ei 1.10.-30.4.")
  expect days_in_school_year("{upper}{other}\nAura   6.30")[0].starts_with("3:11 page 2 should")
}

test "a repeat says so if it has lost only some of a weekday's dates" {
  pages = "M-P 1.6.-30.9.\nTurku  5.00  hourly  7.00\nAura   5.30          7.30\n"
  (printed, repeat) = each(
    ("Ti ympäri vuoden", "Mon,Wed-Fri; 1.6.-30.9."),
    ("Koulupäivinä", "Mon-Fri; 1.6.-30.9.; with exceptions"),
    ("M-P 1.10.-30.4.", "Mon-Fri; 1.6.-30.9."),
    ("M-P 1.5.-31.10.", "Mon-Fri; 1.6.-30.9."),
  )

  found = days_in_school_year("{pages}{printed}\n{two_stops}")
  expect found[1] == repeat
  expect found.size == if printed == "M-P 1.5.-31.10." { 3 } else { 4 }
}

test "the heading's periods come first, and then the letters' from the top" {
  expect days_in_school_year("""
    1.10.-30.4.
    Päivät    y     x     w
    Turku  6.00x 7.00y 8.00x
    Aura   6.30  7.30  8.30
    x = Koulupäivinä
    y = pe ei 1.1.-31.1.
    w = 01.10.-30.04.
    """)
    == [
      "Fri; 1.10.-30.4.; not 1.1.-31.1.; koulupäivinä",
      "Fri; 1.10.-30.4.; koulupäivinä; not 1.1.-31.1.",
      "Mon-Fri; 1.10.-30.4.; koulupäivinä",
    ]
}

test "a letter can only restrict, and has to leave a date" {
  table_text = "Koulupäivinä\nTurku  6.00x\nAura   6.30\nx = "
  expect days_in_school_year(table_text + each("la", "ei koulupäivinä"))
    == ["2:8 the calendar leaves this journey no date to run on"]
  meaning = each("ympäri vuoden", "la ympäri vuoden", "lomalla", "koulupäivinä 1.10.-30.4.")
  expect days_in_school_year(table_text + meaning)
    == ["4:5 '{meaning}' isn't a list of weekdays, a period, or weekdays and then a period"]
}

test "legends agree on a letter only if they give it the same period" {
  pages = "x = 1.6.-15.8.\nSivu 2\nTurku  6.00x\nAura   6.30\nSivu 3\nx = "
  expect days_in_school_year(pages + "01.06.-15.08.") == ["Mon-Sun; 1.6.-15.8."]
  other = each("ei 1.6.-15.8.", "1.6.-16.8.", "ma-su")
  expect days_in_school_year(pages + other)[0].starts_with("3:8 other pages disagree")
  expect days_in_school_year("x = 1.6.-15.8.\nx = {other}")
    == ["2:1 'x' already means other days on this page"]
}

test "a letter's period isn't lost in a list, a range or a heading" {
  legend = "Aura   6.30\nP = pe koulupäivinä\nK = koulupäivinä"
  expect days_in_school_year("Turku  6.00{each("P+L", "M-P", "M,K")}\n{legend}")[0]
    .contains("has a meaning of its own")
  expect days_in_school_year("{each("P", "K")}\nTurku  6.00\n{legend}")[0]
    .starts_with("1:1 a legend changes")
  expect days_in_school_year("Turku  6.00M-K\n{legend}") == ["Mon-Wed"]
}

fn continued(first: Str, second: Str) -> List<Text> {
  days_in_school_year("""
    Turku  23.50{first}
    Jatkuu     2
    Sivu 2
    Aura   {second}
    x = koulupäivinä
    y = ei koulupäivinä
    z = pe koulupäivinä
    w = ti-la koulupäivinä
    """)
}

test "a continuation's letters may omit the journey's period" {
  expect continued("x", each("23.55", "23.55x", "23.55M-P", "23.55M-S", "0.05Ti-L", "0.05w"))
    == ["Mon-Fri; koulupäivinä"]
  expect continued("z", each("23.55z", "23.55P", "0.05L")) == ["Fri; koulupäivinä"]
}

test "a continuation's letters can't add a period, or change the weekdays" {
  expect continued(each("", "M-P", "y"), "23.55x")
    == ["4:8 this column is for 'koulupäivinä', but it continues a journey that isn't"]
  expect continued("x", each("23.55z", "23.55M-L", "23.55Ti-L", "0.05L"))[0]
    .ends_with("but it continues a journey for Mon-Fri")
  expect continued("z", "23.55x")
    == ["4:8 this column is for Mon-Sun, but it continues a journey for Fri"]
}

test "periods with no date in common make no night bus, and bound no panel" {
  legend = "x = koulupäivinä\ny = ei koulupäivinä"
  book = calendar_file.read(helpers.school_calendar)
  expect helpers.journeys("Turku  23.00x  0.30y  0.40\nAura   23.30   1.00   1.10\n{legend}", book)
      .map(line => "{line.last_bytes(5)}")
    == ["23:30", "01:00", "25:10"]
  expect days_in_school_year("Turku  6.00x  hourly  8.00y\nAura   6.30           8.30\n{legend}")
    == ["1:15 the journeys on each side of this panel have no day in common"]
}
