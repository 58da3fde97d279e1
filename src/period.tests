import ./helpers { days_in_school_year }

const two_stops = "Turku  6.00\nAura   6.30\n"

// Puts a table under each heading.
fn under(headings: [Str]) -> List<Text> {
  days_in_school_year(headings.map(heading => "{heading}\n{two_stops}").join(""))
}

test "a heading gives a period, or weekdays and then a period" {
  expect under([each("Koulupäivinä", "   KOULUPÄIVINÄ", "Linja 12 Arkisin koulupäivinä")])
    == ["Mon-Fri; koulupäivinä"]
  expect under([each("L ei 1.10. - 30.4.", "Sivu 2  ei 1.10. - 30.4.  L")])
    == ["Sat; not 1.10. - 30.4."]
}

test "a heading's periods all hold, and each is written once" {
  expect under(["1.10.-30.4.  P koulupäivinä  01.10.–30.04.  Ympäri vuoden"])
    == ["Fri; 1.10.-30.4.; koulupäivinä"]
  expect under(["Koulupäivinä  1.6.-14.8."])
    == ["2:8 the calendar leaves this journey no date to run on"]
  expect under(["M-P koulupäivinä  L 1.6.-14.8."])
    == ["1:19 'L 1.6.-14.8.' isn't a line, a page, a route or days"]
}

test "weekdays and periods each hold until their own kind replaces them, or another line begins" {
  expect under([
    "Linja 12  M-P  Koulupäivinä",
    "Sivu 2  Linja 12  P",
    "1.6.-15.8.",
    "Ympäri vuoden",
    "Ei koulupäivinä",
    "Linja 14",
    "1.6.-15.8.\nLinja 15  L",
  ])
    == [
      "Mon-Fri; koulupäivinä",
      "Fri; koulupäivinä",
      "Fri; 1.6.-15.8.",
      "Fri",
      "Fri; not koulupäivinä",
      "Mon-Sun",
      "Sat; 1.6.-15.8.",
    ]
}

test "a period that's parted from a line's heading is refused, unless the line has its own" {
  parted = "Koulupäivinä\n{each("# ei liikennettä\n", "\u{c}")}Linja 14"
  expect under(["{parted}  {each("", "M-P")}"])[0].starts_with("1:1 these days are parted")
  expect under(["{parted}  Ympäri vuoden"]) == ["Mon-Sun"]
  expect under(["L\n#\nLinja 14  1.6.-15.8."])[0].starts_with("1:1 these days are parted")
}

test "the letters before a period are checked against the legend" {
  expect under(["P koulupäivinä\nP = la"])[0].starts_with("1:1 a legend changes what 'P' means")
}

test "a continuation needs the same periods in its heading, in any order" {
  upper = "Koulupäivinä  1.10.-30.4.\nTurku  6.00\nJatkuu    2\nSivu 2  "
  expect days_in_school_year("{upper}{each("", "01.10.-30.4.  koulupäivinä")}\nAura   6.30")
    == ["Mon-Fri; koulupäivinä; 1.10.-30.4."]

  other = each("Koulupäivinä", "Ympäri vuoden", "Koulupäivinä  ei 1.10.-30.4.")
  expect days_in_school_year("{upper}{other}\nAura   6.30")[0].starts_with("3:11 page 2 should")
}

test "a repeat says so if it has lost only some of a weekday's dates" {
  pages = "M-P 1.6.-30.9.\nTurku  5.00  hourly  7.00\nAura   5.30          7.30\n"
  (printed, repeat) = each(
    ("Ti ympäri vuoden", "Mon,Wed-Fri; 1.6.-30.9."),
    ("Koulupäivinä", "Mon-Fri; 1.6.-30.9.; with exceptions"),
    ("M-P 1.10.-30.4.", "Mon-Fri; 1.6.-30.9."),
    ("M-P 1.5.-31.10.", "Mon-Fri; 1.6.-30.9."),
  )

  found = days_in_school_year("{pages}{printed}\n{two_stops}")
  expect found[1] == repeat
  expect found.size == if printed == "M-P 1.5.-31.10." { 3 } else { 4 }
}
