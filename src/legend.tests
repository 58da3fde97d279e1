import ./helpers { journeys, two_stops }
import ./misprint { Misprint }
import ./pages { outline }

fn meaning(text: Str, letters: Str, page: Int) -> Text {
  pages.read(text).legend.meaning_of(letters, page, Place { line: 1, column: 1 }).days.label()
}

test "a page's own legend comes first, then the others', and then the usual letters" {
  text = "A = ma ja ke\nK = M-P\n| = ei pysähdy\nSivu 2\nA = lauantaisin"
  expect meaning(text, "A", 1) == "Mon,Wed"
  expect meaning(text, "A", 2) == "Sat"
  expect meaning(text, "K", 2) == "Mon-Fri"
  expect meaning(text, "S", 2) == "Sun"
  expect meaning(text, "A", 3) fails Misprint { .. }
  expect meaning(text, "B", 1) fails Misprint { message: "'B' isn't a time or a day letter", .. }
}

test "a legend has to name weekdays, and only once" {
  expect pages.read("K = koulupäivinä") fails Misprint {
    message: "'koulupäivinä' isn't a list of weekdays",
    ..,
  }

  expect pages.read("A = L\nA = S") fails Misprint { place: Place { line: 2, column: 1 }, .. }
}

test "a letter's meaning isn't lost for sharing its line with the bar's" {
  expect pages.read(
    "Turku  6.00K\nAura   6.30\n| = ei pysähdy    K = koulupäivinä"
  ) fails Misprint { place: Place { line: 3, column: 19 }, .. }
}

test "only a sign's own explanation is passed over, and nothing else on its line" {
  entry = "{each("|", "│", "-", "...", "=")} = {each("ohittaa", "ei pysähdy", "no stop, see note")}"
  expect outline("{two_stops}{entry}\n{two_stops}") == outline("{two_stops}{two_stops}")

  more = each(
    "  K = ma-pe",
    ", K = ma-pe",
    " K=ma-pe",
    "  K: ma-pe",
    "  Sunnuntaisin",
    " = = =",
    "    Sivu 2",
    "    Jatkuu 2",
  )

  expect outline("{two_stops}{entry}{more}\n{two_stops}") fails Misprint {
    place: Place { line: 3, .. },
    ..,
  }
}

test "a letter that the legend has changed doesn't get its usual day in a list or a range" {
  expect meaning("K = ma-pe", "K+L", 1) fails Misprint { .. }
  expect meaning("S = Saturdays", "M-S", 1) fails Misprint { .. }
}

test "a list or a range is read only if the legend agrees with the usual letters" {
  // The legend is on the column's own page, or on another.
  page = each(1, 2)
  letter = each(days.Weekday.all).label
  defined = each("Mon", "Fri", "Sun", "Sat,Sun", "Mon-Fri")
  legend_line = "{letter} = {defined}"
  (list, range) = each(
    ("{letter},Wed", "{letter}-Wed"),
    ("Wed+{letter}", "Wed–{letter}"),
    ("Tue-Thu,{letter}", "Tue—{letter},Thu-Fri"),
  )

  if defined == letter {
    expect meaning(legend_line, list, page) == meaning("", list, page)
  } else {
    expect meaning(legend_line, list, page) fails Misprint { .. }
  }

  // A letter for several days can't be the end of a range, so there it's the usual day.
  if defined == letter or defined is "Sat,Sun" | "Mon-Fri" {
    expect meaning(legend_line, range, page) == meaning("", range, page)
  } else {
    expect meaning(legend_line, range, page) fails Misprint { .. }
  }

  expect meaning("{legend_line}\n{list} = Sat", list, page) == "Sat"
}

const hash_as_letter =
  "# begins a remark, so it can't be a day letter. Use another, here and over its columns"

test "# as a day letter doesn't turn its row and its legend into remarks" {
  expect journeys("""
    Linja 12
              #     L
    Turku  6.00  7.00
    Aura   6.30  7.30

    # = sunnuntaisin
    """)
    == ["6:1 {hash_as_letter}"]
}

test "a legend's line is read or refused, whatever its letter is" {
  (indent, column) = each(("", 1), ("   ", 4), ("\t", 9), ("\u{a0}", 2), ("\u{c} ", 2))
  letter = each("#", "x", "*", "†", "7")
  entry = "{letter}{each(" ", "   ", "\t")}={each(" ", "   ")}{each("su", "Sundays", "su  ")}"
  expect journeys("       {letter}\n{two_stops}{indent}{entry}")
    == if letter == "#" {
      ["4:{column} {hash_as_letter}"]
    } else {
      ["Sun: Turku 06:00, Aura 06:30"]
    }
}

test "what follows \"# =\" makes it a legend only if it's a word" {
  word = each("su", " koulupäivinä", " (la)", " 1-5", " ei aja 24.12. eikä 7.75")
  expect journeys("{two_stops}# ={word}") == ["3:1 {hash_as_letter}"]

  remark = each(
    "#",
    "# =",
    "# ==========",
    "# = = =",
    "# = ----",
    "# == Linja 12 ==",
    "# ==Linja 12==",
    "# x = la",
    "#= la",
    "## = la",
    "# 7.75 \u{1b}",
  )

  expect journeys("{two_stops}{each("", "  ", "\t")}{remark}") == journeys(two_stops)
}
