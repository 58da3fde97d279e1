import ./helpers { journeys }

fn starts(text: Str) -> List<Text> { journeys(text).map(line => "{line.cut(',').0}") }

test "a bus in the small hours belongs to the evening that's printed before it" {
  expect starts("""
    Päivät  M-P    M-P     P      P      L     M-P
    Turku  3.30  23.40  0.20   3.59   0.20   4.00
    Aura   3.55   0.05  0.45   4.25   0.45   4.25
    """)
    == [
      "Mon-Fri: Turku 03:30",
      "Mon-Fri: Turku 23:40",
      "Fri: Turku 24:20",
      "Fri: Turku 27:59",
      "Sat: Turku 00:20",
      "Mon-Fri: Turku 04:00",
    ]
}

test "the evening may be on an earlier page of the same route" {
  evening = "Turku  23.00\nAura   23.25\nSivu 2\n"
  expect starts("{evening}Turku  0.20\nAura   0.45")[1] == "Mon-Sun: Turku 24:20"
  expect starts("{evening}Aura   0.20\nTurku  0.45")[1] == "Mon-Sun: Aura 00:20"
  expect starts("{evening}Linja 2\nTurku  0.20\nAura   0.45")[1] == "Mon-Sun: Turku 00:20"
}

test "a continued column counts as printed, and not as a day later" {
  overnight = "Turku  22.00\nJatkuu     2\nSivu 2\nVuoro          9\n"
  expect starts("{overnight}Oulu   2.00  3.30\nKemi   3.30  5.00")[1] == "Mon-Sun: Oulu 03:30"
  expect starts("{overnight}Oulu  23.00  0.30\nKemi   0.30  2.00")[1] == "Mon-Sun: Oulu 24:30"
}

test "an evening doesn't count for a table that shares only one end with its own" {
  evening = "Turku  23.00\nAura   23.25\nSivu 2\n"
  expect starts("{evening}Turku  0.20\nKyrö   0.45")[1] == "Mon-Sun: Turku 00:20"
  expect starts("{evening}Kyrö   0.20\nAura   0.45")[1] == "Mon-Sun: Kyrö 00:20"
}
