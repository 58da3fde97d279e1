import ./helpers { journeys }

const two_stops = "Turku  6.00\nAura   6.30\n"

fn refusal(line: Int, column: Int, phrase: Str) -> List<Text> {
  ["{line}:{column} '{phrase}' isn't a line, a page, a route or days"]
}

test "a restriction that has a dash in it isn't taken for a route" {
  (before, phrase) = each(
    ("Linja 12  ", "PYHÄ- JA JUHLAPÄIVINÄ"),
    ("Linja 12  ", "Ma-pe, ei aattoina"),
    ("Linja 12  ", "Maanantai-Perjantai:"),
    ("Linja 12  ", "Maanantaista-Perjantaihin"),
    ("Linja 12  ", "Turku - Aura (M-P)"),
    ("Linja 12 ", "Turku - Aura (M-P)"),
    ("Linja 12  ", "Koulupäivinä 15.8.-31.5."),
    ("Sivu 3  ", "Koulupäivinä 15.8.-31.5."),
    ("Linja 12  Turku - Aura  ", "Maanantai-Perjantai:"),
  )
  expect journeys("{before}{phrase}\n{two_stops}") == refusal(1, before.size + 1, phrase)
}

test "a route may name the stops of any page, in any case" {
  expect journeys("""
    Linja 12  TURKU - LIETO AS. - KYRÖ  Lauantaisin  Sivu 1
    Turku, las  6.00
    Lieto as.   6.15
    Jatkuu         2

    Sivu 2
    Aura     6.30
    Kyrö th  6.45
    """)
    == ["Sat: Turku, las 06:00, Lieto as. 06:15, Aura 06:30, Kyrö th 06:45"]
}

test "a route may name places that aren't stops" {
  expect journeys("Linja 12  Keskusta - Ylä-Kauvatsa  Ma - Pe\n{two_stops}")
    == ["Mon-Fri: Turku 06:00, Aura 06:30"]
}
