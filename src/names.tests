import ./calendar_file
import ./helpers { journeys }

const sample_calendar = calendar_file.read("""
  voimassa = 1.6.1990-31.5.1991
  Arkisin = ma-la
  ma ja pyhinä = 6.12.1990
  pyhinä = su
  sunnuntai- ja pyhäpäivinä = pyhinä
  tori = ke
  tori ja halli = pe
  """)

fn label(text: Str) -> Text {
  sample_calendar.names.weekdays(text).map(days => days.label()) else "refused"
}

test "a name stands for its weekdays, in any case, alone or in a list" {
  expect label(each("arkisin", "ARKISIN", "ma-la")) == "Mon-Sat"
  expect label(each("la ja pyhinä", "PYHINÄ+L", "Lauantaisin, Sunnuntai- ja pyhäpäivinä"))
    == "Sat,Sun"
  expect label("tori ja halli") == "Fri"
  expect label("tori ja pyhinä") == "Wed,Sun"
}

expect label(
  each("arki", "pyhäpäivinä", "arkisin su", "ei arkisin", "arkisin,", "arkisin-su", "ma ja pyhinä")
) == "refused"

test "a heading and a legend may use a name, but a column can't" {
  expect journeys(
    "Linja 12  Arkisin\nTurku  6.00  7.00x\nAura   6.30  7.30\nx = tori",
    sample_calendar,
  ) == ["Mon-Sat: Turku 06:00, Aura 06:30", "Wed: Turku 07:00, Aura 07:30"]
  expect journeys("Sunnuntai- ja pyhäpäivinä\nTurku  6.00\nAura   6.30", sample_calendar)
    == ["Sun: Turku 06:00, Aura 06:30"]
  expect journeys("Päivät tori\nTurku  6.00\nAura   6.30", sample_calendar)
    == ["1:8 'tori' isn't a time or a day letter"]
}

test "a heading gives its weekdays once, and its letters are still checked against the legend" {
  expect journeys("Arkisin  Tori\nTurku  6.00\nAura   6.30", sample_calendar)
    == ["1:10 'Tori' isn't a line, a page, a route or days"]
  expect journeys("L ja pyhinä\nTurku  6.00\nAura   6.30\nL = pe", sample_calendar)[0]
    .starts_with("1:1 a legend changes what 'L ja pyhinä' means")
}
