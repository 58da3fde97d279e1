import ./timetable

fn sheet_of(pages: Str, name: Str) -> Text {
  found = timetable.read(pages)
  departure_sheet(found, found.stops.find(name) else panic("the stop is printed"), :every_day)
}

test "a sheet explains times from 24:00 on, if any bus on it has one" {
  expect sheet_of("Turku  23.30  23.40\nAura    0.00  23.55", "Turku").contains(after_midnight)
  expect not sheet_of("Turku  23.30\nAura   23.59", "Turku").contains(after_midnight)
}

test "a circular route departs from its first stop once" {
  pages = "Tori   6.00\nKoulu  6.15\nTori   6.30"
  var written = List<u8>()
  write_journeys(timetable.read(pages), bytes => written.extend(bytes))
  expect written.utf8_lossy() == """
    journey,line,trip,days,page,source,stop,arrival,departure
    1,,,Mon-Sun,1,printed,Tori,06:00,06:00
    1,,,Mon-Sun,1,printed,Koulu,06:15,06:15
    1,,,Mon-Sun,1,printed,Tori,06:30,

    """

  expect sheet_of(pages, "Tori") == """
    Departures from Tori

    Time   Days     Line  Trip  To    Arrives
    06:00  Mon-Sun              Tori  06:30

    """
}

test "a stop is one stop, and is found, even if its capitals are spelled differently" {
  pages = "Straße   6.00\nAura     6.30\nSivu 2\nSTRASSE  7.00\nAura     7.30"
  expect sheet_of(pages, each("Straße", "strasse"))
    == sheet_of(pages.replace("STRASSE", "Straße "), "Straße")
}
