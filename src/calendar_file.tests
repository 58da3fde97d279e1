import ./helpers { journeys }

const year = "voimassa = 1.6.1990-31.5.1991\n"

fn refusal(text: Str) -> Text {
  _ = read(text) catch Misprint(found) {
    return "{found.place.line}:{found.place.column} {found.message}"
  }

  "accepted"
}

test "a span includes both its ends, and has 1,000 days at most" {
  span = read("\n  # kesä\nVoimassa{each("=", " = ")}01.06.1990{each("-", " – ")}31.5.1991").span
  expect (span.size, "{span[0]}", "{span[364]}") == (365, "1990-06-01", "1991-05-31")
  expect read("voimassa = 1.1.1990-26.9.1992").span.size == 1000
  expect refusal("voimassa = 1.1.1990-27.9.1992") == "1:12 '1.1.1990-27.9.1992' is over 1,000 days"
  expect refusal("voimassa = 2.1.1990-1.1.1990") == "1:12 '2.1.1990-1.1.1990' runs backward"
}

test "the span comes first, and only once" {
  expect refusal(each("", "# tyhjä\n", "6.12.1990 = su\n{year}")) == "1:1 {needs_span}"
  expect refusal("voimassa = 1.6.1990-1.7.1990, 1.8.1990") == "1:12 {needs_span}"
  expect refusal("{year}VOIMASSA = 1.6.1990-2.6.1990") == "2:1 'VOIMASSA' is given twice"
}

test "an entry has words on each side of its equals sign" {
  expect refusal(year + each("6.12.1990", "6.12.1990 su", "6.12.1990 =", "= su", "="))
    == "2:1 this line isn't an entry, such as '6.12.1990 = su'"
}

test "a holiday is one real date of the span, and counts as one weekday or none" {
  date = each(
    "29.2.1991",
    "6.12.90",
    "6.12.",
    "6.l2.1990",
    "+6.12.1990",
    "1.1.1991-2.1.1991",
    "to 6.12.1990",
    "1990",
  )
  expect refusal("{year}{date} = su") == "2:1 '{date}' isn't a date"
  outside = each("31.5.1990", "1.6.1991")
  expect refusal("{year}{outside} = -") == "2:1 '{outside}' is outside the calendar's span"
  meaning = each("la-su", "--", "su # pyhä", "su = la")
  expect refusal("{year}6.12.1990 = {meaning}") == "2:13 '{meaning}' isn't one weekday, or a dash"
  expect refusal("{year}6.12.1990 = -\n06.12.1990 = -") == "3:1 '06.12.1990' is given twice"
}

test "a name is new, and doesn't mean days already" {
  names = "{year}arkisin = ma-pe\n"
  expect refusal("{names}ARKISIN = ma-pe") == "3:1 'ARKISIN' is given twice"
  name = each("L", "Lauantaisin", "la ja su", "joka päivä", "Maanantaista", "arkisin ja su")
  expect refusal("{names}{name} = la") == "3:1 '{name}' already means days"
  expect refusal("{names}{each("arkisin ja la", "1. jakso", "kesä 1990")} = ma-la") == "accepted"
}

test "a name isn't a period already" {
  name = each("ei lomalla", "la lomalla", "Ympäri vuoden")
  expect refusal("{year}lomalla = 1.1.1991\n{name} = {each("la", "2.1.1991")}")
    == "3:1 '{name}' already means days"
}

test "a period's dates are real and in the span, and its ranges run forward" {
  (printed, message) = each(
    ("22.2.1991-29.2.1991", "'29.2.1991' isn't a date"),
    ("1.10.-30.4.", "'1.10.' isn't a date"),
    ("2.1.1991-1.1.1991", "'2.1.1991-1.1.1991' runs backward"),
    ("31.5.1990-2.6.1990", "'31.5.1990-2.6.1990' is outside the calendar's span"),
    ("30.5.1991-1.6.1991", "'30.5.1991-1.6.1991' is outside the calendar's span"),
    ("la", "'la' isn't a date"),
  )

  expect refusal("{year}loma = 3.3.1991, {printed}") == "2:18 {message}"
  expect refusal("{year}loma = 3.3.1991,") == "2:8 '' isn't a date"
  expect refusal("{year}loma = vain 3.3.1991") == "2:8 'vain' isn't a list of weekdays"
}

test "an entry may use the names above it" {
  expect read("{year}pyhä = su\n6.12.1990 = Pyhä").holidays.values() == [some(Weekday.sunday)]
  expect refusal("{year}juhla = pyhä\npyhä = su") == "2:9 'pyhä' isn't a list of weekdays"
}

// Wednesday to Friday.
const three_days = "voimassa = 5.12.1990-7.12.1990\n"

test "a journey's days are those on which it has a date" {
  pages = "Turku  6.00\nAura   6.30"
  (holiday, label) = each(
    ("", "Wed-Fri"),
    ("6.12.1990 = Sunnuntai", "Wed,Fri,Sun"),
    ("6.12.1990 = pe", "Wed,Fri"),
    ("7.12.1990 = –", "Wed,Thu"),
  )

  expect journeys(pages, read(three_days + holiday)) == ["{label}: Turku 06:00, Aura 06:30"]
}

test "a printed journey with no date is refused, at its letters if it has any" {
  (calendar, message) =
    (read(three_days + "6.12.1990 = -"), "the calendar leaves this journey no date to run on")
  expect journeys("To\nVuoro     1\nTurku  6.00\nAura   6.30", calendar) == ["2:11 {message}"]
  expect journeys("Vuoro     1\nTurku  6.00To\nAura   6.30", calendar) == ["2:8 {message}"]
}

test "night buses and panels need a date in common, and not just a weekday" {
  calendar = read(three_days + "6.12.1990 = -")
  expect journeys("Turku  23.00K-To  0.30To-P\nAura   23.30      1.00", calendar)
    == ["Wed: Turku 23:00, Aura 23:30", "Fri: Turku 00:30, Aura 01:00"]
  expect journeys("Turku  6.00K-To  hourly  8.00To-P\nAura   6.30              8.30", calendar)
    == ["1:18 the journeys on each side of this panel have no day in common"]
}
