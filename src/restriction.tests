import ./calendar_file

// It begins on a Wednesday.
const sample_calendar = calendar_file.read("""
  voimassa = 26.12.1990-3.1.1991
  arkisin = ma-la
  Koulupäivinä = arkisin 27.12.1990 - 31.12.1990,2.1.1991, 28.12.1990
  la lomalla = 3.1.1991
  lomalla = 29.12.1990-1.1.1991
  28.12.1990 = su
  30.12.1990 = ma
  26.12.1990 = -
  """)

// Shows the weekdays, the period, and the day of the month of each of its dates.
fn read(text: Str, calendar: Calendar = sample_calendar) -> Text {
  found = parse(text, calendar) else return "refused"
  var words = List<Text>()
  if found.weekdays is some(named) { words.push("{named.days.label()} ({named.words})") }
  if found.extent is :all_year { words.push("all year") }
  if found.extent is :during(named) {
    words.push("{named.label}:")
    for at, date in calendar.span {
      if named.dates.has(at) { words.push("{date.day}") }
    }
  }

  words.join(" ")
}

test "a period has its dates that count as its weekdays, and is spelled as in the calendar" {
  expect read(each("koulupäivinä", "KOULUPÄIVINÄ")) == "Koulupäivinä: 27 29 30 31 2"
  expect read("Ei koulupäivinä") == "not Koulupäivinä: 28 1 3"
}

test "a season includes its ends, may run over New Year, and is spelled as printed" {
  expect read("30.12.-1.1.") == "30.12.-1.1.: 30 31 1"
  expect read("02.01. – 29.2.") == "02.01. – 29.2.: 2 3"
  expect read("2.1.-2.1.") == "2.1.-2.1.: 2"
  expect read("ei 3.1.-1.1.") == "not 3.1.-1.1.: 2"
}

test "a season comes again each year" {
  years = calendar_file.read("voimassa = 1.1.1991-31.3.1993")
  expect read("28.2.-1.3.", years) == "28.2.-1.3.: 28 1 28 29 1 28 1"
  expect read("29.2.-29.2.", years) == "29.2.-29.2.: 29"
}

test "weekdays come before a period, and the longer name wins" {
  expect read("Arkisin") == "Mon-Sat (Arkisin)"
  expect read("Arkisin ei 3.1. - 1.1.") == "Mon-Sat (Arkisin) not 3.1. - 1.1.: 2"
  expect read("la ja su lomalla") == "Sat,Sun (la ja su) lomalla: 29 30 31 1"
  expect read("la lomalla") == "la lomalla: 3"
  expect read("S YMPÄRI VUODEN") == "Sun (S) all year"
}

expect read(each("lomalla su", "su, lomalla", "su ja lomalla", "lomalla 1.1.-2.1.")) == "refused"
expect read(each("ei", "ei su", "ei ei lomalla", "ei ympäri vuoden", "vain lomalla")) == "refused"
expect read(each("1.1.", "1.1.-2.1", "1.1.-30.2.", "0.1.-2.1.", "1.1.1991-2.1.1991")) == "refused"
expect read(each("1.1.-2.1.", "ympäri vuoden", "arkisin"), calendar.one_week) == "refused"
