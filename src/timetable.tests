import ./helpers { journeys }
import ./row
import ./clock

test "each column is a journey, wherever it begins and ends" {
  expect journeys("""
    Turku         5.30   6.00
    Lieto         5.45     |    7.15
    Aura   tulo   5.55   6.20   7.25
           lähtö  6.00          7.25
    Oripää        6.30     -    7.55
    """)
    == [
      "Mon-Sun: Turku 05:30, Lieto 05:45, Aura 05:55-06:00, Oripää 06:30",
      "Mon-Sun: Turku 06:00, Aura 06:20",
      "Mon-Sun: Lieto 07:15, Aura 07:25, Oripää 07:55",
    ]
}

test "letters restrict the heading's days, from above the first time or beside it" {
  expect journeys("""
    Maanantaista lauantaihin
    Päivät  M-P
                   P-S
    Turku   5.30   6.00     A    8.00L  9.00
    Lieto   5.45   6.15   7.15   8.15   9.15
    Aura                  7.25
    A = tiistaisin ja torstaisin
    """)
      .map(line => "{line.cut(':').0}")
    == ["Mon-Fri", "Fri,Sat", "Tue,Thu", "Sat", "Mon-Sat"]
}

test "letters that can't be trusted are refused" {
  expect journeys("Turku  6.00X\nLieto  6.15") == ["1:8 'X' isn't a time or a day letter"]
  expect journeys("M-P\nTurku  6.00L\nLieto  6.15")
    == ["2:8 'L' leaves this journey no day to run on"]
  expect journeys("Turku  6.00\nLieto  6.15L")
    == ["2:8 'L' isn't a time, and day letters can't be below a column's first time"]
  expect journeys("Turku  5.00    l\nLieto  5.15  6.15\nAura         6.25")
    == ["1:16 'l' could be a bar or Saturday: write | or L"]
}

test "a misprinted or misplaced time is refused" {
  expect journeys("Turku  8.15\nLieto  8.05") == ["2:8 time runs backward, from 08:15 to 08:05"]
  expect journeys("Turku  8.15\nLieto  8.30\nAura         8.40")
    == ["3:14 this column has times at fewer than two stops"]
}

expect journeys(each("", "# remark\nLinja 12\n")) == ["1:1 there's no timetable here"]

test "a letter means what its own page says" {
  page = "Turku  6.00A\nAura   6.25\nA = "
  expect journeys("{page}la\nSivu 2\n{page}su")
    == ["Sat: Turku 06:00, Aura 06:25", "Sun: Turku 06:00, Aura 06:25"]
}

test "a row of departures with no name doesn't take one from the table before" {
  expect journeys("Turku  6.00\nAura   6.25\nSivu 2\nlähtö  7.00\nKyrö   7.20")
    == ["4:1 this row has no stop name"]
}

test "pages may be in English, with any kind of bar" {
  expect journeys("""
    Line 12  Saturdays and Sundays  Page 1
    Trip          1               3
    Days        Sat             Sat
    Turku      6:00  hourly    8:00
    Lieto         {each("|", "│", "¦", "‖")}            8:15
    Aura  arr  6:25            8:25
          dep  6:30            8:30
    Continues     2
    Page 2
    Trip          1
    Kyrö       6:45
    """)
    == [
      "Sat: Turku 06:00, Aura 06:25-06:30, Kyrö 06:45",
      "Sat: Turku 07:00, Aura 07:25-07:30, Kyrö 07:45",
      "Sat: Turku 08:00, Lieto 08:15, Aura 08:25-08:30",
    ]
}

test "\"Jatkuu\" at the top of a page doesn't cut the journey after its first stop" {
  expect journeys("""
    Vuoro      1
    Turku   6.00
    Jatkuu     2
    Sivu 2
    Jatkuu
    Vuoro      1
    Aura    6.30
    Oripää  6.50
    Säkylä  7.10
    """)
    == ["5:1 this row has to be under the columns that continue"]
}

test "day letters at the foot of a page don't restrict the next page's buses" {
  expect journeys("Turku   6.00\nAura    6.30\nPäivät     L\n\u{c}Kyrö    7.00\nOripää  7.10")
    == ["3:1 {row.not_understood}"]
}

test "an arrival that's printed above its stop's name isn't given to the stop before" {
  expect journeys("""
    Turku       6.00  7.00
    Lieto       6.10  7.10
         tulo   6.20  7.20
    Aura lähtö  6.25
    Kyrö        6.40
    """)
    == ["3:6 this row has no stop name"]
}

const small_l = "'l' could be the digit 1 or Saturday: write 1 or L"

test "a badly copied 10.40 isn't Saturday's 0.40" {
  expect journeys("Turku  l0.40\nAura   11.05") == ["1:8 {small_l}"]
}

test "a time with l in place of any 1 is refused" {
  printed = clock.format(each(0..24) * 60 + each(0, 11, 40)).replace(":", each(".", ":"))
  at = each(0..printed.size)
  if printed[at] != '1' { return }
  found = journeys("Turku  {printed[..at]}l{printed[at + 1..]}\nAura   24.00")
  expect found.size == 1 and found[0].starts_with("1:")
}

test "a small l is refused just where it touches the front of a time" {
  (time, legend) = (each("0.40", "10:40"), each("", "l = la"))
  before = each("", "M-", "P,", "ä")
  expect journeys("Turku  {before}l{time}\nAura   11.05\n{legend}")
    == ["1:{8 + before.char_count()} {small_l}"]

  saturday = each("L{time}", "la{time}", "{time}l")
  expect journeys("Turku  {saturday}\nAura   11.05\n{legend}")[0].starts_with("Sat: Turku ")
}
