import ./helpers { journeys, starts_from }
import ./misprint { Misprint }
import ./row
import ./timetable

// The panel begins at 1:16.
fn hourly(first: Str, words: Str) -> List<Text> {
  starts_from(
    "Tori",
    "Tori    {first.pad_start(5)}  joka tunti\nSatama  {first.pad_start(5)}  {words}",
  )
}

const no_room = "1:16 this panel's last time leaves no room for a repeat"

test "repeats go up to and including the last time, which needn't be on the beat" {
  time = each("8", "08", "8.00", "8:00", "08.59")
  expect hourly("6.00", "klo {time} asti") == ["06:00", "07:00", "08:00"]
  expect hourly("6.00", "klo {each("7", "7.59")} asti") == ["06:00", "07:00"]
  expect hourly("6.00", "klo {each("6.59", "6", "5", "4")} asti") == [no_room]
}

test "a last time is in the night that follows if it's before 4.00 and the first time" {
  expect hourly("23.30", "klo {each("0.30", "24.30", "1", "25")} asti") == ["23:30", "24:30"]
  expect hourly("23.30", "klo 3.59 asti").last() == "27:30"
  expect hourly("23.30", "klo 4 asti") == [no_room]
  expect hourly("1.00", "klo 3 asti") == ["01:00", "02:00", "03:00"]
  expect hourly("1.00", "klo 1 asti") == [no_room]
  expect hourly("1.00", "klo 0.59 asti").last() == "24:00"
}

test "a last time may be in any case, and have a panel's punctuation" {
  words = each("KLO 7 ASTI", "Klo 7.00 asti.", "(klo 7 asti)", "klo. 7 asti,", "ja klo 7 asti")
  expect hourly("6.00", words) == ["06:00", "07:00"]
}

test "any other time of day in a panel is refused" {
  words = each(
    "klo # jälkeen",
    "klo #",
    "# asti",
    "klo  # asti",
    "klo #  asti",
    "klo #\n               asti",
    "kello # asti",
    "klo # saakka",
    "until #",
    "klo #L asti",
    "klo 7-# asti",
    "klo 7 jälkeen klo # asti",
    "ei klo # asti",
  )

  expect timetable.read(
    "Tori     6.00  joka tunti\nSatama   6.20  {words.replace("#", each("9", "9.00"))}"
  ) fails Misprint { .. }
}

test "an impossible last time is refused" {
  expect hourly("6.00", "klo {each("48", "930", "+9", "9.3")} asti")[0].starts_with("1:16 'joka")
  expect hourly("6.00", "klo 9.75 asti") == ["2:20 9.75 isn't a time"]
}

test "a panel that can't have its last time is refused at its first word" {
  expect hourly("6.00", "klo 9 asti klo {each("9", "11.00")} asti")
    == ["1:16 this panel has more than one last time"]
  expect starts_from("Tori", "Tori     6.00  klo 6.30 asti\nSatama   6.20  joka tunti") == [no_room]
  expect journeys("Tori     6.00  klo 9.00 asti\nSatama   6.20")
    == ["1:16 'klo 9.00 asti' isn't in a column, and doesn't say how often service repeats"]
  expect starts_from("Tori", "Tori    joka tunti     6.00\nSatama  klo 9.00 asti  6.20")
    == ["1:9 a repeat panel needs a printed journey on its left"]
}

test "a last time may be in any row that a panel's words may" {
  middle = each(
    "               klo 7.00 asti",
    "Koulu       -  klo 7.00 asti",
    "Koulu       |  klo 7.00 asti",
    "  lähtö     -  klo 7.00 asti",
  )

  expect starts_from("Tori", "Tori     6.00  joka tunti\n{middle}\nSatama   6.20")
    == ["06:00", "07:00"]
  expect journeys("Vuoro       1  klo 7.00 asti\nTori     6.00  joka tunti\nSatama   6.20")
    == ["1:16 'klo 7.00 asti' belongs to a repeat panel, so it can't be in this row"]
  expect journeys("Tori     6.00  joka tunti\nKoulu          klo 7.00 asti\nSatama   6.20")
    == ["2:1 {row.not_understood}"]
}

test "a last time belongs to no column, even one that it overlaps" {
  expect journeys("""
    Tori     6.00  joka tunti  7.30  9.00
    {" ".repeat(each(9..27))}klo 7.40 asti
    Satama   6.20              7.50  9.20
    """)
    == [
      "Mon-Sun: Tori 06:00, Satama 06:20",
      "Mon-Sun: Tori 07:00, Satama 07:20",
      "Mon-Sun: Tori 07:30, Satama 07:50",
      "Mon-Sun: Tori 09:00, Satama 09:20",
    ]
}

test "a stop's name has no last time in it" {
  expect journeys("Tori klo 9 asti  6.00\nSatama           6.20")
    == ["Mon-Sun: Tori klo 9 asti 06:00, Satama 06:20"]
  expect timetable.read("Tori klo 9.00 asti  6.00\nSatama              6.20") fails Misprint { .. }
}

test "a column on the right doesn't close the panel, and needs no day or stop in common" {
  expect starts_from(
    "Tori",
    """
      Päivät      L                    S
      Tori     6.00  joka tunti
      Koulu    6.10  klo 7 asti
      Aura                          5.00
      Satama                        5.20
      """,
  ) == ["Sat: Tori 06:00", "Sat: Tori 07:00", "Sun: Aura 05:00"]
}

test "a repeat gives way to the same bus on the right, and the others run past it" {
  page = "Tori     6.00  joka tunti  7.00\nSatama   6.20  klo 8 asti  7.20"
  expect starts_from("Tori", page) == ["06:00", "08:00", "07:00"]
  expect starts_from("Tori", page.replace("7.00", "7.00M-L"))
    == ["06:00", "Sun: Tori 07:00", "08:00", "Mon-Sat: Tori 07:00"]
}

test "a panel at a page's left edge repeats the route's last column" {
  expect starts_from(
    "Tori",
    "Tori  6.00\nAura  6.20\nSivu 2\nTori  joka tunti  9.00\nAura  klo 7 asti  9.20",
  ) == ["06:00", "07:00", "09:00"]
}

test "a last time is measured from its column's first time, even an arrival" {
  page = "Tori t.  5.50  joka tunti\nTori l.  6.00  klo 6.50 asti\nSatama   6.20"
  expect starts_from("Tori", page) == ["05:50-06:00", "06:50-07:00"]
  expect starts_from("Tori", page.replace("klo 6.50", "klo 6.49")) == [no_room]
}

test "a last time beside a continuation is measured from its first time as followed" {
  page = """
    Tori    23.30
    Jatkuu      2
    Sivu 2
    Koulu       |  joka tunti
    Aura    {each(" 0.10", "24.10")}  klo # asti
    Satama   0.30
    """

  expect starts_from("Tori", page.replace("#", each("2.09", "26.09", "1.10"))) == ["23:30", "24:30"]
  expect starts_from("Tori", page.replace("#", each("0.05", "1.09", "5")))
    == ["4:16 this panel's last time leaves no room for a repeat"]
}

test "a column of bars has no time to measure from" {
  (upper, lower) = ("Tori     6.00\nAura     6.20\n", "Koulu       |  hourly klo 9 asti\n")
  expect starts_from("Tori", "{upper}Jatkuu      2\nSivu 2\n{lower}")
    == ["5:16 the column before this panel has no time to measure from"]
  expect starts_from("Tori", "{lower}Jatkuu      2\nSivu 2\n{upper}")
    == ["1:16 the column before this panel has no time to measure from"]
}

// The panels begin at 1:16 and 4:16.
fn on_both_pages(upper: Str, lower: Str) -> List<Text> {
  journeys("""
    Tori     6.00  {upper.pad_end(20)}  9.00
    Jatkuu      2  {" ".repeat(20)}     2
    Sivu 2
    Satama   6.30  {lower.pad_end(20)}  9.30
    """)
}

test "a journey's pages may end its panel in different ways, if they give the same repeats" {
  upper = each("hourly", "hourly klo 8 asti", "hourly klo 8.59 asti")
  lower = each("", "hourly", "hourly klo 8.30 asti", "hourly klo 9 asti")
  expect on_both_pages(upper, lower) == [
    "Mon-Sun: Tori 06:00, Satama 06:30",
    "Mon-Sun: Tori 07:00, Satama 07:30",
    "Mon-Sun: Tori 08:00, Satama 08:30",
    "Mon-Sun: Tori 09:00, Satama 09:30",
  ]
}

test "panels that give one journey different repeats are refused" {
  (upper, lower) = each(
    ("hourly klo 8 asti", "hourly klo 8 asti"),
    ("hourly klo 8 asti", "hourly klo 9.30 asti"),
    ("hourly klo 8 asti", "every 2 h klo 9 asti"),
    ("hourly", "hourly klo 8 asti"),
    ("hourly klo 10 asti", "hourly"),
  )

  expect on_both_pages(upper, lower)
    == ["4:16 the panel on line 1 repeats the same journey differently"]
}

test "a panel at a page's edge is compared with the others once a column has closed it" {
  expect journeys("""
    Tori    6.00  hourly
    Koulu   6.10
    Jatkuu     2
    Sivu 2
    Satama  6.30  hourly klo 8 asti
    Sivu 3
    Tori    9.00
    Koulu   9.10
    """)
    == ["1:15 the panel on line 5 repeats the same journey differently"]
}

test "a panel's fault isn't hidden by the same journey's other panel" {
  expect on_both_pages("hourly klo 6.30 asti", each("hourly", "hourly klo 9 asti")) == [no_room]
  expect journeys("""
    Tori     6.00L  hourly klo 8 asti  9.00S
    Jatkuu      2                         2
    Sivu 2
    Satama   6.30   hourly             9.30
    """)
    == ["4:17 the journeys on each side of this panel have no day in common"]
}

// The bus on the right begins at Koulu.
fn beside_short_working(time: Str) -> List<Text> {
  starts_from(
    "Tori",
    "Tori     6.00  joka tunti\nKoulu    6.10  klo 8 asti  {time}\nSatama   6.20              7.40",
  )
}

test "a repeat gives way to a bus on the right that leaves with it where the two are compared" {
  expect beside_short_working("7.10") == ["06:00", "08:00", "Mon-Sun: Koulu 07:10"]
  time = each("7.00", "7.09", "7.11")
  expect beside_short_working(time)[..3] == ["06:00", "07:00", "08:00"]
}

test "a departure from the last stop doesn't tell a repeat from the bus on its right" {
  expect starts_from(
    "Tori",
    """
      Tori           6.00  joka tunti  8.00
      Satama  tulo   6.20  klo 8 asti  8.20
              lähtö  6.25                 -
      """,
  ) == ["06:00", "07:00", "08:00"]
}

test "the bus on the right is the route's next column, wherever that is, and no later one" {
  page = "Tori  6.00  hourly\nAura  6.20  klo 7 asti\nSivu 2\n"
  expect starts_from("Tori", "{page}Aura  7.00\nTori  7.20\nSunnuntaisin\nTori  7.00\nAura  7.25")
    == ["06:00", "Mon-Sat: Tori 07:00", "Mon-Sun: Aura 07:00", "Sun: Tori 07:00"]
  expect starts_from("Tori", "{page}Tori  6.30  7.00\nAura  6.50  7.25")
    == ["06:00", "07:00", "06:30", "07:00"]
}

test "a continued journey's repeats give way to the bus on the right of each of its panels" {
  expect starts_from(
    "Tori",
    """
      Vuoro       1                        2
      Tori     6.00  hourly klo 9 asti  7.00
      Koulu    6.10                     7.15
      Jatkuu      2
      Sivu 2
      Vuoro       1                           3
      Koulu    6.10  hourly klo 9.10 asti  8.10
      Satama   6.30                        8.35
      """,
  ) == ["06:00", "09:00", "07:00", "Mon-Sun: Koulu 08:10"]
}

test "two panels' buses are one only if they have the same line and calls" {
  first = "Linja 4\nTori  6.00  hourly\nAura  6.20  klo 8 asti\n"
  second = "Tori  7.30  joka 30 min\nAura  7.50  klo 8 asti"
  expect starts_from("Tori", "{first}Sivu 2\n{second}") == ["06:00", "07:00", "08:00", "07:30"]

  other = each("Linja 5\n{second}", "Sivu 2\n{second.replace("7.50", "7.51")}")
  expect starts_from("Tori", first + other) == ["06:00", "07:00", "08:00", "07:30", "08:00"]
}

test "a repeat that has given way to the bus on its right doesn't take a later panel's with it" {
  expect starts_from(
    "Tori",
    """
      Tori  6.00  hourly      7.00  6.30  joka 30 min
      Aura  6.20  klo 7 asti  7.25  6.50  klo 7 asti
      """,
  ) == ["06:00", "07:00", "06:30", "07:00"]
}
