import ./clock
import ./helpers { journeys, starts }
import ./timetable

test "a bus in the small hours belongs to the evening that's printed before it" {
  expect starts("""
    Päivät  M-P    M-P     P      P      L     M-P
    Turku  3.30  23.40  0.20   3.59   0.20   4.00
    Aura   3.55   0.05  0.45   4.25   0.45   4.25
    """)
    == [
      "Mon-Fri: Turku 03:30",
      "Mon-Fri: Turku 23:40",
      "Fri: Turku 24:20",
      "Fri: Turku 27:59",
      "Sat: Turku 00:20",
      "Mon-Fri: Turku 04:00",
    ]
}

test "the evening may be on an earlier page of the same route" {
  evening = "Turku  23.00\nAura   23.25\nSivu 2\n"
  expect starts("{evening}Turku  0.20\nAura   0.45")[1] == "Mon-Sun: Turku 24:20"
  expect starts("{evening}Aura   0.20\nTurku  0.45")[1] == "Mon-Sun: Aura 00:20"
  expect starts("{evening}Linja 2\nTurku  0.20\nAura   0.45")[1] == "Mon-Sun: Turku 00:20"
}

test "a continued column counts by its time as followed" {
  overnight = "Turku  22.00\nJatkuu     2\nSivu 2\nVuoro          9\n"
  expect starts("{overnight}Oulu   2.00  3.30\nKemi   3.30  5.00")[1] == "Mon-Sun: Oulu 27:30"
  expect starts("{overnight}Oulu  23.00  0.30\nKemi   0.30  2.00")[1] == "Mon-Sun: Oulu 24:30"

  // One that hasn't crossed midnight is no evening bus.
  early = overnight.replace("22.00", " 1.00")
  expect starts("{early}Oulu   2.00  3.30\nKemi   3.30  5.00")[1] == "Mon-Sun: Oulu 03:30"
}

test "an evening doesn't count for a table that shares only one end with its own" {
  evening = "Turku  23.00\nAura   23.25\nSivu 2\n"
  expect starts("{evening}Turku  0.20\nKyrö   0.45")[1] == "Mon-Sun: Turku 00:20"
  expect starts("{evening}Kyrö   0.20\nAura   0.45")[1] == "Mon-Sun: Kyrö 00:20"
}

fn beside_continuation(time: Str, words: Str) -> List<Text> {
  journeys("""
    Linja 12  Sivu 1
    Vuoro       1
    Päivät      P
    Turku   23.30
    Aura    23.55
    Jatkuu      2

    Linja 12  Sivu 2
    Vuoro       1                   3     5
    Päivät      P                   P     L
    Kyrö    {time.pad_start(5)}  {words.pad_end(12)}  0.50  0.55
    Loimaa   0.30                1.10  1.15
    """)
}

test "a bus on the right of a continuation that has crossed midnight is a night bus" {
  time = each("0.10", "24.10")
  continued = "Fri: Turku 23:30, Aura 23:55, Kyrö 24:10, Loimaa 24:30"
  repeated = "Fri: Turku 23:50, Aura 24:15, Kyrö 24:30, Loimaa 24:50"
  (friday, saturday) = ("Fri: Kyrö 24:50, Loimaa 25:10", "Sat: Kyrö 00:55, Loimaa 01:15")
  expect beside_continuation(time, "") == [continued, friday, saturday]
  expect beside_continuation(time, "joka 20 min") == [continued, repeated, friday, saturday]
}

table Origin | stop: Str {
  turku      | "Turku "
  raisio     | "Raisio"
}

type Steps = Int where 0 <= it <= 12

// A bus on the last page. One with an origin is continued from the first, and perhaps the second.
// The steps are of 20 minutes.
data Bus {
  steps_after_previous: Steps,
  steps_on_the_way: Steps,
  origin: Origin?,
  has_middle_page: Bool,
  closes_panel: Bool,
}

type Evening = List<Bus> where 2 <= it.size <= 4

// `is_past_24` tells, from the bus's number and its times as printed, whether to print 24.10.
fn print_evening(buses: [Bus], is_past_24: fn(Int, Int, Int) -> Bool) -> Text {
  var first = "", middle = "", numbers = "Vuoro", aura = "Aura ", kyro = "Kyrö ", time = 22 * 60
  for number, bus in buses {
    time += 20 * bus.steps_after_previous
    var arrival = time % clock.day
    if bus.origin is some(origin) {
      start = (time - 20 * bus.steps_on_the_way) % clock.day
      first += "Vuoro     {number}\n{origin.stop}  {clock.format(start)}\n"
      if bus.has_middle_page {
        first += "Jatkuu    2\n"
        middle += "Vuoro     {number}\nLieto   {clock.format(arrival)}\nJatkuu    3\n"
      } else {
        first += "Jatkuu    3\n"
      }

      if is_past_24(number, start, arrival) { arrival += clock.day }
    }

    numbers += "{number}".pad_start(15)
    aura += "  {if number > 0 and bus.closes_panel { "hourly" } else { "      " }}  "
    aura += clock.format(arrival)
    kyro += clock.format((time + 10) % clock.day).pad_start(15)
  }

  "{first}Sivu 2\n{middle}Sivu 3\n{numbers}\n{aura}\n{kyro}\n"
}

test "a continuation past midnight gives the same journeys as 0.10 or as 24.10" (buses: Evening) {
  expect journeys(print_evening(buses, (_, start, arrival) => arrival < start))
    == journeys(print_evening(buses, (_, _, _) => false))
}

test "a night bus that closes a panel is found even if its continuation is printed past 24.00" {
  expect journeys("""
    Vuoro       1
    Turku   23.30
    Jatkuu      2

    Vuoro       3
    Raisio   0.20
    Jatkuu      2

    Sivu 2
    Vuoro       1              3
    Aura    23.50  hourly  {each(" 0.50", "24.50")}
    Kyrö     0.10           1.10
    """)
    == [
      "Mon-Sun: Turku 23:30, Aura 23:50, Kyrö 24:10",
      "Mon-Sun: Raisio 24:20, Aura 24:50, Kyrö 25:10",
    ]
}

test "a bus that's moved into the night may have its continuation as 0.10 or as 24.10" (
  buses: Evening,
) {
  text = print_evening(buses, (_, _, _) => false)

  // Pages that are refused don't say which buses are moved.
  found = timetable.read(text) catch _ { return }
  past_24 = print_evening(buses, (number, _, _) => found.journeys.any(trip => {
    trip.service.number == "{number}" and trip.calls[trip.calls.size - 2].arrives >= clock.day
  }))

  expect journeys(past_24) == journeys(text)
}

// Gives the start of the last journey, which begins at 0.30 on a later page.
fn after_panel(first: Str, last_time: Str, heading: Str) -> Text {
  found = starts("""
    Linja 4  M-P
    Turku  {first.pad_start(5)}  hourly
    Aura   {first.pad_start(5)}  klo {last_time} asti
    Sivu 2  {heading}
    Turku   0.30
    Aura    0.50
    """)
  found[found.size - 1]
}

test "a last time makes a night bus just as a column with the left journey's days would" {
  expect after_panel("6.00", each("12.31", "23", "0.10", "24.10"), each("", "P-S"))
    .ends_with("Turku 24:30")
  expect after_panel("6.00", "12.30", "") == "Mon-Fri: Turku 00:30"
  expect after_panel("1.00", "3", "") == "Mon-Fri: Turku 00:30"
  expect after_panel("6.00", "23", "L") == "Sat: Turku 00:30"
  expect after_panel("6.00", "23", "Linja 5") == "Mon-Sun: Turku 00:30"
}

test "a last time at a page's left edge counts for that page's columns" {
  expect starts(
    "Turku  6.00\nAura   6.20\nSivu 2\nTurku  joka 9 h     0.30\nAura   klo 23 asti  0.50"
  ) == ["Mon-Sun: Turku 06:00", "Mon-Sun: Turku 15:00", "Mon-Sun: Turku 24:30"]
}

test "a column on the right of a last time isn't moved as one that closes a panel is" {
  expect starts("Turku  22.00  hourly       5.30\nAura   22.20  klo 23 asti  5.50")
    == ["Mon-Sun: Turku 22:00", "Mon-Sun: Turku 23:00", "Mon-Sun: Turku 05:30"]
  expect starts("Turku  6.00  hourly      0.30\nAura   6.20  klo 7 asti  0.50")
    == ["Mon-Sun: Turku 06:00", "Mon-Sun: Turku 07:00", "Mon-Sun: Turku 00:30"]
}

test "a night bus's last time is in the same night" {
  page = "Turku  23.00  0.30  hourly\nAura   23.20  0.50  klo # asti"
  expect starts(page.replace("#", each("2", "26")))
    == ["Mon-Sun: Turku 23:00", "Mon-Sun: Turku 24:30", "Mon-Sun: Turku 25:30"]
  expect starts(page.replace("#", "5"))
    == ["1:21 this panel's last time leaves no room for a repeat"]
}

test "an evening column on a journey's later page moves the whole journey" {
  expect journeys("""
    Perjantaisin
    Tori     6.00  0.30
    Koulu    6.30  1.00
    Jatkuu      2     2
    Sivu 2
    Vuoro              7
    Koulu    6.35  23.35  {each(" 1.05", "25.05")}
    Satama   7.00  23.55   1.30
    """)[1]
    == "Fri: Tori 24:30, Koulu 25:00-25:05, Satama 25:30"
}

test "a night bus that a later page moves may have the next day's letters there" {
  page = "Tori  0.30P\nJatkuu   2\nSivu 2\nVuoro    7\nAura #  1.05L\nKyrö #  1.30"
  expect starts(page.replace("#", "23.35"))[0] == "Fri: Tori 24:30"
  expect starts(page.replace("#", "13.05")) == ["5:13 this column is for Sat"]
}

test "only an early bus's next-day letters wait for the later journeys' faults" {
  page = "Tori  0.30P\nJatkuu   2\nSivu 2\nAura  1.05#\nSivu 3\nKyrö  8.15\nSalo  8.05"
  expect journeys(page.replace("#", "L")) == ["7:7 time runs backward, from 08:15 to 08:05"]

  wrong_days = each(
    page.replace("#", "S"),
    page.replace("#", "L").replace("0.30", "4.30").replace("1.05", "5.05"),
  )
  expect journeys(wrong_days)[0].starts_with("4:7 this column is for")
}

test "a continuation that's a whole day into its journey isn't in the small hours" {
  expect starts("""
    Tori   0.30
    Koulu 12.00
    Lieto 23.00
    Jatkuu    2
    Sivu 2
    Vuoro     7
    Aura  23.35  1.05
    Kyrö  23.55  1.30
    """)[0]
    == "Mon-Sun: Tori 00:30"
}

test "a journey that comes back to its route isn't moved by its own last time" {
  expect starts("""
    Tori   3.30  joka 9 h
    Koulu  3.35  klo 22 asti
    Tori   3.40
    Jatkuu    2
    Sivu 2
    Tori   3.45
    Aura   3.50
    Tori   3.55
    """)
    == ["Mon-Sun: Tori 03:30", "Mon-Sun: Tori 12:30", "Mon-Sun: Tori 21:30"]
}
