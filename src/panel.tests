import ./clock
import ./helpers { journeys, starts_from }

test "a panel repeats the journey on its left, with its days and skipped stops" {
  expect journeys("""
    Päivät    M-P              M-L
    Turku   23.10  ja sitten  0.10
    Lieto     |    joka 20.   0.25
    Aura    23.35  minuutti   0.40
    """)
    == [
      "Mon-Fri: Turku 23:10, Aura 23:35",
      "Mon-Fri: Turku 23:30, Aura 23:55",
      "Mon-Fri: Turku 23:50, Aura 24:15",
      "Mon-Sat: Turku 24:10, Lieto 24:25, Aura 24:40",
    ]
}

test "a column can close one panel and open the next" {
  expect starts_from(
    "Turku",
    "Turku  6.00  tunnin  8.00  30 min  9.00\nAura   6.25  välein  8.25  välein  9.25",
  ) == ["06:00", "07:00", "08:00", "08:30", "09:00"]
}

test "a panel can run through the evening or the night" {
  expect starts_from(
    "Turku",
    "Turku  6.00  joka 8 h  0.30  1.00\nAura   6.25            0.55  1.25",
  ) == ["06:00", "14:00", "22:00", "24:30", "25:00"]
  expect starts_from("Turku", "Turku  23.30  joka 3 h  5.30\nAura   23.55            5.55")
    == ["23:30", "26:30", "29:30"]
}

test "an early bus from further up the route doesn't stretch its panel over a whole day" {
  expect journeys("""
    Turku                     3.55
    Aura   4.10  joka 20 min  4.50
    Kyrö   4.30               5.10
    """)
    == [
      "Mon-Sun: Aura 04:10, Kyrö 04:30",
      "Mon-Sun: Aura 04:30, Kyrö 04:50",
      "Mon-Sun: Turku 03:55, Aura 04:50, Kyrö 05:10",
    ]
}

test "nor does one that arrives at the first stop before the other has left" {
  expect starts_from(
    "Turku",
    """
      Turku t.  3.00               3.20
      Turku l.  3.30  joka 10 min  3.50
      Kyrö      4.30               4.50
      """,
  ) == ["03:00-03:30", "03:10-03:40", "03:20-03:50"]
}

test "a panel at a page's edge runs up to the route's next page" {
  first = "Turku  6.00  hourly\nAura   6.25\n"
  second = each("Turku  8.00\nAura   8.25", "Turku  hourly  8.00\nAura           8.25")
  expect starts_from("Turku", "{first}Sivu 2\n{second}") == ["06:00", "07:00", "08:00"]
}

fn continued(words: Str) -> List<Text> {
  journeys("""
    Turku  6.00  hourly     8.00
    Jatkuu    2                2
    Sivu 2
    Aura   6.25  {words.pad_end(9)}  8.25
    """)
}

test "a panel repeats the whole of a continued journey, once" {
  expect continued(each("", "hourly")) == [
    "Mon-Sun: Turku 06:00, Aura 06:25",
    "Mon-Sun: Turku 07:00, Aura 07:25",
    "Mon-Sun: Turku 08:00, Aura 08:25",
  ]

  expect continued("every 2 h") == ["4:14 the panel on line 1 repeats the same journey differently"]
}

test "a repeat that's printed further on isn't written twice" {
  page = "Turku  6.00  hourly  7.05  7.00\nAura   6.25          7.20  7.25"
  expect starts_from("Turku", page) == ["06:00", "07:05", "07:00"]
  expect starts_from("Turku", page.replace("7.00", "7.00M-L"))
    == ["06:00", "Sun: Turku 07:00", "07:05", "Mon-Sat: Turku 07:00"]
}

test "a panel with an open end or unknown words is refused" {
  expect journeys("Turku  6.00  hourly\nAura   6.25")
    == ["1:14 a repeat panel needs a printed journey on each side"]
  expect journeys("Turku  hourly  6.00\nAura           6.25")
    == ["1:8 a repeat panel needs a printed journey on each side"]
  expect journeys("Turku  6.00  usein  9.00\nAura   6.25         9.25")
    == ["1:14 'usein' isn't in a column, and doesn't say how often service repeats"]
}

test "a panel runs through the evening even if it's only on its journeys' later page" {
  expect starts_from(
    "Turku",
    """
      Turku  6.00            0.30
      Jatkuu    2               2
      Sivu 2
      Aura   6.25  joka 8 h  0.55
      """,
  ) == ["06:00", "14:00", "22:00", "24:30"]
}

type TimeOfDay = Int where 0 <= it < clock.day
type RunningTime = Int where 0 <= it < 300

fn printed(time: Int) -> Text { clock.format(time % clock.day) }

test "a panel gives the same journeys on whichever of their pages it's printed" (
  opening: TimeOfDay,
  closing: TimeOfDay,
  running_time: RunningTime,
) {
  var found = List<List<Text>>()
  for (first, second) in [("hourly", "      "), ("      ", "hourly"), ("hourly", "hourly")] {
    read = journeys("""
      Turku  {printed(opening)}  {first}  {printed(closing)}
      Jatkuu     2              2
      Sivu 2
      Aura   {printed(opening + running_time)}  {second}  {printed(closing + running_time)}
      """)

    // A refusal points at the panel, wherever that is.
    found.push(read.map(line => "{line.cut(' ').1 else ""}"))
  }

  expect found[1] == found[0] and found[2] == found[0]
}

// Where each of a panel's characters is printed, if it's spelled downward.
type RowKind = with_times | with_dashes | by_itself

// Prints a table that has a piece of a panel in each row. The panel begins at 1:17.
fn print_panel(pieces: [Text], kind_of: fn(Int) -> RowKind) -> Text {
  var text = ""
  for at, piece in pieces {
    (name, time) = ("Tie {at}".pad_end(8), at.zero_pad(2))
    text += match if at == 0 { RowKind.with_times } else { kind_of(at) } {
      :with_times => "{name}6.{time}    {piece.pad_end(30)}9.{time}\n"
      :with_dashes => "{name}   -    {piece.pad_end(30)}-\n"
      :by_itself => "                {piece}\n"
    }
  }

  "{text}Aura    6.50{" ".repeat(34)}9.50\n"
}

fn downward(words: Str) -> List<Text> { words.replace(" ", "").char_list().map(c => "{c}") }

test "a range of minutes that's spelled downward isn't read as one number" {
  kind = each(RowKind.all)
  expect journeys(print_panel(downward("5-7 MIN VÄLEIN"), _ => kind)) == [
    "1:17 '5 - 7 M I N V Ä L E I N' isn't in a column, and doesn't say how often service repeats",
  ]
}

// Gives when each journey begins, or else the place of the misprint.
fn outcome(text: Str) -> List<Text> {
  starts_from("Turku", text)
    .map(line => "{if line.starts_with("Mon-Sun") { line[..] } else { line.cut(' ').0 }}")
}

// `#` stands for a drawn number.
table Wording  | text: Str {
  plain        | "# MIN VÄLEIN"
  ordinal      | "JOKA #. MINUUTTI"
  abbreviated  | "# MIN. VÄLEIN"
  hyphenated   | "AT #-MINUTE INTERVALS"
  half_hourly  | "HALF-HOURLY"
  range        | "#-7 MIN VÄLEIN"
  long_dash    | "JOKA 5–# MIN"
  longer_dash  | "JOKA #—#. MINUUTTI"
  spaced_range | "EVERY # - 20 MIN"
  dotted_range | "EVERY #…20 MIN"
  decimal      | "#.5 TUNNIN VÄLEIN"
  comma        | "#,5 TUNNIN VÄLEIN"
}

type Number = Int where 1 <= it <= 59

test "a panel means the same spelled downward as written across" (
  number: Number,
  kinds: [RowKind; 8],
) {
  words = each(Wording.all).text.replace("#", "{number}")
  expect outcome(print_panel(downward(words), at => kinds[at % 8]))
    == outcome(print_panel([words], _ => :with_times))
}

test "a last time may stand anywhere in a panel that's spelled downward, and hides no dash" {
  (words, expected) = each(("60 MIN VÄLEIN", "06:00 07:00 09:00"), ("5-7 MIN VÄLEIN", "1:17"))
  var pieces = downward(words)
  pieces.insert(each(0..=pieces.size), "klo 7.00 asti")
  kind = each(RowKind.all)
  expect starts_from("Tie 0", print_panel(pieces, _ => kind))
      .map(line => "{line.cut(' ').0}")
      .join(" ")
    == expected
}

test "a rule or a leader that crosses a panel doesn't divide its number" {
  across = each("-".repeat(50), "- ".repeat(25), ". ".repeat(25), "Koulu {". ".repeat(20)}   -")
  text = print_panel(downward("15 MIN VÄLEIN"), _ => :with_times)
  expect journeys(text.replace("Tie 1 ", "{across}\nTie 1 ")) == journeys(text)
}

test "a dash in a panel is seen beside a leader and the columns' own dashes" {
  second = each("Lieto . . . . -    -", "Lieto ..... - - -", "Lieto    -    -    -")
  expect outcome("""
    Turku    6.00 5 9.00
    {second}
    Aura     6.20 7 9.20
                  M
                  I
                  N
    {"VÄLEIN".char_list().map(c => "              {c}").join("\n")}
    """)
    == ["1:15"]
}
