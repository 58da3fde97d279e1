import ./helpers { journeys }

test "a column is followed by its number, over any number of pages" {
  expect journeys("""
    Sivu 1
    Vuoro       1      3      5
    Päivät    M-P      L      P
    Turku    5.30   6.00  23.30
    Aura     5.55   6.25  23.55
    Jatkuu      2             2

    Sivu 2
    Vuoro       5      7      1
    Aura     0.05   7.00   5.55
    Oripää      |   7.30   6.30
    Jatkuu      3

    Sivu 3
    Vuoro       5
    Säkylä   1.00
    """)
    == [
      "Mon-Fri: Turku 05:30, Aura 05:55, Oripää 06:30",
      "Sat: Turku 06:00, Aura 06:25",
      "Fri: Turku 23:30, Aura 23:55-24:05, Säkylä 25:00",
      "Mon-Sun: Aura 07:00, Oripää 07:30",
    ]
}

test "columns without numbers go on in order" {
  expect journeys(
    "Turku  5.30  6.00  7.00\nAura   5.55  6.25  7.25\nJatkuu    2           2\n"
      + "\u{c}Kyrö   6.10  7.40"
  )
    == [
      "Mon-Sun: Turku 05:30, Aura 05:55, Kyrö 06:10",
      "Mon-Sun: Turku 06:00, Aura 06:25",
      "Mon-Sun: Turku 07:00, Aura 07:25, Kyrö 07:40",
    ]
}

test "the same number under another heading is another journey" {
  expect journeys(
    "M-P\nVuoro     1\nTurku  5.30\nJatkuu    2\nSivu 2\nVuoro     1\nAura   5.55\n"
      + "Lauantaisin\nVuoro     1\nTurku  8.00\nAura   8.25"
  ) == ["Mon-Fri: Turku 05:30, Aura 05:55", "Sat: Turku 08:00, Aura 08:25"]
}

fn continued(first: Str, second: Str) -> List<Text> {
  journeys("Turku  {first}\nJatkuu    2\nSivu 2\nAura   {second}")
}

test "the next page's day letters never move the service day" {
  expect continued("23.50P", each("0.15", "0.15P", "0.15L")) == ["Fri: Turku 23:50, Aura 24:15"]
  expect continued("23.50S", "0.15M") == ["Sun: Turku 23:50, Aura 24:15"]
  expect continued("22.50P", "23.15L")
    == ["4:8 this column is for Sat, but it continues a journey for Fri"]
}

test "a continuation that's missing, unclear or backward is refused" {
  wanted = "2:11 page 2 should have 1 column without a number for this line and these days"
  expect continued("5.30", "6.00  7.00") == ["{wanted}, but it has 2"]
  expect journeys("Turku  5.30\nJatkuu    2") == ["{wanted}, but it has 0"]
  expect journeys("Turku  5.30\nJatkuu    1") == ["2:11 page 1 isn't a later page"]
  expect journeys("Aura   6.00\nSivu 2\nTurku  5.30\nJatkuu    1")
    == ["4:11 page 1 isn't a later page"]
  expect continued("5.30", "5.20") == ["4:8 time runs backward, from 05:30 to 05:20"]
}

test "the next day's letters are allowed from the stroke of midnight" {
  expect continued("23.50P", "0.00L") == ["Fri: Turku 23:50, Aura 24:00"]
  expect continued("23.50P", "23.59L")
    == ["4:8 this column is for Sat, but it continues a journey for Fri"]
}

test "a column with two numbers or two feet is refused" {
  expect journeys("Vuoro     1\nVuoro     3\nTurku  5.30\nAura   5.55")
    == ["2:11 this column has two numbers"]
  expect journeys("Turku  5.30\nJatkuu    2\nJatkuu    3\nSivu 2\nAura   5.55")
    == ["3:11 this column continues twice"]
}

test "the next day's letters are allowed even if the heading doesn't have that day" {
  weekdays = "M-P\nTurku  23.50{each("", "M-P")}\nJatkuu    2\nSivu 2\nAura   0.15Ti-L"
  expect journeys(weekdays) == ["Mon-Fri: Turku 23:50, Aura 24:15"]
  expect journeys("M-P\nTurku  23.50P\nJatkuu    2\nSivu 2\nAura   0.15L")
    == ["Fri: Turku 23:50, Aura 24:15"]
}

// The days are sets of bits, with Monday in the lowest.
type Week = Int where 1 <= it < 128

fn letters_of(week: Int) -> Text {
  var letters = List<Text>()
  for at, letter in ["M", "Ti", "K", "To", "P", "L", "S"] {
    if ((week >> at) & 1) == 1 { letters.push(letter) }
  }

  letters.join(",")
}

test "a journey keeps its days if its continuation has them or the next ones, and no others" (
  heading: Week,
  own: Week,
  other: Week,
) {
  week = heading & own
  next_days = ((week << 1) | (week >> 6)) & 127
  (time, is_past_midnight) = each(("23.59", false), ("0.15", true))
  unlettered =
    "{letters_of(heading)}\nTurku  23.50{letters_of(own)}\nJatkuu    2\nSivu 2\nAura   {time}"
  if week == 0 {
    expect journeys(unlettered) == ["2:8 '{letters_of(own)}' leaves this journey no day to run on"]
    return
  }

  later = each(Int(own), next_days, Int(other))
  found = journeys(unlettered + letters_of(later))
  if (later & heading) == week or (is_past_midnight and later == next_days) {
    expect found == journeys(unlettered)
    expect found[0].contains(": Turku 23:50, Aura ")
  } else {
    expect found[0].starts_with("5:8 ")
  }
}

const no_page = "this row names no page. Put the page's number under each column that continues"

test "\"Jatkuu...\" doesn't leave each half of a column as a journey" {
  expect journeys("""
    Linja 12  Sivu 1
    Turku  6.00
    Aura   6.30
    Jatkuu...

    Linja 12  Sivu 2
    Aura   6.35
    Kyrö   6.50
    """)
    == ["4:1 {no_page}"]
}

test "under a foot some column goes on, or else the foot is refused" {
  indent = each("", " ")
  label = each("Jatkuu", "JATKUU:", "Jatkuu...", "Jatkuu…", "Jatkuu sivulla", "Continued on page")
  foot = "{(indent + label).pad_end(19)}"
  (left, right) = (each("", "-", "....", "->", "ens.", "2"), each("", "-", "....", "->", "2"))
  upper = "Turku               6.00  7.00\nAura                6.30  7.30\n"
  found = journeys(
    "{upper}{foot} {left.pad_end(6)}{right}\nSivu 2\n" + match (left, right) {
      ("2", "2") => "Aura  6.35  7.35\nKyrö  6.50  7.50"
      else => "Aura  7.35\nKyrö  7.50"
    }
  )

  if left != "2" and right != "2" {
    expect found == ["3:{indent.size + 1} {no_page}"]
  } else if left is "->" | "ens." or right == "->" {
    expect found.size == 1 and found[0].ends_with("isn't a page number")
  } else {
    expect found.size == 2
    expect found.map(line => line.contains("Kyrö")) == [left == "2", right == "2"]
  }
}

test "a badly copied page number is pointed at" {
  expect journeys("Turku  6.00\nJatkuu   2o") == ["2:10 '2o' isn't a page number"]
}

test "a continuation's wrong letters are reported before a later journey's fault" {
  expect journeys("Tori  6.00P\nJatkuu   2\nSivu 2\nAura  6.30L\nSivu 3\nKyrö  7.00")
    == ["4:7 this column is for Sat, but it continues a journey for Fri"]
}
