import ./clock
import ./helpers { journeys }
import ./misprint { Misprint }
import ./timetable

table Name | printed: Str {
  tori     | "Tori"
  lieto    | "Lieto as"
  aura     | "Ylä-Aura"
}

// What's printed right after a name.
table Leader  | printed: Str {
  nothing     | ""
  dot         | "."
  dots        | "....."
  ellipsis    | "……"
  dot_between | ".…"
  apart       | ". ...."
  spaced      | ". . ."
  raised      | "·····"
  dashes      | "-----"
  underscores | "._____"
}

table Above | printed: Str {
  nothing   | ""
  blank     | "\n"
  heading   | "Linja 4\n"
}

type Mark = departure | arrival | bar | dash | dots

// A word that stands between a name and its leader.
table Role | printed: Str {
  unsaid   | ""
  arrives  | " tulo"
  departs  | " lähtö"
}

data StopRow { above: Above, name: Name, role: Role, leader: Leader, mark: Mark }

type StopRows = List<StopRow> where it.size <= 8

// The times pass midnight, so the tables' routes matter too.
fn print_rows(rows: [StopRow]) -> Text {
  var text = ""
  for at, each_row in rows {
    time = clock.format((23 * 60 + 30 + 10 * at) % clock.day)
    text += each_row.above.printed
    text += "{each_row.name.printed}{each_row.role.printed}{each_row.leader.printed}".pad_end(22)
    text += match each_row.mark {
      :departure => "      {time}\n"
      :arrival => "tulo  {time}\n"
      :bar => "        |\n"
      :dash => "        -\n"
      :dots => "      .....\n"
    }
  }

  text
}

// Gives the journeys and the stop that each name finds, or else the line of the misprint.
fn outcome(rows: [StopRow], asked: Leader) -> Text {
  found = timetable.read(print_rows(rows)) catch Misprint(fault) { return "{fault.place.line}" }
  ending = asked.printed.cut(' ').0
  stops = Name.all.map(name => found.stops.find("{name.printed}{ending}") else -1)
  "{found.journeys.map(trip => trip.calls)} {stops}"
}

test "pages read the same whatever leaders follow their stops' names" (
  rows: StopRows,
  asked: Leader,
) {
  bare = rows.map(each_row => StopRow { ..each_row, leader: :nothing })
  expect outcome(rows, asked) == outcome(bare, :nothing)
}

test "a stop keeps its first spelling, and only the end of a name is a leader's" {
  var known = Stops.new()
  names = ["Linja-autoasema.", "LINJA-AUTOASEMA", "Tie 3", "Tie 3.", "Tie. 3", "Tie 3,", "Tie 3*"]
  expect names.map(name => known.add(name)) == [0, 0, 1, 1, 2, 3, 4]
  expect (known.name(0), known.name(1)) == ("Linja-autoasema.", "Tie 3")
  expect known.containing("e 3.") == ["Tie 3"]
}

test "a route may name a stop with a dot that its leader took, even if a legend has that word" {
  expect journeys("Linja 4  Tori - Lieto as.\nTori........ 6.00\nLieto as.... 6.10\nas. = la")
    == ["Mon-Sun: Tori 06:00, Lieto as 06:10"]
}
