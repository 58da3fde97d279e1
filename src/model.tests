// Makes up a day's service, prints it as pages, and expects to read the same service back. The
// expected journeys are worked out from the made-up service alone, without any of the reader's
// code.
import ./days { Weekday }
import ./helpers { journeys }
import ./sheet
import ./timetable

const stop_names: List<Text> = ["Turku", "Lieto as.", "Aura", "Pöytyä", "Oripää"]

// All of these include Friday, so that any two columns can bound a panel.
table Letters | printed: Str | label: Str | has_saturday: Bool {
  blank       | ""           | "Mon-Sun"  | true
  weekdays    | "M-P"        | "Mon-Fri"  | false
  weekend     | "P-S"        | "Fri-Sun"  | true
  legend      | "x"          | "Wed,Fri"  | false
}

type FirstBus = Int where 4 * 60 <= it < 24 * 60
type Headway = Int where 1 <= it <= 40

// Four of these are under twelve hours, past which a leg over midnight is refused as a misprint.
type RunningTime = Int where 0 <= it < 180
type Middle = Int where 1 <= it <= 3

// The first and last stops are always served. `runs` has the minutes from each stop to the next.
data Bus {
  after_previous: Headway,
  letters: Letters,
  runs: [RunningTime; 4],
  passes: [Bool; 3],
  repeats_every: Headway?,
}

// Six headways can't take the last bus past four in the morning.
type Buses = List<Bus> where 1 <= it.size <= 6

data Style {
  aligns_right: Bool,
  counts_past_24: Bool,
  last_stop_of_page: Middle?,
  repeats_stop: Bool,
}

data Run { bus: Bus, start: Int }

fn Run.time_at(self, stop: Int) -> Int? {
  if 1 <= stop <= 3 and @bus.passes[stop - 1] { return none }
  @start + @bus.runs[..stop].sum(minutes => Int(minutes))
}

fn printed_runs(first: FirstBus, buses: Buses) -> List<Run> {
  var start: Int = first
  buses.map(bus => {
    run = Run { bus, start }
    start += bus.after_previous
    run
  })
}

fn all_runs(printed: [Run]) -> List<Run> {
  var runs = List<Run>()
  for at, run in printed {
    runs.push(run)
    if run.bus.repeats_every is some(minutes) and printed.get(at + 1) is some(next) {
      for start in run.start + 1..next.start {
        if (start - run.start) % minutes == 0 { runs.push(Run { ..run, start }) }
      }
    }
  }

  runs
}

fn print_row(
  label: Str,
  printed: [Run],
  style: Style,
  has_panels: Bool,
  cell: fn(Int, Run) -> Text,
) -> Text {
  var line = label + " ".repeat(12 - label.char_count())
  for at, run in printed {
    text = cell(at, run)
    line += if style.aligns_right { text.pad_start(5) } else { text.pad_end(5) }
    var gap = ""
    if has_panels and at + 1 < printed.size and run.bus.repeats_every is some(minutes) {
      gap = "joka {minutes} min"
    }

    line += " {gap.pad_end(12)}"
  }

  line + "\n"
}

fn print_stops(printed: [Run], first: Int, last: Int, style: Style) -> Text {
  var page = print_row("Vuoro", printed, style, false, (at, _) => "{at + 1}")
  page += print_row("Päivät", printed, style, false, (_, run) => run.bus.letters.printed)
  for stop in first..=last {
    page += print_row(stop_names[stop], printed, style, stop == first, (_, run) => {
      time = run.time_at(stop) else return "|"
      hour = if style.counts_past_24 { time / 60 } else { time / 60 % 24 }
      "{hour}.{(time % 60).zero_pad(2)}"
    })
  }

  page
}

fn print_pages(printed: [Run], style: Style) -> Text {
  legend = "x = ke ja pe\n"
  split = style.last_stop_of_page else return print_stops(printed, 0, 4, style) + legend
  top = print_stops(printed, 0, split, style)
    + print_row("Jatkuu", printed, style, false, (_, _) => "2")
  bottom = print_stops(printed, if style.repeats_stop { split } else { split + 1 }, 4, style)
  "{top}{legend}Sivu 2\n{bottom}"
}

fn describe(run: Run) -> Text {
  var calls = List<Text>()
  for stop, name in stop_names {
    if run.time_at(stop) is some(time) {
      calls.push("{name} {(time / 60).zero_pad(2)}:{(time % 60).zero_pad(2)}")
    }
  }

  "{run.bus.letters.label}: {calls.join(", ")}"
}

test "pages read back as the service that they were printed from" (
  first: FirstBus,
  buses: Buses,
  style: Style,
) {
  printed = printed_runs(first, buses)
  expect journeys(print_pages(printed, style)) == all_runs(printed).map(describe)
}

test "Saturday's sheet has the buses that stop there that day" (
  first: FirstBus,
  buses: Buses,
  style: Style,
) {
  printed = printed_runs(first, buses)
  found = timetable.read(print_pages(printed, style))
  saturday_runs = all_runs(printed).filter(run => run.bus.letters.has_saturday)
  for at, name in stop_names {
    expected = saturday_runs.filter(_ => at < 4).filter_map(run => run.time_at(at)).sorted()
    stop = found.stops.find(name) else panic("every stop is printed")
    expect sheet.departures(found.journeys, stop, Weekday.saturday).map(bus => bus.time) == expected
  }
}
