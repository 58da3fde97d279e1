// Makes up buses that run over several pages, in any order on each, and expects just the right ones
// to be moved into the night. Those are worked out without any of the reader's code.
import ./timetable

const day = 24 * 60

// These lie around 4.00, and around 12 hours after the small hours.
table Start    | time: Int {
  after_twelve | 30
  before_two   | 110
  before_four  | 220
  four         | 240
  midday       | 750
  afternoon    | 940
  late         | 1430
}

table Step | minutes: Int {
  at_once  | 0
  brief    | 1
  longer   | 20
}

table Letters | printed: Str | week: u8 {
  blank       | ""           | 0b1111111
  weekdays    | "M-P"        | 0b0011111
  saturday    | "L"          | 0b0100000
}

type Rank = Int where 0 <= it < 4

// `ranks` has its place among the columns of each page that it's on. Each takes it a step longer.
data Bus {
  start: Start,
  step: Step,
  letters: Letters,
  ranks: [Rank?; 3],
  has_last_time: Bool,
  counts_past_24: Bool,
}

type Buses = List<Bus> where 1 <= it.size <= 5

// Pages with the same one are the same route.
type Route = Int where 0 <= it < 3

// `time` is when the column begins, unless its bus is moved.
data Column { number: Int, bus: Bus, page: Int, route: Route, time: Int, is_first: Bool }

// A panel is beside a bus's first column, and always has this last time.
const last_hour = 40

fn Column.has_panel(self) -> Bool { @bus.has_last_time and @is_first }

fn columns_of(buses: [Bus], routes: [Route; 3]) -> List<Column> {
  var columns = List<Column>()
  for number, bus in buses {
    for page, rank in bus.ranks {
      if rank is none { continue }
      above = bus.ranks[..page].count(earlier => earlier is not none)
      time = bus.start.time + above * bus.step.minutes
      columns.push(Column { number, bus, page, route: routes[page], time, is_first: above == 0 })
    }
  }

  columns.sorted_by(column => (column.page, column.bus.ranks[column.page] else 0))
}

fn night_buses(columns: [Column]) -> Set<Int> {
  var moved = Set<Int>()
  for _ in columns {
    for at, column in columns {
      follows_evening = columns[..at].any(earlier => {
        begins = earlier.time + if moved.has(earlier.number) { day } else { 0 }
        earlier.route == column.route
          and earlier.number != column.number
          and (earlier.bus.letters.week & column.bus.letters.week) != 0
          and (if earlier.has_panel() { last_hour * 60 } else { begins }) > column.time + 12 * 60
      })

      if column.time < 4 * 60 and follows_evening { _ = moved.add(column.number) }
    }
  }

  moved
}

fn print_row(label: Str, cells: [Text]) -> Text {
  "{label.pad_end(8)}{cells.map(cell => cell.pad_end(30)).join("")}\n"
}

fn print_pages(columns: [Column], moved: Set<Int>) -> Text {
  var text = ""
  for own in columns.chunks_by(column => column.page) {
    times = own.map(column => {
      followed = column.time + if moved.has(column.number) { day } else { 0 }
      time = if column.bus.counts_past_24 and not column.is_first {
        followed
      } else {
        column.time % day
      }

      "{time / 60}.{(time % 60).zero_pad(2)}"
    })

    panels =
      own.map(column => if column.has_panel() { "      joka 9 h klo {last_hour} asti" } else { "" })
    feet = own.map(column => {
      next =
        columns.first_where(other => other.number == column.number and other.page > column.page)
      if next is some(later) { "{later.page}" } else { "" }
    })

    text += "Sivu {own[0].page}\n" + print_row("Vuoro", own.map(column => "{column.number}"))
    text += print_row("Päivät", own.map(column => "{column.bus.letters.printed}"))
    text += print_row("Tori {own[0].route}", times) + print_row("", panels)
    text += print_row("Aura {own[0].route}", times)
    if feet.any(foot => not foot.is_empty()) { text += print_row("Jatkuu", feet) }
  }

  text
}

test "a bus is moved just if it follows an evening on one of its pages" (
  buses: Buses,
  routes: [Route; 3],
) {
  columns = columns_of(buses, routes)
  if columns.is_empty() { return }
  moved = night_buses(columns)
  printed = timetable.read(print_pages(columns, moved)).journeys.filter(trip => not trip.is_repeat)
  for column in columns {
    trip = printed.first_where(found => found.service.number == "{column.number}")
      else panic("each bus is a journey")
    above = columns.count(other => other.number == column.number and other.page < column.page)
    expect trip.calls[2 * above].leaves
      == column.time + if moved.has(column.number) { day } else { 0 }
  }
}
