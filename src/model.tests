// Makes up a service, prints it as pages, and expects to read the same service back. The expected
// output is worked out from the made-up service alone, without any of the reader's code.
import ./days { Weekday }
import ./report
import ./timetable

const day = 24 * 60
const stop_names: List<Text> = ["Turku", "Lieto as.", "Aura", "Pöytyä", "Oripää"]

// A set of weekdays, with Monday in the lowest bit.
type Week = u8

const every_day: Week = 0b1111111

table Letters | printed: Str | week: Week {
  blank       | ""           | 0b1111111
  weekdays    | "M-P"        | 0b0011111
  weekend     | "P-S"        | 0b1110000
  legend      | "x"          | 0b0010100
  sunday      | "S"          | 0b1000000
}

table Heading | printed: Str                  | week: Week {
  daily       | "Päivittäin"                  | 0b1111111
  weekdays    | "Maanantaista perjantaihin"   | 0b0011111
  saturdays   | "Lauantaisin"                 | 0b0100000
  weekend     | "Lauantaisin ja sunnuntaisin" | 0b1100000
  not_sundays | "M-L"                         | 0b0111111
}

table Line | printed: Str {
  main     | "12"
  branch   | "12A"
}

// Where a bus begins and ends, counted from the top of its table.
table Working | from: Int | to: Int {
  whole       | 0         | 4
  short_start | 1         | 4
  late_start  | 3         | 4
  short_end   | 0         | 3
  early_end   | 0         | 1
  middle      | 1         | 3
  one_leg     | 2         | 3
}

type FirstBus = Int where 0 <= it < day
type Headway = Int where 1 <= it <= 40

// Four of these are under twelve hours, past which a leg over midnight is refused as a misprint.
type RunningTime = Int where 0 <= it < 180
type Wait = Int where 0 <= it <= 10
type Middle = Int where 1 <= it <= 3

// What a bus does between its ends. It can only set down at a stop that has a row for arrivals.
type Halt = stops | passes | sets_down

// `runs` has the minutes from its arrival at each stop to its arrival at the next.
data Course { working: Working, runs: [RunningTime; 4], halts: [Halt; 3], wait: Wait }

// The minutes from a panel's first repeat to its last time.
type Slack = Int where 0 <= it <= 90

// A bus with no course of its own takes that of the one before.
data Bus {
  after_previous: Headway,
  letters: Letters,
  course: Course?,
  repeats_every: Headway?,
  slack: Slack?,
}

type Buses = List<Bus> where 1 <= it.size <= 6

type Width = Int where 1 <= it <= 5

// Where a panel is printed if its two columns are on different pages.
type Edge = after_left | before_right | both

data Style {
  aligns_right: Bool,
  counts_past_24: Bool,
  has_numbers: Bool,
  leaves_blanks: Bool,
  arrival_rows: [Bool; 5],
  last_stop_of_page: Middle?,
  repeats_stop: Bool,
  columns_on_first_page: Width?,
  edge: Edge,
  has_upper_pages_first: Bool,
  has_form_feeds: Bool,
  repeats_heading: Bool,
  repeats_letters: Bool,
}

// A section's first bus. One with none has that of the section before, so a repeat can match a bus
// under another heading.
data Opening { start: FirstBus, course: Course }

const first_opening = Opening {
  start: 3 * 60 + 30,
  course: Course { working: :late_start, runs: [10, 15, 15, 20], halts: [:stops; 3], wait: 2 },
}

// One direction of a line, under one heading. Its pages may leave out the line or the days.
data Section {
  line: Line?,
  heading: Heading?,
  is_return: Bool,
  opening: Opening?,
  buses: Buses,
  style: Style,
}

type Sections = List<Section> where 1 <= it.size <= 4

// What a section's pages say, or take from those before.
data Context {
  line: Text = "",
  week: Week = every_day,
  is_return: Bool = false,
  opening: Opening = first_opening,
}

fn Context.next(self, section: Section) -> Context {
  line = if section.line is some(named) { "{named.printed}" } else { @line }
  inherited = if line == @line { @week } else { every_day }
  Context {
    line,
    week: section.heading?.week else inherited,
    is_return: section.is_return,
    opening: section.opening else @opening,
  }
}

fn Context.name_of(self, stop: Int) -> Str {
  stop_names[if @is_return { 4 - stop } else { stop }]
}

fn Context.has_same_route(self, other: Context) -> Bool {
  @line == other.line and @is_return == other.is_return
}

data Visit { stop: Int, arrives: Int, leaves: Int, departs: Bool }

// A printed journey or a repeat. `interval` is that of the panel on its right, and `reach` the
// minutes up to that panel's last time, if it has one.
data Run {
  context: Context,
  number: Text,
  letters: Letters,
  week: Week,
  working: Working,
  visits: List<Visit>,
  interval: Headway?,
  reach: Int?,
  page: Int = 1,
  is_repeat: Bool = false,
}

fn Run.visit(self, stop: Int) -> Visit? { @visits.first_where(visit => visit.stop == stop) }

// `start` is when the bus would be at the route's first stop.
fn visits_of(course: Course, start: Int, style: Style) -> List<Visit> {
  var visits = List<Visit>()
  for stop in course.working.from..=course.working.to {
    is_between = course.working.from < stop < course.working.to
    halt: Halt = if is_between { course.halts[stop - 1] } else { :stops }
    if halt is :passes { continue }
    arrives = start + course.runs[..stop].sum(minutes => Int(minutes))
    departs = stop < course.working.to and not (halt is :sets_down and style.arrival_rows[stop])
    waits = is_between and departs and style.arrival_rows[stop]
    wait = if waits { min(Int(course.wait), Int(course.runs[stop])) } else { 0 }
    visits.push(Visit { stop, arrives, leaves: arrives + wait, departs })
  }

  visits
}

// The stops at the top of the route, or those on the page where its columns go on.
type Half = upper | lower

fn Style.has(self, half: Half, run: Run) -> Bool {
  split = @last_stop_of_page else return half is :upper
  match half {
    :upper => run.working.from < split or (run.working.from == split and not @repeats_stop)
    :lower => run.working.to > split
  }
}

fn Style.first_half(self, run: Run) -> Half {
  if @has(:upper, run) { :upper } else { :lower }
}

// The minutes between two buses at the first stop that both serve.
fn lead(left: Run, right: Run) -> Int? {
  shared = try left.visits.first_where(visit => right.visit(visit.stop) is not none)
  (try right.visit(shared.stop)).leaves - shared.leaves
}

fn can_bound_panel(left: Run, right: Run, style: Style) -> Bool {
  (left.week & right.week) != 0
    and lead(left, right) is some(minutes)
    and minutes > 0
    and Half.all.any(half => style.has(half, left) and style.has(half, right))
}

// An early bus would read as a night bus after a last time that's over 12 hours later.
fn could_make_night_bus(run: Run, later: [Run]) -> Bool {
  last = run.visits[run.visits.size - 1].arrives + (run.reach else return false)
  later.any(other => other.visits[0].leaves < min(4 * 60, last - 12 * 60))
}

fn printed_runs(section: Section, context: Context, earlier: [Run]) -> List<Run> {
  style = section.style
  var runs = List<Run>(), start: Int = context.opening.start, course = context.opening.course

  // After the route's earlier pages for the same days, a bus before four would be a night bus.
  if earlier.any(run => run.context.has_same_route(context) and (run.week & context.week) != 0) {
    start = max(start, 4 * 60)
  }

  for bus in section.buses {
    course = bus.course else course
    letters: Letters = if (bus.letters.week & context.week) == 0 { :blank } else { bus.letters }
    runs.push(Run {
      context,
      number: "{runs.size + 1}",
      letters,
      week: letters.week & context.week,
      working: course.working,
      visits: visits_of(course, start, style),
      interval: bus.repeats_every,
      reach: if (bus.repeats_every, bus.slack) is (some(minutes), some(slack)) {
        minutes + slack
      } else {
        none
      },
    })

    start += bus.after_previous
  }

  // Only numbers can tell the columns that go on from those that begin on their page.
  has_numbers = style.has_numbers or runs.any(run => style.first_half(run) is :lower)
  for at in 0..runs.size {
    if not has_numbers { runs[at].number = "" }
    if could_make_night_bus(runs[at], runs[at + 1..]) { runs[at].reach = none }
    has_panel = runs[at].reach is not none
      or (runs.get(at + 1) is some(next) and can_bound_panel(runs[at], next, style))
    if not has_panel { runs[at].interval = none }
  }

  runs
}

// When a bus's column begins in one half of the route, if it has times there.
fn start_in_half(run: Run, half: Half, style: Style) -> Int? {
  if style.first_half(run) == half { return run.visits[0].leaves }
  if not style.has(half, run) { return none }
  for (stop, kind) in rows_of(half, style) {
    visit = run.visit(stop) else continue
    if kind is :arrivals { return visit.arrives }
    if kind is :single or visit.departs { return visit.leaves }
  }

  none
}

// A night bus is written as 0.20 only after an evening bus in the table where it begins. That may
// be a continuation, which counts by its time as followed.
fn counts_past_24(runs: [Run], at: Int, style: Style) -> Bool {
  run = runs[at]
  start = run.visits[0].leaves
  follows_evening = start < day + 4 * 60 and runs[..at].any(earlier => {
    (earlier.week & run.week) != 0
      and start_in_half(earlier, style.first_half(run), style) is some(evening)
      and evening > start - day + 12 * 60
  })

  style.counts_past_24 or (start >= day and not follows_evening)
}

type RowKind = single | arrivals | departures

// One table. `columns` are positions in the section's runs.
data Table { page: Int, half: Half, columns: List<Int> }

fn cell(runs: [Run], at: Int, stop: Int, kind: RowKind, style: Style) -> Text {
  run = runs[at]
  if not run.working.from <= stop <= run.working.to { return "-" }
  visit = run.visit(stop) else return "|"
  if kind is :arrivals and stop == run.working.from { return "-" }
  if kind is :departures and not visit.departs { return "-" }
  time = if kind is :arrivals { visit.arrives } else { visit.leaves }
  hour = if counts_past_24(runs, at, style) { time / 60 } else { time / 60 % 24 }
  "{hour}.{(time % 60).zero_pad(2)}"
}

// `gaps` has the words on the left of each cell, and then those at the right-hand edge.
fn print_row(label: Str, cells: [Text], gaps: [Text], style: Style) -> Text {
  var line = label + " ".repeat(17 - label.char_count())
  has_only_dashes = cells.all(text => text == "-")
  for at, text in cells {
    shown = if text == "-" and style.leaves_blanks and not has_only_dashes { "" } else { text }
    line += " {(gaps.get(at) else "").pad_end(27)}"
    line += if style.aligns_right { shown.pad_start(5) } else { shown.pad_end(5) }
  }

  "{line} {gaps.get(cells.size) else ""}\n"
}

// A stop that's on both pages has its arrivals on the first, and its departures on the second.
fn rows_of(half: Half, style: Style) -> List<(Int, RowKind)> {
  split = style.last_stop_of_page else 4
  is_shared = style.repeats_stop and split < 4
  (first, last) = if half is :upper {
    (0, split)
  } else {
    (if is_shared { split } else { split + 1 }, 4)
  }

  var rows = List<(Int, RowKind)>()
  for stop in first..=last {
    is_divided = is_shared and stop == split
    if not style.arrival_rows[stop] {
      rows.push((stop, :single))
      continue
    }

    if not (is_divided and half is :lower) { rows.push((stop, :arrivals)) }
    if not (is_divided and half is :upper) { rows.push((stop, :departures)) }
  }

  rows
}

// The words between a column and the next, if both are in this half.
fn panel_words(runs: [Run], left: Int, half: Half, style: Style) -> Text {
  minutes = runs.get(left)?.interval else return ""
  if runs[left].reach is none and style.has(half, runs[left]) and style.has(half, runs[left + 1]) {
    "joka {minutes} min"
  } else {
    ""
  }
}

// The words of a panel with a last time, which each half measures from its own first time.
fn timed_panel_words(run: Run, half: Half, style: Style) -> Text? {
  first = try start_in_half(run, half, style)
  last = first + try run.reach
  is_short = not style.counts_past_24 and day <= last < day + min(first, 4 * 60)
  hour = if is_short { last / 60 - 24 } else { last / 60 }
  minutes = if last % 60 == 0 { "" } else { ".{(last % 60).zero_pad(2)}" }
  "joka {try run.interval} min klo {hour}{minutes} asti"
}

fn print_table(printed: Table, tables: [Table], runs: [Run], style: Style) -> Text {
  columns = printed.columns
  var text = print_row("Vuoro", columns.map(at => runs[at].number), [], style)
  letters = columns.map(at => {
    is_shown = style.repeats_letters or style.first_half(runs[at]) == printed.half
    if is_shown { "{runs[at].letters.printed}" } else { "" }
  })

  text += print_row("Päivät", letters, [], style)
  var panels = columns.map(at => panel_words(runs, at - 1, printed.half, style))
  panels.push(panel_words(runs, columns[columns.size - 1], printed.half, style))
  if style.edge is :after_left { panels[0] = "" }
  if style.edge is :before_right { panels[columns.size] = "" }
  for index, at in columns {
    if timed_panel_words(runs[at], printed.half, style) is some(words) { panels[index + 1] = words }
  }

  for index, (stop, kind) in rows_of(printed.half, style) {
    name = runs[0].context.name_of(stop)
    label = match kind {
      :single => "{name}"
      :arrivals => "{name} tulo"
      :departures if index > 0 => "      lähtö"
      :departures => "{name} lähtö"
    }

    cells = columns.map(at => cell(runs, at, stop, kind, style))
    text += print_row(label, cells, if index == 0 { panels } else { [] }, style)
  }

  feet = columns.map(at => {
    later = tables.first_where(other => other.page > printed.page and other.columns.has(at))
    if later is some(other) { "{other.page}" } else { "" }
  })

  if feet.any(foot => not foot.is_empty()) { text += print_row("Jatkuu", feet, [], style) }
  text
}

// A day's columns take up to four pages: the earlier and the later buses, each in two halves.
fn lay_out(runs: [Run], style: Style, first_page: Int) -> List<Table> {
  var sides = [List.filled_by(runs.size, at => Int(at)), List<Int>()]
  if style.columns_on_first_page is some(width) and width < runs.size {
    sides[1] = sides[0].split_off(width)
  }

  var parts: List<(Half, Int)> = [(:upper, 0), (:lower, 0), (:upper, 1), (:lower, 1)]
  if style.has_upper_pages_first { parts.swap(1, 2) }

  var tables = List<Table>()
  for (half, side) in parts {
    columns = sides[side].filter(at => style.has(half, runs[at]))
    if not columns.is_empty() {
      tables.push(Table { page: first_page + tables.size, half, columns })
    }
  }

  tables
}

// A bus's column in one table. `at` is its position in its section's runs, and `ends` has the
// table's first and last stop.
data Column { section: Int, at: Int, ends: (Int, Int), run: Run }

fn columns_of(section: Int, runs: [Run], style: Style) -> List<Column> {
  lay_out(runs, style, 1).flat_map(printed => {
    rows = rows_of(printed.half, style)
    ends = (rows[0].0, rows[rows.size - 1].0)
    printed.columns.map(at => Column { section, at, ends, run: runs[at] })
  })
}

// The buses on the right of a bus's last times, which may be in a later section.
fn right_of_last_times(columns: [Column], section: Int, at: Int) -> List<Run> {
  var found = List<Run>()
  for index, own in columns {
    if (own.section, own.at) != (section, at) or own.run.reach is none { continue }
    next = columns[index + 1..].first_where(other => {
      other.ends == own.ends and other.run.context.has_same_route(own.run.context)
    })

    if next is some(right) { found.push(right.run) }
  }

  found
}

// A repeat is left out on the days when it's already listed, under any heading of its line, or when
// a bus on its panel's right leaves with it.
fn repeats_after(run: Run, later: [Run], listed: [Run], on_right: [Run]) -> List<Run> {
  interval = run.interval else return []
  var repeats = List<Run>()
  reach = run.reach else ((lead(run, later[0]) else panic("a panel's buses share a stop")) - 1)
  for minutes in 1..=reach {
    if minutes % interval != 0 { continue }
    var again = Run { ..run, number: "", is_repeat: true }
    for edit visit in again.visits {
      visit.arrives += minutes
      visit.leaves += minutes
    }

    for other in listed {
      if other.context.has_same_route(run.context) and other.visits == again.visits {
        again.week &= ~other.week
      }
    }

    for right in on_right {
      if lead(again, right) == 0 { again.week &= ~right.week }
    }

    if again.week != 0 { repeats.push(again) }
  }

  repeats
}

// The pages, and every journey that they stand for, in the order in which those begin in them.
data Book { pages: Text, runs: List<Run> }

fn print_heading(section: Section, context: Context, page: Int, is_first: Bool) -> Text {
  var phrases = List<Text>()
  if is_first or section.style.repeats_heading {
    if section.line is some(line) {
      phrases.push("Linja {line.printed}  {context.name_of(0)} - {context.name_of(4)}")
    }

    if section.heading is some(heading) { phrases.push("{heading.printed}") }
  }

  if section.style.has_form_feeds { return "\u{c}{phrases.join("  ")}\n" }
  if page > 1 { phrases.push("Sivu {page}") }
  "{phrases.join("  ")}\n"
}

fn make_book(sections: [Section]) -> Book {
  var by_section = List<List<Run>>(), all_printed = List<Run>(), context = Context {}
  var columns = List<Column>()
  for index, section in sections {
    context = context.next(section)
    runs = printed_runs(section, context, all_printed)
    columns.append(columns_of(index, runs, section.style))
    all_printed.extend(runs)
    by_section.push(runs)
  }

  var book = Book { pages: "", runs: [] }, next_page = 1
  for index, section in sections {
    runs = by_section[index]
    tables = lay_out(runs, section.style, next_page)
    for printed in tables {
      book.pages += print_heading(section, runs[0].context, printed.page, printed.page == next_page)
      book.pages += print_table(printed, tables, runs, section.style)
      for at in printed.columns {
        if section.style.first_half(runs[at]) != printed.half { continue }
        run = Run { ..runs[at], page: printed.page }
        book.runs.push(run)
        on_right = right_of_last_times(columns, index, at)
        book.runs.extend(repeats_after(run, runs[at + 1..], all_printed + book.runs, on_right))
      }
    }

    next_page += tables.size
  }

  book.pages += "x = ke ja pe\n"
  book
}

fn clock_time(time: Int) -> Text { "{(time / 60).zero_pad(2)}:{(time % 60).zero_pad(2)}" }

fn runs_on(week: Week, weekday: Int) -> Bool { 0 <= weekday < 7 and ((week >> weekday) & 1) == 1 }

// Three days or more in a row are a range.
fn week_label(week: Week) -> Text {
  var label = ""
  for at, name in ["Mon", "Tue", "Wed", "Thu", "Fri", "Sat", "Sun"] {
    if not runs_on(week, at) or (runs_on(week, at - 1) and runs_on(week, at + 1)) { continue }
    if not label.is_empty() {
      label += if runs_on(week, at - 1) and runs_on(week, at - 2) { "-" } else { "," }
    }

    label += name
  }

  label
}

fn expected_csv(runs: [Run]) -> List<Text> {
  var rows: List<Text> = ["journey,line,trip,days,page,source,stop,arrival,departure"]
  for at, run in runs {
    label = week_label(run.week)
    quoted = if label.has(',') { "\"{label}\"" } else { label }
    source = if run.is_repeat { "repeat" } else { "printed" }
    head = "{at + 1},{run.context.line},{run.number},{quoted},{run.page},{source}"
    for visit in run.visits {
      departure = if visit.departs { clock_time(visit.leaves) } else { "" }
      rows.push("{head},{run.context.name_of(visit.stop)},{clock_time(visit.arrives)},{departure}")
    }
  }

  rows
}

fn single_spaced(line: Str) -> Text { line.words().list().join(" ") }

fn expected_sheet(runs: [Run], name: Str, chosen: Weekday?) -> List<Text> {
  var rows = List<(Int, Text)>()
  for run in runs {
    if chosen is some(weekday) and not runs_on(run.week, Int(weekday)) { continue }
    end = run.visits[run.visits.size - 1]
    for visit in run.visits {
      if run.context.name_of(visit.stop) != name or not visit.departs { continue }
      bus = "{clock_time(visit.leaves)} {week_label(run.week)} {run.context.line} {run.number}"
      rows.push((visit.leaves, "{bus} {run.context.name_of(end.stop)} {clock_time(end.arrives)}"))
    }
  }

  rows.sorted_by(row => row.0).map(row => single_spaced(row.1))
}

test "pages read back as the service that they were printed from" (sections: Sections) {
  book = make_book(sections)
  var written = List<u8>()
  report.write_journeys(timetable.read(book.pages), bytes => written.extend(bytes))
  expect written.utf8_lossy().lines().map(line => "{line}") == expected_csv(book.runs)
}

test "a sheet has the buses that depart from its stop that day" (
  sections: Sections,
  chosen: Weekday?,
) {
  book = make_book(sections)
  found = timetable.read(book.pages)
  for name in stop_names {
    expected = expected_sheet(book.runs, name, chosen)
    stop = found.stops.find(name) else {
      expect book.runs.all(run => run.visits.all(visit => run.context.name_of(visit.stop) != name))
      continue
    }

    text =
      report.departure_sheet(found, stop, if chosen is some(one) { :day(one) } else { :every_day })
    rows = text.lines().filter(line => line.get(2) == ':').map(line => single_spaced(line))
    expect rows == expected
  }
}
