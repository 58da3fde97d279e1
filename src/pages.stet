// Divides the text into tables, and gives each the page, line and days of the headings above it.
import ./calendar { Calendar, one_week }
import ./days { Days }
import ./heading { Heading, Phrase }
import ./in_force { InForce }
import ./legend { Legend }
import ./misprint { Place }
import ./period { Periods }
import ./row { Label, Row }
import ./stops { NameKey }
import ./token { Token }

const form_feed = '\u{c}'

pub data Table { page: Int, line: Text, days: Days, periods: Periods, rows: List<Row> }

pub data Pages { tables: List<Table>, legend: Legend, calendar: Calendar }

fn Pages.stop_names(self) -> List<Str> {
  @tables.flat_map(found => found.rows.filter_map(each_row => each_row.stop_name()))
}

// What has come since the last table's last row. A place is that of the first Vuoro or Päivät row.
type SinceTable =
  | nothing              // no blank line, heading or such row
  | gap                  // a blank line, a heading or the top of a page
  | head(Place)          // a row that's parted from any table above it
  | head_or_foot(Place)  // a row that isn't
  | stray(Place)         // a row that may not belong to the next stop's table

// Moves on past a blank line, a heading or a form feed.
fn SinceTable.part(edit self, names_line: Bool) {
  match self {
    :nothing => self = :gap
    :head(place) if names_line => self = :stray(place)
    :head_or_foot(place) => self = :stray(place)
    :gap | :head(_) | :stray(_) => {}
  }
}

fn SinceTable.add(edit self, next: Row) {
  match (next.label, self) {
    (:numbers | :days, :nothing) => self = :head_or_foot(next.place)
    (:numbers | :days, :gap) => self = :head(next.place)
    (:stop(_, _), :stray(place)) => fail place.misprint(
      "this row may not belong to the table below it. Put it right above its table's first stop"
    )
    (:stop(_, _) | :continuations, _) => self = :nothing
    else => {}
  }
}

type Reader {
  pages: Pages,
  in_force: InForce = InForce.new(),
  routes: List<Phrase> = [],  // those of every heading so far
  day_phrases: List<(Phrase, Int)> = [],  // the same for days, each with its page
  awaits_page: Bool = false,  // whether a "Sivu" may yet say which page the last of those is on
  indented_names: List<Token> = [],  // the calendar's names that begin a heading, off the margin
  rows: List<Row> = [],
  stops: Set<NameKey> = Set(),  // those in `rows`
  last_stop: Text? = none,
  has_foot: Bool = false,           // whether `rows` has a row of continuations
  rows_before_break: Size? = none,  // set by the first blank or ruled line since the last stop
  turning_point: Size? = none,      // the same, for such a line between the last stop's two rows
  since_table: SinceTable = :gap,
}

// Makes a table of the first `size` rows, and leaves the others to begin the next one.
fn Reader.end_table(edit self, size: Size) {
  if @stops.is_empty() { return }
  (days, periods) = @in_force.give_to_table()
  next_rows = @rows.split_off(size)
  rows = replace(edit @rows, next_rows)
  @pages.tables.push(Table { page: @in_force.page, line: @in_force.line, days, periods, rows })
  @stops = Set.of(@rows.filter_map(kept => kept.stop_name().map(name => stops.key_of(name))))
  @last_stop = none
  @has_foot = false
  @rows_before_break = none
  @turning_point = none
  @awaits_page = false
}

// Rows that have no stop below them on their page are no table's.
fn Reader.end_page(edit self) {
  @end_table(@rows.size)
  if @rows.first() is some(stray) { fail stray.place.misprint(row.not_understood) }
}

fn Reader.turn_page(edit self, place: Place) {
  @end_page()
  @in_force.part()
  @since_table.part(names_line: false)
  @awaits_page = false
  if @pages.tables.last()?.page == @in_force.page { @in_force.count_page(place) }
}

fn Reader.add_heading(edit self, found: Heading) {
  @end_table(@rows.size)
  @since_table.part(names_line: found.line is not none)
  @routes.extend(found.routes)
  if found.page is some(page) {
    @end_page()
    if @awaits_page { @day_phrases[@day_phrases.size - 1].1 = page }
    @awaits_page = false
  }

  @in_force.add(found)
  if found.days is some(named) {
    @day_phrases.push((named.phrase, @in_force.page))
    @awaits_page = found.page is none
  }
}

fn Reader.is_last_stop(self, name: Str) -> Bool {
  @last_stop is some(last) and stops.key_of(last) == stops.key_of(name)
}

// A stop's departures may be ruled off from its arrivals, but the return table may begin there too.
// Only the stop after it tells which.
fn Reader.follows_own_arrival(self, next: Row) -> Bool {
  if next.has_name_above { return true }
  :stop(name, :departure) = next.label else return false

  // What stands between the break and a named stop is the head of its table.
  @rows_before_break == @rows.size
    and @is_last_stop(name)
    and @rows.last_where(above => above.label is :stop(_, _))?.label is some(:stop(_, :arrival))
}

// If the row shows that another table has begun, gives the number of rows that stay in this one.
// Blank and ruled lines may group a route's stops, so one ends the table only if a stop comes
// again.
fn Reader.size_before(self, next: Row) -> Size? {
  match next.label {
    :numbers | :days => @rows_before_break else @rows.size
    :stop(_, _) if @has_foot => @rows_before_break else @rows.size
    :stop(name, _) if not @stops.has(stops.key_of(name)) or @follows_own_arrival(next) => none
    :stop(name, _) if @is_last_stop(name) => @rows_before_break
    :stop(_, _) => @turning_point else @rows_before_break
    :continuations | :unlabeled => none
  }
}

fn Reader.add_row(edit self, take next: Row) {
  @since_table.add(next)
  is_below_break = @rows_before_break is not none and not @follows_own_arrival(next)
  if @size_before(next) is some(size) { @end_table(size) }
  if next.label is :continuations {
    if @stops.is_empty() {
      fail next.place.misprint("this row has to be under the columns that continue")
    }

    // A number that's badly copied, or misses its column, is refused where it stands.
    if not next.cells.any(cell => cell.text.bytes.any(byte => byte.is_digit())) {
      fail next.place.misprint(
        "this row names no page. Put the page's number under each column that continues"
      )
    }

    @has_foot = true
    @rows_before_break = none
  }

  if next.label is :stop(name, _) {
    @turning_point = if @follows_own_arrival(next) { @rows_before_break } else { none }
    @rows_before_break = none
    _ = @stops.add(stops.key_of(name))
    @last_stop = name
  }

  @rows.push(Row { ..next, is_below_break })
}

fn Reader.add_line(edit self, line: Str, line_number: Int) {
  legend.check_not_hash(line, line_number)
  if line.trim_start().starts_with("#") { return @in_force.part() }
  tokens = token.split(line, line_number)
  if tokens.all(part => part.kind is :filler) {
    if tokens.is_empty() { @since_table.part(names_line: false) }
    if @rows_before_break is none { @rows_before_break = @rows.size }
    if edit @rows.last() is some(above) {
      above.signs_below.extend(tokens.filter(part => part.is_sign()))
    }
  } else if legend.is_definition(tokens) {
    @pages.legend.define(tokens, @in_force.page, @pages.calendar)
  } else if heading.parse(tokens, @pages.calendar) is some(found) {
    if tokens[0].start() > 1 and @pages.calendar.names.find(tokens[0].text) is not none {
      @indented_names.push(tokens[0])
    }

    @add_heading(found)
  } else {
    @add_row(row.parse(tokens, @last_stop, @pages.calendar))
  }
}

pub fn read(text: Str, calendar: Calendar = one_week) -> Pages {
  var reader = Reader { pages: Pages { tables: [], legend: Legend.new(), calendar } }
  for index, line in text.lines() {
    var is_first_part = true
    for part in line.split(form_feed) {
      if not is_first_part { reader.turn_page(Place { line: index + 1, column: 1 }) }
      reader.add_line(part, index + 1)
      is_first_part = false
    }
  }

  reader.end_page()
  heading.check_routes(reader.routes, reader.pages.stop_names(), reader.pages.legend, calendar)
  for word in reader.indented_names { heading.check_indented_name(word, reader.pages.legend) }
  for (phrase, page) in reader.day_phrases {
    heading.check_letters(phrase, page, reader.pages.legend)
  }

  reader.pages
}
