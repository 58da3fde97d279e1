// Divides the text into tables, and gives each the page, line and days of the headings above it.
import unicode
import ./days { Days }
import ./heading { Heading, Phrase }
import ./legend { Legend }
import ./misprint { Place }
import ./row { Label, Row }
import ./token

const form_feed = '\u{c}'

pub data Table { page: Int, line: Text, days: Days, rows: List<Row> }

pub data Pages { tables: List<Table>, legend: Legend }

fn Pages.stop_names(self) -> List<Str> {
  @tables.flat_map(found => found.rows.filter_map(each_row => each_row.stop_name()))
}

type Reader {
  pages: Pages,
  page: Int = 1,
  line: Text = "",
  days: Days = days.daily,
  has_new_days: Bool = false,  // whether a heading has given days since the last table or line
  routes: List<Phrase> = [],   // those of every heading so far
  rows: List<Row> = [],
  stops: Set<Text> = Set(),  // the name keys of the stops in `rows`
  last_stop: Text? = none,
  has_foot: Bool = false,           // whether `rows` has a row of continuations
  rows_before_break: Size? = none,  // set by the first blank or ruled line since the last stop
}

// Makes a table of the first `size` rows, and leaves the others to begin the next one.
fn Reader.end_table(edit self, size: Size) {
  if @stops.is_empty() { return }
  next_rows = @rows.split_off(size)
  rows = replace(edit @rows, next_rows)
  @pages.tables.push(Table { page: @page, line: @line, days: @days, rows })
  @stops = Set.of(@rows.filter_map(kept => kept.stop_name().map(name => unicode.name_key(name))))
  @last_stop = none
  @has_foot = false
  @rows_before_break = none
  @has_new_days = false
}

// Rows that have no stop below them on their page are no table's.
fn Reader.end_page(edit self) {
  @end_table(@rows.size)
  if @rows.first() is some(stray) { fail stray.place.misprint(row.not_understood) }
}

fn Reader.turn_page(edit self, place: Place) {
  @end_page()
  if @pages.tables.last()?.page == @page {
    @page = @page.checked_add(1) else fail place.misprint("there's no next page number")
  }
}

fn Reader.add_heading(edit self, found: Heading) {
  @end_table(@rows.size)
  @routes.extend(found.routes)
  if found.page is some(page) {
    @end_page()
    @page = page
  }

  if found.days is some(named) {
    @days = named
    @has_new_days = true
  }

  if found.line is some(line) {
    if line != @line and not @has_new_days { @days = days.daily }
    @line = line
    @has_new_days = false
  }
}

// A stop's departures may be ruled off from its arrivals, but the return table may begin there too.
// Only the stop after it tells which.
fn Reader.follows_own_arrival(self, next: Row) -> Bool {
  :stop(name, :departure) = next.label else return false
  @rows.last()?.label == Label.stop(name, :arrival)
}

// Blank and ruled lines may group a route's stops, so one ends the table only if a stop comes
// again.
fn Reader.begins_table(self, next: Row) -> Bool {
  match next.label {
    :numbers | :days => true
    :stop(_, _) if @has_foot => true
    :stop(name, _) => @rows_before_break is not none
      and @stops.has(unicode.name_key(name))
      and not @follows_own_arrival(next)
    :continuations | :unlabeled => false
  }
}

fn Reader.add_row(edit self, take next: Row) {
  if @begins_table(next) { @end_table(@rows_before_break else @rows.size) }
  if next.label is :continuations {
    if @stops.is_empty() {
      fail next.place.misprint("this row has to be under the columns that continue")
    }

    @has_foot = true
    @rows_before_break = none
  }

  if next.label is :stop(name, _) {
    _ = @stops.add(unicode.name_key(name))
    @last_stop = name
    if not @follows_own_arrival(next) { @rows_before_break = none }
  }

  @rows.push(next)
}

fn Reader.add_line(edit self, line: Str, line_number: Int) {
  if line.trim_start().starts_with("#") { return }
  tokens = token.split(line, line_number)
  if tokens.all(part => part.kind is :filler) {
    if @rows_before_break is none { @rows_before_break = @rows.size }
  } else if legend.is_definition(tokens) {
    @pages.legend.define(tokens, @page)
  } else if heading.parse(tokens) is some(found) {
    @add_heading(found)
  } else {
    @add_row(row.parse(tokens, @last_stop))
  }
}

pub fn read(text: Str) -> Pages {
  var reader = Reader { pages: Pages { tables: [], legend: Legend.new() } }
  for index, line in text.lines() {
    var is_first_part = true
    for part in line.split(form_feed) {
      if not is_first_part { reader.turn_page(Place { line: index + 1, column: 1 }) }
      reader.add_line(part, index + 1)
      is_first_part = false
    }
  }

  reader.end_page()
  heading.check_routes(reader.routes, reader.pages.stop_names())
  reader.pages
}
