// Divides the text into tables, and gives each the page, line and days of the headings above it.
import ./calendar { Calendar, one_week }
import ./cutter { Cutter }
import ./days { Days }
import ./heading { Heading }
import ./in_force { InForce }
import ./late_checks { LateChecks }
import ./legend { Legend }
import ./misprint { Place }
import ./period { Periods }
import ./row { Row }
import ./token { Token }

const form_feed = '\u{c}'

pub data Table { page: Int, line: Text, days: Days, periods: Periods, rows: List<Row> }

pub data Pages { tables: List<Table>, legend: Legend, calendar: Calendar }

fn Pages.stop_names(self) -> List<Str> {
  @tables.flat_map(found => found.rows.filter_map(each_row => each_row.stop_name()))
}

// Hands each line of the text to the parts that need it.
type Reader {
  pages: Pages,
  in_force: InForce = InForce.new(),
  cutter: Cutter = Cutter.new(),
  late_checks: LateChecks = LateChecks.new(),
}

fn Reader.add_table(edit self, take rows: List<Row>) {
  (days, periods) = @in_force.give_to_table()
  @pages.tables.push(Table { page: @in_force.page, line: @in_force.line, days, periods, rows })
  @late_checks.settle_page()
}

fn Reader.end_table(edit self, names_line: Bool) {
  if @cutter.end_table(names_line) is some(rows) { @add_table(rows) }
}

fn Reader.end_page(edit self) {
  @end_table(names_line: false)
  @cutter.check_none_left()
}

fn Reader.turn_page(edit self, place: Place) {
  @end_page()
  @in_force.part()
  @late_checks.settle_page()
  if @pages.tables.last()?.page == @in_force.page { @in_force.count_page(place) }
}

fn Reader.add_heading(edit self, found: Heading, first_word: Token) {
  @end_table(names_line: found.line is not none)
  if found.page is not none { @cutter.check_none_left() }
  @in_force.add(found)
  @late_checks.add(found, first_word, @in_force.page, @pages.calendar)
}

fn Reader.add_line(edit self, line: Str, line_number: Int) {
  legend.check_not_hash(line, line_number)
  if line.trim_start().starts_with("#") { return @in_force.part() }
  tokens = token.split(line, line_number)
  if tokens.all(part => part.kind is :filler) {
    @cutter.add_break(tokens)
  } else if legend.is_definition(tokens) {
    @pages.legend.define(tokens, @in_force.page, @pages.calendar)
  } else if heading.parse(tokens, @pages.calendar) is some(found) {
    @add_heading(found, tokens[0])
  } else {
    next = row.parse(tokens, @cutter.last_stop, @pages.calendar)
    if @cutter.add_row(next) is some(rows) { @add_table(rows) }
  }
}

pub fn read(text: Str, calendar: Calendar = one_week) -> Pages {
  var reader = Reader { pages: Pages { tables: [], legend: Legend.new(), calendar } }
  for index, line in text.lines() {
    var is_first_part = true
    for part in line.split(form_feed) {
      if not is_first_part { reader.turn_page(Place { line: index + 1, column: 1 }) }
      reader.add_line(part, index + 1)
      is_first_part = false
    }
  }

  reader.end_page()
  reader.late_checks.run(reader.pages.stop_names(), reader.pages.legend, calendar)
  reader.pages
}
