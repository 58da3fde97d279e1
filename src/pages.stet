// Divides the text into tables, and gives each the page, line and days of the headings above it.
import ./calendar { Calendar, one_week }
import ./cutter { Cutter }
import ./days { Days }
import ./heading { Heading, Phrase }
import ./in_force { InForce }
import ./legend { Legend }
import ./misprint { Place }
import ./period { Periods }
import ./row { Row }
import ./token { Token }

const form_feed = '\u{c}'

pub data Table { page: Int, line: Text, days: Days, periods: Periods, rows: List<Row> }

pub data Pages { tables: List<Table>, legend: Legend, calendar: Calendar }

fn Pages.stop_names(self) -> List<Str> {
  @tables.flat_map(found => found.rows.filter_map(each_row => each_row.stop_name()))
}

type Reader {
  pages: Pages,
  in_force: InForce = InForce.new(),
  routes: List<Phrase> = [],  // those of every heading so far
  day_phrases: List<(Phrase, Int)> = [],  // the same for days, each with its page
  awaits_page: Bool = false,  // whether a "Sivu" may yet say which page the last of those is on
  indented_names: List<Token> = [],  // the calendar's names that begin a heading, off the margin
  cutter: Cutter = Cutter.new(),
}

fn Reader.add_table(edit self, take rows: List<Row>) {
  (days, periods) = @in_force.give_to_table()
  @pages.tables.push(Table { page: @in_force.page, line: @in_force.line, days, periods, rows })
  @awaits_page = false
}

fn Reader.end_table(edit self, names_line: Bool) {
  if @cutter.end_table(names_line) is some(rows) { @add_table(rows) }
}

fn Reader.end_page(edit self) {
  @end_table(names_line: false)
  @cutter.check_none_left()
}

fn Reader.turn_page(edit self, place: Place) {
  @end_page()
  @in_force.part()
  @awaits_page = false
  if @pages.tables.last()?.page == @in_force.page { @in_force.count_page(place) }
}

fn Reader.add_heading(edit self, found: Heading) {
  @end_table(names_line: found.line is not none)
  @routes.extend(found.routes)
  if found.page is some(page) {
    @cutter.check_none_left()
    if @awaits_page { @day_phrases[@day_phrases.size - 1].1 = page }
    @awaits_page = false
  }

  @in_force.add(found)
  if found.days is some(named) {
    @day_phrases.push((named.phrase, @in_force.page))
    @awaits_page = found.page is none
  }
}

fn Reader.add_line(edit self, line: Str, line_number: Int) {
  legend.check_not_hash(line, line_number)
  if line.trim_start().starts_with("#") { return @in_force.part() }
  tokens = token.split(line, line_number)
  if tokens.all(part => part.kind is :filler) {
    @cutter.add_break(tokens)
  } else if legend.is_definition(tokens) {
    @pages.legend.define(tokens, @in_force.page, @pages.calendar)
  } else if heading.parse(tokens, @pages.calendar) is some(found) {
    if tokens[0].start() > 1 and @pages.calendar.names.find(tokens[0].text) is not none {
      @indented_names.push(tokens[0])
    }

    @add_heading(found)
  } else {
    next = row.parse(tokens, @cutter.last_stop, @pages.calendar)
    if @cutter.add_row(next) is some(rows) { @add_table(rows) }
  }
}

pub fn read(text: Str, calendar: Calendar = one_week) -> Pages {
  var reader = Reader { pages: Pages { tables: [], legend: Legend.new(), calendar } }
  for index, line in text.lines() {
    var is_first_part = true
    for part in line.split(form_feed) {
      if not is_first_part { reader.turn_page(Place { line: index + 1, column: 1 }) }
      reader.add_line(part, index + 1)
      is_first_part = false
    }
  }

  reader.end_page()
  heading.check_routes(reader.routes, reader.pages.stop_names(), reader.pages.legend, calendar)
  for word in reader.indented_names { heading.check_indented_name(word, reader.pages.legend) }
  for (phrase, page) in reader.day_phrases {
    heading.check_letters(phrase, page, reader.pages.legend)
  }

  reader.pages
}
