// Cuts the rows of the pages into tables.
//
// A *break* is a blank or ruled line. It may end a table, or only group its stops, and the rows
// below it tell which. So the cutter remembers such lines, for three questions:
// - `break_below_stop`: where does the table end, if the next stop begins another?
// - `break_inside_stop`: did it end between the last stop's arrival and departure? That's only
//   known a stop later, by when there may be another break too.
// - `since_table`: is a Vuoro or Päivät row the next table's head, or printed under the last one?
//   Tables often have a rule below their head, so this counts blank lines, but not ruled ones.
import ./misprint { Place }
import ./row { Row }
import ./stops { NameKey }
import ./token { Token }

// What has come since the last table's last row. A place is that of the first Vuoro or Päivät row.
type SinceTable =
  | nothing              // no blank line, heading or such row
  | gap                  // a blank line, a heading or the top of a page
  | head(Place)          // a row that's parted from any table above it
  | head_or_foot(Place)  // a row that isn't
  | stray(Place)         // a row that may not belong to the next stop's table

// Moves on past a blank line, a heading or a form feed.
fn SinceTable.part(edit self, names_line: Bool) {
  match self {
    :nothing => self = :gap
    :head(place) if names_line => self = :stray(place)
    :head_or_foot(place) => self = :stray(place)
    :gap | :head(_) | :stray(_) => {}
  }
}

fn SinceTable.add(edit self, next: Row) {
  match (next.label, self) {
    (:numbers | :days, :nothing) => self = :head_or_foot(next.place)
    (:numbers | :days, :gap) => self = :head(next.place)
    (:stop(_, _), :stray(place)) => fail place.misprint(
      "this row may not belong to the table below it. Put it right above its table's first stop"
    )
    (:stop(_, _) | :continuations, _) => self = :nothing
    else => {}
  }
}

// `rows` are those of the table that's being read. A break is known by the number of rows above it.
pub type Cutter {
  rows: List<Row> = [],
  stops: Set<NameKey> = Set(),  // those in `rows`
  pub readonly last_stop: Text? = none,
  has_foot: Bool = false,           // whether `rows` has a row of continuations
  break_below_stop: Size? = none,   // the first since the last stop or foot
  break_inside_stop: Size? = none,  // one between the last stop's two rows
  since_table: SinceTable = :gap,
}

pub fn Cutter.new() -> Cutter { Cutter {} }

// Gives the first `size` rows as a table, and leaves the others to begin the next one. Rows with no
// stop among them aren't a table yet.
fn Cutter.cut(edit self, size: Size) -> List<Row>? {
  if @stops.is_empty() { return none }
  next_rows = @rows.split_off(size)
  ended = replace(edit @rows, next_rows)
  @stops = Set.of(@rows.filter_map(kept => kept.stop_name().map(name => stops.key_of(name))))
  @last_stop = none
  @has_foot = false
  @break_below_stop = none
  @break_inside_stop = none
  ended
}

// Gives the rows of the table that a heading, a form feed or the end of the text ends, if any.
pub fn Cutter.end_table(edit self, names_line: Bool) -> List<Row>? {
  @since_table.part(names_line)
  @cut(@rows.size)
}

// Rows that have no stop below them on their page are no table's.
pub fn Cutter.check_none_left(self) {
  if @rows.first() is some(stray) { fail stray.place.misprint(row.not_understood) }
}

// `fillers` are the line's dashes and dots, so a blank line has none.
pub fn Cutter.add_break(edit self, fillers: [Token]) {
  if fillers.is_empty() { @since_table.part(names_line: false) }
  if @break_below_stop is none { @break_below_stop = @rows.size }
  if edit @rows.last() is some(above) {
    above.signs_below.extend(fillers.filter(part => part.is_sign()))
  }
}

fn Cutter.is_last_stop(self, name: Str) -> Bool {
  @last_stop is some(last) and stops.key_of(last) == stops.key_of(name)
}

// A stop's departures may be ruled off from its arrivals, but the return table may begin there too.
// Only the stop after it tells which.
fn Cutter.follows_own_arrival(self, next: Row) -> Bool {
  if next.has_name_above { return true }
  :stop(name, :departure) = next.label else return false

  // What stands between the break and a named stop is the head of its table.
  @break_below_stop == @rows.size
    and @is_last_stop(name)
    and @rows.last_where(above => above.label is :stop(_, _))?.label is some(:stop(_, :arrival))
}

// If the row shows that another table has begun, gives the number of rows that stay in this one.
// Blank and ruled lines may group a route's stops, so one ends the table only if a stop comes
// again.
fn Cutter.size_before(self, next: Row) -> Size? {
  match next.label {
    :numbers | :days => @break_below_stop else @rows.size
    :stop(_, _) if @has_foot => @break_below_stop else @rows.size
    :stop(name, _) if not @stops.has(stops.key_of(name)) or @follows_own_arrival(next) => none
    :stop(name, _) if @is_last_stop(name) => @break_below_stop
    :stop(_, _) => @break_inside_stop else @break_below_stop
    :continuations | :unlabeled => none
  }
}

// Gives the rows of the table above, if this row shows that it has ended.
pub fn Cutter.add_row(edit self, take next: Row) -> List<Row>? {
  @since_table.add(next)
  is_below_break = @break_below_stop is not none and not @follows_own_arrival(next)
  ended = if @size_before(next) is some(size) { @cut(size) } else { none }
  if next.label is :continuations {
    if @stops.is_empty() {
      fail next.place.misprint("this row has to be under the columns that continue")
    }

    // A number that's badly copied, or misses its column, is refused where it stands.
    if not next.cells.any(cell => cell.text.bytes.any(byte => byte.is_digit())) {
      fail next.place.misprint(
        "this row names no page. Put the page's number under each column that continues"
      )
    }

    @has_foot = true
    @break_below_stop = none
  }

  if next.label is :stop(name, _) {
    @break_inside_stop = if @follows_own_arrival(next) { @break_below_stop } else { none }
    @break_below_stop = none
    _ = @stops.add(stops.key_of(name))
    @last_stop = name
  }

  @rows.push(Row { ..next, is_below_break })
  ended
}
