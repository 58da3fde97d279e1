// Gathers the columns and the repeat panels of all the tables, in the order in which they're
// printed.
import ./clock
import ./grid
import ./interval { Minutes }
import ./journey { Stop }
import ./leg { Leg }
import ./misprint { Place }
import ./pages { Pages, Table }
import ./stop_rows
import ./stops { NameKey, Stops }
import ./token { Token }

// Tables of one line between the same two stops are read as one wide table, from left to right.
pub data Route { line: Text, from: Stop, to: Stop }

pub type PrintedEnd = closing(leg: Size) | last_time(clock.Printed)

// A repeat panel as it's printed, among the columns. `opening` is the position of the leg on its
// left. Once the legs have been joined, it becomes a `panel.Panel` among the journeys.
pub data PrintedPanel { place: Place, interval: Minutes, opening: Size, end: PrintedEnd }

pub fn PrintedPanel.closing(self) -> Size? {
  if @end is :closing(position) { position } else { none }
}

// routes[n] is the route of the table that has legs[n], and next_on_route[n] is the position of
// that route's next leg. The panels are in the order in which their ends are printed.
pub data Columns {
  stops: Stops,
  legs: List<Leg> = [],
  routes: List<Route> = [],
  next_on_route: List<Size?> = [],
  panels: List<PrintedPanel> = [],
}

// A panel whose closing column hasn't come yet, and may be on the route's next page.
data OpenPanel { place: Place, interval: Minutes, opening: Size }

fn OpenPanel.closed_by(self, closing: Size) -> PrintedPanel {
  PrintedPanel { place: @place, interval: @interval, opening: @opening, end: :closing(closing) }
}

// The right-hand edge of what has been read of a route.
data Edge { last_leg: Size? = none, open_panels: List<OpenPanel> = [] }

const needs_neighbors = "a repeat panel needs a printed journey on each side"
const other_heading = "is under a heading with other days or periods"

// A panel that has a last time needs no column to close it, and goes straight into `panels`.
fn Edge.add_gap(edit self, words: [Token], edit panels: List<PrintedPanel>) {
  place = words.first()?.place else return
  last_times = words.filter(word => word.is_last_time())
  if last_times.size > 1 {
    fail place.misprint("this panel has more than one last time")
  }

  others = words.filter(word => not word.is_last_time()).map(word => word.text)
  minutes = interval.parse(others) else fail place.misprint(
    "'{token.join(words)}' isn't in a column, and doesn't say how often service repeats"
  )

  if last_times.first()?.kind is some(:last_time(time)) {
    opening =
      @last_leg else fail place.misprint("a repeat panel needs a printed journey on its left")
    panels.push(PrintedPanel { place, interval: minutes, opening, end: :last_time(time) })
  } else {
    opening = @last_leg else fail place.misprint(needs_neighbors)
    @open_panels.push(OpenPanel { place, interval: minutes, opening })
  }
}

fn Columns.add_table(
  edit self,
  source: Table,
  printed: Pages,
  unserved: Set<NameKey>,
  edit edges: Map<Route, Edge>,
) {
  row_stops = source.rows.map(each_row => each_row.stop_name().map(name => @stops.add(name)))
  listed = row_stops.filter_map(stop => stop)
  route = Route { line: source.line, from: listed[0], to: listed[listed.size - 1] }
  edit edge = edges.get_or_insert(route, Edge {})

  empty_columns = grid.find_columns(source.rows)
  stop_rows.check(source.rows, row_stops, empty_columns, unserved)
  layout = grid.lay_out(source.rows, empty_columns)

  // No panel reaches from one heading's table into another's.
  has_new_heading = edge.last_leg is some(last) and not @legs[last].has_heading_of(source)
  if has_new_heading and edge.open_panels.first() is some(open) {
    fail open.place.misprint("the column after this panel {other_heading}")
  }

  edge.add_gap(layout.gaps[0], edit @panels)
  if has_new_heading and layout.gaps[0].first() is some(word) {
    fail word.place.misprint("the column before this panel {other_heading}")
  }

  for at, column in layout.columns {
    position = @legs.size
    for open in edge.open_panels { @panels.push(open.closed_by(position)) }
    if edge.last_leg is some(last) { @next_on_route[last] = position }
    @legs.push(leg.read(column, source, row_stops, printed.legend, printed.calendar))
    @routes.push(route)
    @next_on_route.push(none)
    edge = Edge { last_leg: position }
    edge.add_gap(layout.gaps[at + 1], edit @panels)
  }
}

pub fn gather(printed: Pages) -> Columns {
  var found = Columns { stops: Stops.new() }, edges = Map<Route, Edge>()
  unserved = stop_rows.unserved_in(printed.tables)
  for source in printed.tables { found.add_table(source, printed, unserved, edit edges) }
  for _, edge in edges {
    if edge.open_panels.first() is some(open) { fail open.place.misprint(needs_neighbors) }
  }

  found
}
