// Turns the text of the pages into journeys.
import ./clock
import ./continuation
import ./grid
import ./journey { Journey }
import ./leg { Leg }
import ./misprint { Place }
import ./pages { Pages }
import ./stops { Stops }

pub data Timetable { stops: Stops, journeys: List<Journey> }

fn read_legs(printed: Pages, edit stops: Stops) -> List<Leg> {
  var legs = List<Leg>()
  for source in printed.tables {
    row_stops = source.rows.map(each_row => each_row.stop_name().map(name => stops.add(name)))
    layout = grid.lay_out(source.rows)
    for gap in layout.gaps {
      if gap.first() is some(word) { fail word.place.misprint("repeat panels aren't read yet") }
    }

    for column in layout.columns {
      legs.push(leg.read(column, source, row_stops, printed.legend))
    }
  }

  legs
}

// Lists a leg and those that continue it. Each is on a later page than the last, so the list ends.
fn chain_from(first: Size, next: [Size?]) -> List<Size> {
  var chain: List<Size> = [first]
  while next[chain[chain.size - 1]] is some(later) { chain.push(later) }
  chain
}

fn join(legs: [Leg], chain: [Size]) -> Journey {
  entries = chain.flat_map(at => legs[at].entries)
  trip = journey.follow(legs[chain[0]].service, entries, begins_after_midnight: false)
  crosses_midnight = trip.calls.any(call => call.leaves >= clock.day)
  for at in chain[1..] {
    continuation.check_days(legs[at], trip.service.days, crosses_midnight)
  }

  trip
}

// Journeys come in the order in which they begin in the pages.
pub fn read(text: Str) -> Timetable {
  var stops = Stops.new()
  legs = read_legs(pages.read(text), edit stops)
  if legs.is_empty() {
    fail Place { line: 1, column: 1 }.misprint("there's no timetable here")
  }

  next = continuation.link(legs)
  var journeys = List<Journey>(), journey_of = List<Size?>.filled(legs.size, none)
  for first in 0..legs.size {
    if journey_of[first] is not none { continue }
    chain = chain_from(first, next)
    for at in chain { journey_of[at] = journeys.size }
    journeys.push(join(legs, chain))
  }

  Timetable { stops, journeys }
}
