// Turns the text of the pages into journeys.
import ./clock
import ./columns { Columns, Route }
import ./continuation
import ./journey { Journey }
import ./leg { Leg }
import ./misprint { Place }
import ./night { LatestStarts }
import ./pages
import ./stops { Stops }

pub data Timetable { stops: Stops, journeys: List<Journey> }

// The printed journeys, and for each leg the position of the journey that it's part of.
data Followed { journeys: List<Journey>, journey_of: List<Size?> }

// Lists a leg and those that continue it. Each is on a later page than the last, so the list ends.
fn chain_from(first: Size, next: [Size?]) -> List<Size> {
  var chain: List<Size> = [first]
  while next[chain[chain.size - 1]] is some(later) { chain.push(later) }
  chain
}

fn join(legs: [Leg], chain: [Size], begins_after_midnight: Bool) -> Journey {
  entries = chain.flat_map(at => legs[at].entries)
  trip = journey.follow(legs[chain[0]].service, entries, begins_after_midnight)
  crosses_midnight = trip.calls.any(call => call.leaves >= clock.day)
  for at in chain[1..] {
    continuation.check_days(legs[at], trip.service.days, crosses_midnight)
  }

  trip
}

fn follow_columns(found: Columns) -> Followed {
  legs = found.legs
  next = continuation.link(legs)
  var journeys = List<Journey>(), journey_of = List<Size?>.filled(legs.size, none)
  var latest_by_route = Map<Route, LatestStarts>()
  for at, column in legs {
    edit latest = latest_by_route.get_or_insert(found.routes[at], LatestStarts.new())
    if journey_of[at] is some(continued) {
      if column.first_time() is some(time) { latest.add(time, journeys[continued].service.days) }
      continue
    }

    chain = chain_from(at, next)
    for part in chain { journey_of[part] = journeys.size }
    first_time = chain.filter_map(part => legs[part].first_time()).first()
    is_after_midnight =
      first_time is some(time) and latest.is_after_midnight(time, column.service.days)
    trip = join(legs, chain, is_after_midnight)
    latest.add(trip.start(), trip.service.days)
    journeys.push(trip)
  }

  Followed { journeys, journey_of }
}

// Journeys come in the order in which they begin in the pages.
pub fn read(text: Str) -> Timetable {
  found = columns.gather(pages.read(text))
  if found.legs.is_empty() {
    fail Place { line: 1, column: 1 }.misprint("there's no timetable here")
  }

  Timetable { journeys: follow_columns(found).journeys, stops: found.stops }
}
