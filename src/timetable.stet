// Turns the text of the pages into journeys.
import ./clock
import ./columns { Columns, Route }
import ./continuation
import ./journey { Journey }
import ./leg { Leg }
import ./misprint { Place }
import ./night { LatestStarts }
import ./pages
import ./panel { Panel }
import ./stops { Stops }

pub data Timetable { stops: Stops, journeys: List<Journey> }

// The printed journeys, and for each leg the position of the journey that it's part of.
data Followed { journeys: List<Journey>, journey_of: List<Size?> }

fn Followed.journey_at(self, column: Size) -> Size {
  @journey_of[column] else panic("every leg is part of a journey")
}

// Lists a leg and those that continue it. Each is on a later page than the last, so the list ends.
fn chain_from(first: Size, next: [Size?]) -> List<Size> {
  var chain: List<Size> = [first]
  while next[chain[chain.size - 1]] is some(later) { chain.push(later) }
  chain
}

fn join(legs: [Leg], chain: [Size], begins_after_midnight: Bool) -> Journey {
  entries = chain.flat_map(at => legs[at].entries)
  trip = journey.follow(legs[chain[0]].service, entries, begins_after_midnight)
  crosses_midnight = trip.calls.any(call => call.leaves >= clock.day)
  for at in chain[1..] {
    continuation.check_days(legs[at], trip.service.days, crosses_midnight)
  }

  trip
}

fn follow_columns(found: Columns) -> Followed {
  claim if succeeds {
    every trip in result.journeys { not trip.is_repeat }
  }

  claim if succeeds {
    every part in result.journey_of {
      if part is some(at) { at < result.journeys.size }
    }
  }

  legs = found.legs
  next = continuation.link(legs)
  var journeys = List<Journey>(), journey_of = List<Size?>.filled(legs.size, none)
  var latest_by_route = Map<Route, LatestStarts>()
  closing_legs = Set.of(found.panels.map(each_panel => each_panel.closing))
  for at, column in legs {
    edit latest = latest_by_route.get_or_insert(found.routes[at], LatestStarts.new())
    if journey_of[at] is some(continued) {
      if column.first_time() is some(time) { latest.add(time, journeys[continued].service.days) }
      continue
    }

    chain = chain_from(at, next)
    for part in chain { journey_of[part] = journeys.size }
    first_time = chain.filter_map(part => legs[part].first_time()).first()
    is_after_midnight = first_time is some(time)
      and latest.is_after_midnight(time, column.service.days, closing_legs.has(at))
    trip = join(legs, chain, is_after_midnight)
    latest.add(trip.start(), trip.service.days)
    journeys.push(trip)
  }

  Followed { journeys, journey_of }
}

// Journeys come in the order in which they begin in the pages, and repeats follow their original.
pub fn read(text: Str) -> Timetable {
  found = columns.gather(pages.read(text))
  if found.legs.is_empty() {
    fail Place { line: 1, column: 1 }.misprint("there's no timetable here")
  }

  followed = follow_columns(found)
  panels = found.panels.map(between_legs => Panel {
    ..between_legs,
    opening: followed.journey_at(between_legs.opening),
    closing: followed.journey_at(between_legs.closing),
  })

  Timetable { journeys: panel.expand(followed.journeys, panels), stops: found.stops }
}
