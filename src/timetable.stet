// Turns the text of the pages into journeys.
import ./chains { Chains }
import ./clock
import ./columns { Columns, Route }
import ./continuation
import ./journey { Entry, Journey }
import ./leg { Leg }
import ./misprint { Place }
import ./night { LatestStarts }
import ./pages
import ./panel { Panel }
import ./repeat
import ./stops { Stops }

pub data Timetable { stops: Stops, journeys: List<Journey> }

fn entries_of(legs: [Leg], chain: [Size]) -> List<Entry> {
  claim result == chain.flat_map(at => legs[at].entries)

  chain.flat_map(at => legs[at].entries)
}

fn join(legs: [Leg], chain: [Size], begins_after_midnight: Bool) -> Journey {
  claim if succeeds { not result.is_repeat }

  // The chain is followed as one long column, under the head of its first leg.
  claim if succeeds {
    result == journey.follow(legs[chain[0]].service, entries_of(legs, chain), begins_after_midnight)
  }

  trip = journey.follow(legs[chain[0]].service, entries_of(legs, chain), begins_after_midnight)
  crosses_midnight = trip.calls.any(call => call.leaves >= clock.day)
  for at in chain[1..] {
    continuation.check_days(legs[at], trip.service.days, crosses_midnight)
  }

  trip
}

// When a leg begins, for the columns to its right. A continuation's time counts as it's printed.
fn start_of(found: Columns, linked: Chains, journeys: [Journey], at: Size) -> Int? {
  position = linked.of_leg[at]
  if linked.legs[position][0] == at {
    journeys[position].start()
  } else {
    found.legs[at].first_time()
  }
}

// A column can begin earlier than the one on its left and still be the later bus, if it begins
// further up the route.
fn is_later_as_printed(opening: Journey, legs: [Leg], chain: [Size]) -> Bool {
  // A column that can't be followed is refused when it's joined.
  closing = journey.follow(legs[chain[0]].service, entries_of(legs, chain), false) catch _ {
    return false
  }

  repeat.span(opening, closing) is some(minutes) and minutes > 0
}

// Gives the journey of each chain.
fn follow_columns(found: Columns, linked: Chains) -> List<Journey> {
  proved require linked.of_leg.size == found.legs.size and chains.is_partition(linked)
  claim if succeeds {
    result.size == linked.legs.size and every trip in result { not trip.is_repeat }
  }

  claim if succeeds {
    every position, trip in result {
      any is_after_midnight: Bool {
        join(found.legs, linked.legs[position], is_after_midnight) returns joined and joined == trip
      }
    }
  }

  legs = found.legs
  var journeys = List<Journey>(), latest_by_route = Map<Route, LatestStarts>()
  opening_of = Map.of(found.panels, each_panel => (each_panel.closing, each_panel.opening))
  for at, column in legs {
    invariant journeys.size <= linked.legs.size and every trip in journeys { not trip.is_repeat }
    invariant every position, chain in linked.legs { (position < journeys.size) == (chain[0] < at) }

    edit latest = latest_by_route.get_or_insert(found.routes[at], LatestStarts.new())
    position = linked.of_leg[at]
    chain = linked.legs[position]
    if chain[0] != at {
      if column.first_time() is some(time) { latest.add(time, journeys[position].service.days) }
      continue
    }

    prove position == journeys.size
    first_time = chain.filter_map(part => legs[part].first_time()).first()
    var is_after_midnight = false
    if first_time is some(time) {
      is_after_midnight = latest.follows_evening(time, column.service.days)
      if not is_after_midnight and opening_of.get(at) is some(left) {
        opening = journeys[linked.of_leg[left]]
        opening_start = start_of(found, linked, journeys, left) else opening.start()
        is_after_midnight = night.could_cross_midnight(opening_start, time)
          and not is_later_as_printed(opening, legs, chain)
      }
    }

    trip = join(legs, chain, is_after_midnight)
    latest.add(trip.start(), trip.service.days)
    journeys.push(trip)
  }

  journeys
}

// Journeys come in the order in which they begin in the pages, and repeats follow their original.
fn list_journeys(found: Columns) -> List<Journey> {
  // A column that continues is one journey, however many pages it takes.
  claim if succeeds {
    result.count(trip => not trip.is_repeat) == found.legs.count(column => column.continues is none)
  }

  next = continuation.link(found.legs)
  prove next.count(later => later is none) == found.legs.count(column => column.continues is none)
  linked = chains.gather(next)
  printed = follow_columns(found, linked)
  panels = found.panels.map(between_legs => Panel {
    ..between_legs,
    opening: linked.of_leg[between_legs.opening],
    closing: linked.of_leg[between_legs.closing],
  })

  panel.expand(printed, panels)
}

pub fn read(text: Str) -> Timetable {
  found = columns.gather(pages.read(text))
  if found.legs.is_empty() {
    fail Place { line: 1, column: 1 }.misprint("there's no timetable here")
  }

  Timetable { journeys: list_journeys(found), stops: found.stops }
}
