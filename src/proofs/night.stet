// Lemmas for the claims of `night.follow_all_pages`.
part of night

// Holds if `start` is how the leg counts for the columns to its right.
spec fn is_start_of(
  start: Start,
  found: Columns,
  linked: Chains,
  journeys: [Journey],
  at: Size,
) -> Bool {
  journey_of(linked, journeys, at) is some(trip)
    and found.routes.get(at) == start.route
    and linked.of_leg.get(at) == start.trip
    and start.dates == trip.service.dates
    and every time: Int {
      column_times.is_later(start.time, time) == goes_past(trip, found, linked, at, time)
    }
}

spec fn lists_closed(closed_by: ClosedPanels, panels: [PrintedPanel], linked: Chains) -> Bool {
  every position: Size {
    every closed: PrintedPanel {
      (closed_by.get(position) is some(own) and own.has(closed))
        == (panels.has(closed)
          and closed.end is :closing(closing)
          and linked.of_leg.get(closing) == position)
    }
  }
}

// Neither rule moves an ordinary bus at its first column.
proof fn ordinary_stays(found: Columns, linked: Chains, journeys: [Journey]) {
  require linked.covers(found.legs.size) and journeys.size < linked.legs.size

  spec chain = linked.legs[journeys.size]
  claim if is_ordinary(found, chain) { not is_moved_at_once(found, linked, journeys, chain) }
}

// A continuation that begins before 4.00 belongs to a journey that hasn't been moved.
proof fn starts_early(legs: [Leg], linked: Chains, trip: Journey, at: Size) {
  require linked.covers(legs.size) and at < legs.size

  spec chain = linked.legs[linked.of_leg[at]]
  claim if at != chain[0] and column_start(trip, legs, linked, at) is some(time) and time < 4 * 60 {
    early_time(legs, linked, at) == time and not was_moved(trip, legs, chain)
  }

  prove every count: Int {
    (if journey.time_after(joining.entries_of(legs, chain), count, true) is some(time) {
      time >= 24 * 60
    })
      and if journey.time_after(joining.entries_of(legs, chain), count, false) is some(time)
          and time < 4 * 60 {
            journey.time_after(joining.entries_of(legs, chain), count, true) == time + 24 * 60
              and first_printed_time(legs, chain) is some(first)
              and first <= time
          }
  } by {
    journey.moves_by_a_day(joining.entries_of(legs, chain), count)
  }
}
