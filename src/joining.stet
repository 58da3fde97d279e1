// Joins a chain of legs into one journey.
import ./clock
import ./continuation
import ./journey { Entry, Journey }
import ./leg { Leg }
import ./misprint { Misprint }
import ./repeat

pub fn entries_of(legs: [Leg], chain: [Size]) -> List<Entry> {
  claim result == chain.flat_map(at => legs[at].entries)

  chain.flat_map(at => legs[at].entries)
}

// The time that's printed at the top of the whole journey. None if the bus passes every stop.
pub fn first_printed_time(legs: [Leg], chain: [Size]) -> Int? {
  journey.first_time(entries_of(legs, chain))
}

// Holds if the chain's journey was moved into the night. Nothing else changes its first time, so
// claims can tell from the journey itself.
pub spec fn was_moved(trip: Journey, legs: [Leg], chain: [Size]) -> Bool {
  trip.calls[0].arrives != first_printed_time(legs, chain)
}

// `fault_unless_moved` is for a continuation that has the next day's letters, on a journey that's
// still in the small hours. Those letters are right after all if a later page moves the journey.
pub data Joined { trip: Journey, fault_unless_moved: Misprint? }

// A journey that `is_moved` is a night bus, and begins a day later than its printed time.
pub fn join(legs: [Leg], chain: [Size], is_moved: Bool) -> Joined {
  claim if succeeds {
    not result.trip.is_repeat and result.trip.service == legs[chain[0]].service
  }

  claim if succeeds { is_moved == was_moved(result.trip, legs, chain) }

  // No printed journey runs on no date.
  claim if succeeds { not result.trip.service.dates.is_empty() }

  // The chain is followed as one long column, under the head of its first leg.
  claim if succeeds {
    result.trip == journey.follow(legs[chain[0]].service, entries_of(legs, chain), is_moved)
  }

  head = legs[chain[0]]
  if head.service.dates.is_empty() { fail head.has_no_date() }

  trip = journey.follow(head.service, entries_of(legs, chain), is_moved)
  crosses_midnight = trip.crosses_midnight()
  may_yet_move = trip.calls[0].arrives < clock.night_ends_at
  var fault_unless_moved: Misprint? = none
  for at in chain[1..] {
    continuation.check_periods(legs[at], head)
    continuation.check_days(legs[at], head, crosses_midnight) catch Misprint(fault) {
      if not (may_yet_move and continuation.has_next_days(legs[at], head)) { fail fault }
      fault_unless_moved = fault_unless_moved else fault
    }
  }

  Joined { trip, fault_unless_moved }
}

// The minutes by which a chain is later than a journey, as printed or else moved past midnight.
pub fn span_to(opening: Journey, legs: [Leg], chain: [Size], is_moved: Bool) -> Int? {
  claim if journey.follow(
    legs[chain[0]].service,
    entries_of(legs, chain),
    is_moved,
  ) returns closing {
    result == repeat.span(opening, closing)
  }

  // A column that can't be followed is refused when it's joined.
  closing = journey.follow(legs[chain[0]].service, entries_of(legs, chain), is_moved) catch _ {
    return none
  }

  repeat.span(opening, closing)
}
