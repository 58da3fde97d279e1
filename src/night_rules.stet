// The rules for night buses, in the words that the claims of night.stet use. None of this runs. It
// spells out its own limits, so that a slip in the code's doesn't change them too.
part of night

// The 12-hour rule. Holds if a time in this leg is before 4.00, and over 12 hours before another
// journey's earlier column or last time, on the same route and with a date in common.
spec fn is_after_evening(
  found: Columns,
  linked: Chains,
  journeys: [Journey],
  at: Size,
  time: Int,
) -> Bool {
  time < 4 * 60
    and linked.chain_of(at) is some([head, ..])
    and found.legs.get(head) is some(own)
    and any earlier in 0..at {
      found.routes.get(earlier) == found.routes.get(at)
        and linked.of_leg.get(earlier) != linked.of_leg.get(at)
        and journey_of(linked, journeys, earlier) is some(trip)
        and dates.share_a_date(trip.service.dates, own.service.dates)
        and goes_past(trip, found, linked, earlier, time + 12 * 60)
    }
}

// The time by which the 12-hour rule judges a leg, or none if its journey begins at 4.00 or later.
// A continuation's is its top time as a night bus, less that day, so 25.05 below a 0.30 counts as
// 1.05 does.
spec fn early_time(legs: [Leg], linked: Chains, at: Int) -> Int? {
  opaque

  chain = try linked.chain_of(at)
  first = try first_printed_time(legs, chain)
  if first >= 4 * 60 { return none }
  if chain.first() == at { return first }
  (try column_times.top_time_when(legs, linked, at, true)) - 24 * 60
}

// Holds if the 12-hour rule shows this leg to be a night bus's.
spec fn shows_night_bus(found: Columns, linked: Chains, journeys: [Journey], at: Size) -> Bool {
  early_time(found.legs, linked, at) is some(time)
    and is_after_evening(found, linked, journeys, at, time)
}

// Holds if a time reads as earlier than the other, and is before 4.00 or less than 12 hours on.
spec fn reads_as_next_day(time: Int, other: Int) -> Bool {
  time < other and (time < 4 * 60 or time + 24 * 60 < other + 12 * 60)
}

// The panel rule. Holds if a panel that the chain closes has to run past midnight to reach it. On
// one of the chain's later pages, the panel counts as if it stood between the first columns of its
// journeys.
spec fn spans_midnight(
  legs: [Leg],
  linked: Chains,
  journeys: [Journey],
  closed: PrintedPanel,
  chain: [Size],
) -> Bool {
  first_printed_time(legs, chain) is some(time)
    and journey_of(linked, journeys, closed.opening) is some(opening)
    and opening.calls.first() is some(first)
    and reads_as_next_day(
      time,
      if chain.first() == closed.closing() {
        column_start(opening, legs, linked, closed.opening) else first.leaves
      } else {
        first.leaves
      },
    )
    and (not (joining.span_to(opening, legs, chain, false) is some(minutes) and minutes > 0)
      or (chain.size > 1
        and joining.span_to(opening, legs, chain, true) is some(moved)
        and moved <= 24 * 60))
}

// Holds if the panel rule moves the chain. `journeys` has those that begin before it, so their
// number is its position.
spec fn is_moved_by_panel(
  found: Columns,
  linked: Chains,
  journeys: [Journey],
  chain: [Size],
) -> Bool {
  any closed in found.panels {
    closed.end is :closing(closing)
      and linked.of_leg.get(closing) == journeys.size
      and spans_midnight(found.legs, linked, journeys, closed, chain)
  }
}

// Holds if either rule moves the chain, by what's known when its first column is reached.
spec fn is_moved_at_once(
  found: Columns,
  linked: Chains,
  journeys: [Journey],
  chain: [Size],
) -> Bool {
  (chain.first() is some(head) and shows_night_bus(found, linked, journeys, head))
    or is_moved_by_panel(found, linked, journeys, chain)
}

// Holds if the 12-hour rule moves the chain at this position for one of its continuations.
spec fn is_moved_later(found: Columns, linked: Chains, journeys: [Journey], position: Int) -> Bool {
  any at, own in linked.of_leg {
    own == position and linked.is_continuation(at) and shows_night_bus(found, linked, journeys, at)
  }
}

// Holds if the journey at this position is its chain, followed from the right day.
spec fn is_followed(
  found: Columns,
  linked: Chains,
  journeys: [Journey],
  position: Int,
  has_later_evening: Bool,
) -> Bool {
  0 <= position < journeys.size
    and linked.legs.get(position) is some(chain)
    and joining.join(
      found.legs,
      chain,
      has_later_evening or is_moved_at_once(found, linked, journeys[..position], chain),
    ) returns joined
    and joined.trip == journeys[position]
}

// The last two describe a bus that no rule for the night should move, and use none of those above.

// Holds if the chain closes no panel, and either begins by day or is the first of its route.
spec fn is_ordinary(found: Columns, chain: [Size]) -> Bool {
  chain.first() is some(at)
    and first_printed_time(found.legs, chain) is some(time)
    and (every each_panel in found.panels {
      if each_panel.end is :closing(closing) { not chain.has(closing) }
    })
    and (time >= 4 * 60
      or every earlier in 0..at { found.routes.get(earlier) != found.routes.get(at) })
}

// Holds if the chain begins by day, or each of its continuations is the first of its route.
spec fn continues_plainly(found: Columns, chain: [Size]) -> Bool {
  first_printed_time(found.legs, chain) is some(time)
    and (time >= 4 * 60 or every at in chain {
      at == chain[0] or every earlier in 0..at { found.routes.get(earlier) != found.routes.get(at) }
    })
}
