// Works out when each column begins, on the clock of its journey, and how late its panels run.
import ./chains { Chains }
import ./clock
import ./columns { Columns, PrintedPanel }
import ./joining
import ./journey { Journey }
import ./leg { Leg }

// The first time, as followed, in the leg that has this index in a chain.
pub spec fn followed_start(
  legs: [Leg],
  chain: [Size],
  index: Int,
  begins_after_midnight: Bool,
) -> Int? {
  opaque

  first =
    try (try legs.get(try chain.get(index))).entries.find_where(entry => entry.mark is :time(_))
  above = chain[..index].sum(earlier => legs.get(earlier)?.entries.size else 0)
  journey.time_after(joining.entries_of(legs, chain), above + first + 1, begins_after_midnight)
}

pub fn followed_starts(legs: [Leg], chain: [Size], begins_after_midnight: Bool) -> List<Int?> {
  claim result.size == chain.size and every index, time in result {
    time == followed_start(legs, chain, index, begins_after_midnight)
  }

  times = journey.times_along(joining.entries_of(legs, chain), begins_after_midnight)
  var starts = List<Int?>(), above = 0
  for index, at in chain {
    invariant above == chain[..index].sum(earlier => legs.get(earlier)?.entries.size else 0)
    invariant starts.size == index and every done, time in starts {
      time == followed_start(legs, chain, done, begins_after_midnight)
    }

    first = legs[at].entries.find_where(entry => entry.mark is :time(_))
    starts.push(if first is some(offset) { times[above + offset] } else { none })
    above += legs[at].entries.size
  }

  starts
}

// When one of a chain's legs begins, for the columns to its right. A continuation counts by its
// first time as followed, so a 0.10 below a 23.55 is 24:10.
spec fn start_in(legs: [Leg], chain: [Size], trip: Journey, at: Int) -> Int? {
  opaque

  index = try chain.find_where(each_leg => each_leg == at)
  if index == 0 { return trip.calls[0].leaves }
  followed_start(legs, chain, index, trip.calls[0].arrives != joining.first_time(legs, chain))
}

pub spec fn start_of(legs: [Leg], linked: Chains, trip: Journey, at: Size) -> Int? {
  start_in(legs, try linked.legs.get(try linked.of_leg.get(at)), trip, at)
}

// The first time in a leg's own column, as followed. Unlike a journey's start, it may be an
// arrival.
pub spec fn first_time_of(legs: [Leg], linked: Chains, trip: Journey, at: Size) -> Int? {
  if not (try legs.get(at)).entries.any(entry => entry.mark is :time(_)) { return none }
  chain = try linked.legs.get(try linked.of_leg.get(at))
  if chain.first() == at { trip.calls[0].arrives } else { start_of(legs, linked, trip, at) }
}

// A panel's last time, on the clock of the journey on its left.
pub spec fn last_time_of(
  legs: [Leg],
  linked: Chains,
  trip: Journey,
  beside_legs: PrintedPanel,
) -> Int? {
  :last_time(printed) = beside_legs.end else return none
  first = try first_time_of(legs, linked, trip, beside_legs.opening)
  if printed < 4 * 60 and printed < first { printed + 24 * 60 } else { printed }
}

pub spec fn is_later(time: Int?, other: Int) -> Bool { time is some(known) and known > other }

// Holds if a leg begins after this time, or a panel that it opens has a last time after it.
pub spec fn goes_past(found: Columns, linked: Chains, trip: Journey, at: Size, time: Int) -> Bool {
  opaque

  is_later(start_of(found.legs, linked, trip, at), time) or any opened in found.panels {
    opened.opening == at and is_later(last_time_of(found.legs, linked, trip, opened), time)
  }
}

// Notes when each of the journey's legs begins. `starts` has a place for every leg.
pub fn note_starts(edit starts: List<Int?>, legs: [Leg], chain: [Size], trip: Journey) {
  proved require chain.size > 0 and chains.is_in_order(chain)
  claim starts.size == old starts.size and every at, time in starts {
    time == if chain.has(at) { start_in(legs, chain, trip, at) } else { (old starts)[at] }
  }

  starts[chain[0]] = trip.start()
  if chain.size == 1 { return }

  times = followed_starts(legs, chain, trip.calls[0].arrives != joining.first_time(legs, chain))
  for index in 1..chain.size {
    invariant starts.size == old starts.size and every at, time in starts {
      time
        == if chain[..index].has(at) { start_in(legs, chain, trip, at) } else { (old starts)[at] }
    }

    starts[chain[index]] = times[index]
  }
}

pub spec fn journey_of(linked: Chains, journeys: [Journey], at: Int) -> Journey? {
  journeys.get(try linked.of_leg.get(at))
}

// Holds if `starts` says when each leg of these journeys begins.
pub spec fn are_starts(starts: [Int?], legs: [Leg], linked: Chains, journeys: [Journey]) -> Bool {
  starts.size == legs.size and every at, time in starts {
    if journey_of(linked, journeys, at) is some(trip) { time == start_of(legs, linked, trip, at) }
  }
}

pub fn first_time_in(
  legs: [Leg],
  linked: Chains,
  journeys: [Journey],
  starts: [Int?],
  at: Size,
) -> Int? {
  proved require are_starts(starts, legs, linked, journeys)
  claim if journey_of(linked, journeys, at) is some(trip) {
    result == first_time_of(legs, linked, trip, at)
  }

  if legs[at].first_time() is none { return none }
  position = linked.of_leg[at]
  if linked.legs[position][0] == at { journeys[position].calls[0].arrives } else { starts[at] }
}

// For each leg, the panels with a last time that it opens.
type TimedPanels = Map<Size, List<PrintedPanel>>

spec fn lists_timed(timed: TimedPanels, panels: [PrintedPanel]) -> Bool {
  (every at, opened in timed {
    every each_panel in opened { each_panel.opening == at and panels.has(each_panel) }
  })
    and every each_panel in panels {
      if each_panel.end is :last_time(_) {
        timed.get(each_panel.opening) is some(opened) and opened.has(each_panel)
      }
    }
}

pub fn timed_by_opening(panels: [PrintedPanel]) -> TimedPanels {
  claim lists_timed(result, panels)

  panels
    .filter(each_panel => each_panel.end is :last_time(_))
    .group_by(each_panel => each_panel.opening)
}

// The time by which a leg counts for the columns to its right. A last time counts as a column with
// the same days, so only the latest of them all matters.
pub fn counted_time(
  found: Columns,
  linked: Chains,
  journeys: [Journey],
  starts: [Int?],
  timed: TimedPanels,
  at: Size,
) -> Int? {
  proved require are_starts(starts, found.legs, linked, journeys)
    and lists_timed(timed, found.panels)
  claim if journey_of(linked, journeys, at) is some(trip) {
    every time: Int {
      is_later(result, time) == goes_past(found, linked, trip, at, time)
    }
  }

  var latest = starts[at]
  opened = timed.get(at) else return latest
  first = first_time_in(found.legs, linked, journeys, starts, at) else return latest
  for done, each_panel in opened {
    invariant if journey_of(linked, journeys, at) is some(trip) {
      every time: Int {
        is_later(latest, time)
          == (is_later(starts[at], time) or any earlier in opened[..done] {
            is_later(last_time_of(found.legs, linked, trip, earlier), time)
          })
      }
    }

    :last_time(printed) = each_panel.end else continue
    last = place_last_time(printed, first)
    latest = max(latest else last, last)
  }

  latest
}

// The journey of each chain, and when each leg begins.
pub data Followed { journeys: List<Journey>, starts: List<Int?> }

// Places a panel's last time, given the first time in the column on its left.
pub fn place_last_time(printed: Int, first: Int) -> Int {
  claim result == if printed < 4 * 60 and printed < first { printed + 24 * 60 } else { printed }

  if printed < min(clock.night_ends_at, first) { printed + clock.day } else { printed }
}
