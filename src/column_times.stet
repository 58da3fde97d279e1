// Works out when each column begins, on the clock of its journey, and how late its panels run.
//
// A column has two times here:
// - Its *top time* is the first that's printed in it, and may be an arrival. A panel's last time is
//   measured from it.
// - Its *start* is what the columns beside it are compared with. That's the top time too, except in
//   a journey's first column, where it's when the journey leaves its first stop.
import ./chains { Chains }
import ./clock
import ./columns { Columns, PrintedPanel }
import ./joining
import ./journey { Journey }
import ./leg { Leg }

// The time that a leg's journey has reached at the leg's first time, so a 0.10 below a 23.55 is
// 24:10. `is_moved` says whether the journey is a night bus. None if the leg has only bars.
pub spec fn top_time_when(legs: [Leg], linked: Chains, at: Int, is_moved: Bool) -> Int? {
  opaque

  chain = try linked.chain_of(at)
  index = try chain.find_where(each_leg => each_leg == at)
  top = try (try legs.get(at)).entries.find_where(entry => entry.mark is :time(_))
  above = chain[..index].sum(earlier => legs.get(earlier)?.entries.size else 0)
  journey.time_after(joining.entries_of(legs, chain), above + top + 1, is_moved)
}

// Notes the top time of each leg in the chain at this position. `times` has a place for every leg.
pub fn note_top_times(
  edit times: List<Int?>,
  legs: [Leg],
  linked: Chains,
  position: Size,
  is_moved: Bool,
) {
  proved require linked.covers(legs.size) and position < linked.legs.size
  proved require times.size == legs.size
  proved require joining.entries_of(legs, linked.legs[position]) returns _
  claim times.size == legs.size and every at, time in times {
    time
      == if linked.of_leg[at] == position {
        top_time_when(legs, linked, at, is_moved)
      } else {
        (old times)[at]
      }
  }

  chain = linked.legs[position]

  // Most journeys have one column, which needn't be followed to find its top time.
  if chain is [only] {
    proof journey.begins_as_printed(legs[only].entries, legs[only].entries.size, is_moved)
    times[only] =
      legs[only].first_time().map(time => if is_moved { time + clock.day } else { time })
    return
  }

  along = journey.times_along(joining.entries_of(legs, chain), is_moved)
  var above = 0
  for index, own in chain {
    invariant above == chain[..index].sum(earlier => legs.get(earlier)?.entries.size else 0)
    invariant times.size == legs.size and every at, time in times {
      time
        == if chain[..index].has(at) {
          top_time_when(legs, linked, at, is_moved)
        } else {
          (old times)[at]
        }
    }

    top = legs[own].entries.find_where(entry => entry.mark is :time(_))
    times[own] = if top is some(offset) { along[above + offset] } else { none }
    above += legs[own].entries.size
  }
}

// The top time of a leg of this journey.
pub spec fn top_time(trip: Journey, legs: [Leg], linked: Chains, at: Int) -> Int? {
  chain = try linked.chain_of(at)
  top_time_when(legs, linked, at, joining.was_moved(trip, legs, chain))
}

// The start of a leg of this journey.
pub spec fn column_start(trip: Journey, legs: [Leg], linked: Chains, at: Int) -> Int? {
  chain = try linked.chain_of(at)
  if chain.first() == at { trip.calls[0].leaves } else { top_time(trip, legs, linked, at) }
}

// None if the leg's journey isn't among those that have been followed.
pub spec fn journey_of(linked: Chains, journeys: [Journey], at: Int) -> Journey? {
  journeys.get(try linked.of_leg.get(at))
}

// The journeys of the chains that have been followed so far, and the top times of their legs.
pub data Followed { journeys: List<Journey>, top_times: List<Int?> }

// Holds if the top times are right for all of the journeys' legs.
pub spec fn Followed.is_timed(self, legs: [Leg], linked: Chains) -> Bool {
  @top_times.size == legs.size and every at, time in @top_times {
    if journey_of(linked, @journeys, at) is some(trip) { time == top_time(trip, legs, linked, at) }
  }
}

pub fn Followed.column_start(self, legs: [Leg], linked: Chains, at: Size) -> Int? {
  proved require @is_timed(legs, linked)
  claim if journey_of(linked, @journeys, at) is some(trip) {
    result == column_start(trip, legs, linked, at)
  }

  position = linked.of_leg[at]
  if linked.legs[position][0] == at { @journeys[position].start() } else { @top_times[at] }
}

// The last time of a panel that a leg of this journey opens.
pub spec fn panel_last_time(
  trip: Journey,
  legs: [Leg],
  linked: Chains,
  opened: PrintedPanel,
) -> Int? {
  :last_time(printed) = opened.end else return none
  top = try top_time(trip, legs, linked, opened.opening)
  if printed < 4 * 60 and printed < top { printed + 24 * 60 } else { printed }
}

// Places a panel's last time, given the top time of the column on its left.
pub fn place_last_time(printed: Int, top: Int) -> Int {
  claim result == if printed < 4 * 60 and printed < top { printed + 24 * 60 } else { printed }

  if printed < min(clock.night_ends_at, top) { printed + clock.day } else { printed }
}

// For each leg, the panels with a last time that it opens.
pub type TimedPanels = Map<Size, List<PrintedPanel>>

pub spec fn lists_timed(timed: TimedPanels, panels: [PrintedPanel]) -> Bool {
  (every at, opened in timed {
    every each_panel in opened { each_panel.opening == at and panels.has(each_panel) }
  })
    and every each_panel in panels {
      if each_panel.end is :last_time(_) {
        timed.get(each_panel.opening) is some(opened) and opened.has(each_panel)
      }
    }
}

pub fn timed_by_opening(panels: [PrintedPanel]) -> TimedPanels {
  claim lists_timed(result, panels)

  panels
    .filter(each_panel => each_panel.end is :last_time(_))
    .group_by(each_panel => each_panel.opening)
}

pub spec fn is_later(time: Int?, other: Int) -> Bool { time is some(known) and known > other }

// Holds if a leg of this journey starts after this time, or opens a panel whose last time is after
// it.
pub spec fn goes_past(trip: Journey, found: Columns, linked: Chains, at: Size, time: Int) -> Bool {
  opaque

  is_later(column_start(trip, found.legs, linked, at), time) or any opened in found.panels {
    opened.opening == at and is_later(panel_last_time(trip, found.legs, linked, opened), time)
  }
}

// The latest of a leg's start and its panels' last times. For the columns on its right, a last time
// counts as a column with the same dates, so only that one matters.
pub fn Followed.latest_time(
  self,
  found: Columns,
  linked: Chains,
  timed: TimedPanels,
  at: Size,
) -> Int? {
  proved require @is_timed(found.legs, linked) and lists_timed(timed, found.panels)
  claim if journey_of(linked, @journeys, at) is some(trip) {
    every time: Int {
      is_later(result, time) == goes_past(trip, found, linked, at, time)
    }
  }

  start = @column_start(found.legs, linked, at)
  opened = timed.get(at) else return start
  top = @top_times[at] else return start
  var latest = start
  for done, each_panel in opened {
    invariant if journey_of(linked, @journeys, at) is some(trip) {
      every time: Int {
        is_later(latest, time)
          == (is_later(start, time) or any earlier in opened[..done] {
            is_later(panel_last_time(trip, found.legs, linked, earlier), time)
          })
      }
    }

    :last_time(printed) = each_panel.end else continue
    last = place_last_time(printed, top)
    latest = max(latest else last, last)
  }

  latest
}
