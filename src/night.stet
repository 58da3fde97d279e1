// Decides which buses are night buses. Such a bus is printed in the small hours, but belongs to the
// evening before, so its whole journey is moved on by a day. Two rules show one:
// - The 12-hour rule: on one of its pages, it's printed after an evening bus of its route.
// - The panel rule: it closes a panel that has to run past midnight to reach it.
//
// night_rules.stet states both exactly.
part night_rules, proofs/night

import ./chains { Chains }
import ./clock
import ./column_times { Followed, column_start, goes_past, journey_of }
import ./columns { Columns, PrintedPanel }
import ./dates
import ./joining { first_printed_time, was_moved }
import ./journey { Journey }
import ./latest_starts { LatestStarts, Start }
import ./leg { Leg }
import ./misprint { Misprint }

// Gives the time by which the 12-hour rule judges each leg. Moving a bus doesn't change these.
fn early_times(legs: [Leg], linked: Chains) -> List<Int?> {
  proved require linked.covers(legs.size)
  claim result.size == legs.size
    and every at, time in result { time == early_time(legs, linked, at) }

  var times = List<Int?>.filled(legs.size, none), at_night = List<Int?>.filled(legs.size, none)
  for position, chain in linked.legs {
    invariant times.size == legs.size and every at, time in times {
      time == if linked.of_leg[at] < position { early_time(legs, linked, at) } else { none }
    }

    first = first_printed_time(legs, chain) else continue
    if first >= clock.night_ends_at { continue }
    times[chain[0]] = first
    if chain.size == 1 { continue }

    column_times.note_top_times(edit at_night, legs, linked, position, is_moved: true)
    for index in 1..chain.size {
      invariant times.size == legs.size and every at, time in times {
        time
          == if linked.of_leg[at] < position or chain[..index].has(at) {
            early_time(legs, linked, at)
          } else {
            none
          }
      }

      times[chain[index]] = at_night[chain[index]].map(time => time - clock.day)
    }
  }

  times
}

// A repeat panel can stand for the whole evening, as in "6.00, then hourly, 0.30".
fn could_cross_midnight(opening_start: Int, closing_start: Int) -> Bool {
  claim result == reads_as_next_day(closing_start, opening_start)

  closing_start < opening_start
    and (closing_start < clock.night_ends_at or opening_start - closing_start > clock.day / 2)
}

// Applies the panel rule to one panel that the chain closes.
fn reaches_midnight(
  legs: [Leg],
  linked: Chains,
  followed: Followed,
  closed: PrintedPanel,
  chain: [Size],
) -> Bool {
  proved require followed.is_timed(legs, linked)
  claim result == spans_midnight(legs, linked, followed.journeys, closed, chain)

  time = first_printed_time(legs, chain) else return false

  // The journey on the left may begin on a later page than the chain, and so have no day yet.
  opening = followed.journeys.get(linked.of_leg[closed.opening]) else return false
  beside = if chain[0] == closed.closing() {
    followed.column_start(legs, linked, closed.opening)
  } else {
    none
  }

  if not could_cross_midnight(beside else opening.start(), time) { return false }

  // A column from further up the route can begin earlier, and still be the later bus.
  minutes = joining.span_to(opening, legs, chain, is_moved: false) else return true
  if minutes <= 0 { return true }

  // A continuation may only be the later bus for having 24.50 in place of 0.50. If it's later
  // either way, moving it puts over a day between the two.
  chain.size > 1
    and joining.span_to(opening, legs, chain, is_moved: true) is some(moved)
    and moved <= clock.day
}

// For each chain's position, the panels that it closes. The others are under none.
type ClosedPanels = Map<Size?, List<PrintedPanel>>

fn by_closing_chain(panels: [PrintedPanel], linked: Chains) -> ClosedPanels {
  require every each_panel in panels {
    if each_panel.end is :closing(closing) { closing < linked.of_leg.size }
  }

  claim lists_closed(result, panels, linked)

  panels.group_by(each_panel => each_panel.closing().map(at => linked.of_leg[at]))
}

// Applies the panel rule to the chain that's next to be joined.
fn closes_night_panel(
  found: Columns,
  linked: Chains,
  followed: Followed,
  closed_by: ClosedPanels,
  chain: [Size],
) -> Bool {
  proved require followed.is_timed(found.legs, linked)
    and lists_closed(closed_by, found.panels, linked)
  claim result == is_moved_by_panel(found, linked, followed.journeys, chain)

  panels = closed_by.get(followed.journeys.size) else return false
  panels.any(closed => reaches_midnight(found.legs, linked, followed, closed, chain))
}

// What one pass over the columns gives. `moved_later` has the positions of the chains that it found
// to be night buses at a continuation, which is too late to join them as such. `fault` is the first
// of its journeys' `fault_unless_moved`.
data Pass { followed: Followed, moved_later: Set<Size>, fault: Misprint? }

// Goes through the columns as they're printed, and joins each chain at its first. `moved_later` is
// what the pass before found.
fn follow_columns(found: Columns, linked: Chains, early: [Int?], moved_later: Set<Size>) -> Pass {
  proved require linked.covers(found.legs.size)
  proved require early.size == found.legs.size
    and every at, time in early { time == early_time(found.legs, linked, at) }
  claim if succeeds {
    result.followed.journeys.size == linked.legs.size
      and (every trip in result.followed.journeys { not trip.is_repeat })
      and result.followed.is_timed(found.legs, linked)
  }

  claim if succeeds {
    every position in 0..linked.legs.size {
      is_followed(found, linked, result.followed.journeys, position, moved_later.has(position))
    }
  }

  claim if succeeds {
    every position, chain in linked.legs {
      if is_ordinary(found, chain) or moved_later.has(position) {
        moved_later.has(position)
          == was_moved(result.followed.journeys[position], found.legs, chain)
      }
    }
  }

  claim if succeeds {
    every position: Size {
      result.moved_later.has(position)
        == is_moved_later(found, linked, result.followed.journeys, position)
    }
  }

  legs = found.legs
  closed_by = by_closing_chain(found.panels, linked)
  timed = column_times.timed_by_opening(found.panels)
  var followed = Followed { journeys: [], top_times: List.filled(legs.size, none) }
  var latest = LatestStarts.new(), shown = Set<Size>(), fault: Misprint? = none
  for at, position in linked.of_leg {
    invariant followed.journeys.size <= linked.legs.size
      and every trip in followed.journeys { not trip.is_repeat }
    invariant every done, chain in linked.legs {
      (done < followed.journeys.size) == (chain[0] < at)
    }

    invariant every done in 0..followed.journeys.size {
      is_followed(found, linked, followed.journeys, done, moved_later.has(done))
    }

    invariant every done, trip in followed.journeys {
      if is_ordinary(found, linked.legs[done]) or moved_later.has(done) {
        moved_later.has(done) == was_moved(trip, legs, linked.legs[done])
      }
    }

    invariant every done, trip in followed.journeys {
      trip.service == legs[linked.legs[done][0]].service
    }

    invariant followed.is_timed(legs, linked)
    invariant latest.seen.size == at and every earlier in 0..at {
      is_start_of(latest.seen[earlier], found, linked, followed.journeys, earlier)
    }

    invariant every done: Size {
      shown.has(done) == any earlier in 0..at {
        linked.of_leg[earlier] == done
          and linked.is_continuation(earlier)
          and shows_night_bus(found, linked, followed.journeys, earlier)
      }
    }

    route = found.routes[at]
    chain = linked.legs[position]
    running = legs[chain[0]].service.dates
    follows_evening = early[at] is some(time)
      and time < clock.night_ends_at
      and latest.has_later(route, position, running, time + clock.day / 2)
    prove follows_evening == shows_night_bus(found, linked, followed.journeys, at)

    if chain[0] == at {
      prove position == followed.journeys.size
      is_moved = follows_evening
        or moved_later.has(position)
        or closes_night_panel(found, linked, followed, closed_by, chain)
      proof ordinary_stays(found, linked, followed.journeys)
      prove is_moved
        == (moved_later.has(position) or is_moved_at_once(found, linked, followed.journeys, chain))
      spec before = followed.journeys
      joining.Joined { trip, fault_unless_moved } = joining.join(legs, chain, is_moved)
      followed.journeys.push(trip)
      fault = fault else fault_unless_moved
      prove every count in 0..=position { followed.journeys[..count] == before[..count] }
      prove is_followed(found, linked, followed.journeys, position, moved_later.has(position))
      prove every earlier in 0..at {
        shows_night_bus(found, linked, followed.journeys, earlier)
          == shows_night_bus(found, linked, before, earlier)
      }

      column_times.note_top_times(edit followed.top_times, legs, linked, position, is_moved)
    } else if follows_evening {
      _ = shown.add(position)
    }

    latest.add(Start {
      route,
      trip: position,
      time: followed.latest_time(found, linked, timed, at),
      dates: running,
    })
  }

  Pass { followed, moved_later: shown, fault }
}

// A bus that a later page moves is then an evening for the columns on its right, on all its pages,
// so the columns are followed again until no more move. A move never undoes another, so this ends.
pub fn follow_all_pages(found: Columns, linked: Chains) -> Followed {
  proved require linked.covers(found.legs.size)
  claim if succeeds {
    result.journeys.size == linked.legs.size
      and (every trip in result.journeys { not trip.is_repeat })
      and result.is_timed(found.legs, linked)
  }

  // Each journey is moved just if one of the two rules says so.
  claim if succeeds {
    every position in 0..result.journeys.size {
      is_followed(
        found,
        linked,
        result.journeys,
        position,
        is_moved_later(found, linked, result.journeys, position),
      )
    }
  }

  // Whatever the rules for the night are, an ordinary bus is never moved by a day.
  claim if succeeds {
    every position, chain in linked.legs {
      if is_ordinary(found, chain) and continues_plainly(found, chain) {
        not was_moved(result.journeys[position], found.legs, chain)
      }
    }
  }

  // No continuation is left in the small hours behind an evening.
  claim if succeeds {
    every at, position in linked.of_leg {
      if linked.is_continuation(at)
          and column_start(result.journeys[position], found.legs, linked, at) is some(time) {
        not is_after_evening(found, linked, result.journeys, at, time)
      }
    }
  }

  early = early_times(found.legs, linked)
  var moved_later = Set<Size>()
  loop {
    pass = follow_columns(found, linked, early, moved_later)
    prove every at, position in linked.of_leg {
      if linked.is_continuation(at)
          and column_start(pass.followed.journeys[position], found.legs, linked, at) is some(time)
          and time < 4 * 60 {
        early_time(found.legs, linked, at) == time
          and not was_moved(pass.followed.journeys[position], found.legs, linked.legs[position])
      }
    } by {
      starts_early(found.legs, linked, pass.followed.journeys[position], at)
    }

    if pass.moved_later == moved_later {
      if pass.fault is some(fault) { fail fault }
      return pass.followed
    }

    moved_later = pass.moved_later
  }
}
