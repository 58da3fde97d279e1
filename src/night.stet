// Decides which buses are night buses. Such a bus is printed in the small hours, but belongs to the
// evening before, so its whole journey is moved on by a day.
import ./chains { Chains }
import ./clock
import ./column_times { Followed }
import ./columns { Columns, PrintedPanel }
import ./dates
import ./joining
import ./journey { Journey }
import ./latest_starts { LatestStarts, Start }
import ./leg { Leg }

// Holds if a time reads as earlier than the other, and is before 4.00 or less than 12 hours on.
pub spec fn reads_as_next_day(time: Int, other: Int) -> Bool {
  time < other and (time < 4 * 60 or time + 24 * 60 < other + 12 * 60)
}

// A repeat panel can stand for the whole evening, as in "6.00, then hourly, 0.30".
pub fn could_cross_midnight(opening_start: Int, closing_start: Int) -> Bool {
  claim result == reads_as_next_day(closing_start, opening_start)

  closing_start < opening_start
    and (closing_start < clock.night_ends_at or opening_start - closing_start > clock.day / 2)
}

// Holds if `start` is how the leg counts for the columns to its right.
spec fn is_start_of(
  start: Start,
  found: Columns,
  linked: Chains,
  journeys: [Journey],
  at: Size,
) -> Bool {
  column_times.journey_of(linked, journeys, at) is some(trip)
    and found.routes.get(at) == start.route
    and linked.of_leg.get(at) == start.trip
    and start.dates == trip.service.dates
    and every time: Int {
      column_times.is_later(start.time, time)
        == column_times.goes_past(trip, found, linked, at, time)
    }
}

// Holds if the chain begins before 4.00, and over 12 hours before an earlier column or last time of
// its route with a date in common.
spec fn comes_after_evening(
  found: Columns,
  linked: Chains,
  journeys: [Journey],
  chain: [Size],
) -> Bool {
  chain.first() is some(at)
    and found.legs.get(at) is some(column)
    and found.routes.get(at) is some(route)
    and joining.first_printed_time(found.legs, chain) is some(time)
    and time < 4 * 60
    and any earlier in 0..at {
      found.routes[earlier] == route
        and column_times.journey_of(linked, journeys, earlier) is some(trip)
        and dates.share_a_date(trip.service.dates, column.service.dates)
        and column_times.goes_past(trip, found, linked, earlier, time + 12 * 60)
    }
}

// Holds if a panel that the chain closes has to run past midnight to reach it. On one of the
// chain's later pages, the panel counts as if it stood between the first columns of its journeys.
spec fn spans_midnight(
  legs: [Leg],
  linked: Chains,
  journeys: [Journey],
  closed: PrintedPanel,
  chain: [Size],
) -> Bool {
  joining.first_printed_time(legs, chain) is some(time)
    and column_times.journey_of(linked, journeys, closed.opening) is some(opening)
    and opening.calls.first() is some(first)
    and reads_as_next_day(
      time,
      if chain.first() == closed.closing() {
        column_times.column_start(opening, legs, linked, closed.opening) else first.leaves
      } else {
        first.leaves
      },
    )
    and (not (joining.span_to(opening, legs, chain, false) is some(minutes) and minutes > 0)
      or (chain.size > 1
        and joining.span_to(opening, legs, chain, true) is some(moved)
        and moved <= 24 * 60))
}

fn reaches_midnight(
  legs: [Leg],
  linked: Chains,
  followed: Followed,
  closed: PrintedPanel,
  chain: [Size],
) -> Bool {
  proved require followed.is_timed(legs, linked)
  claim result == spans_midnight(legs, linked, followed.journeys, closed, chain)

  time = joining.first_printed_time(legs, chain) else return false

  // The journey on the left may begin on a later page than the chain, and so have no day yet.
  opening = followed.journeys.get(linked.of_leg[closed.opening]) else return false
  beside = if chain[0] == closed.closing() {
    followed.column_start(legs, linked, closed.opening)
  } else {
    none
  }

  if not could_cross_midnight(beside else opening.start(), time) { return false }

  // A column from further up the route can begin earlier, and still be the later bus.
  minutes = joining.span_to(opening, legs, chain, is_moved: false) else return true
  if minutes <= 0 { return true }

  // A continuation may only be the later bus for having 24.50 in place of 0.50. If it's later
  // either way, moving it puts over a day between the two.
  chain.size > 1
    and joining.span_to(opening, legs, chain, is_moved: true) is some(moved)
    and moved <= clock.day
}

// `journeys` has those that begin before the chain, so their number is its position.
spec fn is_night_bus(found: Columns, linked: Chains, journeys: [Journey], chain: [Size]) -> Bool {
  comes_after_evening(found, linked, journeys, chain) or any closed in found.panels {
    closed.end is :closing(closing)
      and linked.of_leg.get(closing) == journeys.size
      and spans_midnight(found.legs, linked, journeys, closed, chain)
  }
}

// Holds if the journey at this position is its chain, followed from the right day.
spec fn is_followed(
  found: Columns,
  linked: Chains,
  journeys: [Journey],
  position: Int,
  has_later_evening: Bool,
) -> Bool {
  0 <= position < journeys.size
    and linked.legs.get(position) is some(chain)
    and joining.join(
      found.legs,
      chain,
      has_later_evening or is_night_bus(found, linked, journeys[..position], chain),
    ) returns trip
    and trip == journeys[position]
}

// Holds if the chain closes no panel, and either begins by day or is the first of its route.
spec fn is_ordinary(found: Columns, chain: [Size]) -> Bool {
  chain.first() is some(at)
    and joining.first_printed_time(found.legs, chain) is some(time)
    and (every each_panel in found.panels {
      if each_panel.end is :closing(closing) { not chain.has(closing) }
    })
    and (time >= 4 * 60
      or every earlier in 0..at { found.routes.get(earlier) != found.routes.get(at) })
}

// `moved_later` has the positions of the chains that their later pages show to be night buses.
fn follow_columns(found: Columns, linked: Chains, moved_later: Set<Size>) -> Followed {
  proved require linked.covers(found.legs.size)
  require every each_panel in found.panels {
    if each_panel.end is :closing(closing) { closing < found.legs.size }
  }

  claim if succeeds {
    result.journeys.size == linked.legs.size
      and every trip in result.journeys { not trip.is_repeat }
  }

  claim if succeeds {
    every position in 0..result.journeys.size {
      is_followed(found, linked, result.journeys, position, moved_later.has(position))
    }
  }

  claim if succeeds { result.is_timed(found.legs, linked) }

  claim if succeeds {
    every position, chain in linked.legs {
      if is_ordinary(found, chain) or moved_later.has(position) {
        moved_later.has(position) == joining.was_moved(result.journeys[position], found.legs, chain)
      }
    }
  }

  legs = found.legs
  closed_by = found.panels.group_by(each_panel => each_panel.closing().map(at => linked.of_leg[at]))
  timed = column_times.timed_by_opening(found.panels)
  var followed = Followed { journeys: [], top_times: List.filled(legs.size, none) }
  var latest = LatestStarts.new()
  for at, column in legs {
    invariant followed.journeys.size <= linked.legs.size
      and every trip in followed.journeys { not trip.is_repeat }
    invariant every position, chain in linked.legs {
      (position < followed.journeys.size) == (chain[0] < at)
    }

    invariant every position in 0..followed.journeys.size {
      is_followed(found, linked, followed.journeys, position, moved_later.has(position))
    }

    invariant every position, trip in followed.journeys {
      if is_ordinary(found, linked.legs[position]) or moved_later.has(position) {
        moved_later.has(position) == joining.was_moved(trip, legs, linked.legs[position])
      }
    }

    invariant followed.is_timed(legs, linked)
    invariant latest.seen.size == at and every earlier in 0..at {
      is_start_of(latest.seen[earlier], found, linked, followed.journeys, earlier)
    }

    route = found.routes[at]
    position = linked.of_leg[at]
    chain = linked.legs[position]
    if chain[0] == at {
      prove position == followed.journeys.size
      var is_after_midnight = joining.first_printed_time(legs, chain) is some(time)
        and latest.follows_evening(route, position, time, column.service.dates)
      prove is_after_midnight == comes_after_evening(found, linked, followed.journeys, chain)
      prove every closed in found.panels {
        if closed.end is :closing(closing) and linked.of_leg.get(closing) == position {
          closed_by.get(position) is some(panels) and panels.has(closed)
        }
      }

      if not is_after_midnight and closed_by.get(position) is some(panels) {
        prove every closed in panels {
          closed.end is :closing(closing)
            and linked.of_leg.get(closing) == position
            and found.panels.has(closed)
        }

        is_after_midnight =
          panels.any(closed => reaches_midnight(legs, linked, followed, closed, chain))
      }

      prove is_after_midnight == is_night_bus(found, linked, followed.journeys, chain)
      spec before = followed.journeys
      is_moved = is_after_midnight or moved_later.has(position)
      followed.journeys.push(joining.join(legs, chain, is_moved))
      prove every count in 0..=position { followed.journeys[..count] == before[..count] }
      prove is_followed(found, linked, followed.journeys, position, moved_later.has(position))
      column_times.note_top_times(edit followed.top_times, legs, linked, position, is_moved)
    }

    counted = followed.latest_time(found, linked, timed, at)
    latest.add(Start {
      route,
      trip: position,
      time: counted,
      dates: followed.journeys[position].service.dates,
    })
  }

  followed
}

// When a continuation begins, if its journey begins before 4.00. That's taken from the journey as a
// night bus, so that 25.05 below a 0.30 counts as 1.05 does.
spec fn early_start(legs: [Leg], linked: Chains, at: Int) -> Int? {
  opaque

  chain = try linked.legs.get(try linked.of_leg.get(at))
  index = try chain.find_where(each_leg => each_leg == at)
  if index == 0 or try joining.first_printed_time(legs, chain) >= 4 * 60 { return none }
  (try column_times.top_time_when(legs, linked, at, true)) - 24 * 60
}

// A continuation that begins before 4.00 belongs to a journey that hasn't been moved.
proof fn starts_early(legs: [Leg], linked: Chains, trip: Journey, at: Size) {
  require linked.covers(legs.size) and at < legs.size

  spec chain = linked.legs[linked.of_leg[at]]
  claim if at != chain[0]
      and column_times.column_start(trip, legs, linked, at) is some(time)
      and time < 4 * 60 {
    early_start(legs, linked, at) == time and not joining.was_moved(trip, legs, chain)
  }

  prove every count: Int {
    (if journey.time_after(joining.entries_of(legs, chain), count, true) is some(time) {
      time >= 24 * 60
    })
      and if journey.time_after(joining.entries_of(legs, chain), count, false) is some(time)
          and time < 4 * 60 {
            journey.time_after(joining.entries_of(legs, chain), count, true) == time + 24 * 60
              and joining.first_printed_time(legs, chain) is some(first)
              and first <= time
          }
  } by {
    journey.moves_by_a_day(joining.entries_of(legs, chain), count)
  }
}

fn early_starts(legs: [Leg], linked: Chains) -> List<Int?> {
  proved require linked.covers(legs.size)
  claim result.size == legs.size
    and every at, time in result { time == early_start(legs, linked, at) }

  var starts = List<Int?>.filled(legs.size, none), at_night = List<Int?>.filled(legs.size, none)
  for position, chain in linked.legs {
    invariant starts.size == legs.size and every at, time in starts {
      time == if linked.of_leg[at] < position { early_start(legs, linked, at) } else { none }
    }

    if chain.size == 1
        or not (joining.first_printed_time(legs, chain) is some(first)
          and first < clock.night_ends_at) {
      continue
    }

    column_times.note_top_times(edit at_night, legs, linked, position, is_moved: true)
    for index in 1..chain.size {
      invariant starts.size == legs.size and every at, time in starts {
        time
          == if linked.of_leg[at] < position or chain[..index].has(at) {
            early_start(legs, linked, at)
          } else {
            none
          }
      }

      starts[chain[index]] = at_night[chain[index]].map(time => time - clock.day)
    }
  }

  starts
}

// Holds if a time is before 4.00, and over 12 hours before another journey's earlier column or last
// time, on this leg's route and with a date in common.
spec fn is_after_evening(
  found: Columns,
  linked: Chains,
  journeys: [Journey],
  at: Size,
  time: Int,
) -> Bool {
  time < 4 * 60
    and column_times.journey_of(linked, journeys, at) is some(own)
    and any earlier in 0..at {
      found.routes.get(earlier) == found.routes.get(at)
        and linked.of_leg.get(earlier) != linked.of_leg.get(at)
        and column_times.journey_of(linked, journeys, earlier) is some(trip)
        and dates.share_a_date(trip.service.dates, own.service.dates)
        and column_times.goes_past(trip, found, linked, earlier, time + 12 * 60)
    }
}

spec fn continues_after_evening(
  found: Columns,
  linked: Chains,
  journeys: [Journey],
  at: Size,
) -> Bool {
  early_start(found.legs, linked, at) is some(time)
    and is_after_evening(found, linked, journeys, at, time)
}

spec fn is_moved_later(found: Columns, linked: Chains, journeys: [Journey], position: Int) -> Bool {
  any at, chain in linked.of_leg {
    chain == position and continues_after_evening(found, linked, journeys, at)
  }
}

fn find_moved_later(found: Columns, linked: Chains, followed: Followed) -> Set<Size> {
  proved require linked.covers(found.legs.size)
  proved require followed.journeys.size == linked.legs.size
    and followed.is_timed(found.legs, linked)
  claim every position: Size {
    result.has(position) == is_moved_later(found, linked, followed.journeys, position)
  }

  var moved = Set<Size>(), latest = LatestStarts.new()
  early = early_starts(found.legs, linked)
  if early.all(time => time is none) { return moved }

  timed = column_times.timed_by_opening(found.panels)
  for at, position in linked.of_leg {
    invariant latest.seen.size == at and every earlier in 0..at {
      is_start_of(latest.seen[earlier], found, linked, followed.journeys, earlier)
    }

    route = found.routes[at]
    running = followed.journeys[position].service.dates
    is_late = early[at] is some(time) and latest.follows_evening(route, position, time, running)
    prove is_late == continues_after_evening(found, linked, followed.journeys, at)
    if is_late { _ = moved.add(position) }

    counted = followed.latest_time(found, linked, timed, at)
    latest.add(Start { route, trip: position, time: counted, dates: running })
  }

  moved
}

// Holds if the chain begins by day, or each of its continuations is the first of its route.
spec fn continues_plainly(found: Columns, chain: [Size]) -> Bool {
  joining.first_printed_time(found.legs, chain) is some(time)
    and (time >= 4 * 60 or every at in chain {
      at == chain[0] or every earlier in 0..at { found.routes.get(earlier) != found.routes.get(at) }
    })
}

// A bus that a later page moves is then an evening for the columns on its right, on all its pages,
// so the columns are followed again until no more move. A move never undoes another, so this ends.
pub fn follow_all_pages(found: Columns, linked: Chains) -> Followed {
  proved require linked.covers(found.legs.size)
  claim if succeeds {
    result.journeys.size == linked.legs.size
      and (every trip in result.journeys { not trip.is_repeat })
      and result.is_timed(found.legs, linked)
  }

  claim if succeeds {
    every position in 0..result.journeys.size {
      is_followed(
        found,
        linked,
        result.journeys,
        position,
        is_moved_later(found, linked, result.journeys, position),
      )
    }
  }

  // Whatever the rules for the night are, an ordinary bus is never moved by a day.
  claim if succeeds {
    every position, chain in linked.legs {
      if is_ordinary(found, chain) and continues_plainly(found, chain) {
        not joining.was_moved(result.journeys[position], found.legs, chain)
      }
    }
  }

  // No continuation is left in the small hours behind an evening.
  claim if succeeds {
    every at, position in linked.of_leg {
      if at != linked.legs[position][0]
          and column_times.column_start(result.journeys[position], found.legs, linked, at)
            is some(time) {
        not is_after_evening(found, linked, result.journeys, at, time)
      }
    }
  }

  var moved_later = Set<Size>()
  loop {
    followed = follow_columns(found, linked, moved_later)
    shown = find_moved_later(found, linked, followed)
    prove every at, position in linked.of_leg {
      if at != linked.legs[position][0]
          and column_times.column_start(followed.journeys[position], found.legs, linked, at)
            is some(time)
          and time < 4 * 60 {
        early_start(found.legs, linked, at) == time
          and not joining.was_moved(followed.journeys[position], found.legs, linked.legs[position])
      }
    } by {
      starts_early(found.legs, linked, followed.journeys[position], at)
    }

    if shown == moved_later { return followed }
    moved_later = shown
  }
}
