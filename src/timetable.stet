// Turns the text of the pages into journeys.
import ./calendar { Calendar, one_week }
import ./chains { Chains }
import ./clock
import ./columns { Columns, PrintedPanel }
import ./continuation
import ./dates
import ./journey { Entry, Journey }
import ./leg { Leg }
import ./misprint { Place }
import ./night { LatestStarts, Start }
import ./pages
import ./panel { Panel }
import ./repeat
import ./stops { Stops }

pub data Timetable { stops: Stops, journeys: List<Journey>, calendar: Calendar }

fn entries_of(legs: [Leg], chain: [Size]) -> List<Entry> {
  claim result == chain.flat_map(at => legs[at].entries)

  chain.flat_map(at => legs[at].entries)
}

fn join(legs: [Leg], chain: [Size], begins_after_midnight: Bool) -> Journey {
  claim if succeeds { not result.is_repeat }
  claim if succeeds {
    begins_after_midnight == (result.calls[0].arrives != first_time(legs, chain))
  }

  // No printed journey runs on no date.
  claim if succeeds { not result.service.dates.is_empty() }

  // The chain is followed as one long column, under the head of its first leg.
  claim if succeeds {
    result == journey.follow(legs[chain[0]].service, entries_of(legs, chain), begins_after_midnight)
  }

  head = legs[chain[0]]
  if head.service.dates.is_empty() { fail head.has_no_date() }

  trip = journey.follow(head.service, entries_of(legs, chain), begins_after_midnight)
  may_yet_move = trip.calls[0].arrives < night.ends_at
  for at in chain[1..] {
    continuation.check_periods(legs[at], head)
    continuation.check_days(legs[at], head, may_yet_move or trip.crosses_midnight())
  }

  trip
}

// `join` lets an early bus have the next day's letters, in case a later page moves it.
fn check_settled_days(legs: [Leg], linked: Chains, journeys: [Journey]) {
  for position, chain in linked.legs {
    crosses_midnight = journeys[position].crosses_midnight()
    for at in chain[1..] {
      continuation.check_days(legs[at], legs[chain[0]], crosses_midnight)
    }
  }
}

// None if the bus passes every stop.
fn first_time(legs: [Leg], chain: [Size]) -> Int? { journey.first_time(entries_of(legs, chain)) }

// The first time, as followed, in the leg that has this index in a chain.
spec fn followed_start(
  legs: [Leg],
  chain: [Size],
  index: Int,
  begins_after_midnight: Bool,
) -> Int? {
  opaque

  first =
    try (try legs.get(try chain.get(index))).entries.find_where(entry => entry.mark is :time(_))
  above = chain[..index].sum(earlier => legs.get(earlier)?.entries.size else 0)
  journey.time_after(entries_of(legs, chain), above + first + 1, begins_after_midnight)
}

fn followed_starts(legs: [Leg], chain: [Size], begins_after_midnight: Bool) -> List<Int?> {
  claim result.size == chain.size and every index, time in result {
    time == followed_start(legs, chain, index, begins_after_midnight)
  }

  times = journey.times_along(entries_of(legs, chain), begins_after_midnight)
  var starts = List<Int?>(), above = 0
  for index, at in chain {
    invariant above == chain[..index].sum(earlier => legs.get(earlier)?.entries.size else 0)
    invariant starts.size == index and every done, time in starts {
      time == followed_start(legs, chain, done, begins_after_midnight)
    }

    first = legs[at].entries.find_where(entry => entry.mark is :time(_))
    starts.push(if first is some(offset) { times[above + offset] } else { none })
    above += legs[at].entries.size
  }

  starts
}

// When one of a chain's legs begins, for the columns to its right. A continuation counts by its
// first time as followed, so a 0.10 below a 23.55 is 24:10.
spec fn start_in(legs: [Leg], chain: [Size], trip: Journey, at: Int) -> Int? {
  opaque

  index = try chain.find_where(each_leg => each_leg == at)
  if index == 0 { return trip.calls[0].leaves }
  followed_start(legs, chain, index, trip.calls[0].arrives != first_time(legs, chain))
}

spec fn start_of(legs: [Leg], linked: Chains, trip: Journey, at: Size) -> Int? {
  start_in(legs, try linked.legs.get(try linked.of_leg.get(at)), trip, at)
}

// The first time in a leg's own column, as followed. Unlike a journey's start, it may be an
// arrival.
spec fn first_time_of(legs: [Leg], linked: Chains, trip: Journey, at: Size) -> Int? {
  if not (try legs.get(at)).entries.any(entry => entry.mark is :time(_)) { return none }
  chain = try linked.legs.get(try linked.of_leg.get(at))
  if chain.first() == at { trip.calls[0].arrives } else { start_of(legs, linked, trip, at) }
}

// A panel's last time, on the clock of the journey on its left.
spec fn last_time_of(
  legs: [Leg],
  linked: Chains,
  trip: Journey,
  beside_legs: PrintedPanel,
) -> Int? {
  :last_time(printed) = beside_legs.end else return none
  first = try first_time_of(legs, linked, trip, beside_legs.opening)
  if printed < 4 * 60 and printed < first { printed + 24 * 60 } else { printed }
}

spec fn is_later(time: Int?, other: Int) -> Bool { time is some(known) and known > other }

// Holds if a leg begins after this time, or a panel that it opens has a last time after it.
spec fn goes_past(found: Columns, linked: Chains, trip: Journey, at: Size, time: Int) -> Bool {
  opaque

  is_later(start_of(found.legs, linked, trip, at), time) or any opened in found.panels {
    opened.opening == at and is_later(last_time_of(found.legs, linked, trip, opened), time)
  }
}

// Notes when each of the journey's legs begins. `starts` has a place for every leg.
fn note_starts(edit starts: List<Int?>, legs: [Leg], chain: [Size], trip: Journey) {
  proved require chain.size > 0 and chains.is_in_order(chain)
  claim starts.size == old starts.size and every at, time in starts {
    time == if chain.has(at) { start_in(legs, chain, trip, at) } else { (old starts)[at] }
  }

  starts[chain[0]] = trip.start()
  if chain.size == 1 { return }

  times = followed_starts(legs, chain, trip.calls[0].arrives != first_time(legs, chain))
  for index in 1..chain.size {
    invariant starts.size == old starts.size and every at, time in starts {
      time
        == if chain[..index].has(at) { start_in(legs, chain, trip, at) } else { (old starts)[at] }
    }

    starts[chain[index]] = times[index]
  }
}

// The minutes by which a chain is later than a journey, as printed or else moved past midnight.
fn span_to(opening: Journey, legs: [Leg], chain: [Size], is_moved: Bool) -> Int? {
  claim if journey.follow(
    legs[chain[0]].service,
    entries_of(legs, chain),
    is_moved,
  ) returns closing {
    result == repeat.span(opening, closing)
  }

  // A column that can't be followed is refused when it's joined.
  closing = journey.follow(legs[chain[0]].service, entries_of(legs, chain), is_moved) catch _ {
    return none
  }

  repeat.span(opening, closing)
}

spec fn journey_of(linked: Chains, journeys: [Journey], at: Int) -> Journey? {
  journeys.get(try linked.of_leg.get(at))
}

// Holds if `start` is how the leg counts for the columns to its right.
spec fn is_start_of(
  start: Start,
  found: Columns,
  linked: Chains,
  journeys: [Journey],
  at: Size,
) -> Bool {
  journey_of(linked, journeys, at) is some(trip)
    and found.routes.get(at) == start.route
    and linked.of_leg.get(at) == start.trip
    and start.dates == trip.service.dates
    and every time: Int {
      is_later(start.time, time) == goes_past(found, linked, trip, at, time)
    }
}

// Holds if the chain begins before 4.00, and over 12 hours before an earlier column or last time of
// its route with a date in common.
spec fn comes_after_evening(
  found: Columns,
  linked: Chains,
  journeys: [Journey],
  chain: [Size],
) -> Bool {
  chain.first() is some(at)
    and found.legs.get(at) is some(column)
    and found.routes.get(at) is some(route)
    and first_time(found.legs, chain) is some(time)
    and time < 4 * 60
    and any earlier in 0..at {
      found.routes[earlier] == route
        and journey_of(linked, journeys, earlier) is some(trip)
        and dates.share_a_date(trip.service.dates, column.service.dates)
        and goes_past(found, linked, trip, earlier, time + 12 * 60)
    }
}

// Holds if a panel that the chain closes has to run past midnight to reach it. On one of the
// chain's later pages, the panel counts as if it stood between the first columns of its journeys.
spec fn spans_midnight(
  legs: [Leg],
  linked: Chains,
  journeys: [Journey],
  closed: PrintedPanel,
  chain: [Size],
) -> Bool {
  first_time(legs, chain) is some(time)
    and journey_of(linked, journeys, closed.opening) is some(opening)
    and opening.calls.first() is some(first)
    and night.reads_as_next_day(
      time,
      if chain.first() == closed.closing() {
        start_of(legs, linked, opening, closed.opening) else first.leaves
      } else {
        first.leaves
      },
    )
    and (not (span_to(opening, legs, chain, false) is some(minutes) and minutes > 0)
      or (chain.size > 1
        and span_to(opening, legs, chain, true) is some(moved)
        and moved <= 24 * 60))
}

// Holds if `starts` says when each leg of these journeys begins.
spec fn are_starts(starts: [Int?], legs: [Leg], linked: Chains, journeys: [Journey]) -> Bool {
  starts.size == legs.size and every at, time in starts {
    if journey_of(linked, journeys, at) is some(trip) { time == start_of(legs, linked, trip, at) }
  }
}

fn first_time_in(
  legs: [Leg],
  linked: Chains,
  journeys: [Journey],
  starts: [Int?],
  at: Size,
) -> Int? {
  proved require are_starts(starts, legs, linked, journeys)
  claim if journey_of(linked, journeys, at) is some(trip) {
    result == first_time_of(legs, linked, trip, at)
  }

  if legs[at].first_time() is none { return none }
  position = linked.of_leg[at]
  if linked.legs[position][0] == at { journeys[position].calls[0].arrives } else { starts[at] }
}

// For each leg, the panels with a last time that it opens.
type TimedPanels = Map<Size, List<PrintedPanel>>

spec fn lists_timed(timed: TimedPanels, panels: [PrintedPanel]) -> Bool {
  (every at, opened in timed {
    every each_panel in opened { each_panel.opening == at and panels.has(each_panel) }
  })
    and every each_panel in panels {
      if each_panel.end is :last_time(_) {
        timed.get(each_panel.opening) is some(opened) and opened.has(each_panel)
      }
    }
}

fn timed_by_opening(panels: [PrintedPanel]) -> TimedPanels {
  claim lists_timed(result, panels)

  panels
    .filter(each_panel => each_panel.end is :last_time(_))
    .group_by(each_panel => each_panel.opening)
}

// The time by which a leg counts for the columns to its right. A last time counts as a column with
// the same days, so only the latest of them all matters.
fn counted_time(
  found: Columns,
  linked: Chains,
  journeys: [Journey],
  starts: [Int?],
  timed: TimedPanels,
  at: Size,
) -> Int? {
  proved require are_starts(starts, found.legs, linked, journeys)
    and lists_timed(timed, found.panels)
  claim if journey_of(linked, journeys, at) is some(trip) {
    every time: Int {
      is_later(result, time) == goes_past(found, linked, trip, at, time)
    }
  }

  var latest = starts[at]
  opened = timed.get(at) else return latest
  first = first_time_in(found.legs, linked, journeys, starts, at) else return latest
  for done, each_panel in opened {
    invariant if journey_of(linked, journeys, at) is some(trip) {
      every time: Int {
        is_later(latest, time)
          == (is_later(starts[at], time) or any earlier in opened[..done] {
            is_later(last_time_of(found.legs, linked, trip, earlier), time)
          })
      }
    }

    :last_time(printed) = each_panel.end else continue
    last = night.place_last_time(printed, first)
    latest = max(latest else last, last)
  }

  latest
}

fn reaches_midnight(
  legs: [Leg],
  linked: Chains,
  journeys: [Journey],
  starts: [Int?],
  closed: PrintedPanel,
  chain: [Size],
) -> Bool {
  proved require are_starts(starts, legs, linked, journeys)
  claim result == spans_midnight(legs, linked, journeys, closed, chain)

  time = first_time(legs, chain) else return false

  // The journey on the left may begin on a later page than the chain, and so have no day yet.
  opening = journeys.get(linked.of_leg[closed.opening]) else return false
  beside = if chain[0] == closed.closing() { starts[closed.opening] } else { none }
  if not night.could_cross_midnight(beside else opening.start(), time) { return false }

  // A column from further up the route can begin earlier, and still be the later bus.
  minutes = span_to(opening, legs, chain, is_moved: false) else return true
  if minutes <= 0 { return true }

  // A continuation may only be the later bus for having 24.50 in place of 0.50. If it's later
  // either way, moving it puts over a day between the two.
  chain.size > 1
    and span_to(opening, legs, chain, is_moved: true) is some(moved)
    and moved <= clock.day
}

// `journeys` has those that begin before the chain, so their number is its position.
spec fn is_night_bus(found: Columns, linked: Chains, journeys: [Journey], chain: [Size]) -> Bool {
  comes_after_evening(found, linked, journeys, chain) or any closed in found.panels {
    closed.end is :closing(closing)
      and linked.of_leg.get(closing) == journeys.size
      and spans_midnight(found.legs, linked, journeys, closed, chain)
  }
}

// Holds if the journey at this position is its chain, followed from the right day.
spec fn is_followed(
  found: Columns,
  linked: Chains,
  journeys: [Journey],
  position: Int,
  has_later_evening: Bool,
) -> Bool {
  0 <= position < journeys.size
    and linked.legs.get(position) is some(chain)
    and join(
      found.legs,
      chain,
      has_later_evening or is_night_bus(found, linked, journeys[..position], chain),
    ) returns trip
    and trip == journeys[position]
}

// Holds if the chain closes no panel, and either begins by day or is the first of its route.
spec fn is_ordinary(found: Columns, chain: [Size]) -> Bool {
  chain.first() is some(at)
    and first_time(found.legs, chain) is some(time)
    and (every each_panel in found.panels {
      if each_panel.end is :closing(closing) { not chain.has(closing) }
    })
    and (time >= 4 * 60
      or every earlier in 0..at { found.routes.get(earlier) != found.routes.get(at) })
}

// The journey of each chain, and when each leg begins.
data Followed { journeys: List<Journey>, starts: List<Int?> }

// `moved_later` has the positions of the chains that their later pages show to be night buses.
fn follow_columns(found: Columns, linked: Chains, moved_later: Set<Size>) -> Followed {
  proved require linked.of_leg.size == found.legs.size and chains.is_partition(linked)
  require every each_panel in found.panels {
    if each_panel.end is :closing(closing) { closing < found.legs.size }
  }

  claim if succeeds {
    result.journeys.size == linked.legs.size
      and every trip in result.journeys { not trip.is_repeat }
  }

  claim if succeeds {
    every position in 0..result.journeys.size {
      is_followed(found, linked, result.journeys, position, moved_later.has(position))
    }
  }

  claim if succeeds {
    are_starts(result.starts, found.legs, linked, result.journeys)
  }

  claim if succeeds {
    every position, chain in linked.legs {
      if is_ordinary(found, chain) or moved_later.has(position) {
        moved_later.has(position)
          == (result.journeys[position].calls[0].arrives != first_time(found.legs, chain))
      }
    }
  }

  legs = found.legs
  closed_by = found.panels.group_by(each_panel => each_panel.closing().map(at => linked.of_leg[at]))
  timed = timed_by_opening(found.panels)
  var journeys = List<Journey>(), latest = LatestStarts.new()
  var starts = List<Int?>.filled(legs.size, none)
  for at, column in legs {
    invariant journeys.size <= linked.legs.size and every trip in journeys { not trip.is_repeat }
    invariant every position, chain in linked.legs { (position < journeys.size) == (chain[0] < at) }
    invariant every position in 0..journeys.size {
      is_followed(found, linked, journeys, position, moved_later.has(position))
    }

    invariant every position, trip in journeys {
      if is_ordinary(found, linked.legs[position]) or moved_later.has(position) {
        moved_later.has(position)
          == (trip.calls[0].arrives != first_time(legs, linked.legs[position]))
      }
    }

    invariant are_starts(starts, legs, linked, journeys)
    invariant latest.seen.size == at and every earlier in 0..at {
      is_start_of(latest.seen[earlier], found, linked, journeys, earlier)
    }

    route = found.routes[at]
    position = linked.of_leg[at]
    chain = linked.legs[position]
    if chain[0] == at {
      prove position == journeys.size
      var is_after_midnight = first_time(legs, chain) is some(time)
        and latest.follows_evening(route, position, time, column.service.dates)
      prove is_after_midnight == comes_after_evening(found, linked, journeys, chain)
      prove every closed in found.panels {
        if closed.end is :closing(closing) and linked.of_leg.get(closing) == position {
          closed_by.get(position) is some(panels) and panels.has(closed)
        }
      }

      if not is_after_midnight and closed_by.get(position) is some(panels) {
        prove every closed in panels {
          closed.end is :closing(closing)
            and linked.of_leg.get(closing) == position
            and found.panels.has(closed)
        }

        is_after_midnight =
          panels.any(closed => reaches_midnight(legs, linked, journeys, starts, closed, chain))
      }

      prove is_after_midnight == is_night_bus(found, linked, journeys, chain)
      spec before = journeys
      journeys.push(join(legs, chain, is_after_midnight or moved_later.has(position)))
      prove every count in 0..=position { journeys[..count] == before[..count] }
      prove is_followed(found, linked, journeys, position, moved_later.has(position))
      note_starts(edit starts, legs, chain, journeys[position])
    }

    counted = counted_time(found, linked, journeys, starts, timed, at)
    latest.add(Start {
      route,
      trip: position,
      time: counted,
      dates: journeys[position].service.dates,
    })
  }

  Followed { journeys, starts }
}

// When a continuation begins, if its journey begins before 4.00. That's taken from the journey as a
// night bus, so that 25.05 below a 0.30 counts as 1.05 does.
spec fn early_start(legs: [Leg], linked: Chains, at: Int) -> Int? {
  opaque

  chain = try linked.legs.get(try linked.of_leg.get(at))
  index = try chain.find_where(each_leg => each_leg == at)
  if index == 0 or try first_time(legs, chain) >= 4 * 60 { return none }
  (try followed_start(legs, chain, index, true)) - 24 * 60
}

// A continuation that begins before 4.00 belongs to a journey that hasn't been moved.
proof fn starts_early(legs: [Leg], linked: Chains, trip: Journey, at: Size) {
  require linked.of_leg.size == legs.size and chains.is_partition(linked) and at < legs.size

  spec chain = linked.legs[linked.of_leg[at]]
  claim if at != chain[0] and start_of(legs, linked, trip, at) is some(time) and time < 4 * 60 {
    early_start(legs, linked, at) == time and trip.calls[0].arrives == first_time(legs, chain)
  }

  prove every count: Int {
    (if journey.time_after(entries_of(legs, chain), count, true) is some(time) { time >= 24 * 60 })
      and if journey.time_after(entries_of(legs, chain), count, false) is some(time)
          and time < 4 * 60 {
            journey.time_after(entries_of(legs, chain), count, true) == time + 24 * 60
              and first_time(legs, chain) is some(first)
              and first <= time
          }
  } by {
    journey.moves_by_a_day(entries_of(legs, chain), count)
  }
}

fn early_starts(legs: [Leg], linked: Chains) -> List<Int?> {
  proved require linked.of_leg.size == legs.size and chains.is_partition(linked)
  claim result.size == legs.size
    and every at, time in result { time == early_start(legs, linked, at) }

  var starts = List<Int?>.filled(legs.size, none)
  for position, chain in linked.legs {
    invariant starts.size == legs.size and every at, time in starts {
      time == if linked.of_leg[at] < position { early_start(legs, linked, at) } else { none }
    }

    if chain.size == 1 or not (first_time(legs, chain) is some(first) and first < night.ends_at) {
      continue
    }

    times = followed_starts(legs, chain, begins_after_midnight: true)
    for index in 1..chain.size {
      invariant starts.size == legs.size and every at, time in starts {
        time
          == if linked.of_leg[at] < position or chain[..index].has(at) {
            early_start(legs, linked, at)
          } else {
            none
          }
      }

      starts[chain[index]] = times[index].map(time => time - clock.day)
    }
  }

  starts
}

// Holds if a time is before 4.00, and over 12 hours before another journey's earlier column or last
// time, on this leg's route and with a date in common.
spec fn is_after_evening(
  found: Columns,
  linked: Chains,
  journeys: [Journey],
  at: Size,
  time: Int,
) -> Bool {
  time < 4 * 60 and journey_of(linked, journeys, at) is some(own) and any earlier in 0..at {
    found.routes.get(earlier) == found.routes.get(at)
      and linked.of_leg.get(earlier) != linked.of_leg.get(at)
      and journey_of(linked, journeys, earlier) is some(trip)
      and dates.share_a_date(trip.service.dates, own.service.dates)
      and goes_past(found, linked, trip, earlier, time + 12 * 60)
  }
}

spec fn continues_after_evening(
  found: Columns,
  linked: Chains,
  journeys: [Journey],
  at: Size,
) -> Bool {
  early_start(found.legs, linked, at) is some(time)
    and is_after_evening(found, linked, journeys, at, time)
}

spec fn is_moved_later(found: Columns, linked: Chains, journeys: [Journey], position: Int) -> Bool {
  any at, chain in linked.of_leg {
    chain == position and continues_after_evening(found, linked, journeys, at)
  }
}

fn find_moved_later(found: Columns, linked: Chains, followed: Followed) -> Set<Size> {
  proved require linked.of_leg.size == found.legs.size and chains.is_partition(linked)
  proved require followed.journeys.size == linked.legs.size
    and are_starts(followed.starts, found.legs, linked, followed.journeys)
  claim every position: Size {
    result.has(position) == is_moved_later(found, linked, followed.journeys, position)
  }

  var moved = Set<Size>(), latest = LatestStarts.new()
  early = early_starts(found.legs, linked)
  if early.all(time => time is none) { return moved }

  timed = timed_by_opening(found.panels)
  for at, position in linked.of_leg {
    invariant latest.seen.size == at and every earlier in 0..at {
      is_start_of(latest.seen[earlier], found, linked, followed.journeys, earlier)
    }

    route = found.routes[at]
    running = followed.journeys[position].service.dates
    is_late = early[at] is some(time) and latest.follows_evening(route, position, time, running)
    prove is_late == continues_after_evening(found, linked, followed.journeys, at)
    if is_late { _ = moved.add(position) }

    counted = counted_time(found, linked, followed.journeys, followed.starts, timed, at)
    latest.add(Start { route, trip: position, time: counted, dates: running })
  }

  moved
}

// Holds if the chain begins by day, or each of its continuations is the first of its route.
spec fn continues_plainly(found: Columns, chain: [Size]) -> Bool {
  first_time(found.legs, chain) is some(time)
    and (time >= 4 * 60 or every at in chain {
      at == chain[0] or every earlier in 0..at { found.routes.get(earlier) != found.routes.get(at) }
    })
}

// A bus that a later page moves is then an evening for the columns on its right, on all its pages,
// so the columns are followed again until no more move. A move never undoes another, so this ends.
fn follow_all_pages(found: Columns, linked: Chains) -> Followed {
  proved require linked.of_leg.size == found.legs.size and chains.is_partition(linked)
  claim if succeeds {
    result.journeys.size == linked.legs.size
      and (every trip in result.journeys { not trip.is_repeat })
      and are_starts(result.starts, found.legs, linked, result.journeys)
  }

  claim if succeeds {
    every position in 0..result.journeys.size {
      is_followed(
        found,
        linked,
        result.journeys,
        position,
        is_moved_later(found, linked, result.journeys, position),
      )
    }
  }

  // Whatever the rules for the night are, an ordinary bus is never moved by a day.
  claim if succeeds {
    every position, chain in linked.legs {
      if is_ordinary(found, chain) and continues_plainly(found, chain) {
        result.journeys[position].calls[0].arrives == first_time(found.legs, chain)
      }
    }
  }

  // No continuation is left in the small hours behind an evening.
  claim if succeeds {
    every at, position in linked.of_leg {
      if at != linked.legs[position][0]
          and start_of(found.legs, linked, result.journeys[position], at) is some(time) {
        not is_after_evening(found, linked, result.journeys, at, time)
      }
    }
  }

  var moved_later = Set<Size>()
  loop {
    followed = follow_columns(found, linked, moved_later)
    shown = find_moved_later(found, linked, followed)
    prove every at, position in linked.of_leg {
      if at != linked.legs[position][0]
          and start_of(found.legs, linked, followed.journeys[position], at) is some(time)
          and time < 4 * 60 {
        early_start(found.legs, linked, at) == time
          and followed.journeys[position].calls[0].arrives
            == first_time(found.legs, linked.legs[position])
      }
    } by {
      starts_early(found.legs, linked, followed.journeys[position], at)
    }

    if shown == moved_later { return followed }
    moved_later = shown
  }
}

// Restates a panel beside legs as one beside their journeys. A last time is measured from the
// column on the left, which may be well into its journey.
fn beside_journeys(
  beside_legs: PrintedPanel,
  found: Columns,
  linked: Chains,
  followed: Followed,
) -> Panel {
  proved require are_starts(followed.starts, found.legs, linked, followed.journeys)

  // A repeat may start as much later than its original as the last time is after the first time in
  // the column. Only a column that has none gets the panel refused.
  claim if journey_of(linked, followed.journeys, beside_legs.opening) is some(trip)
      and beside_legs.end is :last_time(_) {
    if first_time_of(found.legs, linked, trip, beside_legs.opening) is some(first) {
      succeeds
        and result.end is :last_time(time, _)
        and last_time_of(found.legs, linked, trip, beside_legs) == first + time - trip.start()
    } else {
      fails
    }
  }

  opening = linked.of_leg[beside_legs.opening]
  end: panel.End = match beside_legs.end {
    :closing(at) => :closing(linked.of_leg[at])
    :last_time(printed) => {
      first = first_time_in(
        found.legs, linked, followed.journeys, followed.starts, beside_legs.opening,
      )
        else fail beside_legs.place.misprint(
          "the column before this panel has no time to measure from"
        )
      time = followed.journeys[opening].start() + night.place_last_time(printed, first) - first
      :last_time(time, found.next_on_route[beside_legs.opening].map(at => linked.of_leg[at]))
    }
  }

  Panel { place: beside_legs.place, interval: beside_legs.interval, opening, end }
}

// Journeys come in the order in which they begin in the pages, and repeats follow their original.
fn list_journeys(found: Columns) -> List<Journey> {
  // A column that continues is one journey, however many pages it takes.
  claim if succeeds {
    result.count(trip => not trip.is_repeat) == found.legs.count(column => column.continues is none)
  }

  next = continuation.link(found.legs)
  linked = chains.gather(next)
  prove linked.legs.size == found.legs.count(column => column.continues is none)
  followed = follow_all_pages(found, linked)
  check_settled_days(found.legs, linked, followed.journeys)
  panels = found.panels.map(each_panel => beside_journeys(each_panel, found, linked, followed))
  panel.expand(followed.journeys, panels)
}

pub fn read(text: Str, calendar: Calendar = one_week) -> Timetable {
  found = columns.gather(pages.read(text, calendar))
  if found.legs.is_empty() {
    fail Place { line: 1, column: 1 }.misprint("there's no timetable here")
  }

  Timetable { journeys: list_journeys(found), stops: found.stops, calendar }
}
