// Decides whether a column that begins in the small hours is the first bus of its day or the last.
import ./clock
import ./columns { Route }
import ./days { Days, Weekday }

const night_ends = 4 * 60

// When a column begins. It has no time if it passes every stop of its table.
pub data Start { route: Route, time: Int?, days: Days }

spec fn is_on(start: Start, route: Route, day: Int) -> Bool {
  0 <= day < 7 and start.route == route and start.days.runs[day]
}

// The latest time at which each route's columns have begun so far, on each weekday.
pub type LatestStarts {
  by_route: Map<Route, [Int; 7]> = Map(),
  pub readonly seen: ProofOnly<List<Start>> = proof_only([]),
}
  claim every start in @seen {
    every day in 0..7 {
      if start.days.runs[day] and start.time is some(time) {
        @by_route.get(start.route) is some(latest) and time <= latest[day]
      }
    }
  }

  claim every route, latest in @by_route {
    every day in 0..7 {
      latest[day] == 0
        or any start in @seen { is_on(start, route, day) and start.time == latest[day] }
    }
  }

pub fn LatestStarts.new() -> LatestStarts {
  claim result.seen.is_empty()

  LatestStarts {}
}

fn raised(latest: [Int; 7], time: Int, running: Days) -> [Int; 7] {
  claim every day in 0..7 {
    result[day] == if running.runs[day] { max(latest[day], time) } else { latest[day] }
  }

  var next = latest
  for day in 0..7 {
    if running.runs[day] { next[day] = max(latest[day], time) }
  }

  next
}

pub fn LatestStarts.add(edit self, start: Start) {
  claim @seen == old @seen + [start]

  @seen = proof_only(@seen + [start])
  time = start.time else return
  edit latest = @by_route.get_or_insert(start.route, [0; 7])
  latest = raised(latest, time, start.days)
}

pub spec fn share_a_day(first: Days, second: Days) -> Bool {
  any day in 0..7 { first.runs[day] and second.runs[day] }
}

// Holds if the earlier column is of the same route, has a day in common, and is over 12 hours
// later.
pub spec fn is_evening_before(earlier: Start, route: Route, time: Int, running: Days) -> Bool {
  earlier.route == route
    and share_a_day(earlier.days, running)
    and earlier.time is some(evening)
    and evening > time + 12 * 60
}

// Columns run from morning to night, so a 0.20 that's printed after the evening's buses is the
// last.
pub fn LatestStarts.follows_evening(self, route: Route, time: Int, running: Days) -> Bool {
  require time >= 0
  claim result
    == (time < 4 * 60 and any earlier in @seen { is_evening_before(earlier, route, time, running) })

  latest = @by_route.get(route) else return false
  if time >= night_ends { return false }
  for day in 0..7 {
    if running.runs[day] and latest[day] - time > clock.day / 2 { return true }
  }

  false
}

// Holds if a time reads as earlier than the other, and is before 4.00 or less than 12 hours on.
pub spec fn reads_as_next_day(time: Int, other: Int) -> Bool {
  time < other and (time < 4 * 60 or time + 24 * 60 < other + 12 * 60)
}

// A repeat panel can stand for the whole evening, as in "6.00, then hourly, 0.30".
pub fn could_cross_midnight(opening_start: Int, closing_start: Int) -> Bool {
  claim result == reads_as_next_day(closing_start, opening_start)

  closing_start < opening_start
    and (closing_start < night_ends or opening_start - closing_start > clock.day / 2)
}
