// Keeps the latest time at which each route's columns have begun, as they're read from the left.
import ./clock
import ./columns { Route }
import ./dates { Dates }

// When a column begins. It has no time if it passes every stop of its table. `trip` is the position
// of its journey.
pub data Start { route: Route, trip: Size, time: Int?, dates: Dates }

// A journey may come back to a route, and is no evening for itself. So the latest time of all the
// other journeys is kept too.
data Latest { trip: Size, time: Int, of_others: Int? = none }

fn Latest.add(edit self, trip: Size, time: Int) {
  if trip == @trip {
    @time = max(@time, time)
  } else if time > @time {
    self = Latest { trip, time, of_others: @time }
  } else {
    @of_others = max(@of_others else time, time)
  }
}

fn Latest.apart_from(self, trip: Size) -> Int? {
  if trip == @trip { @of_others } else { @time }
}

// The latest time at which each route's columns have begun so far, for each set of dates.
pub type LatestStarts {
  by_route: Map<Route, Map<Dates, Latest>> = Map(),
  pub readonly seen: ProofOnly<List<Start>> = proof_only([]),
}
  claim every start in @seen {
    if start.time is some(time) {
      @by_route.get(start.route) is some(by_dates)
        and by_dates.get(start.dates) is some(latest)
        and time <= latest.time
        and (start.trip == latest.trip or (latest.of_others is some(other) and time <= other))
    }
  }

  claim every route, by_dates in @by_route {
    every running, latest in by_dates {
      (any start in @seen {
        start.route == route
          and start.dates == running
          and start.trip == latest.trip
          and start.time == latest.time
      })
        and if latest.of_others is some(other) {
          other <= latest.time and any start in @seen {
            start.route == route
              and start.dates == running
              and start.trip != latest.trip
              and start.time == other
          }
        }
    }
  }

pub fn LatestStarts.new() -> LatestStarts {
  claim result.seen.is_empty()

  LatestStarts {}
}

pub fn LatestStarts.add(edit self, start: Start) {
  claim @seen == old @seen + [start]

  @seen = proof_only(@seen + [start])
  time = start.time else return
  edit latest = @by_route
    .get_or_insert(start.route, Map())
    .get_or_insert(start.dates, Latest { trip: start.trip, time })
  latest.add(start.trip, time)
}

// Holds if the earlier column is another journey's on the same route, has a date in common, and is
// over 12 hours later.
pub spec fn is_evening_before(
  earlier: Start,
  route: Route,
  trip: Size,
  time: Int,
  running: Dates,
) -> Bool {
  earlier.route == route
    and earlier.trip != trip
    and dates.share_a_date(earlier.dates, running)
    and earlier.time is some(evening)
    and evening > time + 12 * 60
}

// Columns run from morning to night, so a 0.20 that's printed after the evening's buses is the
// last.
pub fn LatestStarts.follows_evening(
  self,
  route: Route,
  trip: Size,
  time: Int,
  running: Dates,
) -> Bool {
  require time >= 0
  claim result
    == (time < 4 * 60
      and any earlier in @seen { is_evening_before(earlier, route, trip, time, running) })

  by_dates = @by_route.get(route) else return false
  if time >= clock.night_ends_at { return false }
  by_dates.any((earlier, latest) => {
    latest.apart_from(trip) is some(evening)
      and evening > time + clock.day / 2
      and earlier.overlaps(running)
  })
}
