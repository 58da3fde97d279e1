// Keeps the latest time at which each route's columns have begun, as they're read from the left.
import ./columns { Route }
import ./dates { Dates }

// When a column begins. It has no time if it passes every stop of its table. `trip` is the position
// of its journey.
pub data Start { route: Route, trip: Size, time: Int?, dates: Dates }

// A journey may come back to a route, and is no evening for itself. So the latest time of all the
// other journeys is kept too.
data Latest { trip: Size, time: Int, of_others: Int? = none }

fn Latest.add(edit self, trip: Size, time: Int) {
  if trip == @trip {
    @time = max(@time, time)
  } else if time > @time {
    self = Latest { trip, time, of_others: @time }
  } else {
    @of_others = max(@of_others else time, time)
  }
}

fn Latest.apart_from(self, trip: Size) -> Int? {
  if trip == @trip { @of_others } else { @time }
}

// The latest time at which each route's columns have begun so far, for each set of dates.
pub type LatestStarts {
  by_route: Map<Route, Map<Dates, Latest>> = Map(),
  pub readonly seen: ProofOnly<List<Start>> = proof_only([]),
}
  claim every start in @seen {
    if start.time is some(time) {
      @by_route.get(start.route) is some(by_dates)
        and by_dates.get(start.dates) is some(latest)
        and time <= latest.time
        and (start.trip == latest.trip or (latest.of_others is some(other) and time <= other))
    }
  }

  claim every route, by_dates in @by_route {
    every running, latest in by_dates {
      (any start in @seen {
        start.route == route
          and start.dates == running
          and start.trip == latest.trip
          and start.time == latest.time
      })
        and if latest.of_others is some(other) {
          other <= latest.time and any start in @seen {
            start.route == route
              and start.dates == running
              and start.trip != latest.trip
              and start.time == other
          }
        }
    }
  }

pub fn LatestStarts.new() -> LatestStarts {
  claim result.seen.is_empty()

  LatestStarts {}
}

pub fn LatestStarts.add(edit self, start: Start) {
  claim @seen == old @seen + [start]

  @seen = proof_only(@seen + [start])
  time = start.time else return
  edit latest = @by_route
    .get_or_insert(start.route, Map())
    .get_or_insert(start.dates, Latest { trip: start.trip, time })
  latest.add(start.trip, time)
}

// Tells if a column of another journey on the route, with a date in common, is later than the time.
pub fn LatestStarts.has_later(self, route: Route, trip: Size, running: Dates, time: Int) -> Bool {
  claim result == any start in @seen {
    start.route == route
      and start.trip != trip
      and dates.share_a_date(start.dates, running)
      and start.time is some(other)
      and other > time
  }

  by_dates = @by_route.get(route) else return false
  by_dates.any((own_dates, latest) => {
    latest.apart_from(trip) is some(other) and other > time and own_dates.overlaps(running)
  })
}
