// Follows a column from top to bottom, and makes a journey of it.
import ./clock
import ./days { Days }
import ./misprint { Place }

// A position in the timetable's list of stop names.
pub type Stop = Size

// What the times in a stop's row are. A stop where buses wait has a row for each.
pub type Role = arrival | departure

pub type Mark = time(clock.Printed) | pass

// A time or a bar in a column.
pub data Entry { stop: Stop, role: Role, mark: Mark, place: Place }

// A bus doesn't depart from its last stop, or from one that has only an arrival time.
pub data Call { stop: Stop, arrives: Int, leaves: Int, departs: Bool }

// What's printed about a journey apart from its times. The line and the number may be empty.
pub data Service { line: Text, number: Text, days: Days, page: Int, is_repeat: Bool = false }

pub spec fn runs_forward(calls: [Call]) -> Bool {
  (every call in calls { 0 <= call.arrives <= call.leaves }) and every later in 0..calls.size {
    every earlier in 0..later { calls[earlier].leaves <= calls[later].arrives }
  }
}

pub type Journey { pub readonly service: Service, pub readonly calls: List<Call> }
  claim runs_forward(@calls)
  claim @calls.size >= 2 and not @calls[@calls.size - 1].departs

pub fn Journey.start(self) -> Int { @calls[0].leaves }

// A repeat has the original's line, days and stops, with every time later by the same amount.
pub spec fn is_repeat_of(trip: Journey, original: Journey, minutes: Int) -> Bool {
  trip.service.line == original.service.line
    and trip.service.days == original.service.days
    and trip.calls.size == original.calls.size
    and every at, call in trip.calls {
      call.stop == original.calls[at].stop
        and call.departs == original.calls[at].departs
        and call.arrives == original.calls[at].arrives + minutes
        and call.leaves == original.calls[at].leaves + minutes
    }
}

pub fn Journey.repeated_after(self, minutes: Int) -> Journey {
  require minutes > 0
  claim is_repeat_of(result, self, minutes)

  Journey {
    service: Service { ..@service, number: "", is_repeat: true },
    calls: @calls.map(call => Call {
      ..call,
      arrives: call.arrives + minutes,
      leaves: call.leaves + minutes,
    }),
  }
}

pub fn Journey.drop_days(edit self, dropped: Days) {
  @service.days = @service.days.without(dropped)
}

spec fn prints_departure(entry: Entry, call: Call) -> Bool {
  entry.stop == call.stop
    and entry.role is :departure
    and entry.mark is :time(printed)
    and printed % clock.day == call.leaves % clock.day
}

spec fn prints_arrival(entry: Entry, call: Call) -> Bool {
  entry.stop == call.stop
    and entry.mark is :time(printed)
    and printed % clock.day == call.arrives % clock.day
}

// Two rows of one stop, such as the last of a page and the first of the next, have to agree on
// whether the bus takes passengers there.
fn check_bars(entries: [Entry]) {
  for rows in entries.chunks_by(entry => entry.stop) {
    bar = rows.first_where(entry => entry.mark is :pass) else continue
    if rows.any(entry => entry.mark is :time(_) and entry.role is :departure) {
      fail bar.place.misprint("this bus both passes the stop and departs from it")
    }
  }
}

// Holds if the call's arrival is the entry's time, on the service day or in the night after it.
spec fn prints_start(entry: Entry, call: Call, begins_after_midnight: Bool) -> Bool {
  entry.stop == call.stop
    and entry.mark is :time(printed)
    and call.arrives == printed + if begins_after_midnight { clock.day } else { 0 }
}

// Consecutive times at one stop become one call.
pub fn follow(take service: Service, entries: [Entry], begins_after_midnight: Bool) -> Journey {
  require entries.size > 0

  // Crossing midnight changes neither the journey's days nor when in those days it begins.
  claim if succeeds { result.service == old service }
  claim if succeeds {
    any entry in entries { prints_start(entry, result.calls[0], begins_after_midnight) }
  }

  // Every call and every departure is a time that's printed at that stop, so a bar gives neither.
  claim if succeeds {
    every call in result.calls {
      any entry in entries { prints_arrival(entry, call) }
    }
  }

  claim if succeeds {
    every call in result.calls {
      if call.departs {
        any entry in entries { prints_departure(entry, call) }
      }
    }
  }

  // No stop that has a time is left out.
  claim if succeeds {
    every entry in entries {
      if entry.mark is :time(_) {
        any call in result.calls { call.stop == entry.stop }
      }
    }
  }

  check_bars(entries)
  var calls = List<Call>(), now = 0, has_moved_on = true
  for at, entry in entries {
    invariant now >= 0 and runs_forward(calls) and every call in calls { call.leaves <= now }

    invariant every seen in entries[..at] {
      if seen.mark is :time(_) {
        any call in calls { call.stop == seen.stop }
      }
    }

    if calls.last()?.stop != entry.stop { has_moved_on = true }
    :time(printed) = entry.mark else continue
    if calls.is_empty() {
      now = if begins_after_midnight { printed + clock.day } else { printed }
    } else {
      now = clock.following(now, printed) else fail entry.place.misprint(
        "time runs backward, from {clock.format(now)} to {clock.format(printed)}"
      )
    }

    departs = entry.role is :departure
    if has_moved_on {
      calls.push(Call { stop: entry.stop, arrives: now, leaves: now, departs })
    } else if departs or not calls[calls.size - 1].departs {
      // An arrival that's printed below a departure, as on the next page, doesn't cancel it.
      calls[calls.size - 1].leaves = now
      calls[calls.size - 1].departs = departs
    }

    has_moved_on = false
  }

  if calls.size < 2 {
    fail entries[0].place.misprint("this column has times at fewer than two stops")
  }

  calls[calls.size - 1].departs = false
  Journey { service, calls }
}
