// Follows a column from top to bottom, and makes a journey of it.
import ./clock
import ./dates { Dates }
import ./days { Days }
import ./misprint { Place }
import ./period { Periods }

// A position in the timetable's list of stop names.
pub type Stop = Size

// What the times in a stop's row are. A stop where buses wait has a row for each.
pub type Role = arrival | departure

pub type Mark = time(clock.Printed) | pass

// A time or a bar in a column.
pub data Entry { stop: Stop, role: Role, mark: Mark, place: Place }

// None if the entries are all bars.
pub fn first_time(entries: [Entry]) -> Int? {
  claim match entries.first_where(entry => entry.mark is :time(_))?.mark {
    some(:time(printed)) => result == Int(printed)
    else => result is none
  }

  for entry in entries {
    if entry.mark is :time(printed) { return printed }
  }

  none
}

// A bus doesn't depart from its last stop, or from one that has only an arrival time.
pub data Call { stop: Stop, arrives: Int, leaves: Int, departs: Bool }

// What's printed about a journey apart from its times. The line and the number may be empty.
// `days` and `periods` are as they're printed, and `dates` are when it runs.
pub data Service { line: Text, number: Text, days: Days, periods: Periods, dates: Dates, page: Int }

pub spec fn runs_forward(calls: [Call]) -> Bool {
  (every call in calls { 0 <= call.arrives <= call.leaves }) and every later in 0..calls.size {
    every earlier in 0..later { calls[earlier].leaves <= calls[later].arrives }
  }
}

pub type Journey {
  pub readonly service: Service,
  pub readonly calls: List<Call>,
  pub readonly is_repeat: Bool,
}
  claim runs_forward(@calls)
  claim @calls.size >= 2 and not @calls[@calls.size - 1].departs

pub fn Journey.start(self) -> Int { @calls[0].leaves }

pub fn Journey.crosses_midnight(self) -> Bool { @calls.any(call => call.leaves >= clock.day) }

// Holds if a journey has the original's line and stops, with every time later by the same amount.
pub spec fn is_moved(trip: Journey, original: Journey, minutes: Int) -> Bool {
  trip.service.line == original.service.line
    and trip.calls.size == original.calls.size
    and every at, call in trip.calls {
      call.stop == original.calls[at].stop
        and call.departs == original.calls[at].departs
        and call.arrives == original.calls[at].arrives + minutes
        and call.leaves == original.calls[at].leaves + minutes
    }
}

pub spec fn is_repeat_of(trip: Journey, original: Journey, minutes: Int) -> Bool {
  trip.is_repeat
    and trip.service.dates == original.service.dates
    and is_moved(trip, original, minutes)
}

pub fn Journey.repeated_after(self, minutes: Int) -> Journey {
  require minutes > 0
  claim is_repeat_of(result, self, minutes)

  Journey {
    service: Service { ..@service, number: "" },
    calls: @calls.map(call => Call {
      ..call,
      arrives: call.arrives + minutes,
      leaves: call.leaves + minutes,
    }),
    is_repeat: true,
  }
}

pub fn Journey.drop_dates(edit self, dropped: Dates) {
  @service.dates = @service.dates.without(dropped)
}

spec fn prints_departure(entry: Entry, call: Call) -> Bool {
  entry.stop == call.stop
    and entry.role is :departure
    and entry.mark is :time(printed)
    and printed % clock.day == call.leaves % clock.day
}

// The time that a column has reached after `count` entries, or none if they're all bars. Each
// printed time is moved on by the fewest whole days that keep it from running backward.
pub spec fn time_after(entries: [Entry], count: Int, begins_after_midnight: Bool) -> Int? {
  if not 0 < count <= entries.size { return none }
  above = time_after(entries, count - 1, begins_after_midnight)
  :time(printed) = entries[count - 1].mark else return above
  previous = above else return printed + if begins_after_midnight { clock.day } else { 0 }
  printed + clock.day * max(0, (previous - printed).ceil_div(clock.day))
}

// Nothing but being a night bus moves a column's first time.
pub proof fn begins_as_printed(entries: [Entry], count: Int, begins_after_midnight: Bool) {
  claim if 0 <= count <= entries.size {
    every top in 0..count {
      if every above in 0..top { entries[above].mark is :pass } {
        time_after(entries, top + 1, begins_after_midnight) == match entries[top].mark {
          :time(printed) => some(printed + if begins_after_midnight { clock.day } else { 0 })
          :pass => none
        }
      }
    }
  }

  if 0 < count <= entries.size { begins_as_printed(entries, count - 1, begins_after_midnight) }
}

// A column that's still before 4.00 began before then, and is just a day later as a night bus.
pub proof fn moves_by_a_day(entries: [Entry], count: Int) {
  claim if time_after(entries, count, true) is some(time) { time >= clock.day }
  claim (time_after(entries, count, true) is none) == (time_after(entries, count, false) is none)
  claim if 0 <= count <= entries.size and time_after(entries, count, false) is none {
    every at in 0..count { entries[at].mark is :pass }
  }

  claim if time_after(entries, count, false) is some(time) and time < 4 * 60 {
    time >= 0
      and time_after(entries, count, true) == time + clock.day
      and entries.first_where(entry => entry.mark is :time(_))?.mark is some(:time(first))
      and first <= time
  }

  if 0 < count <= entries.size { moves_by_a_day(entries, count - 1) }
}

// Gives the time that a column has reached at each of its entries, even if it would be refused.
pub fn times_along(entries: [Entry], begins_after_midnight: Bool) -> List<Int?> {
  claim result.size == entries.size
    and every at, time in result { time == time_after(entries, at + 1, begins_after_midnight) }

  var times = List<Int?>(), now: Int? = none
  for at, entry in entries {
    invariant now == time_after(entries, at, begins_after_midnight)

    if entry.mark is :time(printed) {
      now = match now {
        some(previous) if printed >= previous => Int(printed)
        some(previous) => previous + (printed - previous).floor_mod(clock.day)
        none => if begins_after_midnight { printed + clock.day } else { Int(printed) }
      }
    }

    times.push(now)
  }

  times
}

spec fn is_departure(entry: Entry) -> Bool { entry.mark is :time(_) and entry.role is :departure }

// Holds if two entries, and all those between them, are at one stop.
spec fn are_one_visit(entries: [Entry], upper: Int, lower: Int) -> Bool {
  0 <= upper <= lower < entries.size
    and every at in upper..lower { entries[at].stop == entries[lower].stop }
}

// Holds if the entry is the first time of a visit to its stop.
spec fn begins_call(entries: [Entry], at: Int) -> Bool {
  0 <= at < entries.size and entries[at].mark is :time(_) and every above in 0..at {
    if are_one_visit(entries, above, at) { entries[above].mark is :pass }
  }
}

// Holds if the entry is the last departure of a visit to its stop.
spec fn is_final_departure(entries: [Entry], at: Int) -> Bool {
  0 <= at < entries.size and is_departure(entries[at]) and every below in at + 1..entries.size {
    if are_one_visit(entries, at, below) { not is_departure(entries[below]) }
  }
}

// Holds if the column has a time below this entry's visit.
spec fn goes_on(entries: [Entry], at: Int) -> Bool {
  any below in at + 1..entries.size {
    below >= 0 and entries[below].mark is :time(_) and not are_one_visit(entries, at, below)
  }
}

// The number of calls that the first `count` entries make.
spec fn calls_in(entries: [Entry], count: Int) -> Int {
  claim result >= 0

  if count <= 0 { return 0 }
  calls_in(entries, count - 1) + if begins_call(entries, count - 1) { 1 } else { 0 }
}

// Holds if the visit that begins with this entry has its call, which arrives at the entry's time.
spec fn arrives_at(calls: [Call], entries: [Entry], at: Int, begins_after_midnight: Bool) -> Bool {
  0 <= at < entries.size
    and calls.get(calls_in(entries, at)) is some(call)
    and call.stop == entries[at].stop
    and call.arrives == time_after(entries, at + 1, begins_after_midnight)
}

// Holds if the call of this entry's visit departs at the entry's time.
spec fn departs_at(calls: [Call], entries: [Entry], at: Int, begins_after_midnight: Bool) -> Bool {
  0 <= at < entries.size
    and calls.get(calls_in(entries, at + 1) - 1) is some(call)
    and call.stop == entries[at].stop
    and call.departs
    and call.leaves == time_after(entries, at + 1, begins_after_midnight)
}

// Holds if the call leaves at this entry's time, and departs only if the entry is a departure.
spec fn leaves_at(call: Call, entries: [Entry], at: Int, begins_after_midnight: Bool) -> Bool {
  0 <= at < entries.size
    and entries[at].mark is :time(_)
    and call.leaves == time_after(entries, at + 1, begins_after_midnight)
    and if call.departs { is_departure(entries[at]) }
}

// Holds if each call leaves at a time of its own visit.
spec fn leaves_as_printed(calls: [Call], entries: [Entry], begins_after_midnight: Bool) -> Bool {
  every position, call in calls {
    any at in 0..entries.size {
      calls_in(entries, at + 1) == position + 1
        and leaves_at(call, entries, at, begins_after_midnight)
    }
  }
}

spec fn has_time_elsewhere(entries: [Entry], stop: Stop) -> Bool {
  any entry in entries { entry.mark is :time(_) and entry.stop != stop }
}

spec fn prints_time(entries: [Entry], stop: Stop, time: Int) -> Bool {
  any entry in entries {
    entry.stop == stop and entry.mark is :time(printed) and printed == time
  }
}

spec fn has_only_printed_times(calls: [Call], entries: [Entry]) -> Bool {
  every call in calls {
    prints_time(entries, call.stop, call.arrives) and prints_time(entries, call.stop, call.leaves)
  }
}

spec fn only_rises(entries: [Entry]) -> Bool {
  every lower, entry in entries {
    every upper in 0..lower {
      if entries[upper].mark is :time(earlier) and entry.mark is :time(later) { earlier <= later }
    }
  }
}

// Holds if one visit has a bar in one row and a departure in the other.
spec fn disagree(entries: [Entry], bar: Int, row: Int) -> Bool {
  are_one_visit(entries, min(bar, row), max(bar, row))
    and entries[bar].mark is :pass
    and is_departure(entries[row])
}

spec fn passes_and_departs(entries: [Entry]) -> Bool {
  any bar in 0..entries.size {
    any row in 0..entries.size { disagree(entries, bar, row) }
  }
}

// Holds if a time reads as earlier than the one above it, and midnight doesn't explain that.
spec fn runs_backward(entries: [Entry], at: Int, begins_after_midnight: Bool) -> Bool {
  0 <= at < entries.size
    and entries[at].mark is :time(printed)
    and time_after(entries, at, begins_after_midnight) is some(previous)
    and time_after(entries, at + 1, begins_after_midnight) is some(time)
    and printed < previous
    and time - previous >= 12 * 60
}

// Two rows of one stop, such as the last of a page and the first of the next, have to agree on
// whether the bus takes passengers there.
fn check_bars(entries: [Entry]) {
  claim fails == passes_and_departs(entries)

  // These are about the rows so far of the stop that's being read.
  var first_bar: Size? = none, departure: Size? = none
  for at, entry in entries {
    invariant every row in 0..at {
      if are_one_visit(entries, row, at - 1) {
        (if entries[row].mark is :pass { first_bar is not none })
          and (if is_departure(entries[row]) { departure is not none })
      }
    }

    invariant if first_bar is some(row) {
      are_one_visit(entries, row, at - 1) and entries[row].mark is :pass
    }

    invariant if departure is some(row) {
      are_one_visit(entries, row, at - 1) and is_departure(entries[row])
    }

    if at > 0 and entries[at - 1].stop != entry.stop { (first_bar, departure) = (none, none) }
    match entry.mark {
      :pass => first_bar = first_bar else at
      :time(_) => if entry.role is :departure { departure = at }
    }

    if first_bar is some(bar) and departure is some(row) {
      fail entries[bar].place.misprint("this bus both passes the stop and departs from it")
    }
  }
}

// Consecutive times at one stop become one call.
pub fn follow(take service: Service, entries: [Entry], begins_after_midnight: Bool) -> Journey {
  require entries.size > 0

  // A column is refused for these three faults, and for no other.
  claim fails
    == (passes_and_departs(entries)
      or calls_in(entries, entries.size) < 2
      or any at in 0..entries.size { runs_backward(entries, at, begins_after_midnight) })

  // Crossing midnight changes neither the journey's days nor when in those days it begins.
  claim if succeeds { result.service == old service and not result.is_repeat }
  claim if succeeds {
    first_time(entries) is some(time)
      and result.calls[0].arrives == time + if begins_after_midnight { clock.day } else { 0 }
  }

  // However the visits are counted, each departure is printed at its stop, so a bar gives none.
  claim if succeeds {
    every call in result.calls {
      if call.departs {
        any entry in entries { prints_departure(entry, call) }
      }
    }
  }

  // No stop that has a time is left out.
  claim if succeeds {
    every entry in entries {
      if entry.mark is :time(_) {
        any call in result.calls { call.stop == entry.stop }
      }
    }
  }

  // The calls are the column's visits, in order, and each has its exact time.
  claim if succeeds { result.calls.size == calls_in(entries, entries.size) }
  claim if succeeds {
    leaves_as_printed(result.calls, entries, begins_after_midnight)
  }

  claim if succeeds {
    every at in 0..entries.size {
      if begins_call(entries, at) { arrives_at(result.calls, entries, at, begins_after_midnight) }
    }
  }

  // A printed departure departs, unless the bus ends there.
  claim if succeeds {
    every at in 0..entries.size {
      if is_final_departure(entries, at) and goes_on(entries, at) {
        departs_at(result.calls, entries, at, begins_after_midnight)
      }
    }
  }

  // Whatever counts as a visit, a stop never loses a bus that departs for another stop.
  claim if succeeds {
    every at, entry in entries {
      if is_departure(entry) and has_time_elsewhere(entries[at..], entry.stop) {
        any call in result.calls { call.stop == entry.stop and call.departs }
      }
    }
  }

  // However midnight is found, no call is a day late in a column whose times only rise.
  spec stays_in_its_day = only_rises(entries) and not begins_after_midnight
  claim if succeeds and stays_in_its_day { has_only_printed_times(result.calls, entries) }

  check_bars(entries)
  var calls = List<Call>(), now = 0, has_moved_on = true
  for at, entry in entries {
    invariant now >= 0 and runs_forward(calls) and every call in calls { call.leaves <= now }
    invariant calls.size == calls_in(entries, at)
    invariant if calls.is_empty() {
      every above in 0..at { entries[above].mark is :pass }
    } else {
      first_time(entries) is some(time)
        and calls[0].arrives == time + if begins_after_midnight { clock.day } else { 0 }
    }

    invariant (time_after(entries, at, begins_after_midnight) is none) == calls.is_empty()
    invariant calls.is_empty() or time_after(entries, at, begins_after_midnight) == now
    invariant leaves_as_printed(calls, entries, begins_after_midnight)
    invariant has_moved_on or (at > 0 and calls.last()?.stop == entries[at - 1].stop)
    invariant has_moved_on == every above in 0..at {
      if are_one_visit(entries, above, at - 1) { entries[above].mark is :pass }
    }

    invariant every above in 0..at {
      if begins_call(entries, above) { arrives_at(calls, entries, above, begins_after_midnight) }
    }

    invariant every above in 0..at {
      if is_final_departure(entries, above) {
        departs_at(calls, entries, above, begins_after_midnight)
      }
    }

    invariant every above in 0..at {
      if entries[above].mark is :time(_) and calls_in(entries, above + 1) == calls.size {
        (every below in above..at {
          if entries[below].mark is :time(_) { are_one_visit(entries, above, below) }
        }) and (has_moved_on or are_one_visit(entries, above, at - 1))
      }
    }

    invariant every below in at..entries.size {
      if stays_in_its_day and entries[below].mark is :time(later) { now <= later }
    }

    invariant every above in 0..at {
      if is_departure(entries[above]) {
        calls.get(calls_in(entries, above + 1) - 1) is some(call)
          and call.stop == entries[above].stop
          and call.departs
      }
    }

    if calls.last()?.stop != entry.stop { has_moved_on = true }
    :time(printed) = entry.mark else continue
    if calls.is_empty() {
      now = if begins_after_midnight { printed + clock.day } else { printed }
    } else {
      prove runs_backward(entries, at, begins_after_midnight)
        == (clock.following(now, printed) is none)
      now = clock.following(now, printed) else fail entry.place.misprint(
        "time runs backward, from {clock.format(now)} to {clock.format(printed)}"
      )
    }

    departs = entry.role is :departure
    prove now == time_after(entries, at + 1, begins_after_midnight)
    prove has_moved_on == begins_call(entries, at)
    if has_moved_on {
      calls.push(Call { stop: entry.stop, arrives: now, leaves: now, departs })
    } else if departs or not calls[calls.size - 1].departs {
      // An arrival that's printed below a departure, as on the next page, doesn't cancel it.
      calls[calls.size - 1].leaves = now
      calls[calls.size - 1].departs = departs
    }

    has_moved_on = false
  }

  if calls.size < 2 {
    fail entries[0].place.misprint("this column has times at fewer than two stops")
  }

  calls[calls.size - 1].departs = false
  Journey { service, calls, is_repeat: false }
}
