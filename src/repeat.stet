// Works out the journeys that a repeat panel stands for.
import ./interval { Minutes }
import ./journey { Journey, Stop }
import ./misprint { Place }

// The positions of one stop in the calls of two journeys.
data Meeting { opening: Size, closing: Size }

spec fn is_first_call_at(trip: Journey, at: Int, stop: Stop) -> Bool {
  0 <= at < trip.calls.size
    and trip.calls[at].stop == stop
    and every earlier in 0..at { trip.calls[earlier].stop != stop }
}

spec fn calls_at(trip: Journey, stop: Stop) -> Int { trip.calls.count(call => call.stop == stop) }

spec fn both_call_once(opening: Journey, closing: Journey, stop: Stop) -> Bool {
  calls_at(opening, stop) == 1 and calls_at(closing, stop) == 1
}

// Holds if these are the calls at which two journeys are compared: their first, if they begin at
// one stop, and otherwise at the first stop where each calls just once.
spec fn is_meeting(opening: Journey, closing: Journey, left: Int, right: Int) -> Bool {
  if opening.calls[0].stop == closing.calls[0].stop { return left == 0 and right == 0 }
  0 <= left < opening.calls.size
    and is_first_call_at(closing, right, opening.calls[left].stop)
    and both_call_once(opening, closing, opening.calls[left].stop)
    and every earlier in 0..left {
      not both_call_once(opening, closing, opening.calls[earlier].stop)
    }
}

fn calls_once(trip: Journey, stop: Stop) -> Bool {
  claim result == (calls_at(trip, stop) == 1)

  trip.calls.count(call => call.stop == stop) == 1
}

// Finds where to compare the times of the journeys on each side of a panel. One may be a short
// working, and a stop that a circular route calls at twice wouldn't say which is ahead.
fn meeting(opening: Journey, closing: Journey) -> Meeting? {
  claim if result is some(found) {
    found.opening < opening.calls.size
      and is_first_call_at(opening, found.opening, opening.calls[found.opening].stop)
      and is_first_call_at(closing, found.closing, opening.calls[found.opening].stop)
  }

  claim if opening.calls[0].stop == closing.calls[0].stop {
    result == Meeting { opening: 0, closing: 0 }
  }

  claim if result is some(found) { is_meeting(opening, closing, found.opening, found.closing) }
  claim if result is none {
    every call in opening.calls { not both_call_once(opening, closing, call.stop) }
  }

  if opening.calls[0].stop == closing.calls[0].stop { return Meeting { opening: 0, closing: 0 } }
  shared = try opening.calls.first_where(call => {
    calls_once(opening, call.stop) and calls_once(closing, call.stop)
  })

  Meeting {
    opening: try opening.calls.find_where(call => call.stop == shared.stop),
    closing: try closing.calls.find_where(call => call.stop == shared.stop),
  }
}

// The minutes by which `closing` is the later bus, or none if no stop can tell.
pub fn span(opening: Journey, closing: Journey) -> Int? {
  claim if result is some(minutes) {
    any left in 0..opening.calls.size {
      any right in 0..closing.calls.size {
        is_meeting(opening, closing, left, right)
          and minutes == closing.calls[right].leaves - opening.calls[left].leaves
      }
    }
  }

  claim (result is none)
    == (opening.calls[0].stop != closing.calls[0].stop
      and every call in opening.calls { not both_call_once(opening, closing, call.stop) })

  shared = try meeting(opening, closing)
  closing.calls[shared.closing].leaves - opening.calls[shared.opening].leaves
}

// Repeats a journey at every multiple of the interval that's less than `minutes`.
fn repeat_within(opening: Journey, interval: Minutes, minutes: Int) -> List<Journey> {
  require minutes > 0
  claim result.size * interval < minutes <= (result.size + 1) * interval
  claim every at, trip in result { journey.is_repeat_of(trip, opening, (at + 1) * interval) }

  var repeats = List<Journey>()
  for step in 1..=(minutes - 1) / interval { repeats.push(opening.repeated_after(step * interval)) }
  repeats
}

// The panel repeats the journey on its left, and stops short of the one on its right.
pub fn between(
  opening: Journey,
  closing: Journey,
  interval: Minutes,
  place: Place,
) -> List<Journey> {
  claim if succeeds {
    every at, trip in result { journey.is_repeat_of(trip, opening, (at + 1) * interval) }
  }

  // Neither printed journey comes out a second time.
  claim if succeeds {
    every trip in result { trip.calls != opening.calls and trip.calls != closing.calls }
  }

  // The repeats fill the time between the two where they're compared, and don't overrun it.
  claim succeeds
    == (opening.service.dates.overlaps(closing.service.dates)
      and span(opening, closing) is some(minutes)
      and minutes > 0)

  claim if succeeds {
    span(opening, closing) is some(minutes)
      and result.size * interval < minutes <= (result.size + 1) * interval
  }

  if not opening.service.dates.overlaps(closing.service.dates) {
    fail place.misprint("the journeys on each side of this panel have no day in common")
  }

  minutes = span(opening, closing)
    else fail place.misprint("the journeys on each side of this panel have no stop in common")
  if minutes <= 0 {
    fail place.misprint("the journey after this panel isn't later than the one before it")
  }

  repeat_within(opening, interval, minutes)
}

// The panel repeats the journey on its left, up to and including one that starts at `last_time`.
pub fn until(opening: Journey, last_time: Int, interval: Minutes) -> List<Journey> {
  require last_time >= opening.start()
  claim every at, trip in result { journey.is_repeat_of(trip, opening, (at + 1) * interval) }
  claim opening.start() + result.size * interval <= last_time
    and last_time < opening.start() + (result.size + 1) * interval

  repeat_within(opening, interval, last_time - opening.start() + 1)
}
