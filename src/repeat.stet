// Works out the journeys that a repeat panel stands for.
import ./interval { Minutes }
import ./journey { Journey, Stop }
import ./misprint { Place }

// The positions of one stop in the calls of two journeys.
data Meeting { opening: Size, closing: Size }

spec fn is_first_call_at(trip: Journey, at: Int, stop: Stop) -> Bool {
  0 <= at < trip.calls.size
    and trip.calls[at].stop == stop
    and every earlier in 0..at { trip.calls[earlier].stop != stop }
}

fn calls_once(trip: Journey, stop: Stop) -> Bool {
  trip.calls.count(call => call.stop == stop) == 1
}

// Finds where to compare the times of the journeys on each side of a panel. One may be a short
// working, and a stop that a circular route calls at twice wouldn't say which is ahead.
fn meeting(opening: Journey, closing: Journey) -> Meeting? {
  claim if result is some(found) {
    found.opening < opening.calls.size
      and is_first_call_at(opening, found.opening, opening.calls[found.opening].stop)
      and is_first_call_at(closing, found.closing, opening.calls[found.opening].stop)
  }

  claim if opening.calls[0].stop == closing.calls[0].stop {
    result == Meeting { opening: 0, closing: 0 }
  }

  if opening.calls[0].stop == closing.calls[0].stop { return Meeting { opening: 0, closing: 0 } }
  shared = try opening.calls.first_where(call => {
    calls_once(opening, call.stop) and calls_once(closing, call.stop)
  })

  Meeting {
    opening: try opening.calls.find_where(call => call.stop == shared.stop),
    closing: try closing.calls.find_where(call => call.stop == shared.stop),
  }
}

// Repeats a journey at every multiple of the interval that's less than `span`.
fn repeat_within(opening: Journey, interval: Minutes, span: Int) -> List<Journey> {
  require span > 0
  claim result.size * interval < span <= (result.size + 1) * interval
  claim every at, trip in result { journey.is_repeat_of(trip, opening, (at + 1) * interval) }

  var repeats = List<Journey>()
  for step in 1..=(span - 1) / interval { repeats.push(opening.repeated_after(step * interval)) }
  repeats
}

// The panel repeats the journey on its left, and stops short of the one on its right.
pub fn between(
  opening: Journey,
  closing: Journey,
  interval: Minutes,
  place: Place,
) -> List<Journey> {
  claim if succeeds {
    every at, trip in result { journey.is_repeat_of(trip, opening, (at + 1) * interval) }
  }

  // Neither printed journey comes out a second time.
  claim if succeeds {
    every trip in result { trip.calls != opening.calls and trip.calls != closing.calls }
  }

  // Where both begin at one stop, the repeats fill the time between them, and don't overrun it.
  claim if opening.calls[0].stop == closing.calls[0].stop {
    succeeds
      == (opening.service.days.overlaps(closing.service.days) and opening.start() < closing.start())
  }

  claim if succeeds and opening.calls[0].stop == closing.calls[0].stop {
    opening.start() + result.size * interval < closing.start()
      and closing.start() <= opening.start() + (result.size + 1) * interval
  }

  if not opening.service.days.overlaps(closing.service.days) {
    fail place.misprint("the journeys on each side of this panel have no day in common")
  }

  shared = meeting(opening, closing)
    else fail place.misprint("the journeys on each side of this panel have no stop in common")
  span = closing.calls[shared.closing].leaves - opening.calls[shared.opening].leaves
  if span <= 0 {
    fail place.misprint("the journey after this panel isn't later than the one before it")
  }

  repeat_within(opening, interval, span)
}
