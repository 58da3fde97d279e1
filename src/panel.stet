// Puts the journeys of the repeat panels among the printed ones.
part proofs/panel

import ./dates { Dates }
import ./interval { Minutes }
import ./journey { Journey }
import ./listed { Listed, runs_later }
import ./misprint { Place }
import ./repeat

// `right` is the position of the printed journey on the panel's right. The repeats stop short of
// one that closes the panel. With a last time they may run past it, and start as late as
// `latest_start`, which is the last time as measured from the start of the journey on the left.
pub type End = closing(right: Size) | last_time(latest_start: Int, right: Size?)

// A repeat panel among the printed journeys. `opening` is the position of the one on its left,
// which is the original of its repeats.
pub data Panel { place: Place, interval: Minutes, opening: Size, end: End }

// Holds if two panels repeat one journey in different ways. A last time may be printed differently
// on each of the journey's pages, or on only one, so it's judged by the repeats that it gives.
spec fn conflict(printed: [Journey], first: Panel, second: Panel) -> Bool {
  first.opening == second.opening
    and (first.interval != second.interval
      or if first.end is :closing(_) and second.end is :closing(_) {
        first.end != second.end
      } else {
        any step: Int {
          has_step(printed, first, step) != has_step(printed, second, step)
        }
      })
}

fn count_steps(printed: [Journey], found: Panel) -> Int {
  claim result >= 0 and every step: Int { has_step(printed, found, step) == (1 <= step <= result) }

  opening = printed[found.opening]
  minutes = match found.end {
    :closing(closing) => (repeat.span(opening, printed[closing]) else return 0) - 1
    :last_time(time, _) => time - opening.start()
  }

  if minutes < 0 { 0 } else { minutes / found.interval }
}

fn agree(printed: [Journey], first: Panel, second: Panel) -> Bool {
  proved require first.opening == second.opening
  claim result == not conflict(printed, first, second)

  if first.interval != second.interval { return false }
  if first.end is :closing(_) and second.end is :closing(_) { return first.end == second.end }
  count_steps(printed, first) == count_steps(printed, second)
}

// Holds if a panel gives another's repeats, and is closed by the same journey if that one is
// closed.
spec fn stands_for(printed: [Journey], kept: Panel, other: Panel) -> Bool {
  not conflict(printed, kept, other) and if other.end is :closing(_) { kept.end == other.end }
}

// A panel is often printed again beside its columns' continuations, and that's still one panel.
fn by_opening(printed: [Journey], panels: [Panel]) -> Map<Size, Panel> {
  claim fails == any first in panels {
    any second in panels { conflict(printed, first, second) }
  }

  claim if succeeds {
    every opening, kept in result { kept.opening == opening and panels.has(kept) }
  }

  claim if succeeds {
    every next in panels {
      result.get(next.opening) is some(kept) and stands_for(printed, kept, next)
    }
  }

  var distinct = Map<Size, Panel>()
  for at, next in panels {
    invariant every opening, kept in distinct { kept.opening == opening and panels.has(kept) }
    invariant every seen in panels[..at] {
      distinct.get(seen.opening) is some(kept) and stands_for(printed, kept, seen)
    }

    edit first = distinct.get_or_insert(next.opening, next)
    if not agree(printed, first, next) {
      fail next.place.misprint(
        "the panel on line {first.place.line} repeats the same journey differently"
      )
    }

    // A journey that closes a panel has to be checked, even if a last time says the same.
    if first.end is :last_time(_, _) and next.end is :closing(_) { first = next }
  }

  distinct
}

// Holds if, on this date, the journey on the right of one of a journey's last times leaves that
// many minutes after it, where the two are compared.
spec fn is_on_right(
  printed: [Journey],
  panels: [Panel],
  opening: Size,
  minutes: Int,
  date: Int,
) -> Bool {
  opening < printed.size and any found in panels {
    found.opening == opening
      and found.end is :last_time(_, some(right))
      and right < printed.size
      and repeat.span(printed[opening], printed[right]) == minutes
      and printed[right].service.dates.holds(date)
  }
}

// For a journey's position and some minutes, the dates on which a journey on its right is that much
// later. A continued journey may have a different one on each of its pages.
type DatesOnRight = Map<(Size, Int), Dates>

spec fn lists_right(on_right: DatesOnRight, printed: [Journey], panels: [Panel]) -> Bool {
  every opening: Size {
    every minutes: Int {
      every date: Int {
        is_on_right(printed, panels, opening, minutes, date)
          == (on_right.get((opening, minutes)) is some(running) and running.holds(date))
      }
    }
  }
}

fn dates_on_right(printed: [Journey], panels: [Panel]) -> DatesOnRight {
  claim lists_right(result, printed, panels)

  var on_right = DatesOnRight()
  for at, found in panels {
    invariant lists_right(on_right, printed, panels[..at])

    :last_time(_, some(right)) = found.end else continue
    minutes = repeat.span(printed[found.opening], printed[right]) else continue
    edit running = on_right.get_or_insert((found.opening, minutes), dates.no_dates)
    running = running.joined_with(printed[right].service.dates)
  }

  on_right
}

spec fn has_ends(printed: [Journey], found: Panel) -> Bool {
  found.opening < printed.size and if found.end is :closing(closing) { closing < printed.size }
}

// Holds if the panel stands for a bus this many intervals after the journey on its left.
spec fn has_step(printed: [Journey], found: Panel, step: Int) -> Bool {
  has_ends(printed, found) and step >= 1 and match found.end {
    :closing(closing) => repeat.span(printed[found.opening], printed[closing]) is some(minutes)
      and step * found.interval < minutes
    :last_time(time, _) => printed[found.opening].start() + step * found.interval <= time
  }
}

// Holds if a journey is one of the panel's buses, and has only dates of the journey on the left,
// on which no journey on the right leaves with it.
spec fn is_from(trip: Journey, printed: [Journey], panels: [Panel], found: Panel) -> Bool {
  trip.is_repeat and not trip.service.dates.is_empty() and any step: Int {
    has_step(printed, found, step)
      and journey.is_moved(trip, printed[found.opening], step * found.interval)
      and every date: Int {
        if trip.service.dates.holds(date) {
          printed[found.opening].service.dates.holds(date)
            and not is_on_right(printed, panels, found.opening, step * found.interval, date)
        }
      }
  }
}

// Holds if, on each of its dates, each of the panel's buses is printed or among the journeys, or
// leaves with a journey on the right.
spec fn is_filled(journeys: [Journey], printed: [Journey], panels: [Panel], found: Panel) -> Bool {
  every step: Int {
    every date: Int {
      if has_step(printed, found, step) and printed[found.opening].service.dates.holds(date) {
        runs_later(journeys, printed[found.opening], step * found.interval, date)
          or runs_later(printed, printed[found.opening], step * found.interval, date)
          or is_on_right(printed, panels, found.opening, step * found.interval, date)
      }
    }
  }
}

spec fn is_bounded(printed: [Journey], found: Panel) -> Bool {
  has_ends(printed, found) and match found.end {
    :closing(closing) => repeat.span(printed[found.opening], printed[closing]) is some(minutes)
      and minutes > 0
      and printed[found.opening].service.dates.overlaps(printed[closing].service.dates)
    :last_time(time, _) => printed[found.opening].start() + found.interval <= time
  }
}

fn check_last_times(printed: [Journey], panels: [Panel]) {
  proved require every found in panels { has_ends(printed, found) }
  claim succeeds == every found in panels {
    if found.end is :last_time(_, _) { is_bounded(printed, found) }
  }

  for found in panels {
    if found.end is :last_time(time, _) and time - printed[found.opening].start() < found.interval {
      fail found.place.misprint("this panel's last time leaves no room for a repeat")
    }
  }
}

// The original of a repeat at this position, as a position among the printed journeys. Repeats come
// right after their original, so it's the last printed journey before them.
spec fn original_at(journeys: [Journey], at: Int) -> Int {
  journeys[..at].count(trip => not trip.is_repeat) - 1
}

// Holds if the repeat at this position is later than the journey before it, and comes from a panel
// that its original opens.
spec fn follows_original(
  journeys: [Journey],
  at: Int,
  printed: [Journey],
  panels: [Panel],
) -> Bool {
  0 < at < journeys.size
    and journeys[at - 1].start() < journeys[at].start()
    and any found in panels {
      found.opening == original_at(journeys, at) and is_from(journeys[at], printed, panels, found)
    }
}

// Holds if two journeys are the very same bus on some date.
spec fn are_doubles(one: Journey, other: Journey) -> Bool {
  one.service.line == other.service.line
    and one.calls == other.calls
    and dates.share_a_date(one.service.dates, other.service.dates)
}

spec fn has_no_doubles(repeats: [Journey], others: [Journey]) -> Bool {
  every again in repeats {
    every other in others { not are_doubles(other, again) }
  }
}

spec fn lists_repeats_once(journeys: [Journey]) -> Bool {
  every later in 0..journeys.size {
    every earlier in 0..later {
      if journeys[later].is_repeat { not are_doubles(journeys[earlier], journeys[later]) }
    }
  }
}

spec fn starts_in_order(journeys: [Journey]) -> Bool {
  every later in 0..journeys.size {
    every earlier in 0..later { journeys[earlier].start() < journeys[later].start() }
  }
}

// Holds if the panel is filled without the help of any later journey's repeats.
spec fn is_filled_in_turn(
  journeys: [Journey],
  printed: [Journey],
  panels: [Panel],
  found: Panel,
) -> Bool {
  any size in 0..=journeys.size {
    found.opening == original_at(journeys, size)
      and is_filled(journeys[..size], printed, panels, found)
  }
}

// A repeat may also be printed further from the panel, as when an express has overtaken it, or be
// an earlier panel's.
fn unlisted_repeats(
  printed: [Journey],
  panels: ProofOnly<List<Panel>>,
  edit buses: Listed,
  on_right: DatesOnRight,
  found: Panel,
) -> List<Journey> {
  proved require buses.printed == printed and lists_right(on_right, printed, panels)
  proved require if found.end is :last_time(_, _) { is_bounded(printed, found) }
  claim succeeds == is_bounded(printed, found)
  claim if succeeds {
    buses.printed == printed and buses.seen == old buses.seen + result
  }

  claim if succeeds {
    every trip in result { printed[found.opening].start() < trip.start() }
  }

  claim if succeeds {
    every trip in result { is_from(trip, printed, panels, found) }
  }

  claim if succeeds { is_filled(buses.seen, printed, panels, found) }
  claim if succeeds {
    starts_in_order(result) and has_no_doubles(result, old buses.seen)
  }

  opening = printed[found.opening]
  var kept = List<Journey>()
  repeats = match found.end {
    :closing(closing) => repeat.between(opening, printed[closing], found.interval, found.place)
    :last_time(time, _) => repeat.until(opening, time, found.interval)
  }

  spec before = buses.seen
  for at, next in take repeats {
    invariant every trip in kept {
      is_from(trip, printed, panels, found)
        and opening.start() < trip.start() <= opening.start() + at * found.interval
    }

    invariant every step in 1..=at {
      every date: Int {
        if opening.service.dates.holds(date) {
          runs_later(buses.seen, opening, step * found.interval, date)
            or is_on_right(printed, panels, found.opening, step * found.interval, date)
        }
      }
    }

    var again = next
    minutes = again.start() - opening.start()
    if on_right.get((found.opening, minutes)) is some(shared) { again.drop_dates(shared) }
    again.drop_dates(buses.dates_of(found.opening, again.start()))
    prove minutes == (at + 1) * found.interval
      and has_step(printed, found, at + 1)
      and journey.is_moved(again, opening, minutes)
    prove every date: Int {
      again.service.dates.holds(date)
        == (opening.service.dates.holds(date)
          and not runs_later(buses.seen, opening, minutes, date)
          and not is_on_right(printed, panels, found.opening, minutes, date))
    }

    prove every other in before { not are_doubles(other, again) }
    if again.service.dates.is_empty() { continue }
    buses.add(again, found.opening)
    kept.push(again)
  }

  kept
}

pub fn expand(printed: [Journey], panels: [Panel]) -> List<Journey> {
  proved require every trip in printed { not trip.is_repeat }
  proved require every found in panels { has_ends(printed, found) }

  // Panels are refused only if they disagree, the journeys on each side can't bound one, or a last
  // time leaves no room for a repeat.
  claim succeeds == every found in panels {
    is_bounded(printed, found) and every other in panels { not conflict(printed, found, other) }
  }

  // Each printed journey is there once, unchanged and in its order.
  claim if succeeds { result.filter(trip => not trip.is_repeat) == printed }

  // Every other journey is a panel's bus, and each of those is there once, after its original.
  claim if succeeds {
    every at, trip in result {
      if trip.is_repeat { follows_original(result, at, printed, panels) }
    }
  }

  // A bus goes missing only where another stands for it, and of two panels' the first is kept.
  claim if succeeds {
    every found in panels { is_filled_in_turn(result, printed, panels, found) }
  }

  // No repeat starts after a last time, whichever of its original's panels has one.
  claim if succeeds {
    every at, trip in result {
      every found in panels {
        if trip.is_repeat
            and found.opening == original_at(result, at)
            and found.end is :last_time(time, _) {
          trip.start() <= time
        }
      }
    }
  }

  // No repeat is a printed journey over again, on any date.
  claim if succeeds {
    every again in result {
      every trip in printed {
        if again.is_repeat { not are_doubles(trip, again) }
      }
    }
  }

  // Nor is it another repeat over again.
  claim if succeeds { lists_repeats_once(result) }

  // On no date does a repeat leave with the journey on the right of any of its original's panels.
  claim if succeeds {
    every at, trip in result {
      every found in panels {
        if trip.is_repeat
            and found.opening == original_at(result, at)
            and found.end is :closing(right) | :last_time(_, some(right))
            and right < printed.size
            and dates.share_a_date(trip.service.dates, printed[right].service.dates) {
          repeat.span(printed[found.opening], printed[right])
            != trip.start() - printed[found.opening].start()
        }
      }
    }
  }

  check_last_times(printed, panels)
  var buses = Listed.new(printed)
  on_right = dates_on_right(printed, panels)
  distinct = by_opening(printed, panels)
  var journeys = List<Journey>()
  for at, trip in printed {
    invariant journeys.filter(other => not other.is_repeat) == printed[..at]

    invariant every found in panels {
      if found.opening < at {
        is_bounded(printed, found) and is_filled_in_turn(journeys, printed, panels, found)
      }
    }

    invariant every index, other in journeys {
      if other.is_repeat { follows_original(journeys, index, printed, panels) }
    }

    invariant buses.printed == printed and has_same_buses(buses.seen, journeys, printed)

    // No repeat so far doubles another journey, whether that's before it or printed further on.
    invariant lists_repeats_once(journeys)
    invariant has_no_doubles(journeys.filter(other => other.is_repeat), printed)

    journeys.push(trip)
    prove journeys.filter(other => not other.is_repeat) == printed[..at + 1]
    found = distinct.get(at) else continue

    // The journey that has just been listed is the original of the repeats that come next.
    prove found.opening == original_at(journeys, journeys.size)
    spec before = buses.seen
    repeats = unlisted_repeats(printed, proof_only(panels), edit buses, on_right, found)
    proof adds_repeats(journeys, repeats, printed, panels, found)
    proof fills_panels(journeys, repeats, before, printed, panels, found)
    proof stays_single(journeys, repeats, before, printed)
    prove repeats.filter(other => not other.is_repeat).is_empty()
    journeys.append(repeats)
  }

  journeys
}
