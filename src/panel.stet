// Puts the journeys of the repeat panels among the printed ones.
import ./days { Days }
import ./interval { Minutes }
import ./journey { Call, Journey }
import ./misprint { Place }
import ./repeat

// `opening` and `closing` are the positions of what's printed on each side.
pub data Panel { place: Place, interval: Minutes, opening: Size, closing: Size }

// A panel is often printed again beside its columns' continuations, and that's still one panel.
fn by_opening(panels: [Panel]) -> Map<Size, Panel> {
  var distinct = Map<Size, Panel>()
  for next in panels {
    first = distinct.get_or_insert(next.opening, next)
    if first.interval != next.interval or first.closing != next.closing {
      fail next.place.misprint(
        "the panel on line {first.place.line} repeats the same journey differently"
      )
    }
  }

  distinct
}

pub fn expand(printed: [Journey], panels: [Panel]) -> List<Journey> {
  var printed_days = Map<(Text, List<Call>), List<Days>>()
  for trip in printed {
    printed_days.get_or_insert((trip.service.line, trip.calls), []).push(trip.service.days)
  }

  distinct = by_opening(panels)
  var journeys = List<Journey>()
  for at, trip in printed {
    journeys.push(trip)
    found = distinct.get(at) else continue
    var repeats = repeat.between(trip, printed[found.closing], found.interval, found.place)

    // A repeat may also be printed further from the panel, as when an express has overtaken it.
    for edit again in repeats {
      if printed_days.get((again.service.line, again.calls)) is some(already) {
        for running in already { again.drop_days(running) }
      }
    }

    repeats.retain(again => not again.service.days.is_empty())
    journeys.append(repeats)
  }

  journeys
}
