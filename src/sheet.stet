// Finds the departures from one stop.
import ./dates { Dates }
import ./journey { Journey, Stop }

// `trip` is a position in the journeys, and `call` one in that journey's calls.
pub data Departure { time: Int, trip: Size, call: Size }

spec fn belongs(trip: Journey, call: Int, stop: Stop, chosen: Dates) -> Bool {
  0 <= call < trip.calls.size
    and trip.calls[call].stop == stop
    and trip.calls[call].departs
    and dates.share_a_date(trip.service.dates, chosen)
}

spec fn is_real(found: Departure, journeys: [Journey], stop: Stop, chosen: Dates) -> Bool {
  found.trip < journeys.size
    and belongs(journeys[found.trip], found.call, stop, chosen)
    and found.time == journeys[found.trip].calls[found.call].leaves
}

// `chosen` has service dates, so Friday's sheet ends with the buses that leave after its midnight.
pub fn departures(journeys: [Journey], stop: Stop, chosen: Dates) -> List<Departure> {
  claim every found in result { is_real(found, journeys, stop, chosen) }
  claim every trip in 0..journeys.size {
    every call in 0..journeys[trip].calls.size {
      if belongs(journeys[trip], call, stop, chosen) {
        result.has(Departure { time: journeys[trip].calls[call].leaves, trip, call })
      }
    }
  }

  claim every found in result { result.count(other => other == found) == 1 }
  claim every at in 1..result.size { result[at - 1].time <= result[at].time }

  // Nobody is told to catch a bus where it ends.
  claim every found in result { found.call < journeys[found.trip].calls.size - 1 }

  var sheet = List<Departure>()
  for trip, candidate in journeys {
    invariant every found in sheet {
      found.trip < trip and sheet.count(other => other == found) == 1
    }

    // The sheet lacks no departure of the journeys so far.
    invariant every earlier in 0..trip {
      every call in 0..journeys[earlier].calls.size {
        if belongs(journeys[earlier], call, stop, chosen) {
          sheet.has(Departure { time: journeys[earlier].calls[call].leaves, trip: earlier, call })
        }
      }
    }

    if not candidate.service.dates.overlaps(chosen) { continue }
    for call, visit in candidate.calls {
      invariant every found in sheet {
        found.trip < trip or (found.trip == trip and found.call < call)
      }

      if visit.stop == stop and visit.departs {
        sheet.push(Departure { time: visit.leaves, trip, call })
      }
    }
  }

  sheet.sort_by(found => found.time)
  sheet
}
