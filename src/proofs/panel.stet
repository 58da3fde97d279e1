// Lemmas for the claims of `panel.expand`.
part of panel

proof fn adds_repeats(
  journeys: [Journey],
  repeats: [Journey],
  printed: [Journey],
  panels: [Panel],
  found: Panel,
) {
  require panels.has(found) and found.opening == original_at(journeys, journeys.size)
  require every trip in repeats {
    is_from(trip, printed, panels, found) and journeys[journeys.size - 1].start() < trip.start()
  }

  require starts_in_order(repeats)
  claim every at in journeys.size..journeys.size + repeats.size {
    follows_original(journeys + repeats, at, printed, panels)
  }

  prove every at in journeys.size..journeys.size + repeats.size {
    found.opening == original_at(journeys + repeats, at)
  }
}

// Holds if `seen` has the printed journeys and those listed so far, and no others.
spec fn has_same_buses(seen: [Journey], journeys: [Journey], printed: [Journey]) -> Bool {
  (every trip in seen { journeys.has(trip) or printed.has(trip) })
    and (every trip in journeys { seen.has(trip) })
    and every trip in printed { seen.has(trip) }
}

// The repeats of one of a journey's panels fill all the others too.
proof fn fills_panels(
  journeys: [Journey],
  repeats: [Journey],
  seen: [Journey],
  printed: [Journey],
  panels: [Panel],
  kept: Panel,
) {
  require has_same_buses(seen, journeys, printed)
    and is_filled(seen + repeats, printed, panels, kept)
  require kept.opening == original_at(journeys, journeys.size)
  require every trip in repeats { trip.is_repeat }
  claim every found in panels {
    if found.opening == kept.opening and not conflict(printed, kept, found) {
      is_filled_in_turn(journeys + repeats, printed, panels, found)
    }
  }

  all = journeys + repeats
  prove is_filled(all, printed, panels, kept)

  prove all[..all.size] == all and kept.opening == original_at(all, all.size)
}

proof fn stays_single(
  journeys: [Journey],
  repeats: [Journey],
  seen: [Journey],
  printed: [Journey],
) {
  require has_same_buses(seen, journeys, printed) and lists_repeats_once(journeys)
  require starts_in_order(repeats) and has_no_doubles(repeats, seen)
  claim lists_repeats_once(journeys + repeats) and has_no_doubles(repeats, printed)
  claim has_same_buses(seen + repeats, journeys + repeats, printed)
}
