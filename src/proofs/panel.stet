// Lemmas for the claims of `panel.expand`.
part of panel

// What holds of a list's repeats still holds when the list has grown.
proof fn keeps_repeats(journeys: [Journey], more: [Journey], printed: [Journey], panels: [Panel]) {
  claim every at in 0..journeys.size {
    if follows_original(journeys, at, printed, panels) {
      follows_original(journeys + more, at, printed, panels)
    }
  }

  claim every found in panels {
    if is_filled(journeys, printed, panels, found) or is_filled(more, printed, panels, found) {
      is_filled(journeys + more, printed, panels, found)
    }
  }
}

proof fn adds_repeats(
  journeys: [Journey],
  repeats: [Journey],
  printed: [Journey],
  panels: [Panel],
  found: Panel,
) {
  require panels.has(found) and journeys.count(trip => not trip.is_repeat) == found.opening + 1
  require every trip in repeats {
    is_from(trip, printed, panels, found) and journeys[journeys.size - 1].start() < trip.start()
  }

  require every at in 1..repeats.size { repeats[at - 1].start() < repeats[at].start() }
  claim every at in journeys.size..journeys.size + repeats.size {
    follows_original(journeys + repeats, at, printed, panels)
  }

  prove every at in journeys.size..journeys.size + repeats.size {
    (journeys + repeats)[..at].count(trip => not trip.is_repeat) == found.opening + 1
  }
}
