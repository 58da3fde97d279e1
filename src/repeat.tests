import ./clock
import ./misprint { Misprint }
import ./timetable

// Repeats the first column up to the second, and gives the times at which the repeats begin.
fn starts(text: Str, interval: Minutes) -> List<Text> {
  printed = timetable.read(text).journeys
  between(printed[0], printed[1], interval, Place { line: 1, column: 1 })
    .map(trip => clock.format(trip.start()))
}

test "repeats stop short of the printed journey, whether or not it's on the beat" {
  page = "Turku  6.00  7.00\nAura   6.25  7.20"
  expect starts(page, 20) == ["06:20", "06:40"]
  expect starts(page, 25) == ["06:25", "06:50"]
  expect starts(page, 59) == ["06:59"]
  expect starts(page, each(60, 61, Int.max_value())).is_empty()
}

test "a short working is compared at a stop that both serve" {
  expect starts("Turku  6.00\nLieto  6.15  7.15\nAura   6.25  7.25", 20) == ["06:20", "06:40"]
  expect starts("Turku        7.00\nLieto  6.15  7.15\nAura   6.25  7.25", 20) == ["06:35", "06:55"]
}

test "a circular route's ends aren't mixed up" {
  expect starts("Tori   6.00\nKoulu  6.15  7.15\nTori   6.50  7.50", 30) == ["06:30"]
}

test "journeys that can't bound a panel are refused" {
  expect starts(
    each("Turku  7.00  6.00\nAura   7.25  6.25", "Turku  6.00  6.00\nAura   6.25  6.30"),
    20,
  ) fails Misprint {
    message: "the journey after this panel isn't later than the one before it",
    ..,
  }

  expect starts("Turku  6.00L  7.00S\nAura   6.25   7.25", 20) fails Misprint {
    message: "the journeys on each side of this panel have no day in common",
    ..,
  }

  expect starts(
    "Turku  6.00\nLieto  6.15\nAura         7.25\nKyrö         7.40",
    20,
  ) fails Misprint { message: "the journeys on each side of this panel have no stop in common", .. }
}
