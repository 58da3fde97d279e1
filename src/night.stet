// Decides whether a column that begins in the small hours is the first bus of its day or the last.
import ./clock
import ./days { Days, Weekday }

const night_ends = 4 * 60

// The latest time at which a route's columns have begun so far, on each weekday.
pub type LatestStarts { by_day: [Int; 7] = [0; 7] }

pub fn LatestStarts.new() -> LatestStarts { LatestStarts {} }

pub fn LatestStarts.add(edit self, start: Int, running: Days) {
  for day in Weekday.all {
    if running.has(day) { @by_day[Int(day)] = max(@by_day[Int(day)], start) }
  }
}

// Columns run from morning to night, so a 0.20 that's printed after the evening's buses is the
// last.
pub fn LatestStarts.follows_evening(self, start: Int, running: Days) -> Bool {
  start < night_ends
    and Weekday.all.any(day => running.has(day) and @by_day[Int(day)] - start > clock.day / 2)
}

// A repeat panel can stand for the whole evening, as in "6.00, then hourly, 0.30".
pub fn could_cross_midnight(opening_start: Int, closing_start: Int) -> Bool {
  closing_start < opening_start
    and (closing_start < night_ends or opening_start - closing_start > clock.day / 2)
}
