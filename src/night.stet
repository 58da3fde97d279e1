// Decides whether a column that begins in the small hours is the first bus of its day or the last.
import ./clock
import ./days { Days, Weekday }

const night_ends = 4 * 60

// The latest time at which a route's columns have begun so far, on each weekday.
// `previous` is when the last of them began.
pub type LatestStarts { by_day: [Int; 7] = [0; 7], previous: Int = 0 }

pub fn LatestStarts.new() -> LatestStarts { LatestStarts {} }

pub fn LatestStarts.add(edit self, start: Int, running: Days) {
  @previous = start
  for day in Weekday.all {
    if running.has(day) { @by_day[Int(day)] = max(@by_day[Int(day)], start) }
  }
}

// Columns run from morning to night, so a 0.20 that's printed after the evening's buses is the
// last.
// A repeat panel can stand for the whole evening, as in "6.00, then hourly, 0.30".
pub fn LatestStarts.is_after_midnight(self, start: Int, running: Days, closes_panel: Bool) -> Bool {
  if closes_panel and start < @previous {
    if start < night_ends or @previous - start > clock.day / 2 { return true }
  }

  start < night_ends
    and Weekday.all.any(day => running.has(day) and @by_day[Int(day)] - start > clock.day / 2)
}
