// Lists of ranges, whether of weekdays, dates or days of the year.

// Splits a list such as "M–K+L" or "1.6.1990-15.6.1990, 1.8.1990" into its items, and writes each
// range's dash as a hyphen. The items keep any spaces around them.
pub fn split(list: Str) -> List<Text> {
  list.replace("–", "-").replace("—", "-").replace("+", ",").split(',').map(part => "{part}")
}

expect split("M–K+L, S—M") == ["M-K", "L", " S-M"]
