fn set_of(listed: [Date]) -> Dates {
  var all = no_dates
  for date in listed { all.add(date) }
  all
}

test "a set has just the dates that a list would have" (
  left: List<Date>,
  right: List<Date>,
  shared: List<Date>,
) {
  (first, second) = (left + shared, right + shared)
  (a, b) = (set_of(first), set_of(second))
  for date in 0..longest_span {
    (in_first, in_second) = (first.any(other => other == date), second.any(other => other == date))
    expect a.has(date) == in_first
    expect a.restricted_to(b).has(date) == (in_first and in_second)
    expect a.joined_with(b).has(date) == (in_first or in_second)
    expect a.without(b).has(date) == (in_first and not in_second)
  }

  expect a.is_empty() == first.is_empty()
  expect a.overlaps(b) == first.any(date => second.has(date))
}
