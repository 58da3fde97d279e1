// Sets of service dates. A date is known by its position in the book's span.

pub const longest_span = 1000

pub type Date = Int where 0 <= it < longest_span

// Each date has a bit.
pub type Dates { words: [u64; 16] }

pub const no_dates = Dates { words: [0; 16] }

pub spec fn Dates.holds(self, date: Int) -> Bool {
  opaque

  0 <= date < 16 * 64 and has_bit(@words[date / 64], date % 64)
}

pub fn Dates.has(self, date: Date) -> Bool {
  claim result == @holds(date)

  ((@words[date / 64] >> (date % 64)) & 1) == 1
}

pub fn only(date: Date) -> Dates {
  claim every other: Int { result.holds(other) == (other == date) }

  var one = no_dates
  one.words[date / 64] = u64(1) << (date % 64)
  one
}

pub fn Dates.is_empty(self) -> Bool {
  claim result == every date: Int { not @holds(date) }

  @words.all(word => word == 0)
}

pub fn Dates.restricted_to(self, other: Dates) -> Dates {
  claim every date: Int { result.holds(date) == (@holds(date) and other.holds(date)) }

  var both = no_dates
  for at in 0..16 { both.words[at] = @words[at] & other.words[at] }
  both
}

pub fn Dates.joined_with(self, other: Dates) -> Dates {
  claim every date: Int { result.holds(date) == (@holds(date) or other.holds(date)) }

  var either = no_dates
  for at in 0..16 { either.words[at] = @words[at] | other.words[at] }
  either
}

pub fn Dates.without(self, other: Dates) -> Dates {
  claim every date: Int {
    result.holds(date) == (@holds(date) and not other.holds(date))
  }

  var rest = no_dates
  for at in 0..16 { rest.words[at] = @words[at] & ~other.words[at] }
  rest
}

pub fn Dates.overlaps(self, other: Dates) -> Bool {
  claim result == any date: Int { @holds(date) and other.holds(date) }

  not @restricted_to(other).is_empty()
}
