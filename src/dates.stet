// Sets of service dates. A date is known by its position in the book's span.

pub const longest_span = 1000

pub type Date = Int where 0 <= it < longest_span

// Each date has a bit. The first word is kept apart, so that pages with no calendar, which have
// only a week, allocate nothing. `rest` may end in zeros, so equal sets may not be `==`.
pub type Dates { first: u64, rest: List<u64> }

Dates is Equal

pub const no_dates = Dates { first: 0, rest: [] }

fn Dates.word(self, at: Size) -> u64 {
  if at == 0 { @first } else { @rest.get(at - 1) else 0 }
}

pub spec fn Dates.holds(self, date: Int) -> Bool {
  opaque

  0 <= date < 64 * (@rest.size + 1) and has_bit(@word(date / 64), date % 64)
}

pub fn Dates.has(self, date: Date) -> Bool {
  claim result == @holds(date)

  ((@word(date / 64) >> (date % 64)) & 1) == 1
}

pub fn Dates.add(edit self, date: Date) {
  claim every other: Int { @holds(other) == ((old self).holds(other) or other == date) }

  bit = u64(1) << (date % 64)
  if date < 64 {
    @first |= bit
  } else {
    @rest.grow_to(date / 64, 0)
    @rest[date / 64 - 1] |= bit
  }
}

pub fn only(date: Date) -> Dates {
  claim every other: Int { result.holds(other) == (other == date) }

  var one = no_dates
  one.add(date)
  one
}

pub fn Dates.is_empty(self) -> Bool {
  claim result == every date: Int { not @holds(date) }

  if @first != 0 {
    prove @holds(@first.trailing_zeros())
    return false
  }

  at = @rest.find_where(word => word != 0) else return true
  prove @holds(64 * (at + 1) + @rest[at].trailing_zeros())
  false
}

inline fn combine(left: Dates, right: Dates, join: fn(u64, u64) -> u64) -> Dates {
  size = max(left.rest.size, right.rest.size)
  first = join(left.first, right.first)
  if size == 0 { return Dates { first, rest: [] } }
  Dates { first, rest: List.filled_by(size, at => join(left.word(at + 1), right.word(at + 1))) }
}

pub fn Dates.restricted_to(self, other: Dates) -> Dates {
  claim every date: Int { result.holds(date) == (@holds(date) and other.holds(date)) }

  combine(self, other, (own, others) => own & others)
}

pub fn Dates.joined_with(self, other: Dates) -> Dates {
  claim every date: Int { result.holds(date) == (@holds(date) or other.holds(date)) }

  combine(self, other, (own, others) => own | others)
}

pub fn Dates.without(self, other: Dates) -> Dates {
  claim every date: Int {
    result.holds(date) == (@holds(date) and not other.holds(date))
  }

  combine(self, other, (own, others) => own & ~others)
}

pub spec fn share_a_date(first: Dates, second: Dates) -> Bool {
  any date: Int { first.holds(date) and second.holds(date) }
}

pub inline fn Dates.overlaps(self, other: Dates) -> Bool {
  claim result == share_a_date(self, other)

  if not @rest.is_empty() { return not @restricted_to(other).is_empty() }
  both = @first & other.first
  prove both == 0 or (@holds(both.trailing_zeros()) and other.holds(both.trailing_zeros()))
  both != 0
}
