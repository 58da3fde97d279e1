// Finds where each column goes on, when its foot names a later page.
import ./days { Days }
import ./leg { Leg }
import ./period

// A column goes on under the same headings and the same number, which may be empty.
data Target {
  page: Int,
  line: Text,
  heading_days: Days,
  heading_periods: List<period.Id>,
  number: Text,
}

fn target_on(page: Int, column: Leg) -> Target {
  Target {
    page,
    line: column.service.line,
    heading_days: column.heading_days,
    heading_periods: column.heading_periods,
    number: column.service.number,
  }
}

fn mismatch(target: Target, sent: Int, found: Int) -> Text {
  which = if target.number.is_empty() { "without a number" } else { "numbered {target.number}" }
  "page {target.page} should have {sent.with_noun("column", "columns")} {which} "
    + "for this line and these days, but it has {found}"
}

// Holds if the foot of one column names the page of the other, and nothing tells them apart.
spec fn sends_to(from: Leg, to: Leg) -> Bool {
  from.continues is some(foot)
    and to.service.page == foot.page
    and to.service.line == from.service.line
    and to.heading_days == from.heading_days
    and to.heading_periods == from.heading_periods
    and to.service.number == from.service.number
}

spec fn is_grouping(groups: Map<Target, List<Size>>, targets: [Target?], count: Int) -> Bool {
  0 <= count <= targets.size
    and (every target, group in groups {
      group.size > 0
        and group.size == targets[..count].count(other => other == target)
        and (every at in group { at < count and targets[at] == target })
        and every later in 0..group.size {
          every earlier in 0..later { group[earlier] < group[later] }
        }
    })
    and every at in 0..count {
      if targets[at] is some(target) { groups.get(target) is some(group) and group.has(at) }
    }
}

// Lists the positions that have each target, in order.
fn group_positions(targets: [Target?]) -> Map<Target, List<Size>> {
  claim is_grouping(result, targets, targets.size)

  var groups = Map<Target, List<Size>>()
  for at, wanted in targets {
    invariant is_grouping(groups, targets, at)

    if wanted is some(target) { groups.get_or_insert(target, []).push(at) }
  }

  groups
}

// Holds if each leg's next one is further on, and no two legs have the same next one.
pub spec fn never_merges(next: [Size?]) -> Bool {
  every at in 0..next.size {
    if next[at] is some(later) {
      at < later < next.size and every other in 0..at { next[other] != later }
    }
  }
}

// Holds if a column goes on in one that its foot names, on another page.
pub spec fn goes_on_in(legs: [Leg], from: Int, to: Int) -> Bool {
  0 <= from < to < legs.size
    and sends_to(legs[from], legs[to])
    and legs[to].service.page != legs[from].service.page
}

spec fn is_paired(next: [Size?], sent: [Size], found: [Size]) -> Bool {
  sent.size == found.size
    and every position, from in sent { next.get(from) is some(to) and to == found[position] }
}

// Holds if a foot's page is a later one, with as many such columns as are sent to it.
spec fn is_clear(legs: [Leg], from: Int) -> Bool {
  0 <= from < legs.size
    and (every to in 0..legs.size {
      if sends_to(legs[from], legs[to]) { goes_on_in(legs, from, to) }
    })
    and any to in legs {
      sends_to(legs[from], to)
        and legs.count(other => sends_to(other, to))
          == legs.count(other => sends_to(legs[from], other))
    }
}

// Gives each leg's next one. Columns that can't be told apart by number are paired in order, but
// only if there are as many of them on both sides.
pub fn link(legs: [Leg]) -> List<Size?> {
  claim if succeeds { result.size == legs.size and never_merges(result) }

  // Pages whose feet are all clear aren't refused.
  claim if fails {
    any at, column in legs { column.continues is not none and not is_clear(legs, at) }
  }

  // A column goes on just if it has a foot, and then where the foot says.
  claim if succeeds {
    every at, column in legs {
      if result[at] is some(later) { goes_on_in(legs, at, later) } else { column.continues is none }
    }
  }

  // No column that a foot could mean is left to be a journey of its own.
  claim if succeeds {
    every at, column in legs {
      if any from in legs { sends_to(from, column) } {
        any from in 0..at { result[from] == at }
      }
    }
  }

  // Columns that can't be told apart keep their order.
  claim if succeeds {
    every right in 0..legs.size {
      every left in 0..right {
        if result[left] is some(first)
            and result[right] is some(second)
            and sends_to(legs[left], legs[second]) {
          first < second
        }
      }
    }
  }

  homes: List<Target?> = legs.map(column => some(target_on(column.service.page, column)))
  feet = legs.map(column => column.continues.map(foot => target_on(foot.page, column)))
  receivers = group_positions(homes)
  senders = group_positions(feet)
  var next = List<Size?>.filled(legs.size, none)
  for target, sent in senders {
    invariant every at in 0..legs.size {
      if next[at] is some(later) { goes_on_in(legs, at, later) }
    }

    invariant every done, group in senders {
      if not _rest.has(done) {
        receivers.get(done) is some(found) and is_paired(next, group, found)
      }
    }

    found = receivers.get(target) else []
    prove sent.size == feet.count(other => other == target)
    prove found.size == homes.count(other => other == target)
    prove found.size == legs.count(other => sends_to(legs[sent[0]], other))

    prove if found.size != sent.size { not is_clear(legs, sent[0]) }
    spec before = next
    for position, from in sent {
      invariant every at in 0..legs.size {
        if next[at] is some(later) { goes_on_in(legs, at, later) }
      }

      invariant every at in 0..legs.size { feet[at] == target or next[at] == before[at] }
      invariant position == 0 or found.size == sent.size
      invariant every earlier in 0..position { next[sent[earlier]] == found[earlier] }

      foot = legs[from].continues else panic("a sender has a foot")
      if found.size != sent.size {
        fail foot.place.misprint(mismatch(target, sent.size, found.size))
      }

      if found[position] <= from or target.page == legs[from].service.page {
        fail foot.place.misprint("page {target.page} isn't a later page")
      }

      next[from] = found[position]
    }
  }

  next
}

// Tells if a later column's letters are for the days after those of the journey's first column.
pub fn has_next_days(later: Leg, head: Leg) -> Bool {
  letters = later.letters else return false
  [head.service.days.day_after(), head.dated_days.day_after()].has(letters.days)
}

// A later page may repeat a journey's day letters. If the journey crosses midnight, it may give
// the next days instead, even outside its heading's. That doesn't change the service day. `head` is
// the journey's first column, whose periods may leave it fewer weekdays than are printed.
pub fn check_days(later: Leg, head: Leg, crosses_midnight: Bool) {
  claim fails
    == (later.letters is some(printed)
      and later.service.days != head.service.days
      and later.dated_days != head.dated_days
      and not (crosses_midnight
        and (printed.days == head.service.days.day_after()
          or printed.days == head.dated_days.day_after())))

  letters = later.letters else return
  if later.service.days == head.service.days or later.dated_days == head.dated_days { return }
  if crosses_midnight and has_next_days(later, head) { return }
  fail later.place.misprint(
    "this column is for {letters.days.label()}, but it continues a journey for {head.dated_days.label()}"
  )
}

// A later page's letters may omit the journey's periods, but can't add one.
pub fn check_periods(later: Leg, head: Leg) {
  claim succeeds == every printed in later.service.periods {
    any known in head.service.periods { known.id == printed.id }
  }

  for printed in later.service.periods {
    if not head.service.periods.any(known => known.id == printed.id) {
      fail later.place.misprint(
        "this column is for '{printed.label}', but it continues a journey that isn't"
      )
    }
  }
}
