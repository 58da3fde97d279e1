// Finds where each column goes on, when its foot names a later page.
import ./days { Days }
import ./leg { Leg }

// A column goes on under the same headings and the same number, which may be empty.
data Target { page: Int, line: Text, heading_days: Days, number: Text }

fn target_on(page: Int, column: Leg) -> Target {
  Target {
    page,
    line: column.service.line,
    heading_days: column.heading_days,
    number: column.service.number,
  }
}

fn mismatch(target: Target, sent: Int, found: Int) -> Text {
  which = if target.number.is_empty() { "without a number" } else { "numbered {target.number}" }
  "page {target.page} should have {sent.with_noun("column", "columns")} {which} "
    + "for this line and these days, but it has {found}"
}

// Gives each leg's next one. Columns that can't be told apart by number are paired in order, but
// only if there are as many of them on both sides.
pub fn link(legs: [Leg]) -> List<Size?> {
  var senders = Map<Target, List<Size>>(), receivers = Map<Target, List<Size>>()
  for at, column in legs {
    receivers.get_or_insert(target_on(column.service.page, column), []).push(at)
    if column.continues is some(foot) {
      senders.get_or_insert(target_on(foot.page, column), []).push(at)
    }
  }

  var next = List<Size?>.filled(legs.size, none)
  for target, sent in senders {
    found = receivers.get_or_insert(target, [])
    for position, from in sent {
      foot = legs[from].continues else panic("a sender has a foot")
      if found.size != sent.size {
        fail foot.place.misprint(mismatch(target, sent.size, found.size))
      }

      if found[position] <= from or target.page == legs[from].service.page {
        fail foot.place.misprint("page {target.page} isn't a later page")
      }

      next[from] = found[position]
    }
  }

  next
}

// A later page may repeat a journey's day letters. If the journey crosses midnight, it may give
// the calendar's days instead, which doesn't change the service day.
pub fn check_days(later: Leg, service_days: Days, crosses_midnight: Bool) {
  printed = later.service.days
  if not later.has_letters or printed == service_days { return }
  if crosses_midnight and printed == service_days.day_after() { return }
  fail later.place.misprint(
    "this column is for {printed.label()}, but it continues a journey for {service_days.label()}"
  )
}
