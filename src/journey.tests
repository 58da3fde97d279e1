import ./misprint { Misprint }

fn minutes(text: Str) -> clock.Printed { clock.parse(text) else panic("not a time") }

fn entry(stop: Stop, cell: Str, role: Role = :departure) -> Entry {
  mark: Mark = if cell == "|" { :pass } else { :time(minutes(cell)) }
  Entry { stop, role, mark, place: Place { line: stop + 1, column: 1 } }
}

fn fridays() -> Service {
  Service {
    line: "12",
    number: "1",
    days: days.parse_letters("P") else panic("P is Friday"),
    periods: Frozen.of([]),
    dates: dates.only(4),
    page: 1,
  }
}

fn describe(call: Call) -> Text {
  leaves = if call.departs { clock.format(call.leaves) } else { "" }
  "{call.stop} {clock.format(call.arrives)}-{leaves}"
}

fn calls_of(entries: [Entry]) -> Text {
  follow(fridays(), entries, false).calls.map(describe).join(", ")
}

test "a bar gives no call" {
  expect calls_of([entry(0, "|"), entry(1, "6.00"), entry(2, "|"), entry(3, "6.20")])
    == "1 06:00-06:00, 3 06:20-"
}

test "a Friday bus is still a Friday bus after midnight" {
  column = [entry(0, "23.50"), entry(1, "0.00"), entry(2, "0.15")]
  expect calls_of(column) == "0 23:50-23:50, 1 24:00-24:00, 2 24:15-"
  expect follow(fridays(), column, false).service == fridays()
}

test "an arrival and a departure make one call, even across midnight" {
  expect calls_of([
    entry(0, "23.00"),
    entry(1, "23.55", :arrival),
    entry(1, "0.05"),
    entry(2, "1.00"),
  ]) == "0 23:00-23:00, 1 23:55-24:05, 2 25:00-"
}

test "an arrival alone isn't a departure" {
  expect calls_of([entry(0, "6.00"), entry(1, "6.10", :arrival), entry(1, "|"), entry(2, "6.20")])
    == "0 06:00-06:00, 1 06:10-, 2 06:20-"
}

test "a circular route calls at its first stop twice" {
  expect calls_of([entry(0, "6.00"), entry(1, "|"), entry(0, "6.30")]) == "0 06:00-06:00, 0 06:30-"
}

test "an arrival below a departure doesn't cancel it" {
  arrival = entry(1, each("6.10", "6.15"), :arrival)
  expect calls_of([entry(0, "6.00"), entry(1, "6.10"), arrival, entry(2, "6.20")])
    == "0 06:00-06:00, 1 06:10-06:10, 2 06:20-"
}

test "a bar above an arrival doesn't join it to the stop's earlier call" {
  expect calls_of([
    entry(0, "6.00"),
    entry(1, "|"),
    entry(0, "|"),
    entry(0, "6.30", :arrival),
    entry(2, "6.40"),
  ]) == "0 06:00-06:00, 0 06:30-, 2 06:40-"
}

test "a column that makes no sense is refused" {
  expect calls_of([entry(0, "8.15"), entry(1, "8.05")]) fails Misprint {
    message: "time runs backward, from 08:15 to 08:05",
    ..,
  }

  expect calls_of([entry(0, "8.15"), entry(1, "|")]) fails Misprint {
    message: "this column has times at fewer than two stops",
    ..,
  }

  expect calls_of([
    entry(0, "8.00"),
    entry(1, "|"),
    entry(1, "8.10"),
    entry(2, "8.20"),
  ]) fails Misprint { message: "this bus both passes the stop and departs from it", .. }
}

test "a journey can begin in the night after its service day" {
  night_bus = follow(fridays(), [entry(0, "0.20"), entry(1, "0.45")], begins_after_midnight: true)
  expect night_bus.calls.map(describe) == ["0 24:20-24:20", "1 24:45-"]
}
