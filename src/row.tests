import ./misprint { Misprint }

fn read_row(line: Str) -> (Label, Text) {
  row = parse(token.split(line, 1), stop_above: "Above")
  (row.label, token.join(row.cells))
}

test "a stop's name ends at two spaces, dots, a time or a bar" {
  expect read_row("Kyrö as.  joka  5.30") == (:stop("Kyrö as.", :departure), "joka 5.30")
  expect read_row("Kyrö . . . joka 5.30") == (:stop("Kyrö", :departure), "joka 5.30")
  expect read_row("Tie 3 5.30") == (:stop("Tie 3", :departure), "5.30")
  expect read_row("Ala - Kyrö - |") == (:stop("Ala - Kyrö", :departure), "|")
  expect read_row("Kyrö    -    -") == (:stop("Kyrö", :departure), "")
}

test "a row may be for arrivals or for departures" {
  line = each("Kyrö t. 5.30", "Kyrö   tulo  5.30", "Kyrö.... arr 5.30", "Kyrö t....5.30")
  expect read_row(line) == (:stop("Kyrö", :arrival), "5.30")
  expect read_row("       lähtö  5.35") == (:stop("Above", :departure), "5.35")
  expect read_row("Laituri T  5.35") == (:stop("Laituri T", :departure), "5.35")
}

test "a leader of any kind may touch the word for a row's role" {
  leader = each("....", "----", "····", "____")
  expect read_row("Kyrö lähtö{leader}  5.35") == (:stop("Kyrö", :departure), "5.35")
  expect read_row("Kyrö   t{leader}  5.35") == (:stop("Kyrö", :arrival), "5.35")
  expect read_row("Laituri T{leader}  5.35").0 is :stop(_, :departure)
}

test "other rows hold numbers, days, continuations or loose words" {
  expect read_row("Vuoro n:o   1   3") == (:numbers, "1 3")
  expect read_row("PÄIVÄT:  M-P   L") == (:days, "M-P L")
  expect read_row("Continued on page   -   2") == (:continuations, "2")
  expect read_row("Days Inn  5.30") == (:stop("Days Inn", :departure), "5.30")
  expect read_row("      joka 20") == (:unlabeled, "joka 20")
}

expect read_row("     5.30") fails Misprint { message: "this row has no stop name", .. }
