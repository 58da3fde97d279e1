import ./misprint { Misprint }

fn kinds(line: Str) -> List<Kind> { split(line, 1).map(token => token.kind) }

fn spans(line: Str) -> List<(Int, Int)> { split(line, 1).map(token => (token.start(), token.end)) }

test "a row has times, bars, fillers and words" {
  expect kinds("Kyrö 5.30 | – 20. 6:00L M-P7.00")
    == [:word, :time(330, ""), :bar, :filler, :word, :time(360, "L"), :time(420, "M-P")]
}

test "columns count what's seen, however the letters and spaces are encoded" {
  line = each("Pyhä    5.30", "Pyha\u{308}    5.30", "Pyhä\t5.30", "Pyhä \u{a0}  5.30")
  expect spans(line) == [(1, 5), (9, 13)]
}

test "leading dots are set apart from the name and the time" {
  expect split("Kyrö as. ....5.30", 1).map(token => token.text) == ["Kyrö", "as.", "....", "5.30"]
  expect kinds("Kyrö…5.30") == [:word, :filler, :time(330, "")]
}

test "an impossible time and a control character are refused" {
  expect split("Kyrö  7.75", 4) fails Misprint {
    place: Place { line: 4, column: 7 },
    message: "7.75 isn't a time",
  }

  expect split("Ky\u{1b}rö", 4) fails Misprint { place: Place { line: 4, column: 3 }, .. }
}
