// Damages the example, which has every part of the format, and reads what's left.
import ./misprint { Misprint }
import ./timetable

const example: Str = embed "../examples/linja12.txt"

const stray_text: List<Text> = [
  "",
  " ",
  "\n",
  "\n\n",
  "\u{c}",
  "|",
  "-",
  "..",
  "2",
  "L",
  " = ",
  "\u{308}",
]

// Columns are counted again after a form feed, and an accent takes up none.
fn points_at_text(line: Str, column: Int) -> Bool {
  var at = 1
  for c in line.chars {
    if at == column and not c.is_space() { return true }
    if c == '\u{c}' { at = 1 } else if c != '\u{308}' { at += 1 }
  }

  false
}

test "a damaged page is read or refused, and never crashes" (edits: List<(u16, u8)>) {
  var chars = example.char_list().map(c => "{c}")
  for (position, choice) in edits {
    chars[Int(position) % chars.size] = stray_text[Int(choice) % stray_text.size]
  }

  text = chars.join("")
  found = timetable.read(text) catch Misprint(fault) {
    expect 1 <= fault.place.line <= text.lines().size
    expect points_at_text(text.lines()[fault.place.line - 1], fault.place.column)
    return
  }

  expect found.journeys.size > 0
}
