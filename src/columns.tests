import ./calendar_file
import ./helpers { school_calendar }
import ./misprint { Misprint }

// Headings with the same `meaning` have the same days and periods.
table Heading | printed: Str                               | meaning: Int {
  weekdays    | "Ma-pe  Ympäri vuoden"                     | 0
  in_full     | "Maanantaista perjantaihin  Ympäri vuoden" | 0
  daily       | "Päivittäin  Ympäri vuoden"                | 1
  school      | "Ma-pe  koulupäivinä"                      | 2
  holidays    | "Ma-pe  ei koulupäivinä"                   | 3
  two_periods | "Ma-pe  koulupäivinä  1.10.-30.4."         | 4
  other_order | "Ma-pe  01.10.-30.04.  Koulupäivinä"       | 4
}

table Words | printed: Str {
  blank     | ""
  open      | "hourly"
  timed     | "hourly klo 23 asti"
}

// A table of one column takes three lines. Its panels begin at characters 7 and 33.
data Printed { heading: Heading, is_return: Bool, left: Words, right: Words }

type Book = List<Printed> where 1 <= it.size <= 4

fn print_book(book: [Printed]) -> Text {
  book
    .map(each_table => {
      (from, to) = if each_table.is_return { ("Aura", "Tori") } else { ("Tori", "Aura") }
      "{each_table.heading.printed}\n"
        + "{from}  {each_table.left.printed.pad_end(20)}6.00  {each_table.right.printed}\n"
        + "{to}  {" ".repeat(20)}6.20\n"
    })
    .join("")
}

fn is_under(heading: Heading, beside: Printed?) -> Bool {
  beside?.heading.meaning == heading.meaning
}

// The places of the panels that need a column that their own heading doesn't have.
fn misplaced_in(book: [Printed]) -> List<Place> {
  var places = List<Place>()
  for at, own in book {
    before = book[..at].last_where(other => other.is_return == own.is_return)
    after = book[at + 1..].first_where(other => other.is_return == own.is_return)
    if own.left is not :blank and not is_under(own.heading, before) {
      places.push(Place { line: 3 * at + 2, column: 7 })
    }

    if own.right is :open and not is_under(own.heading, after) {
      places.push(Place { line: 3 * at + 2, column: 33 })
    }
  }

  places
}

test "a panel is refused just if a column that it needs isn't under a heading like its own" (
  book: Book,
) {
  misplaced = misplaced_in(book)
  _ = gather(
    pages.read(print_book(book), calendar_file.read(school_calendar))
  ) catch Misprint(fault) {
    expect misplaced.has(fault.place)
    return
  }

  expect misplaced.is_empty()
}
