fn letters(text: Str) -> Text { parse_letters(text).map(days => days.label()) else "refused" }

fn words(text: Str) -> Text { parse_words(text).map(days => days.label()) else "refused" }

test "letters name days, lists and ranges" {
  expect letters("M-P") == "Mon-Fri"
  expect letters("ma–to") == "Mon-Thu"
  expect letters("L+S") == "Sat,Sun"
  expect letters("Ti,To") == "Tue,Thu"
  expect letters("M-K,L") == "Mon-Wed,Sat"
  expect letters("P-M") == "Mon,Fri-Sun"
}

test "anything else over a column is refused" {
  expect letters(each("", "T", "M-", "M,", "M-K-P", "Koulp", "lauantaisin")) == "refused"
}

test "headings spell the days out" {
  expect words("Maanantaista perjantaihin") == "Mon-Fri"
  expect words("keskiviikosta lauantaihin") == "Wed-Sat"
  expect words("Lauantaisin ja sunnuntaisin") == "Sat,Sun"
  expect words("Mondays to Saturdays") == "Mon-Sat"
  expect words("ti, to ja la") == "Tue,Thu,Sat"
  expect words("PÄIVITTÄIN") == "Mon-Sun"
}

test "a day's name is known in each form that a heading has" {
  expect is_name(each("M", "Ti", "SUN", "Lauantaisin", "Tiistaista", "Torstaihin", "Keskiviikkoon"))
  expect not is_name(each("", "T", "Turku", "Sunnuntaipalsta"))
}

expect words("arkisin") == "refused"

test "a label reads back as the same days" (days: Days) {
  if not days.is_empty() { expect parse_letters(days.label()) == days }
}

test "a restriction keeps the days that both have" (a: Days, b: Days, day: Weekday) {
  expect a.restricted_to(b).has(day) == (a.has(day) and b.has(day))
}

test "Thursday between two Finnish days isn't the English \"to\"" {
  expect words(each("ti to la", "ma to pe", "Ti To L", "ma, ke to su")) == "refused"
}

table FinnishDay | letters: Str | short: Str | word: Str {
  monday         | "M"          | "ma"       | "maanantaisin"
  tuesday        | "Ti"         | "ti"       | "tiistaisin"
  wednesday      | "K"          | "ke"       | "keskiviikkoisin"
  thursday       | "To"         | "to"       | "torstaisin"
  friday         | "P"          | "pe"       | "perjantaisin"
  saturday       | "L"          | "la"       | "lauantaisin"
  sunday         | "S"          | "su"       | "sunnuntaisin"
}

table Separator | text: Str {
  space         | " "
  comma         | ", "
  plus          | "+"
  ja            | " ja "
}

type MoreDays = List<(Separator, FinnishDay)> where it.size <= 3

test "a list gives just the days that it names, or is refused for a missing comma" (
  first: FinnishDay,
  more: MoreDays,
) {
  form = each(0..3)
  var text = "{[first.letters, first.short, first.word][form]}", named = no_days
  named.runs[Int(first)] = true
  for (separator, day) in more {
    text += separator.text + [day.letters, day.short, day.word][form]
    named.runs[Int(day)] = true
  }

  has_bare_space = more.any(((separator, _)) => separator is :space)
  expect words(text) == if has_bare_space { "refused" } else { named.label() }
}

test "an English range runs from its first day to its last" {
  (first, last) = (each(Weekday.all), each(Weekday.all))
  range = each(
    "{first.label} to {last.label}",
    "{first.name} to {last.name}",
    "{first.name}s to {last.name}s",
  )

  expect words(range) == letters("{first.label}-{last.label}")
}
