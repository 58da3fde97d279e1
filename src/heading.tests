import unicode
import ./calendar_file
import ./days { Weekday }
import ./helpers { journeys, two_stops }

fn refusal(line: Int, column: Int, phrase: Str) -> List<Text> {
  ["{line}:{column} '{phrase}' isn't a line, a page, a route or days"]
}

test "a restriction that has a dash in it isn't taken for a route" {
  (before, phrase) = each(
    ("Linja 12  ", "PYHÄ- JA JUHLAPÄIVINÄ"),
    ("Linja 12  ", "Ma-pe, ei aattoina"),
    ("Linja 12  ", "Maanantai-Perjantai:"),
    ("Linja 12  ", "Maanantaista-Perjantaihin"),
    ("Linja 12  ", "Turku - Aura (M-P)"),
    ("Linja 12 ", "Turku - Aura (M-P)"),
    ("Linja 12  ", "Koulupäivinä 15.8.-31.5."),
    ("Sivu 3  ", "Koulupäivinä 15.8.-31.5."),
    ("Linja 12  Turku - Aura  ", "Maanantai-Perjantai:"),
  )
  expect journeys("{before}{phrase}\n{two_stops}") == refusal(1, before.size + 1, phrase)
}

test "a route may name the stops of any page, in any case" {
  expect journeys("""
    Linja 12  TURKU - LIETO AS. - KYRÖ  Lauantaisin  Sivu 1
    Turku, las  6.00
    Lieto as.   6.15
    Jatkuu         2

    Sivu 2
    Aura     6.30
    Kyrö th  6.45
    """)
    == ["Sat: Turku, las 06:00, Lieto as. 06:15, Aura 06:30, Kyrö th 06:45"]
}

test "a route may name places that aren't stops" {
  expect journeys("Linja 12  Keskusta - Ylä-Kauvatsa  Ma - Pe\n{two_stops}")
    == ["Mon-Fri: Turku 06:00, Aura 06:30"]
}

test "a day's letter may be in a route only if it's in a stop's name" {
  heading_line = "Linja 12  Turku - Aura (L)"
  expect journeys("{heading_line}\n{two_stops}") == refusal(1, 11, "Turku - Aura (L)")
  expect journeys("{heading_line}\nTurku     6.00\nAura (L)  6.30")
    == ["Mon-Sun: Turku 06:00, Aura (L) 06:30"]
}

test "stops' names don't make a route of a phrase that has no dash, or has bare days" {
  phrase = each("Turku", "Turku Aura", "Turku - Aura L", "Turku - Arkisin")
  expect journeys("Linja 12  {phrase}\nTurku    6.00\nAura L   6.30\nArkisin  6.40")
    == refusal(1, 11, phrase)
}

test "a heading is checked even if no table follows it" {
  expect journeys("{two_stops}Sivu 2  Ma-pe, ei aattoina") == refusal(3, 9, "Ma-pe, ei aattoina")
}

test "a restriction that isn't understood is reported before the faults that it causes" {
  expect journeys("M-P\nSivu 2  SUNNUNTAI- JA PYHÄPÄIVINÄ\nTurku  6.00S\nAura   6.30")
    == refusal(2, 9, "SUNNUNTAI- JA PYHÄPÄIVINÄ")
}

table Punctuation | before: Str | after: Str {
  bare            | ""          | ""
  brackets        | "("         | ")"
  colon           | ""          | ":"
  comma           | ""          | ","
  dot             | ""          | "."
  hyphen          | ""          | "-"
  quotes          | "”"         | "”"
}

fn Punctuation.around(self, text: Str) -> Text { "{@before}{text}{@after}" }

table Joint | text: Str {
  space     | " "
  hyphen    | "-"
  dash      | " – "
  slash     | "/"
}

type Case = small | capitalized | capitals

fn spell(day: Weekday, choice: u8, case: Case) -> Text {
  names = day.letters.words().list() + day.words.words().list()
  name = names[Int(choice) % names.size]
  match case {
    :small => name
    :capitalized => unicode.upper(name[..1]) + name[1..]
    :capitals => unicode.upper(name)
  }
}

// This is the harm, whatever the rule for routes may be.
test "a bus never runs outside the days that its heading names" (
  first: Weekday,
  last: Weekday,
  choice: u8,
  case: Case,
  punctuation: Punctuation,
) {
  range = punctuation.around("{spell(first, choice, case)}-{spell(last, choice, case)}")
  route = each("", "Turku - Aura ", "Turku-Aura/", "Turku - Aura  ")
  found = journeys("Linja 12  {route}{range}\n{two_stops}")
  expect found == journeys("{first.label}-{last.label}\n{two_stops}")
    or found == refusal(1, 11, "{route}{range}")
    or found == refusal(1, 11 + route.size, range)
}

// Whether a word may be in a route was decided by hand, for the pages that the test below prints.
type Allowed = yes | no | with_other_line

table Word      | text: Str         | allowed: Allowed {
  stop          | "AURA"            | :yes
  part_of_stop  | "as"              | :yes
  place         | "Keskusta"        | :yes
  accented      | "Äetsä"           | :yes
  initial       | "A"               | :yes
  begins_as_day | "Sunnuntaipalsta" | :yes
  like_a_place  | "Koulupäivinä"    | :yes
  far_stop      | "PÖYTYÄ"          | :with_other_line
  far_number    | "7"               | :with_other_line
  unserved_stop | "kyrö"            | :with_other_line
  small         | "aattoina"        | :no
  capitals      | "KESÄLLÄ"         | :no
  two_capitals  | "EiKesällä"       | :no
  with_digit    | "Vko2"            | :no
  number        | "15"              | :no
  part_of_word  | "TUR"             | :no
  role          | "tulo"            | :no
  day_letter    | "P"               | :no
  day_letters   | "Su"              | :no
  day           | "Lauantaisin"     | :no
  english_day   | "Friday"          | :no
  from_day      | "Keskiviikosta"   | :no
  until_day     | "Torstaihin"      | :no
}

type Words = List<(Word, Punctuation, Joint)> where 1 <= it.size <= 3
type OtherLine = absent | earlier | later

test "a phrase is passed over just if each word is a stop's or is spelled like a place" (
  words: Words,
  other_line: OtherLine,
) {
  var phrase = ""
  for (word, punctuation, joint) in words { phrase += punctuation.around(word.text) + joint.text }
  phrase += "Turku - Aura"

  other = "Linja 13\nPöytyä, tie 7  7.00\nKyrö              -\nAura           7.30\n"
  above = if other_line is :earlier { other } else { "" }
  below = if other_line is :later { other } else { "" }
  stops = "Turku      6.00\nLieto as.  6.15\nAura tulo  6.30\n"
  is_route = words.all(((word, _, _)) => match word.allowed {
    :yes => true
    :no => false
    :with_other_line => other_line is not :absent
  })

  start = each("Linja 12  ", "Linja 12 ", "Sivu 3  ", "M-P  ")
  expect journeys("{above}{start}{phrase}\n{stops}{below}")
    == if is_route {
      journeys("{above}{start}\n{stops}{below}")
    } else {
      refusal(above.lines().size + 1, start.size + 1, phrase)
    }
}

test "days that are followed by dots or a rule aren't taken for a stop" {
  leader = each(" ....", " -----", "....")
  expect journeys("""
    M-P
    Turku           6.00
    Aura            6.30

    Sunnuntaisin{leader}
    Turku          10.00
    Aura           10.30
    """)
    == ["5:1 'Sunnuntaisin' names days, so it's no stop. A heading has no dots or dashes after it"]
}

table Leader | text: Str {
  dots       | " ...."
  touching   | "...."
  spaced     | " . . ."
  dash       | " -"
  rule       | " -----"
  double     | "  ====="
  line       | " ─────"
}

// Puts a line between a weekday table and a later one.
fn under(line: Str) -> List<Text> {
  indent = " ".repeat(50)
  journeys(
    "M-P\nTurku{indent}6.00\nAura {indent}6.30\n\n{line}\nTurku{indent}9.00\nAura {indent}9.30"
  )
}

test "buses never keep the earlier days below a line that names others" (
  first: Weekday,
  last: Weekday,
  choice: u8,
  case: Case,
  punctuation: Punctuation,
  leader: Leader,
) {
  (from, to) = (spell(first, choice, case), spell(last, choice, case))
  phrase = each(
    punctuation.around(from),
    punctuation.around("{from}-{to}"),
    punctuation.around("{from} ja {to}"),
    "Turku - Aura {punctuation.around("{from}-{to}")}",
    "{from}-{to}, ei aattoina",
    "{first.words.cut(' ').0}- ja pyhäpäivinä",
    "Vain {punctuation.around(each("arkisin", "päivittäin", "lauantaisin", "Sundays"))}",
  )

  found = under(phrase + leader.text)
  expect found.size == 1 and found[0].starts_with("5:")
}

test "a stop with no times may have a day's letter in its name" {
  name = each("K-Market", "S Market", "Laituri L", "Aura (P)", "Sunnuntaipalsta", "Road to Aura")
  (first, last) = ("Turku            6.00\n", "Aura             6.30\n")
  expect journeys("{first}{name.pad_end(18)}-\n{last}") == ["Mon-Sun: Turku 06:00, Aura 06:30"]
  expect journeys(
    "{first}{name} {each("-", "....")}\n{last}Sivu 2\n{first}{name.pad_end(18)}|\n{last}"
  ) == ["Mon-Sun: Turku 06:00, Aura 06:30", "Mon-Sun: Turku 06:00, Aura 06:30"]
}

fn restriction(line: Int, column: Int, phrase: Str, word: Str) -> List<Text> {
  [
    "{refusal(line, column, phrase)[0]}. '{word}' is about days, so take it out, and name the "
      + "weekdays after two spaces",
  ]
}

test "a route doesn't hide a legend's letter, or \"arkisin\"" {
  expect journeys("Linja 12  Turku - Aura (A)\n{two_stops}\nA = lauantaisin")
    == restriction(1, 11, "Turku - Aura (A)", "A")
  expect journeys("Linja 12  Turku - Aura (Arkisin)\n{two_stops}")
    == restriction(1, 11, "Turku - Aura (Arkisin)", "Arkisin")
}

table Letter | text: Str {
  capital    | "A"
  accented   | "Ä"
  short      | "Kp"
  long       | "Koulupäivinä"
}

test "a word that any legend defines is in a route only if it's in a stop's name" {
  (word, punctuation, joint) = (each(Letter.all).text, each(Punctuation.all), each(Joint.all))
  phrase = "Turku - Aura{joint.text}{punctuation.around(word)}"
  (own_page, other_page) = ("Sivu 1\nLinja 12  {phrase}\n{two_stops}", "Sivu 2\n{two_stops}")
  daily = "Mon-Sun: Turku 06:00, Aura 06:30"
  legend = "{word} = la\n"
  (text, line) = each(
    ("{own_page}{legend}{other_page}", 2),
    ("{own_page}{other_page}{legend}", 2),
    ("{other_page}{legend}{own_page}", 6),
  )

  expect journeys(text) == restriction(line, 11, phrase, word)

  // A legend tells capitals from small letters, and a stop's name doesn't.
  expect journeys(text.replace(legend, unicode.lower(legend))) == [daily, daily]
  stop = "Sivu 3\nAura              7.00\nTie {unicode.lower(word).pad_end(14)}7.30"
  expect journeys(text + stop).first_items(2) == [daily, daily]
}

test "\"arkisin\" is in a route only if it's in a stop's name, and doesn't stand by itself" {
  word = each("arkisin", "Arkisin", "ARKISIN")
  phrase = "Turku - Aura{each(Joint.all).text}{each(Punctuation.all).around(word)}"
  expect journeys("Linja 12  {phrase}\n{two_stops}")[0].starts_with(refusal(1, 11, phrase)[0])

  found = journeys("Linja 12  {phrase}\nTurku           6.00\nAura (arkisin)  6.30")
  if phrase.words().any(part => part == word or part == "{word}:" or part == "{word}.") {
    expect found == refusal(1, 11, phrase)
  } else {
    expect found == ["Mon-Sun: Turku 06:00, Aura (arkisin) 06:30"]
  }
}

test "a legend's sign that stands by itself isn't part of a route" {
  sign = each("*", "†", "A)", "(A)")
  phrase = "Turku - Aura {sign}"
  expect journeys("Linja 12  {phrase}\n{two_stops}{sign} = la") == restriction(1, 11, phrase, sign)
  expect journeys("Linja 12  {phrase}\nTurku     6.00\nAura {sign.pad_end(5)}6.30\n{sign} = la")
    == ["Mon-Sun: Turku 06:00, Aura {sign} 06:30"]
}

fn other_days(line: Int, column: Int, letters: Str) -> List<Text> {
  [
    "{line}:{column} a legend changes what '{letters}' means, so write this heading's days in full, "
      + "as in 'Lauantaisin'",
  ]
}

test "a heading's letter isn't given its usual day against the legend" {
  expect journeys("L\n{two_stops}L = la ja su") == other_days(1, 1, "L")
}

// A heading's days, and the same as they'd be written over a column. No legend defines "lA".
table HeadingDays | text: Str         | letters: Str {
  one             | "L"               | "L"
  small           | "la"              | "la"
  range           | "M-L"             | "M-L"
  spaced_range    | "M – L"           | "M–L"
  list            | "L+S"             | "L+S"
  spaced_list     | "L, S"            | "L,S"
  with_ja         | "L ja S"          | "L,S"
  with_word       | "L ja tiistaisin" | "L,Ti"
  thursday        | "ti, to ja L"     | "ti,to,L"
  english         | "Mon to Sat"      | "Mon-Sat"
  word            | "Lauantaisin"     | "lA"
}

table Entry   | text: Str {
  nothing     | ""
  usual       | "L = la"
  more_days   | "L = la ja su"
  other_day   | "L = su"
  thursday    | "to = ma"
  english     | "Sat = Fri-Sat"
  whole       | "L = su\nL+S = la ja su\nM-L = ma-la"
  other_whole | "M-L = ma-pe"
}

test "a heading's letters mean what they would over a column on that page, or are refused" {
  named = each(HeadingDays.all)
  (earlier, own, later) = (each("", "L = la"), each(Entry.all).text, each("", "L = su"))
  (before, after, column) = each(
    ("Sivu 2\n", "\n", 1),
    ("Sivu 2\nLinja 12 ", "\n", 10),
    ("", "  Sivu 2\n", 1),
    ("", "\nLinja 12\nSivu 2\n", 1),
    ("\u{c}", "\n", 1),
  )

  above = "Sivu 1\n{two_stops}{earlier}\n{before}"
  below = "{own}\nSivu 3\n{later}"
  over_column = journeys(
    "Sivu 1\n{two_stops}{earlier}\nSivu 2\nTurku  6.00{named.letters}\nAura   6.30\n{below}"
  )
  usual = journeys("{two_stops}Sivu 2\n{named.letters}\n{two_stops}")
  expect journeys("{above}{named.text}{after}{two_stops}{below}")
    == if over_column == usual {
      usual
    } else {
      other_days(above.count("\n") + 1, column, named.text)
    }
}

test "a heading's letters are checked on their own page, with or without a table" {
  expect journeys("L\n{two_stops}L = la\nSivu 2\n{two_stops}L = su").size == 2
  expect journeys("{two_stops}L = su\nL\n\u{c}Sivu 2\n{two_stops}L = la") == other_days(4, 1, "L")
  expect journeys("{two_stops}L = su\nSivu 2  L\nSivu 3\nL = la") == other_days(4, 9, "L")
}

const summer = calendar_file.read("""
  voimassa = 1.6.1990-31.5.1991
  kesällä = 1.6.1990-15.8.1990
  pyhinä = su
  koulujen loma = 1.6.1990-15.8.1990
  """)

test "a calendar's one-word name rules out a route just where \"arkisin\" does" {
  (joint, punctuation) = (each(Joint.all).text, each(Punctuation.all))
  (usual, name) = each(("Arkisin", "Kesällä"), ("Arkisin", "Pyhinä"), ("arkisin", "kesällä"))
  stop = each("Aura", "Aura (#)")
  var found = List<List<Text>>()
  for word in [usual, name] {
    last_row = "{stop.replace("#", word)}  6.30"
    first_row = "Turku".pad_end(max(7, last_row.char_count() - 4))
    phrase = "Turku - Aura{joint}{punctuation.around(word)}"
    read = journeys("Linja 12  {phrase}\n{first_row}6.00\n{last_row}", summer)
    found.push(read.map(line => line.replace(word, "#")))
  }

  expect found[1] == found[0]
  if stop == "Aura" { expect found[1][0].starts_with("1:11 ") }
}

test "a word of a longer name may be in a route" {
  expect journeys("Linja 12  Turku - Loma\n{two_stops}", summer) == journeys(two_stops)
}

test "a season isn't part of a route, even if stops have its numbers in their names" {
  phrase = each("Turku - Aura 1.6.-6.6.", "Turku - Aura (1.6. - 6.6.)", "31.6.-1.1.")
  stops = "Tie 1    6.00\nTie 6    6.20\nTie 31   6.30"
  expect journeys("Linja 12  {phrase}\n{stops}", summer) == refusal(1, 11, phrase)
}

test "a row with a name or a season and no times is neither a stop nor a heading" {
  name = each("Kesällä", "Vain (pyhinä)", "Koulujen loma:", "Koulujen loma", "Vain 1.6.-15.8.")
  row_text = each("{name.pad_end(20)}-", "{name} ....")
  expect journeys("Turku            6.00\n{row_text}\nAura             6.30", summer)
    == ["2:1 '{name}' names days, so it's no stop. A heading has no dots or dashes after it"]
}

test "a legend's letter that's also a calendar's name doesn't restrict the whole table" {
  rest = "Turku  6.00     7.00\nAura   6.30     7.30\npyhinä = su"
  expect journeys("              pyhinä\n{rest}", summer)[0].starts_with("1:15 'pyhinä' is both")
  expect journeys("Päivät        pyhinä\n{rest}", summer)
    == ["Mon-Sun: Turku 06:00, Aura 06:30", "Sun: Turku 07:00, Aura 07:30"]
}
