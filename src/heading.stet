// Reads the lines above a table, such as "Linja 12  Turku - Oripää    Lauantaisin    Sivu 3".
import unicode
import ./calendar { Calendar }
import ./days { Days }
import ./legend { Legend }
import ./misprint { Misprint, Place }
import ./period { Periods }
import ./restriction { Restriction }
import ./row
import ./stops { NameKey }
import ./token { Token }

pub data Phrase { text: Text, place: Place }

pub data NamedDays { days: Days, phrase: Phrase }

// `place` is that of the first. "Ympäri vuoden" gives an empty list.
pub data NamedPeriods { periods: Periods, place: Place }

// `routes` has the phrases that were passed over, which `check_routes` has yet to accept.
pub data Heading {
  line: Text? = none,
  page: Int? = none,
  days: NamedDays? = none,
  periods: NamedPeriods? = none,
  routes: List<Phrase> = [],
}

fn names_line(word: Token) -> Bool { row.keyword(word) is "linja" | "line" }

fn names_page(word: Token) -> Bool { row.keyword(word) is "sivu" | "page" }

// Splits a line wherever it has two spaces or more.
fn phrases(tokens: [Token]) -> List<[Token]> {
  var found = List<[Token]>(), first = 0
  for end in 1..=tokens.size {
    if end == tokens.size or tokens[end].is_apart_from(tokens[end - 1]) {
      found.push(tokens[first..end])
      first = end
    }
  }

  found
}

pub fn page_number(word: Token) -> Int {
  if word.text.to_int() is some(number) and number >= 0 { return number }
  fail word.place.misprint("'{word.text}' isn't a page number")
}

fn Phrase.not_understood(self) -> Misprint {
  @place.misprint("'{@text}' isn't a line, a page, a route or days")
}

// A route such as "Turku - Oripää" has a dash, and no days that stand by themselves.
fn could_be_route(phrase: [Token], calendar: Calendar) -> Bool {
  phrase.any(word => word.text.has('-') or word.text.contains("–"))
    and phrase.all(
      word => days.parse_words(word.text) is none and not days.needs_calendar(row.keyword(word))
    )
    and not phrase.any(word => {
      restriction.is_calendar_word(word.text, calendar)
        or restriction.is_calendar_word(row.keyword(word), calendar)
    })
}

fn Heading.restrict(edit self, found: Restriction, printed: Phrase) {
  if found.weekdays is some(named) {
    if @days is not none { fail printed.not_understood() }
    @days = NamedDays { days: named.days, phrase: Phrase { ..printed, text: named.words } }
  }

  if found.extent is :unsaid { return }
  var all = @periods else NamedPeriods { periods: Frozen.of([]), place: printed.place }
  if found.extent is :during(named) { period.add(edit all.periods, named) }
  @periods = all
}

fn Heading.add(edit self, phrase: [Token], calendar: Calendar) {
  if phrase.is_empty() { return }
  if names_line(phrase[0]) and phrase.size >= 2 and @line is none {
    @line = phrase[1].text
    @add(phrase[2..], calendar)
  } else if names_page(phrase[0]) and phrase.size >= 2 and @page is none {
    @page = page_number(phrase[1])
    @add(phrase[2..], calendar)
  } else {
    printed = Phrase { text: token.join(phrase), place: phrase[0].place }
    if restriction.parse(printed.text, calendar) is some(found) {
      @restrict(found, printed)
    } else {
      if not could_be_route(phrase, calendar) { fail printed.not_understood() }
      @routes.push(printed)
    }
  }
}

// Letters such as M-P are a heading only at the margin. Further in, they head a column.
fn is_days_heading(phrase: [Token], calendar: Calendar) -> Bool {
  text = token.join(phrase)
  restriction.parse(text, calendar) is not none
    and (phrase[0].start() == 1 or days.parse_letters(text) is none)
}

// An indented period may be meant for the column below it, unless a line or a page is beside it.
fn may_head_one_column(parts: [[Token]], calendar: Calendar) -> Bool {
  parts[0][0].start() > 1
    and not parts.any(
      phrase => phrase.size >= 2 and (names_line(phrase[0]) or names_page(phrase[0]))
    )
    and parts.any(
      phrase => restriction.parse(token.join(phrase), calendar)?.extent is some(:during(_))
    )
}

// Returns none if the line isn't a heading.
pub fn parse(tokens: [Token], calendar: Calendar) -> Heading? {
  require tokens.size > 0

  // The "1.10." of "1.10. - 30.4." looks like a time.
  if tokens.any(word => word.is_mark() and not period.has_day_and_month(word.text, calendar)) {
    return none
  }

  parts = phrases(tokens)
  if not (names_line(tokens[0]) or names_page(tokens[0]) or is_days_heading(parts[0], calendar)) {
    return none
  }

  // A stop with no times may have the same name as a period, and mustn't begin another table.
  is_name = calendar.names.find(token.join(parts[0])) is not none
  if is_name and parts.size > 1 and tokens[parts[0].size..].all(word => word.kind is :filler) {
    return none
  }

  if may_head_one_column(parts, calendar) {
    fail tokens[0].place.misprint(
      "this period may be meant for one column. Give that column a letter, or begin the heading at "
        + "the margin"
    )
  }

  var heading = Heading {}
  for phrase in parts { heading.add(phrase, calendar) }
  heading
}

// Returns the runs of letters and digits.
fn words_of(text: Str) -> List<Str> {
  unicode
    .split_where(text, c => not (unicode.is_letter(c) or unicode.is_digit(c)))
    .filter(word => not word.is_empty())
}

fn is_spelled_like_place(word: Str) -> Bool {
  chars = word.char_list()
  [first, ..] = chars else return false
  unicode.is_upper(first) and chars[1..].all(c => unicode.is_lower(c)) and not days.is_name(word)
}

// A legend may also define a sign, such as "*", which is a word only if it stands between spaces.
fn words_and_signs(text: Str) -> List<Str> { words_of(text) + text.words().list() }

// A route is ignored, so a restriction such as "Ma-pe, ei aattoina" mustn't pass for one. A route
// may name the stops of any page, so `stop_names` and `legend` have to be the whole file's.
pub fn check_routes(routes: [Phrase], stop_names: [Str], legend: Legend, calendar: Calendar) {
  if routes.is_empty() { return }
  var stop_words = Set<NameKey>()
  for name in Set.of(stop_names) {
    for word in words_and_signs(name) { _ = stop_words.add(stops.key_of(word)) }
  }

  for route in routes {
    for word in words_of(route.text) {
      if not (stop_words.has(stops.key_of(word)) or is_spelled_like_place(word)) {
        fail route.not_understood()
      }
    }

    for word in words_and_signs(route.text) {
      is_about_days = legend.defines(word)
        or days.needs_calendar(unicode.name_key(word))
        or calendar.names.find(word) is not none
      if is_about_days and not stop_words.has(stops.key_of(word)) {
        fail route.place.misprint(
          "{route.not_understood().message}. '{word}' is about days, so take it out, and name the "
            + "weekdays after two spaces"
        )
      }
    }
  }
}

// A heading is read before the legend below it, which may give its letters other days.
pub fn check_letters(phrase: Phrase, page: Int, legend: Legend) {
  if not legend.agrees_with(phrase.text, page) {
    fail phrase.place.misprint(
      "a legend changes what '{phrase.text}' means, so write this heading's days in full, as in "
        + "'Lauantaisin'"
    )
  }
}

// A row of a legend's letters reads as a heading if the calendar has the first of them as a name.
pub fn check_indented_name(word: Token, legend: Legend) {
  if legend.defines(word.text) {
    fail word.place.misprint(
      "'{word.text}' is both a legend's letter and a name in the calendar. Begin a row of letters "
        + "with 'Päivät', or a heading at the margin"
    )
  }
}
