// The day letters that the pages define for themselves, in lines such as "A = ma, ke ja pe".
import unicode
import ./calendar { Calendar }
import ./days { Days }
import ./misprint { Place }
import ./period { Period }
import ./ranges
import ./restriction
import ./token { Token }

pub data Meaning { days: Days, period: Frozen<Period>? = none }

// A period may be spelled differently on each page.
fn Meaning.is_same_as(self, other: Meaning) -> Bool {
  @days == other.days and @period?.id == other.period?.id
}

fn Meaning.is_just(self, usual: Days) -> Bool { @days == usual and @period is none }

// For each letter, what it means on each page that defines it.
pub type Legend { meanings: Map<Text, Map<Int, Meaning>> }

pub fn Legend.new() -> Legend { Legend { meanings: Map() } }

pub fn is_definition(tokens: [Token]) -> Bool { tokens.size >= 3 and tokens[1].text == "=" }

// Tells "# = sunnuntaisin" from a remark such as "# == 1987 ==". A remark may have anything in it,
// so it can't be split into tokens.
fn defines_hash(line: Str) -> Bool {
  after_hash = unicode.trim(line).strip_prefix("#") else return false
  meaning = unicode.trim(after_hash).strip_prefix("=") else return false
  word = unicode.words(meaning).first() else return false
  not after_hash.starts_with("=")
    and not word.starts_with("=")
    and word.chars.any(c => unicode.is_letter(c) or unicode.is_digit(c))
}

// A row of day letters that begins with # is taken for a remark, so only its legend shows the
// fault.
pub fn check_not_hash(line: Str, line_number: Int) {
  if not defines_hash(line) { return }
  hash = token.split("{line.cut('#').0}#", line_number)[0]
  fail hash.place.misprint(
    "# begins a remark, so it can't be a day letter. Use another, here and over its columns"
  )
}

// "| = ei pysähdy" says what's known already, but another entry or a heading beside it wouldn't.
fn check_sign(meaning: [Token]) {
  for at, word in meaning {
    if word.text.has('=') or (at > 0 and word.is_apart_from(meaning[at - 1])) {
      fail word.place.misprint("a legend has only one entry on a line, and nothing beside it")
    }
  }
}

// Letters only restrict, so "ympäri vuoden" couldn't end a heading's periods here.
fn parse_meaning(words: Str, calendar: Calendar) -> Meaning? {
  found = try restriction.parse(words, calendar)
  weekdays = found.weekdays?.days else days.daily
  match take found.extent {
    :unsaid => Meaning { days: weekdays }
    :during(named) => Meaning { days: weekdays, period: Frozen.of(named) }
    :all_year => none
  }
}

pub fn Legend.define(edit self, tokens: [Token], page: Int, calendar: Calendar) {
  require is_definition(tokens)

  letter = tokens[0]
  if letter.kind is :bar | :filler { return check_sign(tokens[2..]) }

  words = token.join(tokens[2..])
  meaning = parse_meaning(words, calendar) else {
    or_period = if calendar.is_given { ", a period, or weekdays and then a period" } else { "" }
    fail tokens[2].place.misprint("'{words}' isn't a list of weekdays{or_period}")
  }

  if not @meanings
      .get_or_insert(letter.text, Map())
      .get_or_insert(page, meaning)
      .is_same_as(meaning) {
    fail letter.place.misprint("'{letter.text}' already means other days on this page")
  }
}

// Tells if any page's legend has these letters.
pub fn Legend.defines(self, letters: Str) -> Bool { @meanings.has(letters) }

// Gives the page's own meaning for the letters, or else those of all the other pages.
fn Legend.meanings_on(self, letters: Str, page: Int) -> List<Meaning> {
  by_page = @meanings.get(letters) else return []
  if by_page.get(page) is some(own) { [own] } else { by_page.values() }
}

// Finds a letter in a list or a range to which the legend gives other days than the usual one.
fn Legend.changed_letter(self, list: Str, page: Int) -> Text? {
  for part in ranges.split(list) {
    ends = part.split('-').list()
    for letter in ends {
      usual = days.parse_letters(letter) else continue

      // A letter for several days can't be what ends a range.
      changed = @meanings_on(letter, page).any(meaning => {
        not meaning.is_just(usual) and (ends.size == 1 or meaning.days.is_one_day())
      })

      if changed { return "{letter}" }
    }
  }

  none
}

// A list or a range is read by the usual letters, so the legend mustn't have changed any of them.
fn Legend.usual_days(self, letters: Str, page: Int, place: Place) -> Days {
  usual =
    days.parse_letters(letters) else fail place.misprint("'{letters}' isn't a time or a day letter")
  if @changed_letter(letters, page) is some(letter) {
    fail place.misprint("'{letter}' has a meaning of its own, so '{letters}' needs one too")
  }

  usual
}

// A page's own legend comes first, then the other pages', and then the usual letters.
pub fn Legend.meaning_of(self, letters: Str, page: Int, place: Place) -> Meaning {
  meanings = @meanings_on(letters, page)
  first = meanings.first() else return Meaning { days: @usual_days(letters, page, place) }
  if meanings.any(other => not other.is_same_as(first)) {
    fail place.misprint("other pages disagree on what '{letters}' means, so this one has to say")
  }

  first
}

// Tells if the letters in a heading's days, which are read as usual, would mean the same over a
// column. Days that are written in full always do.
pub fn Legend.agrees_with(self, heading_days: Str, page: Int) -> Bool {
  list = days.without_spaces(heading_days)
  meanings = @meanings_on(list, page)
  if days.parse_letters(list) is some(usual) and not meanings.is_empty() {
    return meanings.all(meaning => meaning.is_just(usual))
  }

  @changed_letter(list, page) is none
}
