// The day letters that the pages define for themselves, in lines such as "A = ma, ke ja pe".
import unicode
import ./calendar { Calendar }
import ./days { Days }
import ./misprint { Place }
import ./token { Token }

// For each letter, what it means on each page that defines it.
pub type Legend { meanings: Map<Text, Map<Int, Days>> }

pub fn Legend.new() -> Legend { Legend { meanings: Map() } }

pub fn is_definition(tokens: [Token]) -> Bool { tokens.size >= 3 and tokens[1].text == "=" }

// Tells "# = sunnuntaisin" from a remark such as "# == 1987 ==". A remark may have anything in it,
// so it can't be split into tokens.
fn defines_hash(line: Str) -> Bool {
  after_hash = unicode.trim(line).strip_prefix("#") else return false
  meaning = unicode.trim(after_hash).strip_prefix("=") else return false
  word = unicode.words(meaning).first() else return false
  not after_hash.starts_with("=")
    and not word.starts_with("=")
    and word.chars.any(c => unicode.is_letter(c) or unicode.is_digit(c))
}

// A row of day letters that begins with # is taken for a remark, so only its legend shows the
// fault.
pub fn check_not_hash(line: Str, line_number: Int) {
  if not defines_hash(line) { return }
  hash = token.split("{line.cut('#').0}#", line_number)[0]
  fail hash.place.misprint(
    "# begins a remark, so it can't be a day letter. Use another, here and over its columns"
  )
}

// "| = ei pysähdy" says what's known already, but another entry or a heading beside it wouldn't.
fn check_sign(meaning: [Token]) {
  for at, word in meaning {
    if word.text.has('=') or (at > 0 and word.is_apart_from(meaning[at - 1])) {
      fail word.place.misprint("a legend has only one entry on a line, and nothing beside it")
    }
  }
}

pub fn Legend.define(edit self, tokens: [Token], page: Int, calendar: Calendar) {
  require is_definition(tokens)

  letter = tokens[0]
  if letter.kind is :bar | :filler { return check_sign(tokens[2..]) }

  words = token.join(tokens[2..])
  meaning = calendar.names.weekdays(words)
    else fail tokens[2].place.misprint("'{words}' isn't a list of weekdays")
  if @meanings.get_or_insert(letter.text, Map()).get_or_insert(page, meaning) != meaning {
    fail letter.place.misprint("'{letter.text}' already means other days on this page")
  }
}

// Tells if any page's legend has these letters.
pub fn Legend.defines(self, letters: Str) -> Bool { @meanings.has(letters) }

// Gives the page's own meaning for the letters, or else those of all the other pages.
fn Legend.meanings_on(self, letters: Str, page: Int) -> List<Days> {
  by_page = @meanings.get(letters) else return []
  if by_page.get(page) is some(own) { [own] } else { by_page.values() }
}

// Finds a letter in a list or a range to which the legend gives other days than the usual one.
fn Legend.changed_letter(self, list: Str, page: Int) -> Text? {
  for part in days.parts_of(list) {
    ends = part.split('-').list()
    for letter in ends {
      usual = days.parse_letters(letter) else continue

      // A letter for several days can't be what ends a range.
      changed = @meanings_on(letter, page).any(meaning => {
        meaning != usual and (ends.size == 1 or meaning.is_one_day())
      })

      if changed { return "{letter}" }
    }
  }

  none
}

// A list or a range is read by the usual letters, so the legend mustn't have changed any of them.
fn Legend.usual_days(self, letters: Str, page: Int, place: Place) -> Days {
  usual =
    days.parse_letters(letters) else fail place.misprint("'{letters}' isn't a time or a day letter")
  if @changed_letter(letters, page) is some(letter) {
    fail place.misprint("'{letter}' has a meaning of its own, so '{letters}' needs one too")
  }

  usual
}

// A page's own legend comes first, then the other pages', and then the usual letters.
pub fn Legend.days_of(self, letters: Str, page: Int, place: Place) -> Days {
  meanings = @meanings_on(letters, page)
  first = meanings.first() else return @usual_days(letters, page, place)
  if meanings.any(other => other != first) {
    fail place.misprint("other pages disagree on what '{letters}' means, so this one has to say")
  }

  first
}

// Tells if the letters in a heading's days, which are read as usual, would mean the same over a
// column. Days that are written in full always do.
pub fn Legend.agrees_with(self, heading_days: Str, page: Int) -> Bool {
  list = days.without_spaces(heading_days)
  meanings = @meanings_on(list, page)
  if days.parse_letters(list) is some(usual) and not meanings.is_empty() {
    return meanings.all(meaning => meaning == usual)
  }

  @changed_letter(list, page) is none
}
