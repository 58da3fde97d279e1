// Reads a phrase that says when buses run: weekdays, a period, or weekdays and then a period.
import unicode
import ./calendar { Calendar }
import ./days { Days }
import ./period { Period }

// `words` are those of the phrase that give the weekdays.
pub data Weekdays { days: Days, words: Text }

// "Ympäri vuoden" is no period, but stands where one would.
pub type Extent = unsaid | all_year | during(Period)

pub data Restriction { weekdays: Weekdays?, extent: Extent }

// That of "1.10. - 30.4.".
const most_words_in_season = 3

fn parse_weekdays(text: Str, book: Calendar) -> Weekdays? {
  Weekdays { days: try book.names.weekdays(text), words: text }
}

fn parse_extent(text: Str, book: Calendar) -> Extent? {
  if unicode.name_key(text) == "ympäri vuoden" { return :all_year }
  :during(try period.parse(text, book))
}

// `text` has single spaces.
pub fn parse(text: Str, book: Calendar) -> Restriction? {
  if parse_weekdays(text, book) is some(weekdays) {
    return Restriction { weekdays, extent: :unsaid }
  }

  if not book.is_given { return none }

  // The longest period is tried first. It may have "ei" as one more word.
  words = text.words().list()
  longest = max(book.names.longest, most_words_in_season) + 1
  for start in max(0, words.size - longest)..words.size {
    extent = parse_extent(words[start..].join(" "), book) else continue
    weekdays = parse_weekdays(words[..start].join(" "), book)
    if start == 0 or weekdays is not none { return Restriction { weekdays, extent } }
  }

  none
}

// Tells a one-word name of the calendar's, or part of a season.
pub fn is_calendar_word(word: Str, book: Calendar) -> Bool {
  book.names.find(word) is not none or period.has_day_and_month(word, book)
}

// Tells if the text says when buses run, or has a word that does.
pub fn is_named_in(text: Str, book: Calendar) -> Bool {
  if days.are_named_in(text) { return true }
  if not book.is_given { return false }
  parse(text, book) is not none
    or parse(days.without_punctuation(text), book) is not none
    or text.words().any(word => {
      is_calendar_word(word, book) or is_calendar_word(days.without_punctuation(word), book)
    })
}
