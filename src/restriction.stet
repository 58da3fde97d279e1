// Reads a phrase that says when buses run: weekdays, a period, or weekdays and then a period.
import unicode
import ./calendar { Calendar }
import ./days { Days }
import ./period { Period }

// `words` are those of the phrase that give the weekdays.
pub data Weekdays { days: Days, words: Text }

// "Ympäri vuoden" is no period, but stands where one would.
pub type Extent = unsaid | all_year | during(Period)

pub data Restriction { weekdays: Weekdays?, extent: Extent }

// That of "1.10. - 30.4.".
const most_words_in_season = 3

fn parse_weekdays(text: Str, calendar: Calendar) -> Weekdays? {
  Weekdays { days: try calendar.names.weekdays(text), words: text }
}

fn parse_extent(text: Str, calendar: Calendar) -> Extent? {
  if unicode.name_key(text) == "ympäri vuoden" { return :all_year }
  :during(try period.parse(text, calendar))
}

// `text` has single spaces.
pub fn parse(text: Str, calendar: Calendar) -> Restriction? {
  if parse_weekdays(text, calendar) is some(weekdays) {
    return Restriction { weekdays, extent: :unsaid }
  }

  if not calendar.is_given { return none }

  // The longest period is tried first. It may have "ei" as one more word.
  words = text.words().list()
  longest = max(calendar.names.longest, most_words_in_season) + 1
  for start in max(0, words.size - longest)..words.size {
    extent = parse_extent(words[start..].join(" "), calendar) else continue
    weekdays = parse_weekdays(words[..start].join(" "), calendar)
    if start == 0 or weekdays is not none { return Restriction { weekdays, extent } }
  }

  none
}

// Tells a one-word name of the calendar's, or part of a season.
pub fn is_calendar_word(word: Str, calendar: Calendar) -> Bool {
  calendar.names.find(word) is not none or period.has_day_and_month(word, calendar)
}

// Tells if the text says when buses run, or has a word that does.
pub fn is_named_in(text: Str, calendar: Calendar) -> Bool {
  if days.are_named_in(text) { return true }
  if not calendar.is_given { return false }
  parse(text, calendar) is not none
    or parse(days.without_punctuation(text), calendar) is not none
    or text.words().any(word => {
      is_calendar_word(word, calendar) or is_calendar_word(days.without_punctuation(word), calendar)
    })
}
