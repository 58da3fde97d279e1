// The day letters that the pages define for themselves, in lines such as "A = ma, ke ja pe".
import ./days { Days }
import ./misprint { Place }
import ./token { Token }

// For each letter, what it means on each page that defines it.
pub type Legend { meanings: Map<Text, Map<Int, Days>> }

pub fn Legend.new() -> Legend { Legend { meanings: Map() } }

pub fn is_definition(tokens: [Token]) -> Bool { tokens.size >= 3 and tokens[1].text == "=" }

// "| = ei pysähdy" says what's known already, but another entry or a heading beside it wouldn't.
fn check_sign(meaning: [Token]) {
  for at, word in meaning {
    if word.text.has('=') or (at > 0 and word.is_apart_from(meaning[at - 1])) {
      fail word.place.misprint("a legend has only one entry on a line, and nothing beside it")
    }
  }
}

pub fn Legend.define(edit self, tokens: [Token], page: Int) {
  require is_definition(tokens)

  letter = tokens[0]
  if letter.kind is :bar | :filler { return check_sign(tokens[2..]) }

  words = token.join(tokens[2..])
  meaning =
    days.parse_words(words) else fail tokens[2].place.misprint("'{words}' isn't a list of weekdays")
  if @meanings.get_or_insert(letter.text, Map()).get_or_insert(page, meaning) != meaning {
    fail letter.place.misprint("'{letter.text}' already means other days on this page")
  }
}

// A page's own legend comes first, then the other pages', and then the usual letters.
pub fn Legend.days_of(self, letters: Str, page: Int, place: Place) -> Days {
  by_page = @meanings.get(letters) else {
    return days.parse_letters(letters)
      else fail place.misprint("'{letters}' isn't a time or a day letter")
  }

  if by_page.get(page) is some(own) { return own }
  others = by_page.values()
  if others.any(other => other != others[0]) {
    fail place.misprint("other pages disagree on what '{letters}' means, so this one has to say")
  }

  others[0]
}
