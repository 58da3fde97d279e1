// The names that a calendar defines, such as "arkisin" and "koulupäivinä".
import unicode
import ./dates { Dates }
import ./days { Days }

// A name that lists dates is a period, which has those of them that count as one of `days`.
pub data Name { spelling: Text, days: Days, listed: Dates? }

// `longest` is the most words that a name has.
pub type Names { by_words: Map<List<Text>, Name>, pub readonly longest: Size }

pub fn Names.new() -> Names { Names { by_words: Map(), longest: 0 } }

// What divides a list counts as a word, so that it needn't have spaces around it.
fn words_of(text: Str) -> List<Text> {
  unicode.name_key(text).replace(",", " , ").replace("+", " + ").words().map(word => "{word}")
}

pub fn Names.add(edit self, take name: Name) {
  words = words_of(name.spelling)
  @longest = max(@longest, words.size)
  @by_words[words] = name
}

pub fn Names.find(self, text: Str) -> read Name? {
  if @by_words.is_empty() { none } else { @by_words.get(words_of(text)) }
}

// Gives the longest name that the words begin with, and its size in words.
fn Names.leading(self, words: [Text]) -> (Size, read Name)? {
  for size in reverse 1..=min(@longest, words.size) {
    if @by_words.get(words[..size]) is some(name) { return (size, name) }
  }

  none
}

// Reads weekdays as `days.parse_words` does, but with names among them, as in "arkisin ja su".
pub fn Names.weekdays(self, text: Str) -> Days? {
  usual = days.parse_words(text)
  if usual is not none or @by_words.is_empty() { return usual }
  words = words_of(text)
  var spelled_out = List<Text>(), at = 0
  while at < words.size {
    (size, word) = match @leading(words[at..]) {
      some((_, name)) if name.listed is not none => return none
      some((name_size, name)) => (name_size, name.days.label())
      none => (1, words[at])
    }

    spelled_out.push(word)
    at += size
  }

  days.parse_words(spelled_out.join(" "))
}
