// Reads the words of a repeat panel, such as "ja sitten 20 minuutin välein".
import unicode

pub type Minutes = Int where it >= 1

type Term =
  | number(Int)
  | half
  | minute
  | hour
  | repeats
  | clock  // a number after this is a time of day
  | at     // the same, except in "at 20-minute intervals"
  | intervals
  | padding

// Any other word might limit the service, as "paitsi" or "noin" would, so it's refused.
const vocabulary: List<(Text, List<Term>)> = [
  ("joka välein väliajoin every", [:repeats]),
  ("intervals", [:repeats, :intervals]),
  ("min minuutti minuutin mins minute minutes", [:minute]),
  ("t h tunti tunnin hour hours", [:hour]),
  ("tunneittain hourly", [:hour, :repeats]),
  ("puoli puolen half", [:half]),
  ("toinen kahden two", [:number(2)]),
  ("klo kello until till", [:clock]),
  ("at", [:at]),
  ("an", []),
  ("ja sitten sen tämän jälkeen edelleen asti saakka vuoroja vuorot", [:padding]),
  ("and then thereafter buses", [:padding]),
]

// A narrow gap has its words hyphenated, or even spelled downward a letter to a row.
fn rejoin(words: [Text]) -> Text {
  if words.all(word => word.char_count() == 1) { return words.join("") }
  var text = ""
  for word in words {
    if word.strip_suffix("-") is some(head) and not head.bytes.any(byte => byte.is_digit()) {
      text.add(head)
    } else {
      text.add("{word} ")
    }
  }

  text
}

// Returns the size and the meaning of the longest known word at the start of the text.
fn leading_word(text: Str) -> (Size, List<Term>)? {
  var best: (Size, List<Term>)? = none
  for (spellings, meaning) in vocabulary {
    for word in spellings.words() {
      if text.starts_with(word) and word.size > (best?.0 else 0) { best = (word.size, meaning) }
    }
  }

  best
}

const digits = ascii_set("0123456789")
pub const punctuation = ascii_set(" .,-()")

fn scan(text: Str) -> List<Term>? {
  var terms = List<Term>(), rest = text.trim_start_chars(punctuation)
  while not rest.is_empty() {
    var size = rest.bytes.skip(0, digits)
    if size > 0 {
      terms.push(:number(try rest[..size].to_int()))
    } else {
      (word_size, meaning) = try leading_word(rest)
      terms.extend(meaning)
      size = word_size
    }

    rest = rest[size..].trim_start_chars(punctuation)
  }

  terms
}

// Tells the 2 of "every 2 hours" from those of "2 buses every hour" and "until 2 hourly".
fn measures_time(terms: [Term], at: Size) -> Bool {
  is_time_of_day = match terms[..at].last() {
    some(:clock) => true
    some(:at) => not terms.has(:intervals)
    else => false
  }

  not is_time_of_day and terms.get(at + 1) is some(:minute | :hour)
}

// Returns none unless the words say that service repeats, and give exactly one interval.
pub fn parse(words: [Text]) -> Minutes? {
  terms = try scan(unicode.lower(rejoin(words)))
  if not terms.has(:repeats) { return none }
  for at, term in terms {
    if term is :number(_) | :half and not measures_time(terms, at) { return none }
  }

  match terms.filter(term => term is :number(_) | :half | :minute | :hour) {
    [:minute] => 1
    [:half, :hour] => 30
    [:hour] => 60
    [:number(minutes), :minute] => Minutes.of(minutes)
    [:number(hours), :hour] => Minutes.of(try hours.checked_mul(60))
    else => none
  }
}
