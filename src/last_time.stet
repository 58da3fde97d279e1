// Reads the words that end a repeat panel, such as "klo 9.30 asti".
import unicode
import ./clock
import ./interval
import ./token { Token }

const word_count = 3

fn says(word: Token, expected: Str) -> Bool {
  unicode.lower(word.text.trim_chars(interval.punctuation)) == expected
}

// Reads 9.30, or an hour by itself.
fn time_of(word: Token) -> clock.Printed? {
  match word.kind {
    :time(printed, letters) if letters.is_empty() => printed
    :word => clock.parse("{word.text}.00")
    else => none
  }
}

// Gives a last time as one token, if the tokens begin with one.
fn read(tokens: [Token]) -> Token? {
  [first, time, last, ..] = tokens else return none
  if first.kind is not :word or time.is_apart_from(first) or last.is_apart_from(time) {
    return none
  }

  if not (says(first, "klo") and says(last, "asti")) { return none }
  Token {
    text: token.join(tokens[..word_count]),
    kind: :last_time(try time_of(time)),
    place: first.place,
    end: last.end,
  }
}

// Tells if the token at this position is the time in a last time.
pub fn is_time_at(tokens: [Token], at: Size) -> Bool {
  at > 0 and read(tokens[at - 1..]) is not none
}

// Makes one token of each last time's words, so that its time can't pass for a column's.
pub fn join_words(tokens: [Token]) -> List<Token> {
  var joined = List<Token>(), at = 0
  while at < tokens.size {
    found = read(tokens[at..])
    joined.push(found else tokens[at])
    at += if found is none { 1 } else { word_count }
  }

  joined
}
