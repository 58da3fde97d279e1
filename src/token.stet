// Splits a line into times, bars and words, and notes where each stands on the page.
import unicode
import ./clock
import ./misprint { Place }

const tab_width = 8

pub type Kind =
  | time(printed: clock.Printed, letters: Text)  // 6.00, or 6.00L with day letters
  | bar                                          // the bus passes without stopping
  | filler                                       // dashes or dots, which mean the same as a blank
  | word
  | last_time(clock.Printed)  // "klo 9.30 asti", once a row has joined its words

// `end` is the column just past the token. Columns are counted as a fixed-width font shows them.
pub data Token { text: Text, kind: Kind, place: Place, end: Int }

pub fn Token.start(self) -> Int { @place.column }

// Two spaces or more divide a line into phrases.
pub fn Token.is_apart_from(self, previous: Token) -> Bool { @start() - previous.end > 1 }

// Times and bars are what make a journey's column.
pub fn Token.is_mark(self) -> Bool { @kind is :time(_, _) | :bar }

pub fn Token.is_last_time(self) -> Bool { @kind is :last_time(_) }

// A dash or a dot by itself. It's a blank like any other filler, unless it's part of a number.
pub fn Token.is_sign(self) -> Bool { @kind is :filler and @end == @start() + 1 }

pub fn Token.is_single_dash(self) -> Bool { @text is "-" | "–" | "—" | "─" }

pub fn join(tokens: [Token]) -> Text { tokens.map(token => token.text).join(" ") }

fn is_filler(c: Char) -> Bool { c is '-' | '–' | '—' | '─' | '=' | '_' | '.' | '…' | '·' }

// Parts a word from the dots or dashes that touch its end.
pub fn split_leader(text: Str) -> (Str, Str) { unicode.split_suffix_where(text, c => is_filler(c)) }

fn classify(text: Str, place: Place) -> Kind {
  if text is "|" | "│" | "¦" | "‖" { return :bar }
  if text.chars.all(c => is_filler(c)) { return :filler }

  first = text.bytes.find_where(byte => byte.is_digit()) else return :word
  last = text.bytes.find_last_where(byte => byte.is_digit()) else panic("it has a digit")
  digits = text[first..last + 1]
  if not clock.looks_like_time(digits) { return :word }
  printed = clock.parse(digits) else fail place.misprint("{digits} isn't a time")
  if text[..first].strip_suffix("l") is some(before) {
    column = place.column + before.char_list().sum(c => unicode.char_width(c))
    fail Place { ..place, column }.misprint("'l' could be the digit 1 or Saturday: write 1 or L")
  }

  :time(printed, "{text[..first]}{text[last + 1..]}")
}

// The dots that lead from a stop's name to its times may touch either.
fn is_leader(chars: [Char], at: Int) -> Bool {
  chars[at] == '…' or (chars[at] == '.' and (chars.get(at - 1) == '.' or chars.get(at + 1) == '.'))
}

pub fn split(line: Str, line_number: Int) -> List<Token> {
  chars = unicode.nfc(line).char_list()
  var tokens = List<Token>(), column = 1, at = 0
  while at < chars.size {
    if chars[at].is_space() {
      column += if chars[at] == '\t' { tab_width - (column - 1) % tab_width } else { 1 }
      at += 1
      continue
    }

    place = Place { line: line_number, column }
    is_dots = is_leader(chars, at)
    var text = ""
    while at < chars.size and not chars[at].is_space() and is_leader(chars, at) == is_dots {
      if chars[at].is_unsafe_to_print() {
        fail Place { line: line_number, column }.misprint("there's a control character here")
      }

      text.push_char(chars[at])
      column += unicode.char_width(chars[at])
      at += 1
    }

    tokens.push(Token { kind: classify(text, place), text, place, end: column })
  }

  tokens
}
