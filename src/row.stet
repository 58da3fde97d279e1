// Reads the label at the left of a table's row, which says what the rest of the row holds.
import unicode
import ./calendar { Calendar, one_week }
import ./journey { Role }
import ./last_time
import ./misprint { Place }
import ./restriction
import ./token { Token }

pub const not_understood =
  "this line isn't understood. Begin a remark with #, and give a stop that has no times a dash"

pub type Label =
  | stop(name: Text, role: Role)
  | numbers        // Vuoro: each journey's number
  | days           // Päivät: each journey's day letters
  | continuations  // Jatkuu: the page on which each column goes on
  | unlabeled      // day letters, or the words of a repeat panel

// `label_end` is the column just past the label, or 1 if there's none.
pub data Row {
  label: Label,
  place: Place,
  label_end: Int,
  cells: List<Token>,
  signs: List<Token>,             // single dashes and dots, which aren't cells
  signs_below: List<Token> = [],  // those of the ruled lines between this row and the next
  has_name_above: Bool = false,   // whether it says only "lähtö"
  is_below_break: Bool = false,   // whether a blank or ruled line parts it from the stop above
}

pub fn Row.stop_name(self) -> Str? {
  if @label is :stop(name, _) { name } else { none }
}

// Returns a word in the form in which keywords are compared.
pub fn keyword(word: Token) -> Text { unicode.lower(word.text.trim_suffix(":").trim_suffix(".")) }

fn label_named(word: Token) -> Label? {
  match keyword(word) {
    "vuoro" | "trip" => :numbers
    "päivät" | "ajopäivät" | "days" => :days
    "jatkuu" | "continues" | "continued" => :continuations
    else => none
  }
}

// The rest of a label such as "Vuoro n:o" or "Continued on page".
fn extends_label(word: Token) -> Bool {
  keyword(word) is "nro" | "n:o" | "no" | "sivulla" | "on" | "page"
}

fn role_named(word: Token) -> Role? {
  (bare, leader) = token.split_leader(word.text)

  // A capital letter may be part of a stop's name, or a day letter.
  if bare is "T" | "L" and leader != "." { return none }
  match keyword(Token { ..word, text: bare }) {
    "t" | "tulo" | "saap" | "saapuu" | "arr" => :arrival
    "l" | "lähtö" | "lähtee" | "dep" => :departure
    else => none
  }
}

// Counts the tokens of the line's first phrase, which ends at two spaces, dots, a time or a bar.
pub fn phrase_size(tokens: [Token]) -> Size {
  var size: Size = 0
  for at, next in tokens {
    if at > 0 and next.is_apart_from(tokens[at - 1]) { break }
    if next.kind is :word {
      size = at + 1
    } else if at == 0 or next.text is not "-" | "–" {
      break  // Only a dash can stand inside a name.
    }
  }

  size
}

fn with_label(take label: Label, tokens: [Token], label_size: Size) -> Row {
  var cells = last_time.join_words(tokens[label_size..])
  cells.retain(cell => cell.kind is not :filler)
  Row {
    label,
    place: tokens[0].place,
    label_end: tokens[..label_size].last()?.end else 1,
    cells,
    signs: tokens[label_size..].filter(cell => cell.is_sign()),
  }
}

// A row that says only "lähtö" belongs to the stop above it.
fn parse_stop(tokens: [Token], stop_above: Str?) -> Row {
  var name_size = phrase_size(tokens), label_size = name_size, role: Role = :departure
  next = tokens[name_size..].find_where(cell => cell.kind is not :filler)
  if next is some(offset) and role_named(tokens[name_size + offset]) is some(named) {
    role = named
    label_size += offset + 1
  } else if name_size > 0 and role_named(tokens[name_size - 1]) is some(named) {
    role = named
    name_size -= 1
  }

  if name_size > 0 {
    return with_label(:stop(token.join(tokens[..name_size]), role), tokens, label_size)
  }

  if label_size > 0 and role is :departure and stop_above is some(name) {
    return Row { ..with_label(:stop(name, role), tokens, label_size), has_name_above: true }
  }

  fail tokens[0].place.misprint("this row has no stop name")
}

pub fn parse(tokens: [Token], stop_above: Str?, calendar: Calendar = one_week) -> Row {
  require tokens.size > 0

  has_mark = any at, cell in tokens { cell.is_mark() and not last_time.is_time_at(tokens, at) }
  if has_mark { return parse_stop(tokens, stop_above) }
  if label_named(tokens[0]) is some(label) {
    extra = tokens[1..].find_where(word => not extends_label(word)) else tokens.size - 1
    return with_label(label, tokens, 1 + extra)
  }

  // A stop that no bus on this page serves has dashes or dots. So may a subheading, and only the
  // whole file can tell them apart, in `stop_rows.check`.
  name_size = phrase_size(tokens)
  if name_size > 0 and tokens[name_size..].any(cell => cell.kind is :filler) {
    name = token.join(tokens[..name_size])
    if restriction.is_named_in(name, calendar) {
      fail tokens[0].place.misprint(
        "'{name}' names days, so it's no stop. A heading has no dots or dashes after it"
      )
    }

    return parse_stop(tokens, stop_above)
  }

  with_label(:unlabeled, tokens, 0)
}
