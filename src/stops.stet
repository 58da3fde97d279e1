// The names of a timetable's stops. Names that differ only in case or a final dot are one stop.
import unicode
import ./journey { Stop }
import ./token

// The form in which stops' names are compared.
pub type NameKey { text: Text }

// A leader that touches a name may take its final dot, or leave some of its own signs on it.
pub fn key_of(name: Str) -> NameKey {
  (bare, _) = token.split_leader(unicode.trim(name))
  NameKey { text: unicode.name_key(bare) }
}

pub type Stops { names: List<Text>, by_key: Map<NameKey, Stop> }

pub fn Stops.new() -> Stops { Stops { names: [], by_key: Map() } }

// A stop keeps the spelling with which it was first printed.
pub fn Stops.add(edit self, name: Str) -> Stop {
  stop = @by_key.get_or_insert(key_of(name), @names.size)
  if stop == @names.size { @names.push(name) }
  stop
}

pub fn Stops.name(self, stop: Stop) -> Str { @names[stop] }

pub fn Stops.find(self, name: Str) -> Stop? { @by_key.get(key_of(name)) }

// Lists the names that have the text in them, to help someone who gave only part of one. A key has
// lost any final dot, so one is put back for "as." to find "Lieto as".
pub fn Stops.containing(self, part: Str) -> List<Text> {
  key = unicode.name_key(part)
  @names.filter(name => "{key_of(name).text}.".contains(key))
}
