// The names of a timetable's stops. Names that differ only in case are one stop.
import unicode
import ./journey { Stop }

pub type Stops { names: List<Text>, by_key: Map<Text, Stop> }

pub fn Stops.new() -> Stops { Stops { names: [], by_key: Map() } }

// A stop keeps the spelling with which it was first printed.
pub fn Stops.add(edit self, name: Str) -> Stop {
  stop = @by_key.get_or_insert(unicode.name_key(name), @names.size)
  if stop == @names.size { @names.push(name) }
  stop
}

pub fn Stops.name(self, stop: Stop) -> Str { @names[stop] }

pub fn Stops.find(self, name: Str) -> Stop? { @by_key.get(unicode.name_key(name)) }

// Lists the names that have the text in them, to help someone who gave only part of one.
pub fn Stops.containing(self, part: Str) -> List<Text> {
  key = unicode.name_key(part)
  @names.filter(name => unicode.name_key(name).contains(key))
}
