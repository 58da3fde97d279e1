// How a fault in the pages is reported.

// A position in the text. Both numbers count from 1.
pub data Place { line: Int, column: Int }

pub data Misprint { place: Place, message: Text }

pub fn Place.misprint(self, take message: Text) -> Misprint { Misprint { place: self, message } }
