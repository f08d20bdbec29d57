// Reads a saved list an entry at a time, so that an unreadable entry never costs a readable one.
import json { Json, RawJson }

// Returns none if the text isn't a list at all. Trying `decode_saved` first keeps the list a saved
// type, so that a change to T is still checked against what people have saved.
pub fn list<T: Json + Copy + Owned>(text: Str) -> List<T>? {
  json.decode_saved<List<T>>(text) catch _ { entries<T>(try json.try_decode<List<RawJson>>(text)) }
}

pub fn entries<T: Json + Copy + Owned>(saved: [RawJson]) -> List<T> {
  saved.filter_map(entry => json.try_decode<T>(entry.text()))
}
