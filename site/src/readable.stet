// Reads a saved list an entry at a time, so that an unreadable entry never costs a readable one.
import json { Json, RawJson }

// Reads a T whole if it can. Otherwise it reads a Raw, which is a T whose lists' entries are still
// unread, and `salvage` keeps what it can. Returns none if the text isn't even a Raw.
//
// Trying `decode_saved` first keeps T a saved type, so that a change to it is still checked against
// what people have saved.
pub fn value<T: Json + Owned, Raw: Json + Owned>(text: Str, salvage: fn(Raw) -> T) -> T? {
  json.decode_saved<T>(text) catch _ { salvage(try json.try_decode<Raw>(text)) }
}

pub fn list<T: Json + Copy + Owned>(text: Str) -> List<T>? {
  value<List<T>, List<RawJson>>(text, raw => entries<T>(raw))
}

pub fn entries<T: Json + Copy + Owned>(saved: [RawJson]) -> List<T> {
  saved.filter_map(entry => json.try_decode<T>(entry.text()))
}
