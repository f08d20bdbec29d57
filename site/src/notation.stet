// A design written as a short text, for links, storage and tests. "AAAAAB-BBBBBP-97" has a tray A
// that passes its sixes to a tray B, which passes its sixes to a pan that must collect 97 dice.
import ./design { Design, Exits, Place, Quota }

const tray_letters = "ABCDEFGH"

pub fn letter(place: Place) -> Text {
  match place {
    :tray(tray) => tray_letters[tray..tray + 1]
    :pan => "P"
  }
}

pub fn write(design: Design) -> Text {
  trays = design.trays.map(exits => exits.map(letter).join(""))
  "{trays.join("-")}-{design.quota}"
}

// The text may come from anywhere, so this returns none for anything that isn't a design.
pub fn parse(text: Str) -> Design? {
  (words, number) = text.cut_last('-')
  quota = try Quota.of(try (try number).to_int())
  var trays = List<Exits>()
  for word in words.split('-') { trays.push(try parse_exits(word)) }
  Design.of(trays, quota)
}

// For a design that's written in the source, where a mistake is the programmer's.
pub fn literal(text: Str) -> Design { parse(text) else panic("not a design") }

fn parse_exits(word: Str) -> Exits? {
  if word.size != 6 { return none }
  var exits = [Place.pan; 6]
  for side in 0..6 {
    if word[side] != 'P' { exits[side] = :tray(try tray_letters.find(word[side])) }
  }

  exits
}
