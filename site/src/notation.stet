// A design written as a short text, for links, storage and tests. "AAAAAB-BBBBBP-97" has a tray A
// that passes its sixes to a tray B, which passes its sixes to a pan that must collect 97 dice.
import ./design { Design, Exits, Place, Quota }

const tray_letters = "ABCDEFGH"

// The notation, as the claims of `write` and `parse` both understand it. Together they say that a
// design reads back as it was written.
spec fn code(place: Place) -> Int {
  match place {
    :tray(tray) => Int('A') + tray
    :pan => Int('P')
  }
}

spec fn spells(word: [u8], exits: Exits) -> Bool {
  word.size == 6
    and every side in 0..6 { exits[side].is_within(8) and word[side] == code(exits[side]) }
}

pub spec fn describes(text: [u8], design: Design) -> Bool {
  (words, number) = text.cut_last('-')
  number is some(digits)
    and parsed_int(digits) == design.quota
    and words.parts('-').size == design.trays.size
    and every tray, exits in design.trays { spells(words.parts('-')[tray], exits) }
}

pub fn letter(place: Place) -> Text {
  claim result.size == 1 and result[0] == code(place)

  match place {
    :tray(tray) => tray_letters[tray..tray + 1]
    :pan => "P"
  }
}

pub fn write(design: Design) -> Text {
  claim describes(result, design)

  trays = design.trays.map(write_exits)
  prove every word in trays { not word.has('-') }
  prove trays.join("-").parts('-').size == trays.size
  "{trays.join("-")}-{design.quota}"
}

fn write_exits(exits: Exits) -> Text {
  claim spells(result, exits)

  exits.map(letter).join("")
}

// The text may come from anywhere, so this returns none for anything that isn't a design.
pub fn parse(text: Str) -> Design? {
  claim every design: Design {
    if describes(text, design) { result == design }
  }

  (words, number) = text.cut_last('-')
  quota = try Quota.of(try (try number).to_int())
  var trays = List<Exits>()
  for word in words.split('-') {
    invariant trays.size <= words.parts('-').size
      and _rest.remaining() == words.parts('-')[trays.size..]
    invariant every design: Design {
      if describes(text, design) { trays == design.trays[..trays.size] }
    }

    trays.push(try parse_exits(word))
  }

  Design.of(trays, quota)
}

// For a design that's written in the source, where a mistake is the programmer's.
pub fn literal(text: Str) -> Design { parse(text) else panic("not a design") }

fn parse_exits(word: Str) -> Exits? {
  claim every meant: Exits {
    if spells(word, meant) { result == meant }
  }

  if word.size != 6 { return none }
  var exits = [Place.pan; 6]
  for side in 0..6 {
    if word[side] != 'P' { exits[side] = :tray(try tray_letters.find(word[side])) }
  }

  exits
}
