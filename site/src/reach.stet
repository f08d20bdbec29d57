// Finds the dead ends: the trays from which no luck at all can take a die to the bell's pan.
import ./design { Design, Face, Place }

// Whether a die that starts at this place and rolls these faces ends up in the pan.
spec fn arrives(design: Design, from: Place, rolls: [Face]) -> Bool {
  if not design.has(from) { return false }
  first = rolls.first() else return from == :pan
  arrives(design, design.destination(from, first), rolls[1..])
}

spec data Luck { rolls: [Face] }

spec fn can_reach_bell(design: Design, from: Place) -> Bool {
  any luck: Luck { arrives(design, from, luck.rolls) }
}

pub fn dead_ends(design: Design) -> List<Size> {
  claim every tray in 0..design.trays.size {
    result.has(tray) == not can_reach_bell(design, :tray(tray))
  }

  // The warning names whatever is listed, so that has to be real trays, each once, from the top.
  claim every tray in result { tray < design.trays.size }
  claim every at in 1..result.size { result[at - 1] < result[at] }

  // This works backward from the pan, adding any tray with a chute to a place that's been found.
  var found: List<Place> = [:pan]
  prove arrives(design, :pan, Luck { rolls: [] }.rolls)
  loop {
    invariant found.has(:pan) and every place in found { can_reach_bell(design, place) }

    (tray, face) = way_into(design, found) else break
    proof one_roll_further(design, tray, face)
    found.push(:tray(tray))
  }

  prove every tray in 0..design.trays.size {
    every luck: Luck {
      found.has(:tray(tray)) or not arrives(design, :tray(tray), luck.rolls)
    }
  } by {
    stays_outside(design, found, :tray(tray), luck.rolls)
  }

  var dead = List<Size>()
  for tray in 0..design.trays.size {
    if not found.has(:tray(tray)) { dead.push(tray) }
  }

  dead
}

// A tray that isn't one of these places, and a face that takes its dice to one of them.
fn way_into(design: Design, places: [Place]) -> (Size, Face)? {
  claim if result is none { is_sealed(design, places) }

  for tray, exits in design.trays {
    if places.has(:tray(tray)) { continue }
    if exits.find_where(exit => places.has(exit)) is some(side) { return (tray, side + 1) }
  }

  none
}

// No chute leads into these places from outside them.
spec fn is_sealed(design: Design, places: [Place]) -> Bool {
  every tray, exits in design.trays {
    places.has(:tray(tray)) or every exit in exits { not places.has(exit) }
  }
}

proof fn one_roll_further(design: Design, tray: Size, face: Face) {
  require tray < design.trays.size
  require can_reach_bell(design, design.destination(:tray(tray), face))
  claim can_reach_bell(design, :tray(tray))

  prove every luck: Luck {
    if arrives(design, design.destination(:tray(tray), face), luck.rolls) {
      can_reach_bell(design, :tray(tray))
    }
  } by {
    prove arrives(design, :tray(tray), Luck { rolls: [face] + luck.rolls }.rolls)
  }
}

proof fn stays_outside(design: Design, places: [Place], from: Place, rolls: [Face]) {
  require places.has(:pan) and is_sealed(design, places)
  claim places.has(from) or not arrives(design, from, rolls)

  if rolls.size > 0 and design.has(from) {
    stays_outside(design, places, design.destination(from, rolls[0]), rolls[1..])
  }
}
