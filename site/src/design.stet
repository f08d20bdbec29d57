// A design is a machine on paper: its trays, where each face goes from each of them, and how many
// dice the bell's pan must collect.
import fields

pub const dice_count = 100
pub const max_trays = 8

pub type Face = Int where 1 <= it <= 6
pub type Quota = Int where 1 <= it <= dice_count

pub const faces: List<Face> = [1, 2, 3, 4, 5, 6]

// Somewhere that a die can be. The trays are numbered from 0 at the top.
pub type Place = tray(Size) | pan

// Where each face goes, from the ones to the sixes. A face that stays leads to the tray itself.
pub type Exits = [Place; 6]

pub type Design { pub readonly trays: List<Exits>, pub readonly quota: Quota }
  claim 1 <= @trays.size <= max_trays
  // No chute ends in thin air.
  claim every exits in @trays {
    every exit in exits { exit.is_within(@trays.size) }
  }

// The logbook's table sorts by the quota.
pub Design is fields.Fields

// Whether a machine with this many trays has the place.
pub fn Place.is_within(self, tray_count: Int) -> Bool {
  claim result == (self == :pan or (self is :tray(tray) and tray < tray_count))

  match self {
    :tray(tray) => tray < tray_count
    :pan => true
  }
}

// The classic experiment: one tray retires its sixes until no die is left.
pub fn Design.new() -> Design {
  Design { trays: [[:tray(0), :tray(0), :tray(0), :tray(0), :tray(0), :pan]], quota: dice_count }
}

// Returns none if there are too few or too many trays, or if a chute leads nowhere.
pub fn Design.of(trays: List<Exits>, quota: Quota) -> Design? {
  spec is_sound = every exits in trays {
    every exit in exits { exit.is_within(trays.size) }
  }

  claim (result is not none) == (1 <= trays.size <= 8 and is_sound)
  claim if result is some(design) { design.trays == trays and design.quota == quota }

  if trays.is_empty() or trays.size > max_trays { return none }
  if not trays.all(exits => exits.all(exit => exit.is_within(trays.size))) { return none }
  Design { trays, quota }
}

pub fn Design.has(self, place: Place) -> Bool { place.is_within(@trays.size) }

// The trays from the top down, and then the pan.
pub fn Design.places(self) -> List<Place> {
  List.filled_by(@trays.size, tray => Place.tray(tray)) + [:pan]
}

// Where a die goes when it rolls this face.
pub fn Design.destination(self, from: Place, face: Face) -> Place {
  require @has(from)
  claim @has(result)
  claim if from is :tray(tray) { result == @trays[tray][face - 1] } else { result == :pan }

  match from {
    :tray(tray) => @trays[tray][face - 1]
    :pan => :pan
  }
}

pub fn Design.faces_between(self, from: Place, to: Place) -> List<Face> {
  faces.filter(face => @destination(from, face) == to)
}

// The other trays that have a chute into this one.
pub fn Design.feeders(self, tray: Size) -> List<Size> {
  var feeders = List<Size>()
  for other, exits in @trays {
    if other != tray and exits.has(:tray(tray)) { feeders.push(other) }
  }

  feeders
}

pub fn Design.set_quota(edit self, quota: Quota) {
  claim @quota == quota and @trays == old @trays

  @quota = quota
}

// Sends one face of a tray to a place. No other face changes its way.
pub fn Design.connect(edit self, tray: Size, face: Face, to: Place) {
  require tray < @trays.size and @has(to)
  claim @trays.size == old @trays.size and @quota == old @quota
  claim every other in 0..@trays.size {
    every side in 0..6 {
      @trays[other][side]
        == if other == tray and side == face - 1 { to } else { (old @trays)[other][side] }
    }
  }

  @trays[tray][face - 1] = to
}

// Adds a tray at the bottom, with no chutes in or out.
pub fn Design.add_tray(edit self) {
  require @trays.size < max_trays
  spec bottom = old @trays.size
  claim @trays.size == bottom + 1 and @quota == old @quota
  claim @trays[..bottom] == old @trays
  claim every exit in @trays[bottom] { exit == :tray(bottom) }

  added = Place.tray(@trays.size)
  @trays.push([added; 6])
}

// The trays below move up, and faces that led to the removed tray now stay where they are.
pub fn Design.remove_tray(edit self, removed: Size) {
  require removed < @trays.size and @trays.size > 1
  claim @trays.size == old @trays.size - 1 and @quota == old @quota

  // Every other face leads to the very place that it did, whatever that's now called.
  claim every tray in 0..@trays.size {
    every side in 0..6 {
      survives((old @trays)[former_number(tray, removed)][side], @trays[tray][side], tray, removed)
    }
  }

  var kept = List<Exits>()
  for tray in 0..@trays.size - 1 {
    var exits = @trays[if tray < removed { tray } else { tray + 1 }]
    for edit exit in exits { exit = after_removal(exit, removed, tray) }
    kept.push(exits)
  }

  @trays = kept
}

// The number that a tray had before another was removed.
spec fn former_number(tray: Int, removed: Int) -> Int {
  if tray < removed { tray } else { tray + 1 }
}

// Whether a face of this tray kept its way through a removal, or stays because its way has gone.
spec fn survives(was: Place, now: Place, tray: Int, removed: Int) -> Bool {
  match (was, now) {
    (:pan, :pan) => true
    (:tray(led_to), :tray(leads_to)) if led_to == removed => leads_to == tray
    (:tray(led_to), :tray(leads_to)) => former_number(leads_to, removed) == led_to
    else => false
  }
}

fn after_removal(exit: Place, removed: Size, own_tray: Size) -> Place {
  match exit {
    :tray(tray) if tray == removed => :tray(own_tray)
    :tray(tray) if tray > removed => :tray(tray - 1)
    else => exit
  }
}
