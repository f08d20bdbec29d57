// One run of a machine, shake by shake. The run on the screen and the quick trials both use this.
import random { Rng }
import ./design { Design, Face, Place, dice_count }

// A run that's still silent after twice the time that was asked for is given up.
pub const max_shakes = 60

pub type Shakes = Int where 0 <= it <= max_shakes

// The face that each die shows.
pub type Roll = List<Face> where it.size == dice_count

pub type Run {
  pub readonly design: Design,
  pub readonly dice: List<Place>,
  pub readonly shakes: Shakes,
}
  // There are always exactly one hundred dice, and each is in one of the trays or in the pan.
  claim @dice.size == 100
  claim every place in @dice { @design.has(place) }

pub fn Run.new(design: Design) -> Run {
  claim result.shakes == 0 and every place in result.dice { place == :tray(0) }

  Run { design, dice: List.filled(dice_count, Place.tray(0)), shakes: 0 }
}

pub fn Run.count_in(self, place: Place) -> Int { @dice.count(die => die == place) }

pub fn Run.has_rung(self) -> Bool { @count_in(:pan) >= @design.quota }

// A run that's over can't be shaken, so `shakes` is then the first shake that filled the pan.
pub fn Run.is_over(self) -> Bool { @has_rung() or @shakes == max_shakes }

pub fn Run.shake(edit self, roll: Roll) {
  require not @is_over()
  claim @shakes == old @shakes + 1 and @design == old @design

  // No die moves twice. Each ends up where its face leads from the tray in which it began.
  claim every die, place in old @dice {
    if place is :tray(tray) { @dice[die] == @design.trays[tray][roll[die] - 1] }
  }

  // The pan never gives a die back.
  claim every die, place in old @dice {
    if place == :pan { @dice[die] == :pan }
  }

  @dice = List.filled_by(dice_count, die => @design.destination(@dice[die], roll[die]))
  @shakes += 1
}

pub fn roll_dice(edit rng: Rng) -> Roll { List.filled_by(dice_count, _ => Face(1 + rng.below(6))) }

// Runs the machine to its end. Returns the shake on which the bell rang, or none if it didn't.
pub fn ringing_time(design: Design, edit rng: Rng) -> Shakes? {
  var run = Run(design)
  while not run.is_over() { run.shake(roll_dice(edit rng)) }
  if run.has_rung() { run.shakes } else { none }
}
