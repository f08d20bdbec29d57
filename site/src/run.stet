// One run of a machine, shake by shake. The run on the screen and the quick trials both use this.
import random { Rng }
import ./design { Design, Face, Place, dice_count }

// A run that's still silent after twice the time that was asked for is given up.
pub const max_shakes = 60

pub type Shakes = Int where 0 <= it <= max_shakes

// The face that each die shows.
pub type Roll = List<Face> where it.size == dice_count

// The rolls of one run, from its first shake to its latest. Only proofs keep them.
pub spec data Play { rolls: List<Roll> }

// Where the rules put a die after this many shakes: it starts in tray A, and moves once in each.
spec fn Play.place_of(self, design: Design, die: Int, shakes: Int) -> Place {
  require 0 <= die < 100 and 0 <= shakes <= @rolls.size

  if shakes == 0 { return :tray(0) }
  match @place_of(design, die, shakes - 1) {
    :tray(tray) if tray < design.trays.size => design.trays[tray][@rolls[shakes - 1][die] - 1]
    place => place
  }
}

spec fn Play.fills_pan(self, design: Design, shakes: Int) -> Bool {
  require 0 <= shakes <= @rolls.size

  range_list(0, 100).count(die => @place_of(design, die, shakes) == :pan) >= design.quota
}

// Whether this is a whole trial, and `time` is the first of its shakes that fills the pan. The time
// is none only if the pan still isn't full after shake 60.
pub spec fn Play.rings_at(self, design: Design, time: Shakes?) -> Bool {
  @rolls.size == (time else 60) and every shakes in 0..=@rolls.size {
    @fills_pan(design, shakes) == (time is some(rung) and rung == shakes)
  }
}

pub type Run {
  pub readonly design: Design,
  pub readonly dice: List<Place>,
  pub readonly shakes: Shakes,
  pub readonly play: ProofOnly<Play>,
}
  // There are always exactly one hundred dice, and each is in one of the trays or in the pan.
  claim @dice.size == 100
  claim every place in @dice { @design.has(place) }

  // The dice are where the rolls so far have put them, and no earlier shake filled the pan.
  claim @play.rolls.size == @shakes
  claim every die, place in @dice { place == @play.place_of(@design, die, @shakes) }
  claim every earlier in 0..@shakes { not @play.fills_pan(@design, earlier) }

pub fn Run.new(design: Design) -> Run {
  claim result.shakes == 0 and every place in result.dice { place == :tray(0) }
  claim result.design == design

  Run {
    design,
    dice: List.filled(dice_count, Place.tray(0)),
    shakes: 0,
    play: proof_only(Play { rolls: [] }),
  }
}

pub fn Run.count_in(self, place: Place) -> Int { @dice.count(die => die == place) }

pub fn Run.has_rung(self) -> Bool {
  claim result == @play.fills_pan(@design, @shakes)

  @count_in(:pan) >= @design.quota
}

// A run that's over can't be shaken, so `shakes` is then the first shake that filled the pan.
pub fn Run.is_over(self) -> Bool {
  claim result == (@play.fills_pan(@design, @shakes) or @shakes == 60)

  @has_rung() or @shakes == max_shakes
}

pub fn Run.shake(edit self, roll: Roll) {
  require not @is_over()
  claim @shakes == old @shakes + 1 and @design == old @design
  claim @play.rolls == old @play.rolls + [roll]

  // No die moves twice. Each ends up where its face leads from the tray in which it began.
  claim every die, place in old @dice {
    if place is :tray(tray) { @dice[die] == @design.trays[tray][roll[die] - 1] }
  }

  // The pan never gives a die back.
  claim every die, place in old @dice {
    if place == :pan { @dice[die] == :pan }
  }

  @dice = List.filled_by(dice_count, die => @design.destination(@dice[die], roll[die]))
  @shakes += 1
  spec longer = Play { rolls: @play.rolls + [roll] }
  proof past_stays(@design, @play, longer)
  @play = proof_only(longer)
}

pub fn roll_dice(edit rng: Rng) -> Roll { List.filled_by(dice_count, _ => Face(1 + rng.below(6))) }

// Runs the machine to its end. Returns the shake on which the bell rang, or none if it didn't.
pub fn ringing_time(design: Design, edit rng: Rng) -> Shakes? {
  // The time is the first shake that fills the pan, by the very rolls that this call made.
  claim if succeeds {
    any play: Play { is_rolled(play) and play.rings_at(design, result) }
  }

  var run = Run(design)
  while not run.is_over() {
    invariant run.design == design and is_rolled(run.play)

    run.shake(roll_dice(edit rng))
  }

  if run.has_rung() { run.shakes } else { none }
}

// These are all the rolls that have been made, in their order, so none is skipped or used twice.
spec fn is_rolled(play: Play) -> Bool {
  roll_dice.calls.size == play.rolls.size
    and every shake, roll in play.rolls { roll_dice.calls[shake].result == roll }
}

// Later rolls don't change what the earlier ones did.
proof fn past_stays(design: Design, play: Play, longer: Play) {
  require play.rolls.is_prefix_of(longer.rolls)
  claim every shakes in 0..=play.rolls.size {
    every die in 0..100 {
      longer.place_of(design, die, shakes) == play.place_of(design, die, shakes)
    }
  }

  claim every shakes in 0..=play.rolls.size {
    longer.fills_pan(design, shakes) == play.fills_pan(design, shakes)
  }
}
