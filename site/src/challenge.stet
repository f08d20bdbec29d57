// The six ways in which people are asked to ring the bell after about thirty shakes.
import json { Json }
import ./design { Design, Quota }
import ./tally { Tally, Target }

// Something that a design has to do besides keeping time.
pub type Condition = anything | few_trays(Int) | quota(Quota) | no_resting

pub table Challenge | title: Str      | target: Target                              | condition: Condition {
  about_thirty      | "About thirty"  | Target { first: 25, last: 35, percent: 80 } | :anything
  three_trays       | "Three trays"   | Target { first: 27, last: 33, percent: 80 } | :few_trays(3)
  last_die          | "The last die"  | Target { first: 25, last: 35, percent: 85 } | :quota(100)
  restless          | "Restless"      | Target { first: 26, last: 34, percent: 90 } | :no_resting
  clockwork         | "Clockwork"     | Target { first: 29, last: 31, percent: 74 } | :anything
  first_die         | "The first die" | Target { first: 22, last: 38, percent: 65 } | :quota(1)
}

pub Challenge is Json

pub table hint(challenge: Challenge) -> Str {
  :about_thirty => "One tray waits on its unluckiest die. Send the sixes through a second tray, and let the bell ring a few dice short of a hundred."
  :three_trays  => "Make every tray as slow as it can be. Then move the pan's count until the curve crosses it at shake 30."
  :last_die     => "Stragglers come from slow trays. Many quick trays take as long, and leave nobody far behind."
  :restless     => "Two trays that toss their dice back and forth can hold them as well as one that keeps them."
  :clockwork    => "Use all eight trays, and open most of the chutes to more than one face."
  :first_die    => "The luckiest die beats even eight slow trays. Add chutes that send dice back up."
}

// What each condition asks, as the page words it.
spec fn Condition.allows(self, design: Design) -> Bool {
  match self {
    :anything => true
    :few_trays(most) => design.trays.size <= most
    :quota(quota) => design.quota == quota
    :no_resting => every tray, exits in design.trays {
      every exit in exits { exit != :tray(tray) }
    }
  }
}

// A pass takes the condition, all 500 trials, and the challenge's share of them inside its window.
pub spec fn Challenge.accepts(self, design: Design, tally: Tally) -> Bool {
  @condition.allows(design)
    and tally.times.size == 500
    and tally.inside(@target) >= 5 * @target.percent
}

pub fn Condition.is_met_by(self, design: Design) -> Bool {
  claim result == @allows(design)

  match self {
    :anything => true
    :few_trays(most) => design.trays.size <= most
    :quota(quota) => design.quota == quota
    :no_resting => not lets_dice_rest(design)
  }
}

fn lets_dice_rest(design: Design) -> Bool {
  for tray, exits in design.trays {
    if exits.has(:tray(tray)) { return true }
  }

  false
}

pub fn Challenge.is_passed_by(self, design: Design, tally: Tally) -> Bool {
  claim result == @accepts(design, tally)

  // Whatever the table says, nothing passes unless most of its trials rang within ten of thirty.
  claim if result {
    tally.times.count(time => time is some(shake) and 20 <= shake <= 40) > 250
  }

  @condition.is_met_by(design) and tally.passes(@target)
}

pub fn Challenge.next(self) -> Challenge? { Challenge.all.get(Int(self) + 1) }
