// The six ways in which people are asked to ring the bell after about thirty shakes.
import json { Json }
import ./design { Design }
import ./tally { Tally, Target }
import ./terms { Terms }

pub table Challenge | title: Str      | terms: Terms {
  about_thirty      | "About thirty"  | Terms { target: Target { first: 25, last: 35, percent: 80 } }
  three_trays       | "Three trays"   | Terms { target: Target { first: 27, last: 33, percent: 80 }, most_trays: 3 }
  last_die          | "The last die"  | Terms { target: Target { first: 25, last: 35, percent: 85 }, quota: 100 }
  restless          | "Restless"      | Terms { target: Target { first: 26, last: 34, percent: 90 }, no_resting: true }
  clockwork         | "Clockwork"     | Terms { target: Target { first: 29, last: 31, percent: 74 } }
  first_die         | "The first die" | Terms { target: Target { first: 22, last: 38, percent: 65 }, quota: 1 }
}

pub Challenge is Json

pub table hint(challenge: Challenge) -> Str {
  :about_thirty => "One tray waits on its unluckiest die. Send the sixes through a second tray, and let the bell ring a few dice short of a hundred."
  :three_trays  => "Make every tray as slow as it can be. Then move the pan's count until the curve crosses it at shake 30."
  :last_die     => "Stragglers come from slow trays. Many quick trays take as long, and leave nobody far behind."
  :restless     => "Two trays that toss their dice back and forth can hold them as well as one that keeps them."
  :clockwork    => "Use all eight trays, and open most of the chutes to more than one face."
  :first_die    => "The luckiest die beats even eight slow trays. Add chutes that send dice back up."
}

// A pass takes every condition, all 500 trials, and the challenge's share of them inside its
// window.
pub spec fn Challenge.accepts(self, design: Design, tally: Tally) -> Bool {
  @terms.allows(design)
    and tally.times.size == 500
    and tally.inside(@terms.target) >= 5 * @terms.target.percent
}

pub fn Challenge.is_passed_by(self, design: Design, tally: Tally) -> Bool {
  claim result == @accepts(design, tally)

  // Whatever the table says, nothing passes unless most of its trials rang within ten of thirty.
  claim if result {
    tally.times.count(time => time is some(shake) and 20 <= shake <= 40) > 250
  }

  @terms.unmet_by(design).is_empty() and tally.passes(@terms.target)
}

pub fn Challenge.next(self) -> Challenge? { Challenge.all.get(Int(self) + 1) }
