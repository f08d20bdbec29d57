// The six ways in which people are asked to ring the bell after about thirty shakes, and those
// that they set for themselves.
import json { Json }
import ./design { Design }
import ./name { Name }
import ./tally { Tally, Target }
import ./terms { Terms }

// A challenge is its terms. Its name is no part of it, so whatever is kept for a challenge belongs
// to those terms under any name.
pub type Challenge =
  | about_thirty
  | three_trays
  | last_die
  | restless
  | clockwork
  | first_die
  | own(OwnTerms)

pub Challenge is Json

pub type OwnTerms = Terms where not terms_of_six.has(it)

pub data Named { name: Name, challenge: Challenge }
pub Named is Json

pub const the_six: List<Named> = [
  Named { name: "About thirty", challenge: :about_thirty },
  Named { name: "Three trays", challenge: :three_trays },
  Named { name: "The last die", challenge: :last_die },
  Named { name: "Restless", challenge: :restless },
  Named { name: "Clockwork", challenge: :clockwork },
  Named { name: "The first die", challenge: :first_die },
]

const terms_of_six: List<Terms> = the_six.map(it => terms_of(it.challenge))

table terms_of(challenge: Challenge) -> Terms {
  :about_thirty => Terms { target: Target { first: 25, last: 35, percent: 80 } }
  :three_trays  => Terms { target: Target { first: 27, last: 33, percent: 80 }, most_trays: 3 }
  :last_die     => Terms { target: Target { first: 25, last: 35, percent: 85 }, quota: 100 }
  :restless     => Terms { target: Target { first: 26, last: 34, percent: 90 }, no_resting: true }
  :clockwork    => Terms { target: Target { first: 29, last: 31, percent: 74 } }
  :first_die    => Terms { target: Target { first: 22, last: 38, percent: 65 }, quota: 1 }
  :own(terms)   => terms
}

pub table hint(challenge: Challenge) -> Str? {
  :about_thirty => "One tray waits on its unluckiest die. Send the sixes through a second tray, and let the bell ring a few dice short of a hundred."
  :three_trays  => "Make every tray as slow as it can be. Then move the pan's count until the curve crosses it at shake 30."
  :last_die     => "Stragglers come from slow trays. Many quick trays take as long, and leave nobody far behind."
  :restless     => "Two trays that toss their dice back and forth can hold them as well as one that keeps them."
  :clockwork    => "Use all eight trays, and open most of the chutes to more than one face."
  :first_die    => "The luckiest die beats even eight slow trays. Add chutes that send dice back up."
  :own(_)       => none
}

pub fn Challenge.terms(self) -> Terms { terms_of(self) }

pub fn Challenge.with_terms(terms: Terms) -> Challenge {
  claim result.terms() == terms

  for named in the_six {
    if named.challenge.terms() == terms { return named.challenge }
  }

  :own(terms)
}

// So each claim about "that very challenge" is about its exact terms.
pub proof fn is_its_terms(one: Challenge, other: Challenge) {
  claim (one == other) == (one.terms() == other.terms())
}

// A pass takes every condition, all 500 trials, and the challenge's share of them inside its
// window.
pub spec fn Challenge.accepts(self, design: Design, tally: Tally) -> Bool {
  @terms().allows(design)
    and tally.times.size == 500
    and tally.inside(@terms().target) >= 5 * @terms().target.percent
}

pub fn Challenge.is_passed_by(self, design: Design, tally: Tally) -> Bool {
  claim result == @accepts(design, tally)

  // Whatever the table says, none of the six is passed unless most trials rang within ten of
  // thirty.
  claim if result and self is not :own(_) {
    tally.times.count(time => time is some(shake) and 20 <= shake <= 40) > 250
  }

  // No terms are so easy that a bell which never rings can pass.
  claim if result {
    any time in tally.times { time is not none }
  }

  @terms().unmet_by(design).is_empty() and tally.passes(@terms().target)
}

pub fn Challenge.next(self) -> Challenge? {
  place = try the_six.find_where(it => it.challenge == self)
  the_six.get(place + 1)?.challenge
}
