// The list of challenges: the six, and then someone's own, in the order that they were added.
import ./challenge { Challenge, Named, the_six }

pub const max_own = 12

pub type Roster { pub readonly own: List<Named> = [] }
  claim @own.size <= 12
  // No two listed challenges have the same terms.
  claim every listed in @own {
    every built_in in the_six { listed.challenge.terms() != built_in.challenge.terms() }
  }
  claim every later, listed in @own {
    every earlier in 0..later { @own[earlier].challenge.terms() != listed.challenge.terms() }
  }

pub type Outcome = added | already_listed | full

pub fn Roster.new() -> Roster { Roster {} }

pub fn Roster.all(self) -> List<Named> { the_six + @own }

spec fn Roster.has_terms_of(self, challenge: Challenge) -> Bool {
  any listed in the_six + @own { listed.challenge.terms() == challenge.terms() }
}

// The challenge under its present name.
pub fn Roster.find(self, challenge: Challenge) -> Named? {
  claim (result is not none) == @has_terms_of(challenge)
  claim if result is some(found) { found.challenge == challenge and (the_six + @own).has(found) }

  @all().first_where(listed => listed.challenge == challenge)
}

// What adding this challenge would come to.
pub fn Roster.outcome_for(self, challenge: Challenge) -> Outcome {
  if @find(challenge) is not none { return :already_listed }
  if @own.size == max_own { :full } else { :added }
}

pub fn Roster.add(edit self, named: Named) -> Outcome {
  spec is_new = not (old self).has_terms_of(named.challenge)
  claim (result == :added) == (is_new and old @own.size < 12)
  claim (result == :full) == (is_new and old @own.size == 12)

  // It goes after the others, and none of them is renamed, moved or dropped.
  claim if result == :added { @own == old @own + [named] } else { identical(self, old self) }

  outcome = @outcome_for(named.challenge)
  if outcome == :added { @own.push(named) }
  outcome
}

pub fn Roster.remove(edit self, challenge: Challenge) {
  claim @own == (old @own).filter(listed => listed.challenge != challenge)

  @own.retain(listed => listed.challenge != challenge)
}
