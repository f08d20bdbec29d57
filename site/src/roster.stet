// The list of challenges: the six, and then someone's own, in the order that they were added.
import ./challenge { Challenge, Named, the_six }

pub const max_own = 12

pub type Roster { pub readonly own: List<Named> = [] }
  claim @own.size <= 12
  // No two listed challenges have the same terms.
  claim every listed in @own {
    every built_in in the_six { listed.challenge.terms() != built_in.challenge.terms() }
  }
  claim every later, listed in @own {
    every earlier in 0..later { @own[earlier].challenge.terms() != listed.challenge.terms() }
  }

// Why the list can't be changed: another challenge has those terms, there's no room for a new one,
// or the one to correct isn't among someone's own.
pub type Refusal = already_listed | full | not_listed

pub fn Roster.new() -> Roster { Roster {} }

pub fn Roster.all(self) -> List<Named> { the_six + @own }

spec fn Roster.has_terms_of(self, challenge: Challenge) -> Bool {
  any listed in the_six + @own { listed.challenge.terms() == challenge.terms() }
}

// The challenge under its present name.
pub fn Roster.find(self, challenge: Challenge) -> Named? {
  claim (result is not none) == @has_terms_of(challenge)
  claim if result is some(found) { found.challenge == challenge and (the_six + @own).has(found) }

  @all().first_where(listed => listed.challenge == challenge)
}

pub fn Roster.add(edit self, named: Named) {
  spec is_new = not (old self).has_terms_of(named.challenge)
  claim succeeds == (is_new and old @own.size < 12)
  claim (fails :full) == (is_new and old @own.size == 12)
  claim (fails :already_listed) == not is_new

  // It goes after the others, and none of them is renamed, moved or dropped.
  claim if succeeds { @own == old @own + [named] } else { identical(self, old self) }

  if @find(named.challenge) is not none { fail Refusal.already_listed }
  if @own.size == max_own { fail Refusal.full }
  @own.push(named)
}

pub fn Roster.correct(edit self, was: Challenge, now: Named) {
  spec is_own = any listed in old @own { listed.challenge.terms() == was.terms() }
  spec is_taken = now.challenge.terms() != was.terms() and (old self).has_terms_of(now.challenge)
  claim succeeds == (is_own and not is_taken)
  claim (fails :already_listed) == (is_own and is_taken)
  claim (fails :not_listed) == not is_own
  claim if fails { identical(self, old self) }

  // It's corrected where it stands.
  claim @own.size == old @own.size
  claim every place, listed in old @own {
    if succeeds and listed.challenge == was { @own[place] == now }
  }

  // Whatever comes of it, no other challenge is renamed, given new terms, moved or dropped.
  claim every place, listed in old @own {
    if listed.challenge.terms() != was.terms() { @own[place] == listed }
  }

  if not @own.any(listed => listed.challenge == was) { fail Refusal.not_listed }
  if now.challenge != was and @find(now.challenge) is not none { fail Refusal.already_listed }
  @own = @own.map(listed => if listed.challenge == was { now } else { listed })
}

pub fn Roster.remove(edit self, challenge: Challenge) {
  claim @own == (old @own).filter(listed => listed.challenge != challenge)

  @own.retain(listed => listed.challenge != challenge)
}
