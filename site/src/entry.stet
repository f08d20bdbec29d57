// A finished test, as it's saved.
import json { Json }
import ./batch { Batch }
import ./challenge { Challenge, Name, Named, the_six }
import ./notation
import ./readable

// The design is in the notation. `name` is what the challenge was called then, which tests from
// before there were own challenges don't have.
pub data Entry {
  number: Int,
  challenge: Challenge,
  name: Name? = none,
  design: Text,
  on_time: Int,
  is_passed: Bool,
} where challenge is not :own(_) or name is not none

pub Entry is Json

pub fn entry_for(batch: Batch, number: Int, name: Name) -> Entry {
  claim result.challenge == batch.challenge and notation.describes(result.design, batch.design)
  claim result.on_time == batch.tally.inside(result.challenge.terms().target)
  claim result.is_passed == result.challenge.accepts(batch.design, batch.tally)

  Entry {
    number,
    challenge: batch.challenge,
    name,
    design: notation.write(batch.design),
    on_time: batch.on_time(),
    is_passed: batch.has_passed(),
  }
}

pub fn Entry.named(self) -> Named {
  claim result.challenge == @challenge
  claim if @challenge is :own(_) { @name == result.name } else { the_six.has(result) }

  if the_six.first_where(it => it.challenge == @challenge) is some(named) { return named }
  Named { name: @name else panic("an own challenge's test has its name"), challenge: @challenge }
}

pub fn read_entries(text: Str) -> List<Entry>? {
  (try readable.list<Entry>(text)).filter(entry => notation.parse(entry.design) is not none)
}
