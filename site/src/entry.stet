// A finished test, and the entry that it's saved as.
import fields
import format
import json { Json }
import ./batch { Batch }
import ./challenge { Challenge, Named, the_six }
import ./design { Design }
import ./name { Name }
import ./notation
import ./readable

// `named` has the name that the challenge had then.
pub data Test { number: Int, named: Named, design: Design, on_time: Int, is_passed: Bool }

// The logbook's table sorts by these fields.
pub Test is fields.Fields

// In storage, a Test is an Entry.
pub Test is Json {
  fn put_to(self, edit out: json.Out, depth: format.Levels) { @entry().put_to(edit out, depth) }

  fn get_from<I: format.Reader of json.In>(edit input: I, depth: format.Levels) -> Test? {
    Entry.get_from(edit input, depth)?.test()
  }
}

// The design is in the notation. Tests from before there were own challenges have no name.
pub data Entry {
  number: Int,
  challenge: Challenge,
  name: Name? = none,
  design: Text,
  on_time: Int,
  is_passed: Bool,
} where challenge is not :own(_) or name is not none

pub Entry is Json

pub fn test_for(batch: Batch, number: Int, name: Name) -> Test {
  claim result.named.challenge == batch.challenge and result.design == batch.design
  claim result.on_time == batch.tally.inside(result.named.challenge.terms().target)
  claim result.is_passed == result.named.challenge.accepts(batch.design, batch.tally)

  Test {
    number,
    named: Named { name, challenge: batch.challenge },
    design: batch.design,
    on_time: batch.on_time(),
    is_passed: batch.has_passed(),
  }
}

// This reads a list of Entry, so that a change to that type is checked against what people saved.
pub fn read_tests(text: Str) -> List<Test>? {
  (try readable.list<Entry>(text)).filter_map(entry => entry.test())
}

fn Test.entry(self) -> Entry {
  claim result.challenge == @named.challenge and result.name == @named.name
  claim notation.describes(result.design, @design)
  claim result.on_time == @on_time and result.is_passed == @is_passed

  Entry {
    number: @number,
    challenge: @named.challenge,
    name: @named.name,
    design: notation.write(@design),
    on_time: @on_time,
    is_passed: @is_passed,
  }
}

// Returns none if the design can't be read.
fn Entry.test(self) -> Test? {
  claim every design: Design {
    if notation.describes(@design, design) { result is some(test) and test.design == design }
  }

  claim if result is some(test) {
    test.named == @named() and test.on_time == @on_time and test.is_passed == @is_passed
  }

  Test {
    number: @number,
    named: @named(),
    design: try notation.parse(@design),
    on_time: @on_time,
    is_passed: @is_passed,
  }
}

fn Entry.named(self) -> Named {
  claim result.challenge == @challenge
  claim if @challenge is :own(_) { @name == result.name } else { the_six.has(result) }

  if the_six.first_where(it => it.challenge == @challenge) is some(named) { return named }
  Named { name: @name else panic("an own challenge's test has its name"), challenge: @challenge }
}
