// A finished test, as it's saved.
import json { Json }
import ./batch { Batch }
import ./challenge { Challenge }
import ./notation
import ./readable

// The design is in the notation.
pub data Entry { number: Int, challenge: Challenge, design: Text, on_time: Int, is_passed: Bool }
pub Entry is Json

pub fn entry_for(batch: Batch, number: Int) -> Entry {
  claim result.challenge == batch.challenge and notation.describes(result.design, batch.design)
  claim result.on_time == batch.tally.inside(result.challenge.terms.target)
  claim result.is_passed == result.challenge.accepts(batch.design, batch.tally)

  Entry {
    number,
    challenge: batch.challenge,
    design: notation.write(batch.design),
    on_time: batch.on_time(),
    is_passed: batch.has_passed(),
  }
}

pub fn read_entries(text: Str) -> List<Entry>? {
  (try readable.list<Entry>(text)).filter(entry => notation.parse(entry.design) is not none)
}
