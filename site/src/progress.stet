// The challenges that have been passed in this browser, and the best pass of each.
import storage
import ./best { best_in, bests_after }
import ./challenge { Challenge }
import ./entry { Entry, read_entries }
import ./readable

live passed = storage.slot<List<Challenge>>("passed", [], from_text: readable.list<Challenge>)
live bests = storage.slot<List<Entry>>("bests", [], from_text: read_entries)

pub live is_complete = Challenge.all.all(challenge => has_passed(challenge))

pub fn has_passed(challenge: Challenge) -> Bool { @passed.value.has(challenge) }

pub fn mark_passed(challenge: Challenge) { @passed.change(it => add_medal(edit it, challenge)) }

fn add_medal(edit medals: List<Challenge>, earned: Challenge) {
  // No medal is taken away, and no other comes with this one.
  claim every challenge: Challenge {
    medals.has(challenge) == (challenge == earned or (old medals).has(challenge))
  }

  if not medals.has(earned) { medals.push(earned) }
}

pub fn best_of(challenge: Challenge) -> Entry? { best_in(@bests.value, challenge) }

// It saves nothing unless one of these tests is a new best.
pub fn keep_bests(tests: [Entry]) {
  @bests.read_again()
  if bests_after(@bests.value, tests) == @bests.value { return }
  @bests.change(it => it = bests_after(it, tests))
}
