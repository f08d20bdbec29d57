// The challenges that have been passed in this browser.
import storage
import ./challenge { Challenge }
import ./readable

live passed = storage.slot<List<Challenge>>("passed", [], from_text: readable.list<Challenge>)

pub live is_complete = Challenge.all.all(challenge => has_passed(challenge))

pub fn has_passed(challenge: Challenge) -> Bool { @passed.value.has(challenge) }

pub fn mark_passed(challenge: Challenge) { @passed.change(it => add_medal(edit it, challenge)) }

fn add_medal(edit medals: List<Challenge>, earned: Challenge) {
  // No medal is taken away, and no other comes with this one.
  claim every challenge: Challenge {
    medals.has(challenge) == (challenge == earned or (old medals).has(challenge))
  }

  if not medals.has(earned) { medals.push(earned) }
}
