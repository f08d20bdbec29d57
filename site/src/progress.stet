// The challenges that have been passed in this browser.
import storage
import ./challenge { Challenge }

live passed = storage.slot<List<Challenge>>("passed", [])

pub live is_complete = Challenge.all.all(challenge => has_passed(challenge))

pub fn has_passed(challenge: Challenge) -> Bool { @passed.value.has(challenge) }

pub fn mark_passed(challenge: Challenge) {
  @passed.change(it => if not it.has(challenge) { it.push(challenge) })
}
