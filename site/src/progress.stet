// The challenges that have been passed in this browser, and the best pass of each.
import storage
import ./best { best_in, bests_after }
import ./challenge { Challenge, the_six }
import ./entry { Test, read_tests }
import ./readable

live passed = storage.slot<List<Challenge>>(
  "passed",
  [],
  from_text: readable.list<Challenge>,
  on.outside_change: save_medals(),
)

live bests =
  storage.slot<List<Test>>("bests", [], from_text: read_tests, on.outside_change: save_bests())

// Storage has no lock, so another tab's save can cross with this one's and write over it. These are
// what this tab then puts back.
var tab_medals = List<Challenge>()
var tab_bests = List<Test>()

pub live is_complete = the_six.all(it => has_passed(it.challenge))

pub fn has_passed(challenge: Challenge) -> Bool { @passed.value.has(challenge) }

pub fn mark_passed(challenge: Challenge) {
  add_medal(edit @tab_medals, challenge)
  @passed.read_again()
  save_medals()
}

fn save_medals() {
  for earned in @tab_medals.filter(challenge => not has_passed(challenge)) {
    @passed.change(it => add_medal(edit it, earned))
  }
}

fn add_medal(edit medals: List<Challenge>, earned: Challenge) {
  // No medal is taken away, and no other comes with this one.
  claim every challenge: Challenge {
    medals.has(challenge) == (challenge == earned or (old medals).has(challenge))
  }

  if not medals.has(earned) { medals.push(earned) }
}

pub fn best_of(challenge: Challenge) -> Test? { best_in(@bests.value, challenge) }

pub fn keep_bests(tests: [Test]) {
  @tab_bests = bests_after(@tab_bests, tests)
  @bests.read_again()
  save_bests()
}

fn save_bests() {
  earned = @tab_bests
  if bests_after(@bests.value, earned) != @bests.value {
    @bests.change(it => it = bests_after(it, earned))
  }
}
