// Each challenge's best pass. The lists of tests here have the newest first, as the logbook does.
import ./challenge { Challenge }
import ./entry { Test }

pub fn best_in(tests: [Test], challenge: Challenge) -> Test? {
  // It's a test that passed this very challenge, and there's one whenever any did.
  claim if result is some(best) {
    tests.has(best) and best.is_passed and best.named.challenge == challenge
  }

  claim every other in tests {
    if other.is_passed and other.named.challenge == challenge {
      result is some(best) and best.on_time >= other.on_time
    }
  }

  // On a tie, the earlier stays.
  claim if result is some(best) {
    any place, found in tests {
      found == best and every older in place + 1..tests.size {
        if tests[older].is_passed and tests[older].named.challenge == challenge {
          tests[older].on_time < best.on_time
        }
      }
    }
  }

  var leader: Test? = none
  for test in tests {
    if not test.is_passed or test.named.challenge != challenge { continue }
    if leader is some(newer) and newer.on_time > test.on_time { continue }
    leader = test
  }

  leader
}

// The bests to keep, once these later tests have been counted too.
pub fn bests_after(bests: [Test], tests: [Test]) -> List<Test> {
  claim every challenge: Challenge {
    best_in(result, challenge) == best_in(tests + bests, challenge)
  }

  // No best is lost, except to a higher pass of its own challenge.
  claim every challenge: Challenge {
    if best_in(bests, challenge) is some(was) {
      best_in(result, challenge) is some(now)
        and (now == was or (tests.has(now) and now.on_time > was.on_time))
    }
  }

  all = tests + bests
  challenges_in(bests + tests).filter_map(challenge => best_in(all, challenge))
}

// Each comes once, where it first appears. So bests keep their order, and two tabs that know the
// same ones have nothing to save over each other.
fn challenges_in(tests: [Test]) -> List<Challenge> {
  claim every test in tests { result.has(test.named.challenge) }

  var found = List<Challenge>()
  for test in tests {
    if not found.has(test.named.challenge) { found.push(test.named.challenge) }
  }

  found
}
