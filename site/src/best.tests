import ./challenge { Named, the_six }
import ./design { Design }
import ./name { Name }
import ./terms { Terms }

// The six, and six own ones that each differ from one of them by a condition.
const challenges: List<Challenge> = the_six.flat_map(it => [
  it.challenge,
  Challenge.with_terms(Terms { ..it.challenge.terms(), most_trays: 7 }),
])

type Pick = Int where 0 <= it < 12
type Score = Int where 450 <= it <= 452

test "a best is the first of the highest passes, even if the logbook holds only three tests" (
  results: List<(Pick, Score, Bool)>,
) {
  var bests = List<Test>(), tests = List<Test>()
  for number, (pick, on_time, is_passed) in results {
    // The name changes from one test to the next, and is shared between challenges.
    named = Named { name: Name("Name {number % 2}"), challenge: challenges[pick] }
    tests.insert(0, Test { number, named, design: Design(), on_time, is_passed })
    bests = bests_after(bests, tests[..min(3, tests.size)])
  }

  expect bests.size == Set.of(bests.map(best => best.named.challenge)).size
  expect bests_after(bests, bests.reversed()) == bests
  for challenge in challenges {
    passes = tests.filter(test => test.is_passed and test.named.challenge == challenge)
    ranked = passes.sorted_by(test => (-test.on_time, test.number))
    expect best_in(bests, challenge) == ranked.first()
  }
}
