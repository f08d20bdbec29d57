import ./challenge { Name, the_six }
import ./terms { Terms }

// The six, and six own ones that each differ from one of them by a condition.
const challenges: List<Challenge> = the_six.flat_map(it => [
  it.challenge,
  Challenge.with_terms(Terms { ..it.challenge.terms(), most_trays: 7 }),
])

type Pick = Int where 0 <= it < 12
type Score = Int where 450 <= it <= 452

test "a best is the first of the highest passes, even if the logbook holds only three tests" (
  results: List<(Pick, Score, Bool)>,
) {
  var bests = List<Entry>(), tests = List<Entry>()
  for number, (pick, on_time, is_passed) in results {
    // The name changes from one test to the next, and is shared between challenges.
    (challenge, name) = (challenges[pick], Name.of("Name {number % 2}"))
    tests.insert(0, Entry { number, challenge, name, design: "AAAAAP-5", on_time, is_passed })
    bests = bests_after(bests, tests[..min(3, tests.size)])
  }

  expect bests.size == Set.of(bests.map(best => best.challenge)).size
  expect bests_after(bests, bests.reversed()) == bests
  for challenge in challenges {
    passes = tests.filter(entry => entry.is_passed and entry.challenge == challenge)
    ranked = passes.sorted_by(entry => (-entry.on_time, entry.number))
    expect best_in(bests, challenge) == ranked.first()
  }
}
