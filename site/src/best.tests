type Score = Int where 450 <= it <= 452

test "a best is the first of the highest passes, even if the logbook holds only three tests" (
  results: List<(Challenge, Score, Bool)>,
) {
  var bests = List<Entry>(), tests = List<Entry>()
  for number, (challenge, on_time, is_passed) in results {
    tests.insert(0, Entry { number, challenge, design: "AAAAAP-5", on_time, is_passed })
    bests = bests_after(bests, tests[..min(3, tests.size)])
  }

  expect bests.size <= 6
  for challenge in Challenge.all {
    passes = tests.filter(entry => entry.is_passed and entry.challenge == challenge)
    ranked = passes.sorted_by(entry => (-entry.on_time, entry.number))
    expect best_in(bests, challenge) == ranked.first()
  }
}
