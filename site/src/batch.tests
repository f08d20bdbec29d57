import ./notation { literal }

test "a batch passes only once its last trial is in" {
  var batch = Batch(:about_thirty, literal("AAAAAB-BBBBBP-97")), rng = random.new(1)
  for _ in 0..499 { batch.run_trial(edit rng) }
  expect batch.on_time() >= 400 and not batch.has_passed()
  batch.run_trial(edit rng)
  expect batch.has_passed()
}

test "trials carry over only to the same design and challenge" {
  var begun = Batch(:clockwork, literal("BBBBBB-PPPPPP-9")), rng = random.new(1)
  begun.run_trial(edit rng)
  expect Batch(:clockwork, literal("BBBBBB-PPPPPP-9"), begun: begun).tally.times == [2]
  expect Batch(:restless, literal("BBBBBB-PPPPPP-9"), begun: begun).tally.times == []
  expect Batch(:clockwork, literal("BBBBBB-PPPPPP-8"), begun: begun).tally.times == []
}
