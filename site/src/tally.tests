const target = Target { first: 25, last: 35, percent: 80 }

fn tally_of(groups: [(Int, Shakes?)]) -> Tally {
  Tally { times: groups.flat_map(((trials, time)) => List.filled(trials, time)) }
}

test "both ends of the window are inside it" {
  tally = tally_of([(1, 24), (2, 25), (4, 35), (8, 36), (16, none)])
  expect Timing.all.map(timing => tally.count(target, timing)) == [1, 6, 24]
  expect tally.histogram()[24..27] == [1, 2, 0] and tally.silent_count() == 16
}

test "a bell on shake 60 has the last bar, and isn't silent" {
  tally = tally_of([(3, 60), (1, none)])
  expect tally.histogram()[60] == 3 and tally.silent_count() == 1 and tally.percentile(75) == 60
}

test "exactly the share that's asked for passes, and one trial less doesn't" {
  expect tally_of([(400, 30), (100, none)]).passes(target)
  expect not tally_of([(399, 30), (101, none)]).passes(target)
}

test "nothing passes until every trial is in" {
  expect not tally_of([]).passes(target)
  expect not tally_of([(499, 30)]).passes(target)
}

test "percentiles count silent trials as the latest" {
  tally = tally_of([(1, 40), (2, none), (5, 10), (2, 20)])
  expect tally.percentile(50) == 10 and tally.percentile(51) == 20 and tally.percentile(80) == 40
  expect tally.percentile(81) is none and tally_of([]).percentile(50) is none
}
