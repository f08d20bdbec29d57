import ./samples { egg_timer, named, timer }

test "terms that are listed keep their name, and a name may repeat" {
  var roster = Roster()
  expect roster.add(named(egg_timer)) succeeds
  expect roster.add(Named { ..named(egg_timer), name: "Soft egg" }) fails :already_listed
  expect roster.add(Named { name: "Mine", challenge: :three_trays }) fails :already_listed
  expect roster.add(Named { ..named(timer(5)), name: "Egg timer" }) succeeds
  expect roster.all()[5..].map(it => it.name) == ["The first die", "Egg timer", "Egg timer"]
}

test "a thirteenth has to wait until one is removed, and then goes last" {
  var roster = Roster()
  for shake in 1..=12 { expect roster.add(named(timer(shake))) succeeds }
  expect roster.add(named(timer(13))) fails :full
  expect roster.add(named(timer(3))) fails :already_listed
  roster.remove(:clockwork)
  expect roster.all().size == 18
  roster.remove(named(timer(3)).challenge)
  expect roster.add(named(timer(13))) succeeds
  expect roster.own == [1, 2, 4, 5, 6, 7, 8, 9, 10, 11, 12, 13].map(shake => named(timer(shake)))
}

test "a correction keeps its place in a full list, and frees the terms that it had" {
  var roster = Roster()
  for shake in 1..=12 { roster.add(named(timer(shake))) }
  renamed = Named { ..named(timer(1)), name: "Timer 2" }
  expect roster.correct(renamed.challenge, renamed) succeeds
  expect roster.correct(named(timer(5)).challenge, named(timer(20))) succeeds
  expect roster.correct(named(timer(12)).challenge, named(timer(5))) succeeds
  expect roster.own[0] == renamed
  expect roster.own[1..] == [2, 3, 4, 20, 6, 7, 8, 9, 10, 11, 5].map(shake => named(timer(shake)))
}

test "only a listed own challenge is corrected, and never to another's terms" {
  var roster = Roster()
  (egg, five, six) = (named(egg_timer), named(timer(5)), named(timer(6)))
  for listed in [egg, five] { roster.add(listed) }
  expect roster.correct(egg.challenge, Named { ..five, name: "Mine" }) fails :already_listed
  expect roster.correct(egg.challenge, Named { ..egg, challenge: :clockwork }) fails :already_listed
  expect roster.correct(:clockwork, six) fails :not_listed
  expect roster.correct(six.challenge, six) fails :not_listed
  expect roster.own == [egg, five]
}
