import ./notation { literal }
import ./odds { Odds }
import ./run { Shakes }

// Each of these does what its challenge's hint says.
table solution(challenge: Challenge) -> Str {
  :about_thirty => "AAAAAB-BBBBBP-97"
  :three_trays  => "AAAAAB-BBBBBC-CCCCCP-89"
  :last_die     => "AABBBB-BBCCCC-CCCDDD-DDDEEE-EEEFFF-FFFGGG-GGGGHH-HHHPPP-100"
  :restless     => "BBBBBB-AAAAAC-DDDDDD-CCCCCP-72"
  :clockwork    => "AAAABB-BBBBCC-CCCCDD-DDDDEE-EEEEFF-FFFFGG-GGGGHH-HHHHHP-69"
  :first_die    => "AAAAAB-BBBBBC-BBBCCD-BBDDDE-EEEEEF-FFFFFG-EFFFFH-HHHHHP-1"
  :own(_)       => panic("only the six have hints")
}

test "every challenge can be passed with room to spare, but not by the classic tray" {
  for challenge in the_six.map(it => it.challenge) {
    needed = F64(challenge.terms().target.percent) / 100.0
    machine = literal(solution(challenge))
    expect challenge.terms().unmet_by(machine).is_empty()
    expect Odds(machine).on_time(challenge.terms().target) > needed + 0.04
    expect Odds(Design()).on_time(challenge.terms().target) < needed - 0.1
      or not challenge.terms().unmet_by(Design()).is_empty()
  }
}

test "perfect timing doesn't excuse a broken condition" {
  perfect = Tally { times: List.filled(500, 30) }
  expect Challenge.about_thirty.is_passed_by(Design(), perfect)
  expect not Challenge.three_trays.is_passed_by(literal(solution(:restless)), perfect)
  expect not Challenge.last_die.is_passed_by(literal("AAAAAP-99"), perfect)
  expect not Challenge.first_die.is_passed_by(literal("AAAAAP-2"), perfect)
  expect not Challenge.restless.is_passed_by(literal("BBBBBB-AAAABP-50"), perfect)
}

test "each challenge passes at its mark on either edge of its window, and not a trial short" {
  (challenge, first, last, needed) = each(
    (Challenge.about_thirty, 25, 35, 400),
    (Challenge.three_trays, 27, 33, 400),
    (Challenge.last_die, 25, 35, 425),
    (Challenge.restless, 26, 34, 450),
    (Challenge.clockwork, 29, 31, 370),
    (Challenge.first_die, 22, 38, 325),
  )
  (edge, beyond) = each((first, first - 1), (last, last + 1))
  on_time = each(needed, needed - 1)
  times = List.filled_by(500, trial => Shakes.of(if trial < on_time { edge } else { beyond }))
  expect challenge.is_passed_by(literal(solution(challenge)), Tally { times })
    == (on_time == needed)
}

test "the terms of one of the six are that challenge, and any difference makes an own one" {
  challenge = the_six[each(0..6)].challenge
  terms = challenge.terms()
  expect Challenge.with_terms(terms) == challenge
  expect Challenge.with_terms(Terms { ..terms, most_trays: 7 }) is :own(_)
}

test "the six are saved as they always were, and a save can't hold a copy of one" {
  expect json.encode(Challenge.three_trays) == `"three_trays"`
  expect json.try_decode<Challenge>(`{"own":{"target":{"first":25,"last":35,"percent":81}}}`)
    is some(:own(_))
  expect json.try_decode<Challenge>(`{"own":{"target":{"first":25,"last":35,"percent":80}}}`)
    is none
  expect json.try_decode<Challenge>(`{"own":{"target":{"first":35,"last":25,"percent":81}}}`)
    is none
}

test "a silent run is late even in a window of all sixty shakes" {
  ever = Challenge.with_terms(Terms { target: Target { first: 1, last: 60, percent: 1 } })
  rung = each(0, 4, 5)
  times = List<Shakes?>.filled(rung, 60) + List<Shakes?>.filled(500 - rung, none)
  expect ever.is_passed_by(Design(), Tally { times }) == (rung == 5)
}
