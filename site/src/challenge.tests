import ./notation { literal }
import ./odds { Odds }

// Each of these does what its challenge's hint says.
table solution(challenge: Challenge) -> Str {
  :about_thirty => "AAAAAB-BBBBBP-97"
  :three_trays  => "AAAAAB-BBBBBC-CCCCCP-89"
  :last_die     => "AABBBB-BBCCCC-CCCDDD-DDDEEE-EEEFFF-FFFGGG-GGGGHH-HHHPPP-100"
  :restless     => "BBBBBB-AAAAAC-DDDDDD-CCCCCP-72"
  :clockwork    => "AAAABB-BBBBCC-CCCCDD-DDDDEE-EEEEFF-FFFFGG-GGGGHH-HHHHHP-69"
  :first_die    => "AAAAAB-BBBBBC-BBBCCD-BBDDDE-EEEEEF-FFFFFG-EFFFFH-HHHHHP-1"
}

test "every challenge can be passed with room to spare, but not by the classic tray" {
  for challenge in Challenge.all {
    needed = F64(challenge.target.percent) / 100.0
    machine = literal(solution(challenge))
    expect challenge.condition.is_met_by(machine)
    expect Odds(machine).on_time(challenge.target) > needed + 0.04
    expect Odds(Design()).on_time(challenge.target) < needed - 0.1
      or not challenge.condition.is_met_by(Design())
  }
}

test "perfect timing doesn't excuse a broken condition" {
  perfect = Tally { times: List.filled(500, 30) }
  expect Challenge.about_thirty.is_passed_by(Design(), perfect)
  expect not Challenge.three_trays.is_passed_by(literal(solution(:restless)), perfect)
  expect not Challenge.last_die.is_passed_by(literal("AAAAAP-99"), perfect)
  expect not Challenge.first_die.is_passed_by(literal("AAAAAP-2"), perfect)
  expect not Challenge.restless.is_passed_by(literal("BBBBBB-AAAABP-50"), perfect)
}
