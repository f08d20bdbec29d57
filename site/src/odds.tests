import random
import ./notation { literal }
import ./run { ringing_time }

test "one tray of sixes follows the textbook formula" {
  odds = Odds(Design())
  shake = each(1, 15, 30, 60)
  (before, after) = (1.0 - (5.0 / 6.0).powi(shake - 1), 1.0 - (5.0 / 6.0).powi(shake))
  expect odds.average_in_pan(shake).is_near(100.0 * after, 1e-9)
  expect odds.ringing_on(shake).is_near(after.powi(100) - before.powi(100), 1e-9)
  expect odds.typical_time() == 28
}

test "a machine with no luck in it has certain odds" {
  odds = Odds(literal("BBBBBB-PPPPPP-100"))
  expect odds.ringing_on(2).is_near(1.0, 1e-9) and odds.typical_time() == 2
  expect Odds(literal("AAAAAA-1")).typical_time() is none
}

test "a hundred coin tosses give 42 to 58 heads, nine times in ten" {
  odds = Odds(literal("AAAPPP-100"))
  expect odds.quantile_in_pan(1, 0.05) == 42 and odds.quantile_in_pan(1, 0.95) == 58
}

test "trials agree with the odds, through chains, loops and dead ends" {
  machine = literal(
    each("AAAAAP-100", "AAAAAB-BBBBBC-CCCCCP-89", "AAAAAB-ABBBBP-83", "AAAAAB-BBBBCP-CCCCCC-45")
  )
  odds = Odds(machine)
  var rng = random.new(3)
  times = List.filled_by(1000, _ => ringing_time(machine, edit rng))
  for shake in 1..=max_shakes {
    expected = 1000.0 * odds.ringing_on(shake)
    error = F64(times.count(time => time == shake)) - expected
    expect error.abs() <= 4.0 * expected.sqrt() + 1.0
  }
}
