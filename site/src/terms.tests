import ./notation { literal }

test "each of three conditions is judged by itself" {
  target = Target { first: 3, last: 3, percent: 100 }
  terms = Terms { target, most_trays: 3, quota: 100, no_resting: true }
  expect terms.unmet_by(literal("BBBBBB-CCCCCC-PPPPPP-100")) == []
  expect terms.unmet_by(literal("BBBBBB-CCCCCC-PPPPPP-PPPPPP-100")) == [:few_trays(3)]
  expect terms.unmet_by(literal("BBBBBB-CCCCCC-PPPPPP-99")) == [:quota(100)]
  expect terms.unmet_by(literal("BBBBBB-CCCCCC-CPPPPP-100")) == [:no_resting]

  worst = literal("BBBBBB-CCCCCC-PPPPPP-DDDDDD-99")
  expect terms.unmet_by(worst) == [:few_trays(3), :quota(100), :no_resting]
  expect Terms { target }.unmet_by(worst) == []
}
