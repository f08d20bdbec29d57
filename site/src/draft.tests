import ./samples { egg_timer }

test "a draft gives its name and terms, without their outer spaces" {
  typed = Draft { ..egg_timer, name: "\u{a0} Egg  timer ", first: " 8 ", pan: " " }
  terms = Terms { target: Target { first: 8, last: 12, percent: 90 }, most_trays: 2 }
  expect typed.checked() == Named { name: "Egg  timer", challenge: :own(terms) }
}

test "each field takes both ends of its range" {
  typed = each(
    Draft { name: "x", first: "1", last: "1", share: "1", trays: "1", pan: "1" },
    Draft {
      name: " {"é".repeat(24)} ",
      first: "60",
      last: "60",
      share: "100",
      trays: "7",
      pan: "100",
    },
  )
  expect typed.checked() is not none and Field.all.all(field => typed.problem(field) is none)
}

test "a bad field is refused, and is the only one that's blamed" {
  (typed, bad) = each(
    (Draft { ..egg_timer, name: "   " }, Field.name),
    (Draft { ..egg_timer, name: "x".repeat(25) }, Field.name),
    (Draft { ..egg_timer, first: "" }, Field.first),
    (Draft { ..egg_timer, first: "0", last: "5" }, Field.first),
    (Draft { ..egg_timer, first: "61" }, Field.first),
    (Draft { ..egg_timer, first: "12", last: "8" }, Field.last),
    (Draft { ..egg_timer, first: "30", last: "61" }, Field.last),
    (Draft { ..egg_timer, share: "0" }, Field.share),
    (Draft { ..egg_timer, share: "101" }, Field.share),
    (Draft { ..egg_timer, share: "80.5" }, Field.share),
    (Draft { ..egg_timer, share: "9".repeat(30) }, Field.share),
    (Draft { ..egg_timer, trays: "0" }, Field.trays),
    (Draft { ..egg_timer, trays: "8" }, Field.trays),
    (Draft { ..egg_timer, pan: "101" }, Field.pan),
    (Draft { ..egg_timer, pan: "all" }, Field.pan),
  )
  expect typed.checked() is none
  expect Field.all.filter(field => typed.problem(field) is not none) == [bad]
}
