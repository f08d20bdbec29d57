import ./samples { egg_timer, named }

test "links have the form that README.md gives" {
  sharp = Draft {
    name: "Three sharp",
    first: "3",
    last: "3",
    share: "100",
    trays: "3",
    pan: "100",
    no_resting: true,
  }

  expect query_for(the_six[4], notation.literal("AAAAAB-BBBBBP-97"))
    == "design=AAAAAB-BBBBBP-97&challenge=clockwork"
  expect query_for(named(egg_timer), notation.literal("AAAAAB-BBBBBP-50"))
    == "design=AAAAAB-BBBBBP-50&first=8&last=12&share=90&trays=2&name=Egg+timer"
  expect query_for(named(sharp), none)
    == "first=3&last=3&share=100&trays=3&pan=100&staying=no&name=Three+sharp"
}

test "the words in old links still name the six" {
  for index, word in [
    "about_thirty", "three_trays", "last_die", "restless", "clockwork", "first_die",
  ] {
    expect challenge_in("challenge={word}") == :challenge(the_six[index])
  }

  expect challenge_in("challenge=own") == :unknown and challenge_in("from=mail") == :nothing
}

test "a name comes back exactly, even if it looks like part of a link" {
  sent =
    named(Draft { ..egg_timer, name: each("a&pan=5", "1+1 = %32", "#?", "Clockwork", "🎲  ½") })
  expect challenge_in(query_for(sent, none)) == :challenge(sent)
}

test "a link that was cut short never gives other terms" {
  sent = named(Draft { ..egg_timer, pan: "100", no_resting: true })
  query = query_for(sent, none)
  for size in 0..query.size {
    if challenge_in(query[..size]) is :challenge(found) { expect found.challenge == sent.challenge }
  }
}

test "a condition that can't be read is refused, and not dropped" {
  condition = each("trays=8", "pan=0", "staying=maybe")
  expect challenge_in("challenge=clockwork&first=8&last=12&share=90&{condition}&name=Egg")
    == :refused
}
