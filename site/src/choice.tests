// What removing a challenge, or editing it, does to each tab's choice and to what it has earned.
import test_tabs { css, open_tab, wait }
import ./draft { Draft }
import ./samples { egg_timer, slow, slower }
import ./steps {
  chosen_name, design_of, edit_to, finish_thirty_tests, make, medal_and_best, open_design,
  own_names, run_trials, text_of,
}

with test_tabs

test "a removed challenge's medal and best return with its terms, under the name that they bring" {
  set_time_limit(240s)
  tab = open_design("AAAAAB-BBBBBP-50")
  make(tab, egg_timer)
  run_trials(tab)
  best = "Your best: {text_of(tab, ".score")}"
  tab.click("Remove this challenge")
  expect chosen_name(tab) == "About thirty" and own_names(tab) == []
  expect medal_and_best(tab) == (false, false) and not tab.is_visible("Remove this challenge")
  make(tab, Draft { name: "Slow", first: "45", last: "55", share: "70" })
  expect medal_and_best(tab) == (false, false)

  tab.reload()
  tab.click("Restore test 1")
  expect own_names(tab) == ["Slow", "Egg timer"] and chosen_name(tab) == "Egg timer"
  expect medal_and_best(tab) == (true, true) and text_of(tab, ".best p") == best

  tab.click("Remove this challenge")
  finish_thirty_tests(tab)
  make(tab, Draft { ..egg_timer, name: "Soft egg" })
  expect medal_and_best(tab) == (true, true) and text_of(tab, ".best p") == best
  tab.click("Restore your best")
  expect own_names(tab) == ["Slow", "Soft egg"] and tab.is_visible("50 dice")
}

test "a row keeps the name that it had, and restoring it renames nothing" {
  set_time_limit(120s)
  tab = open_design("PPPPPP-1")
  make(tab, egg_timer)
  run_trials(tab)
  tab.click("Remove this challenge")
  make(tab, Draft { ..egg_timer, name: "Soft egg" })
  tab.click("Clockwork")
  tab.click("Restore test 1")
  expect own_names(tab) == ["Soft egg"] and chosen_name(tab) == "Soft egg"
  expect text_of(tab, "td .title div") == "Egg timer"
}

test "every tab that had a removed challenge moves to About thirty, and abandons its test" {
  set_time_limit(120s)
  maker = open_design("AAAAAB-BBBBBP-97")
  make(maker, egg_timer)
  (remover, bystander) = (open_tab("/"), open_tab("/"))
  bystander.click("Clockwork")
  remover.click("One die fewer")
  maker.click("Skip to trials")
  wait(1s)
  remover.click("Remove this challenge")
  wait(5s)
  expect [maker, remover, bystander].map(chosen_name)
    == ["About thirty", "About thirty", "Clockwork"]
  expect own_names(maker) == [] and maker.count(css(".bar, .medal, .chutes")) == 0

  // Being moved isn't a change that the tab made, so its design doesn't become the latest.
  expect maker.is_visible("97 dice") and maker.stored(:local, "design") == `"AAAAAB-BBBBBP-96"`

  make(remover, egg_timer)
  expect chosen_name(maker) == "About thirty"
  maker.reload()
  expect chosen_name(maker) == "About thirty" and own_names(maker) == ["Egg timer"]
}

test "a tab that missed a removal opens on About thirty, and stays there when the terms return" {
  tab = open_tab("/")
  make(tab, egg_timer)
  with_egg = tab.stored(:local, "challenges") else ""
  tab.store(:local, "challenges", `{"own":[]}`, is_heard: false)
  tab.reload()
  expect chosen_name(tab) == "About thirty"
  tab.store(:local, "challenges", with_egg)
  expect chosen_name(tab) == "About thirty" and own_names(tab) == ["Egg timer"]
}

test "another tab stays on a renamed challenge, and moves to About thirty after new terms" {
  set_time_limit(120s)
  tab = open_design("AAAAAP-100")
  for typed in [egg_timer, slow] { make(tab, typed) }
  other = open_tab("/")
  other.click("One shake")
  wait(2s)
  edit_to(tab, slower)
  expect chosen_name(other) == "Slower" and other.is_visible("Shake 1")

  edit_to(tab, Draft { ..slower, first: "40", last: "50" })
  expect own_names(tab) == ["Egg timer", "Slower"] and own_names(other) == own_names(tab)
  expect [tab, other, open_tab("/")].map(chosen_name) == ["Slower", "About thirty", "Slower"]
  expect other.is_visible("Shake 0")
}

test "being moved off a challenge isn't a choice, but changing the design afterward is" {
  set_time_limit(120s)
  tab = open_tab("/")
  make(tab, slow)
  other = open_tab("/")
  edit_to(tab, Draft { ..slow, first: "40", last: "50" })
  third = open_tab("/")
  expect design_of(third) == "AAAAAP-100" and chosen_name(third) == "Slow"

  expect chosen_name(other) == "About thirty"
  other.click("One die fewer")
  fourth = open_tab("/")
  expect design_of(fourth) == "AAAAAP-99" and chosen_name(fourth) == "About thirty"
  tab.reload()
  expect design_of(tab) == "AAAAAP-100" and chosen_name(tab) == "Slow"
}

test "a tab whose only change was a renaming keeps its design and challenge through a reload" {
  set_time_limit(120s)
  maker = open_design("AAAAAP-7")
  make(maker, slow)
  tab = open_tab("/")
  edit_to(tab, slower)
  maker.click("Clockwork")
  maker.click("One die more")
  tab.reload()
  expect chosen_name(tab) == "Slower" and tab.is_visible("7 dice")
}
