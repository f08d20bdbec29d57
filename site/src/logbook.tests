import json
import test_tabs { BrowserTab, becomes_true, css, open_tab, role, wait }
import ./draft { Draft }
import ./entry { Entry }
import ./samples { egg_timer }
import ./steps { chosen_name, design_of, faces_on, make, open_design, run_trials, text_of }

with test_tabs

test "a finished test is logged with its score, and outlasts a reload" {
  tab = open_design("AAAAAB-ABBBBP-83")
  run_trials(tab)
  score = text_of(tab, ".score")
  tab.reload()
  expect text_of(tab, "td")
    .starts_with("Test 1 | About thirty | A: 6→B · B: 1→A; 6→pan | 83 | {score} | Passed")
}

test "an earlier design can be compared and restored" {
  tab = open_design("AAAAPP-90")
  run_trials(tab)
  tab.click("Compare with test 1")
  expect text_of(tab, ".key-rival") == "Odds of test 1"
  expect tab.attribute(css(".rival"), "points") == tab.attribute(css(".exact"), "points")

  tab.click("4 to the pan")
  run_trials(tab)
  expect text_of(tab, ".chutes") == "A: 4,5,6→pan | A: 5,6→pan"
  expect text_of(tab, ".badge") == "Not passed | Not passed"
  expect tab.attribute(css(".rival"), "points") != tab.attribute(css(".exact"), "points")

  tab.click("Compare with test 1")
  expect text_of(tab, ".key-rival") == "One tray of sixes"
  tab.click("Restore test 1")
  expect faces_on(tab, "AP") == [5, 6] and tab.count(css(".score")) == 0
}

test "two tabs that test at the same time keep their own designs, and share the logbook" {
  (first, second) = (open_design("PPPPPP-1"), open_tab("/"))
  second.click("1 stays")
  first.click("Skip to trials")
  second.click("Skip to trials")
  wait(5s)
  expect first.texts(css(".chutes")).sorted() == ["A: 1,2,3,4,5,6→pan", "A: 2,3,4,5,6→pan"]
  expect faces_on(first, "AP").size == 6 and faces_on(second, "AP").size == 5
}

// Opens the page on a full logbook, and compares with its oldest test.
fn compare_with_oldest() -> BrowserTab {
  tab = open_design("PPPPPP-1")
  full = List.filled_by(30, index => Entry {
    number: 30 - index,
    challenge: :clockwork,
    design: "AAAAAP-5",
    on_time: 0,
    is_passed: false,
  })

  tab.store(:local, "logbook", json.encode(full))
  tab.click(role(:button, "Test"))
  tab.click("Compare with test 1")
  expect text_of(tab, ".key-rival") == "Odds of test 1"
  tab
}

test "a full logbook drops its oldest test, and any comparison with it" {
  tab = compare_with_oldest()
  run_trials(tab)
  kept = json.decode<List<Entry>>(tab.stored(:local, "logbook") else "")
  expect kept.size == 30 and kept[0].number == 31 and kept[29].number == 2
  expect text_of(tab, ".key-rival") == "One tray of sixes"
}

test "a comparison ends when another tab's test pushes its row out" {
  tab = compare_with_oldest()
  run_trials(open_design("PPPPPP-2"))
  expect text_of(tab, ".key-rival") == "One tray of sixes"
}

test "a saved test with the largest number doesn't stop the next from finishing" {
  tab = open_design("AAAAAB-BBBBBP-97")
  last = Entry {
    number: Int.max_value(),
    challenge: :clockwork,
    design: "AAAAAP-5",
    on_time: 0,
    is_passed: false,
  }

  tab.store(:local, "logbook", json.encode<List<Entry>>([last]))
  run_trials(tab)
  expect text_of(tab, "td").starts_with("Test 1 | About thirty")
    and tab.count(css("[role=tab] .medal")) == 1
}

test "Restore brings back the challenge too, which Compare, Undo and Redo leave alone" {
  tab = open_design("PPPPPP-5")
  run_trials(tab)
  tab.click("One die more")
  tab.click("Clockwork")
  for (button, pan, window) in [
    ("Compare with test 1", "6 dice", "29 to 31"),
    ("Restore test 1", "5 dice", "25 to 35"),
    ("Undo", "6 dice", "25 to 35"),
    ("Restless", "6 dice", "26 to 34"),
    ("Redo", "5 dice", "26 to 34"),
  ] {
    tab.click(button)
    expect tab.is_visible(pan) and text_of(tab, ".goal").contains(window)
  }
}

test "Restore abandons a run, even if it changes only the challenge" {
  tab = open_design("AAAABB-ABBBBP-90")
  run_trials(tab)
  expect text_of(tab, ".chutes") == "A: 5,6→B · B: 1→A; 6→pan"
  tab.click("Clockwork")
  tab.click("Run")
  expect becomes_true(3s, () => tab.count(css(".traveling")) > 0)
  tab.click("Restore test 1")
  wait(60s)
  expect tab.is_visible("Shake 0") and numbers(tab) == [1]
  expect text_of(tab, ".goal").contains("25 to 35")
}

// The numbers of the tests that are shown, from the top.
fn numbers(tab: BrowserTab) -> List<Int> {
  tab.texts(css("td")).filter_map(cell => (try cell.strip_prefix("Test ")).to_int())
}

test "tests sort by their pan and their challenge's name, and a comparison outlasts a Restore" {
  set_time_limit(120s)
  tab = open_tab("/")
  for link in [
    "/?design=PPPPPP-9&first=1&last=1&share=100&name=Zed",
    "/?design=BBBBBB-PPPPPP-100&challenge=clockwork",
    "/?design=PPPPPP-20&challenge=about_thirty",
  ] {
    tab.visit(link)
    run_trials(tab)
  }

  for (column, order) in [("Pan", [1, 3, 2]), ("Challenge", [3, 2, 1])] {
    tab.click(role(:button, column))
    expect numbers(tab) == order
  }

  tab.click("Compare with test 2")
  tab.click("Restore test 1")
  expect design_of(tab) == "PPPPPP-9" and chosen_name(tab) == "Zed"
  expect text_of(tab, ".key-rival") == "Odds of test 2"
}

test "a test with an unknown challenge is skipped, and the others are shown and kept" {
  set_time_limit(120s)
  tab = open_design("AAAAAB-BBBBBP-97")
  for title in ["About thirty", "Clockwork", "Restless"] {
    tab.click(role(:tab, title))
    run_trials(tab)
  }

  saved = tab.stored(:local, "logbook") else ""
  tab.store(:local, "logbook", saved.replace("clockwork", "sundial"))
  tab.reload()
  expect numbers(tab) == [3, 1]
  run_trials(tab)
  tab.reload()
  expect numbers(tab) == [4, 3, 1]
}

test "rows of own challenges that share a name are told apart by their terms" {
  set_time_limit(120s)
  tab = open_design("PPPPPP-1")
  for typed in [egg_timer, Draft { ..egg_timer, trays: "1", pan: "40", no_resting: true }] {
    make(tab, typed)
    run_trials(tab)
  }

  tab.reload()
  expect text_of(tab, "td .title div") == "Egg timer | Egg timer"
  expect tab.texts(css("td small")) == [
    "8 to 12, 90%, at most 1 tray, the pan at 40, no face staying",
    "8 to 12, 90%, at most 2 trays",
  ]
}
