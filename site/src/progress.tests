import json
import test_tabs { BrowserTab, css, open_tab, wait }
import ./entry { Entry }
import ./steps { finish_thirty_tests, follow_link, open_design, run_trials, text_of }

with test_tabs

fn best_shown(tab: BrowserTab) -> Text { text_of(tab, ".best p") }

fn has_no_best(tab: BrowserTab) -> Bool { not text_of(tab, ".brief").contains("best") }

fn pass_of_thirty(number: Int, pan: Int, on_time: Int) -> Entry {
  Entry {
    number,
    challenge: :about_thirty,
    design: "AAAAAB-BBBBBP-{pan}",
    on_time,
    is_passed: true,
  }
}

test "the highest pass outlasts another tab's lower one, thirty more tests and a reload" {
  set_time_limit(240s)
  (tab, other) = (open_design("AAAAAB-BBBBBP-97"), open_tab("/"))
  other.set_frame_rate(4)
  expect has_no_best(tab)
  run_trials(tab)
  expect best_shown(tab) == "Your best: {text_of(tab, ".score")}"

  follow_link(tab, "AAAAAB-BBBBBC-CCCCCD-DDDDDP-76")
  run_trials(tab)
  highest = "Your best: {text_of(tab, ".score")}"
  run_trials(other)
  expect text_of(other, ".outcome") == "Passed." and best_shown(other) == highest
  other.close()

  finish_thirty_tests(tab)
  tab.reload()
  expect best_shown(tab) == highest
  tab.click("Restore your best")
  expect tab.count(css(".tray")) == 4 and tab.is_visible("76 dice")
  tab.click("Undo")
  expect tab.stored(:local, "design") == `"PPPPPP-1"` and tab.is_visible("1 die")
}

test "a high score that breaks the condition is no challenge's best" {
  tab = open_design("AAAAAB-BBBBBC-CCCCCD-DDDDDP-76")
  tab.click("Three trays")
  run_trials(tab)
  expect text_of(tab, ".score").cut('%').0.to_float() is some(score) and score > 80.0
  expect has_no_best(tab) and tab.count(css(".medal")) == 0
  tab.click("About thirty")
  expect has_no_best(tab)
}

test "a tab that slept through a higher pass doesn't replace it, and can restore it in a run" {
  tab = open_design("AAAAAB-BBBBBP-97")
  higher: List<Entry> = [pass_of_thirty(1, 96, 499)]
  tab.store(:local, "bests", json.encode(higher), is_heard: false)
  run_trials(tab)
  expect best_shown(tab) == "Your best: 99.8%"
  tab.click("Skip to trials")
  tab.click("Restore your best")
  wait(5s)
  expect tab.is_visible("96 dice") and tab.count(css(".chutes")) == 1
}

test "an old medal takes its best from the logbook, and keeps it after the rows have gone" {
  set_time_limit(120s)
  tab = open_design("PPPPPP-1")
  rows: List<Entry> = [
    pass_of_thirty(3, 96, 451), pass_of_thirty(2, 97, 451), pass_of_thirty(1, 96, 430),
  ]
  tab.store(:local, "passed", `["about_thirty","clockwork"]`, is_heard: false)
  tab.store(:local, "logbook", json.encode(rows), is_heard: false)
  for has_played_on in [false, true] {
    if has_played_on { finish_thirty_tests(tab) }
    tab.reload()
    expect best_shown(tab) == "Your best: 90.2%"
    tab.click("Restore your best")
    expect tab.is_visible("97 dice")
  }

  tab.click(css("[role=tab]", text: "Clockwork"))
  expect has_no_best(tab) and text_of(tab, "[role=tab]:has(.medal)") == "About thirty | Clockwork"
}

test "an old pass counts even if the tab first meets its row by pushing it out" {
  tab = open_design("PPPPPP-1")
  full = List.filled_by(30, index => Entry {
    ..pass_of_thirty(30 - index, 97, 451),
    is_passed: index == 29,
  })

  tab.store(:local, "logbook", json.encode(full), is_heard: false)
  run_trials(tab)
  tab.reload()
  expect best_shown(tab) == "Your best: 90.2%"
}

test "a medal and a best outlast another tab's save that crossed with theirs" {
  tab = open_design("AAAAAB-BBBBBP-97")
  run_trials(tab)

  // The other tab read these lists just before this one saved them, and writes them just after.
  lower: List<Entry> = [pass_of_thirty(1, 96, 400)]
  tab.store(:local, "logbook", json.encode(lower))
  tab.store(:local, "bests", json.encode(lower))
  tab.store(:local, "passed", `["clockwork"]`)
  later = open_tab("/")
  expect best_shown(later) == "Your best: {text_of(tab, ".score")}"
  expect text_of(later, "[role=tab]:has(.medal)") == "About thirty | Clockwork"
}

test "whatever is written over a tab's pass, the higher score and every medal end up saved" {
  set_time_limit(120s)
  tab = open_design("AAAAAB-BBBBBP-97")
  run_trials(tab)
  earned = json.decode<List<Test>>(tab.stored(:local, "bests") else "")[0]
  tab.store(:local, "logbook", "[]")
  for named in the_six {
    challenge = named.challenge
    for on_time in [earned.on_time - 1, earned.on_time + 1] {
      other = Test { ..earned, named, on_time }
      tab.store(:local, "bests", json.encode<List<Test>>([other]))
      tab.store(:local, "passed", json.encode<List<Challenge>>([challenge]))
      kept = json.decode<List<Test>>(tab.stored(:local, "bests") else "")
      medals = json.decode<List<Challenge>>(tab.stored(:local, "passed") else "")
      expect kept.has(earned) == (challenge != :about_thirty or earned.on_time > on_time)
      expect kept.has(other) == (challenge != :about_thirty or on_time > earned.on_time)
      expect medals.has(:about_thirty) and medals.has(challenge)
    }
  }
}

test "when storage is full, a medal and a best still last for the visit" {
  tab = open_design("AAAAAB-BBBBBP-97")
  tab.set_storage_full(true)
  run_trials(tab)
  score = text_of(tab, ".score")
  tab.type("Dice in the pan", "1")
  run_trials(tab)
  expect best_shown(tab) == "Your best: {score}" and tab.count(css("[role=tab] .medal")) == 1
}
