import test_tabs { BrowserTab, becomes_true, css, open_tab, role, wait }
import ./steps { open_design, run_trials, text_of }

with test_tabs

fn counts(tab: BrowserTab) -> List<Int> {
  tab.texts(css("#board .count")).filter_map(count => count.to_int())
}

fn shakes_shown(tab: BrowserTab) -> Text { tab.texts(role(:timer)).join("") }

// How many dice are drawn on each shelf.
fn drawn_counts(tab: BrowserTab) -> List<Int> {
  dice = tab.bounding_boxes(css("#dice .die"))
  tab.bounding_boxes(css(".shelf")).map(shelf => Int(dice.count(die => die.overlaps(shelf))))
}

test "each shake moves the dice one tray, and the bell rings when the pan fills" {
  tab = open_design("BBBBBB-PPPPPP-100")
  tab.click("One shake")
  wait(3s)
  expect counts(tab) == [0, 100, 0]
    and shakes_shown(tab) == "Shake 1"
    and tab.count(css(".ringing")) == 0
  tab.click("One shake")
  wait(2s)
  expect counts(tab) == [0, 0, 100] and shakes_shown(tab) == "Rang on 2"
  expect tab.count(css(".ringing")) == 1
}

test "the dice that are drawn on each shelf are the ones that it counts" {
  tab = open_design("AAAABC-ABBBCP-CCCCAP-100")
  for _ in 0..4 { tab.click("One shake") }
  expect becomes_true(3s, () => shakes_shown(tab) == "Shake 4")
  expect drawn_counts(tab) == counts(tab) and counts(tab).sum() == 100
}

test "a paused run stays where it is, and resumes from there" {
  tab = open_design("BBBBBB-CCCCCC-PPPPPP-1")
  tab.click("Run")
  wait(600ms)
  tab.click("Pause")
  wait(5s)
  expect shakes_shown(tab) == "Shake 1"
  tab.click("Resume")
  expect shakes_shown(tab) == "Shake 1"
  expect becomes_true(3s, () => shakes_shown(tab) == "Rang on 3")
}

test "an edit in the middle of a shake puts every die back" {
  tab = open_design("BBBBBB-CCCCCC-PPPPPP-1")
  tab.click("Run")
  wait(1800ms)
  tab.click("Remove tray A")
  wait(2s)
  expect counts(tab) == [100, 0, 0] and shakes_shown(tab) == "Shake 0" and tab.is_visible("Run")
}

test "a machine that can't ring is given up" {
  tab = open_design("AAAAAA-1")
  tab.click("Skip to trials")
  expect shakes_shown(tab) == "Silent at 60" and tab.count(css(".ringing")) == 0
  tab.click("Run again")
  expect shakes_shown(tab) == "Shake 0"
}

test "the keys shake and run, and one shake too many doesn't spoil the trials" {
  tab = open_design("BBBBBB-PPPPPP-100")
  for _ in 0..5 { tab.press("s") }
  expect becomes_true(5s, () => tab.count(css(".score")) == 1) and shakes_shown(tab) == "Rang on 2"
  tab.press("r")
  expect tab.is_visible("Pause") and shakes_shown(tab) == "Shake 0"
  tab.press("t")
  expect shakes_shown(tab) == "Rang on 2"
}

test "dice are seen to travel, except by someone who asked for less motion" {
  is_reduced = each(false, true)
  tab = open_design("BBBBBB-PPPPPP-100")
  tab.set_reduced_motion(is_reduced)
  tab.reload()
  tab.click("One shake")
  wait(800ms)
  expect tab.count(css(".traveling.tint-2")) == if is_reduced { 0 } else { 100 }
}

test "the dice that show a six are just those that have retired" {
  tab = open_design("AAAAAP-100")
  for _ in 0..2 { tab.click("One shake") }
  wait(2s)
  expect counts(tab)[1] > 0 and tab.count(css("#dice [data-face='6']")) == counts(tab)[1]
}

fn run_half_the_trials(tab: BrowserTab) {
  tab.click("Skip to trials")
  wait(1s)
  expect tab.count(css(".bar")) > 0 and tab.count(css(".score")) == 0
}

test "Undo, Redo and Restore abandon the trials, and the next test is all of the new design" {
  set_time_limit(120s)
  (button, chutes, timings) = each(
    ("Undo", "A: 1,2,3,4,5,6→pan", "500 | 0 | 0"),
    ("Redo", "A: none", "0 | 0 | 500"),
    ("Restore test 1", "A: 1,2,3,4,5,6→B · B: 1,2,3,4,5,6→pan", "500 | 0 | 0"),
  )

  // The design on trial would pass, and each button leads to a different one that can't.
  tab = open_design("BBBBBB-PPPPPP-9")
  run_trials(tab)
  tab.click("Remove tray A")
  tab.visit("/?design=AAAAAB-BBBBBP-97")
  tab.set_frame_rate(4)
  tab.click(role(:tab, "B"))
  tab.click("Remove tray B")
  tab.click("Undo")

  run_half_the_trials(tab)
  tab.click(button)
  wait(5s)
  expect text_of(tab, ".timings dd") == "0 | 0 | 0" and shakes_shown(tab) == "Shake 0"
  expect tab.count(css(".score, .medal")) == 0 and tab.count(css(".chutes")) == 1

  run_trials(tab)
  expect text_of(tab, ".timings dd") == timings and tab.count(css(".bar")) == 1
  expect text_of(tab, "td").starts_with("Test 2 | About thirty | {chutes} | ")
  expect text_of(tab, ".badge") == "Not passed | Not passed" and tab.count(css(".medal")) == 0
}

test "Undo, Redo and Restore leave the trials alone if they have nothing to change" {
  tab = open_design("PPPPPP-1")
  run_trials(tab)
  run_half_the_trials(tab)
  tab.press("ctrl+z")
  tab.press("ctrl+shift+z")
  tab.click("Restore test 1")
  wait(5s)
  expect text_of(tab, ".timings dd") == "500 | 0 | 0" and tab.count(css(".chutes")) == 2
}

test "Undo after a pass takes down the verdict, and keeps the medal and the row" {
  tab = open_design("AAAAAB-BBBBBP-5")
  tab.type("Dice in the pan", "97")
  run_trials(tab)
  row = text_of(tab, "td")
  expect tab.count(css(".verdict.passed")) == 1 and row.contains(" | 97 | ")
  tab.click("Undo")
  expect tab.count(css(".score, .verdict.passed")) == 0
  expect text_of(tab, "td") == row and tab.count(css("[role=tab] .medal")) == 1
}

test "another tab's design and challenge don't get into this one's medal or row" {
  tab = open_design("AAAAAB-BBBBBC-CCCCCP-89")
  tab.click("Three trays")
  other = open_tab("/")
  run_half_the_trials(tab)
  other.click("Clockwork")
  other.click("Add a tray")
  expect becomes_true(5s, () => text_of(tab, ".outcome") == "Passed.")
  expect text_of(tab, "[role=tab]:has(.medal)") == "Three trays"
  score = text_of(tab, ".score")
  expect text_of(tab, "td")
    .starts_with("Test 1 | Three trays | A: 6→B · B: 6→C · C: 6→pan | 89 | {score} | Passed")
}
