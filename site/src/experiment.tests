import test_tabs { BrowserTab, becomes_true, css, role, wait }
import ./steps { open_design }

with test_tabs

fn counts(tab: BrowserTab) -> List<Int> {
  tab.texts(css("#board .count")).filter_map(count => count.to_int())
}

fn timer(tab: BrowserTab) -> Text { tab.texts(role(:timer)).join("") }

// How many dice are drawn on each shelf.
fn drawn_counts(tab: BrowserTab) -> List<Int> {
  dice = tab.bounding_boxes(css("#dice .die"))
  tab.bounding_boxes(css(".shelf")).map(shelf => Int(dice.count(die => die.overlaps(shelf))))
}

test "each shake moves the dice one tray, and the bell rings when the pan fills" {
  tab = open_design("BBBBBB-PPPPPP-100")
  tab.click("One shake")
  wait(3s)
  expect counts(tab) == [0, 100, 0] and timer(tab) == "Shake 1" and tab.count(css(".ringing")) == 0
  tab.click("One shake")
  wait(2s)
  expect counts(tab) == [0, 0, 100] and timer(tab) == "Rang on 2"
  expect tab.count(css(".ringing")) == 1
}

test "the dice that are drawn on each shelf are the ones that it counts" {
  tab = open_design("AAAABC-ABBBCP-CCCCAP-100")
  for _ in 0..4 { tab.click("One shake") }
  expect becomes_true(3s, () => timer(tab) == "Shake 4")
  expect drawn_counts(tab) == counts(tab) and counts(tab).sum() == 100
}

test "a paused run stays where it is, and resumes from there" {
  tab = open_design("BBBBBB-CCCCCC-PPPPPP-1")
  tab.click("Run")
  wait(600ms)
  tab.click("Pause")
  wait(5s)
  expect timer(tab) == "Shake 1"
  tab.click("Resume")
  expect timer(tab) == "Shake 1"
  expect becomes_true(3s, () => timer(tab) == "Rang on 3")
}

test "an edit in the middle of a shake puts every die back" {
  tab = open_design("BBBBBB-CCCCCC-PPPPPP-1")
  tab.click("Run")
  wait(1800ms)
  tab.click("Remove tray A")
  wait(2s)
  expect counts(tab) == [100, 0, 0] and timer(tab) == "Shake 0" and tab.is_visible("Run")
}

test "a machine that can't ring is given up" {
  tab = open_design("AAAAAA-1")
  tab.click("Skip to trials")
  expect timer(tab) == "Silent at 60" and tab.count(css(".ringing")) == 0
  tab.click("Run again")
  expect timer(tab) == "Shake 0"
}

test "the keys shake and run, and one shake too many doesn't spoil the trials" {
  tab = open_design("BBBBBB-PPPPPP-100")
  for _ in 0..5 { tab.press("s") }
  expect becomes_true(5s, () => tab.count(css(".score")) == 1) and timer(tab) == "Rang on 2"
  tab.press("r")
  expect tab.is_visible("Pause") and timer(tab) == "Shake 0"
  tab.press("t")
  expect timer(tab) == "Rang on 2"
}

test "dice are seen to travel, except by someone who asked for less motion" {
  is_reduced = each(false, true)
  tab = open_design("BBBBBB-PPPPPP-100")
  tab.set_reduced_motion(is_reduced)
  tab.reload()
  tab.click("One shake")
  wait(800ms)
  expect tab.count(css(".traveling.tint-2")) == if is_reduced { 0 } else { 100 }
}

test "the dice that show a six are just those that have retired" {
  tab = open_design("AAAAAP-100")
  for _ in 0..2 { tab.click("One shake") }
  wait(2s)
  expect counts(tab)[1] > 0 and tab.count(css("#dice [data-face='6']")) == counts(tab)[1]
}
