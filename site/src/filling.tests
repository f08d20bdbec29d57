import test_tabs { css, wait }
import ./steps { number_at, open_design, text_of }

with test_tabs

// On this chart, x is 30 + 5.7 for each shake, and y is 168 - 1.5 for each die.
test "the curves follow the design before anything is run" {
  tab = open_design("AAAPPP-70")
  expect (tab.attribute(css(".average"), "points") else "").starts_with("30,168 35.7,93 41.4,55.5 ")
  band = tab.attribute(css(".band"), "points") else ""
  expect band.starts_with("30,168 35.7,81 ") and band.ends_with(" 35.7,105 30,168")
  expect number_at(tab, ".bell-line", "y1") == 63.0
  expect text_of(tab, ".crossing")
    .starts_with("It tends to ring around shake 2, when 25.0 dice arrive")
}

test "the visible run leaves a trace, which an edit wipes" {
  tab = open_design("BBBBBB-PPPPPP-100")
  tab.click("Skip to trials")
  expect tab.attribute(css(".trace"), "points") == "30,168 35.7,168 41.4,18"
  tab.click("One die fewer")
  expect tab.attribute(css(".trace"), "points") == "30,168"
}

test "a trickle and a pan that doesn't fill are each explained" {
  tab = open_design("AAAAAP-100")
  expect text_of(tab, ".crossing")
    .contains("shake 28, when 0.1 dice arrive per shake. That's a trickle")
  tab.click("6 stays")
  expect text_of(tab, ".crossing").starts_with("The pan usually isn't full after 60 shakes.")
}

test "when over 5% of runs never ring, the lesson gives their share" {
  tab = open_design("BBBPPP-BBBBBB-50")
  for (pan, lesson) in [
    ("50", "But 46.0% of runs are silent after 60 shakes."),
    ("45", "But 13.6% of runs are silent after 60 shakes."),
    ("43", "But 6.7% of runs are silent after 60 shakes."),
    ("42", "In a stream like that, one die's luck hardly matters."),
  ] {
    tab.type("Dice in the pan", pan)
    expect text_of(tab, ".crossing")
      == "It tends to ring around shake 1, when 50.0 dice arrive per shake. {lesson}"
  }
}

test "a pan that asks for one die isn't told to ask for fewer" {
  tab = open_design("AAAAAB-AAAAAC-AAAAAD-AAAAAE-AAAAAF-AAAAAP-1")
  expect text_of(tab, ".crossing")
    == "The pan usually isn't full after 60 shakes. Send more faces onward."
}

test "a machine that loses half its dice is told to ask for fewer, unless the challenge needs all" {
  tab = open_design("BBBPPP-BBBBBB-100")
  expect text_of(tab, ".crossing").ends_with(". Ask for fewer dice, or send more faces onward.")
  tab.click("The last die")
  expect text_of(tab, ".crossing").ends_with(". Send more faces onward.")
}

test "near the bell, the chart has ten dice on either side of the count, and no curve leaves it" {
  tab = open_design("AAAAAB-BBBBBP-7")
  expect not tab.is_checked("Near the bell")
  tab.click("Near the bell")
  for (pan, axis, bell_y) in [
    ("1", "0 | 2 | 5 | 8 | 11", 154.4),
    ("50", "40 | 45 | 50 | 55 | 60", 93.0),
    ("100", "90 | 92 | 95 | 97 | 100", 18.0),
  ] {
    tab.type("Dice in the pan", pan)
    tab.click("Skip to trials")
    expect text_of(tab, "#filling .amount") == axis and number_at(tab, ".bell-line", "y1") == bell_y
    for line in [".band", ".average", ".trace"] {
      points = (tab.attribute(css(line), "points") else "").words().list()
      expect points.size > 1
      expect points.all(point => point.cut(',').1?.to_float() is some(y) and 18.0 <= y <= 168.0)
    }
  }

  tab.click("Near the bell")
  expect text_of(tab, "#filling .amount") == "0 | 25 | 50 | 75 | 100"
}

test "a curve that leaps over the chart in one shake is cut at both edges, and keeps its slope" {
  tab = open_design("BBBBBB-PPPPPP-50")
  tab.click("Near the bell")
  tab.click("Skip to trials")

  // It passes 40 dice at shake 1.4, and 60 at shake 1.6.
  expect tab.attribute(css(".trace"), "points") == "38,168 39.1,18"
  expect tab.attribute(css(".average"), "points") == "38,168 39.1,18"
}

test "the switch abandons neither the run nor its trials" {
  tab = open_design("BBBBBB-PPPPPP-50")
  tab.click("Run")
  for _ in 0..6 {
    wait(1s)
    tab.click("Near the bell")
  }

  expect text_of(tab, ".timings dd") == "500 | 0 | 0" and tab.count(css(".chutes")) == 1
}
