import test_tabs { css }
import ./steps { number_at, open_design, text_of }

with test_tabs

// On this chart, x is 30 + 5.7 for each shake, and y is 168 - 1.5 for each die.
test "the curves follow the design before anything is run" {
  tab = open_design("AAAPPP-70")
  expect (tab.attribute(css(".average"), "points") else "").starts_with("30,168 35.7,93 41.4,55.5 ")
  band = tab.attribute(css(".band"), "points") else ""
  expect band.starts_with("30,168 35.7,81 ") and band.ends_with(" 35.7,105 30,168")
  expect number_at(tab, ".bell-line", "y1") == 63.0
  expect text_of(tab, ".crossing")
    .starts_with("It tends to ring around shake 2, when 25.0 dice arrive")
}

test "the visible run leaves a trace, which an edit wipes" {
  tab = open_design("BBBBBB-PPPPPP-100")
  tab.click("Skip to trials")
  expect tab.attribute(css(".trace"), "points") == "30,168 35.7,168 41.4,18"
  tab.click("One die fewer")
  expect tab.attribute(css(".trace"), "points") == "30,168"
}

test "a trickle and a pan that doesn't fill are each explained" {
  tab = open_design("AAAAAP-100")
  expect text_of(tab, ".crossing")
    .contains("shake 28, when 0.1 dice arrive per shake. That's a trickle")
  tab.click("6 stays")
  expect text_of(tab, ".crossing").starts_with("The pan usually isn't full after 60 shakes.")
}

test "a pan that asks for one die isn't told to ask for fewer" {
  tab = open_design("AAAAAB-AAAAAC-AAAAAD-AAAAAE-AAAAAF-AAAAAP-1")
  expect text_of(tab, ".crossing")
    == "The pan usually isn't full after 60 shakes. Send more faces onward."
}

test "a machine that loses half its dice is told to ask for fewer, unless the challenge needs all" {
  tab = open_design("BBBPPP-BBBBBB-100")
  expect text_of(tab, ".crossing").ends_with(". Ask for fewer dice, or send more faces onward.")
  tab.click("The last die")
  expect text_of(tab, ".crossing").ends_with(". Send more faces onward.")
}
