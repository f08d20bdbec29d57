import test_tabs { css, open_tab }

with test_tabs

test "the page opens on one tray of a hundred dice, whose sixes go to the pan" {
  tab = open_tab("/")
  expect tab.count(css("#dice .die")) == 100 and tab.count(css(".socket")) == 100
  expect tab.texts(css("#board .count")) == ["100", "0"]
  expect tab.attribute(css("[data-chute=AP] .die"), "data-face") == "6"
}
