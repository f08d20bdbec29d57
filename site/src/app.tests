import test_tabs { css, open_tab }
import ./steps { open_design, run_trials }

with test_tabs

test "the page opens on one tray of a hundred dice, whose sixes go to the pan" {
  tab = open_tab("/")
  expect tab.count(css("#dice .die")) == 100 and tab.count(css(".socket")) == 100
  expect tab.texts(css("#board .count")) == ["100", "0"]
  expect tab.attribute(css("[data-chute=AP] .die"), "data-face") == "6"
}

test "the largest machine and its results fit a phone, a tablet and a laptop" {
  tab = open_design("BBBBBB-CCCCCC-DDDDDD-EEEEEE-FFFFFF-GGGGGG-HHHPPP-HHHHHH-30")
  run_trials(tab)
  for width in [360, 820, 1160] {
    tab.resize(width, 800)
    expect not tab.overflows_horizontally(css("html"))
  }
}

test "whatever someone does, a hundred dice are drawn and counted" {
  set_time_limit(120s)
  tab = open_design("AAAABC-ABBBCP-CCCCAP-40")
  for _ in 0..8 {
    tab.run_random_steps(10)
    expect tab.count(css("#dice .die")) == 100
    expect tab.texts(css("#board .count")).filter_map(count => count.to_int()).sum() == 100
  }
}
