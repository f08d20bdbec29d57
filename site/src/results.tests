import test_tabs { BrowserTab, becomes_true, css, wait }
import ./draft { Draft }
import ./notation
import ./odds { Odds }
import ./steps { follow_link, make, number_at, open_design, run_trials, text_of }

with test_tabs

// Reads a bar's height against the chart's axis, as a person would. The axis is 150 high.
fn trials_on(tab: BrowserTab, shake: Int) -> Int {
  bar = ".bar[data-tip^='Shake {shake}:']"
  if tab.count(css(bar)) == 0 { return 0 }
  most = tab.texts(css("#histogram .amount"))[4].to_float() else panic("no scale")
  (number_at(tab, bar, "height") * most / 150.0).round().to_int_clamped()
}

fn trials_between(tab: BrowserTab, first: Int, last: Int) -> Int {
  var trials = 0
  for shake in first..=last { trials += trials_on(tab, shake) }
  trials
}

test "trials follow the visible run by themselves" {
  tab = open_design("BBBBBB-PPPPPP-100")
  tab.click("Run")
  wait(1s)
  expect tab.count(css(".bar")) == 0
  expect becomes_true(10s, () => text_of(tab, ".score") == "0.0%")
  expect text_of(tab, ".timings dd") == "500 | 0 | 0" and trials_on(tab, 2) == 500
  expect text_of(tab, ".spread") == "Median 2. The middle 90%: 2 to 2."
  expect number_at(tab, ".bar", "x").is_near(30.0 + 1.5 * 5.7 + 0.4, 0.01)
}

test "a chain of two passes, and its bars, counts and score agree" {
  tab = open_design("AAAAAB-BBBBBP-97")
  run_trials(tab)
  (early, on_time) = (trials_between(tab, 1, 24), trials_between(tab, 25, 35))
  expect text_of(tab, ".timings dd") == "{early} | {on_time} | {500 - early - on_time}"
  expect text_of(tab, ".score") == "{on_time / 5}.{on_time % 5 * 2}%"
  expect text_of(tab, ".outcome") == "Passed." and tab.count(css(".bar.on-time")) == 11
  expect text_of(tab, ".long-run") == "In the long run, 89.2% are on time."
  expect number_at(tab, "#histogram .window", "x").is_near(30.0 + 24.5 * 5.7, 0.01)
  expect number_at(tab, "#histogram .window", "width").is_near(11.0 * 5.7, 0.01)
  expect tab.attribute(css(".exact"), "points") != tab.attribute(css(".rival"), "points")
}

test "one tray of sixes doesn't pass" {
  tab = open_design("AAAAAP-100")

  // It rings on shake 30 with a chance of 5.32%, which is 26.6 trials on a scale of 40.
  expect (tab.attribute(css(".rival"), "points") else "").contains(" 201,68.2 ")
  run_trials(tab)
  expect text_of(tab, ".outcome") == "Not yet: it needs 80% on time."
  expect text_of(tab, ".long-run") == "In the long run, 56.2% are on time."
  expect tab.attribute(css(".exact"), "points") == tab.attribute(css(".rival"), "points")
}

test "silent trials count as late, and have their own bar" {
  tab = open_design("BBBPPP-BBBBBB-100")
  run_trials(tab)
  expect text_of(tab, ".timings dd") == "0 | 0 | 500"
  expect tab.attribute(css(".bar"), "data-tip") == "Silent after 60: 500 trials"
  expect text_of(tab, ".spread") == "500 trials were still silent after 60 shakes."
}

test "trials that ring on shake 60 are drawn there, and not among the silent ones" {
  tab = open_design("AAAAAB-BBBBBC-CCCCCD-DDDDDE-EEEEEF-FFFFFG-GGGGGH-HHHHHP-80")
  run_trials(tab)
  silent = 500 - trials_between(tab, 1, 60)
  expect trials_on(tab, 60) > 0
  expect tab.count(css(".bar[data-tip='Silent after 60: {silent} trials']")) == 1
}

test "an edit during the trials throws them away" {
  tab = open_design("AAAAAB-BBBBBP-97")
  tab.click("Skip to trials")
  wait(1s)
  expect tab.count(css(".bar")) > 0 and tab.is_disabled("Skip to trials")
  tab.click("One die fewer")
  wait(5s)
  expect text_of(tab, ".timings dd") == "0 | 0 | 0" and tab.count(css(".score")) == 0
}

test "a second test starts its count afresh" {
  tab = open_design("PPPPPP-1")
  run_trials(tab)
  run_trials(tab)
  expect text_of(tab, ".timings dd") == "500 | 0 | 0"
}

test "the bars stray from the odds no more than 500 separate trials would" {
  (tab, odds) = (open_design("AAAAAP-100"), Odds(notation.literal("AAAAAP-100")))
  run_trials(tab)
  var chi_squared = 0.0
  for shake in 20..40 {
    expected = 500.0 * odds.ringing_on(shake)
    chi_squared += (F64(trials_on(tab, shake)) - expected).powi(2) / expected
  }

  // Fair trials average 20, and go over 45 once in a thousand. Rolls that are reused multiply it.
  expect chi_squared < 45.0
}

test "silent trials are late even if the window is all sixty shakes, and leave the median" {
  set_time_limit(120s)
  tab = open_design("AAAAAA-1")
  make(tab, Draft { name: "Ever", first: "1", last: "60", share: "1" })
  run_trials(tab)
  expect text_of(tab, ".timings dd") == "0 | 0 | 500"
  expect text_of(tab, ".outcome") == "Not yet: it needs 1% on time."

  follow_link(tab, "BBBPPP-BBBBBB-46")
  run_trials(tab)
  silent = 500 - trials_on(tab, 1)
  expect text_of(tab, ".outcome, .long-run") == "Passed. | In the long run, 81.6% are on time."
  expect text_of(tab, ".spread") == "Median 1. {silent} trials were still silent after 60 shakes."
}
