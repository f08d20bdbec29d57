import test_tabs { css }
import ./steps { open_design, run_trials }

with test_tabs

test "a bar's count can be read without a mouse" {
  tab = open_design("BBBBBB-PPPPPP-100")
  run_trials(tab)
  tab.press_in("Trials by shake", "enter")
  expect tab.has_text(css(".results"), "Shake 2: 500 trials")
}
