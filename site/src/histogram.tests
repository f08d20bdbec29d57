import test_tabs { css }
import ./steps { open_design, run_trials }

with test_tabs

test "a bar's count can be read without a mouse" {
  tab = open_design("BBBBBB-PPPPPP-100")
  run_trials(tab)
  tab.press_in("Trials by shake", "enter")
  expect tab.has_text(css(".results"), "Shake 2: 500 trials")
}

test "the keyboard can read all that the page tells a resting mouse" {
  set_time_limit(120s)

  // The first rings from shake 1 on, and the second on both sides of shake 60.
  tab = open_design(each("AAAAAP-17", "AAAAAB-BBBBBC-CCCCCD-DDDDDE-EEEEEF-FFFFFG-GGGGGH-HHHHHP-80"))
  run_trials(tab)
  for summary in tab.texts(css("summary")) { tab.press_in(summary, "enter") }

  // A button shows its own tip when it has the focus.
  tips = "[data-tip]:not(button)"
  written = tab.texts(css("details li"))
  expect written.all(line => tab.count(css("{tips}[data-tip='{line}']")) == 1)
  expect Set.of(written).size == tab.count(css(tips)) and written.size > 1
}
