import test_tabs { css, wait }
import ./steps { open_design }

with test_tabs

test "holding S through a run doesn't wipe its verdict" {
  tab = open_design("BBBBBB-PPPPPP-100")
  tab.key_down("s")
  for _ in 0..2 { tab.key_repeat("s") }
  wait(3s)
  expect tab.count(css(".score")) == 1
  tab.key_repeat("s")
  expect tab.count(css(".score")) == 1
}

test "a key that's held down makes just one test, and leaves its verdict up" {
  set_time_limit(120s)
  (tab, key) = (open_design("BBBBBB-CCCCCC-PPPPPP-100"), each("r", "s", "t"))
  tab.key_down(key)
  for _ in 0..7 {
    for _ in 0..3 { tab.key_repeat(key) }
    wait(1s)
  }

  tab.key_repeat(key)
  tab.key_up(key)
  expect tab.count(css(".score")) == 1 and tab.count(css(".chutes")) == 1
}
