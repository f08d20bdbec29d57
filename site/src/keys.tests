import test_tabs { css, wait }
import ./steps { open_design }

with test_tabs

test "holding S through a run doesn't wipe its verdict" {
  tab = open_design("BBBBBB-PPPPPP-100")
  tab.key_down("s")
  for _ in 0..2 { tab.key_repeat("s") }
  wait(3s)
  expect tab.count(css(".score")) == 1
  tab.key_repeat("s")
  expect tab.count(css(".score")) == 1
}
