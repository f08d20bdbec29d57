import test_tabs { open_tab }
import ./steps { open_design, text_of }

with test_tabs

test "a design that a link replaced can be brought back after a reload" {
  tab = open_design("AAAAAP-7")
  tab.visit("/?design=PPPPPP-9")
  tab.reload()
  expect tab.is_visible("9 dice") and tab.is_enabled("Undo")
  tab.click("Undo")
  expect tab.is_visible("7 dice")
}

test "a reload keeps a tab's own design and challenge, whatever another tab has saved" {
  (tab, other) = (open_design("AAAAAP-7"), open_tab("/"))
  tab.click("One die more")
  other.click("One die fewer")
  other.click("Clockwork")
  tab.reload()
  expect text_of(tab, ".quota-field strong") == "8 dice"
  expect text_of(tab, ".goal").contains("25 to 35")
}
