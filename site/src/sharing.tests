import test_tabs { open_tab }
import ./steps { faces_on, open_design, shown_and_saved, text_of }

with test_tabs

test "a copied link opens the same design and challenge for a friend" {
  tab = open_design("AAAABB-BBBBBP-42")
  tab.click("Clockwork")
  tab.click("Copy a link")
  link = tab.copied() else ""
  friend = open_tab("/?{link.cut('?').1 else ""}", browser: "friend")
  expect faces_on(friend, "AB") == [5, 6] and friend.is_visible("42 dice")
  expect text_of(friend, ".goal").contains("29 to 31")

  friend.click("One die more")
  friend.reload()
  expect friend.is_visible("43 dice")
}

test "undo brings back the design that a link replaced" {
  tab = open_design("AAAAAP-7")
  tab.visit("/?design=PPPPPP-9")
  expect tab.is_visible("9 dice")
  tab.click("Undo")
  expect tab.is_visible("7 dice")
}

test "a broken link says so, and leaves the design alone" {
  tab = open_design("AAAAAP-7")
  tab.visit("/?design=AAAAAB-9")
  expect tab.is_visible("The design in that link couldn't be read.") and tab.is_visible("7 dice")
}

test "a broken link leaves the challenge alone, also after a reload" {
  tab = open_design("AAAAAP-7")
  tab.visit("/?design=AAAAAB-9&challenge=clockwork")
  expect tab.is_visible("The design in that link couldn't be read.")
  expect text_of(tab, ".goal").contains("25 to 35 in at least 80%") and tab.is_visible("7 dice")
  tab.reload()
  expect text_of(tab, ".goal").contains("25 to 35 in at least 80%") and tab.is_visible("7 dice")
}

test "however a link is broken, and whatever its challenge, nothing shown or saved changes" {
  set_time_limit(120s)
  tab = open_design("AAAAAP-7")
  before = shown_and_saved(tab)
  design = each("", "AAAAAP", "AAAAP-9", "AAAAAQ-9", "AAAAAP-101", "AAAAAP-".repeat(9) + "9")
  for word in ["about_thirty", "three_trays", "last_die", "restless", "clockwork", "first_die"] {
    tab.visit("/?challenge={word}&design={design}")
    expect tab.is_visible("The design in that link couldn't be read.")
    expect shown_and_saved(tab) == before
  }
}

test "a whole design with an unknown challenge opens under the one that's chosen" {
  tab = open_design("AAAAAP-7")
  tab.click("Clockwork")
  tab.visit("/?design=PPPPPP-9&challenge=sundial")
  expect tab.is_visible("9 dice") and text_of(tab, ".goal").contains("29 to 31")
}
