// A form that's open while another tab changes its challenge.
import test_tabs { open_tab }
import ./draft { Draft }
import ./samples { egg_timer, slow, slower }
import ./steps { edit_to, make, own_names, save_form, says_edit_was_not_saved, shown_and_saved }

with test_tabs

test "an open form changes nothing once another tab has removed its challenge or its terms" {
  set_time_limit(120s)
  (tab, other) = (open_tab("/"), open_tab("/"))
  make(tab, slow)
  other.click("Slow")
  tab.click("Edit this challenge")
  if each(true, false) { other.click("Remove this challenge") } else { edit_to(other, egg_timer) }
  before = shown_and_saved(tab)
  save_form(tab, slower)
  expect says_edit_was_not_saved(tab) and tab.value("Name") == "Slower"
  tab.click("Cancel")
  expect shown_and_saved(tab) == before
}

test "saving an untouched form just closes it, though another tab has removed or changed its terms" {
  set_time_limit(120s)
  (tab, other) = (open_tab("/"), open_tab("/"))
  make(tab, slow)
  other.click("Slow")
  tab.click("Edit this challenge")
  if each(true, false) { other.click("Remove this challenge") } else { edit_to(other, egg_timer) }
  before = shown_and_saved(tab)
  tab.click("Save")
  expect not tab.is_visible("Save") and not says_edit_was_not_saved(tab)
  expect shown_and_saved(tab) == before
}

test "an open form undoes another tab's renaming only if something in it has been changed" {
  set_time_limit(120s)
  (tab, other) = (open_tab("/"), open_tab("/"))
  make(tab, slow)
  other.click("Slow")
  tab.click("Edit this challenge")
  edit_to(other, slower)
  tab.click("Save")
  expect own_names(tab) == ["Slower"]

  tab.click("Edit this challenge")
  edit_to(other, slow)
  save_form(tab, Draft { ..slow, name: "Slowest" })
  expect own_names(other) == ["Slowest"]
}
