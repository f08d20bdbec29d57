import test_tabs { css, open_tab, role, wait }
import ./samples { egg_timer }
import ./steps {
  chosen_name, make, medal_and_best, open_design, own_names, run_trials, save_form, shown_and_saved,
  text_of,
}

with test_tabs

test "an own challenge earns a medal and a best, which its namesake with other terms doesn't get" {
  set_time_limit(120s)
  tab = open_design("AAAAAB-BBBBBP-50")
  expect tab.is_visible("Hint")
  make(tab, egg_timer)
  expect text_of(tab, ".goal") == "Ring the bell on shake 8 to 12 in at least 90% of trials."
  expect text_of(tab, ".window-label") == "8 to 12 | 8 to 12" and tab.is_disabled("Undo")
  run_trials(tab)
  expect text_of(tab, ".outcome, .long-run") == "Passed. | In the long run, 99.4% are on time."
  expect not tab.is_visible("Hint") and not tab.is_visible("Next challenge")

  tab.reload()
  expect chosen_name(tab) == "Egg timer" and medal_and_best(tab) == (true, true)
  tab.click("About thirty")
  expect medal_and_best(tab) == (false, false)
  make(tab, Draft { ..egg_timer, share: "91" })
  expect own_names(tab) == ["Egg timer", "Egg timer"] and text_of(tab, ".goal").contains("91%")
  expect medal_and_best(tab) == (false, false)
}

test "the form opens with the chosen challenge's terms, and canceling it changes nothing" {
  set_time_limit(120s)
  tab = open_tab("/")
  labels = ["Name", "First shake", "Last shake", "% of trials", "Most trays", "Pan's count"]
  for (title, values) in [
    ("Three trays", ",27,33,80,3,"), ("The last die", ",25,35,85,,100"),
    ("Restless", ",26,34,90,,"),
  ] {
    tab.click(title)
    before = shown_and_saved(tab)
    tab.click("New challenge")
    expect labels.map(label => tab.value(label)).join(",") == values
    expect tab.is_checked("No face stays in its tray") == (title == "Restless")
    tab.type("Name", "Never mind")
    tab.type("First shake", "2")
    if title == "Restless" { tab.press("escape") } else { tab.click("Cancel") }
    expect tab.count(role(:dialog)) == 0 and shown_and_saved(tab) == before
  }
}

test "a bad field says what's wrong and takes the focus, and nothing is saved" {
  set_time_limit(120s)
  tab = open_tab("/")
  before = shown_and_saved(tab)
  tab.click("New challenge")
  for (typed, label, problem) in [
    (Draft { ..egg_timer, first: "0", last: "5" }, "First shake", "from 1 to 60."),
    (Draft { ..egg_timer, first: "12", last: "8" }, "Last shake", "can't come before the first."),
    (Draft { ..egg_timer, first: "30", last: "61" }, "Last shake", "from 1 to 60."),
    (Draft { ..egg_timer, share: "0" }, "% of trials", "from 1 to 100."),
    (Draft { ..egg_timer, share: "101" }, "% of trials", "from 1 to 100."),
    (Draft { ..egg_timer, share: "80.5" }, "% of trials", "a whole number from 1 to 100."),
    (Draft { ..egg_timer, trays: "8" }, "Most trays", "from 1 to 7."),
    (Draft { ..egg_timer, pan: "0" }, "Pan's count", "from 1 to 100."),
    (Draft { ..egg_timer, name: "   " }, "Name", "of 1 to 24 characters."),
    (Draft { ..egg_timer, name: "x".repeat(25) }, "Name", "of 1 to 24 characters."),
  ] {
    save_form(tab, typed)
    expect tab.count(css(".field-error")) == 1 and tab.is_focused(label)
    expect text_of(tab, ".question:has([aria-invalid=true]:focus) .field-error").ends_with(problem)
  }

  tab.click("Cancel")
  expect shown_and_saved(tab) == before
}

test "keys that are pressed in the form start no run" {
  tab = open_design("PPPPPP-1")
  tab.click("New challenge")
  for target in ["Name", "No face stays in its tray", "Save"] {
    for key in ["r", "s", "t"] { tab.press_in(target, key) }
  }

  tab.click("Cancel")
  wait(3s)
  expect tab.is_visible("Shake 0") and tab.is_visible("Run")
}

test "terms that are already listed choose that challenge, and the page says so" {
  set_time_limit(120s)
  tab = open_tab("/")
  mine = Draft { name: "Mine", first: "27", last: "33", share: "80" }
  make(tab, Draft { ..mine, trays: "3" })
  expect own_names(tab) == [] and chosen_name(tab) == "Three trays"
  expect tab.is_visible("Those terms are already listed, as “Three trays”.")
  make(tab, mine)
  expect own_names(tab) == ["Mine"] and chosen_name(tab) == "Mine"

  tab.click("Clockwork")
  make(tab, Draft { ..mine, name: "Yours" })
  expect own_names(tab) == ["Mine"] and chosen_name(tab) == "Mine"
  expect tab.is_visible("Those terms are already listed, as “Mine”.")
}
