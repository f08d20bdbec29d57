import test_tabs { BrowserTab, css, open_tab, role, wait }
import ./samples { egg_timer, slow }
import ./steps {
  chosen_name, copy_by, edit_to, faces_on, make, medal_and_best, open_design, own_names, run_trials,
  save_form, shown_and_saved, text_of,
}

with test_tabs

test "an own challenge earns a medal and a best, which its namesake with other terms doesn't get" {
  set_time_limit(120s)
  tab = open_design("AAAAAB-BBBBBP-50")
  expect tab.is_visible("Hint")
  make(tab, egg_timer)
  expect text_of(tab, ".goal") == "Ring the bell on shake 8 to 12 in at least 90% of trials."
  expect text_of(tab, ".window-label") == "8 to 12 | 8 to 12" and tab.is_disabled("Undo")
  run_trials(tab)
  expect text_of(tab, ".outcome, .long-run") == "Passed. | In the long run, 99.4% are on time."
  expect not tab.is_visible("Hint") and not tab.is_visible("Next challenge")

  tab.reload()
  expect chosen_name(tab) == "Egg timer" and medal_and_best(tab) == (true, true)
  tab.click("About thirty")
  expect medal_and_best(tab) == (false, false)
  make(tab, Draft { ..egg_timer, share: "91" })
  expect own_names(tab) == ["Egg timer", "Egg timer"] and text_of(tab, ".goal").contains("91%")
  expect medal_and_best(tab) == (false, false)
}

test "the form opens with the chosen challenge's terms, and canceling it changes nothing" {
  set_time_limit(120s)
  tab = open_tab("/")
  labels = ["Name", "First shake", "Last shake", "% of trials", "Most trays", "Pan's count"]
  for (title, values) in [
    ("Three trays", ",27,33,80,3,"), ("The last die", ",25,35,85,,100"),
    ("Restless", ",26,34,90,,"),
  ] {
    tab.click(title)
    before = shown_and_saved(tab)
    tab.click("New challenge")
    expect labels.map(label => tab.value(label)).join(",") == values
    expect tab.is_checked("No face stays in its tray") == (title == "Restless")
    tab.type("Name", "Never mind")
    tab.type("First shake", "2")
    if title == "Restless" { tab.press("escape") } else { tab.click("Cancel") }
    expect tab.count(role(:dialog)) == 0 and shown_and_saved(tab) == before
  }
}

test "a bad field says what's wrong and takes the focus, and nothing is saved" {
  set_time_limit(120s)
  tab = open_tab("/")
  before = shown_and_saved(tab)
  tab.click("New challenge")
  for (typed, label, problem) in [
    (Draft { ..egg_timer, first: "0", last: "5" }, "First shake", "from 1 to 60."),
    (Draft { ..egg_timer, first: "12", last: "8" }, "Last shake", "can't come before the first."),
    (Draft { ..egg_timer, first: "30", last: "61" }, "Last shake", "from 1 to 60."),
    (Draft { ..egg_timer, share: "0" }, "% of trials", "from 1 to 100."),
    (Draft { ..egg_timer, share: "101" }, "% of trials", "from 1 to 100."),
    (Draft { ..egg_timer, share: "80.5" }, "% of trials", "a whole number from 1 to 100."),
    (Draft { ..egg_timer, trays: "8" }, "Most trays", "from 1 to 7."),
    (Draft { ..egg_timer, pan: "0" }, "Pan's count", "from 1 to 100."),
    (Draft { ..egg_timer, name: "   " }, "Name", "of 1 to 24 characters."),
    (Draft { ..egg_timer, name: "x".repeat(25) }, "Name", "of 1 to 24 characters."),
  ] {
    save_form(tab, typed)
    expect tab.count(css(".field-error")) == 1 and tab.is_focused(label)
    expect text_of(tab, ".question:has([aria-invalid=true]:focus) .field-error").ends_with(problem)
  }

  tab.click("Cancel")
  expect shown_and_saved(tab) == before
}

test "keys that are pressed in the form start no run" {
  tab = open_design("PPPPPP-1")
  tab.click("New challenge")
  for target in ["Name", "No face stays in its tray", "Save"] {
    for key in ["r", "s", "t"] { tab.press_in(target, key) }
  }

  tab.click("Cancel")
  wait(3s)
  expect tab.is_visible("Shake 0") and tab.is_visible("Run")
}

test "terms that are already listed choose that challenge, and the page says so" {
  set_time_limit(120s)
  tab = open_tab("/")
  mine = Draft { name: "Mine", first: "27", last: "33", share: "80" }
  make(tab, Draft { ..mine, trays: "3" })
  expect own_names(tab) == [] and chosen_name(tab) == "Three trays"
  expect tab.is_visible("Those terms are already listed, as “Three trays”.")
  make(tab, mine)
  expect own_names(tab) == ["Mine"] and chosen_name(tab) == "Mine"

  tab.click("Clockwork")
  make(tab, Draft { ..mine, name: "Yours" })
  expect own_names(tab) == ["Mine"] and chosen_name(tab) == "Mine"
  expect tab.is_visible("Those terms are already listed, as “Mine”.")
}

fn typed_in(tab: BrowserTab) -> Draft {
  Draft {
    name: tab.value("Name"),
    first: tab.value("First shake"),
    last: tab.value("Last shake"),
    share: tab.value("% of trials"),
    trays: tab.value("Most trays"),
    pan: tab.value("Pan's count"),
    no_resting: tab.is_checked("No face stays in its tray"),
  }
}

test "a renamed challenge keeps its place, medal, best and verdict, and its row keeps the old name" {
  set_time_limit(120s)
  tab = open_design("AAAAAB-BBBBBP-50")
  misspelled = Draft { ..egg_timer, name: "Eg timer" }
  for typed in [misspelled, slow] { make(tab, typed) }
  tab.click("Eg timer")
  run_trials(tab)
  (best, verdict) = (text_of(tab, ".best p"), text_of(tab, ".verdict"))
  tab.click("Edit this challenge")
  expect typed_in(tab) == misspelled
  save_form(tab, egg_timer)
  expect text_of(tab, ".verdict") == verdict and tab.is_focused("Edit this challenge")

  for step in ["saved", "reloaded", "restored"] {
    if step == "reloaded" { tab.reload() }
    if step == "restored" { tab.click("Restore test 1") }
    expect own_names(tab) == ["Egg timer", "Slow"] and chosen_name(tab) == "Egg timer"
    expect medal_and_best(tab) == (true, true) and text_of(tab, ".best p") == best
    expect text_of(tab, "td .title div") == "Eg timer"
  }
}

test "the goal, conditions, charts and links follow new terms, and the design stays" {
  set_time_limit(120s)
  tab = open_design("AAAAAB-BBBBBP-50")
  for typed in [egg_timer, slow] { make(tab, typed) }
  tab.click("Egg timer")
  narrower = Draft { ..egg_timer, first: "9", last: "11", share: "75", trays: "1" }
  edit_to(tab, narrower)
  goal = "Ring the bell on shake 9 to 11 in at least 75% of trials."
  for is_reloaded in [false, true] {
    if is_reloaded { tab.reload() }
    expect own_names(tab) == ["Egg timer", "Slow"] and chosen_name(tab) == "Egg timer"
    expect text_of(tab, ".goal, .condition") == "{goal} | Not met: Use at most 1 tray."
    expect text_of(tab, ".window-label") == "9 to 11 | 9 to 11"
    expect faces_on(tab, "AB") == [6] and faces_on(tab, "BP") == [6] and tab.is_visible("50 dice")
    expect tab.is_disabled("Undo")
  }

  edit_to(tab, Draft { ..narrower, trays: "" })
  run_trials(tab)
  expect text_of(tab, ".outcome, .long-run") == "Passed. | In the long run, 91.1% are on time."
  friend = open_tab(copy_by(tab, "Copy this challenge"), browser: "friend")
  expect chosen_name(friend) == "Egg timer" and text_of(friend, ".goal, .condition") == goal
}

test "the six can't be edited, and a refused, canceled or empty edit changes nothing" {
  set_time_limit(120s)
  tab = open_tab("/")
  for built_in in challenge.the_six {
    tab.click(built_in.name.exact())
    expect not tab.is_visible("Edit this challenge")
  }

  make(tab, egg_timer)
  tab.click("One shake")
  wait(2s)
  before = shown_and_saved(tab)
  edit_to(tab, Draft { ..egg_timer, name: "Other", first: "12", last: "8" })
  expect text_of(tab, ".field-error") == "The last shake can't come before the first."
  expect tab.is_focused("Last shake")
  tab.click("Cancel")
  expect shown_and_saved(tab) == before

  tab.click("Edit this challenge")
  expect typed_in(tab) == egg_timer
  tab.click("Save")
  expect tab.count(role(:dialog)) == 0 and shown_and_saved(tab) == before
  expect not tab.screen().contains("already listed")
  tab.reload()
  expect chosen_name(tab) == "Egg timer" and text_of(tab, ".goal").contains("8 to 12")
}

fn shake_three_times(tab: BrowserTab) {
  for _ in 0..3 { tab.click("One shake") }
  wait(2s)
  expect tab.is_visible("Shake 3")
}

test "a new name leaves a test running, and new terms abandon it" {
  set_time_limit(120s)
  tab = open_design("AAAAAP-100")
  make(tab, slow)
  shake_three_times(tab)
  edit_to(tab, Draft { ..slow, name: "Slower" })
  expect tab.is_visible("Shake 3")
  run_trials(tab)
  expect text_of(tab, "td .title div, td .badge") == "Slower | Not passed"

  shake_three_times(tab)
  edit_to(tab, Draft { ..slow, name: "Slower", share: "60" })
  wait(5s)
  expect tab.is_visible("Shake 0") and text_of(tab, "td .title small") == "45 to 55, 70%"
}

test "one of twelve can be edited, and there's still no room for a thirteenth" {
  set_time_limit(240s)
  tab = open_tab("/")
  for last in 1..=12 {
    make(tab, Draft { name: "C{last}", first: "1", last: "{last}", share: "50" })
  }

  tab.click("C5")
  edit_to(tab, Draft { name: "Fifth", first: "5", last: "20", share: "50" })
  expect chosen_name(tab) == "Fifth" and not tab.screen().contains("no room")
  make(tab, egg_timer)
  expect tab.screen().contains("no room for “Egg timer”")
  tab.click("Cancel")
  expect own_names(tab).join(" ") == "C1 C2 C3 C4 Fifth C6 C7 C8 C9 C10 C11 C12"
}

test "an edit to terms that are already listed just chooses that challenge, and the page says so" {
  set_time_limit(120s)
  tab = open_tab("/")
  for typed in [egg_timer, slow] { make(tab, typed) }
  list = tab.stored(:local, "challenges")
  for listed in [slow, Draft { name: "Clockwork", first: "29", last: "31", share: "74" }] {
    tab.click("Egg timer")
    edit_to(tab, Draft { ..listed, name: "Mine" })
    expect tab.is_visible("Those terms are already listed, as “{listed.name}”.")
    expect chosen_name(tab) == listed.name and tab.stored(:local, "challenges") == list
  }
}

test "a medal and a best stay with the terms that won them, as the form says, and return with those" {
  set_time_limit(240s)
  tab = open_design("AAAAAB-BBBBBP-50")
  make(tab, egg_timer)
  run_trials(tab)
  best = text_of(tab, ".best p")
  tab.click("Edit this challenge")
  expect text_of(tab, "form .alert")
    .starts_with("Your medal and best were won at 8 to 12, 90%, at most 2 trays.")
  tab.click("Cancel")

  // The pass would have met the first of these, and has no hope of the second.
  for other in [Draft { ..egg_timer, share: "50" }, Draft { ..slow, name: "Egg timer" }] {
    edit_to(tab, other)
    expect medal_and_best(tab) == (false, false) and tab.count(css(".score")) == 0
    tab.reload()
    expect medal_and_best(tab) == (false, false)
    tab.click("Edit this challenge")
    expect tab.count(css("form .alert")) == 0
    save_form(tab, Draft { ..egg_timer, name: "Soft egg" })
    expect medal_and_best(tab) == (true, true) and text_of(tab, ".best p") == best
  }

  edit_to(tab, slow)
  expect text_of(tab, "td .title > *") == "Egg timer | 8 to 12, 90%, at most 2 trays"
  tab.click("Restore test 1")
  expect own_names(tab) == ["Slow", "Egg timer"] and text_of(tab, ".best p") == best
  expect text_of(tab, "[role=tab]:has(.medal)") == "Egg timer"
}
