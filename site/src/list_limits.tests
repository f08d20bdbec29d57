// The list of challenges when it's full or damaged, and when storage is full.
import test_tabs { open_tab }
import ./samples { egg_timer, slow, slower, timer, timers }
import ./steps {
  chosen_name, edit_to, make, open_design, own_names, run_trials, says_no_room, shown_and_saved,
  store_list,
}

with test_tabs

test "two tabs fill one list, and nothing adds a thirteenth" {
  set_time_limit(240s)
  (tab, other) = (open_design("PPPPPP-1"), open_tab("/"))
  make(tab, egg_timer)
  run_trials(tab)
  tab.click("Remove this challenge")
  tab.click("One die more")
  for shake in 1..=12 {
    make(if shake % 2 == 0 { tab } else { other }, timer(shake))
  }

  twelve = List.filled_by(12, index => "Timer {index + 1}")
  expect own_names(tab) == twelve and own_names(other) == twelve

  before = shown_and_saved(tab)
  make(tab, timer(13))
  expect says_no_room(tab, "Timer 13") and tab.value("Name") == "Timer 13"
  tab.click("Cancel")
  tab.click("Restore test 1")
  expect says_no_room(tab, "Egg timer") and shown_and_saved(tab) == before
  tab.visit("/?design=AAAAAP-9&first=13&last=13&share=50&name=Sent")
  expect says_no_room(tab, "Sent") and shown_and_saved(tab) == before

  tab.visit("/?design=AAAAAP-9&first=7&last=7&share=50&name=Sent")
  expect chosen_name(tab) == "Timer 7" and tab.is_visible("9 dice")
  tab.store(
    :local,
    "challenges",
    (tab.stored(:local, "challenges") else "").replace(`"Timer 1"`, "1"),
  )
  tab.reload()
  expect own_names(tab) == twelve[1..] and own_names(other) == twelve[1..]
}

test "an entry that's unreadable or repeated costs none of the others, and takes no room" {
  set_time_limit(120s)
  tab = open_tab("/")
  store_list(tab, timers(12))
  whole = tab.stored(:local, "challenges") else ""
  for (good, bad) in [
    (`"Timer 5"`, `""`),
    (`"Timer 5"`, `" Timer 5"`),
    (`"last":5,`, `"last":61,`),
    (`"first":5,"last":5`, `"first":4,"last":4`),
    (`"first":5,"last":5,"percent":50`, `"first":25,"last":35,"percent":80`),
  ] {
    tab.store(:local, "challenges", whole.replace(good, bad))
    expect own_names(tab) == [1, 2, 3, 4, 6, 7, 8, 9, 10, 11, 12].map(shake => "Timer {shake}")
  }

  make(tab, egg_timer)
  tab.reload()
  expect own_names(tab).size == 12 and chosen_name(tab) == "Egg timer"
}

test "when storage is full, the list still lasts for the visit" {
  set_time_limit(120s)
  tab = open_tab("/")
  make(tab, timer(1))
  tab.set_storage_full(true)
  for shake in [2, 3] { make(tab, timer(shake)) }
  expect own_names(tab) == ["Timer 1", "Timer 2", "Timer 3"] and chosen_name(tab) == "Timer 3"
  tab.click("Timer 1")
  tab.click("Remove this challenge")
  make(tab, timer(4))
  expect own_names(tab) == ["Timer 2", "Timer 3", "Timer 4"]
}

test "when storage is full, an edit still lasts for the visit" {
  set_time_limit(120s)
  tab = open_tab("/")
  make(tab, slow)
  tab.set_storage_full(true)
  for typed in [slower, timer(1), timer(2)] {
    edit_to(tab, typed)
    expect own_names(tab) == [typed.name] and chosen_name(tab) == typed.name
  }
}
