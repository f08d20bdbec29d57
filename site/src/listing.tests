// Saves of the list that cross with another tab's, or that a tab hears of late.
import test_tabs { BrowserTab, css, open_tab, wait }
import ./draft { Draft }
import ./samples { egg_timer, named, slow, slower, timer, timers }
import ./steps {
  chosen_name, edit_to, make, medal_and_best, open_design, own_names, says_edit_was_not_saved,
  says_no_room, store_list,
}

with test_tabs

fn saved_in(tab: BrowserTab) -> Saved {
  json.decode<Saved>(tab.stored(:local, "challenges") else "\{}")
}

// Another tab read the list just before this one's last save, and writes its own change just after.
fn cross(tab: BrowserTab, take stale: Saved, change: Change) {
  stale.apply("other {stale.changes.size}", change)
  tab.store(:local, "challenges", json.encode(stale))
}

test "an addition and a removal each outlast another tab's save that crossed with theirs" {
  set_time_limit(120s)
  tab = open_design("AAAAAB-BBBBBP-50")
  make(tab, egg_timer)
  tab.click("Skip to trials")
  cross(tab, Saved {}, :add(named(timer(1))))
  wait(3s)
  expect chosen_name(tab) == "Egg timer" and medal_and_best(tab) == (true, true)
  expect saved_in(tab).own == [named(timer(1)), named(egg_timer)]

  stale = saved_in(tab)
  tab.click("Remove this challenge")
  cross(tab, stale, :add(named(timer(2))))
  expect own_names(open_tab("/")) == ["Timer 1", "Timer 2"]
}

test "when two tabs add a twelfth at once, the one that loses says so" {
  tab = open_tab("/")
  store_list(tab, timers(11))
  eleven = saved_in(tab)
  make(tab, egg_timer)
  cross(tab, eleven, :add(named(timer(12))))
  expect says_no_room(tab, "Egg timer") and chosen_name(tab) == "About thirty"
  expect saved_in(tab).own == timers(12)

  tab.click("Timer 1")
  tab.click("Remove this challenge")
  expect own_names(tab).size == 11
}

test "when two tabs add the same terms at once, they're listed once and nobody is told" {
  tab = open_tab("/")
  make(tab, egg_timer)
  cross(tab, Saved {}, :add(named(Draft { ..egg_timer, name: "Soft egg" })))
  expect own_names(tab) == ["Soft egg"] and chosen_name(tab) == "Soft egg"
  expect tab.count(css(".toast")) == 0
  tab.click("Remove this challenge")
  expect own_names(tab) == []
}

test "an edit outlasts another tab's save that crossed with it" {
  set_time_limit(120s)
  tab = open_tab("/")
  for typed in [egg_timer, slow] { make(tab, typed) }
  stale = saved_in(tab)
  edited = each(slower, Draft { ..slower, share: "60" })
  edit_to(tab, edited)
  cross(tab, stale, :correct(named(egg_timer), named(timer(1))))
  expect saved_in(tab).own == [named(timer(1)), named(edited)] and chosen_name(tab) == "Slower"
}

test "an edit that can't be put back after a crossing save says so, and changes no other challenge" {
  set_time_limit(120s)
  tab = open_tab("/")
  make(tab, slow)
  stale = saved_in(tab)
  edit_to(tab, Draft { ..egg_timer, name: "Mine" })
  cross(tab, stale, :add(named(egg_timer)))
  expect tab.is_visible("Another tab has just listed those terms, so “Slow” wasn't changed.")
  expect saved_in(tab).own == [named(slow), named(egg_timer)] and chosen_name(tab) == "Egg timer"

  tab.click("Slow")
  later = saved_in(tab)
  edit_to(tab, slower)
  cross(tab, later, :remove(named(slow).challenge))
  expect says_edit_was_not_saved(tab) and chosen_name(tab) == "About thirty"
  expect saved_in(tab).own == [named(egg_timer)]
}

test "a tab that slept through a removal doesn't bring that challenge back" {
  tab = open_tab("/")
  make(tab, egg_timer)
  var later = saved_in(tab)
  later.apply("other", :remove(named(egg_timer).challenge))
  tab.store(:local, "challenges", json.encode(later), is_heard: false)
  make(tab, timer(1))
  expect own_names(tab) == ["Timer 1"] and chosen_name(tab) == "Timer 1"
}

test "a tab that leaves a challenge's old terms doesn't write over the editor's choice of the new" {
  tab = open_tab("/")
  make(tab, slow)
  var edited = saved_in(tab)
  edited.apply("other", :correct(named(slow), named(egg_timer)))

  // The other tab has saved both of these, and this one hears of the list first.
  tab.store(:local, "challenge", json.encode(named(egg_timer).challenge), is_heard: false)
  tab.store(:local, "challenges", json.encode(edited))
  expect chosen_name(tab) == "About thirty" and chosen_name(open_tab("/")) == "Egg timer"
}

test "a tab that only hears of a change to the list saves nothing that other tabs would read" {
  set_time_limit(120s)
  tab = open_tab("/")
  make(tab, slow)
  listed = saved_in(tab)
  for change in [
    Change.remove(named(slow).challenge),
    :correct(named(slow), named(egg_timer)),
    :correct(named(slow), named(slower)),
    :add(named(egg_timer)),
  ] {
    tab.store(:local, "challenges", json.encode(listed))
    tab.click("Slow")

    // The list comes first. Whatever else the other tab has saved is still on its way.
    others = tab.stored_keys(:local).filter(key => key != "challenges")
    before = others.map(key => tab.stored(:local, key))
    var changed = copy listed
    changed.apply("other", change)
    tab.store(:local, "challenges", json.encode(changed))
    expect own_names(tab) == changed.own.map(it => Text(it.name)) and saved_in(tab) == changed
    expect tab.stored_keys(:local).size == others.size + 1
    expect others.map(key => tab.stored(:local, key)) == before
  }
}
