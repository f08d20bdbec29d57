import test_tabs { BrowserTab, css, open_tab, wait }
import ./draft { Draft }
import ./samples { egg_timer, named, slow, timer, timers }
import ./steps {
  chosen_name, copy_by, design_of, edit_to, finish_thirty_tests, make, medal_and_best, open_design,
  own_names, run_trials, save_form, shown_and_saved, store_list, text_of,
}

with test_tabs

test "a removed challenge's medal and best return with its terms, under the name that they bring" {
  set_time_limit(240s)
  tab = open_design("AAAAAB-BBBBBP-50")
  make(tab, egg_timer)
  run_trials(tab)
  best = "Your best: {text_of(tab, ".score")}"
  tab.click("Remove this challenge")
  expect chosen_name(tab) == "About thirty" and own_names(tab) == []
  expect medal_and_best(tab) == (false, false) and not tab.is_visible("Remove this challenge")
  make(tab, Draft { name: "Slow", first: "45", last: "55", share: "70" })
  expect medal_and_best(tab) == (false, false)

  tab.reload()
  tab.click("Restore test 1")
  expect own_names(tab) == ["Slow", "Egg timer"] and chosen_name(tab) == "Egg timer"
  expect medal_and_best(tab) == (true, true) and text_of(tab, ".best p") == best

  tab.click("Remove this challenge")
  finish_thirty_tests(tab)
  make(tab, Draft { ..egg_timer, name: "Soft egg" })
  expect medal_and_best(tab) == (true, true) and text_of(tab, ".best p") == best
  tab.click("Restore your best")
  expect own_names(tab) == ["Slow", "Soft egg"] and tab.is_visible("50 dice")
}

test "a row keeps the name that it had, and restoring it renames nothing" {
  set_time_limit(120s)
  tab = open_design("PPPPPP-1")
  make(tab, egg_timer)
  run_trials(tab)
  tab.click("Remove this challenge")
  make(tab, Draft { ..egg_timer, name: "Soft egg" })
  tab.click("Clockwork")
  tab.click("Restore test 1")
  expect own_names(tab) == ["Soft egg"] and chosen_name(tab) == "Soft egg"
  expect text_of(tab, "td .title div") == "Egg timer"
}

test "every tab that had a removed challenge moves to About thirty, and abandons its test" {
  set_time_limit(120s)
  maker = open_design("AAAAAB-BBBBBP-97")
  make(maker, egg_timer)
  (remover, bystander) = (open_tab("/"), open_tab("/"))
  bystander.click("Clockwork")
  remover.click("One die fewer")
  maker.click("Skip to trials")
  wait(1s)
  remover.click("Remove this challenge")
  wait(5s)
  expect [maker, remover, bystander].map(chosen_name)
    == ["About thirty", "About thirty", "Clockwork"]
  expect own_names(maker) == [] and maker.count(css(".bar, .medal, .chutes")) == 0

  // Being moved isn't a change that the tab made, so its design doesn't become the latest.
  expect maker.is_visible("97 dice") and maker.stored(:local, "design") == `"AAAAAB-BBBBBP-96"`

  make(remover, egg_timer)
  expect chosen_name(maker) == "About thirty"
  maker.reload()
  expect chosen_name(maker) == "About thirty" and own_names(maker) == ["Egg timer"]
}

test "a tab that missed a removal opens on About thirty, and stays there when the terms return" {
  tab = open_tab("/")
  make(tab, egg_timer)
  with_egg = tab.stored(:local, "challenges") else ""
  tab.store(:local, "challenges", `{"own":[]}`, is_heard: false)
  tab.reload()
  expect chosen_name(tab) == "About thirty"
  tab.store(:local, "challenges", with_egg)
  expect chosen_name(tab) == "About thirty" and own_names(tab) == ["Egg timer"]
}

fn says_no_room(tab: BrowserTab, name: Str) -> Bool {
  tab.is_visible("There's no room for “{name}”. Remove one of your twelve challenges first.")
}

test "two tabs fill one list, and nothing adds a thirteenth" {
  set_time_limit(240s)
  (tab, other) = (open_design("PPPPPP-1"), open_tab("/"))
  make(tab, egg_timer)
  run_trials(tab)
  tab.click("Remove this challenge")
  tab.click("One die more")
  for shake in 1..=12 {
    make(if shake % 2 == 0 { tab } else { other }, timer(shake))
  }

  twelve = List.filled_by(12, index => "Timer {index + 1}")
  expect own_names(tab) == twelve and own_names(other) == twelve

  before = shown_and_saved(tab)
  make(tab, timer(13))
  expect says_no_room(tab, "Timer 13") and tab.value("Name") == "Timer 13"
  tab.click("Cancel")
  tab.click("Restore test 1")
  expect says_no_room(tab, "Egg timer") and shown_and_saved(tab) == before
  tab.visit("/?design=AAAAAP-9&first=13&last=13&share=50&name=Sent")
  expect says_no_room(tab, "Sent") and shown_and_saved(tab) == before

  tab.visit("/?design=AAAAAP-9&first=7&last=7&share=50&name=Sent")
  expect chosen_name(tab) == "Timer 7" and tab.is_visible("9 dice")
  tab.store(
    :local,
    "challenges",
    (tab.stored(:local, "challenges") else "").replace(`"Timer 1"`, "1"),
  )
  tab.reload()
  expect own_names(tab) == twelve[1..] and own_names(other) == twelve[1..]
}

test "an entry that's unreadable or repeated costs none of the others, and takes no room" {
  set_time_limit(120s)
  tab = open_tab("/")
  store_list(tab, timers(12))
  whole = tab.stored(:local, "challenges") else ""
  for (good, bad) in [
    (`"Timer 5"`, `""`),
    (`"Timer 5"`, `" Timer 5"`),
    (`"last":5,`, `"last":61,`),
    (`"first":5,"last":5`, `"first":4,"last":4`),
    (`"first":5,"last":5,"percent":50`, `"first":25,"last":35,"percent":80`),
  ] {
    tab.store(:local, "challenges", whole.replace(good, bad))
    expect own_names(tab) == [1, 2, 3, 4, 6, 7, 8, 9, 10, 11, 12].map(shake => "Timer {shake}")
  }

  make(tab, egg_timer)
  tab.reload()
  expect own_names(tab).size == 12 and chosen_name(tab) == "Egg timer"
}

fn saved_in(tab: BrowserTab) -> Saved {
  json.decode<Saved>(tab.stored(:local, "challenges") else "\{}")
}

// Another tab read the list just before this one's last save, and writes its own change just after.
fn cross(tab: BrowserTab, take stale: Saved, change: Change) {
  stale.apply("other {stale.changes.size}", change)
  tab.store(:local, "challenges", json.encode(stale))
}

test "an addition and a removal each outlast another tab's save that crossed with theirs" {
  set_time_limit(120s)
  tab = open_design("AAAAAB-BBBBBP-50")
  make(tab, egg_timer)
  tab.click("Skip to trials")
  cross(tab, Saved {}, :add(named(timer(1))))
  wait(3s)
  expect chosen_name(tab) == "Egg timer" and medal_and_best(tab) == (true, true)
  expect saved_in(tab).own == [named(timer(1)), named(egg_timer)]

  stale = saved_in(tab)
  tab.click("Remove this challenge")
  cross(tab, stale, :add(named(timer(2))))
  expect own_names(open_tab("/")) == ["Timer 1", "Timer 2"]
}

test "when two tabs add a twelfth at once, the one that loses says so" {
  tab = open_tab("/")
  store_list(tab, timers(11))
  eleven = saved_in(tab)
  make(tab, egg_timer)
  cross(tab, eleven, :add(named(timer(12))))
  expect says_no_room(tab, "Egg timer") and chosen_name(tab) == "About thirty"
  expect saved_in(tab).own == timers(12)

  tab.click("Timer 1")
  tab.click("Remove this challenge")
  expect own_names(tab).size == 11
}

test "when two tabs add the same terms at once, they're listed once and nobody is told" {
  tab = open_tab("/")
  make(tab, egg_timer)
  cross(tab, Saved {}, :add(named(Draft { ..egg_timer, name: "Soft egg" })))
  expect own_names(tab) == ["Soft egg"] and chosen_name(tab) == "Soft egg"
  expect tab.count(css(".toast")) == 0
  tab.click("Remove this challenge")
  expect own_names(tab) == []
}

test "a tab that slept through a removal doesn't bring that challenge back" {
  tab = open_tab("/")
  make(tab, egg_timer)
  var later = saved_in(tab)
  later.apply("other", :remove(named(egg_timer).challenge))
  tab.store(:local, "challenges", json.encode(later), is_heard: false)
  make(tab, timer(1))
  expect own_names(tab) == ["Timer 1"] and chosen_name(tab) == "Timer 1"
}

test "when storage is full, the list still lasts for the visit" {
  set_time_limit(120s)
  tab = open_tab("/")
  make(tab, timer(1))
  tab.set_storage_full(true)
  for shake in [2, 3] { make(tab, timer(shake)) }
  expect own_names(tab) == ["Timer 1", "Timer 2", "Timer 3"] and chosen_name(tab) == "Timer 3"
  tab.click("Timer 1")
  tab.click("Remove this challenge")
  make(tab, timer(4))
  expect own_names(tab) == ["Timer 2", "Timer 3", "Timer 4"]
}

const slower = Draft { ..slow, name: "Slower" }

test "another tab stays on a renamed challenge, and moves to About thirty after new terms" {
  set_time_limit(120s)
  tab = open_design("AAAAAP-100")
  for typed in [egg_timer, slow] { make(tab, typed) }
  other = open_tab("/")
  other.click("One shake")
  wait(2s)
  edit_to(tab, slower)
  expect chosen_name(other) == "Slower" and other.is_visible("Shake 1")

  edit_to(tab, Draft { ..slower, first: "40", last: "50" })
  expect own_names(tab) == ["Egg timer", "Slower"] and own_names(other) == own_names(tab)
  expect [tab, other, open_tab("/")].map(chosen_name) == ["Slower", "About thirty", "Slower"]
  expect other.is_visible("Shake 0")
}

test "being moved off a challenge isn't a choice, but changing the design afterward is" {
  set_time_limit(120s)
  tab = open_tab("/")
  make(tab, slow)
  other = open_tab("/")
  edit_to(tab, Draft { ..slow, first: "40", last: "50" })
  third = open_tab("/")
  expect design_of(third) == "AAAAAP-100" and chosen_name(third) == "Slow"

  expect chosen_name(other) == "About thirty"
  other.click("One die fewer")
  fourth = open_tab("/")
  expect design_of(fourth) == "AAAAAP-99" and chosen_name(fourth) == "About thirty"
  tab.reload()
  expect design_of(tab) == "AAAAAP-100" and chosen_name(tab) == "Slow"
}

test "a tab that leaves a challenge's old terms doesn't write over the editor's choice of the new" {
  tab = open_tab("/")
  make(tab, slow)
  var edited = saved_in(tab)
  edited.apply("other", :correct(named(slow), named(egg_timer)))

  // The other tab has saved both of these, and this one hears of the list first.
  tab.store(:local, "challenge", json.encode(named(egg_timer).challenge), is_heard: false)
  tab.store(:local, "challenges", json.encode(edited))
  expect chosen_name(tab) == "About thirty" and chosen_name(open_tab("/")) == "Egg timer"
}

test "a tab that only hears of a change to the list saves nothing that other tabs would read" {
  set_time_limit(120s)
  tab = open_tab("/")
  make(tab, slow)
  listed = saved_in(tab)
  for change in [
    Change.remove(named(slow).challenge),
    :correct(named(slow), named(egg_timer)),
    :correct(named(slow), named(slower)),
    :add(named(egg_timer)),
  ] {
    tab.store(:local, "challenges", json.encode(listed))
    tab.click("Slow")

    // The list comes first. Whatever else the other tab has saved is still on its way.
    others = tab.stored_keys(:local).filter(key => key != "challenges")
    before = others.map(key => tab.stored(:local, key))
    var changed = copy listed
    changed.apply("other", change)
    tab.store(:local, "challenges", json.encode(changed))
    expect own_names(tab) == changed.own.map(it => Text(it.name)) and saved_in(tab) == changed
    expect tab.stored_keys(:local).size == others.size + 1
    expect others.map(key => tab.stored(:local, key)) == before
  }
}

test "a tab whose only change was a renaming keeps its design and challenge through a reload" {
  set_time_limit(120s)
  maker = open_design("AAAAAP-7")
  make(maker, slow)
  tab = open_tab("/")
  edit_to(tab, slower)
  maker.click("Clockwork")
  maker.click("One die more")
  tab.reload()
  expect chosen_name(tab) == "Slower" and tab.is_visible("7 dice")
}

fn says_edit_was_not_saved(tab: BrowserTab) -> Bool {
  tab.is_visible("Another tab has removed “Slow” or changed its terms, so your edit wasn't saved.")
}

test "an open form changes nothing once another tab has removed its challenge or its terms" {
  set_time_limit(120s)
  (tab, other) = (open_tab("/"), open_tab("/"))
  make(tab, slow)
  other.click("Slow")
  tab.click("Edit this challenge")
  if each(true, false) { other.click("Remove this challenge") } else { edit_to(other, egg_timer) }
  before = shown_and_saved(tab)
  save_form(tab, slower)
  expect says_edit_was_not_saved(tab) and tab.value("Name") == "Slower"
  tab.click("Cancel")
  expect shown_and_saved(tab) == before
}

test "saving an untouched form just closes it, though another tab has removed or changed its terms" {
  set_time_limit(120s)
  (tab, other) = (open_tab("/"), open_tab("/"))
  make(tab, slow)
  other.click("Slow")
  tab.click("Edit this challenge")
  if each(true, false) { other.click("Remove this challenge") } else { edit_to(other, egg_timer) }
  before = shown_and_saved(tab)
  tab.click("Save")
  expect not tab.is_visible("Save") and not says_edit_was_not_saved(tab)
  expect shown_and_saved(tab) == before
}

test "an open form undoes another tab's renaming only if something in it has been changed" {
  set_time_limit(120s)
  (tab, other) = (open_tab("/"), open_tab("/"))
  make(tab, slow)
  other.click("Slow")
  tab.click("Edit this challenge")
  edit_to(other, slower)
  tab.click("Save")
  expect own_names(tab) == ["Slower"]

  tab.click("Edit this challenge")
  edit_to(other, slow)
  save_form(tab, Draft { ..slow, name: "Slowest" })
  expect own_names(other) == ["Slowest"]
}

test "an edit outlasts another tab's save that crossed with it" {
  set_time_limit(120s)
  tab = open_tab("/")
  for typed in [egg_timer, slow] { make(tab, typed) }
  stale = saved_in(tab)
  edited = each(slower, Draft { ..slower, share: "60" })
  edit_to(tab, edited)
  cross(tab, stale, :correct(named(egg_timer), named(timer(1))))
  expect saved_in(tab).own == [named(timer(1)), named(edited)] and chosen_name(tab) == "Slower"
}

test "an edit that can't be put back after a crossing save says so, and changes no other challenge" {
  set_time_limit(120s)
  tab = open_tab("/")
  make(tab, slow)
  stale = saved_in(tab)
  edit_to(tab, Draft { ..egg_timer, name: "Mine" })
  cross(tab, stale, :add(named(egg_timer)))
  expect tab.is_visible("Another tab has just listed those terms, so “Slow” wasn't changed.")
  expect saved_in(tab).own == [named(slow), named(egg_timer)] and chosen_name(tab) == "Egg timer"

  tab.click("Slow")
  later = saved_in(tab)
  edit_to(tab, slower)
  cross(tab, later, :remove(named(slow).challenge))
  expect says_edit_was_not_saved(tab) and chosen_name(tab) == "About thirty"
  expect saved_in(tab).own == [named(egg_timer)]
}

test "when storage is full, an edit still lasts for the visit" {
  set_time_limit(120s)
  tab = open_tab("/")
  make(tab, slow)
  tab.set_storage_full(true)
  for typed in [slower, timer(1), timer(2)] {
    edit_to(tab, typed)
    expect own_names(tab) == [typed.name] and chosen_name(tab) == typed.name
  }
}

// This has each kind of line break, encoded for a link.
const broken_name = "a%0Ab%0Dc%0D%0Ad%0Be%0Cf%C2%85g%E2%80%A8h%E2%80%A9i"

// A test reads most line breaks as spaces, so the size of each name is taken too.
fn looks(tab: BrowserTab) -> (Text, List<(F64, F64)>) {
  (tab.screen(), tab.bounding_boxes(css(".title")).map(box => (box.width, box.height)))
}

// Takes an own challenge through every place that shows its name.
fn looks_of_name(encoded: Str) -> List<(Text, List<(F64, F64)>)> {
  link = "/?design=PPPPPP-1&first=45&last=55&share=70&name={encoded}"
  tab = open_tab(link, browser: encoded)
  run_trials(tab)
  tab.visit(link)
  expect tab.has_text(css("body"), "Those terms are already listed")
  var seen: List<(Text, List<(F64, F64)>)> = [looks(tab)]

  listed = saved_in(tab)
  tab.click("Edit this challenge")
  seen.push(looks(tab))
  tab.type("% of trials", "60")
  tab.click("Save")
  cross(tab, listed, :add(named(Draft { ..slow, share: "60" })))
  expect tab.has_text(css("body"), "Another tab has just listed those terms")
  seen.push(looks(tab))

  tab.resize(390, 800)
  tab.click("Restore test 1")
  tab.click(css(".picker"))
  seen.push(looks(tab))

  tab.press("escape")
  tab.click("Edit this challenge")
  store_list(tab, timers(12))
  tab.type("% of trials", "50")
  tab.click("Save")
  expect tab.has_text(css("body"), "so your edit wasn't saved")
  seen.push(looks(tab))
  tab.press_in("Cancel", "enter")
  tab.press_in("Restore test 1", "enter")
  expect tab.has_text(css("body"), "There's no room")
  seen + [looks(tab)]
}

test "wherever a name is shown, each kind of line break in it looks just like a space" {
  set_time_limit(240s)
  (broken, spaced) = (looks_of_name(broken_name), looks_of_name("a+b+c+d+e+f+g+h+i"))
  for place, look in broken { expect look == spaced[place] }
}

test "a name keeps its line breaks through an edit that leaves it alone, and through Restore" {
  set_time_limit(120s)
  tab = open_tab("/?design=PPPPPP-1&first=45&last=55&share=70&name={broken_name}")
  name = "a\nb\rc\r\nd\u{b}e\u{c}f\u{85}g\u{2028}h\u{2029}i"
  run_trials(tab)
  before = shown_and_saved(tab)
  tab.click("Edit this challenge")
  tab.click("Save")
  expect shown_and_saved(tab) == before

  tab.click("Edit this challenge")
  tab.type("% of trials", "60")
  tab.click("Save")
  tab.click("Restore test 1")
  expect saved_in(tab).own.map(it => Text(it.name)) == [name, name]
  edit_to(tab, slow)
  expect saved_in(tab).own.map(it => Text(it.name)) == [name, "Slow"]
}

test "a name loses its line breaks only by an edit that changes how it looks" {
  set_time_limit(120s)
  tab = open_tab("/?design=PPPPPP-1&first=1&last=1&share=70&name=a%0D%0Ab")
  run_trials(tab)
  for (label, text, sent) in [
    ("% of trials", "60", "a%0D%0Ab"),
    ("Name", " a b ", "a%0D%0Ab"),
    ("Name", "a c", "a+c"),
    ("Name", "a b", "a+b"),
  ] {
    tab.click("Edit this challenge")
    tab.type(label, text)
    tab.click("Save")
    expect copy_by(tab, "Copy this challenge").ends_with("share=60&name={sent}")
  }

  tab.press_in("Restore test 1", "enter")
  expect own_names(tab) == ["a b", "a b"]
  expect copy_by(tab, "Copy this challenge").ends_with("share=70&name=a%0D%0Ab")
}
