// Names that have line breaks.
import test_tabs { BrowserTab, css, open_tab }
import ./draft { Draft }
import ./samples { named, slow, timers }
import ./steps { copy_by, edit_to, own_names, run_trials, shown_and_saved, store_list, stored_list }

with test_tabs

// This has each kind of line break, encoded for a link.
const broken_name = "a%0Ab%0Dc%0D%0Ad%0Be%0Cf%C2%85g%E2%80%A8h%E2%80%A9i"

// A test reads most line breaks as spaces, so the size of each name is taken too.
fn looks(tab: BrowserTab) -> (Text, List<(F64, F64)>) {
  (tab.screen(), tab.bounding_boxes(css(".title")).map(box => (box.width, box.height)))
}

// Takes an own challenge through every place that shows its name.
fn looks_of_name(encoded: Str) -> List<(Text, List<(F64, F64)>)> {
  link = "/?design=PPPPPP-1&first=45&last=55&share=70&name={encoded}"
  tab = open_tab(link, browser: encoded)
  run_trials(tab)
  tab.visit(link)
  expect tab.has_text(css("body"), "Those terms are already listed")
  var seen: List<(Text, List<(F64, F64)>)> = [looks(tab)]

  stale = tab.stored(:local, "challenges")
  tab.click("Edit this challenge")
  seen.push(looks(tab))
  tab.type("% of trials", "60")
  tab.click("Save")

  // Another tab, which hadn't heard of that edit, adds the same terms.
  tab.store(:local, "challenges", stale, is_heard: false)
  store_list(tab, stored_list(tab).own + [named(Draft { ..slow, share: "60" })])
  expect tab.has_text(css("body"), "Another tab has just listed those terms")
  seen.push(looks(tab))

  tab.resize(390, 800)
  tab.click("Restore test 1")
  tab.click(css(".picker"))
  seen.push(looks(tab))

  tab.press("escape")
  tab.click("Edit this challenge")
  store_list(tab, timers(12))
  tab.type("% of trials", "50")
  tab.click("Save")
  expect tab.has_text(css("body"), "so your edit wasn't saved")
  seen.push(looks(tab))
  tab.press_in("Cancel", "enter")
  tab.press_in("Restore test 1", "enter")
  expect tab.has_text(css("body"), "There's no room")
  seen + [looks(tab)]
}

test "wherever a name is shown, each kind of line break in it looks just like a space" {
  set_time_limit(240s)
  (broken, spaced) = (looks_of_name(broken_name), looks_of_name("a+b+c+d+e+f+g+h+i"))
  for place, look in broken { expect look == spaced[place] }
}

test "a name keeps its line breaks through an edit that leaves it alone, and through Restore" {
  set_time_limit(120s)
  tab = open_tab("/?design=PPPPPP-1&first=45&last=55&share=70&name={broken_name}")
  name = "a\nb\rc\r\nd\u{b}e\u{c}f\u{85}g\u{2028}h\u{2029}i"
  run_trials(tab)
  before = shown_and_saved(tab)
  tab.click("Edit this challenge")
  tab.click("Save")
  expect shown_and_saved(tab) == before

  tab.click("Edit this challenge")
  tab.type("% of trials", "60")
  tab.click("Save")
  tab.click("Restore test 1")
  expect stored_list(tab).own.map(it => it.name.exact()) == [name, name]
  edit_to(tab, slow)
  expect stored_list(tab).own.map(it => it.name.exact()) == [name, "Slow"]
}

test "a name loses its line breaks only by an edit that changes how it looks" {
  set_time_limit(120s)
  tab = open_tab("/?design=PPPPPP-1&first=1&last=1&share=70&name=a%0D%0Ab")
  run_trials(tab)
  for (label, text, sent) in [
    ("% of trials", "60", "a%0D%0Ab"),
    ("Name", " a b ", "a%0D%0Ab"),
    ("Name", "a c", "a+c"),
    ("Name", "a b", "a+b"),
  ] {
    tab.click("Edit this challenge")
    tab.type(label, text)
    tab.click("Save")
    expect copy_by(tab, "Copy this challenge").ends_with("share=60&name={sent}")
  }

  tab.press_in("Restore test 1", "enter")
  expect own_names(tab) == ["a b", "a b"]
  expect copy_by(tab, "Copy this challenge").ends_with("share=70&name=a%0D%0Ab")
}

test "a name that's typed as it looks keeps its line breaks, and any other takes its place" {
  name = Name("a\r\nb")
  expect "{name}" == "a b" and name.retyped_as("a b") == name
  for typed in [Name("a  b"), Name("a c"), Name("a\u{2028}b")] {
    expect name.retyped_as(typed) == typed
  }
}
