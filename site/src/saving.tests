import random
import test_tabs { BrowserTab, open_tab }
import ./samples { egg_timer, timer }
import ./steps { make, own_names, open_design, pan_count, run_trials, text_of }

with test_tabs

test "a design that a link replaced can be brought back after a reload" {
  tab = open_design("AAAAAP-7")
  tab.visit("/?design=PPPPPP-9")
  tab.reload()
  expect tab.is_visible("9 dice") and tab.is_enabled("Undo")
  tab.click("Undo")
  expect tab.is_visible("7 dice")
}

test "a reload keeps a tab's design and challenge, whatever another tab has saved" {
  (tab, other) = (open_design("AAAAAP-7"), open_tab("/"))
  tab.click("One die more")
  other.click("One die fewer")
  other.click("Clockwork")
  tab.reload()
  expect pan_count(tab) == 8
  expect text_of(tab, ".goal").contains("25 to 35")
}

type Deed = tune | add_tray | undo | choose | make_own | remove_own | open_link

test "whatever a tab has changed, and whatever others have saved since, a reload keeps what it shows" {
  set_time_limit(120s)
  tab = open_design("AAAAAP-7")
  var rng = random.new(1), deeds = Deed.all[..].list()
  rng.shuffle(edit deeds)
  for deed in deeds {
    match deed {
      :tune => tab.click("One die more")
      :add_tray => tab.click("Add a tray")
      :undo => {
        tab.click("Add a tray")
        tab.click("Undo")
      }
      :choose => tab.click("Restless")
      :make_own => make(tab, timer(1))
      :remove_own => {
        make(tab, timer(2))
        tab.click("Remove this challenge")
      }
      :open_link => tab.visit("/?design=PPPPPP-9&challenge=last_die")
    }

    shown = text_of(tab, ".brief, .editor .token, .quota-field")
    tab.store(:local, "design", `"AAAAAB-BBBBBP-97"`)
    tab.store(:local, "challenge", `"clockwork"`)
    tab.reload()
    expect text_of(tab, ".brief, .editor .token, .quota-field") == shown
  }
}

type Step = tune | follow_link | pick_example | reload | reload_and_undo | reopen

// The design that a new tab opens on, and all that Undo brings back there. The designs below are
// told apart by their pans.
fn pans_within_reach() -> List<Int> {
  tab = open_tab("/")
  var pans: List<Int> = [pan_count(tab)]
  while tab.is_enabled("Undo") {
    tab.click("Undo")
    pans.push(pan_count(tab))
  }

  pans
}

test "in two tabs, every design that wasn't edited away is there on the next visit" {
  set_time_limit(240s)
  var tabs = [open_design("AAAAAP-7"), open_tab("/")]
  var seen = List<Int>(), edited_away = List<Int>()

  // A visit takes seconds, so there are only a few, each with every step twice in a drawn order.
  var rng = random.new(each(0..5)), steps = Step.all[..] + Step.all
  rng.shuffle(edit steps)
  for turn, step in steps {
    edit tab = tabs[rng.below(2)]
    seen.push(pan_count(tab))
    if step == :tune { edited_away.push(pan_count(tab)) }
    match step {
      :tune => tab.type("Dice in the pan", "{10 + turn}")
      :follow_link => tab.visit("/?design=PPPPPP-{10 + turn}")
      :pick_example => {
        tab.click("Examples")
        tab.click("A trapdoor")
      }
      :reload => tab.reload()
      :reload_and_undo => {
        tab.reload()
        tab.press("ctrl+z")
      }
      :reopen => {
        tab.close()
        tab = open_tab("/")
      }
    }
  }

  for tab in tabs {
    seen.push(pan_count(tab))
    tab.close()
  }

  found = pans_within_reach()
  expect seen.filter(pan => not edited_away.has(pan) and not found.has(pan)) == []
}

test "a tab that slept through another's save still sets that design aside" {
  tab = open_design("AAAAAP-7")
  tab.click("One die more")
  tab.store(:local, "design", `"PPPPPP-50"`, is_heard: false)
  tab.click("One die more")
  expect pans_within_reach() == [9, 50, 7]
}

test "only the oldest design is dropped, when more than a hundred have been set aside" {
  tab = open_design("AAAAAP-7")
  full = List.filled_by(100, index => "PPPPPP-{index + 1}")
  tab.store(:local, "earlier", json.encode(Earlier { designs: full }))
  tab.click("One die more")
  tab.click("One die more")
  expect tab.stored(:local, "earlier") == json.encode(Earlier { designs: full[1..] + ["AAAAAP-7"] })
}

// No list on the page can read any of these.
const junk: List<Text> = [
  "null",
  "1e999",
  `"sundial"`,
  `"\ud800"`,
  "[[]]",
  `{"number":7,"number":8}`,
  `{"number":7,"challenge":"sundial","design":"AAAAAP-5","on_time":500,"is_passed":true}`,
  `{"number":7,"challenge":"about_thirty","design":"AAAAAP-5","on_time":"all","is_passed":true}`,
  `{"number":7,"challenge":"about_thirty","design":"AAAAAB-5","on_time":500,"is_passed":true}`,
  `{"own":{"target":{"first":9,"last":2,"percent":50}}}`,
  `{"number":7,"challenge":{"own":{"target":{"first":1,"last":2,"percent":50}}},"design":"AAAAAP-5","on_time":500,"is_passed":true}`,
]

// Every key whose saved text has a list, with that text.
fn saved_lists(tab: BrowserTab) -> List<(Text, Text)> {
  saved = tab.stored_keys(:local).map(key => (key, tab.stored(:local, key) else ""))
  saved.filter(((_, text)) => text.has('['))
}

test "in every saved list, unreadable entries neither hide the others nor take their room" {
  set_time_limit(240s)
  earned = "td, .brief, [role=tab]:has(.medal)"
  tab = open_design("AAAAAB-BBBBBP-96")
  make(tab, egg_timer)
  tab.click("About thirty")
  tab.click("One die more")
  run_trials(tab)
  (shown, lists) = (text_of(tab, earned), saved_lists(tab))
  expect lists.size >= 4

  // There's more of it than any list has room for.
  filler = List<Text>.filled(100, junk.join(",")).join(",")
  for (key, text) in lists {
    (start, some(rest)) = text.cut('[') else panic("no list")
    tab.store(:local, key, "{start}[{filler},{rest.replace("]", ",{filler}]")}")
  }

  tab.reload()
  expect text_of(tab, earned) == shown and tab.is_enabled("Undo")

  // This adds to each list.
  make(tab, timer(1))
  expect own_names(tab) == ["Egg timer", "Timer 1"]
  tab.visit("/?design=AAAAAB-BBBBBC-CCCCCP-89&challenge=three_trays")
  run_trials(tab)
  for (key, text) in lists {
    now = tab.stored(:local, key) else ""
    expect now != text and now.contains(text.cut(']').0.cut('[').1 else panic("no list"))
  }

  expect pans_within_reach() == [89, 97, 96]
}
