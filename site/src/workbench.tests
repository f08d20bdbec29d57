import test_tabs { BrowserTab, open_tab }
import ./steps { open_design, text_of }

with test_tabs

test "a design that a link replaced can be brought back after a reload" {
  tab = open_design("AAAAAP-7")
  tab.visit("/?design=PPPPPP-9")
  tab.reload()
  expect tab.is_visible("9 dice") and tab.is_enabled("Undo")
  tab.click("Undo")
  expect tab.is_visible("7 dice")
}

test "a reload keeps a tab's own design and challenge, whatever another tab has saved" {
  (tab, other) = (open_design("AAAAAP-7"), open_tab("/"))
  tab.click("One die more")
  other.click("One die fewer")
  other.click("Clockwork")
  tab.reload()
  expect text_of(tab, ".quota-field strong") == "8 dice"
  expect text_of(tab, ".goal").contains("25 to 35")
}

type Step = tune | follow_link | pick_example | reload | reload_and_undo | reopen
type Turns = List<(Bool, Step)> where it.size <= 8

// The designs below are told apart by their pans.
fn pan_of(tab: BrowserTab) -> Text { text_of(tab, ".quota-field strong") }

// The design that a new tab opens on, and all that Undo brings back there.
fn pans_within_reach() -> List<Text> {
  tab = open_tab("/")
  var pans: List<Text> = [pan_of(tab)]
  while tab.is_enabled("Undo") {
    tab.click("Undo")
    pans.push(pan_of(tab))
  }

  pans
}

test "in two tabs, every design that wasn't edited away is there on the next visit" (turns: Turns) {
  set_time_limit(120s)
  var tabs = [open_design("AAAAAP-7"), open_tab("/")]
  var seen = List<Text>(), edited_away = List<Text>()
  for turn, (is_second, step) in turns {
    edit tab = tabs[if is_second { 1 } else { 0 }]
    seen.push(pan_of(tab))
    if step == :tune { edited_away.push(pan_of(tab)) }
    match step {
      :tune => tab.type("Dice in the pan", "{10 + turn}")
      :follow_link => tab.visit("/?design=PPPPPP-{10 + turn}")
      :pick_example => {
        tab.click("Examples")
        tab.click("A trapdoor")
      }
      :reload => tab.reload()
      :reload_and_undo => {
        tab.reload()
        tab.press("ctrl+z")
      }
      :reopen => {
        tab.close()
        tab = open_tab("/")
      }
    }
  }

  for tab in tabs {
    seen.push(pan_of(tab))
    tab.close()
  }

  found = pans_within_reach()
  expect seen.filter(pan => not edited_away.has(pan) and not found.has(pan)) == []
}
