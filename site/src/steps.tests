// Steps that the page tests share.
import json { Json }
import test_tabs { BrowserTab, becomes_true, css, open_tab, wait }
import url
import ./challenge { Named }
import ./draft { Draft }

// Opens the page on a design, which is given in the notation.
pub fn open_design(text: Str) -> BrowserTab {
  tab = open_tab("/")
  tab.store(:local, "design", "\"{text}\"")
  tab.reload()
  tab.set_frame_rate(4)
  tab
}

// The faces that are marked on the chute between two places, such as "AB".
pub fn faces_on(tab: BrowserTab, chute: Str) -> List<Int> {
  [1, 2, 3, 4, 5, 6].filter(
    face => tab.count(css("[data-chute={chute}] [data-face='{face}']")) == 1
  )
}

pub fn run_trials(tab: BrowserTab) {
  tab.click("Skip to trials")
  expect becomes_true(10s, () => tab.count(css(".score")) == 1)
}

pub fn follow_link(tab: BrowserTab, design: Str) {
  tab.visit("/?design={design}")
  tab.set_frame_rate(4)
}

pub fn text_of(tab: BrowserTab, selector: Str) -> Text { tab.texts(css(selector)).join(" | ") }

pub fn number_at(tab: BrowserTab, selector: Str, attribute: Str) -> F64 {
  (tab.attribute(css(selector), attribute) else "").to_float() else panic("not a number")
}

// The pan's count, on which the slider's handle and the words above it have to agree.
pub fn pan_count(tab: BrowserTab) -> Int {
  count = tab.value("Dice in the pan").to_int() else panic("not a number")
  expect text_of(tab, ".quota-field strong") == if count == 1 { "1 die" } else { "{count} dice" }
  count
}

// Whether all of the target is inside a window of this size.
pub fn is_in_view(tab: BrowserTab, target: Str, width: Int, height: Int) -> Bool {
  box = tab.bounding_box(target)
  (right, bottom) = (box.x + box.width, box.y + box.height)
  box.x >= 0.0 and box.y >= 0.0 and right <= F64(width) and bottom <= F64(height)
}

// Presses a button that copies a link, and gives that link as an address to visit.
pub fn copy_by(tab: BrowserTab, button: Str) -> Text {
  tab.click(button)
  "/?{(tab.copied() else "").cut('?').1 else ""}"
}

// The design that's showing, in the notation, as its link gives it.
pub fn design_of(tab: BrowserTab) -> Text {
  url.find_param(copy_by(tab, "Copy a link")[2..], "design") else panic("no design")
}

// Fills in every field of the open form, and presses Save.
pub fn save_form(tab: BrowserTab, typed: Draft) {
  for (label, text) in [
    ("Name", typed.name),
    ("First shake", typed.first),
    ("Last shake", typed.last),
    ("% of trials", typed.share),
    ("Most trays", typed.trays),
    ("Pan's count", typed.pan),
  ] {
    tab.type(label, text)
  }

  if tab.is_checked("No face stays in its tray") != typed.no_resting {
    tab.click("No face stays in its tray")
  }

  tab.click("Save")
}

pub fn make(tab: BrowserTab, typed: Draft) {
  tab.click("New challenge")
  save_form(tab, typed)
}

pub fn edit_to(tab: BrowserTab, typed: Draft) {
  tab.click("Edit this challenge")
  save_form(tab, typed)
}

pub fn chosen_name(tab: BrowserTab) -> Text { text_of(tab, ".challenges [aria-selected=true]") }

// The names that are listed after the six.
pub fn own_names(tab: BrowserTab) -> List<Text> { tab.texts(css(".challenges [role=tab]"))[6..] }

pub data StoredList is Json { own: List<Named> = [], changes: List<Text>? = none }

pub fn stored_list(tab: BrowserTab) -> StoredList {
  json.decode<StoredList>(tab.stored(:local, "challenges") else "\{}")
}

// Makes these the own challenges, as another tab would after hearing of every change so far.
pub fn store_list(tab: BrowserTab, own: [Named]) {
  tab.store(:local, "challenges", json.encode(StoredList { ..stored_list(tab), own }))
}

// Whether the chosen challenge shows a medal, and whether it shows a best.
pub fn medal_and_best(tab: BrowserTab) -> (Bool, Bool) {
  (tab.is_visible(css("[aria-selected=true] .medal")), tab.is_visible("Restore your best"))
}

pub fn shown_and_saved(tab: BrowserTab) -> (Text, List<(Text, Text?)>) {
  shared = tab.stored_keys(:local).map(key => (key, tab.stored(:local, key)))
  per_tab = tab.stored_keys(:session).map(key => (key, tab.stored(:session, key)))
  (text_of(tab, ".challenges, .bench"), shared + per_tab)
}

pub fn finish_thirty_tests(tab: BrowserTab) {
  follow_link(tab, "PPPPPP-1")
  for _ in 0..30 {
    tab.press("t")
    wait(3s)
  }

  expect not (tab.stored(:local, "logbook") else "").contains("AAAAAB")
}

pub fn says_no_room(tab: BrowserTab, name: Str) -> Bool {
  tab.is_visible("There's no room for “{name}”. Remove one of your twelve challenges first.")
}

pub fn says_edit_was_not_saved(tab: BrowserTab) -> Bool {
  tab.is_visible("Another tab has removed “Slow” or changed its terms, so your edit wasn't saved.")
}
