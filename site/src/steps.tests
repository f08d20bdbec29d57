// Steps that the page tests share.
import test_tabs { BrowserTab, becomes_true, css, open_tab }

// Opens the page on a design, which is given in the notation.
pub fn open_design(text: Str) -> BrowserTab {
  tab = open_tab("/")
  tab.store(:local, "design", "\"{text}\"")
  tab.reload()
  tab.set_frame_rate(4)
  tab
}

// The faces that are marked on the chute between two places, such as "AB".
pub fn faces_on(tab: BrowserTab, chute: Str) -> List<Int> {
  [1, 2, 3, 4, 5, 6].filter(
    face => tab.count(css("[data-chute={chute}] [data-face='{face}']")) == 1
  )
}

pub fn run_trials(tab: BrowserTab) {
  tab.click("Skip to trials")
  expect becomes_true(10s, () => tab.count(css(".score")) == 1)
}

pub fn follow_link(tab: BrowserTab, design: Str) {
  tab.visit("/?design={design}")
  tab.set_frame_rate(4)
}

pub fn text_of(tab: BrowserTab, selector: Str) -> Text { tab.texts(css(selector)).join(" | ") }

pub fn number_at(tab: BrowserTab, selector: Str, attribute: Str) -> F64 {
  (tab.attribute(css(selector), attribute) else "").to_float() else panic("not a number")
}
