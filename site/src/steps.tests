// Steps that the page tests share.
import test_tabs { BrowserTab, css, open_tab }

// Opens the page on a design, which is given in the notation.
pub fn open_design(text: Str) -> BrowserTab {
  tab = open_tab("/")
  tab.store(:local, "design", "\"{text}\"")
  tab.reload()
  tab.set_frame_rate(4)
  tab
}

// The faces that are marked on the chute between two places, such as "AB".
pub fn faces_on(tab: BrowserTab, chute: Str) -> List<Int> {
  [1, 2, 3, 4, 5, 6].filter(
    face => tab.count(css("[data-chute={chute}] [data-face='{face}']")) == 1
  )
}
