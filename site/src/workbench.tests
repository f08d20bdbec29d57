import random
import test_tabs { BrowserTab, css, open_tab, wait }
import ./steps { design_of, open_design, pan_count, run_trials }

with test_tabs

// Presses the button this many times, and gives the pan's count after each.
fn pans_after(tab: BrowserTab, button: Str, presses: Size) -> List<Int> {
  List.filled_by(presses, _ => {
    tab.click(button)
    pan_count(tab)
  })
}

test "Undo and Redo stop at each count that was tested" {
  is_testing = each(true, false)
  tab = open_design("AAAAAB-BBBBBP-94")
  for presses in [1, 2] {
    _ = pans_after(tab, "One die more", presses)
    if is_testing { run_trials(tab) }
  }

  expect pans_after(tab, "One die more", 2) == [98, 99]
  if is_testing {
    expect pans_after(tab, "Undo", 1) == [97]
    expect pans_after(tab, "Undo", 2) == [95, 94]
    expect pans_after(tab, "Redo", 3) == [95, 97, 99]
  } else {
    expect pans_after(tab, "Undo", 1) == [94]
  }
}

type Interlude = nothing | verdict | one_shake | half_the_trials | other_challenge | other_edit

test "whatever comes between two changes to the pan, only a verdict or an edit parts them" {
  set_time_limit(240s)

  // One of these designs passes, and the other doesn't.
  start = each(72, 20)
  tab = open_design("AAAAAB-BBBBBC-CCCCCD-DDDDDP-{start}")
  var rng = random.new(start), interludes = Interlude.all[..] + [:verdict]
  rng.shuffle(edit interludes)

  var stops: List<Int> = [start]
  tab.click("One die more")
  for interlude in interludes {
    pan = pan_count(tab)
    match interlude {
      :nothing => {}
      :one_shake => tab.click("One shake")
      :other_challenge => for title in ["Clockwork", "About thirty"] {
        tab.click(css("[role=tab]", text: title))
      }
      :half_the_trials => {
        tab.click("Skip to trials")
        wait(1s)
      }
      :verdict => {
        run_trials(tab)
        stops.push(pan)
      }
      :other_edit => {
        tab.click("Add a tray")
        stops += [pan, pan]
      }
    }

    tab.click("One die more")
  }

  expect pans_after(tab, "Undo", stops.size) == stops.reversed() and tab.is_disabled("Undo")
}

test "a die more and a die fewer are no step, so one Undo takes back the link before them" {
  tab = open_tab("/?design=AAAAAB-BBBBBP-97")
  for button in ["One die more", "One die fewer", "One shake", "One shake", "One shake"] {
    tab.click(button)
  }

  expect pans_after(tab, "Undo", 1) == [100] and tab.count(css(".tray")) == 1
  expect pans_after(tab, "Redo", 1) == [97] and tab.count(css(".tray")) == 2
  expect pans_after(tab, "One die more", 2) + pans_after(tab, "One die fewer", 1) == [98, 99, 98]
  expect pans_after(tab, "Undo", 1) == [97] and tab.count(css(".tray")) == 2
}

test "after a die fewer and a die more there's nothing to undo, and the keys leave the verdict up" {
  tab = open_design("AAAAAP-100")
  tab.click("One die fewer")
  tab.click("One die more")
  expect tab.is_disabled("Undo")
  run_trials(tab)
  for keys in ["ctrl+z", "ctrl+shift+z"] { tab.press(keys) }
  expect tab.is_disabled("Undo") and tab.count(css(".score")) == 1
}

test "changes to the count that end where they began leave Redo as it was" {
  tab = open_tab("/")
  for button in ["Add a tray", "Undo", "One die fewer"] { tab.click(button) }
  expect design_of(tab) == "AAAAAP-99" and tab.is_disabled("Redo")
  tab.click("One die more")
  expect tab.is_disabled("Undo")
  tab.click("Redo")
  expect design_of(tab) == "AAAAAP-BBBBBB-100"
}

test "an example is a step of its own, even if it changes only the count" {
  tab = open_tab("/")
  expect pans_after(tab, "One die fewer", 2) == [99, 98]
  for button in ["Examples", "One tray retiring its sixes", "One die fewer"] { tab.click(button) }
  for design in ["AAAAAP-100", "AAAAAP-98", "AAAAAP-100"] {
    tab.click("Undo")
    expect design_of(tab) == design
  }

  expect tab.is_disabled("Undo")
}

type Press = more | fewer | undo | redo

test "in any order of presses, Undo and Redo go between just the counts that were stopped at" {
  set_time_limit(240s)
  tab = open_design("AAAAAP-50")
  var rng = random.new(each(0..2))

  // The count is at stops[at], unless it has been tuned away from there.
  var stops: List<Int> = [50], at = 0, count = 50
  for _ in 0..60 {
    press = Press.all[rng.below(4)]
    if press is :undo and count != stops[at] {
      stops = stops[..=at] + [count]
      at += 1
    }

    match press {
      :more | :fewer => {
        tab.click(if press is :more { "One die more" } else { "One die fewer" })
        count += if press is :more { 1 } else { -1 }
      }
      :undo => {
        tab.press("ctrl+z")
        if at > 0 { at -= 1 }
        count = stops[at]
      }
      :redo => {
        tab.press("ctrl+shift+z")
        if count == stops[at] and at + 1 < stops.size {
          at += 1
          count = stops[at]
        }
      }
    }

    expect pan_count(tab) == count
    expect tab.is_enabled("Undo") == (at > 0 or count != stops[at])
    expect tab.is_enabled("Redo") == (at + 1 < stops.size and count == stops[at])
  }
}

test "a design that a save lists twice is one step to undo" {
  tab = open_design("AAAAAP-7")
  tab.store(:local, "earlier", `{"designs":["PPPPPP-1","PPPPPP-2","AAAAAP-7","PPPPPP-02"]}`)
  tab.reload()
  expect pans_after(tab, "Undo", 2) == [2, 1] and tab.is_disabled("Undo")
}
