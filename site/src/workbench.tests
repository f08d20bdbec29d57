import test_tabs { BrowserTab }
import ./steps { open_design, run_trials }

with test_tabs

// Presses the button this many times, and gives the pan's count after each.
fn pans_after(tab: BrowserTab, button: Str, presses: Size) -> List<Text> {
  List.filled_by(presses, _ => {
    tab.click(button)
    tab.value("Dice in the pan")
  })
}

test "Undo and Redo stop at each count that was tested" {
  is_testing = each(true, false)
  tab = open_design("AAAAAB-BBBBBP-94")
  for presses in [1, 2] {
    _ = pans_after(tab, "One die more", presses)
    if is_testing { run_trials(tab) }
  }

  expect pans_after(tab, "One die more", 2) == ["98", "99"]
  if is_testing {
    expect pans_after(tab, "Undo", 1) == ["97"]
    expect pans_after(tab, "Undo", 2) == ["95", "94"]
    expect pans_after(tab, "Redo", 3) == ["95", "97", "99"]
  } else {
    expect pans_after(tab, "Undo", 1) == ["94"]
  }
}
