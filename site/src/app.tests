import json
import test_tabs { becomes_true, css, open_blank_tab, open_tab, role }
import ./challenge { the_six }
import ./draft { Draft }
import ./samples { named, timer }
import ./steps { chosen_name, copy_by, is_in_view, open_design, run_trials, store_list, text_of }

with test_tabs

test "the page opens on one tray of a hundred dice, whose sixes go to the pan" {
  tab = open_tab("/")
  expect tab.count(css("#dice .die")) == 100 and tab.count(css(".socket")) == 100
  expect tab.texts(css("#board .count")) == ["100", "0"]
  expect tab.attribute(css("[data-chute=AP] .die"), "data-face") == "6"
}

test "README.md's example runs as shown" {
  set_time_limit(120s)
  tab = open_tab("/")
  tab.set_frame_rate(4)
  run_trials(tab)
  expect text_of(tab, ".outcome, .long-run")
    == "Not yet: it needs 80% on time. | In the long run, 56.2% are on time."
  tab.click("Add a tray")
  expect tab.count(css(".flag")) == 1
  tab.click("6 to the pan")
  expect tab.count(css(".flag")) == 0
  for target in [role(:tab, "A"), "6 to tray B"] { tab.click(target) }
  for _ in 0..3 { tab.click("One die fewer") }
  tab.click("Run")
  expect becomes_true(40s, () => tab.count(css(".score")) == 1)
  expect text_of(tab, ".outcome, .long-run") == "Passed. | In the long run, 89.2% are on time."
}

test "the largest machine and its results fit a phone, a tablet and a laptop" {
  tab = open_design("BBBBBB-CCCCCC-DDDDDD-EEEEEE-FFFFFF-GGGGGG-HHHPPP-HHHHHH-30")
  run_trials(tab)
  for width in [360, 820, 1160] {
    tab.resize(width, 800)
    expect not tab.overflows_horizontally(css("html"))
  }
}

test "at 1280 by 800, the chosen name, the machine and its buttons are in view, whatever is listed" {
  set_time_limit(240s)
  tab = open_blank_tab()
  if each(false, true) { tab.add_touch_screen() }
  tab.resize(1280, 800)
  tab.visit("/")
  for (count, letter) in [(0, "n"), (1, "n"), (12, "n"), (1, "W"), (12, "W"), (12, "🎲")] {
    own = List.filled_by(count, index => named(Draft {
      ..timer(index + 1),
      name: letter.repeat(24),
    }))

    listed = the_six + own
    store_list(tab, own)

    // Medals take room in the list too.
    tab.store(:local, "passed", json.encode(listed.map(it => it.challenge)))
    for chosen in [listed[listed.size / 2], listed[listed.size - 1]] {
      tab.store(:local, "challenge", json.encode(chosen.challenge))
      tab.reload()
      expect chosen_name(tab) == chosen.name.exact()
      name = css(".challenges [aria-selected=true] .title")
      expect not tab.overflows_horizontally(name)
      for target in [name, css("#board")]
          + ["Run", "One shake", "Skip to trials"].map(label => role(:button, label)) {
        expect is_in_view(tab, target, 1280, 800)
      }
    }
  }
}

test "a name with 22 line breaks takes one line, leaves the buttons in view, and is sent whole" {
  set_time_limit(120s)
  name = "a{"%0A".repeat(22)}b"
  tab = open_tab("/?first=8&last=12&share=90&name={name}")
  line = tab.bounding_box(css(".title", text: "Restless")).height
  for _ in 0..2 {
    expect chosen_name(tab) == "a b"
    expect tab.bounding_box(css(".challenges [aria-selected=true] .title")).height == line
    for target in [css("#board"), "Run", "One shake", "Skip to trials"] {
      expect is_in_view(tab, target, 1280, 800)
    }

    tab.reload()
  }

  expect copy_by(tab, "Copy this challenge").ends_with("name={name}")
  tab.resize(390, 800)
  expect tab.bounding_box(css(".picker .title")).height < 1.5 * line
}

test "whatever someone does, a hundred dice are drawn and counted" {
  set_time_limit(120s)
  tab = open_design("AAAABC-ABBBCP-CCCCAP-40")
  for _ in 0..8 {
    tab.run_random_steps(10)
    expect tab.count(css("#dice .die")) == 100
    expect tab.texts(css("#board .count")).filter_map(count => count.to_int()).sum() == 100
  }
}
