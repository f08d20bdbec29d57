import test_tabs { BrowserTab, css, open_blank_tab, open_tab, role }
import ./steps { design_of, faces_on, follow_link, open_design, pan_count, run_trials, text_of }

with test_tabs

// Just these trays have a flag that can be read and that stands on their shelf, and a tab that
// says so to the eye and to the ear.
fn expect_flags(tab: BrowserTab, letters: List<Text>) {
  expect tab.texts(css(".flag")) == List<Text>.filled(letters.size, "No way to the bell")
  expect tab.is_visible(css(".flag text")) == not letters.is_empty()
  expect tab.texts(css("[role=tab] .flagged")) == letters
  for index, name in tab.texts(css(".token")) {
    expect tab.name_of(css("[role=tab]:has(.tint-{index + 1})"))
      == if letters.has(name) { "{name} (no way to the bell)" } else { name }
  }

  if letters.is_empty() { return }

  (flags, names) = (tab.bounding_boxes(css(".flag")), tab.texts(css("#board .name")))
  var flagged = List<Text>()
  for level, shelf in tab.bounding_boxes(css(".shelf")) {
    if flags.any(flag => flag.overlaps(shelf)) { flagged.push(names[level]) }
  }

  expect flagged == letters
}

test "each dead end of a full machine is flagged before the run, and after it" {
  // B is a trap, D and E are a loop, F and G climb to the pan by way of A, and H is unused.
  tab = open_design("AAAABP-BBBBBB-CCCCCP-DDDDDE-EEEEED-FFFFFA-GGGGGF-HHHHHH-5")
  expect_flags(tab, ["B", "D", "E", "H"])
  expect tab.has_text(css(".alert"), "The bell can't be reached from trays B, D, E and H.")
  run_trials(tab)
  expect_flags(tab, ["B", "D", "E", "H"])
}

test "a new tray is flagged until it has a way to the bell" {
  tab = open_tab("/")
  tab.click("Add a tray")
  expect tab.texts(css(".dead-end .name")) == ["B"]
  expect_flags(tab, ["B"])
  expect tab.is_visible("The bell can't be reached from tray B. Any die that lands there is lost.")
  expect tab.has_text(css(".supply"), "No chute leads here yet.")

  tab.click(role(:tab, "A"))
  tab.click("6 to tray B")
  expect tab.texts(css(".dead-end .name")) == ["A", "B"]
  expect_flags(tab, ["A", "B"])
  expect tab.has_text(
    css(".alert"),
    "from trays A and B. The dice start in A, so it will never ring.",
  )

  tab.click(role(:tab, "B (no way to the bell)"))
  expect tab.has_text(css(".supply"), "Fed by tray A.") and tab.is_checked("6 stays")
  tab.click("2 to the pan")
  tab.click("5 to the pan")
  expect tab.count(css(".dead-end")) == 0 and tab.count(css(".alert")) == 0
  expect_flags(tab, [])
  expect faces_on(tab, "AB") == [6] and faces_on(tab, "BP") == [2, 5] and faces_on(tab, "AP") == []
}

test "there are from one to eight trays" {
  tab = open_tab("/")
  expect tab.is_disabled("Remove tray A")
  for _ in 0..7 { tab.click("Add a tray") }
  expect tab.is_disabled("Add a tray") and tab.count(css(".tray")) == 8
  tab.click("Remove tray H")
  expect tab.is_enabled("Remove tray G") and tab.count(css(".tray")) == 7
}

test "removing the middle of a chain flags what it cuts off, and can be undone" {
  tab = open_design("AAAAAB-BBBBBC-CCCCPP-50")
  tab.click(role(:tab, "B"))
  tab.click("Remove tray B")
  expect tab.texts(css(".dead-end .name")) == ["A"] and faces_on(tab, "BP") == [5, 6]
  tab.click("Undo")
  expect faces_on(tab, "BC") == [6] and tab.is_checked("6 to tray C") and tab.is_disabled("Undo")
  expect_flags(tab, [])
  tab.click("Redo")
  expect_flags(tab, ["A"])
  expect tab.count(css(".tray")) == 2 and tab.is_disabled("Redo")
}

test "undoing the selected tray selects another" {
  tab = open_tab("/")
  tab.click("Add a tray")
  tab.click("Undo")
  expect tab.is_checked("6 to the pan") and tab.is_disabled("Remove tray A")
}

test "the pan has a socket for each die that it needs, and tuning that is one step to undo" {
  tab = open_tab("/")
  tab.click("5 to the pan")
  expect tab.is_disabled("One die more")
  tab.type("Dice in the pan", "2")
  expect tab.count(css(".socket")) == 2 and tab.is_visible("2 dice")
  tab.click("One die fewer")
  expect tab.is_visible("1 die") and tab.is_disabled("One die fewer")
  tab.click("Undo")
  expect tab.is_visible("100 dice") and faces_on(tab, "AP") == [5, 6]
}

test "the design is still there after a reload" {
  tab = open_tab("/")
  tab.click("Examples")
  tab.click("A trapdoor")
  tab.reload()
  expect tab.texts(css(".dead-end .name")) == ["D"] and tab.is_visible("60 dice")
}

test "a damaged save gives the classic tray" {
  expect faces_on(open_design("AAAAAQ-7"), "AP") == [6]
}

test "every example is a design" {
  expect Example.all.all(example => notation.parse(example.text) is not none)
}

test "each of a tray's faces has the color of the place that it goes to" {
  tab = open_design("BAAPAA-BBBBBP-50")
  expect tab.attribute(css(".tray.tint-1 .exit.tint-2 .die"), "data-face") == "1"
  expect tab.attribute(css(".tray.tint-1 .exit.tint-0 .die"), "data-face") == "4"
  expect tab.count(css(".tray.tint-1 .exit.stays")) == 4
}

test "a screen reader hears the flag on a dead end's tab" {
  tab = open_design("AAAAAP-BBBBBB-50")
  expect tab.name_of(css("[role=tab]:has(.flagged)")) == "B (no way to the bell)"
}

const slider = "Dice in the pan"

fn open_on_phone(design: Str) -> BrowserTab {
  tab = open_blank_tab()
  tab.add_touch_screen()
  tab.resize(390, 800)
  follow_link(tab, design)
  tab
}

// Puts a finger on the target, this share of the way across it. It then goes through each point,
// which is measured from there, and lifts. Returns whether the page scrolled.
fn swipe(tab: BrowserTab, target: Str, across: F64, path: [(F64, F64)]) -> Bool {
  // This leaves room on the screen for a swipe either way.
  tab.hover(target)
  box = tab.bounding_box(target)
  tab.scroll_by(target, 0.0, box.y - 250.0)

  (x, y) = (box.width * across, box.height / 2.0)
  tab.finger_down(target, x, y)
  top = tab.bounding_box(css("h1")).y
  for (right, down) in path { tab.finger_move(target, x + right, y + down) }
  tab.finger_up()
  tab.bounding_box(css("h1")).y != top
}

test "a swipe up from the slider or its handle scrolls, and leaves the count, verdict and Undo" {
  set_time_limit(120s)
  tab = open_on_phone("AAAAAB-BBBBBP-97")
  run_trials(tab)
  for across in [0.5, 0.94] {
    expect swipe(tab, slider, across, [(0.0, -180.0)])
    expect pan_count(tab) == 97 and tab.count(css(".score")) == 1
  }

  tab.click("Undo")
  expect pan_count(tab) == 100 and tab.count(css(".tray")) == 1
  expect not swipe(tab, slider, 0.97, [(-270.0, 0.0)]) and pan_count(tab) == 1
}

fn at_stake(tab: BrowserTab) -> (Text, Int, Text?) {
  (text_of(tab, ".goal, .quota-field, .score"), pan_count(tab), tab.stored(:local, "design"))
}

test "no swipe that scrolls changes the design, the challenge or the verdict, wherever it begins" {
  set_time_limit(240s)
  tab = open_on_phone("AAAAAB-BBBBBP-97")
  run_trials(tab)
  before = at_stake(tab)

  // Swipes go either way, and may slant, wander before they set off, or turn once they scroll.
  ways: List<(F64, List<(F64, F64)>)> = [
    (0.02, [(0.0, -80.0)]),
    (0.3, [(50.0, 80.0)]),
    (0.94, [(-30.0, -80.0)]),
    (0.5, [(-9.0, 0.0), (-12.0, -60.0)]),
    (0.94, [(0.0, -60.0), (-200.0, 0.0)]),
  ]
  for (across, path) in ways {
    expect swipe(tab, slider, across, path) and at_stake(tab) == before
  }

  for target in ["One die fewer", "5 to the pan", "Undo", "One shake", css(".tint-2 > .shelf")] {
    expect swipe(tab, target, 0.3, [(0.0, -80.0)]) and at_stake(tab) == before
  }

  // The challenges are in the way of a thumb on a tablet.
  tab.resize(820, 600)
  expect swipe(tab, role(:tab, "Clockwork"), 0.5, [(0.0, -60.0)]) and at_stake(tab) == before
}

test "after a swipe, a tap, a sideways drag, the keys and the mouse each set the count" {
  set_time_limit(120s)
  tab = open_on_phone("AAAAAB-BBBBBP-97")
  box = tab.bounding_box(slider)
  (middle, y) = (box.width / 2.0 - 1.0, box.height / 2.0)
  for way in ["tap", "drag", "keys", "mouse"] {
    expect swipe(tab, slider, 0.2, [(0.0, -40.0)])
    match way {
      "tap" => {
        tab.finger_down(slider, middle, y)
        tab.finger_up()
        expect pan_count(tab) == 50
      }
      "drag" => {
        // The count follows the finger before it lifts.
        tab.finger_down(slider, middle, y)
        tab.finger_move(slider, box.width, y)
        expect pan_count(tab) == 100
        tab.finger_up()
      }
      "keys" => {
        tab.press_in(slider, "left")
        expect pan_count(tab) == 99
      }
      else => {
        tab.point_at(slider, box.width - 10.0, y)
        tab.pointer_down()
        tab.point_at(slider, middle, y)
        expect pan_count(tab) == 50
        tab.pointer_up()
      }
    }
  }
}

test "a tap on the slider and a drag from there are one step to undo" {
  set_time_limit(120s)
  tab = open_on_phone("AAAAAB-BBBBBP-97")
  run_trials(tab)
  tab.tap(slider)
  expect pan_count(tab) != 97 and tab.count(css(".score")) == 0
  half = tab.bounding_box(slider).width / 2.0
  expect not swipe(tab, slider, 0.5, [(-half, 0.0)]) and pan_count(tab) == 1
  for design in ["AAAAAB-BBBBBP-97", "AAAAAP-100"] {
    tab.click("Undo")
    expect design_of(tab) == design
  }
}
