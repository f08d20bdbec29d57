import test_tabs { BrowserTab, css, open_blank_tab }
import ./steps { faces_on, open_design }

with test_tabs

const five_of_a = ".tray.tint-1 .exit:has([data-face='5'])"

fn hold_over_pan(tab: BrowserTab) {
  tab.point_at(css(five_of_a), 5.0, 5.0)
  tab.pointer_down()
  tab.point_at(css(".pan"), 100.0, 20.0)
  expect tab.count(css(".held")) == 1 and tab.count(css(".pan .targeted")) == 1
}

test "a face goes where it's dropped, and stays if that's its own tray" {
  tab = open_design("AAAAAP-BBBBBP-50")
  tab.drag(css(five_of_a), css(".tray.tint-2"))
  expect faces_on(tab, "AB") == [5] and tab.is_checked("5 to tray B")
  tab.drag(css(five_of_a), css(".tray.tint-1"))
  expect faces_on(tab, "AB") == [] and tab.is_checked("5 stays")
}

test "a click on a face doesn't close its chute" {
  tab = open_design("AAAAPP-50")
  tab.click(css(five_of_a))
  expect faces_on(tab, "AP") == [5, 6] and tab.count(css(".held")) == 0
}

test "a drag changes nothing if it ends off the board, or by Escape" {
  tab = open_design("AAAAAP-50")
  hold_over_pan(tab)
  if each(true, false) { tab.press("escape") } else { tab.point_at(css("h1"), 5.0, 5.0) }
  tab.pointer_up()
  expect tab.is_disabled("Undo") and tab.count(css(".held")) == 0
}

test "an undo in the middle of a drag lets go of the face" {
  tab = open_design("AAAAAP-50")
  tab.click("Add a tray")
  hold_over_pan(tab)
  tab.press("ctrl+z")
  tab.pointer_up()
  expect tab.count(css(".tray")) == 1 and faces_on(tab, "AP") == [6]
}

test "a finger can drag a face too, unless the touch is canceled" {
  tab = open_blank_tab()
  tab.add_touch_screen()
  tab.visit("/")
  is_canceled = each(false, true)
  tab.finger_down(css(five_of_a), 5.0, 5.0)
  tab.finger_move(css(".pan"), 100.0, 20.0)
  if is_canceled { tab.cancel_touch() } else { tab.finger_up() }
  expect faces_on(tab, "AP").has(5) != is_canceled and tab.count(css(".held")) == 0
}

test "a click that slips off a face's corner doesn't close its chute" {
  tab = open_design("AAAAPP-50")
  size = tab.bounding_box(css(five_of_a)).width
  tab.point_at(css(five_of_a), size - 2.0, size - 2.0)
  tab.pointer_down()
  tab.point_at(css(five_of_a), size + 2.0, size + 2.0)
  tab.pointer_up()
  expect faces_on(tab, "AP") == [5, 6]
}

test "wherever a face is pressed, a slip in any direction changes nothing" {
  set_time_limit(120s)
  tab = open_design("AAAAPP-50")
  size = tab.bounding_box(css(five_of_a)).width
  ways = [-1.0, 0.0, 1.0].flat_map(x => [-1.0, 0.0, 1.0].map(y => Point { x, y } * size))
  for way in ways {
    pressed = Point { x: size, y: size } * 0.5 + way * 0.35

    // It slips by half a face each way, or right across the face.
    for slip in ways.map(other => other * 0.5) + [way * -0.8] {
      tab.point_at(css(five_of_a), pressed.x, pressed.y)
      tab.pointer_down()
      tab.point_at(css(five_of_a), pressed.x + slip.x, pressed.y + slip.y)
      tab.pointer_up()
      expect tab.is_disabled("Undo")
    }
  }
}

test "the shortest drag to another tray, in the most crowded machine, lays a chute" {
  tab = open_design("AAAAAP-".repeat(8) + "50")
  (face, shelf) = (tab.bounding_box(css(five_of_a)), tab.bounding_box(css(".tint-2 > .shelf")))
  tab.point_at(css(five_of_a), 5.0, face.height - 2.0)
  tab.pointer_down()
  tab.point_at(css(five_of_a), 5.0, shelf.y - face.y + 2.0)
  tab.pointer_up()
  expect faces_on(tab, "AB") == [5]
}
