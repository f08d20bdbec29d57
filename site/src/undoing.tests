import ./notation { literal }

test "an event that changes nothing parts two edits to the quota, unless it's an edit too" {
  (event, stop) = each((Event.edited, 100), (Event.loaded, 99), (Event.verdict, 99))
  var steps = Steps(History<Design>.new()), design = literal("AAAAAP-98")
  between = literal("AAAAAP-99")
  steps.record(:edited, literal("AAAAAP-100"), between)
  steps.record(event, between, between)
  steps.record(:edited, between, design)
  expect steps.undo(edit design) and design.quota == stop
  expect steps.can_undo() == (stop == 99)
}
