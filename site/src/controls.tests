import ./design { Face }
import ./notation { literal }

test "a run that fills the pan on its last shake is said to ring" {
  (last_face, expected) = each((6, "Rang on 60"), (5, "Silent at 60"))
  var run = Run(literal("AAAAAP-100"))
  for _ in 0..59 { run.shake(List.filled(100, Face(1))) }
  expect describe(run) == "Shake 59"
  run.shake(List.filled(100, Face(last_face)))
  expect describe(run) == expected
}
