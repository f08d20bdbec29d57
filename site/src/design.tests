import ./notation { literal, write }

test "a chain is built from the classic tray" {
  var chain = Design()
  expect write(chain) == "AAAAAP-100"
  chain.add_tray()
  expect write(chain) == "AAAAAP-BBBBBB-100"
  chain.connect(0, 6, :tray(1))
  chain.connect(1, 2, :pan)
  chain.set_quota(97)
  expect write(chain) == "AAAAAB-BPBBBB-97"
  expect chain.destination(:tray(1), 2) == :pan and chain.destination(:tray(1), 3) == :tray(1)
}

test "removing a tray closes the chutes into it, and keeps all the others" {
  (removed, expected) = each((0, "AABPAA-BABPBB-9"), (1, "AABPAA-ABBPBB-9"), (2, "ABAPAA-ABBPBB-9"))
  var machine = literal("ABCPAA-ABCPBB-ABCPCC-9")
  machine.remove_tray(removed)
  expect write(machine) == expected
}
