import ./notation { literal }

test "a chain has no dead ends, even if it has to climb" {
  expect dead_ends(literal("AAAAAB-BBBBBC-CCCCCP-50")) == []
  expect dead_ends(literal("PAAAAA-BBBBBA-CCCCCB-50")) == []
}

test "a tray with no way out is a dead end, and so is one that only feeds it" {
  expect dead_ends(literal("AAAABP-BBBBBC-CCCCCC-50")) == [1, 2]
}

test "a loop is a dead end though its dice keep moving" {
  expect dead_ends(literal("BBBBBB-AAAAAA-PPPPPP-50")) == [0, 1]
}
