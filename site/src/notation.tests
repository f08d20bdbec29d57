import ./samples { Sketch }

test "a design reads back as it was written" (sketch: Sketch) {
  expect parse(write(sketch.build())) == sketch.build()
}

test "text that isn't a design is refused" {
  text = each(
    "",
    "-",
    "50",
    "-50",
    "AAAAAP",
    "AAAAAP-0",
    "AAAAAP-101",
    "AAAAP-5",
    "AAAAAAP-5",
    "AAAAAB-5",
    "AAAAAZ-5",
    "AAAAé-5",
    "AAAAAP--5",
  )
  expect parse(text) is none
}

test "eight trays are the most" {
  expect parse("AAAAAP-".repeat(8) + "5") is not none
  expect parse("AAAAAP-".repeat(9) + "5") is none
}
