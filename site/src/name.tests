test "a name that's typed as it looks keeps its line breaks, and any other takes its place" {
  name = Name("a\r\nb")
  expect "{name}" == "a b" and name.retyped_as("a b") == name
  for typed in [Name("a  b"), Name("a c"), Name("a\u{2028}b")] {
    expect name.retyped_as(typed) == typed
  }
}
