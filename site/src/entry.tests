// As the page has saved them since there were own challenges, and before.
const own_entry = `{"number":2,"challenge":{"own":{"target":{"first":8,"last":12,"percent":90},"most_trays":2,"no_resting":false}},"name":"a\r\nb","design":"AAAAAB-BBBBBP-50","on_time":497,"is_passed":true}`

const nameless_entry =
  `{"number":1,"challenge":"clockwork","design":"AAAAAP-5","on_time":3,"is_passed":false}`

test "a saved test is written back just as it was read" {
  tests = read_tests("[{own_entry}]") else panic("not a list")
  expect json.encode(tests) == "[{own_entry}]"
  expect json.decode<List<Test>>("[{own_entry}]") == tests
}

test "a test from before own challenges has its challenge's name" {
  expected = Test {
    number: 1,
    named: Named { name: "Clockwork", challenge: :clockwork },
    design: notation.literal("AAAAAP-5"),
    on_time: 3,
    is_passed: false,
  }

  expect read_tests("[{nameless_entry}]") == [expected]
}
