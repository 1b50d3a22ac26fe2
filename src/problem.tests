test "the gravest problem decides the exit code, wherever it comes" (kinds: List<Kind>) {
  expected: u8 = if kinds.has(:failed_write) {
    3
  } else if kinds.has(:bad_input) {
    2
  } else if kinds.has(:bad_stream) {
    1
  } else if kinds.has(:lost_summary) {
    3
  } else {
    0
  }

  expect exit_code(kinds.map(kind => Problem { kind, message: "" })) == expected
}
