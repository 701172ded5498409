test "text is cut only if it doesn't fit, and capitals need more room" {
  expect fit("abcde", 35) == "abcde"
  expect fit("ABCDE", 35) == "AB…"
}

test "lines break at spaces, or else where they're full" {
  expect wrap("one more please", 60) == ["one more", "please"]
  expect wrap("a 请问我的退款", 60) == ["a", "请问我", "的退款"]
  expect wrap("", 60).is_empty()
}

test "wrapped lines fit, and lose only spaces" (text: Text) {
  lines = wrap(text, 60)
  expect lines.all(line => width(line) <= 60)
  expect lines.join("").replace(" ", "") == text.words().list().join("")
}
