test "a name is short and printable" {
  expect Name.of(each("a", "Zürich 2", "é".repeat(64))) is not none
}

test "a name that could confuse a router or a reader is refused" {
  expect Name.of(each("", " ", " a", "a ", "a\nb", "a\rb", "a\tb", "a\u{0}", "a".repeat(65)))
    is none
}
