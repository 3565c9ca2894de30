type Columns = Int where 2 <= it <= 12

expect width("a日本e\u{301}") == 6
expect split("a\r\nb") == ["a", "\r\n", "b"]
expect squeeze("  a   b ") == "a b"
expect wrap("one two three", 7) == ["one two", "three"]
expect wrap("a abcdefgh", 5) == ["a", "abcde", "fgh"]
expect hang("(1)", "one two", 8) == ["(1) one", "    two"]
expect hang("(1)", "a\x1bb", 8) == ["(1) a b"]
expect hang("(1)", "", 8) == ["(1)"]

test "a text's cells are its graphemes" (text: Text) {
  expect split(text) == unicode.graphemes(text).list()
  expect split(text).size == unicode.grapheme_count(text)
}

test "wrapping keeps every letter, and no row is too wide" (text: Text, columns: Columns) {
  rows = wrap(text, columns)
  expect rows.all(row => width(row) <= columns)
  expect rows.join("").replace(" ", "") == squeeze(text).replace(" ", "")
}
