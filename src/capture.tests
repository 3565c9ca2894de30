expect Capture("one  \r\n\ntwo\n").lines == ["one", "", "two"]
expect Capture("").lines == [""]

test "tabs go to the next stop, counting wide cells twice" {
  expect Capture("a\tb\n日本\tb").lines == ["a       b", "日本    b"]
}

test "colors, titles, links and invisible characters are dropped" {
  expect Capture("\u{feff}\x1b[1;31merror\x1b(B\x1b[m: no\x07\u{202e}").lines == ["error: no"]
  expect Capture("\x1b]0;title\x07$ \x1b]8;;file:a\x1b\\ls\x1b]8;;\x1b\\").lines == ["$ ls"]
}

test "a sign that only shows with the space after it goes when that's trimmed" {
  expect Capture("a \u{600} ").lines == ["a"]
}

test "a line that was written over shows as it ended" {
  expect Capture("10%\r100%\nworking...\r\x1b[Kdone\n_\x08a").lines == ["100%", "done", "a"]
  expect Capture("spinning\x1b[2K\x1b[1Gok").lines == ["ok"]
}

test "the cursor's movements within a line are followed" {
  expect Capture("50%\x1b[3D100%\nname\x1b[2Cvalue\nkey\x1b[7Gvalue").lines
    == ["100%", "name  value", "key   value"]
  expect Capture("\x1b7 50%\x1b8done\nabc\x1b[1Kd\n日本\rx").lines == ["done", "   d", "x 本"]
  expect Capture("$ gt sstatus\x1b[9D\x1b[@i\x1b[2C\x1b[P").lines == ["$ git status"]
}

test "a color between a letter and its accent doesn't lose the accent" {
  expect Capture("\x1b[31mcafe\x1b[m\x1b[K\u{301}").lines == ["cafe\u{301}"]
}

test "a picture or a query for the terminal isn't shown as text" {
  expect Capture("\x1bP+q544e\x1b\\$ \x1b_Gf=100;AAAA\x1b\\ls").lines == ["$ ls"]
}

test "a target counts cells, and its quote ignores spacing" {
  capture = Capture("né  日本 x\n  b")
  expect capture.quote(Target.in_line(0, 1, 6)) == ["é 日本"]
  expect capture.quote(Target { first: 0, last: 1 }) == ["né 日本 x", "b"]
  expect capture.holds(Target.in_line(0, 7, 8)) and not capture.holds(Target.in_line(0, 7, 9))
  expect not capture.holds(Target { first: 1, last: 2 })
}

test "cleaning leaves no control character, and nothing more to clean" (text: Text) {
  lines = Capture(text).lines
  expect lines.all(line => line.bytes.all(byte => byte >= ' ' and byte != 0x7f))
  expect Capture(lines.join("\n") + "\n").lines == lines
}
