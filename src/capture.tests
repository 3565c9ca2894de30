import ./samples { Awkward, spell }

expect Capture("one  \r\n\ntwo\n").lines == ["one", "", "two"]
expect Capture("").lines == [""]

test "tabs go to the next stop, counting wide cells twice" {
  expect Capture("a\tb\n日本\tb").lines == ["a       b", "日本    b"]
}

test "colors, titles, links and invisible characters are dropped" {
  expect Capture("\u{feff}\x1b[1;31merror\x1b(B\x1b[m: no\x07\u{202e}").lines == ["error: no"]
  expect Capture("\x1b]0;title\x07$ \x1b]8;;file:a\x1b\\ls\x1b]8;;\x1b\\").lines == ["$ ls"]
}

test "a sign that only shows with the space after it goes when that's trimmed" {
  expect Capture("a \u{600} ").lines == ["a"]
}

test "a line that was written over shows as it ended" {
  expect Capture("10%\r100%\nworking...\r\x1b[Kdone\n_\x08a").lines == ["100%", "done", "a"]
  expect Capture("spinning\x1b[2K\x1b[1Gok").lines == ["ok"]
}

test "the cursor's movements within a line are followed" {
  expect Capture("50%\x1b[3D100%\nname\x1b[2Cvalue\nkey\x1b[7Gvalue").lines
    == ["100%", "name  value", "key   value"]
  expect Capture("\x1b7 50%\x1b8done\nabc\x1b[1Kd\n日本\rx").lines == ["done", "   d", "x 本"]
  expect Capture("$ gt sstatus\x1b[9D\x1b[@i\x1b[2C\x1b[P").lines == ["$ git status"]
}

test "a color between a letter and its accent doesn't lose the accent" {
  expect Capture("\x1b[31mcafe\x1b[m\x1b[K\u{301}").lines == ["cafe\u{301}"]
}

test "a picture or a query for the terminal isn't shown as text" {
  expect Capture("\x1bP+q544e\x1b\\$ \x1b_Gf=100;AAAA\x1b\\ls").lines == ["$ ls"]
}

test "a target counts cells, and its quote ignores spacing" {
  capture = Capture("né  日本 x\n  b")
  expect capture.quote(Target.in_line(0, 1, 6)) == ["é 日本"]
  expect capture.quote(Target { first: 0, last: 1 }) == ["né 日本 x", "b"]
  expect capture.holds(Target.in_line(0, 7, 8)) and not capture.holds(Target.in_line(0, 7, 9))
  expect not capture.holds(Target { first: 1, last: 2 })
}

test "cleaning leaves no control character, and nothing more to clean" (text: Text) {
  lines = Capture(text).lines
  expect lines.all(line => line.bytes.all(byte => byte >= ' ' and byte != 0x7f))
  expect Capture(lines.join("\n") + "\n").lines == lines
}

test "colors make no difference, wherever they are" (bits: List<(Awkward, Bool)>) {
  colored = bits.map(((bit, is_red)) => "{if is_red { "\x1b[31m" } else { "" }}{bit.text}")
  expect Capture(colored.join("") + "!").lines
    == Capture(spell(bits.map(each => each.0)) + "!").lines
}

type Count = Int where 1 <= it <= 6

type Step =
  | letter
  | wide_letter
  | line_start
  | backspace
  | left(Count)
  | right(Count)
  | column(Count)
  | erase(Count)
  | erase_after
  | erase_before
  | save
  | restore

type Steps = List<Step> where it.size <= 20

// Each column remembers the step that last wrote it, and a letter shows if it still has all of its
// own.
test "a line shows what a terminal would" (steps: Steps) {
  var sent = "\x1b7", writers = List.filled(200, -1), cursor = 0, saved = 0
  for at, step in steps {
    (code, first, end, next): (Text, Int, Int, Int) = match step {
      :letter => ("{at % 10}", cursor, cursor + 1, cursor + 1)
      :wide_letter => ("日", cursor, cursor + 2, cursor + 2)
      :line_start => ("\r", 0, 0, 0)
      :backspace => ("\x08", 0, 0, cursor - 1)
      :left(count) => ("\x1b[{count}D", 0, 0, cursor - count)
      :right(count) => ("\x1b[{count}C", 0, 0, cursor + count)
      :column(number) => ("\x1b[{number}G", 0, 0, number - 1)
      :erase(count) => ("\x1b[{count}X", cursor, cursor + count, cursor)
      :erase_after => ("\x1b[K", cursor, writers.size, cursor)
      :erase_before => ("\x1b[1K", 0, cursor + 1, cursor)
      :save => ("\x1b[s", 0, 0, cursor)
      :restore => ("\x1b[u", 0, 0, saved)
    }

    sent.add(code)
    for column in first..end { writers[column] = at }
    if step is :save { saved = cursor }
    cursor = max(next, 0)
  }

  var shown = ""
  for column, writer in writers {
    if steps.get(writer) is some(:wide_letter) and writers.count(each => each == writer) == 2 {
      if writers[column + 1] == writer { shown.add("日") }
    } else {
      shown.add(if steps.get(writer) is some(:letter) { "{writer % 10}" } else { " " })
    }
  }

  expect Capture(sent).lines == [shown.trim_end()]
}

test "a huge move stops at the edge of a wide screen" {
  expect Capture("a{each("\x1b[99999999999C", "\x1b[999@\x1b[999C").repeat(50)}b").lines[0].size
    == 1001
}
