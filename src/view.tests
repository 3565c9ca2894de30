import system { FakeDisk }
import ./author { Author, clear_line, down, escape, write }

with Fs, Disk, FileInfo, FileControl = FakeDisk.new()

fn titles(author: Author) -> List<Text> { author.app.book.entries.map(entry => entry.title) }

fn with_two_figures() -> Author {
  write("a.txt", "alpha")
  write("v2/b.txt", "beta")
  var author = Author()
  author.press("na\r{escape}n{down}\r\r{escape}")
  author
}

test "a capture is chosen by typing its name, or from the list" {
  var author = with_two_figures()
  expect titles(author) == ["a", "b"]
  expect author.screen_after("").contains("v2/b.txt")
}

test "what can't be loaded is explained" {
  write("picture", [0xff, 0xd8])
  var author = Author()
  expect author.screen_after("np\r").contains("Can't load it")
  expect author.screen_after("nzz\r").contains("No file here")
  expect author.screen_after("{clear_line}{each("../", "/", "/etc/")}\r")
    .contains("Can't look there")
  expect author.screen_after(escape).contains("no figures yet")
}

test "figures are retitled, reordered and deleted, and all of that can be undone" {
  var author = with_two_figures()
  author.press("t quid\rK")
  expect titles(author) == ["b quid", "a"]
  author.press("jdd")
  expect titles(author).is_empty()
  author.press("uuuu")
  expect titles(author) == ["a", "b"]
  author.press("U")
  expect titles(author) == ["a", "b quid"]
}

test "a width that's out of range is refused" {
  var author = Author()
  expect author.screen_after("={clear_line}5\r").contains("from 32 to 1000")
  expect author.screen_after("0\r").contains("50 columns")
}

test "the view follows the cursor, down a long figure and across a wide one" {
  write("long.txt", "top\n" + "line\n".repeat(60) + "a last line that is wider than the screen")
  var author = Author((30, 10))
  expect author.screen_after("n\r").contains("top")
  expect author.screen_after("G$").contains("the screen")
  expect author.screen_after("g0").contains("top")
}

test "going down from the last line scrolls on to the end of the captions" {
  write("a.txt", "alpha")
  var author = Author((80, 8))
  expect not author.screen_after("n\r{escape}t{" and on".repeat(90)} finis\r\r").contains("finis")
  expect author.screen_after("j".repeat(40)).contains("finis")
  expect author.screen_after("k").contains("alpha")
}
